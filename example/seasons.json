[
  {
    "name": "halloween",
    "dates": [{"from": "2027-10-15", "to": "2027-11-05"}],
    "levels": ["haunted-house"]
  },
  {
    "name": "winter",
    "dates": [{"from": "2026-12-01", "to": "2027-01-31"}, {"from": "2027-12-01", "to": "2028-01-31"}],
    "levels": ["ice-rink"],
    "packs": ["winter"]
  }
]
