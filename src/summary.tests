import ./samples { game_of, release_of }

test "each pack is listed in order, with its status and its size after the moves" {
  game = game_of("winter: sky=5; b: p=60 q=50; empty:; a: sky=5 sea=1")
  packs = summarize(samples.plan_for(game, pack_cost: 1))
  expect packs == [
    PackSummary { name: "a", season: none, status: :unchanged, file_count: 2, bytes: 6 },
    PackSummary { name: "b", season: none, status: :changed, file_count: 1, bytes: 60 },
    PackSummary { name: "empty", season: none, status: :unchanged, file_count: 0, bytes: 0 },
    PackSummary { name: "permanent.1", season: none, status: :new, file_count: 1, bytes: 50 },
    PackSummary { name: "winter", season: "winter", status: :removed, file_count: 0, bytes: 0 },
  ]
}

test "each shipped, current or staged pack is listed once, and compared with what shipped" {
  game = release_of(
    "a: sky=5 sea=1; b: rock=2; winter.1: gone=9; Past: tree=8",
    "a: sky=5 sea=1; b: rock=3; copy: sky=5; old: tree=8",
  )
  proposed = samples.plan_for(game, pack_cost: 1)
  expect summarize(proposed).map(pack => "{pack.name} {pack.season else "-"} {pack.status.name}")
    == [
      "Past - removed",
      "a - unchanged",
      "b - changed",
      "copy - removed",
      "old - new",
      "winter.1 winter removed",
    ]
  expect (proposed.download, proposed.download_if_unchanged) == (11, 16)
}
