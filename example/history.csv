date,asset
2026-02-03,config/prices.txt
2026-04-14,config/prices.txt
2026-06-09,config/prices.txt
2026-08-18,config/prices.txt
2026-08-18,art/pumpkin.txt
2026-09-22,art/pumpkin.txt
2026-11-24,config/prices.txt
