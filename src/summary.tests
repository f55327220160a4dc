import ./arrange { Policy }
import ./samples { game_of, today }

test "each pack is listed in order, with its status and its size after the moves" {
  game = game_of("winter: sky=5; b: p=60 q=50; empty:; a: sky=5 sea=1")
  packs = summarize(plan.propose(game, today(), 365, Policy { pack_cost: 1 }))
  expect packs == [
    PackSummary { name: "a", season: none, status: :unchanged, file_count: 2, bytes: 6 },
    PackSummary { name: "b", season: none, status: :changed, file_count: 1, bytes: 60 },
    PackSummary { name: "empty", season: none, status: :unchanged, file_count: 0, bytes: 0 },
    PackSummary { name: "permanent.1", season: none, status: :new, file_count: 1, bytes: 50 },
    PackSummary { name: "winter", season: "winter", status: :removed, file_count: 0, bytes: 0 },
  ]
}
