// Plans that repair oversized packs, misplaced assets and duplicates.
import /src/game { Level, Refusal }
import /src/samples { add_edits, game_of, packs_of, plan_for }

test "packs that keep the rules and never change are left alone" {
  game = game_of("a: tree=60 rock=40; empty:; winter: winter/snow=5 unlisted/x=1")
  plan = plan_for(game)
  expect plan.packs == game.packs and plan.download == 0
}

test "an oversized pack is divided, and its largest part keeps the name" {
  plan = plan_for(game_of("a: p=50 q=70 r=30 s=40; Permanent.1: tree=1"))
  expect plan.packs
    == packs_of("a: p=50 r=30; permanent.2: q=70; permanent.3: s=40; Permanent.1: tree=1")
  expect plan.download == 190
}

test "a game that can't keep the limit is refused" {
  expect plan_for(game_of("a: sky=101")) fails Refusal {
    message: "a/sky is 101 bytes, so no pack of 100 can hold it",
  }

  expect plan_for(game_of("a: unlisted/x=60 unlisted/y=41")) fails Refusal { .. }
  expect plan_for(game_of("a: sky=100; b: unlisted/x=60 unlisted/y=40")).download == 0
}

test "assets leave a seasonal pack if they're needed at other times" {
  var game = game_of("winter: tree=1 winter/snow=2 spring/egg=4 winter/tent=8")
  game.needs["winter/tent"].push(Level { name: "meadow", seasons: ["spring"] })
  expect plan_for(game).packs
    == packs_of("winter: winter/snow=2; spring.1: spring/egg=4; permanent.1: tree=1 winter/tent=8")
}

test "a misplaced asset joins a pack that's being rebuilt anyway" {
  plan = plan_for(game_of("a: p=60 q=60; winter: tree=5 winter/snow=1; b: sky=1"))
  expect plan.packs
    == packs_of("a: p=60 tree=5; permanent.1: q=60; winter: winter/snow=1; b: sky=1")
}

test "a duplicate is dropped where that costs least" {
  plan = plan_for(game_of("big: tree=1 sky=90; small: tree=1 rock=5; copy: tree=1"))
  expect plan.packs == packs_of("big: tree=1 sky=90; small: rock=5") and plan.download == 5
  expect plan_for(game_of("winter: tree=1 winter/snow=90; small: tree=1 rock=5")).packs
    == packs_of("winter: winter/snow=90; small: tree=1 rock=5")
}

test "one pack that shares assets with several is rebuilt in place of them all" {
  far_end = each("c: y=1 sea=70", "c: y=1 sea=50")
  game = game_of("a: x=1 rock=50; b: x=1 y=1 sky=60; {far_end}")
  expect plan_for(game).packs == packs_of("a: x=1 rock=50; b: sky=60; {far_end}")
  expect plan_for(game, budget: 60).download == 60
}

test "a duplicate is dropped from a pack that's worth rebuilding anyway, if the budget allows" {
  var game = game_of("a: x=1 rock=50; b: x=1 rules=1 sky=60")
  add_edits(edit game, "rules", [1, 2, 3])
  expect plan_for(game).packs == packs_of("a: x=1 rock=50; b: sky=60; permanent.1: rules=1")
  expect [61, 60, 50].map(budget => plan_for(game, budget: Size(budget)).download) == [61, 50, 50]
}

test "files that no level lists stay in their packs" {
  plan = plan_for(game_of("a: sky=95 unlisted/x=10; b: unlisted/x=3"))
  expect plan.packs == packs_of("a: unlisted/x=10; b: unlisted/x=3; permanent.1: sky=95")

  twins = game_of("a: tree=1 unlisted/x=2; b: tree=1 unlisted/x=2")
  expect plan_for(twins).packs == packs_of("a: tree=1 unlisted/x=2; b: unlisted/x=2")
}
