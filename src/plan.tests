import ./game { Level }
import ./samples { add_edits, game_of, packs_of, today }

fn plan_for(game: Game, pack_cost: Size = 10) -> Plan {
  propose(game, Forecast(today(), 365), Policy { pack_cost })
}

test "packs that keep the rules and never change are left alone" {
  game = game_of("a: tree=60 rock=40; empty:; winter: winter/snow=5 spare/x=1")
  plan = plan_for(game)
  expect plan.packs == game.packs and plan.download == 0
}

test "an oversized pack is divided, and its largest part keeps the name" {
  plan = plan_for(game_of("a: p=50 q=70 r=30 s=40; Permanent.1: tree=1"))
  expect plan.packs
    == packs_of("a: p=50 r=30; permanent.2: q=70; permanent.3: s=40; Permanent.1: tree=1")
  expect plan.download == 190
}

test "assets leave a seasonal pack if they're needed at other times" {
  var game = game_of("winter: tree=1 winter/snow=2 spring/egg=4 winter/tent=8")
  game.needs["winter/tent"].push(Level { name: "meadow", seasons: ["spring"] })
  expect plan_for(game).packs
    == packs_of("winter: winter/snow=2; spring.1: spring/egg=4; permanent.1: tree=1 winter/tent=8")
}

test "a duplicate is dropped where that costs least" {
  plan = plan_for(game_of("big: tree=1 sky=90; small: tree=1 rock=5; copy: tree=1"))
  expect plan.packs == packs_of("big: tree=1 sky=90; small: rock=5") and plan.download == 5
  expect plan_for(game_of("winter: tree=1 winter/snow=90; small: tree=1 rock=5")).packs
    == packs_of("winter: winter/snow=90; small: tree=1 rock=5")
}

test "files that no level lists stay in their packs" {
  plan = plan_for(game_of("a: sky=95 spare/x=10; b: spare/x=3"))
  expect plan.packs == packs_of("a: spare/x=10; b: spare/x=3; permanent.1: sky=95")
}

test "a game that can't keep the limit is refused" {
  expect plan_for(game_of("a: sky=101")) fails Refusal {
    message: "a/sky is 101 bytes, so no pack of 100 can hold it",
  }

  expect plan_for(game_of("a: spare/x=60 spare/y=41")) fails Refusal { .. }
}

test "a busy file leaves a stable pack once that pays for itself" {
  var game = game_of("a: rock=40 rules=2 tree=40; b: sky=50")
  add_edits(edit game, "rules", [10])
  expect plan_for(game).packs == game.packs

  add_edits(edit game, "rules", [20])
  plan = plan_for(game)
  expect plan.packs == packs_of("a: rock=40 tree=40; permanent.1: rules=2; b: sky=50")
  expect (plan.download, plan.later, plan.later_if_unchanged) == (82, 4, 164)
}

test "a new pack has to save more than its cost" {
  var game = game_of("a: rock=80 rules=2")
  add_edits(edit game, "rules", [10, 20])
  expect plan_for(game, pack_cost: 77).packs.size == 2
  expect plan_for(game, pack_cost: 78).packs == game.packs
}

test "files that change together stay together" {
  var game = game_of("a: p=20 q=20 r=20 s=20")
  for path in ["p", "r"] { add_edits(edit game, path, [1, 3, 5]) }
  for path in ["q", "s"] { add_edits(edit game, path, [2, 4, 6]) }
  expect plan_for(game).packs == packs_of("a: p=20 r=20; permanent.1: q=20 s=20")
}

test "expiring files move to their seasons' packs" {
  plan = plan_for(game_of("a: tree=80 winter/snow=5 spring/egg=5"), pack_cost: 1)
  expect plan.packs == packs_of("a: tree=80; spring.1: spring/egg=5; winter.1: winter/snow=5")
  expect (plan.download, plan.later, plan.later_if_unchanged) == (90, 0, 165)
}

test "stable files move away from a busy one that can't" {
  var game = game_of("a: spare/log=1 tree=80")
  add_edits(edit game, "spare/log", [1, 2, 3])
  expect plan_for(game).packs == packs_of("a: spare/log=1; permanent.1: tree=80")
}
