// Optional moves, which part busy or expiring files from stable ones.
import /src/samples {
  add_edits, days_from_today, game_of, next_winter, packs_of, plan_for, set_winter,
}

test "a busy file leaves a stable pack once that pays for itself" {
  var game = game_of("a: rock=40 rules=2 tree=40; b: sky=50")
  add_edits(edit game, "rules", [10])
  expect plan_for(game).packs == game.packs

  add_edits(edit game, "rules", [20])
  plan = plan_for(game)
  expect plan.packs == packs_of("a: rock=40 tree=40; permanent.1: rules=2; b: sky=50")
  expect (plan.download, plan.later, plan.later_if_unchanged) == (82, 4, 164)
}

test "files that were each edited once aren't taken for busy ones" {
  var game = game_of("a: p=1 q=30 r=1 s=30 t=1 u=30")
  for day, path in ["p", "r", "t"] { add_edits(edit game, path, [day + 1]) }
  expect plan_for(game).packs == game.packs
}

test "a pack that was never edited isn't rebuilt for another pack's edits" {
  var game = game_of("text: p=1 q=1 r=1 s=1; video: trailer=50 winter/film=50")
  set_winter(edit game, next_winter())
  for day, path in ["p", "q", "r", "s"] { add_edits(edit game, path, [day + 1]) }
  plan = plan_for(game)
  expect (plan.download, plan.later_if_unchanged) == (0, 16)
}

test "a new pack has to save more than its cost" {
  var game = game_of("a: rock=80 rules=2")
  add_edits(edit game, "rules", [10, 20])
  expect plan_for(game, pack_cost: 77).packs.size == 2
  expect plan_for(game, pack_cost: 78).packs == game.packs
}

test "files that change together stay together" {
  var game = game_of("a: p=20 q=20 r=20 s=20")
  for path in ["p", "r"] { add_edits(edit game, path, [1, 3, 5]) }
  for path in ["q", "s"] { add_edits(edit game, path, [2, 4, 6]) }
  expect plan_for(game).packs == packs_of("a: p=20 r=20; permanent.1: q=20 s=20")
}

test "expiring files move to their seasons' packs" {
  plan = plan_for(game_of("a: tree=80 winter/snow=5 spring/egg=5"), pack_cost: 1)
  expect plan.packs == packs_of("a: tree=80; spring.1: spring/egg=5; winter.1: winter/snow=5")
  expect (plan.download, plan.later, plan.later_if_unchanged) == (90, 0, 165)
}

test "a file that's busy in a season that's under way leaves a stable pack" {
  var game = game_of("a: tree=80 winter/event=2")
  game.history["winter/event"] = [-1, -5, -9, -13, -17].map(day => days_from_today(day))
  plan = plan_for(game)
  expect plan.packs == packs_of("a: tree=80; winter.1: winter/event=2")
  expect (plan.download, plan.later, plan.later_if_unchanged) == (82, 5 * 2, 5 * 82 + 80)
}

test "stable files move away from a busy one that can't" {
  var game = game_of("a: unlisted/log=1 tree=80")
  add_edits(edit game, "unlisted/log", [1, 2, 3])
  expect plan_for(game).packs == packs_of("a: unlisted/log=1; permanent.1: tree=80")
}

test "busy files from different packs share a new one if they change together" {
  var game = game_of("a: rock=80 p=2; b: sky=80 q=2; c: sea=80 r=9")
  for path in ["p", "q"] { add_edits(edit game, path, [1, 2, 3]) }
  add_edits(edit game, "r", [4, 5, 6])
  expect plan_for(game).packs
    == packs_of("a: rock=80; b: sky=80; c: sea=80; permanent.1: r=9; permanent.2: p=2 q=2")
}
