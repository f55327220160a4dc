// How a budget limits a plan.
import /src/game { Refusal }
import /src/samples { add_edits, game_of, plan_for, release_of }

test "a budget is spent on repairs, and then where each byte gains the most" {
  var game = game_of("a: rock=58 p=2; b: sky=48 q=2; winter: tree=7")
  add_edits(edit game, "p", [1, 2, 3])
  add_edits(edit game, "q", [4, 5, 6, 7, 8])
  downloads = [117, 116, 57, 56, 7].map(budget => plan_for(game, budget: Size(budget)).download)
  expect downloads == [117, 57, 57, 7, 7]
  expect plan_for(game, budget: 6) fails Refusal {
    message: "the cheapest repairs that were found take 7 bytes, which is over the budget",
  }
}

test "a refusal names the cheaper repair that an optional move leads to" {
  var game = game_of(
    "a: x=20; b: x=20 spring/egg=10; c: spring/egg=10 spring/hen=10; spring: winter/snow=10"
  )
  add_edits(edit game, "spring/egg", [20])
  expect plan_for(game, pack_cost: 0, budget: 0) fails Refusal {
    message: "the cheapest repairs that were found take 10 bytes, which is over the budget",
  }
}

test "just enough packs are spared to meet the budget" {
  shipped = "a: sky=3000; winter: winter/sled=1000"
  game = release_of(shipped, "a: sky=3000 hat=40; winter: winter/sled=1000 winter/snow=30")
  downloads =
    [4070, 4069, 1070, 1069, 70].map(budget => plan_for(game, 5000, Size(budget)).download)
  expect downloads == [4070, 1070, 1070, 70, 70]
  expect plan_for(game, 5000, budget: 69) fails Refusal {
    message: "the cheapest repairs that were found take 70 bytes, which is over the budget",
  }
}

test "a pack is spared to make room in the budget, only if the rebuild pays for that too" {
  shipped = "a: sky=100 prices=1; winter: winter/sled=1000"
  var game = release_of(shipped, "{shipped} winter/snow=30")
  add_edits(edit game, "prices", List.filled_by(18, at => at + 1))
  expect plan_for(game, 1500).download == 1131
  expect plan_for(game, 1500, budget: 1030).packs == game.packs

  add_edits(edit game, "prices", [21, 22, 23, 24])
  expect plan_for(game, 1500, budget: 1030).download == 131
}

test "the budget that sparing frees is spent on a rebuild" {
  var game =
    release_of("a: sky=900; c: map=800 rules=1", "a: sky=900 hat=1; b: sea=500; c: map=800 rules=1")
  add_edits(edit game, "rules", [1, 2, 3])
  expect plan_for(game, 1500, budget: 1401).download == 1302
  expect plan_for(game, 1500, budget: 1301).download == 501
}
