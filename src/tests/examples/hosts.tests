// Players never download a pack just for its lodgers.
import /src/plan { Plan }
import /src/samples {
  add_edits, game_of, in_months, long_winter, next_winter, packs_of, plan_for, release_of,
  set_winter,
}

// Adds up the download, the estimate and the pack costs.
fn whole_cost(plan: Plan, pack_cost: Size) -> Int {
  new_packs = plan.packs.count((name, _) => not plan.game.packs.has(name))
  plan.download + plan.later + pack_cost * new_packs
}

fn only_takes_in(plan: Plan, pack: Str) -> Bool {
  (had, has) = (plan.game.packs[pack], plan.packs[pack])
  has != had and had.all((path, _) => has.has(path))
}

test "an unchanged permanent pack doesn't take in a season's small asset" {
  var game = game_of("base: atlas=10000 winter/banner=50; shop: winter/badge=200 prices=50", 20_000)
  set_winter(edit game, next_winter())
  for path in ["winter/banner", "prices"] { add_edits(edit game, path, in_months([3, 4, 5])) }
  proposed = plan_for(game, 1000)
  expect not only_takes_in(proposed, "shop") and whole_cost(proposed, 1000) <= 11_850
}

test "an unchanged seasonal pack doesn't take in an asset to save a pack cost" {
  shipped = "winter: winter/a=10 winter/b=1 winter/c=20"
  var game = release_of(shipped, "extra: map=20 winter/news=10; {shipped}", 200)
  set_winter(edit game, long_winter())
  add_edits(edit game, "winter/a", in_months([3, 4]))
  add_edits(edit game, "winter/b", in_months([5]))
  add_edits(edit game, "winter/news", in_months([3, 4, 5]))
  proposed = plan_for(game, 40)
  expect not only_takes_in(proposed, "winter") and whole_cost(proposed, 40) <= 193
}

test "a pack that gives up just its added asset takes no other in" {
  var game = release_of("a: sky=20", "a: sky=20 winter/snow=1; winter: hat=1 winter/sled=10")
  set_winter(edit game, next_winter())
  add_edits(edit game, "winter/snow", in_months([4, 6]))
  expect plan_for(game, 300).packs
    == packs_of("a: sky=20 winter/snow=1 hat=1; winter: winter/sled=10")
  expect plan_for(game, 45).packs
    == packs_of("a: sky=20; permanent.1: hat=1 winter/snow=1; winter: winter/sled=10")
}

test "small assets that no permanent pack may take get a pack of their season" {
  shipped = "a: sky=110; b: sea=140 winter/sled=100"
  var game = release_of(shipped, "a: sky=110 winter/snow=10; b: sea=140 winter/sled=100", 200)
  set_winter(edit game, next_winter())
  add_edits(edit game, "winter/sled", in_months([2, 6, 9]))
  add_edits(edit game, "winter/snow", in_months([8]))
  expect plan_for(game, 800).packs
    == packs_of("a: sky=110; b: sea=140; winter.1: winter/sled=100 winter/snow=10")
}

test "small assets keep a new pack if the only other place is one that would then give nothing up" {
  var game = game_of("a: unlisted/log=10 spring/egg=31; b: rules=0 unlisted/x=0 spring/hen=1", 40)
  add_edits(edit game, "unlisted/log", [20, 40])
  add_edits(edit game, "rules", [40])
  add_edits(edit game, "unlisted/x", [20])
  add_edits(edit game, "spring/hen", [120])
  expect plan_for(game, pack_cost: 64).packs
    == packs_of("a: unlisted/log=10; b: rules=0 unlisted/x=0; spring.1: spring/egg=31 spring/hen=1")
}
