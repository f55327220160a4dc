// What holds of the plan and the estimate for any game.
import /src/arrange
import /src/forecast { Forecast }
import /src/game { Game, Refusal, total_size }
import /src/policy { Policy }
import /src/samples { days_from_today, plan_for }
import ./generators { Place, SampleAsset, Small, feasible_game, sample_game, small_seasonal_paths }

// The claims allow `propose` to panic or refuse, so this checks that it doesn't without cause. It
// also checks the rules in a way that shares nothing with rules.stet.
test "every game that can keep the rules gets a plan that does" (
  assets: List<SampleAsset>,
  slack: u8,
  pack_cost: Small,
) {
  limit = 40 + Size(slack)
  game = sample_game(assets, limit)
  is_stuck = Place.all.any(place => {
    stuck = assets.filter(
      asset => asset.use == :unlisted and (asset.place == place or asset.duplicate == place)
    )
    stuck.sum(asset => asset.size) > limit
  })

  if is_stuck {
    expect plan_for(game, pack_cost) fails Refusal { .. }
    return
  }

  plan = plan_for(game, pack_cost)
  for at, asset in assets {
    homes = plan.packs.filter((_, files) => files.has("file{at}")).keys()
    if asset.use == :unlisted {
      expect Set.of(homes) == Set.of(game.packs.filter((_, files) => files.has("file{at}")).keys())
      continue
    }

    expect homes.size == 1
    if homes[0].starts_with("winter") or homes[0] == "frost" { expect asset.use == :rink }
    if homes[0].starts_with("spring") { expect asset.use == :meadow }
  }

  var download = 0
  for name, files in plan.packs {
    size = files.values().sum(contents => contents.size)
    expect size <= limit
    if game.packs.get(name)?.keys().sorted() != files.keys().sorted() { download += size }
  }

  expect plan.download == download

  // With nothing to repair, any budget can be met.
  _ = plan_for(Game { ..game, packs: plan.packs }, pack_cost, budget: Size(slack))
}

test "no pack is rebuilt without a reason" (
  assets: List<SampleAsset>,
  slack: u8,
  pack_cost: Small,
) {
  game = feasible_game(assets, slack)
  plan = plan_for(game, pack_cost)
  left = game.packs.filter((name, files) => plan.packs.get(name) == files)
  for name, files in game.packs {
    if left.has(name) { continue }
    needs = game.needs.filter((path, _) => files.has(path))
    leaves_another_unchanged = left.any((_, other) => needs.any((path, _) => other.has(path)))

    // Or it changes enough to pay, and its small seasonal assets join another pack's files.
    shares_a_pack = plan.forecast.pack_load(game, name, files).cost() > total_size(files)
      and small_seasonal_paths(assets, pack_cost).any(path => {
        files.has(path) and plan.packs.any((home, others) => {
          home != name
            and others.has(path)
            and (game.packs.has(home) or others.any((other, _) => not files.has(other)))
        })
      })

    // Otherwise it has to be one that would be rebuilt if it were the game's only pack.
    alone = Game { ..game, packs: game.packs.filter((other, _) => other == name), needs }
    expect leaves_another_unchanged
      or shares_a_pack
      or arrange.arrange(alone, plan.forecast, Policy { pack_cost }) != alone.packs
  }
}

test "any budget that covers the repairs that a refusal names is accepted" (
  assets: List<SampleAsset>,
  slack: u8,
  extra: u8,
) {
  game = feasible_game(assets, slack)
  var least = 0
  _ = plan_for(game, pack_cost: 0, budget: 0) catch e {
    least = e.message.replace(",", "").words().filter_map(word => word.to_int())[0]
  }

  expect plan_for(game, pack_cost: 0, budget: Size(least)).download == least
  expect plan_for(game, pack_cost: 0, budget: Size(least + extra)).download <= least + extra
}

// So the edits that are only guessed at can lower an estimated saving, and never raise it.
test "a current pack is only expected to change when its own files give cause" (
  assets: List<SampleAsset>,
  days_later: Small,
) {
  game = feasible_game(assets, 0)
  forecast = Forecast(game, days_from_today(days_later), 365)
  for name, files in game.packs {
    load = forecast.pack_load(game, name, files)
    expect load.cost() == load.known_cost()
  }
}
