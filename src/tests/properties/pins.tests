// What holds of any pins.
import /src/forecast { Forecast }
import /src/game { Game, Refusal }
import /src/samples { homes_of, plan_for, today }
import ./generators { Place, ReleaseAsset, SampleAsset, feasible_game, sample_pins, sample_release }

fn SampleAsset.is_in(self, place: Place) -> Bool { @place == place or @duplicate == place }

// Returns whether it could stay as it is in a game that keeps the rules.
fn SampleAsset.can_stay(self) -> Bool {
  suits_its_pack = match @place {
    :winter | :frost => @use == :rink
    :spring => @use == :meadow
    else => true
  }

  @use == :unlisted or (suits_its_pack and (@duplicate else @place) == @place)
}

test "pins are refused just when no arrangement can keep them" (
  drawn: List<(SampleAsset, Bool)>,
  slack: u8,
  pack_cost: u8,
) {
  assets = drawn.map(((asset, _)) => asset)
  game = sample_pins(feasible_game(assets, slack), drawn.map(((_, is_pinned)) => is_pinned))
  fixed = drawn.filter(((asset, is_pinned)) => is_pinned or asset.use == :unlisted)
  is_possible = fixed.all(((asset, _)) => asset.can_stay()) and Place.all.all(place => {
    fixed.sum(((asset, _)) => if asset.is_in(place) { asset.size } else { 0 }) <= game.pack_limit
  })

  if is_possible {
    _ = plan_for(game, pack_cost)
  } else {
    expect plan_for(game, pack_cost) fails Refusal { .. }
  }
}

test "pinned assets stay in their packs in any release, and change no estimate" (
  drawn: List<(ReleaseAsset, Bool)>,
  has_shipped: Bool,
  slack: u8,
  pack_cost: u8,
  budget: u8?,
) {
  var unpinned = sample_release(drawn.map(((each, _)) => each), slack)
  if not has_shipped { unpinned.shipped = none }

  // The test above has the pins that are refused. These are all possible.
  current = drawn.filter(((each, _)) => each.change != :deleted)
  unpinned.pack_limit += current.sum(((each, is_pinned)) => {
    if is_pinned and each.asset.can_stay() { each.asset.size } else { 0 }
  })

  game =
    sample_pins(unpinned, current.map(((each, is_pinned)) => is_pinned and each.asset.can_stay()))
  plan = plan_for(game, pack_cost, budget.map(most => Size(most))) catch e {
    expect budget is not none and e.message.ends_with("over the budget")
    return
  }

  for path in game.pins {
    expect homes_of(plan.packs, path) == homes_of(game.packs, path)
  }

  forecast = Forecast(unpinned, today(), 365)
  expect plan.later == forecast.later_downloads(unpinned, plan.packs)
  expect plan.later_if_unchanged == forecast.later_downloads(unpinned, game.packs)
}

test "pinning the files that no level lists changes no plan" (
  assets: List<ReleaseAsset>,
  slack: u8,
  pack_cost: u8,
) {
  game = sample_release(assets, slack)
  pins = Set.of(game.paths().filter(path => not game.needs.has(path)))
  expect plan_for(Game { ..game, pins }, pack_cost).packs == plan_for(game, pack_cost).packs
}
