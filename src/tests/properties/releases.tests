// What holds of the plan for any release.
import /src/game { Files, Game, Packs, Refusal, total_size }
import /src/rules
import /src/samples { plan_for }
import ./generators { ReleaseAsset, SampleAsset, feasible_game, sample_additions, sample_release }

fn bytes_to_fetch(shipped: Packs, packs: Packs) -> Int {
  packs.filter((name, files) => shipped.get(name) != files).values().sum(total_size)
}

test "every release gets a plan, whose moves pay unless they're repairs" (
  assets: List<ReleaseAsset>,
  slack: u8,
  pack_cost: u8,
  budget: u8?,
) {
  game = sample_release(assets, slack)
  shipped = game.shipped else panic("it's a release")
  is_sound = rules.find_faults(game, game.packs).is_empty()
  unmoved = bytes_to_fetch(shipped, game.packs)
  is_repair = not is_sound or (budget is some(most) and unmoved > most)
  plan = plan_for(game, pack_cost, budget.map(most => Size(most))) catch e {
    expect is_repair and budget is not none and e.message.ends_with("over the budget")
    return
  }

  expect (plan.download, plan.download_if_unchanged)
    == (bytes_to_fetch(shipped, plan.packs), unmoved)
  expect is_repair
    or plan.packs == game.packs
    or plan.download + plan.later < unmoved + plan.later_if_unchanged
}

test "shipping the current packs changes no plan" (
  assets: List<SampleAsset>,
  slack: u8,
  pack_cost: u8,
) {
  game = feasible_game(assets, slack)
  expect plan_for(Game { ..game, shipped: game.packs }, pack_cost).packs
    == plan_for(game, pack_cost).packs
}

test "a release of added assets meets any budget that covers just those" (
  assets: List<(SampleAsset, Bool)>,
  slack: u8,
  pack_cost: u8,
  extra: u8,
) {
  game = sample_additions(assets, slack)
  added = game.packs.values().sum(total_size) - game.installed().values().sum(total_size)
  expect plan_for(game, pack_cost, Size(added + extra)).download <= added + extra
  if added > 0 {
    expect plan_for(game, pack_cost, Size(added - 1)) fails Refusal { .. }
  }
}

test "no pack is left with one added asset that would cost less in a downloaded pack or a new one" (
  assets: List<(SampleAsset, Bool)>,
  slack: u8,
  pack_cost: u8,
) {
  game = sample_additions(assets, slack)
  shipped = game.installed()
  plan = plan_for(game, pack_cost)
  downloaded = plan.packs.filter((name, files) => shipped.get(name) != files)
  for name, files in downloaded {
    if game.packs.get(name) != files { continue }
    [path] = files.keys().filter(each => not shipped[name].has(each)) else continue
    if game.needs[path].all(level => level.seasons.size == 1) { continue }
    for host in downloaded.keys() + ["new"] {
      if host == name or game.season_of(host) is not none { continue }
      var spared = copy plan.packs
      spared[name] = shipped[name]
      spared.get_or_insert(host, Files())[path] = files[path]
      cost = bytes_to_fetch(shipped, spared)
        + plan.forecast.later_downloads(game, spared)
        + if host == "new" { pack_cost } else { 0 }
      expect total_size(spared[host]) > game.pack_limit or cost >= plan.download + plan.later
    }
  }
}
