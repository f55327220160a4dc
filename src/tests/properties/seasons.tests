// Where seasonal assets go in any game.
import /src/game { total_size }
import /src/samples { add_edits, add_event, game_of, monthly, plan_for }
import ./generators { Day, SampleAsset, Small, feasible_game, small_seasonal_paths }

test "a season's assets go to its packs, but small ones only get a new pack that pays" (
  drawn: List<SampleAsset>,
  slack: u8,
  pack_cost: u8,
) {
  assets = drawn.map(asset => SampleAsset { ..asset, duplicate: none })
  game = feasible_game(assets, slack)
  small = small_seasonal_paths(assets, pack_cost)
  plan = plan_for(game, pack_cost)
  downloaded = plan.packs.filter((name, files) => game.packs.get(name) != files)
  permanent = downloaded.filter((name, _) => game.season_of(name) is none)
  for at, asset in assets {
    if asset.use is :rink | :meadow and not small.has("file{at}") {
      expect not permanent.any((_, files) => files.has("file{at}"))
    }
  }

  for name, files in downloaded {
    if permanent.has(name) or files.any((path, _) => not small.has(path)) { continue }
    for host, _ in permanent {
      var kept = plan.packs.filter((other, _) => other != name)
      for path, contents in files { kept[host][path] = contents }
      gives_nothing_up = game.packs.get(host)?.all((path, _) => kept[host].has(path)) == true
      expect total_size(kept[host]) > game.pack_limit
        or (gives_nothing_up and kept[host] != game.packs[host])
        or plan.forecast.later_downloads(game, kept) - plan.later > pack_cost
    }
  }
}

data Badge { size: Small, edits: List<Day> }

test "small seasonal assets stop no rebuild that permanent ones would allow" (
  badges: List<Badge>,
  price_edits: Day,
  extra_cost: u8,
) {
  names = List.filled_by(badges.size, at => "badge{at}={badges[at].size}").join(" ")
  var game = game_of("ui: atlas=200 prices=5 {names}", pack_limit: 20_000)
  add_edits(edit game, "prices", monthly(price_edits))
  for at, badge in badges {
    add_edits(edit game, "badge{at}", badge.edits.map(day => day * 20))
  }

  pack_cost = 41 + Size(extra_cost)
  if_permanent = plan_for(game, pack_cost)

  for at in 0..badges.size {
    add_event(edit game, "event{at}", at % 12 + 1, ["badge{at}"])
  }

  expect plan_for(game, pack_cost).download >= if_permanent.download
}
