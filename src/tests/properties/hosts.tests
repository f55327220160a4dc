// In any game, players never download a pack just for its lodgers.
import random
import /src/samples { plan_for }
import ./generators { SampleAsset, sample_additions, sample_trades }

test "no unchanged pack is downloaded just to take other packs' assets" (
  assets: List<(SampleAsset, Bool)>,
  slack: u8,
  pack_cost: u8,
) {
  game = sample_additions(assets, slack)
  for name, files in plan_for(game, pack_cost).packs {
    if game.packs.get(name) is some(had) and game.installed()[name] == had {
      expect files == had or had.any((path, _) => not files.has(path))
    }
  }
}

test "where packs trade assets, each that's downloaded would be without those it took in" (
  seed: u64,
) {
  set_time_limit(120s)
  var rng = random.new(seed)
  for _ in 0..100 {
    game = sample_trades(edit rng)
    for name, files in plan_for(game, Size(rng.below(150))).packs {
      had = game.installed().get(name) else continue
      own = files.filter((path, _) => game.packs[name].has(path))
      expect files == had or own != had
    }
  }
}
