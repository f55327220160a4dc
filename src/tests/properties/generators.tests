// Turns drawn values into games, for the properties of plans in this folder.
import random
import /src/game { Contents, Files, Game, Level, Packs }
import /src/samples { add_edits, game_of, next_winter, plan_for, set_winter }

pub type Small = Int where 0 <= it <= 40
pub type Day = Int where 0 <= it <= 6
pub type Use = town | rink | meadow | rink_and_meadow | town_and_rink | fair | unlisted

pub table Place | folder: Str {
  a             | "a"
  b             | "b"
  taken         | "permanent.1"
  winter        | "winter"
  frost         | "frost"
  spring        | "spring.1"
}

pub data SampleAsset { size: Small, use: Use, edits: List<Day>, place: Place, duplicate: Place? }

pub fn sample_game(assets: [SampleAsset], limit: Size) -> Game {
  var game = game_of("frost:", limit)
  game.seasons[0].packs.push("frost")
  (town, fair) =
    (Level { name: "town", seasons: [] }, Level { name: "fair", seasons: ["winter", "spring"] })
  (rink, meadow) =
    (Level { name: "rink", seasons: ["winter"] }, Level { name: "meadow", seasons: ["spring"] })
  for at, asset in assets {
    path = "file{at}"
    for place in [asset.place, asset.duplicate else asset.place] {
      game.packs.get_or_insert(place.folder, Files())[path] = Contents {
        size: asset.size,
        digest: [0; 32],
      }
    }

    add_edits(edit game, path, asset.edits.map(day => day * 20))
    game.needs[path] = match asset.use {
      :town => [town]
      :rink => [rink]
      :meadow => [meadow]
      :rink_and_meadow => [rink, meadow]
      :town_and_rink => [town, rink]
      :fair => [fair]
      :unlisted => continue
    }
  }

  game
}

// Makes a game whose limit has room for the files that can't move.
pub fn feasible_game(assets: [SampleAsset], slack: u8) -> Game {
  stuck = assets.filter(asset => asset.use == :unlisted).sum(asset => asset.size)
  sample_game(assets, max(40, stuck) + slack)
}

// `copied` means that only the asset's first copy has shipped.
pub type Change = added | edited | deleted | copied | moved(Place)
pub data ReleaseAsset { asset: SampleAsset, change: Change? }

pub fn sample_release(assets: [ReleaseAsset], slack: u8) -> Game {
  current = assets.filter(each => each.change != :deleted)
  var game = feasible_game(current.map(each => each.asset), slack), shipped = Packs()
  for at, each in current + assets.filter(other => other.change == :deleted) {
    asset = each.asset
    places: List<Place> = match each.change {
      some(:added) => []
      some(:copied) => [asset.place]
      some(:moved(from)) => [from]
      else => [asset.place, asset.duplicate else asset.place]
    }

    contents = Contents {
      size: asset.size,
      digest: [if each.change == :edited { 1 } else { 0 }; 32],
    }

    for place in places {
      shipped.get_or_insert(place.folder, Files())["file{at}"] = contents
    }
  }

  game.shipped = shipped
  game
}

// Makes a release that has only added assets, and needs no repairs.
pub fn sample_additions(assets: [(SampleAsset, Bool)], slack: u8) -> Game {
  var game = feasible_game(assets.map(((asset, _)) => asset), slack)
  game.packs = plan_for(game, pack_cost: 10_000).packs
  added =
    Set.of(List.filled_by(assets.size, at => at).filter(at => assets[at].1).map(at => "file{at}"))
  var shipped = copy game.packs
  for name, _ in game.packs {
    shipped[name].retain((path, _) => not (added.has(path) and game.needs.has(path)))
  }

  game.shipped = shipped
  game
}

// Makes a game whose packs often trade assets. They have a few each, many of them seasonal, and
// the busy ones share their days.
pub fn sample_trades(edit rng: random.Rng) -> Game {
  edits: List<List<Day>> = [[], [], [1, 2, 3], [1, 2, 3], [1, 2], [4]]
  uses: List<Use> = [:town, :town, :rink, :rink, :meadow]
  var assets = List<ReleaseAsset>()
  for place in rng.sample([Place.a, :b, :taken, :winter], Size(rng.between(2, 3))) {
    has_changed = rng.chance(0.5)
    for _ in 0..rng.between(2, 3) {
      asset = SampleAsset {
        size: Small(rng.between(1, if rng.chance(0.5) { 5 } else { 40 })),
        use: uses[rng.below(uses.size)],
        edits: edits[rng.below(edits.size)],
        place,
        duplicate: if rng.chance(0.03) { rng.choice(Place.all) } else { none },
      }

      is_added = has_changed and rng.chance(0.4)
      assets.push(ReleaseAsset { asset, change: if is_added { :added } else { none } })
    }
  }

  var game = sample_release(assets, u8(rng.below(256)))
  set_winter(edit game, next_winter())
  if rng.chance(0.3) { game.shipped = none }
  game
}

pub fn sample_pins(take game: Game, are_pinned: [Bool]) -> Game {
  for at, is_pinned in are_pinned {
    if is_pinned { game.pins.add("file{at}") }
  }

  game
}

// Returns the paths of the assets that only one season needs, wherever that season's assets in a
// permanent pack come to less than the pack cost.
pub fn small_seasonal_paths(assets: [SampleAsset], pack_cost: Size) -> Set<Text> {
  var paths = Set<Text>()
  for at, asset in assets {
    alike = assets.filter(other => other.place == asset.place and other.use == asset.use)
    if asset.place is :a | :b | :taken
        and asset.use is :rink | :meadow
        and alike.sum(other => other.size) < pack_cost {
      paths.add("file{at}")
    }
  }

  paths
}
