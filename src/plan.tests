import random
import ./game { Contents, Files, Level, total_size }
import ./samples {
  add_edits, add_event, game_of, monthly, next_winter, packs_of, plan_for, set_winter, today,
  with_pins,
}

test "packs that keep the rules and never change are left alone" {
  game = game_of("a: tree=60 rock=40; empty:; winter: winter/snow=5 unlisted/x=1")
  plan = plan_for(game)
  expect plan.packs == game.packs and plan.download == 0
}

test "an oversized pack is divided, and its largest part keeps the name" {
  plan = plan_for(game_of("a: p=50 q=70 r=30 s=40; Permanent.1: tree=1"))
  expect plan.packs
    == packs_of("a: p=50 r=30; permanent.2: q=70; permanent.3: s=40; Permanent.1: tree=1")
  expect plan.download == 190
}

test "a new pack never takes a shipped pack's name, ignoring case" {
  game = samples.release_of("PERMANENT.1: old=1; permanent.2: q=60", "a: p=70 q=60", 100)
  expect plan_for(game).packs == packs_of("a: p=70; permanent.3: q=60")
}

test "assets leave a seasonal pack if they're needed at other times" {
  var game = game_of("winter: tree=1 winter/snow=2 spring/egg=4 winter/tent=8")
  game.needs["winter/tent"].push(Level { name: "meadow", seasons: ["spring"] })
  expect plan_for(game).packs
    == packs_of("winter: winter/snow=2; spring.1: spring/egg=4; permanent.1: tree=1 winter/tent=8")
}

test "a duplicate is dropped where that costs least" {
  plan = plan_for(game_of("big: tree=1 sky=90; small: tree=1 rock=5; copy: tree=1"))
  expect plan.packs == packs_of("big: tree=1 sky=90; small: rock=5") and plan.download == 5
  expect plan_for(game_of("winter: tree=1 winter/snow=90; small: tree=1 rock=5")).packs
    == packs_of("winter: winter/snow=90; small: tree=1 rock=5")
}

test "one pack that shares assets with several is rebuilt in place of them all" {
  far_end = each("c: y=1 sea=70", "c: y=1 sea=50")
  game = game_of("a: x=1 rock=50; b: x=1 y=1 sky=60; {far_end}")
  expect plan_for(game).packs == packs_of("a: x=1 rock=50; b: sky=60; {far_end}")
  expect plan_for(game, budget: 60).download == 60
}

test "a duplicate is dropped from a pack that's worth rebuilding anyway, if the budget allows" {
  var game = game_of("a: x=1 rock=50; b: x=1 rules=1 sky=60")
  add_edits(edit game, "rules", [1, 2, 3])
  expect plan_for(game).packs == packs_of("a: x=1 rock=50; b: sky=60; permanent.1: rules=1")
  expect [61, 60, 50].map(budget => plan_for(game, budget: Size(budget)).download) == [61, 50, 50]
}

test "files that no level lists stay in their packs" {
  plan = plan_for(game_of("a: sky=95 unlisted/x=10; b: unlisted/x=3"))
  expect plan.packs == packs_of("a: unlisted/x=10; b: unlisted/x=3; permanent.1: sky=95")

  twins = game_of("a: tree=1 unlisted/x=2; b: tree=1 unlisted/x=2")
  expect plan_for(twins).packs == packs_of("a: tree=1 unlisted/x=2; b: unlisted/x=2")
}

test "a game that can't keep the limit is refused" {
  expect plan_for(game_of("a: sky=101")) fails Refusal {
    message: "a/sky is 101 bytes, so no pack of 100 can hold it",
  }

  expect plan_for(game_of("a: unlisted/x=60 unlisted/y=41")) fails Refusal { .. }
  expect plan_for(game_of("a: sky=100; b: unlisted/x=60 unlisted/y=40")).download == 0
}

test "a file can't be the folder of another, if a level needs either" {
  var game = game_of("a: unlisted/art=1; b: unlisted/art/sky=1")
  expect plan_for(game).packs == game.packs

  game.needs[each("unlisted/art", "unlisted/art/sky")] = [Level { name: "town", seasons: [] }]
  expect plan_for(game) fails Refusal {
    message: "unlisted/art in pack a would clash with unlisted/art/sky in pack b on a disk that ignores case: rename one",
  }
}

test "a clash between files that no level lists doesn't hide one with a needed asset" {
  var game = game_of("a: unlisted/ÉTÉ=1 unlisted/été=1; b: unlisted/Été=1 unlisted/étÉ/sun=1")
  expect plan_for(game).packs == game.packs

  game.needs[game.paths()[each(0..4)]] = [Level { name: "town", seasons: [] }]
  expect plan_for(game) fails Refusal { .. }
}

test "a busy file leaves a stable pack once that pays for itself" {
  var game = game_of("a: rock=40 rules=2 tree=40; b: sky=50")
  add_edits(edit game, "rules", [10])
  expect plan_for(game).packs == game.packs

  add_edits(edit game, "rules", [20])
  plan = plan_for(game)
  expect plan.packs == packs_of("a: rock=40 tree=40; permanent.1: rules=2; b: sky=50")
  expect (plan.download, plan.later, plan.later_if_unchanged) == (82, 4, 164)
}

test "files that were each edited once aren't taken for busy ones" {
  var game = game_of("a: p=1 q=30 r=1 s=30 t=1 u=30")
  for day, path in ["p", "r", "t"] { add_edits(edit game, path, [day + 1]) }
  expect plan_for(game).packs == game.packs
}

test "a pack that was never edited isn't rebuilt for another pack's edits" {
  var game = game_of("text: p=1 q=1 r=1 s=1; video: trailer=50 winter/film=50")
  set_winter(edit game, next_winter())
  for day, path in ["p", "q", "r", "s"] { add_edits(edit game, path, [day + 1]) }
  plan = plan_for(game)
  expect (plan.download, plan.later_if_unchanged) == (0, 16)
}

test "a new pack has to save more than its cost" {
  var game = game_of("a: rock=80 rules=2")
  add_edits(edit game, "rules", [10, 20])
  expect plan_for(game, pack_cost: 77).packs.size == 2
  expect plan_for(game, pack_cost: 78).packs == game.packs
}

test "files that change together stay together" {
  var game = game_of("a: p=20 q=20 r=20 s=20")
  for path in ["p", "r"] { add_edits(edit game, path, [1, 3, 5]) }
  for path in ["q", "s"] { add_edits(edit game, path, [2, 4, 6]) }
  expect plan_for(game).packs == packs_of("a: p=20 r=20; permanent.1: q=20 s=20")
}

test "expiring files move to their seasons' packs" {
  plan = plan_for(game_of("a: tree=80 winter/snow=5 spring/egg=5"), pack_cost: 1)
  expect plan.packs == packs_of("a: tree=80; spring.1: spring/egg=5; winter.1: winter/snow=5")
  expect (plan.download, plan.later, plan.later_if_unchanged) == (90, 0, 165)
}

test "a file that's busy in a season that's under way leaves a stable pack" {
  var game = game_of("a: tree=80 winter/event=2")
  game.history["winter/event"] = [-1, -5, -9, -13, -17].map(day => samples.days_from_today(day))
  plan = plan_for(game)
  expect plan.packs == packs_of("a: tree=80; winter.1: winter/event=2")
  expect (plan.download, plan.later, plan.later_if_unchanged) == (82, 5 * 2, 5 * 82 + 80)
}

test "stable files move away from a busy one that can't" {
  var game = game_of("a: unlisted/log=1 tree=80")
  add_edits(edit game, "unlisted/log", [1, 2, 3])
  expect plan_for(game).packs == packs_of("a: unlisted/log=1; permanent.1: tree=80")
}

test "busy files from different packs share a new one if they change together" {
  var game = game_of("a: rock=80 p=2; b: sky=80 q=2; c: sea=80 r=9")
  for path in ["p", "q"] { add_edits(edit game, path, [1, 2, 3]) }
  add_edits(edit game, "r", [4, 5, 6])
  expect plan_for(game).packs
    == packs_of("a: rock=80; b: sky=80; c: sea=80; permanent.1: r=9; permanent.2: p=2 q=2")
}

test "a misplaced asset joins a pack that's being rebuilt anyway" {
  plan = plan_for(game_of("a: p=60 q=60; winter: tree=5 winter/snow=1; b: sky=1"))
  expect plan.packs
    == packs_of("a: p=60 tree=5; permanent.1: q=60; winter: winter/snow=1; b: sky=1")
}

test "a budget is spent on repairs, and then where each byte gains the most" {
  var game = game_of("a: rock=58 p=2; b: sky=48 q=2; winter: tree=7")
  add_edits(edit game, "p", [1, 2, 3])
  add_edits(edit game, "q", [4, 5, 6, 7, 8])
  downloads = [117, 116, 57, 56, 7].map(budget => plan_for(game, budget: Size(budget)).download)
  expect downloads == [117, 57, 57, 7, 7]
  expect plan_for(game, budget: 6) fails Refusal {
    message: "the cheapest repairs that were found take 7 bytes, which is over the budget",
  }
}

test "a refusal names the cheaper repair that an optional move leads to" {
  var game = game_of(
    "a: x=20; b: x=20 spring/egg=10; c: spring/egg=10 spring/hen=10; spring: winter/snow=10"
  )
  add_edits(edit game, "spring/egg", [20])
  expect plan_for(game, pack_cost: 0, budget: 0) fails Refusal {
    message: "the cheapest repairs that were found take 10 bytes, which is over the budget",
  }
}

// Makes a game whose pack ui has an atlas, a busy price list and a badge for each of 12 events.
fn badge_game() -> Game {
  badges = List.filled_by(12, at => "badge{at + 1}=10").join(" ")
  var game = game_of("ui: atlas=2000 prices=50 {badges}", pack_limit: 20_000)
  for month in 1..=12 {
    add_event(edit game, "event{month}", month, ["badge{month}"])
  }

  add_edits(edit game, "prices", monthly(12))
  game
}

test "twelve small badges don't stop a large saving" {
  plan = plan_for(badge_game(), pack_cost: 2000)
  expect (plan.download, plan.later, plan.later_if_unchanged) == (2170, 600, 26_040)
  expect plan.packs.size == 2 and plan.packs["permanent.1"].keys() == ["prices"]
}

test "a season's stable assets get a pack if together they're as large as the pack cost" {
  var game = game_of("ui: atlas=1000 egg=99 prices=20 sled=60 snow=40", pack_limit: 20_000)
  add_event(edit game, "easter", 4, ["egg"])
  add_event(edit game, "yule", 12, ["sled", "snow"])
  add_edits(edit game, "prices", monthly(6))
  expect plan_for(game, pack_cost: 100).packs
    == packs_of("ui: atlas=1000 egg=99; permanent.1: prices=20; yule.1: sled=60 snow=40")
}

test "badges that expire or change share one pack, where a pack for each would stop the saving" {
  var game = badge_game()
  are_expiring = each(true, false)
  for month in 1..=12 {
    if are_expiring {
      game.seasons[month + 1].dates.truncate(1)
    } else {
      add_edits(edit game, "badge{month}", [month, month + 12])
    }
  }

  plan = plan_for(game, pack_cost: 4000)
  expect plan.packs.size == 2 and plan.packs["ui"].keys() == ["atlas"]
}

// Makes a game in which only yule needs the paths in "yule/", and yule/snow has this many edits.
fn snow_game(packs: Str, edits: Size = 6, limit: Size = 20_000) -> Game {
  var game = game_of(packs, limit)
  add_event(edit game, "yule", 12, game.paths().filter(path => path.starts_with("yule/")))
  add_edits(edit game, "yule/snow", monthly(edits))
  game
}

test "a small, busy asset gets a pack of its season, and takes the season's others along" {
  sled = each("", "yule/sled=60")
  expect plan_for(snow_game("ui: atlas=1000 yule/snow=40 {sled}"), pack_cost: 500).packs
    == packs_of("ui: atlas=1000; yule.1: yule/snow=40 {sled}")
}

test "a stable asset stays behind if it would cost more in its season's pack than that saves" {
  expect plan_for(snow_game("ui: atlas=1000 yule/snow=40 yule/sled=400"), pack_cost: 500).packs
    == packs_of("ui: atlas=1000 yule/sled=400; yule.1: yule/snow=40")
}

test "a small asset's own pack has to save more than the pack cost over any rebuilt permanent one" {
  var game = snow_game(
    each(
      "ui: atlas=1000 prices=20 yule/snow=40; map: sky=1000 rules=0",
      "ui: atlas=1000 yule/snow=40; map: sky=1000 prices=20 rules=0",
    )
  )
  for path in ["prices", "rules"] { add_edits(edit game, path, monthly(6)) }
  rest = "ui: atlas=1000; map: sky=1000; permanent.1: prices=20 rules=0"
  expect plan_for(game, pack_cost: 199).packs == packs_of("{rest}; yule.1: yule/snow=40")
  expect plan_for(game, pack_cost: 200).packs == packs_of("{rest} yule/snow=40")
}

test "a small asset that has to leave another season's pack goes to its own season's" {
  expect plan_for(game_of("winter: spring/egg=39 winter/sled=60 tree=1"), pack_cost: 500).packs
    == packs_of("winter: winter/sled=60; spring.1: spring/egg=39; permanent.1: tree=1")
}

test "a small, expiring asset joins its season's pack only if that's downloaded anyway" {
  packs = "a: p=60 q=60 winter/snow=5; winter: winter/sled=6"
  expect plan_for(game_of(packs), pack_cost: 500).packs["a"].has("winter/snow")
  expect plan_for(game_of("{packs} tree=1"), pack_cost: 500).packs["winter"]
    == samples.files_of("winter/sled=6 winter/snow=5")
}

test "a rebuild isn't charged for a pack, if its small assets join one that's downloaded anyway" {
  // Rebuilding ui saves about 1,000 bytes more than it costs, which wouldn't pay for a pack.
  ui = "ui: atlas=1000 yule/snow=40"
  expect plan_for(snow_game("{ui}; yule: yule/sled=6", edits: 2), pack_cost: 1500).download == 0

  game = snow_game("{ui}; yule: yule/sled=6 tree=900", edits: 2)
  expect plan_for(game, pack_cost: each(1500, 5000)).packs
    == packs_of("ui: atlas=1000 tree=900; yule: yule/sled=6 yule/snow=40")
  expect [1946, 1945].map(budget => plan_for(game, 1500, Size(budget)).download) == [1946, 906]

  var busy = snow_game("{ui}; map: sky=5000 prices=20", edits: 2)
  add_edits(edit busy, "prices", monthly(2))
  expect plan_for(busy, pack_cost: 1500).packs
    == packs_of("ui: atlas=1000; map: sky=5000; permanent.1: prices=20 yule/snow=40")
}

test "a pack that a repair leaves unchanged isn't then rebuilt for its small assets" {
  game =
    snow_game("ui: atlas=1000 yule/snow=40 yule/star=1; yule: yule/sled=6 yule/star=1", edits: 2)
  expect plan_for(game, pack_cost: 1500).download == 6
}

test "a new pack that no longer pays once its small assets have left is given up" {
  var game = snow_game("ui: atlas=150 prices=10 yule/snow=10; yule: yule/sled=6 tree=1", edits: 12)
  add_edits(edit game, "prices", monthly(2))
  expect plan_for(game, pack_cost: 500).packs
    == packs_of("ui: atlas=150 prices=10 tree=1; yule: yule/sled=6 yule/snow=10")
}

test "two packs aren't both rebuilt for room that only one's small assets can have" {
  var game = snow_game(
    "a: p=900 yule/snow=40; b: q=900 yule/star=40; yule: yule/sled=950 tree=1",
    edits: 3,
    limit: 1000,
  )
  for path in ["yule/star", "yule/sled"] { add_edits(edit game, path, monthly(3)) }
  expect plan_for(game, pack_cost: 5000).packs
    == packs_of("a: p=900 tree=1; b: q=900 yule/star=40; yule: yule/sled=950 yule/snow=40")
}

test "a small, stable asset that doesn't fit goes where a permanent one would" {
  expect plan_for(snow_game("ui: atlas=100 yule/sled=5", limit: 100)).packs
    == packs_of("ui: atlas=100; permanent.1: yule/sled=5")
}

test "a pack of nothing but small seasonal assets keeps the stable ones" {
  size = each(40, 400)
  var game = snow_game("ui: egg=300 yule/snow={size}")
  add_event(edit game, "easter", 4, ["egg"])
  expect plan_for(game, pack_cost: 500).packs == packs_of("ui: egg=300; yule.1: yule/snow={size}")
}

test "small assets keep a new pack if the only other place is one that would then give nothing up" {
  var game = game_of("a: unlisted/log=10 spring/egg=31; b: rules=0 unlisted/x=0 spring/hen=1", 40)
  add_edits(edit game, "unlisted/log", [20, 40])
  add_edits(edit game, "rules", [40])
  add_edits(edit game, "unlisted/x", [20])
  add_edits(edit game, "spring/hen", [120])
  expect plan_for(game, pack_cost: 64).packs
    == packs_of("a: unlisted/log=10; b: rules=0 unlisted/x=0; spring.1: spring/egg=31 spring/hen=1")
}

test "an oversized pack's name stays with its pinned assets, which are never parted" {
  game = game_of("a: p=50 q=70 r=30 s=40")
  expect plan_for(with_pins(game, "q")).packs == packs_of("a: q=70 r=30; permanent.1: p=50 s=40")
  expect plan_for(with_pins(game, "r s")).packs
    == packs_of("a: r=30 s=40; permanent.1: q=70; permanent.2: p=50")
}

test "a pack with pinned assets takes others in, and gives up those that aren't pinned" {
  game = game_of("a: p=60 q=60; winter: tree=5 winter/snow=1")
  expect plan_for(with_pins(game, "q winter/snow")).packs
    == packs_of("a: q=60 tree=5; permanent.1: p=60; winter: winter/snow=1")
}

test "a seasonal asset that's pinned in a permanent pack doesn't count toward its season's total" {
  snow = each(99, 100)
  var game = game_of("ui: atlas=1000 prices=20 sled=500 snow={snow}", pack_limit: 20_000)
  add_event(edit game, "yule", 12, ["sled", "snow"])
  add_edits(edit game, "prices", monthly(6))
  home = if snow == 99 { "" } else { "; yule.1:" }
  expect plan_for(with_pins(game, "sled"), pack_cost: 100).packs
    == packs_of("permanent.1: prices=20; ui: atlas=1000 sled=500 {home} snow={snow}")
}

test "a small, pinned asset joins no pack of its season, and its expiry is still estimated" {
  game = game_of("a: p=60 q=60 winter/snow=5; winter: tree=1 winter/sled=6")
  plan = plan_for(with_pins(game, "winter/snow"), pack_cost: 500)
  expect plan.packs["a"] == samples.files_of("p=60 winter/snow=5") and plan.later == 60
}

test "a pinned asset that's in two packs is refused, unless no level lists it" {
  game = game_of("a: boot=1 unlisted/x=2; b: boot=1 sky=9 unlisted/x=3")
  expect plan_for(with_pins(game, "boot")) fails Refusal {
    message: "boot is pinned, but is in both a and b: remove one",
  }

  expect plan_for(with_pins(game, "unlisted/x")).packs == plan_for(game).packs
}

test "an asset can't be pinned in a seasonal pack if it's needed at other times" {
  game = game_of("winter: boot=1 unlisted/x=1 spring/egg=1 winter/snow=1")
  expect plan_for(with_pins(game, "winter/snow boot")) fails Refusal {
    message: "boot is pinned in the seasonal pack winter, but is needed at other times: move it or unpin it",
  }

  expect plan_for(with_pins(game, "spring/egg")) fails Refusal { .. }
  expect plan_for(with_pins(game, "winter/snow unlisted/x")).packs == plan_for(game).packs
}

test "a pack is refused if its pinned and unlisted files are over the limit together" {
  other = each("rules", "unlisted/x")
  expect plan_for(with_pins(game_of("a: boot=60 {other}=41"), "boot rules")) fails Refusal {
    message: "pack a is over the limit with only the files that can't move: unpin some, such as boot",
  }

  expect plan_for(with_pins(game_of("a: boot=60 {other}=40"), "boot rules")).download == 0
}

type Small = Int where 0 <= it <= 40
type Day = Int where 0 <= it <= 6
type Use = town | rink | meadow | rink_and_meadow | town_and_rink | fair | unlisted

table Place | folder: Str {
  a         | "a"
  b         | "b"
  taken     | "permanent.1"
  winter    | "winter"
  frost     | "frost"
  spring    | "spring.1"
}

data SampleAsset { size: Small, use: Use, edits: List<Day>, place: Place, duplicate: Place? }

fn sample_game(assets: [SampleAsset], limit: Size) -> Game {
  var game = game_of("frost:", limit)
  game.seasons[0].packs.push("frost")
  (town, fair) =
    (Level { name: "town", seasons: [] }, Level { name: "fair", seasons: ["winter", "spring"] })
  (rink, meadow) =
    (Level { name: "rink", seasons: ["winter"] }, Level { name: "meadow", seasons: ["spring"] })
  for at, asset in assets {
    path = "file{at}"
    for place in [asset.place, asset.duplicate else asset.place] {
      game.packs.get_or_insert(place.folder, Files())[path] = Contents {
        size: asset.size,
        digest: [0; 32],
      }
    }

    add_edits(edit game, path, asset.edits.map(day => day * 20))
    game.needs[path] = match asset.use {
      :town => [town]
      :rink => [rink]
      :meadow => [meadow]
      :rink_and_meadow => [rink, meadow]
      :town_and_rink => [town, rink]
      :fair => [fair]
      :unlisted => continue
    }
  }

  game
}

// The claims allow `propose` to panic or refuse, so this checks that it doesn't without cause. It
// also checks the rules in a way that shares nothing with rules.stet.
test "every game that can keep the rules gets a plan that does" (
  assets: List<SampleAsset>,
  slack: u8,
  pack_cost: Small,
) {
  limit = 40 + Size(slack)
  game = sample_game(assets, limit)
  is_stuck = Place.all.any(place => {
    stuck = assets.filter(
      asset => asset.use == :unlisted and (asset.place == place or asset.duplicate == place)
    )
    stuck.sum(asset => asset.size) > limit
  })

  if is_stuck {
    expect plan_for(game, pack_cost) fails Refusal { .. }
    return
  }

  plan = plan_for(game, pack_cost)
  for at, asset in assets {
    homes = plan.packs.filter((_, files) => files.has("file{at}")).keys()
    if asset.use == :unlisted {
      expect Set.of(homes) == Set.of(game.packs.filter((_, files) => files.has("file{at}")).keys())
      continue
    }

    expect homes.size == 1
    if homes[0].starts_with("winter") or homes[0] == "frost" { expect asset.use == :rink }
    if homes[0].starts_with("spring") { expect asset.use == :meadow }
  }

  var download = 0
  for name, files in plan.packs {
    size = files.values().sum(contents => contents.size)
    expect size <= limit
    if game.packs.get(name)?.keys().sorted() != files.keys().sorted() { download += size }
  }

  expect plan.download == download

  // With nothing to repair, any budget can be met.
  _ = plan_for(Game { ..game, packs: plan.packs }, pack_cost, budget: Size(slack))
}

// Makes a game whose limit has room for the files that can't move.
fn feasible_game(assets: [SampleAsset], slack: u8) -> Game {
  stuck = assets.filter(asset => asset.use == :unlisted).sum(asset => asset.size)
  sample_game(assets, max(40, stuck) + slack)
}

test "no pack is rebuilt without a reason" (
  assets: List<SampleAsset>,
  slack: u8,
  pack_cost: Small,
) {
  game = feasible_game(assets, slack)
  plan = plan_for(game, pack_cost)
  left = game.packs.filter((name, files) => plan.packs.get(name) == files)
  for name, files in game.packs {
    if left.has(name) { continue }
    needs = game.needs.filter((path, _) => files.has(path))
    leaves_another_unchanged = left.any((_, other) => needs.any((path, _) => other.has(path)))

    // Or it changes enough to pay, and its small seasonal assets join another pack's files.
    shares_a_pack = plan.forecast.pack_load(game, name, files).cost() > total_size(files)
      and small_seasonal_paths(assets, pack_cost).any(path => {
        files.has(path) and plan.packs.any((home, others) => {
          home != name
            and others.has(path)
            and (game.packs.has(home) or others.any((other, _) => not files.has(other)))
        })
      })

    // Otherwise it has to be one that would be rebuilt if it were the game's only pack.
    alone = Game { ..game, packs: game.packs.filter((other, _) => other == name), needs }
    expect leaves_another_unchanged
      or shares_a_pack
      or arrange.arrange(alone, plan.forecast, Policy { pack_cost }) != alone.packs
  }
}

test "any budget that covers the repairs that a refusal names is accepted" (
  assets: List<SampleAsset>,
  slack: u8,
  extra: u8,
) {
  game = feasible_game(assets, slack)
  var least = 0
  _ = plan_for(game, pack_cost: 0, budget: 0) catch e {
    least = e.message.replace(",", "").words().filter_map(word => word.to_int())[0]
  }

  expect plan_for(game, pack_cost: 0, budget: Size(least)).download == least
  expect plan_for(game, pack_cost: 0, budget: Size(least + extra)).download <= least + extra
}

// So the edits that are only guessed at can lower an estimated saving, and never raise it.
test "a current pack is only expected to change when its own files give cause" (
  assets: List<SampleAsset>,
  days_later: Small,
) {
  game = feasible_game(assets, 0)
  forecast = Forecast(game, samples.days_from_today(days_later), 365)
  for name, files in game.packs {
    load = forecast.pack_load(game, name, files)
    expect load.cost() == load.known_cost()
  }
}

// A disk that ignores case takes spellings with the same number for one name. The last three are
// like a new pack's name.
table Spelling | text: Str      | number: Int {
  lower        | "e"            | 1
  upper        | "E"            | 1
  padded       | "e "           | 1
  lower_acute  | "é"            | 2
  upper_acute  | "É"            | 2
  combining    | "e\u{301}"     | 2
  longer       | "ee"           | 3
  new          | "permanent.1"  | 4
  upper_new    | "Permanent.1"  | 4
  padded_new   | "permanent.1 " | 4
}

type PathNames = List<Spelling> where 1 <= it.size <= 3
data SamplePath { names: PathNames, is_needed: Bool, place: Place }

// A longer list would nearly always have a clash.
type SamplePaths = List<SamplePath> where it.size <= 5

fn SamplePath.text(self) -> Text { @names.map(name => name.text).join("/") }

test "a game is refused just when a needed asset clashes with a file, ignoring case" (
  files: SamplePaths,
) {
  var game = game_of("a:")
  for file in files {
    edit pack = game.packs.get_or_insert(file.place.folder, Files())
    pack[file.text()] = Contents { size: 1, digest: [0; 32] }
    if file.is_needed {
      game.needs[file.text()] = [Level { name: "town", seasons: [] }]
    }
  }

  var reasons = List<Text>()
  for first in files {
    for second in files {
      start = second.names.first_items(first.names.size)
      if first.text() != second.text()
          and (game.needs.has(first.text()) or game.needs.has(second.text()))
          and first.names.map(name => name.number) == start.map(name => name.number) {
        one = "{first.text()} in pack {first.place.folder}"
        other = "{second.text()} in pack {second.place.folder}"
        reasons.push("{one} would clash with {other} on a disk that ignores case: rename one")
      }
    }
  }

  _ = plan_for(game) catch e {
    expect reasons.has(e.message)
    return
  }

  expect reasons.is_empty()
}

type PackNames = List<Spelling> where it.size <= 3

test "a game is refused just when a current pack's name clashes with another's, ignoring case" (
  current: PackNames,
  shipped: PackNames?,
) {
  var game = game_of("oversized: p=60 q=60")
  for pack in current { game.packs[pack.text] = Files() }
  game.shipped = shipped.map(packs => Map.of(packs, pack => ("{pack.text}", Files())))

  var reasons = List<Text>()
  for pack in current {
    for at, other in current + (shipped else []) {
      if pack == other or pack.number != other.number { continue }
      kind = if at < current.size { "pack" } else { "the shipped pack" }
      reasons.push(
        "pack {pack.text} would clash with {kind} {other.text} on a disk that ignores case"
      )
    }
  }

  plan = plan_for(game) catch e {
    expect reasons.any(reason => e.message.starts_with(reason))
    return
  }

  expect reasons.is_empty()
  is_taken = (current + (shipped else [])).any(pack => pack.number == Spelling.new.number)
  expect homes_of(plan.packs, "q") == [if is_taken { "permanent.2" } else { "permanent.1" }]
}

// Returns the paths of the assets that only one season needs, wherever that season's assets in a
// permanent pack come to less than the pack cost.
fn small_seasonal_paths(assets: [SampleAsset], pack_cost: Size) -> Set<Text> {
  var paths = Set<Text>()
  for at, asset in assets {
    alike = assets.filter(other => other.place == asset.place and other.use == asset.use)
    if asset.place is :a | :b | :taken
        and asset.use is :rink | :meadow
        and alike.sum(other => other.size) < pack_cost {
      paths.add("file{at}")
    }
  }

  paths
}

test "a season's assets go to its packs, but small ones only get a new pack that pays" (
  drawn: List<SampleAsset>,
  slack: u8,
  pack_cost: u8,
) {
  assets = drawn.map(asset => SampleAsset { ..asset, duplicate: none })
  game = feasible_game(assets, slack)
  small = small_seasonal_paths(assets, pack_cost)
  plan = plan_for(game, pack_cost)
  downloaded = plan.packs.filter((name, files) => game.packs.get(name) != files)
  permanent = downloaded.filter((name, _) => game.season_of(name) is none)
  for at, asset in assets {
    if asset.use is :rink | :meadow and not small.has("file{at}") {
      expect not permanent.any((_, files) => files.has("file{at}"))
    }
  }

  for name, files in downloaded {
    if permanent.has(name) or files.any((path, _) => not small.has(path)) { continue }
    for host, _ in permanent {
      var kept = plan.packs.filter((other, _) => other != name)
      for path, contents in files { kept[host][path] = contents }
      gives_nothing_up = game.packs.get(host)?.all((path, _) => kept[host].has(path)) == true
      expect total_size(kept[host]) > game.pack_limit
        or (gives_nothing_up and kept[host] != game.packs[host])
        or plan.forecast.later_downloads(game, kept) - plan.later > pack_cost
    }
  }
}

data Badge { size: Small, edits: List<Day> }

test "small seasonal assets stop no rebuild that permanent ones would allow" (
  badges: List<Badge>,
  price_edits: Day,
  extra_cost: u8,
) {
  names = List.filled_by(badges.size, at => "badge{at}={badges[at].size}").join(" ")
  var game = game_of("ui: atlas=200 prices=5 {names}", pack_limit: 20_000)
  add_edits(edit game, "prices", monthly(price_edits))
  for at, badge in badges {
    add_edits(edit game, "badge{at}", badge.edits.map(day => day * 20))
  }

  pack_cost = 41 + Size(extra_cost)
  if_permanent = plan_for(game, pack_cost)

  for at in 0..badges.size {
    add_event(edit game, "event{at}", at % 12 + 1, ["badge{at}"])
  }

  expect plan_for(game, pack_cost).download >= if_permanent.download
}

// `copied` means that only the asset's first copy has shipped.
type Change = added | edited | deleted | copied | moved(Place)
data ReleaseAsset { asset: SampleAsset, change: Change? }

fn sample_release(assets: [ReleaseAsset], slack: u8) -> Game {
  current = assets.filter(each => each.change != :deleted)
  var game = feasible_game(current.map(each => each.asset), slack), shipped = Packs()
  for at, each in current + assets.filter(other => other.change == :deleted) {
    asset = each.asset
    places: List<Place> = match each.change {
      some(:added) => []
      some(:copied) => [asset.place]
      some(:moved(from)) => [from]
      else => [asset.place, asset.duplicate else asset.place]
    }

    contents = Contents {
      size: asset.size,
      digest: [if each.change == :edited { 1 } else { 0 }; 32],
    }

    for place in places {
      shipped.get_or_insert(place.folder, Files())["file{at}"] = contents
    }
  }

  game.shipped = shipped
  game
}

test "every release gets a plan, whose moves pay unless they're repairs" (
  assets: List<ReleaseAsset>,
  slack: u8,
  pack_cost: u8,
  budget: u8?,
) {
  game = sample_release(assets, slack)
  shipped = game.shipped else panic("it's a release")
  is_sound = rules.find_faults(game, game.packs).is_empty()
  unmoved = bytes_to_fetch(shipped, game.packs)
  is_repair = not is_sound or (budget is some(most) and unmoved > most)
  plan = plan_for(game, pack_cost, budget.map(most => Size(most))) catch e {
    expect is_repair and budget is not none and e.message.ends_with("over the budget")
    return
  }

  expect (plan.download, plan.download_if_unchanged)
    == (bytes_to_fetch(shipped, plan.packs), unmoved)
  expect is_repair
    or plan.packs == game.packs
    or plan.download + plan.later < unmoved + plan.later_if_unchanged
}

fn bytes_to_fetch(shipped: Packs, packs: Packs) -> Int {
  packs.filter((name, files) => shipped.get(name) != files).values().sum(total_size)
}

test "shipping the current packs changes no plan" (
  assets: List<SampleAsset>,
  slack: u8,
  pack_cost: u8,
) {
  game = feasible_game(assets, slack)
  expect plan_for(Game { ..game, shipped: game.packs }, pack_cost).packs
    == plan_for(game, pack_cost).packs
}

// Makes a release that has only added assets, and needs no repairs.
fn sample_additions(assets: [(SampleAsset, Bool)], slack: u8) -> Game {
  var game = feasible_game(assets.map(((asset, _)) => asset), slack)
  game.packs = plan_for(game, pack_cost: 10_000).packs
  added =
    Set.of(List.filled_by(assets.size, at => at).filter(at => assets[at].1).map(at => "file{at}"))
  var shipped = copy game.packs
  for name, _ in game.packs {
    shipped[name].retain((path, _) => not (added.has(path) and game.needs.has(path)))
  }

  game.shipped = shipped
  game
}

test "a release of added assets meets any budget that covers just those" (
  assets: List<(SampleAsset, Bool)>,
  slack: u8,
  pack_cost: u8,
  extra: u8,
) {
  game = sample_additions(assets, slack)
  added = game.packs.values().sum(total_size) - game.installed().values().sum(total_size)
  expect plan_for(game, pack_cost, Size(added + extra)).download <= added + extra
  if added > 0 {
    expect plan_for(game, pack_cost, Size(added - 1)) fails Refusal { .. }
  }
}

test "no unchanged pack is downloaded just to take other packs' assets" (
  assets: List<(SampleAsset, Bool)>,
  slack: u8,
  pack_cost: u8,
) {
  game = sample_additions(assets, slack)
  for name, files in plan_for(game, pack_cost).packs {
    if game.packs.get(name) is some(had) and game.installed()[name] == had {
      expect files == had or had.any((path, _) => not files.has(path))
    }
  }
}

// Makes a game whose packs often trade assets. They have a few each, many of them seasonal, and
// the busy ones share their days.
fn sample_trades(edit rng: random.Rng) -> Game {
  edits: List<List<Day>> = [[], [], [1, 2, 3], [1, 2, 3], [1, 2], [4]]
  uses: List<Use> = [:town, :town, :rink, :rink, :meadow]
  var assets = List<ReleaseAsset>()
  for place in rng.sample([Place.a, :b, :taken, :winter], Size(rng.between(2, 3))) {
    has_changed = rng.chance(0.5)
    for _ in 0..rng.between(2, 3) {
      asset = SampleAsset {
        size: Small(rng.between(1, if rng.chance(0.5) { 5 } else { 40 })),
        use: uses[rng.below(uses.size)],
        edits: edits[rng.below(edits.size)],
        place,
        duplicate: if rng.chance(0.03) { rng.choice(Place.all) } else { none },
      }

      is_added = has_changed and rng.chance(0.4)
      assets.push(ReleaseAsset { asset, change: if is_added { :added } else { none } })
    }
  }

  var game = sample_release(assets, u8(rng.below(256)))
  set_winter(edit game, next_winter())
  if rng.chance(0.3) { game.shipped = none }
  game
}

test "where packs trade assets, each that's downloaded would be without those it took in" (
  seed: u64,
) {
  set_time_limit(120s)
  var rng = random.new(seed)
  for _ in 0..100 {
    game = sample_trades(edit rng)
    for name, files in plan_for(game, Size(rng.below(150))).packs {
      had = game.installed().get(name) else continue
      own = files.filter((path, _) => game.packs[name].has(path))
      expect files == had or own != had
    }
  }
}

test "no pack is left with one added asset that would cost less in a downloaded pack or a new one" (
  assets: List<(SampleAsset, Bool)>,
  slack: u8,
  pack_cost: u8,
) {
  game = sample_additions(assets, slack)
  shipped = game.installed()
  plan = plan_for(game, pack_cost)
  downloaded = plan.packs.filter((name, files) => shipped.get(name) != files)
  for name, files in downloaded {
    if game.packs.get(name) != files { continue }
    [path] = files.keys().filter(each => not shipped[name].has(each)) else continue
    if game.needs[path].all(level => level.seasons.size == 1) { continue }
    for host in downloaded.keys() + ["new"] {
      if host == name or game.season_of(host) is not none { continue }
      var spared = copy plan.packs
      spared[name] = shipped[name]
      spared.get_or_insert(host, Files())[path] = files[path]
      cost = bytes_to_fetch(shipped, spared)
        + plan.forecast.later_downloads(game, spared)
        + if host == "new" { pack_cost } else { 0 }
      expect total_size(spared[host]) > game.pack_limit or cost >= plan.download + plan.later
    }
  }
}

fn sample_pins(take game: Game, are_pinned: [Bool]) -> Game {
  for at, is_pinned in are_pinned {
    if is_pinned { game.pins.add("file{at}") }
  }

  game
}

fn homes_of(packs: Packs, path: Str) -> List<Text> {
  packs.filter((_, files) => files.has(path)).keys().sorted()
}

fn SampleAsset.is_in(self, place: Place) -> Bool { @place == place or @duplicate == place }

// Returns whether it could stay as it is in a game that keeps the rules.
fn SampleAsset.can_stay(self) -> Bool {
  suits_its_pack = match @place {
    :winter | :frost => @use == :rink
    :spring => @use == :meadow
    else => true
  }

  @use == :unlisted or (suits_its_pack and (@duplicate else @place) == @place)
}

test "pins are refused just when no arrangement can keep them" (
  drawn: List<(SampleAsset, Bool)>,
  slack: u8,
  pack_cost: u8,
) {
  assets = drawn.map(((asset, _)) => asset)
  game = sample_pins(feasible_game(assets, slack), drawn.map(((_, is_pinned)) => is_pinned))
  fixed = drawn.filter(((asset, is_pinned)) => is_pinned or asset.use == :unlisted)
  is_possible = fixed.all(((asset, _)) => asset.can_stay()) and Place.all.all(place => {
    fixed.sum(((asset, _)) => if asset.is_in(place) { asset.size } else { 0 }) <= game.pack_limit
  })

  if is_possible {
    _ = plan_for(game, pack_cost)
  } else {
    expect plan_for(game, pack_cost) fails Refusal { .. }
  }
}

test "pinned assets stay in their packs in any release, and change no estimate" (
  drawn: List<(ReleaseAsset, Bool)>,
  has_shipped: Bool,
  slack: u8,
  pack_cost: u8,
  budget: u8?,
) {
  var unpinned = sample_release(drawn.map(((each, _)) => each), slack)
  if not has_shipped { unpinned.shipped = none }

  // The test above has the pins that are refused. These are all possible.
  current = drawn.filter(((each, _)) => each.change != :deleted)
  unpinned.pack_limit += current.sum(((each, is_pinned)) => {
    if is_pinned and each.asset.can_stay() { each.asset.size } else { 0 }
  })

  game =
    sample_pins(unpinned, current.map(((each, is_pinned)) => is_pinned and each.asset.can_stay()))
  plan = plan_for(game, pack_cost, budget.map(most => Size(most))) catch e {
    expect budget is not none and e.message.ends_with("over the budget")
    return
  }

  for path in game.pins {
    expect homes_of(plan.packs, path) == homes_of(game.packs, path)
  }

  forecast = Forecast(unpinned, today(), 365)
  expect plan.later == forecast.later_downloads(unpinned, plan.packs)
  expect plan.later_if_unchanged == forecast.later_downloads(unpinned, game.packs)
}

test "pinning the files that no level lists changes no plan" (
  assets: List<ReleaseAsset>,
  slack: u8,
  pack_cost: u8,
) {
  game = sample_release(assets, slack)
  pins = Set.of(game.paths().filter(path => not game.needs.has(path)))
  expect plan_for(Game { ..game, pins }, pack_cost).packs == plan_for(game, pack_cost).packs
}
