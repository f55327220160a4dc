// Examples of plans.
import ./game { Game, Level, Refusal }
import ./samples {
  add_edits, add_event, days_from_today, files_of, game_of, monthly, next_winter, packs_of,
  plan_for, release_of, set_winter, with_pins,
}

test "packs that keep the rules and never change are left alone" {
  game = game_of("a: tree=60 rock=40; empty:; winter: winter/snow=5 unlisted/x=1")
  plan = plan_for(game)
  expect plan.packs == game.packs and plan.download == 0
}

test "an oversized pack is divided, and its largest part keeps the name" {
  plan = plan_for(game_of("a: p=50 q=70 r=30 s=40; Permanent.1: tree=1"))
  expect plan.packs
    == packs_of("a: p=50 r=30; permanent.2: q=70; permanent.3: s=40; Permanent.1: tree=1")
  expect plan.download == 190
}

test "a new pack never takes a shipped pack's name, ignoring case" {
  game = release_of("PERMANENT.1: old=1; permanent.2: q=60", "a: p=70 q=60", 100)
  expect plan_for(game).packs == packs_of("a: p=70; permanent.3: q=60")
}

test "assets leave a seasonal pack if they're needed at other times" {
  var game = game_of("winter: tree=1 winter/snow=2 spring/egg=4 winter/tent=8")
  game.needs["winter/tent"].push(Level { name: "meadow", seasons: ["spring"] })
  expect plan_for(game).packs
    == packs_of("winter: winter/snow=2; spring.1: spring/egg=4; permanent.1: tree=1 winter/tent=8")
}

test "a duplicate is dropped where that costs least" {
  plan = plan_for(game_of("big: tree=1 sky=90; small: tree=1 rock=5; copy: tree=1"))
  expect plan.packs == packs_of("big: tree=1 sky=90; small: rock=5") and plan.download == 5
  expect plan_for(game_of("winter: tree=1 winter/snow=90; small: tree=1 rock=5")).packs
    == packs_of("winter: winter/snow=90; small: tree=1 rock=5")
}

test "one pack that shares assets with several is rebuilt in place of them all" {
  far_end = each("c: y=1 sea=70", "c: y=1 sea=50")
  game = game_of("a: x=1 rock=50; b: x=1 y=1 sky=60; {far_end}")
  expect plan_for(game).packs == packs_of("a: x=1 rock=50; b: sky=60; {far_end}")
  expect plan_for(game, budget: 60).download == 60
}

test "a duplicate is dropped from a pack that's worth rebuilding anyway, if the budget allows" {
  var game = game_of("a: x=1 rock=50; b: x=1 rules=1 sky=60")
  add_edits(edit game, "rules", [1, 2, 3])
  expect plan_for(game).packs == packs_of("a: x=1 rock=50; b: sky=60; permanent.1: rules=1")
  expect [61, 60, 50].map(budget => plan_for(game, budget: Size(budget)).download) == [61, 50, 50]
}

test "files that no level lists stay in their packs" {
  plan = plan_for(game_of("a: sky=95 unlisted/x=10; b: unlisted/x=3"))
  expect plan.packs == packs_of("a: unlisted/x=10; b: unlisted/x=3; permanent.1: sky=95")

  twins = game_of("a: tree=1 unlisted/x=2; b: tree=1 unlisted/x=2")
  expect plan_for(twins).packs == packs_of("a: tree=1 unlisted/x=2; b: unlisted/x=2")
}

test "a game that can't keep the limit is refused" {
  expect plan_for(game_of("a: sky=101")) fails Refusal {
    message: "a/sky is 101 bytes, so no pack of 100 can hold it",
  }

  expect plan_for(game_of("a: unlisted/x=60 unlisted/y=41")) fails Refusal { .. }
  expect plan_for(game_of("a: sky=100; b: unlisted/x=60 unlisted/y=40")).download == 0
}

test "a file can't be the folder of another, if a level needs either" {
  var game = game_of("a: unlisted/art=1; b: unlisted/art/sky=1")
  expect plan_for(game).packs == game.packs

  game.needs[each("unlisted/art", "unlisted/art/sky")] = [Level { name: "town", seasons: [] }]
  expect plan_for(game) fails Refusal {
    message: "unlisted/art in pack a would clash with unlisted/art/sky in pack b on a disk that ignores case: rename one",
  }
}

test "a clash between files that no level lists doesn't hide one with a needed asset" {
  var game = game_of("a: unlisted/ÉTÉ=1 unlisted/été=1; b: unlisted/Été=1 unlisted/étÉ/sun=1")
  expect plan_for(game).packs == game.packs

  game.needs[game.paths()[each(0..4)]] = [Level { name: "town", seasons: [] }]
  expect plan_for(game) fails Refusal { .. }
}

test "a busy file leaves a stable pack once that pays for itself" {
  var game = game_of("a: rock=40 rules=2 tree=40; b: sky=50")
  add_edits(edit game, "rules", [10])
  expect plan_for(game).packs == game.packs

  add_edits(edit game, "rules", [20])
  plan = plan_for(game)
  expect plan.packs == packs_of("a: rock=40 tree=40; permanent.1: rules=2; b: sky=50")
  expect (plan.download, plan.later, plan.later_if_unchanged) == (82, 4, 164)
}

test "files that were each edited once aren't taken for busy ones" {
  var game = game_of("a: p=1 q=30 r=1 s=30 t=1 u=30")
  for day, path in ["p", "r", "t"] { add_edits(edit game, path, [day + 1]) }
  expect plan_for(game).packs == game.packs
}

test "a pack that was never edited isn't rebuilt for another pack's edits" {
  var game = game_of("text: p=1 q=1 r=1 s=1; video: trailer=50 winter/film=50")
  set_winter(edit game, next_winter())
  for day, path in ["p", "q", "r", "s"] { add_edits(edit game, path, [day + 1]) }
  plan = plan_for(game)
  expect (plan.download, plan.later_if_unchanged) == (0, 16)
}

test "a new pack has to save more than its cost" {
  var game = game_of("a: rock=80 rules=2")
  add_edits(edit game, "rules", [10, 20])
  expect plan_for(game, pack_cost: 77).packs.size == 2
  expect plan_for(game, pack_cost: 78).packs == game.packs
}

test "files that change together stay together" {
  var game = game_of("a: p=20 q=20 r=20 s=20")
  for path in ["p", "r"] { add_edits(edit game, path, [1, 3, 5]) }
  for path in ["q", "s"] { add_edits(edit game, path, [2, 4, 6]) }
  expect plan_for(game).packs == packs_of("a: p=20 r=20; permanent.1: q=20 s=20")
}

test "expiring files move to their seasons' packs" {
  plan = plan_for(game_of("a: tree=80 winter/snow=5 spring/egg=5"), pack_cost: 1)
  expect plan.packs == packs_of("a: tree=80; spring.1: spring/egg=5; winter.1: winter/snow=5")
  expect (plan.download, plan.later, plan.later_if_unchanged) == (90, 0, 165)
}

test "a file that's busy in a season that's under way leaves a stable pack" {
  var game = game_of("a: tree=80 winter/event=2")
  game.history["winter/event"] = [-1, -5, -9, -13, -17].map(day => days_from_today(day))
  plan = plan_for(game)
  expect plan.packs == packs_of("a: tree=80; winter.1: winter/event=2")
  expect (plan.download, plan.later, plan.later_if_unchanged) == (82, 5 * 2, 5 * 82 + 80)
}

test "stable files move away from a busy one that can't" {
  var game = game_of("a: unlisted/log=1 tree=80")
  add_edits(edit game, "unlisted/log", [1, 2, 3])
  expect plan_for(game).packs == packs_of("a: unlisted/log=1; permanent.1: tree=80")
}

test "busy files from different packs share a new one if they change together" {
  var game = game_of("a: rock=80 p=2; b: sky=80 q=2; c: sea=80 r=9")
  for path in ["p", "q"] { add_edits(edit game, path, [1, 2, 3]) }
  add_edits(edit game, "r", [4, 5, 6])
  expect plan_for(game).packs
    == packs_of("a: rock=80; b: sky=80; c: sea=80; permanent.1: r=9; permanent.2: p=2 q=2")
}

test "a misplaced asset joins a pack that's being rebuilt anyway" {
  plan = plan_for(game_of("a: p=60 q=60; winter: tree=5 winter/snow=1; b: sky=1"))
  expect plan.packs
    == packs_of("a: p=60 tree=5; permanent.1: q=60; winter: winter/snow=1; b: sky=1")
}

test "a budget is spent on repairs, and then where each byte gains the most" {
  var game = game_of("a: rock=58 p=2; b: sky=48 q=2; winter: tree=7")
  add_edits(edit game, "p", [1, 2, 3])
  add_edits(edit game, "q", [4, 5, 6, 7, 8])
  downloads = [117, 116, 57, 56, 7].map(budget => plan_for(game, budget: Size(budget)).download)
  expect downloads == [117, 57, 57, 7, 7]
  expect plan_for(game, budget: 6) fails Refusal {
    message: "the cheapest repairs that were found take 7 bytes, which is over the budget",
  }
}

test "a refusal names the cheaper repair that an optional move leads to" {
  var game = game_of(
    "a: x=20; b: x=20 spring/egg=10; c: spring/egg=10 spring/hen=10; spring: winter/snow=10"
  )
  add_edits(edit game, "spring/egg", [20])
  expect plan_for(game, pack_cost: 0, budget: 0) fails Refusal {
    message: "the cheapest repairs that were found take 10 bytes, which is over the budget",
  }
}

// Makes a game whose pack ui has an atlas, a busy price list and a badge for each of 12 events.
fn badge_game() -> Game {
  badges = List.filled_by(12, at => "badge{at + 1}=10").join(" ")
  var game = game_of("ui: atlas=2000 prices=50 {badges}", pack_limit: 20_000)
  for month in 1..=12 {
    add_event(edit game, "event{month}", month, ["badge{month}"])
  }

  add_edits(edit game, "prices", monthly(12))
  game
}

test "twelve small badges don't stop a large saving" {
  plan = plan_for(badge_game(), pack_cost: 2000)
  expect (plan.download, plan.later, plan.later_if_unchanged) == (2170, 600, 26_040)
  expect plan.packs.size == 2 and plan.packs["permanent.1"].keys() == ["prices"]
}

test "a season's stable assets get a pack if together they're as large as the pack cost" {
  var game = game_of("ui: atlas=1000 egg=99 prices=20 sled=60 snow=40", pack_limit: 20_000)
  add_event(edit game, "easter", 4, ["egg"])
  add_event(edit game, "yule", 12, ["sled", "snow"])
  add_edits(edit game, "prices", monthly(6))
  expect plan_for(game, pack_cost: 100).packs
    == packs_of("ui: atlas=1000 egg=99; permanent.1: prices=20; yule.1: sled=60 snow=40")
}

test "badges that expire or change share one pack, where a pack for each would stop the saving" {
  var game = badge_game()
  are_expiring = each(true, false)
  for month in 1..=12 {
    if are_expiring {
      game.seasons[month + 1].dates.truncate(1)
    } else {
      add_edits(edit game, "badge{month}", [month, month + 12])
    }
  }

  plan = plan_for(game, pack_cost: 4000)
  expect plan.packs.size == 2 and plan.packs["ui"].keys() == ["atlas"]
}

// Makes a game in which only yule needs the paths in "yule/", and yule/snow has this many edits.
fn snow_game(packs: Str, edits: Size = 6, limit: Size = 20_000) -> Game {
  var game = game_of(packs, limit)
  add_event(edit game, "yule", 12, game.paths().filter(path => path.starts_with("yule/")))
  add_edits(edit game, "yule/snow", monthly(edits))
  game
}

test "a small, busy asset gets a pack of its season, and takes the season's others along" {
  sled = each("", "yule/sled=60")
  expect plan_for(snow_game("ui: atlas=1000 yule/snow=40 {sled}"), pack_cost: 500).packs
    == packs_of("ui: atlas=1000; yule.1: yule/snow=40 {sled}")
}

test "a stable asset stays behind if it would cost more in its season's pack than that saves" {
  expect plan_for(snow_game("ui: atlas=1000 yule/snow=40 yule/sled=400"), pack_cost: 500).packs
    == packs_of("ui: atlas=1000 yule/sled=400; yule.1: yule/snow=40")
}

test "a small asset's own pack has to save more than the pack cost over any rebuilt permanent one" {
  var game = snow_game(
    each(
      "ui: atlas=1000 prices=20 yule/snow=40; map: sky=1000 rules=0",
      "ui: atlas=1000 yule/snow=40; map: sky=1000 prices=20 rules=0",
    )
  )
  for path in ["prices", "rules"] { add_edits(edit game, path, monthly(6)) }
  rest = "ui: atlas=1000; map: sky=1000; permanent.1: prices=20 rules=0"
  expect plan_for(game, pack_cost: 199).packs == packs_of("{rest}; yule.1: yule/snow=40")
  expect plan_for(game, pack_cost: 200).packs == packs_of("{rest} yule/snow=40")
}

test "a small asset that has to leave another season's pack goes to its own season's" {
  expect plan_for(game_of("winter: spring/egg=39 winter/sled=60 tree=1"), pack_cost: 500).packs
    == packs_of("winter: winter/sled=60; spring.1: spring/egg=39; permanent.1: tree=1")
}

test "a small, expiring asset joins its season's pack only if that's downloaded anyway" {
  packs = "a: p=60 q=60 winter/snow=5; winter: winter/sled=6"
  expect plan_for(game_of(packs), pack_cost: 500).packs["a"].has("winter/snow")
  expect plan_for(game_of("{packs} tree=1"), pack_cost: 500).packs["winter"]
    == files_of("winter/sled=6 winter/snow=5")
}

test "a rebuild isn't charged for a pack, if its small assets join one that's downloaded anyway" {
  // Rebuilding ui saves about 1,000 bytes more than it costs, which wouldn't pay for a pack.
  ui = "ui: atlas=1000 yule/snow=40"
  expect plan_for(snow_game("{ui}; yule: yule/sled=6", edits: 2), pack_cost: 1500).download == 0

  game = snow_game("{ui}; yule: yule/sled=6 tree=900", edits: 2)
  expect plan_for(game, pack_cost: each(1500, 5000)).packs
    == packs_of("ui: atlas=1000 tree=900; yule: yule/sled=6 yule/snow=40")
  expect [1946, 1945].map(budget => plan_for(game, 1500, Size(budget)).download) == [1946, 906]

  var busy = snow_game("{ui}; map: sky=5000 prices=20", edits: 2)
  add_edits(edit busy, "prices", monthly(2))
  expect plan_for(busy, pack_cost: 1500).packs
    == packs_of("ui: atlas=1000; map: sky=5000; permanent.1: prices=20 yule/snow=40")
}

test "a pack that a repair leaves unchanged isn't then rebuilt for its small assets" {
  game =
    snow_game("ui: atlas=1000 yule/snow=40 yule/star=1; yule: yule/sled=6 yule/star=1", edits: 2)
  expect plan_for(game, pack_cost: 1500).download == 6
}

test "a new pack that no longer pays once its small assets have left is given up" {
  var game = snow_game("ui: atlas=150 prices=10 yule/snow=10; yule: yule/sled=6 tree=1", edits: 12)
  add_edits(edit game, "prices", monthly(2))
  expect plan_for(game, pack_cost: 500).packs
    == packs_of("ui: atlas=150 prices=10 tree=1; yule: yule/sled=6 yule/snow=10")
}

test "two packs aren't both rebuilt for room that only one's small assets can have" {
  var game = snow_game(
    "a: p=900 yule/snow=40; b: q=900 yule/star=40; yule: yule/sled=950 tree=1",
    edits: 3,
    limit: 1000,
  )
  for path in ["yule/star", "yule/sled"] { add_edits(edit game, path, monthly(3)) }
  expect plan_for(game, pack_cost: 5000).packs
    == packs_of("a: p=900 tree=1; b: q=900 yule/star=40; yule: yule/sled=950 yule/snow=40")
}

test "a small, stable asset that doesn't fit goes where a permanent one would" {
  expect plan_for(snow_game("ui: atlas=100 yule/sled=5", limit: 100)).packs
    == packs_of("ui: atlas=100; permanent.1: yule/sled=5")
}

test "a pack of nothing but small seasonal assets keeps the stable ones" {
  size = each(40, 400)
  var game = snow_game("ui: egg=300 yule/snow={size}")
  add_event(edit game, "easter", 4, ["egg"])
  expect plan_for(game, pack_cost: 500).packs == packs_of("ui: egg=300; yule.1: yule/snow={size}")
}

test "small assets keep a new pack if the only other place is one that would then give nothing up" {
  var game = game_of("a: unlisted/log=10 spring/egg=31; b: rules=0 unlisted/x=0 spring/hen=1", 40)
  add_edits(edit game, "unlisted/log", [20, 40])
  add_edits(edit game, "rules", [40])
  add_edits(edit game, "unlisted/x", [20])
  add_edits(edit game, "spring/hen", [120])
  expect plan_for(game, pack_cost: 64).packs
    == packs_of("a: unlisted/log=10; b: rules=0 unlisted/x=0; spring.1: spring/egg=31 spring/hen=1")
}

test "an oversized pack's name stays with its pinned assets, which are never parted" {
  game = game_of("a: p=50 q=70 r=30 s=40")
  expect plan_for(with_pins(game, "q")).packs == packs_of("a: q=70 r=30; permanent.1: p=50 s=40")
  expect plan_for(with_pins(game, "r s")).packs
    == packs_of("a: r=30 s=40; permanent.1: q=70; permanent.2: p=50")
}

test "a pack with pinned assets takes others in, and gives up those that aren't pinned" {
  game = game_of("a: p=60 q=60; winter: tree=5 winter/snow=1")
  expect plan_for(with_pins(game, "q winter/snow")).packs
    == packs_of("a: q=60 tree=5; permanent.1: p=60; winter: winter/snow=1")
}

test "a seasonal asset that's pinned in a permanent pack doesn't count toward its season's total" {
  snow = each(99, 100)
  var game = game_of("ui: atlas=1000 prices=20 sled=500 snow={snow}", pack_limit: 20_000)
  add_event(edit game, "yule", 12, ["sled", "snow"])
  add_edits(edit game, "prices", monthly(6))
  home = if snow == 99 { "" } else { "; yule.1:" }
  expect plan_for(with_pins(game, "sled"), pack_cost: 100).packs
    == packs_of("permanent.1: prices=20; ui: atlas=1000 sled=500 {home} snow={snow}")
}

test "a small, pinned asset joins no pack of its season, and its expiry is still estimated" {
  game = game_of("a: p=60 q=60 winter/snow=5; winter: tree=1 winter/sled=6")
  plan = plan_for(with_pins(game, "winter/snow"), pack_cost: 500)
  expect plan.packs["a"] == files_of("p=60 winter/snow=5") and plan.later == 60
}

test "a pinned asset that's in two packs is refused, unless no level lists it" {
  game = game_of("a: boot=1 unlisted/x=2; b: boot=1 sky=9 unlisted/x=3")
  expect plan_for(with_pins(game, "boot")) fails Refusal {
    message: "boot is pinned, but is in both a and b: remove one",
  }

  expect plan_for(with_pins(game, "unlisted/x")).packs == plan_for(game).packs
}

test "an asset can't be pinned in a seasonal pack if it's needed at other times" {
  game = game_of("winter: boot=1 unlisted/x=1 spring/egg=1 winter/snow=1")
  expect plan_for(with_pins(game, "winter/snow boot")) fails Refusal {
    message: "boot is pinned in the seasonal pack winter, but is needed at other times: move it or unpin it",
  }

  expect plan_for(with_pins(game, "spring/egg")) fails Refusal { .. }
  expect plan_for(with_pins(game, "winter/snow unlisted/x")).packs == plan_for(game).packs
}

test "a pack is refused if its pinned and unlisted files are over the limit together" {
  other = each("rules", "unlisted/x")
  expect plan_for(with_pins(game_of("a: boot=60 {other}=41"), "boot rules")) fails Refusal {
    message: "pack a is over the limit with only the files that can't move: unpin some, such as boot",
  }

  expect plan_for(with_pins(game_of("a: boot=60 {other}=40"), "boot rules")).download == 0
}
