// Where a season's assets go, and the small ones above all, which are guests.
import /src/game { Game }
import /src/samples {
  add_edits, add_event, files_of, game_of, monthly, next_winter, packs_of, plan_for, release_of,
  set_winter,
}

// Makes a game whose pack ui has an atlas, a busy price list and a badge for each of 12 events.
fn badge_game() -> Game {
  badges = List.filled_by(12, at => "badge{at + 1}=10").join(" ")
  var game = game_of("ui: atlas=2000 prices=50 {badges}", pack_limit: 20_000)
  for month in 1..=12 {
    add_event(edit game, "event{month}", month, ["badge{month}"])
  }

  add_edits(edit game, "prices", monthly(12))
  game
}

// Makes a game in which only yule needs the paths in "yule/", and yule/snow has this many edits.
fn snow_game(packs: Str, edits: Size = 6, limit: Size = 20_000) -> Game {
  var game = game_of(packs, limit)
  add_event(edit game, "yule", 12, game.paths().filter(path => path.starts_with("yule/")))
  add_edits(edit game, "yule/snow", monthly(edits))
  game
}

test "a season's stable assets get a pack if together they're as large as the pack cost" {
  var game = game_of("ui: atlas=1000 egg=99 prices=20 sled=60 snow=40", pack_limit: 20_000)
  add_event(edit game, "easter", 4, ["egg"])
  add_event(edit game, "yule", 12, ["sled", "snow"])
  add_edits(edit game, "prices", monthly(6))
  expect plan_for(game, pack_cost: 100).packs
    == packs_of("ui: atlas=1000 egg=99; permanent.1: prices=20; yule.1: sled=60 snow=40")
}

test "the seasonal assets that leave a spared pack are small or large by their own total" {
  size = each(99, 100)
  shipped = "a: sky=1000 winter/sled=500"
  var game = release_of(shipped, "{shipped} winter/snow={size}; b: sea=10")
  set_winter(edit game, next_winter())
  home = if size == 99 { "" } else { "; winter.1:" }
  expect plan_for(game, pack_cost: 100).packs
    == packs_of("{shipped}; b: sea=10 {home} winter/snow={size}")
}

test "twelve small badges don't stop a large saving" {
  plan = plan_for(badge_game(), pack_cost: 2000)
  expect (plan.download, plan.later, plan.later_if_unchanged) == (2170, 600, 26_040)
  expect plan.packs.size == 2 and plan.packs["permanent.1"].keys() == ["prices"]
}

test "badges that expire or change share one pack, where a pack for each would stop the saving" {
  var game = badge_game()
  are_expiring = each(true, false)
  for month in 1..=12 {
    if are_expiring {
      game.seasons[month + 1].dates.truncate(1)
    } else {
      add_edits(edit game, "badge{month}", [month, month + 12])
    }
  }

  plan = plan_for(game, pack_cost: 4000)
  expect plan.packs.size == 2 and plan.packs["ui"].keys() == ["atlas"]
}

test "a small, busy asset gets a pack of its season, and takes the season's others along" {
  sled = each("", "yule/sled=60")
  expect plan_for(snow_game("ui: atlas=1000 yule/snow=40 {sled}"), pack_cost: 500).packs
    == packs_of("ui: atlas=1000; yule.1: yule/snow=40 {sled}")
}

test "a stable asset stays behind if it would cost more in its season's pack than that saves" {
  expect plan_for(snow_game("ui: atlas=1000 yule/snow=40 yule/sled=400"), pack_cost: 500).packs
    == packs_of("ui: atlas=1000 yule/sled=400; yule.1: yule/snow=40")
}

test "a small asset's own pack has to save more than the pack cost over any rebuilt permanent one" {
  var game = snow_game(
    each(
      "ui: atlas=1000 prices=20 yule/snow=40; map: sky=1000 rules=0",
      "ui: atlas=1000 yule/snow=40; map: sky=1000 prices=20 rules=0",
    )
  )
  for path in ["prices", "rules"] { add_edits(edit game, path, monthly(6)) }
  rest = "ui: atlas=1000; map: sky=1000; permanent.1: prices=20 rules=0"
  expect plan_for(game, pack_cost: 199).packs == packs_of("{rest}; yule.1: yule/snow=40")
  expect plan_for(game, pack_cost: 200).packs == packs_of("{rest} yule/snow=40")
}

test "a small asset that has to leave another season's pack goes to its own season's" {
  expect plan_for(game_of("winter: spring/egg=39 winter/sled=60 tree=1"), pack_cost: 500).packs
    == packs_of("winter: winter/sled=60; spring.1: spring/egg=39; permanent.1: tree=1")
}

test "a small, expiring asset joins its season's pack only if that's downloaded anyway" {
  packs = "a: p=60 q=60 winter/snow=5; winter: winter/sled=6"
  expect plan_for(game_of(packs), pack_cost: 500).packs["a"].has("winter/snow")
  expect plan_for(game_of("{packs} tree=1"), pack_cost: 500).packs["winter"]
    == files_of("winter/sled=6 winter/snow=5")
}

test "a rebuild isn't charged for a pack, if its small assets join one that's downloaded anyway" {
  // Rebuilding ui saves about 1,000 bytes more than it costs, which wouldn't pay for a pack.
  ui = "ui: atlas=1000 yule/snow=40"
  expect plan_for(snow_game("{ui}; yule: yule/sled=6", edits: 2), pack_cost: 1500).download == 0

  game = snow_game("{ui}; yule: yule/sled=6 tree=900", edits: 2)
  expect plan_for(game, pack_cost: each(1500, 5000)).packs
    == packs_of("ui: atlas=1000 tree=900; yule: yule/sled=6 yule/snow=40")
  expect [1946, 1945].map(budget => plan_for(game, 1500, Size(budget)).download) == [1946, 906]

  var busy = snow_game("{ui}; map: sky=5000 prices=20", edits: 2)
  add_edits(edit busy, "prices", monthly(2))
  expect plan_for(busy, pack_cost: 1500).packs
    == packs_of("ui: atlas=1000; map: sky=5000; permanent.1: prices=20 yule/snow=40")
}

test "a pack that a repair leaves unchanged isn't then rebuilt for its small assets" {
  game =
    snow_game("ui: atlas=1000 yule/snow=40 yule/star=1; yule: yule/sled=6 yule/star=1", edits: 2)
  expect plan_for(game, pack_cost: 1500).download == 6
}

test "a new pack that no longer pays once its small assets have left is given up" {
  var game = snow_game("ui: atlas=150 prices=10 yule/snow=10; yule: yule/sled=6 tree=1", edits: 12)
  add_edits(edit game, "prices", monthly(2))
  expect plan_for(game, pack_cost: 500).packs
    == packs_of("ui: atlas=150 prices=10 tree=1; yule: yule/sled=6 yule/snow=10")
}

test "two packs aren't both rebuilt for room that only one's small assets can have" {
  var game = snow_game(
    "a: p=900 yule/snow=40; b: q=900 yule/star=40; yule: yule/sled=950 tree=1",
    edits: 3,
    limit: 1000,
  )
  for path in ["yule/star", "yule/sled"] { add_edits(edit game, path, monthly(3)) }
  expect plan_for(game, pack_cost: 5000).packs
    == packs_of("a: p=900 tree=1; b: q=900 yule/star=40; yule: yule/sled=950 yule/snow=40")
}

test "a small, stable asset that doesn't fit goes where a permanent one would" {
  expect plan_for(snow_game("ui: atlas=100 yule/sled=5", limit: 100)).packs
    == packs_of("ui: atlas=100; permanent.1: yule/sled=5")
}

test "a pack of nothing but small seasonal assets keeps the stable ones" {
  size = each(40, 400)
  var game = snow_game("ui: egg=300 yule/snow={size}")
  add_event(edit game, "easter", 4, ["egg"])
  expect plan_for(game, pack_cost: 500).packs == packs_of("ui: egg=300; yule.1: yule/snow={size}")
}
