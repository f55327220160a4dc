// Releases, in which players have other packs than the current ones.
import /src/game { Refusal }
import /src/samples { add_edits, files_of, next_winter, packs_of, plan_for, release_of, set_winter }

test "a pack that's changing anyway is rebuilt for just the pack cost" {
  var game = release_of(each("a: atlas=1000 prices=45", "other:"), "a: atlas=1000 prices=50")
  add_edits(edit game, "prices", [10])
  expect plan_for(game, pack_cost: 999).packs == packs_of("a: atlas=1000; permanent.1: prices=50")
  expect plan_for(game, pack_cost: 999, budget: 1050).packs.size == 2
  expect plan_for(game, pack_cost: 1000).packs == game.packs
}

test "a pack is spared if that saves more than the pack cost" {
  game = release_of("a: sky=1000; b: sea=1", "a: sky=1000 hat=40; b: sea=1")
  expect plan_for(game, 999).packs == packs_of("a: sky=1000; b: sea=1; permanent.1: hat=40")
  expect plan_for(game, 1000).packs == game.packs
}

test "a pack can't be spared if it has an edit, a deletion or an added file that no level lists" {
  game =
    release_of("a: sky=1000 sea=1", "a: sky=1000 hat=40 {each("sea=2", "", "sea=1 unlisted/x=1")}")
  expect plan_for(game, pack_cost: 100).packs == game.packs
  expect plan_for(game, pack_cost: 100, budget: 1000) fails Refusal { .. }
}

test "a pack isn't spared if its shipped self breaks a rule" {
  expect plan_for(release_of("a: p=60 q=60", "a: p=60 q=60 r=1", 100), pack_cost: 100).download
    == 121
  expect plan_for(release_of("winter: p=600", "winter: p=600 winter/snow=1"), pack_cost: 100).packs
    == packs_of("winter: winter/snow=1; permanent.1: p=600")
}

test "a pack is only rebuilt in place of being spared if that costs less" {
  sky = each(100, 101)
  var game = release_of("a: sky={sky} prices=100", "a: sky={sky} prices=100 rules=10")
  for path in ["prices", "rules"] { add_edits(edit game, path, [1, 2]) }
  expect plan_for(game, pack_cost: 10).download == if sky == 100 { 10 } else { 211 }
  expect plan_for(game, pack_cost: 10, budget: 210).download == 10
}

test "sparing repairs a pack whose added asset is out of season, or a duplicate" {
  shipped = "a: sky=10; winter: winter/sled=500"
  expect plan_for(release_of(shipped, "{shipped} hat=5"), pack_cost: 5000).packs
    == packs_of("{shipped}; permanent.1: hat=5")

  twice = release_of("a: sky=10; b: sea=500", "a: sky=10; b: sea=500 sky=10")
  expect plan_for(twice, pack_cost: each(0, 5000)).packs == twice.shipped
}

test "an asset that was added to two packs stays in the one that costs least to download" {
  game = release_of("a: sky=900; b: sea={each(50, 49)}", "a: sky=900 hat=5; b: sea=50 hat=5")
  expect plan_for(game, each(100, 5000)).packs == packs_of("a: sky=900; b: sea=50 hat=5")
}

test "a duplicate is dropped from the pack that's changing anyway, however large" {
  game = release_of("a: x=1 sky=900; b: x=1 sea=5", "a: x=1 sky=901; b: x=1 sea=5")
  expect plan_for(game, pack_cost: 100).packs == packs_of("a: sky=901; b: x=1 sea=5")
}

test "an empty pack is staged as it is, whatever shipped" {
  game = release_of("emptied: sky=5; a: sea=1", "emptied:; new:; a: sea=1")
  expect plan_for(game, pack_cost: 100, budget: 0).packs == game.packs
}

test "a spared pack's assets join one that's downloaded anyway, and never an unchanged one" {
  added = each("hat=40", "winter/snow=40")
  shipped = "a: sky=3000; b: sea=10"
  expect plan_for(release_of(shipped, "a: sky=3000 {added}; b: sea=11"), 9000).packs
    == packs_of("a: sky=3000; b: sea=11 {added}")

  alone = release_of(shipped, "a: sky=3000 {added}; b: sea=10")
  expect plan_for(alone, 9000).packs == alone.packs
}

test "the smallest pack that could be spared takes the others' assets, if a new pack costs more" {
  game =
    release_of("a: p=3000; b: q=2000; c: r=1000", "a: p=3000 x=1; b: q=2000 y=1; c: r=1000 z=1")
  expect plan_for(game, each(1000, 2500, 5000)).packs
    == packs_of("a: p=3000; b: q=2000; c: r=1000 x=1 y=1 z=1")
  expect plan_for(game, 999).packs
    == packs_of("a: p=3000; b: q=2000; c: r=1000; permanent.1: x=1 y=1 z=1")
}

test "packs are spared together if that pays for a new pack, though none would alone" {
  shipped = "a: p=990; b: q=990; spring: spring/egg=990"
  game =
    release_of(shipped, "a: p=990 x=10; b: q=990 y=10; spring: spring/egg=990 spring/hen=10", 1000)
  expect plan_for(game, 1979).packs == packs_of("{shipped} spring/hen=10; permanent.1: x=10 y=10")
  expect plan_for(game, 1980).packs == game.packs
}

test "a pack that's left can be a host, though rebuilding it would cost a seasonal pack" {
  var game = release_of("a: sky=50", "a: sky=50 hat=1; b: sea=1 winter/sled=500")
  set_winter(edit game, next_winter())
  expect plan_for(game, pack_cost: 100).packs
    == packs_of("a: sky=50; b: sea=1 winter/sled=500 hat=1")
}

test "a pack is spared into the room that a small asset leaves when it joins its season's pack" {
  winters = "winter: winter/p=990 winter/x=10; winter.2: winter/q=990 winter/y=10"
  game = release_of(
    "a: p=950; c: q=900; winter: winter/p=990; winter.2: winter/q=990",
    "a: p=950 winter/snow=50; spring: sea=900; c: q=900 hat=100; {winters}",
    pack_limit: 1000,
  )
  expect plan_for(game, 1500).packs["permanent.1"] == files_of("sea=900 hat=100")
}

test "of two packs that could host each other's assets, the one that saves more is spared" {
  var game = release_of("a: p=2300; b: q=2200", "a: p=2300 x=70; b: q=2200 y=180")
  expect plan_for(game, 5000).packs == packs_of("a: p=2300; b: q=2200 x=70 y=180")

  add_edits(edit game, "q", [1, 2])
  expect plan_for(game, 5000).packs == packs_of("a: p=2300 x=70 y=180; b: q=2200")
}

test "an unchanged pack isn't charged for a new one, if its busy asset joins a changed one" {
  var game = release_of("a: atlas=1000 prices=10", "a: atlas=1000 prices=10; b: rules=10")
  for path in ["prices", "rules"] { add_edits(edit game, path, [1, 2]) }
  expect plan_for(game, 1500).packs == packs_of("a: atlas=1000; b: prices=10 rules=10")
}

test "a busy permanent asset only counts on a repair's new pack if some pack has changed" {
  shipped = "a: atlas=1000 prices=10; winter: rules=10"
  var game = release_of(shipped, "{shipped}; spring: spring/egg=1")
  for path in ["prices", "rules"] { add_edits(edit game, path, [1, 2]) }
  expect plan_for(game, 1500).packs
    == packs_of("a: atlas=1000; permanent.1: prices=10 rules=10; spring: spring/egg=1")

  game.shipped = if each(true, false) { game.packs } else { none }
  expect plan_for(game, 1500).packs
    == packs_of("a: atlas=1000 prices=10; permanent.1: rules=10; spring: spring/egg=1")
}
