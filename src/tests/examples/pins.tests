// Plans that are arranged around pins, and pins that no plan can keep.
import /src/game { Refusal }
import /src/samples {
  add_edits, add_event, files_of, game_of, monthly, packs_of, plan_for, release_of, with_pins,
}

test "an oversized pack's name stays with its pinned assets, which are never parted" {
  game = game_of("a: p=50 q=70 r=30 s=40")
  expect plan_for(with_pins(game, "q")).packs == packs_of("a: q=70 r=30; permanent.1: p=50 s=40")
  expect plan_for(with_pins(game, "r s")).packs
    == packs_of("a: r=30 s=40; permanent.1: q=70; permanent.2: p=50")
}

test "a pack with pinned assets takes others in, and gives up those that aren't pinned" {
  game = game_of("a: p=60 q=60; winter: tree=5 winter/snow=1")
  expect plan_for(with_pins(game, "q winter/snow")).packs
    == packs_of("a: q=60 tree=5; permanent.1: p=60; winter: winter/snow=1")
}

test "a seasonal asset that's pinned in a permanent pack doesn't count toward its season's total" {
  snow = each(99, 100)
  var game = game_of("ui: atlas=1000 prices=20 sled=500 snow={snow}", pack_limit: 20_000)
  add_event(edit game, "yule", 12, ["sled", "snow"])
  add_edits(edit game, "prices", monthly(6))
  home = if snow == 99 { "" } else { "; yule.1:" }
  expect plan_for(with_pins(game, "sled"), pack_cost: 100).packs
    == packs_of("permanent.1: prices=20; ui: atlas=1000 sled=500 {home} snow={snow}")
}

test "a small, pinned asset joins no pack of its season, and its expiry is still estimated" {
  game = game_of("a: p=60 q=60 winter/snow=5; winter: tree=1 winter/sled=6")
  plan = plan_for(with_pins(game, "winter/snow"), pack_cost: 500)
  expect plan.packs["a"] == files_of("p=60 winter/snow=5") and plan.later == 60
}

test "a pin on an added asset stops a pack from being spared, and one on a shipped asset doesn't" {
  game = release_of("a: sky=1000", "a: sky=1000 cap=5 hat=40")
  expect plan_for(with_pins(game, "sky"), pack_cost: 100).packs
    == packs_of("a: sky=1000; permanent.1: cap=5 hat=40")
  expect plan_for(with_pins(game, "hat"), pack_cost: 100).packs == game.packs
  expect plan_for(with_pins(game, "hat"), pack_cost: 100, budget: 1044) fails Refusal {
    message: "the cheapest repairs that were found take 1,045 bytes, which is over the budget",
  }
}

test "a pinned asset stays in its current pack, and not in the one that it shipped in" {
  game = release_of("a: boot=5 sky=900; b: sea=900", "a: sky=900; b: boot=5 sea=900")
  expect plan_for(game, pack_cost: 100).packs == game.shipped
  expect plan_for(with_pins(game, "boot"), pack_cost: 100).packs == game.packs
}

test "a pinned asset that's in two packs is refused, unless no level lists it" {
  game = game_of("a: boot=1 unlisted/x=2; b: boot=1 sky=9 unlisted/x=3")
  expect plan_for(with_pins(game, "boot")) fails Refusal {
    message: "boot is pinned, but is in both a and b: remove one",
  }

  expect plan_for(with_pins(game, "unlisted/x")).packs == plan_for(game).packs
}

test "an asset can't be pinned in a seasonal pack if it's needed at other times" {
  game = game_of("winter: boot=1 unlisted/x=1 spring/egg=1 winter/snow=1")
  expect plan_for(with_pins(game, "winter/snow boot")) fails Refusal {
    message: "boot is pinned in the seasonal pack winter, but is needed at other times: move it or unpin it",
  }

  expect plan_for(with_pins(game, "spring/egg")) fails Refusal { .. }
  expect plan_for(with_pins(game, "winter/snow unlisted/x")).packs == plan_for(game).packs
}

test "a pack is refused if its pinned and unlisted files are over the limit together" {
  other = each("rules", "unlisted/x")
  expect plan_for(with_pins(game_of("a: boot=60 {other}=41"), "boot rules")) fails Refusal {
    message: "pack a is over the limit with only the files that can't move: unpin some, such as boot",
  }

  expect plan_for(with_pins(game_of("a: boot=60 {other}=40"), "boot rules")).download == 0
}
