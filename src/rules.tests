import ./samples { game_of, packs_of }

test "an asset has to be in exactly one pack" {
  game = game_of("a: tree=1 rock=1 unlisted/x=1")
  expect find_faults(game, game.packs).is_empty()
  expect find_faults(game, packs_of("a: tree=1")).not_once == ["rock"]
  expect find_faults(game, packs_of("a: tree=1 rock=1; b: tree=1")).not_once == ["tree"]
  expect find_faults(game, packs_of("a: tree=1 rock=1 unlisted/x=1; b: unlisted/x=2")).is_empty()
}

test "a pack may be exactly as large as the limit" {
  game = game_of("a: tree=60 rock=40; b: sky=60 sea=41")
  expect find_faults(game, game.packs).oversized == ["b"]
}

test "a seasonal pack holds only its own season's assets" {
  game = game_of("winter: tree=1; Winter.2: spring/egg=1; winter.3: winter/snow=1; wintery: rock=1")
  expect find_faults(game, game.packs).out_of_season == ["winter", "Winter.2"]
}

test "a pack is seasonal if its season lists it" {
  var game = game_of("frost: tree=1")
  expect find_faults(game, game.packs).is_empty()
  game.seasons[0].packs.push("frost")
  expect find_faults(game, game.packs).out_of_season == ["frost"]
}

test "a level in two seasons can't depend on the pack of either" {
  var game = game_of("winter: winter/snow=1")
  game.needs["winter/snow"] = [Level { name: "fair", seasons: ["winter", "spring"] }]
  expect find_faults(game, game.packs).out_of_season == ["winter"]
}

test "a pack that two seasons own suits neither" {
  var game = game_of("winter: winter/snow=1")
  game.seasons[1].packs.push("winter")
  expect find_faults(game, game.packs).out_of_season == ["winter"]
}

test "only new and changed packs are downloaded, each of them whole" {
  before = packs_of("a: tree=1 rock=2; b: sky=4; c: sea=8")
  expect download_size(before, packs_of("c: sea=8; b: sky=4; a: rock=2 tree=1")) == 0
  expect download_size(before, packs_of("a: tree=1; b: sky=4 rock=2; c: sea=8")) == 7
  expect download_size(before, packs_of("a: tree=1 rock=2; b: sky=4; renamed: sea=8")) == 8
  expect download_size(before, packs_of("a: tree=1 rock=2")) == 0

  var edited = copy before
  edited["a"]["tree"].digest[0] = 1
  expect download_size(before, edited) == 3
}

test "a lost or altered file is noticed" {
  before = packs_of("a: tree=1 rock=2")
  expect check_keeps_files(before, packs_of("b: rock=2; c: tree=1"))
  expect not check_keeps_files(before, packs_of("a: tree=1"))
  expect not check_keeps_files(before, packs_of("a: tree=1 rock=3"))
}

test "a file that no level lists has to stay, even if another pack has the same one" {
  game = game_of("a: tree=1 unlisted/x=2; b: unlisted/x=2")
  expect check_keeps_unlisted_in_place(
    game,
    game.packs,
    packs_of("a: unlisted/x=2; b: unlisted/x=2 tree=1"),
  )
  wrong = each(
    "a: tree=1; b: unlisted/x=2",
    "a: tree=1 unlisted/x=2",
    "a: tree=1 unlisted/x=2; c: unlisted/x=2",
    "a: tree=1 unlisted/x=2; b: unlisted/x=3",
  )
  expect not check_keeps_unlisted_in_place(game, game.packs, packs_of(wrong))
}

test "a pinned asset has to stay in the pack that had it" {
  game = samples.with_pins(game_of("a: boot=1 tree=2; b: sky=4"), "boot")
  expect check_keeps_pins_in_place(game, game.packs, packs_of("a: boot=1 sky=4; c: tree=2"))
  wrong = each("a: tree=2; b: boot=1 sky=4", "b: sky=4; c: boot=1 tree=2", "a: boot=3 tree=2")
  expect not check_keeps_pins_in_place(game, game.packs, packs_of(wrong))
}

test "a pack is a needless host if it only differs from what players have by what it took in" {
  game = samples.release_of("a: p=1 q=2; b: r=3", "a: p=1 q=2; b: r=3 hat=4; new: x=5")
  needless = each("a: p=1 q=2 x=5; b: r=3 hat=4", "a: p=1 q=2; b: r=3 x=5; new: hat=4")
  expect not check_has_no_needless_host(game, packs_of(needless))

  fair = each("a: p=1 q=2; b: r=3 hat=4 x=5", "a: p=1 x=5; b: r=3; new: q=2 hat=4")
  expect check_has_no_needless_host(game, packs_of(fair))
}
