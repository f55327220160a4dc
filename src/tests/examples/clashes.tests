// Paths and pack names that a disk which ignores case would confuse.
import /src/game { Level, Refusal }
import /src/samples { game_of, packs_of, plan_for, release_of }

test "a file can't be the folder of another, if a level needs either" {
  var game = game_of("a: unlisted/art=1; b: unlisted/art/sky=1")
  expect plan_for(game).packs == game.packs

  game.needs[each("unlisted/art", "unlisted/art/sky")] = [Level { name: "town", seasons: [] }]
  expect plan_for(game) fails Refusal {
    message: "unlisted/art in pack a would clash with unlisted/art/sky in pack b on a disk that ignores case: rename one",
  }
}

test "a clash between files that no level lists doesn't hide one with a needed asset" {
  var game = game_of("a: unlisted/ÉTÉ=1 unlisted/été=1; b: unlisted/Été=1 unlisted/étÉ/sun=1")
  expect plan_for(game).packs == game.packs

  game.needs[game.paths()[each(0..4)]] = [Level { name: "town", seasons: [] }]
  expect plan_for(game) fails Refusal { .. }
}

test "a new pack never takes a shipped pack's name, ignoring case" {
  game = release_of("PERMANENT.1: old=1; permanent.2: q=60", "a: p=70 q=60", 100)
  expect plan_for(game).packs == packs_of("a: p=70; permanent.3: q=60")
}
