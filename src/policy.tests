import ./samples { game_of }

test "by default, a pack costs the lesser of 10% of the limit and 1% of the game" {
  expect usual_pack_cost(game_of("a: p=300; b: q=400", pack_limit: 500)) == 7
  expect usual_pack_cost(game_of("a: p=300; b: q=400", pack_limit: 50)) == 5
}
