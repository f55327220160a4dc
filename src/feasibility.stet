// Refuses a game that no arrangement can suit, so that the search is never given one.
import ./clashes
import ./game { Game, Refusal, total_size }
import ./rules

pub fn refuse_if_impossible(game: Game) {
  claim if succeeds {
    clashes.has_no_name_clash(game, game.packs) and clashes.has_no_clash(game, game.packs)
  }

  clashes.refuse_name_clashes(game)
  clashes.refuse_clashes(game)
  refuse_impossible_sizes(game)
  refuse_impossible_pins(game)
}

fn refuse_impossible_sizes(game: Game) {
  limit = game.pack_limit
  for name, files in game.packs {
    for path, contents in files {
      if contents.size > limit {
        fail Refusal(
          "{name}/{path} is {contents.size.with_commas()} bytes, so no pack of {limit.with_commas()} can hold it"
        )
      }
    }

    if total_size(files.filter((path, _) => not game.needs.has(path))) > limit {
      fail Refusal(
        "pack {name} is over the limit with only the files that no level lists: list them, so that they can move"
      )
    }
  }
}

// A repair can't move a pinned asset, and a pin can't excuse a broken rule.
fn refuse_impossible_pins(game: Game) {
  var homes = Map<Text, Text>()
  for name, files in game.packs {
    pinned = files.filter((path, _) => game.pins.has(path) and game.needs.has(path))
    if pinned.is_empty() { continue }
    for path, contents in pinned {
      home = homes.get_or_insert(path, name)
      if home != name {
        fail Refusal("{path} is pinned, but is in both {home} and {name}: remove one")
      }

      if not rules.check_suits_its_season(game, name, Map.of_pairs([(path, contents)])) {
        fail Refusal(
          "{path} is pinned in the seasonal pack {name}, but is needed at other times: move it or unpin it"
        )
      }
    }

    if total_size(files.filter((path, _) => not game.may_move(path))) > game.pack_limit {
      fail Refusal(
        "pack {name} is over the limit with only the files that can't move: unpin some, such as {pinned.key_at(0)}"
      )
    }
  }
}
