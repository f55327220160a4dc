// The rule that files and packs have to be told apart on a disk that ignores case.
import unicode
import ./game { Game, Packs, Refusal, holders_of }

// Returns the names in a path, each as such a disk would compare it.
fn name_keys(path: Str) -> List<Text> { path.split('/').map(name => unicode.name_key(name)) }

// Ignoring case, `path` is the same as `other`, or is one of its folders.
spec fn overlaps(path: Text, other: Text) -> Bool {
  (keys, other_keys) = (name_keys(path), name_keys(other))
  keys.size <= other_keys.size and other_keys[..keys.size] == keys
}

// Files that no level lists never move, so two of those are let be.
spec fn is_clash(game: Game, path: Text, other: Text) -> Bool {
  path != other and (game.needs.has(path) or game.needs.has(other)) and overlaps(path, other)
}

// This compares files in one pack, and files in two.
pub spec fn has_no_clash(game: Game, packs: Packs) -> Bool {
  every _, files in packs {
    every _, others in packs {
      every path, _ in files {
        every other, _ in others { not is_clash(game, path, other) }
      }
    }
  }
}

pub fn refuse_clashes(game: Game) {
  claim succeeds == has_no_clash(game, game.packs)

  holders = holders_of(game.packs)
  paths = holders.keys()
  spellings = spellings_of(game, paths)
  for at, other in paths {
    invariant every done in paths[..at] {
      every _, path in spellings { not is_clash(game, path, done) }
    }

    if find_clash(game, spellings, other) is some(path) {
      fail Refusal(
        "{path} in pack {holders[path]} would clash with {other} in pack {holders[other]} on a disk that ignores case: rename one"
      )
    }
  }

  prove every path in paths {
    every other in paths { not is_clash(game, path, other) }
  } by {
    // The loop only tried one spelling of each path.
    one_spelling_will_do(game, spellings[name_keys(path)], path, other)
  }
}

// Returns a path that clashes with `other`, or with one of its folders.
fn find_clash(game: Game, spellings: Map<List<Text>, Text>, other: Text) -> Text? {
  proved require every keys, path in spellings { name_keys(path) == keys }
  claim match result {
    some(path) => spellings.get(name_keys(path)) == path and is_clash(game, path, other)
    none => every _, path in spellings { not is_clash(game, path, other) }
  }

  keys = name_keys(other)
  for depth in 0..keys.size + 1 {
    path = spellings.get(keys[..depth]) else continue
    if path != other and (game.needs.has(path) or game.needs.has(other)) { return path }
  }

  none
}

// Returns one of the paths that have each list of keys: a needed one, if there is one.
fn spellings_of(game: Game, paths: [Text]) -> Map<List<Text>, Text> {
  claim are_spellings(result, game, paths)

  var spellings = Map<List<Text>, Text>()
  for path in paths {
    keys = name_keys(path)
    if game.needs.has(path) or not spellings.has(keys) { spellings[keys] = path }
  }

  spellings
}

spec fn are_spellings(spellings: Map<List<Text>, Text>, game: Game, paths: [Text]) -> Bool {
  are_real = every keys, path in spellings { paths.has(path) and name_keys(path) == keys }
  are_real and every path in paths {
    spellings.get(name_keys(path)) is some(chosen)
      and (game.needs.has(chosen) or not game.needs.has(path))
  }
}

// A clash with a spelling that wasn't chosen means that the chosen one has a clash too.
proof fn one_spelling_will_do(game: Game, chosen: Text, path: Text, other: Text) {
  require name_keys(chosen) == name_keys(path), game.needs.has(chosen) or not game.needs.has(path)
  claim if is_clash(game, path, other) {
    is_clash(game, chosen, other) or is_clash(game, chosen, path)
  }
}

// None of `packs` has a name that differs only in case from that of one of `others`.
spec fn are_told_apart(packs: Packs, others: Packs) -> Bool {
  every name, _ in packs {
    every other, _ in others {
      name == other or unicode.name_key(name) != unicode.name_key(other)
    }
  }
}

// Two packs that are only shipped may clash, since players drop both.
pub spec fn has_no_name_clash(game: Game, packs: Packs) -> Bool {
  are_told_apart(packs, packs)
    and are_told_apart(packs, game.packs)
    and are_told_apart(packs, game.shipped else game.packs)
}

pub fn refuse_name_clashes(game: Game) {
  claim succeeds == has_no_name_clash(game, game.packs)

  if find_name_clash(game.packs, game.packs) is some((name, other)) {
    fail Refusal(
      "pack {other} would clash with pack {name} on a disk that ignores case: rename one"
    )
  }

  if find_name_clash(game.packs, game.installed()) is some((name, other)) {
    fail Refusal(
      "pack {name} would clash with the shipped pack {other} on a disk that ignores case: rename {name}"
    )
  }
}

pub fn check_has_no_name_clash(game: Game, packs: Packs) -> Bool {
  claim result == has_no_name_clash(game, packs)

  find_name_clash(packs, packs) is none
    and find_name_clash(packs, game.packs) is none
    and find_name_clash(packs, game.installed()) is none
}

// Returns the names of one of `packs` and one of `others` that differ only in case.
fn find_name_clash(packs: Packs, others: Packs) -> (Text, Text)? {
  claim (result is none) == are_told_apart(packs, others)

  spellings = others.keys().group_by(other => unicode.name_key(other))
  for name, _ in packs {
    alike = spellings.get(unicode.name_key(name)) else continue
    if alike.first_where(other => other != name) is some(other) { return (name, other) }
  }

  none
}
