// The rule that files have to be told apart on a disk that ignores case.
import unicode
import ./game { Game, Packs }

// Returns the names in a path, each as such a disk would compare it.
fn name_keys(path: Str) -> List<Text> { path.split('/').map(name => unicode.name_key(name)) }

// Ignoring case, `path` is the same as `other`, or is one of its folders.
spec fn overlaps(path: Text, other: Text) -> Bool {
  (keys, other_keys) = (name_keys(path), name_keys(other))
  keys.size <= other_keys.size and other_keys[..keys.size] == keys
}

// Files that no level lists never move, so two of those are let be.
spec fn is_clash(game: Game, path: Text, other: Text) -> Bool {
  path != other and (game.needs.has(path) or game.needs.has(other)) and overlaps(path, other)
}

// This compares files in one pack, and files in two.
pub spec fn has_no_clash(game: Game, packs: Packs) -> Bool {
  every _, files in packs {
    every _, others in packs {
      every path, _ in files {
        every other, _ in others { not is_clash(game, path, other) }
      }
    }
  }
}
