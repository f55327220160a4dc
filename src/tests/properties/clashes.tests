// Which paths and pack names are refused, however they're spelled.
import /src/game { Contents, Files, Level }
import /src/samples { game_of, homes_of, plan_for }
import ./generators { Place }

// A disk that ignores case takes spellings with the same number for one name. The last three are
// like a new pack's name.
table Spelling | text: Str      | number: Int {
  lower        | "e"            | 1
  upper        | "E"            | 1
  padded       | "e "           | 1
  lower_acute  | "é"            | 2
  upper_acute  | "É"            | 2
  combining    | "e\u{301}"     | 2
  longer       | "ee"           | 3
  new          | "permanent.1"  | 4
  upper_new    | "Permanent.1"  | 4
  padded_new   | "permanent.1 " | 4
}

type PathNames = List<Spelling> where 1 <= it.size <= 3
data SamplePath { names: PathNames, is_needed: Bool, place: Place }

// A longer list would nearly always have a clash.
type SamplePaths = List<SamplePath> where it.size <= 5

fn SamplePath.text(self) -> Text { @names.map(name => name.text).join("/") }

test "a game is refused just when a needed asset clashes with a file, ignoring case" (
  files: SamplePaths,
) {
  var game = game_of("a:")
  for file in files {
    edit pack = game.packs.get_or_insert(file.place.folder, Files())
    pack[file.text()] = Contents { size: 1, digest: [0; 32] }
    if file.is_needed {
      game.needs[file.text()] = [Level { name: "town", seasons: [] }]
    }
  }

  var reasons = List<Text>()
  for first in files {
    for second in files {
      start = second.names.first_items(first.names.size)
      if first.text() != second.text()
          and (game.needs.has(first.text()) or game.needs.has(second.text()))
          and first.names.map(name => name.number) == start.map(name => name.number) {
        one = "{first.text()} in pack {first.place.folder}"
        other = "{second.text()} in pack {second.place.folder}"
        reasons.push("{one} would clash with {other} on a disk that ignores case: rename one")
      }
    }
  }

  _ = plan_for(game) catch e {
    expect reasons.has(e.message)
    return
  }

  expect reasons.is_empty()
}

type PackNames = List<Spelling> where it.size <= 3

test "a game is refused just when a current pack's name clashes with another's, ignoring case" (
  current: PackNames,
  shipped: PackNames?,
) {
  var game = game_of("oversized: p=60 q=60")
  for pack in current { game.packs[pack.text] = Files() }
  game.shipped = shipped.map(packs => Map.of(packs, pack => ("{pack.text}", Files())))

  var reasons = List<Text>()
  for pack in current {
    for at, other in current + (shipped else []) {
      if pack == other or pack.number != other.number { continue }
      kind = if at < current.size { "pack" } else { "the shipped pack" }
      reasons.push(
        "pack {pack.text} would clash with {kind} {other.text} on a disk that ignores case"
      )
    }
  }

  plan = plan_for(game) catch e {
    expect reasons.any(reason => e.message.starts_with(reason))
    return
  }

  expect reasons.is_empty()
  is_taken = (current + (shipped else [])).any(pack => pack.number == Spelling.new.number)
  expect homes_of(plan.packs, "q") == [if is_taken { "permanent.2" } else { "permanent.1" }]
}
