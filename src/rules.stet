// The rules for an arrangement, and its download. Each is stated as a spec function, and separate
// code, which the program runs, is proved to agree with it. That code is named by one pattern:
// `check_RULE` returns whether the spec function RULE holds, `find_…` returns what breaks a rule,
// and `refuse_…` fails with a message for the studio.
import ./clashes
import ./game { Contents, Files, Game, Level, Packs, belongs_to, total_size }

// All that's asked of the packs that the search proposes, apart from what they cost.
pub spec fn is_sound(game: Game, packs: Packs) -> Bool {
  has_no_faults(game, packs)
    and clashes.has_no_name_clash(game, packs)
    and carries_over(game, game.packs, packs)
    and carries_over(game, packs, game.packs)
    and has_no_needless_host(game, packs)
}

pub fn check_is_sound(game: Game, packs: Packs) -> Bool {
  claim result == is_sound(game, packs)

  find_faults(game, packs).is_empty()
    and clashes.check_has_no_name_clash(game, packs)
    and check_carries_over(game, game.packs, packs)
    and check_carries_over(game, packs, game.packs)
    and check_has_no_needless_host(game, packs)
}

// Every file of `from` is in `to`, and in the same pack if it may not move. One way round, nothing
// is lost, and the other way, nothing is made up.
spec fn carries_over(game: Game, from: Packs, to: Packs) -> Bool {
  keeps_files(from, to)
    and keeps_unlisted_in_place(game, from, to)
    and keeps_pins_in_place(game, from, to)
}

fn check_carries_over(game: Game, from: Packs, to: Packs) -> Bool {
  claim result == carries_over(game, from, to)

  check_keeps_files(from, to)
    and check_keeps_unlisted_in_place(game, from, to)
    and check_keeps_pins_in_place(game, from, to)
}

pub spec fn has_each_asset_once(game: Game, packs: Packs) -> Bool {
  every path, _ in game.needs { packs.count((_, files) => files.has(path)) == 1 }
}

pub spec fn fits_limit(game: Game, packs: Packs) -> Bool {
  every _, files in packs {
    files.values().sum(contents => contents.size) <= game.pack_limit
  }
}

// A seasonal pack is only needed by levels that are available in that season and at no other time.
pub spec fn respects_seasons(game: Game, packs: Packs) -> Bool {
  every name, files in packs { suits_its_season(game, name, files) }
}

spec fn suits_its_season(game: Game, pack: Str, files: Files) -> Bool {
  every season in game.seasons {
    every path, _ in files {
      if belongs_to(pack, season.name, season.packs) and game.needs.get(path) is some(levels) {
        every level in levels { level.seasons.size == 1 and level.seasons[0] == season.name }
      }
    }
  }
}

pub spec fn has_no_faults(game: Game, packs: Packs) -> Bool {
  has_each_asset_once(game, packs) and fits_limit(game, packs) and respects_seasons(game, packs)
}

// The ways in which an arrangement breaks those three rules. In the current packs, they call for
// repairs.
pub data Faults {
  not_once: List<Text>,       // needed assets that are in no pack, or in several
  oversized: List<Text>,      // packs
  out_of_season: List<Text>,  // seasonal packs that hold an asset that's needed at other times
}

pub fn Faults.is_empty(self) -> Bool {
  @not_once.is_empty() and @oversized.is_empty() and @out_of_season.is_empty()
}

pub fn find_faults(game: Game, packs: Packs) -> Faults {
  claim result.is_empty() == has_no_faults(game, packs)

  Faults {
    not_once: find_assets_not_once(game, packs),
    oversized: find_oversized_packs(game, packs),
    out_of_season: find_packs_out_of_season(game, packs),
  }
}

// Returns how many packs hold each path.
pub fn count_copies(packs: Packs) -> Map<Text, Int> {
  claim every path: Text {
    (result.get(path) else 0) == packs.count((_, files) => files.has(path))
  }

  var copies = Map<Text, Int>()
  for at in 0..packs.size {
    invariant every path: Text {
      (copies.get(path) else 0) == packs.entry_list()[..at].count(pack => pack.value.has(path))
    }

    add_copies(edit copies, packs.value_at(at))
  }

  copies
}

fn add_copies(edit copies: Map<Text, Int>, files: Files) {
  claim every path: Text {
    (copies.get(path) else 0)
      == ((old copies).get(path) else 0) + if files.has(path) { 1 } else { 0 }
  }

  for path, _ in files { copies.get_or_insert(path, 0) += 1 }
}

fn find_assets_not_once(game: Game, packs: Packs) -> List<Text> {
  claim result.is_empty() == has_each_asset_once(game, packs)

  copies = count_copies(packs)
  game.needs.keys().filter(path => copies.get(path) != 1)
}

fn find_oversized_packs(game: Game, packs: Packs) -> List<Text> {
  claim result.is_empty() == fits_limit(game, packs)

  packs.filter_map((name, files) => if total_size(files) > game.pack_limit { name } else { none })
}

fn find_packs_out_of_season(game: Game, packs: Packs) -> List<Text> {
  claim result.is_empty() == respects_seasons(game, packs)

  packs.filter_map((name, files) => if check_suits_its_season(game, name, files) {
    none
  } else {
    name
  })
}

pub fn check_suits_its_season(game: Game, pack: Str, files: Files) -> Bool {
  claim result == suits_its_season(game, pack, files)

  game.seasons.all(season => not season.owns(pack) or are_only_for(game, files, season.name))
}

fn are_only_for(game: Game, files: Files, season: Str) -> Bool {
  files.all((path, _) => {
    levels = game.needs.get(path) else return true
    levels.all(level => level.seasons is [only] and only == season)
  })
}

// Every file of `from` is somewhere in `to`, with the same path and contents.
pub spec fn keeps_files(from: Packs, to: Packs) -> Bool {
  every _, files in from {
    every path, contents in files {
      any _, other in to { other.get(path) == contents }
    }
  }
}

pub fn check_keeps_files(from: Packs, to: Packs) -> Bool {
  claim result == keeps_files(from, to)

  kept = all_files(to)
  from.all((_, files) => files.all((path, contents) => kept.has((path, contents))))
}

fn all_files(packs: Packs) -> Set<(Text, Contents)> {
  claim every path: Text, contents: Contents {
    result.has((path, contents)) == any _, files in packs { files.get(path) == contents }
  }

  var found = Set<(Text, Contents)>()
  for at in 0..packs.size {
    invariant every path: Text, contents: Contents {
      found.has((path, contents)) == any i in 0..at { packs.value_at(i).get(path) == contents }
    }

    add_files(edit found, packs.value_at(at))
  }

  found
}

fn add_files(edit found: Set<(Text, Contents)>, files: Files) {
  claim every path: Text, contents: Contents {
    found.has((path, contents))
      == ((old found).has((path, contents)) or files.get(path) == contents)
  }

  for next_path, next_contents in files {
    invariant every path: Text, contents: Contents {
      found.has((path, contents))
        == ((old found).has((path, contents))
          or (files.get(path) == contents and not _rest.has(path)))
    }

    found.add((next_path, next_contents))
  }
}

// Every file of `from` that no level lists is in the same pack of `to`, with the same contents. An
// identical copy in another pack won't do, since nobody has said who looks for it in this one.
pub spec fn keeps_unlisted_in_place(game: Game, from: Packs, to: Packs) -> Bool {
  every name, files in from {
    every path, contents in files {
      game.needs.has(path) or (to.has(name) and to[name].get(path) == contents)
    }
  }
}

pub fn check_keeps_unlisted_in_place(game: Game, from: Packs, to: Packs) -> Bool {
  claim result == keeps_unlisted_in_place(game, from, to)

  from.all((name, files) => {
    files.all((path, contents) => game.needs.has(path) or to.get(name)?.get(path) == contents)
  })
}

// Every pinned file of `from` is in the same pack of `to`, with the same contents.
pub spec fn keeps_pins_in_place(game: Game, from: Packs, to: Packs) -> Bool {
  every name, files in from {
    every path, contents in files {
      if game.pins.has(path) { to.has(name) and to[name].get(path) == contents }
    }
  }
}

pub fn check_keeps_pins_in_place(game: Game, from: Packs, to: Packs) -> Bool {
  claim result == keeps_pins_in_place(game, from, to)

  from.all((name, files) => {
    files.all((path, contents) => not game.pins.has(path) or to.get(name)?.get(path) == contents)
  })
}

// A pack takes nothing in if, without what it takes in, it would be just as players have it.
pub spec fn has_no_needless_host(game: Game, packs: Packs) -> Bool {
  every name, files in packs {
    if (game.shipped else game.packs).get(name) is some(had)
        and game.packs.get(name) is some(current)
        and keeps_just(had, current, files) {
      files == had
    }
  }
}

// Of a pack's current files, those that stay in it are exactly `had`.
spec fn keeps_just(had: Files, current: Files, staged: Files) -> Bool {
  every path: Text {
    had.get(path) == if staged.has(path) { current.get(path) } else { none }
  }
}

pub fn check_has_no_needless_host(game: Game, packs: Packs) -> Bool {
  claim result == has_no_needless_host(game, packs)

  packs.all((name, files) => {
    had = game.installed().get(name) else return true
    current = game.packs.get(name) else return true
    files == had or not check_keeps_just(had, current, files)
  })
}

fn check_keeps_just(had: Files, current: Files, staged: Files) -> Bool {
  claim result == keeps_just(had, current, staged)

  current.filter((path, _) => staged.has(path)) == had
}

// A pack is new or changed unless players have one with the same name, paths and contents.
pub spec fn exact_download(before: Packs, after: Packs) -> Int {
  after.entry_list()
    .filter(pack => not (before.has(pack.key) and before[pack.key] == pack.value))
    .sum(pack => pack.value.values().sum(contents => contents.size))
}

pub fn is_downloaded(before: Packs, name: Str, files: Files) -> Bool {
  had = before.get(name) else return true
  had != files
}

pub fn download_size(before: Packs, after: Packs) -> Int {
  claim result == exact_download(before, after)

  var total = 0
  for name, files in after {
    if is_downloaded(before, name, files) { total += total_size(files) }
  }

  total
}
