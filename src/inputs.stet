// Reads the studio's lists, and checks that they agree with each other and with the packs.
import csv
import json
import time { Date }
import ./game { Contents, Game, Level, Packs, Period, Refusal, Season, permanent_prefix }

// A row of the levels file.
pub data Need { level: Name, asset: Name }
Need is csv.Csv

// A row of the history file.
pub data Change { date: Date, asset: Name }
Change is csv.Csv

// An item of the seasons file.
pub data SeasonEntry {
  name: SeasonName,
  dates: Periods,
  levels: List<Text>,
  packs: List<Text> = [],
}

SeasonEntry is json.Json

type Name = Text where not it.is_empty(), "can't be blank"
type Periods = List<Period> where not it.is_empty(), "can't be empty"

// New packs are named after their season, so its name has to suit a folder.
type SeasonName = Text
  where is_season_name(it), "must be letters, digits, - and _, and not `permanent`"

fn is_season_name(name: Str) -> Bool {
  not name.is_empty()
    and name.bytes.all(c => c.is_letter() or c.is_digit() or c is '-' | '_')
    and not name.equals_no_case_ascii(permanent_prefix)
}

pub fn parse_levels(text: Str) -> List<Need> { csv.decode<Need>(text, ',') }

pub fn parse_history(text: Str) -> List<Change> { csv.decode<Change>(text, ',') }

// A misspelled field is refused, since skipping "packs" would make seasonal packs look permanent.
pub fn parse_seasons(text: Str) -> List<SeasonEntry> { json.decode_strict<List<SeasonEntry>>(text) }

pub fn assemble(
  take packs: Packs,
  needs: [Need],
  changes: [Change],
  entries: [SeasonEntry],
  pack_limit: Size,
) -> Game {
  levels = levels_by_name(needs, entries)
  var game = Game {
    packs,
    needs: Map(),
    history: Map(),
    seasons: entries.map(entry => Season {
      name: entry.name,
      dates: entry.dates,
      packs: entry.packs,
    }),
    pack_limit,
  }

  for need in needs {
    game.needs.get_or_insert(need.asset, []).push(levels[need.level])
  }

  for change in changes {
    game.history.get_or_insert(change.asset, []).push(change.date)
  }

  check_seasons(game)
  check_assets(game)
  game
}

fn levels_by_name(needs: [Need], entries: [SeasonEntry]) -> Map<Text, Level> {
  var levels = Map<Text, Level>()
  for need in needs {
    if not levels.has(need.level) { levels[need.level] = Level { name: need.level, seasons: [] } }
  }

  for entry in entries {
    for name in entry.levels {
      edit level = levels.get(name) else fail Refusal(
        "season {entry.name} has the level {name}, which isn't in the levels file"
      )
      level.seasons.push_unique(entry.name)
    }
  }

  levels
}

fn check_seasons(game: Game) {
  var names = Set<Text>()
  for season in game.seasons {
    if not names.add(season.name.lower_ascii()) {
      fail Refusal("season {season.name} is listed twice")
    }

    if season.packs.first_where(pack => not game.packs.has(pack)) is some(pack) {
      fail Refusal("season {season.name} has the pack {pack}, which isn't among the pack folders")
    }
  }

  for pack, _ in game.packs {
    if game.seasons.filter(season => season.owns(pack)) is [first, second, ..] {
      fail Refusal("pack {pack} belongs to two seasons, {first.name} and {second.name}")
    }
  }
}

fn check_assets(game: Game) {
  var first_copies = Map<Text, (Text, Contents)>()
  for pack, files in game.packs {
    for path, contents in files {
      (first_pack, first_contents) = first_copies.get_or_insert(path, (pack, contents))
      if game.needs.has(path) and contents != first_contents {
        fail Refusal("packs {first_pack} and {pack} have different versions of {path}: remove one")
      }
    }
  }

  for path, levels in game.needs {
    if not first_copies.has(path) {
      fail Refusal("level {levels[0].name} needs {path}, which isn't in any pack")
    }
  }

  // A file and a folder with one name couldn't be moved into the same pack.
  for path, _ in first_copies {
    for at, byte in path.bytes {
      if byte != '/' { continue }
      folder = path[..at]
      if first_copies.has(folder) and (game.needs.has(path) or game.needs.has(folder)) {
        fail Refusal(
          "{folder} is a file in one pack, and the folder of {path} in another: rename one"
        )
      }
    }
  }
}
