// Reads the studio's lists, and checks that they agree with each other and with the packs.
import csv
import json
import time { Date }
import ./game {
  Contents, Game, Level, Packs, Period, Refusal, Season, holders_of, permanent_prefix,
}

// A row of the levels file.
pub data Need { level: Name, asset: Name }
Need is csv.Csv

// A row of the history file.
pub data Change { date: Date, asset: Name }
Change is csv.Csv

// A row of the pins file.
pub data Pin { asset: Name }
Pin is csv.Csv

// An item of the seasons file.
pub data SeasonEntry {
  name: SeasonName,
  dates: Periods,
  levels: List<Text>,
  packs: List<Text> = [],
}

SeasonEntry is json.Json

type Name = Text where not it.is_empty(), "can't be blank"
type Periods = List<Period> where not it.is_empty(), "can't be empty"

// New packs are named after their season, so its name has to suit a folder.
type SeasonName = Text
  where is_season_name(it), "must be letters, digits, - and _, and not `permanent`"

fn is_season_name(name: Str) -> Bool {
  not name.is_empty()
    and name.bytes.all(c => c.is_letter() or c.is_digit() or c is '-' | '_')
    and not name.equals_no_case_ascii(permanent_prefix)
}

pub fn parse_levels(text: Str) -> List<Need> { csv.decode<Need>(text, ',') }

pub fn parse_history(text: Str) -> List<Change> { csv.decode<Change>(text, ',') }

pub fn parse_pins(text: Str) -> List<Pin> { csv.decode<Pin>(text, ',') }

// A misspelled field is refused, since skipping "packs" would make seasonal packs look permanent.
pub fn parse_seasons(text: Str) -> List<SeasonEntry> { json.decode_strict<List<SeasonEntry>>(text) }

// The game has what the levels file and the seasons file say, and nothing else.
pub spec fn matches_lists(game: Game, needs: [Need], entries: [SeasonEntry]) -> Bool {
  are_listed_needs(game.needs, needs, entries)
    and game.seasons.size == entries.size
    and every at, entry in entries {
      game.seasons[at].name == entry.name
        and game.seasons[at].dates == entry.dates
        and game.seasons[at].packs == entry.packs
    }
}

spec fn are_listed_needs(
  by_asset: Map<Text, List<Level>>,
  needs: [Need],
  entries: [SeasonEntry],
) -> Bool {
  has_every_row = every need in needs {
    by_asset.get(need.asset) is some(levels) and any level in levels { level.name == need.level }
  }

  has_every_row and every asset, levels in by_asset {
    levels.size > 0 and every level in levels {
      has_listed_seasons(level, entries)
        and any need in needs { need.asset == asset and need.level == level.name }
    }
  }
}

// A level has each season that lists it, once, so it's permanent only if none does.
spec fn has_listed_seasons(level: Level, entries: [SeasonEntry]) -> Bool {
  level.seasons.all_distinct(season => season) and every season: Text {
    level.seasons.has(season)
      == any entry in entries { entry.name == season and entry.levels.has(level.name) }
  }
}

pub fn assemble(
  take packs: Packs,
  needs: [Need],
  changes: [Change],
  entries: [SeasonEntry],
  pack_limit: Size,
) -> Game {
  claim if succeeds { matches_lists(result, needs, entries) }
  claim if succeeds {
    identical(result.packs, old packs)
      and result.pack_limit == pack_limit
      and result.shipped is none
      and result.pins.is_empty()
  }

  var game = Game {
    packs,
    needs: levels_by_asset(needs, entries),
    history: Map(),
    seasons: entries.map(entry => Season {
      name: entry.name,
      dates: entry.dates,
      packs: entry.packs,
    }),
    pack_limit,
  }

  for change in changes {
    game.history.get_or_insert(change.asset, []).push(change.date)
  }

  refuse_wrong_seasons(game)
  refuse_wrong_assets(game)
  game
}

pub spec fn are_listed_pins(paths: Set<Text>, pins: [Pin]) -> Bool {
  every path: Text {
    paths.has(path) == any pin in pins { pin.asset == path }
  }
}

// Returns the paths in the order of their first rows.
pub fn pinned_paths(game: Game, pins: [Pin]) -> Set<Text> {
  claim succeeds == every pin in pins {
    any _, files in game.packs { files.has(pin.asset) }
  }

  claim if succeeds { are_listed_pins(result, pins) }

  holders = holders_of(game.packs)
  if pins.first_where(pin => not holders.has(pin.asset)) is some(pin) {
    fail Refusal("{pin.asset} is pinned, but isn't in any current pack")
  }

  Set.of(pins.map(pin => pin.asset))
}

fn levels_by_asset(needs: [Need], entries: [SeasonEntry]) -> Map<Text, List<Level>> {
  claim if succeeds { are_listed_needs(result, needs, entries) }

  levels = levels_by_name(needs, entries)
  var by_asset = Map<Text, List<Level>>()
  for at, need in needs {
    invariant are_listed_needs(by_asset, needs[..at], entries)

    by_asset.get_or_insert(need.asset, []).push(levels[need.level])
  }

  by_asset
}

fn levels_by_name(needs: [Need], entries: [SeasonEntry]) -> Map<Text, Level> {
  claim if succeeds {
    every name, level in result { level.name == name and has_listed_seasons(level, entries) }
  }

  var levels = Map<Text, Level>()
  for need in needs {
    invariant every name, level in levels { level.name == name and level.seasons.is_empty() }

    if not levels.has(need.level) { levels[need.level] = Level { name: need.level, seasons: [] } }
  }

  for at, entry in entries {
    invariant every name, level in levels {
      level.name == name and has_listed_seasons(level, entries[..at])
    }

    add_season(edit levels, entry)
  }

  levels
}

fn add_season(edit levels: Map<Text, Level>, entry: SeasonEntry) {
  claim if succeeds { gained_season(old levels, levels, entry.name, entry.levels) }

  for at, name in entry.levels {
    invariant gained_season(old levels, levels, entry.name, entry.levels[..at])

    edit level = levels.get(name)
      else fail Refusal("season {entry.name} has the level {name}, which isn't in the levels file")
    level.seasons.push_unique(entry.name)
  }
}

// The named levels have gained this season, and that's all that has changed.
spec fn gained_season(
  before: Map<Text, Level>,
  after: Map<Text, Level>,
  added: Text,
  names: [Text],
) -> Bool {
  every name, level in after {
    before.get(name) is some(was)
      and level.name == was.name
      and (level.seasons.all_distinct(season => season)
        or not was.seasons.all_distinct(season => season))
      and every season: Text {
        level.seasons.has(season)
          == (was.seasons.has(season) or (season == added and names.has(name)))
      }
  }
}

fn refuse_wrong_seasons(game: Game) {
  var names = Set<Text>()
  for season in game.seasons {
    if not names.add(season.name.lower_ascii()) {
      fail Refusal("season {season.name} is listed twice")
    }

    if season.packs.first_where(pack => not game.packs.has(pack)) is some(pack) {
      fail Refusal("season {season.name} has the pack {pack}, which isn't among the pack folders")
    }
  }

  for pack, _ in game.packs {
    if game.seasons.filter(season => season.owns(pack)) is [first, second, ..] {
      fail Refusal("pack {pack} belongs to two seasons, {first.name} and {second.name}")
    }
  }
}

fn refuse_wrong_assets(game: Game) {
  var first_copies = Map<Text, (Text, Contents)>()
  for pack, files in game.packs {
    for path, contents in files {
      (first_pack, first_contents) = first_copies.get_or_insert(path, (pack, contents))
      if game.needs.has(path) and contents != first_contents {
        fail Refusal("packs {first_pack} and {pack} have different versions of {path}: remove one")
      }
    }
  }

  for path, levels in game.needs {
    if not first_copies.has(path) {
      fail Refusal("level {levels[0].name} needs {path}, which isn't in any pack")
    }
  }
}
