// Estimates later downloads by replaying the history: the coming days are taken to bring the same
// edits as the same number of days just past. That keeps what a rate for each file would lose,
// which is that files edited on the same day cost their pack only one download.
import bitset { BitSet }
import time { Date }
import ./game { Files, Game, Packs, Season }
import ./rules

// How many days to look back, and so ahead.
pub type Span = Int where 1 <= it <= 3660

// A day in the forecast is a count of days after today, from 1 to `span`.
pub type Forecast {
  pub readonly today: Date,
  pub readonly span: Span,
  pub readonly update_days: BitSet = BitSet.new(),  // those on which any file's edit is replayed
  surprises: Map<Text, List<Size>> = Map(),         // edits expected of files that haven't had any
}

// A replay alone would promise that files with no edits never get one, and so overstate savings.
// They can expect about as many as there were files edited just once (the Good-Turing estimate).
// So each such edit is also charged to the next unedited file that's in its pack and no other, in
// order of their paths. That pack changes on that day anyway, so this can only lower a saving.
pub fn Forecast.new(game: Game, today: Date, span: Span) -> Forecast {
  var forecast = Forecast { today, span }
  for path in game.paths() {
    forecast.update_days.add_all(BitSet.of(forecast.edit_days(game, path)))
  }

  copies = rules.count_copies(game.packs)
  for _, files in game.packs {
    var one_offs = List<Size>()
    for path in files.keys().sorted() {
      edits = forecast.edit_days(game, path).size
      if edits == 1 {
        one_offs.append(forecast.expected_edits(game, path))
      } else if edits == 0 and copies[path] == 1 and not one_offs.is_empty() {
        forecast.surprises[path] = replace(edit one_offs, [])
      }
    }
  }

  forecast
}

// Files that are downloaded together, and the days on which that's expected.
pub type Load {
  pub readonly known_days: BitSet = BitSet.new(),  // those that their own edits and expiry cause
  days: BitSet = BitSet.new(),  // those and the surprises
  shares: List<Share> = [],  // one for each day on which some of the files expire
}

// `until` is the first day on which these bytes are no longer in their pack.
data Share { until: Size, size: Int }

pub fn Load.empty() -> Load { Load {} }

pub fn Load.size(self) -> Int { @shares.sum(share => share.size) }

// Returns how many bytes players are expected to download.
pub fn Load.cost(self) -> Int { @cost_of(@days) }

// Leaves out the surprises, which a search could dodge only because it can see where they were put.
pub fn Load.known_cost(self) -> Int { @cost_of(@known_days) }

fn Load.cost_of(self, days: BitSet) -> Int {
  @shares.sum(share => share.size * days.count_in(0, share.until))
}

pub fn Load.add(edit self, other: Load) {
  @known_days.add_all(other.known_days)
  @days.add_all(other.days)
  for added in other.shares {
    if edit @shares.first_where(share => share.until == added.until) is some(share) {
      share.size += added.size
    } else {
      @shares.push(added)
    }
  }
}

// Returns the day on which an edit is replayed, or none if it's too old or in the future.
fn Forecast.replay_day(self, edited: Date) -> Size? {
  day = @span - time.days_between(edited, @today)
  if 1 <= day <= @span { day } else { none }
}

// Returns the days on which a file's own edits are replayed, each of them once.
pub fn Forecast.edit_days(self, game: Game, path: Str) -> List<Size> {
  dates = game.history.get(path) else return []
  Set.of(dates.filter_map(date => @replay_day(date))).into_list()
}

// Returns the days on which a file is expected to be edited, while it's still needed.
fn Forecast.expected_edits(self, game: Game, path: Str) -> List<Size> {
  days_left = @days_left(game, path)
  edits = @edit_days(game, path)
  in_time = edits.filter(day => day <= days_left)

  // The latest edits are replayed last, when an expiring file is gone. But one with n days left can
  // expect as many as it had in the last n.
  missing = edits.count(day => day > @span - days_left) - in_time.size
  if missing <= 0 { return in_time }

  // They join updates that are expected anyway, where they can, so as not to overstate savings.
  free_days = List.filled_by(days_left, at => Size(at + 1)).filter(day => not in_time.has(day))
  in_time + free_days.sorted_by(day => not @update_days.has(day)).first_items(missing)
}

// Returns for how many of the forecast's days a file is needed, which is negative if it has
// expired.
fn Forecast.days_left(self, game: Game, path: Str) -> Int {
  last = last_needed(game, path) else return @span
  min(@span, time.days_between(@today, last))
}

// Returns the last date on which a level needs the asset, if only seasonal levels do.
pub fn last_needed(game: Game, path: Str) -> Date? {
  levels = try game.needs.get(path)
  if levels.any(level => level.seasons.is_empty()) { return none }
  game.seasons
    .filter(season => levels.any(level => level.seasons.has(season.name)))
    .flat_map(season => season.dates.map(period => period.to))
    .max()
}

// Nobody fetches a seasonal pack out of season, so a change to one waits for its next opening.
fn Forecast.next_open_day(self, season: Season, day: Size) -> Size? {
  open_days = season.dates.filter_map(period => {
    first = max(day, time.days_between(@today, period.from))
    if first <= min(@span, time.days_between(@today, period.to)) { Size(first) } else { none }
  })

  open_days.min()
}

// Returns what a file adds to a pack of the named season, or to a permanent pack.
pub fn Forecast.file_load(self, game: Game, path: Str, size: Size, season_name: Text?) -> Load {
  // A file whose seasons are over is dead weight, which nobody will edit.
  days_left = @days_left(game, path)
  if days_left < 0 { return Load { shares: [Share { until: @span + 1, size }] } }

  until: Size = days_left + 1
  season = game.seasons.first_where(season => season.name == season_name)
  var known = @expected_edits(game, path)
  if until <= @span { known.push(until) }
  surprises = (@surprises.get(path) else []).filter(day => day < until)
  Load {
    known_days: @download_days(season, known),
    days: @download_days(season, known + surprises),
    shares: [Share { until, size }],
  }
}

fn Forecast.download_days(self, pack_season: read Season?, changes: [Size]) -> BitSet {
  season = pack_season else return BitSet.of(changes)
  BitSet.of(changes.filter_map(day => @next_open_day(season, day)))
}

pub fn Forecast.pack_load(self, game: Game, name: Str, files: Files) -> Load {
  season = game.season_of(name)
  var load = Load.empty()
  for path, contents in files { load.add(@file_load(game, path, contents.size, season)) }
  load
}

pub fn Forecast.later_downloads(self, game: Game, packs: Packs) -> Int {
  packs.map((name, files) => @pack_load(game, name, files).cost()).sum()
}
