// Estimates later downloads by replaying the history: the coming days are taken to bring the same
// edits as the same number of days just past. That keeps what a rate for each file would lose,
// which is that files edited on the same day cost their pack only one download.
import bitset { BitSet }
import time { Date }
import ./game { Files, Game, Packs, Season }

// How many days to look back, and so ahead.
pub type Span = Int where 1 <= it <= 3660

// A day in the forecast is a count of days after today, from 1 to `span`.
pub type Forecast { pub readonly today: Date, pub readonly span: Span }

pub fn Forecast.new(today: Date, span: Span) -> Forecast { Forecast { today, span } }

// Files that are downloaded together, and the days on which that's expected.
pub type Load {
  pub readonly days: BitSet = BitSet.new(),
  pub readonly shares: List<Share> = [],  // one for each day on which some of the files expire
}

// `until` is the first day on which these bytes are no longer in their pack.
pub data Share { until: Size, size: Int }

pub fn Load.empty() -> Load { Load {} }

pub fn Load.size(self) -> Int { @shares.sum(share => share.size) }

// Returns how many bytes players are expected to download.
pub fn Load.cost(self) -> Int {
  @shares.sum(share => share.size * @days.count_in(0, share.until))
}

pub fn Load.add(edit self, other: Load) {
  @days.add_all(other.days)
  for added in other.shares {
    if edit @shares.first_where(share => share.until == added.until) is some(share) {
      share.size += added.size
    } else {
      @shares.push(added)
    }
  }
}

// Returns the day on which an edit is replayed, or none if it's too old or in the future.
fn Forecast.replay_day(self, edited: Date) -> Size? {
  day = @span - time.days_between(edited, @today)
  if 1 <= day <= @span { day } else { none }
}

// Returns how many different days these edits are replayed on.
pub fn Forecast.count_updates(self, dates: [Date]) -> Int {
  Set.of(dates.filter_map(date => @replay_day(date))).size
}

// Returns the last date on which a level needs the asset, if only seasonal levels do.
pub fn last_needed(game: Game, path: Str) -> Date? {
  levels = try game.needs.get(path)
  if levels.any(level => level.seasons.is_empty()) { return none }
  game.seasons
    .filter(season => levels.any(level => level.seasons.has(season.name)))
    .flat_map(season => season.dates.map(period => period.to))
    .max()
}

// Returns the days on which a file changes its pack, and the day on which it leaves.
fn Forecast.changes(self, game: Game, path: Str) -> (List<Size>, Size) {
  var days = List<Size>(), until: Size = @span + 1
  if last_needed(game, path) is some(last) {
    if last < @today { return ([], until) }  // It's dead weight, which nobody will edit.
    until = min(until, time.days_between(@today, last) + 1)
    if until <= @span { days.push(until) }
  }

  if game.history.get(path) is some(dates) {
    days.append(dates.filter_map(date => @replay_day(date)).filter(day => day < until))
  }

  (days, until)
}

// Nobody fetches a seasonal pack out of season, so a change to one waits for its next opening.
fn Forecast.next_open_day(self, season: Season, day: Size) -> Size? {
  open_days = season.dates.filter_map(period => {
    first = max(day, time.days_between(@today, period.from))
    if first <= min(@span, time.days_between(@today, period.to)) { Size(first) } else { none }
  })

  open_days.min()
}

// Returns what a file adds to a pack of the named season, or to a permanent pack.
pub fn Forecast.file_load(self, game: Game, path: Str, size: Size, season_name: Text?) -> Load {
  (changes, until) = @changes(game, path)
  days = match game.seasons.first_where(season => season.name == season_name) {
    some(season) => changes.filter_map(day => @next_open_day(season, day))
    none => changes
  }

  Load { days: BitSet.of(days), shares: [Share { until, size }] }
}

pub fn Forecast.pack_load(self, game: Game, name: Str, files: Files) -> Load {
  season = game.season_of(name)
  var load = Load.empty()
  for path, contents in files { load.add(@file_load(game, path, contents.size, season)) }
  load
}

pub fn Forecast.later_downloads(self, game: Game, packs: Packs) -> Int {
  packs.map((name, files) => @pack_load(game, name, files).cost()).sum()
}
