// Short ways to write small games in tests.
import time { Date }
import ./game { Contents, Files, Game, Level, Packs, Period, Season }
import ./plan { Plan }
import ./policy { Policy }

pub fn date(text: Str) -> Date { Date.read(text) else panic("a test's date is wrong") }

// Reads files that are written as "tree=40 rock=5". Files of the same size have the same contents.
pub fn files_of(text: Str) -> Files {
  var files = Files()
  for word in text.words() {
    (path, some(digits)) = word.cut('=') else panic("a test's file has no size")
    size = Size.of(digits.to_int() else -1) else panic("a test's size is wrong")
    files[path] = Contents { size, digest: [0; 32] }
  }

  files
}

// Reads packs that are written as "base: tree=40 rock=5; winter: snow=9".
pub fn packs_of(text: Str) -> Packs {
  var packs = Packs()
  for part in text.split(';') {
    (name, some(files)) = part.cut(':') else panic("a test's pack has no name")
    packs[name.trim()] = files_of(files)
  }

  packs
}

pub fn period(from: Str, to: Str) -> Period { Period { from: date(from), to: date(to) } }

// This one is under way today, and soon ends.
pub fn this_winter() -> Period { period("2026-12-01", "2027-01-31") }

// This one ends after a 365-day forecast does.
pub fn next_winter() -> Period { period("2027-12-01", "2028-01-31") }

// This one is open on every day of that forecast.
pub fn long_winter() -> Period { Period { ..next_winter(), from: date("2027-01-01") } }

pub fn season(name: Str, dates: Period) -> Season { Season { name, dates: [dates] } }

// Makes a game with two seasons, in which each asset is needed by one level. That level is seasonal
// if the asset's path begins with "spring/" or "winter/". Nothing needs a path in "unlisted/".
pub fn game_of(packs_text: Str, pack_limit: Size = 100) -> Game {
  packs = packs_of(packs_text)
  seasons = [season("winter", this_winter()), season("spring", period("2027-04-01", "2027-04-30"))]
  var needs = Map<Text, List<Level>>()
  for _, files in packs {
    for path, _ in files {
      match path.cut('/').0 {
        "unlisted" => {}
        "winter" => needs[path] = [Level { name: "rink", seasons: ["winter"] }]
        "spring" => needs[path] = [Level { name: "meadow", seasons: ["spring"] }]
        else => needs[path] = [Level { name: "town", seasons: [] }]
      }
    }
  }

  Game { packs, needs, history: Map(), seasons, pack_limit }
}

// Makes a game whose players have other packs than the current ones.
pub fn release_of(shipped: Str, current: Str, pack_limit: Size = 4000) -> Game {
  Game { ..game_of(current, pack_limit), shipped: packs_of(shipped) }
}

// Gives the game's winter other dates.
pub fn set_winter(edit game: Game, dates: Period) { game.seasons[0].dates = [dates] }

// Gives the assets to a new season, which is open in this month of 2027 and of 2028.
pub fn add_event(edit game: Game, name: Str, month: Int, paths: [Text]) {
  dates = [2027, 2028].map(year => Period {
    from: date("{year}-{month.zero_pad(2)}-10"),
    to: date("{year}-{month.zero_pad(2)}-20"),
  })

  game.seasons.push(Season { name, dates })
  for path in paths { game.needs[path] = [Level { name, seasons: [name] }] }
}

// Pins paths that are written as "boot atlas".
pub fn with_pins(take game: Game, paths: Str) -> Game {
  Game { ..game, pins: Set.of(paths.words().map(path => "{path}")) }
}

pub fn today() -> Date { date("2027-01-07") }

pub fn days_from_today(days: Int) -> Date { today().plus_days(days) else panic("it's in range") }

// Records edits that a 365-day forecast replays on these days.
pub fn add_edits(edit game: Game, path: Str, days: [Int]) {
  game.history.get_or_insert(path, []).append(days.map(day => days_from_today(day - 365)))
}

// Returns the days of edits that were 30 days apart, the last of them today.
pub fn monthly(edits: Size) -> List<Int> { List.filled_by(edits, at => 365 - 30 * at) }

// Returns the days of edits that were on the first of these months of 2026.
pub fn in_months(months: [Int]) -> List<Int> {
  months.map(month => 365 - time.days_between(date("2026-{month.zero_pad(2)}-01"), today()))
}

// Plans from today, for 365 days.
pub fn plan_for(game: Game, pack_cost: Size = 10, budget: Size? = none) -> Plan {
  plan.propose(game, today(), 365, Policy { pack_cost, budget })
}

// Returns the names of the packs that have this path, in order.
pub fn homes_of(packs: Packs, path: Str) -> List<Text> {
  packs.filter((_, files) => files.has(path)).keys().sorted()
}
