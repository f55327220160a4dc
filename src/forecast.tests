import ./game { Contents, Level, Period }
import ./samples { add_edits, date, days_from_today, game_of, packs_of, today }

// Winter's last day is day 24 of this forecast, and spring runs from day 84 to day 113.
fn later(game: Game) -> Int {
  Forecast(game, today(), 365).later_downloads(game, game.packs)
}

test "each day with an edit costs the whole pack once" {
  var game = game_of("a: tree=1 rock=10; b: air=100")
  expect later(game) == 0
  add_edits(edit game, "tree", [9, 5, 5])
  add_edits(edit game, "rock", [5])
  expect later(game) == 22
}

test "edits before the span or after today aren't replayed" {
  var game = game_of("a: tree=1")
  add_edits(edit game, "tree", [-9, 0, 366])
  game.history["tree"].push(date("9999-12-31"))
  expect later(game) == 0
  add_edits(edit game, "tree", [1, 365])
  expect later(game) == 2
}

test "an expiring file changes a permanent pack, and then stops weighing on it" {
  var game = game_of("a: tree=1 winter/snow=10")
  expect later(game) == 1
  add_edits(edit game, "tree", [24, 30])
  add_edits(edit game, "winter/snow", [40])
  expect later(game) == 11 + 1 + 1
}

test "a seasonal pack expires for free, and gathers its edits until it opens" {
  var game = game_of("winter: winter/snow=1; spring: spring/egg=10")
  expect later(game) == 0
  add_edits(edit game, "spring/egg", [2, 30, 84, 113, 114])
  expect later(game) == 20
}

test "an expiring file's recent edits join the updates that are expected anyway" {
  var game = game_of("a: tree=1 winter/snow=10")
  add_edits(edit game, "tree", [7, 14, 358, 365])
  add_edits(edit game, "winter/snow", [358, 365])
  expect later(game) == 2 * 11 + 3
  add_edits(edit game, "winter/snow", [341, 342])  // Only one is within the last 24 days.
  expect later(game) == 3 * 11 + 3
}

test "a file whose season is over is dead weight" {
  var game = game_of("a: tree=1 winter/snow=10")
  samples.set_winter(edit game, samples.period("2026-12-01", "2027-01-06"))
  add_edits(edit game, "winter/snow", [3])
  add_edits(edit game, "tree", [4])
  expect later(game) == 11
}

test "a one-off edit is also expected of the next file in its pack that has had none" {
  var game = game_of("a: p=1 q=10 r=100 s=1000; b: p2=10000")
  add_edits(edit game, "p", [5, 5])
  add_edits(edit game, "q", [6, 7])
  apart = packs_of("a: p=1; b: p2=10000; c: q=10; d: r=100; e: s=1000")
  expect Forecast(game, today(), 365).later_downloads(game, apart) == 1 + 20 + 100
}

type Offset = Int where -3 <= it <= 12
type Use = always | winter | spring | both | never_used
data SampleFile { size: u8, use: Use, edits: List<Offset> }

// A file whose last day is `end` is edited on its first free days, until it matches the number of
// edits that it had in as many days just past.
fn is_catching_up(file: SampleFile, end: Int, day: Int) -> Bool {
  var behind = 0
  for other in 1..=10 {
    if file.edits.has(other) and other > 10 - end { behind += 1 }
    if other < day or (file.edits.has(other) and other <= end) { behind -= 1 }
  }

  behind > 0
}

// Plays out a ten-day forecast one day at a time, for a single pack.
fn played_out(files: [SampleFile], winter: [Int], spring: [Int], is_winter_pack: Bool) -> Int {
  var total = 0, is_stale = false, present = copy files
  for day in 1..=10 {
    var left = List<SampleFile>()
    for file in present {
      last = match file.use {
        :winter => winter.max()
        :spring => spring.max()
        :both => (winter + spring).max()
        :always | :never_used => none
      }

      is_over = last is some(end) and end < 0
      is_edited = file.edits.has(day) or (last is some(end) and is_catching_up(file, end, day))
      if last == day - 1 or (is_edited and not is_over) { is_stale = true }
      if last != day - 1 { left.push(file) }
    }

    present = left
    if is_stale and (winter.has(day) or not is_winter_pack) {
      total += present.sum(file => Int(file.size))
      is_stale = false
    }
  }

  total
}

test "matches a day-by-day model" (
  files: List<SampleFile>,
  winter: [(Offset, Offset); 2],
  spring_day: Offset,
  is_winter_pack: Bool,
) {
  var game = game_of("a:"), pack = Files(), winter_days = List<Int>()
  game.seasons[0].dates = winter.map(((a, b)) => {
    Period { from: days_from_today(min(a, b)), to: days_from_today(max(a, b)) }
  })

  game.seasons[1].dates = [
    Period { from: days_from_today(spring_day), to: days_from_today(spring_day) },
  ]
  for (a, b) in winter {
    for day in min(a, b)..=max(a, b) { winter_days.push(day) }
  }

  for at, file in files {
    path = "file{at}"
    pack[path] = Contents { size: file.size, digest: [0; 32] }
    game.history[path] = file.edits.map(day => days_from_today(day - 10))
    seasons: List<Text> = match file.use {
      :always => []
      :winter => ["winter"]
      :spring => ["spring"]
      :both => ["winter", "spring"]
      :never_used => continue
    }

    game.needs[path] = [Level { name: "level", seasons }]
  }

  load =
    Forecast(game, today(), 10).pack_load(game, if is_winter_pack { "winter" } else { "a" }, pack)

  // The files aren't in the game's packs, so there are no surprises, and no other updates to join.
  expect load.known_cost() == load.cost()
  expect load.cost() == played_out(files, winter_days, [spring_day], is_winter_pack)
}

type DayCount = Int where 0 <= it <= 40

test "an asset's recent pace of edits counts, however soon it expires" (
  edited_days_ago: List<DayCount>,
  days_left: DayCount,
  span: Span,
) {
  var game = game_of("a: winter/snow=1")
  game.seasons[0].dates[0].to = days_from_today(days_left)
  game.history["winter/snow"] = edited_days_ago.map(days => days_from_today(-days))
  estimate = Forecast(game, today(), span).later_downloads(game, game.packs)
  edits = Set.of(edited_days_ago)
  expect edits.count(days => days < min(days_left, span)) <= estimate <= min(edits.size, days_left)
}
