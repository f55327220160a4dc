// Describes a plan for the person who has to approve it. The totals come last, where a terminal
// leaves them in view.
import unicode
import ./forecast { Forecast, last_needed }
import ./game { Files, Game, holders_of, total_size }
import ./plan { Plan, pinned_assets_have_one_home }
import ./rules
import ./summary { PackSummary, summarize }

pub fn describe(plan: Plan, hidden_folders: [Text]) -> Text {
  sections = [
    section("Changes since shipping", changes(plan.game), [:left, :right, :right, :right]),
    section("Repairs that the rules require", repairs(plan), []),
    section("Moves", moves(plan), [:left, :left, :left, :right]),
    section("Packs", packs(plan), [:left, :left, :left, :right, :right, :right]),
    section("Notes", notes(plan, hidden_folders).map(note => [note]), []),
    section("Downloads", downloads(plan), [:left, :right, :right]),
  ]

  sections.filter(text => not text.is_empty()).join("\n")
}

// The table also makes names from the disk safe to print.
fn section(title: Str, rows: [List<Text>], alignments: [unicode.Align]) -> Text {
  if rows.is_empty() { return "" }
  lines = unicode.format_table(rows, alignments)
  "{title}\n" + lines.lines().map(line => "  {line}\n").join("")
}

// Counts the files that differ in each pack, before any moves.
fn changes(game: Game) -> List<List<Text>> {
  shipped = game.shipped else return []
  var rows: List<List<Text>> = [["Pack", "Edited", "Added", "Deleted"]]
  for name in game.pack_names().sorted() {
    if shipped.get(name) == game.packs.get(name) { continue }
    before = shipped.get(name) else Files()
    after = game.packs.get(name) else Files()
    edited = after.count((path, contents) => before.get(path) is some(had) and had != contents)
    added = after.count((path, _) => not before.has(path))
    deleted = before.count((path, _) => not after.has(path))
    rows.push([name, edited.with_commas(), added.with_commas(), deleted.with_commas()])
  }

  if rows.size == 1 { [["none"]] } else { rows }
}

fn repairs(plan: Plan) -> List<List<Text>> {
  faults = rules.find_faults(plan.game, plan.game.packs)
  var lines = faults.oversized.map(name => "pack {name} is over the size limit")
    + faults.out_of_season.map(
      name => "pack {name} is seasonal, but has assets that are needed at other times"
    )
    + faults.not_once.map(path => "asset {path} is in more than one pack")
  if plan.is_over_budget_if_unchanged { lines.push("the download is over the budget") }
  lines.map(line => [line])
}

// Lists each asset that leaves a pack, including the extra copies of duplicates.
fn moves(plan: Plan) -> List<List<Text>> {
  claim lists_no_pin(result, plan.game)

  homes = holders_of(plan.packs)
  var rows: List<List<Text>> = [["Asset", "From", "To", "Bytes", "Outlook"]]
  for name, files in plan.game.packs {
    invariant lists_no_pin(rows, plan.game)

    for path, contents in files {
      invariant lists_no_pin(rows, plan.game)

      if plan.game.needs.has(path) and homes.get(path) is some(home) and home != name {
        proof pinned_assets_have_one_home(plan, path, name, home)
        rows.push([
          path,
          name,
          home,
          contents.size.with_commas(),
          outlook(plan.game, plan.forecast, path),
        ])
      }
    }
  }

  if rows.size == 1 { [["none"]] } else { rows }
}

// The first row has the headings.
spec fn lists_no_pin(rows: [List<Text>], game: Game) -> Bool {
  rows.size > 0 and every row in rows[1..] { row is [asset, ..] and not game.pins.has(asset) }
}

fn outlook(game: Game, forecast: Forecast, path: Str) -> Text {
  edits = forecast.edit_days(game, path).size
  pace = if edits == 0 { "stable" } else { edits.with_noun("edit", "edits") }
  last = last_needed(game, path) else return pace
  if last < forecast.today { "expired after {last}" } else { "{pace}, expires after {last}" }
}

fn packs(plan: Plan) -> List<List<Text>> {
  claim is_table_of(result, summarize(plan))

  var rows = summarize(plan).map(pack => pack_row(plan, pack))
  rows.insert(0, ["Pack", "Season", "Status", "Files", "Bytes", "Later bytes"])
  rows
}

fn pack_row(plan: Plan, pack: PackSummary) -> List<Text> {
  claim is_row_for(result, pack)

  files = plan.packs.get(pack.name) else Files()
  [
    pack.name,
    pack.season else "-",
    pack.status.name,
    pack.file_count.with_commas(),
    pack.bytes.with_commas(),
    plan.forecast.pack_load(plan.game, pack.name, files).cost().with_commas(),
  ]
}

// The first row has the headings.
spec fn is_table_of(rows: [List<Text>], summaries: [PackSummary]) -> Bool {
  rows.size == summaries.size + 1 and every at, pack in summaries { is_row_for(rows[at + 1], pack) }
}

spec fn is_row_for(row: [Text], pack: PackSummary) -> Bool {
  row is [name, season, status, files, bytes, _]
    and name == pack.name
    and season == (pack.season else "-")
    and status == pack.status.name
    and files == decimal_with_commas(pack.file_count)
    and bytes == decimal_with_commas(pack.bytes)
}

// Says what the estimate rests on, and points out what may be a mistake in the studio's files.
fn notes(plan: Plan, hidden_folders: [Text]) -> List<Text> {
  game = plan.game
  forecast = plan.forecast
  paths = game.paths()
  known = Set.of(paths)
  var lines: List<Text> = [
    "Days with edits that the estimate replays: {forecast.update_days.count()}",
  ]
  add_note(edit lines, "Hidden folders beside the packs, not staged", hidden_folders)
  add_note(
    edit lines,
    "Files that no level lists, left in their packs",
    paths.filter(path => not game.needs.has(path)),
  )
  add_note(edit lines, "Pinned files, left in their packs", game.pins.keys())
  add_note(
    edit lines,
    "Assets whose seasons are over, kept all the same",
    game.needs.keys()
      .filter(path => last_needed(game, path) is some(last) and last < forecast.today),
  )
  add_note(
    edit lines,
    "Assets in the history that are in no pack, ignored",
    game.history.keys().filter(path => not known.has(path)),
  )
  for season in game.seasons {
    for name in season.packs {
      if not plan.packs.has(name) {
        lines.push("Pack {name} goes away, so take it out of season {season.name} after staging")
      }
    }
  }

  lines
}

fn add_note(edit lines: List<Text>, label: Str, paths: [Text]) {
  if paths.first() is some(first) {
    lines.push("{label}: {paths.size.with_commas()}, such as {first}")
  }
}

fn downloads(plan: Plan) -> List<List<Text>> {
  claim result[0][1] == decimal_with_commas(plan.download) + " bytes"
  claim if plan.game.shipped is not none {
    result[1][1] == decimal_with_commas(plan.download_if_unchanged) + " bytes"
  }

  saving = plan.later_if_unchanged - plan.later
  net = saving + plan.download_if_unchanged - plan.download
  var rows: List<List<Text>> = [
    amount("Download now, for all new or changed packs", plan.download),
    amount(
      "Estimate for the next {plan.forecast.span.with_noun("day", "days")}, without the moves",
      plan.later_if_unchanged,
    ),
    amount("Estimate with the moves", plan.later),
    amount(
      if saving < 0 { "Estimated later cost" } else { "Estimated later saving" },
      saving.abs(),
    ),
    amount(if net < 0 { "Estimated net cost" } else { "Estimated net saving" }, net.abs()),
  ]

  if plan.game.shipped is not none {
    rows.insert(1, amount("Download now, if nothing is moved", plan.download_if_unchanged))
  }

  rows
}

fn amount(label: Str, bytes: Int) -> List<Text> {
  [label, "{bytes.with_commas()} bytes", rounded(bytes)]
}

fn rounded(bytes: Int) -> Text {
  for (unit, size) in [("TB", 1e12), ("GB", 1e9), ("MB", 1e6), ("kB", 1e3)] {
    if F64(bytes) >= size { return "{(F64(bytes) / size).to_fixed(1)} {unit}" }
  }

  ""
}
