// The command line. Only this module and disk.stet touch files.
import cli
import error
import io
import settings
import system
import time { Date }
import ./approval { Approval }
import ./disk
import ./forecast { Span }
import ./game { Packs, Refusal }
import ./inputs
import ./plan { Plan }
import ./policy { Policy, usual_pack_cost }
import ./preview

// Staging is the only thing that writes. It's only given an approved plan, and a folder that's
// outside the current packs.
claim never uses files except [files.read, disk.stage]
claim before disk.stage(staged, _, _) { last Approval.covers(_, staged) returned true }
claim before disk.stage(_, _, out) { last io.is_within(out, _) returned false }

// Moves game assets among download packs, so that players' updates stay small.
data Options {
  packs: cli.File,     // the folder that holds the current pack folders
  shipped: cli.File?,  // the pack folders that players have, if they aren't the current ones
  levels: cli.File,    // CSV with the columns level and asset
  history: cli.File,   // CSV with the columns date and asset
  seasons: cli.File,   // JSON that lists the seasons
  pins: cli.File?,     // CSV with the column asset, for the files that have to stay in their packs
  limit: ByteCount,    // the largest that a pack may be, such as 200MB or 2GiB
  budget: ByteCount?,  // the most that players may have to download now
  // what a new pack has to save (by default, 10% of the limit or 1% of the game, if less)
  pack_cost: ByteCount?,
  days: Span = 365,  // how many days of history to replay as the estimate
  command: Command,
}

type Command =
  | preview(Preview)  // propose moves, and show what they cost and save
  // copy the approved arrangement to a new folder, given the same options as its preview
  | stage(Stage)

data Preview {
  today: Date?,  // the date to plan from, if it isn't today
}

data Stage {
  approve: Approval,  // the code that the preview printed
  out: cli.File,      // the folder to make
}

Options is cli.Cli {
  packs as "--packs FOLDER",
  shipped as "--shipped FOLDER",
  limit as "--limit SIZE",
  budget as "--budget SIZE",
  pack_cost as "--pack-cost SIZE",
  command as "COMMAND"
}

Preview is cli.Cli { today as "--today DATE" }
Stage is cli.Cli { approve as "--approve CODE", out as "--out FOLDER" }

data ByteCount { bytes: Size }

ByteCount is Shown {
  fn text(self) -> Text { "{@bytes}" }
}

ByteCount is FromText {
  misfit = "must be a size, such as 4096, 200MB or 2GiB"

  fn read(text: Str) -> ByteCount? {
    ByteCount { bytes: try Size.of(try settings.SizeBase.decimal.parse_size(text)) }
  }
}

// Reads one of the studio's lists, and puts the file's name on any mistake in it.
fn read_list<T: Owned, E: Shown>(path: Path, name: Str, parse: fn(Str) -> T fails E) -> T {
  text = io.read_text(path)
  parse(text) catch e { fail Refusal("{name}: {e}") }
}

fn read_shipped(folder: Path) -> Packs { disk.read_packs(io.Folder.open_to_read(folder)) }

fn make_plan(options: Options, top: io.Folder, today: Date) -> Plan {
  // The plan's rules are about the lists and packs that were read, and the limits that were given.
  claim if succeeds {
    any inputs.parse_levels(_) returned needs {
      any inputs.parse_seasons(_) returned entries {
        inputs.matches_lists(result.game, needs, entries)
      }
    }
  }

  claim if succeeds {
    any disk.read_packs(from) returned packs {
      identical(from, top) and identical(result.game.packs, packs)
    }
  }

  claim if succeeds { (result.game.shipped is none) == (options.shipped is none) }
  claim if succeeds and options.shipped is some(folder) and result.game.shipped is some(shipped) {
    any read_shipped(from) returned packs {
      identical(from, folder.path()) and identical(shipped, packs)
    }
  }

  claim if succeeds and options.pins is none { result.game.pins.is_empty() }
  claim if succeeds and options.pins is not none {
    any inputs.parse_pins(_) returned pins { inputs.are_listed_pins(result.game.pins, pins) }
  }

  claim if succeeds { result.game.pack_limit == options.limit.bytes }
  claim if succeeds and options.budget is some(budget) { result.download <= budget.bytes }
  claim if succeeds {
    result.is_over_budget_if_unchanged
      == (options.budget is some(budget) and result.download_if_unchanged > budget.bytes)
  }

  needs = read_list(options.levels.path(), options.levels.text(), inputs.parse_levels)
  changes = read_list(options.history.path(), options.history.text(), inputs.parse_history)
  seasons = read_list(options.seasons.path(), options.seasons.text(), inputs.parse_seasons)
  var game = inputs.assemble(disk.read_packs(top), needs, changes, seasons, options.limit.bytes)
  if options.shipped is some(folder) { game.shipped = read_shipped(folder.path()) }
  if options.pins is some(file) {
    game.pins = inputs.pinned_paths(game, read_list(file.path(), file.text(), inputs.parse_pins))
  }

  policy = Policy {
    pack_cost: options.pack_cost?.bytes else usual_pack_cost(game),
    budget: options.budget?.bytes,
  }

  plan.propose(game, today, options.days, policy)
}

fn run_preview(options: Options, today: Date) {
  top = io.Folder.open_to_read(options.packs.path())
  proposed = make_plan(options, top, today)
  description = preview.describe(proposed, disk.hidden_folders(top))
  io.write_stdout("{description}\nApproval code: {Approval.of(proposed)}\n")
}

fn run_stage(options: Options, asked: Stage) {
  // The code and the pack folders that are checked are the ones that the studio gave.
  claim before disk.stage(staged, _, _) {
    last Approval.covers(asked.approve, staged) returned true
  }

  claim before disk.stage(_, _, to) { last io.is_within(to, options.packs.path()) returned false }
  claim before disk.stage(_, _, to) {
    if options.shipped is some(shipped) { last io.is_within(to, shipped.path()) returned false }
  }

  (packs, out) = (options.packs.path(), asked.out.path())
  if io.is_within(out, packs) { fail Refusal("{asked.out} is inside the current packs") }
  if options.shipped is some(shipped) and io.is_within(out, shipped.path()) {
    fail Refusal("{asked.out} is inside the shipped packs")
  }

  if io.exists(out) { fail Refusal("{asked.out} already exists") }

  top = io.Folder.open_to_read(packs)
  proposed = make_plan(options, top, asked.approve.planned_on)
  if not asked.approve.covers(proposed) {
    fail Refusal(
      "that code isn't for this plan: a file or an option differs from the preview's, so preview again"
    )
  }

  disk.stage(proposed, top, out)
  io.write_stdout(
    "Staged {proposed.packs.size.with_noun("pack", "packs")} in {asked.out}. Players will download {proposed.download.with_commas()} bytes.\n"
  )
}

fn run(options: Options) {
  match options.command {
    :preview(asked) => run_preview(options, asked.today else time.date(Clock.now()))
    :stage(asked) => run_stage(options, asked)
  }
}

// A second use of one of these would replace a list or a folder of packs. For the other options,
// the last use counts.
const input_options: List<Text> = ["packs", "shipped", "levels", "history", "seasons", "pins"]

// Once cli.read has accepted a command line, each argument that looks like an option is one.
fn repeated_input() -> Text? {
  arguments = Env.args()
  input_options.first_where(name => {
    arguments.count(argument => argument.cut('=').0 == "--{name}") > 1
  })
}

pub fn main() -> u8 {
  options = cli.read<Options>("repack") catch e { return cli.report(e) }
  if repeated_input() is some(name) {
    return cli.report(cli.invalid("repack", "--{name} was given more than once"))
  }

  run(options) catch e {
    message = match e {
      Refusal(refusal) => refusal.message
      io.Error(failure) => failure.unquoted()
      error.Error(failure) => failure.operator_message()
    }

    return io.report(1, "repack: {system.unquoted_line(message)}")
  }

  0
}
