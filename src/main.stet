// The command line. Only this module and disk.stet touch files.
import cli
import io
import settings
import system
import time { Date }
import ./arrange { Policy }
import ./disk
import ./forecast { Forecast, Span }
import ./game { Refusal }
import ./inputs
import ./plan { Plan }
import ./preview

// Moves game assets among download packs, so that players' updates stay small.
data Options {
  packs: cli.File,    // the folder that holds the current pack folders
  levels: cli.File,   // CSV with the columns level and asset
  history: cli.File,  // CSV with the columns date and asset
  seasons: cli.File,  // JSON that lists the seasons
  limit: ByteCount,   // the largest that a pack may be, such as 200MB or 2GiB
  // what a new pack has to save (by default, 10% of the limit or 1% of the game, if less)
  pack_cost: ByteCount?,
  days: Span = 365,  // how many days of history to replay as the estimate
  command: Command,
}

type Command =
  | preview(Preview)  // propose moves, and show what they cost and save

data Preview {
  today: Date?,  // the date to plan from, if it isn't today
}

Options is cli.Cli {
  packs as "--packs FOLDER",
  limit as "--limit SIZE",
  pack_cost as "--pack-cost SIZE",
  command as "COMMAND"
}

Preview is cli.Cli { today as "--today DATE" }

data ByteCount { bytes: Size }

ByteCount is Shown {
  fn text(self) -> Text { "{@bytes}" }
}

ByteCount is FromText {
  misfit = "must be a size, such as 4096, 200MB or 2GiB"

  fn read(text: Str) -> ByteCount? {
    ByteCount { bytes: try Size.of(try settings.SizeBase.decimal.parse_size(text)) }
  }
}

// Reads one of the studio's lists, and puts the file's name on any mistake in it.
fn read_list<T: Owned, E: Shown>(path: Path, name: Str, parse: fn(Str) -> T fails E) -> T {
  text = io.read_text(path)
  parse(text) catch e { fail Refusal("{name}: {e}") }
}

fn make_plan(options: Options, top: io.Folder, forecast: Forecast) -> Plan {
  needs = read_list(options.levels.path(), options.levels.text(), inputs.parse_levels)
  changes = read_list(options.history.path(), options.history.text(), inputs.parse_history)
  seasons = read_list(options.seasons.path(), options.seasons.text(), inputs.parse_seasons)
  game = inputs.assemble(disk.read_packs(top), needs, changes, seasons, options.limit.bytes)
  policy = Policy { pack_cost: options.pack_cost?.bytes else arrange.usual_pack_cost(game) }
  plan.propose(game, forecast, policy)
}

fn run_preview(options: Options, today: Date) {
  forecast = Forecast(today, options.days)
  proposed = make_plan(options, io.Folder.open_to_read(options.packs.path()), forecast)
  io.write_stdout(preview.describe(proposed, forecast))
}

fn run(options: Options) {
  match options.command {
    :preview(asked) => run_preview(options, asked.today else time.date(Clock.now()))
  }
}

fn main() -> u8 {
  options = cli.read<Options>("repack") catch e { return cli.report(e) }
  run(options) catch e {
    message = match e {
      Refusal(refusal) => refusal.message
      io.Error(failure) => failure.unquoted()
    }

    return io.report(1, "repack: {system.unquoted_line(message)}")
  }

  0
}
