// The options, and command lines that are wrong or repeat one. The other tests that run main are in
// tests/end_to_end, by subject.
import server/scenarios { CommandResult, read_file, run_command, write_file }
import ./tests/end_to_end/commands {
  has_staged, inputs_given, refused, run_preview_command, stage_command,
}
import ./tests/end_to_end/files { is_folder, read_tree, write_packs, write_pins }
import ./tests/end_to_end/setups {
  boot_packs, pinned_options, with_game, with_hat_and_lamp, with_packs, with_pinned_game,
}

test "the budget, the pack cost and the span each hold back optional moves" with scenarios {
  with_game(() => {
    shown =
      run_preview_command("--limit 1kB " + each("--budget 1224", "--pack-cost 2kB", "--days 200"))
    expect shown.stdout.contains("font ") and not shown.stdout.contains("  rules ")
  })
}

test "a kB is 1,000 bytes, and a KiB is 1,024" with scenarios {
  with_game(() => {
    write_file("packs/music/theme", "m".repeat(1024))
    expect run_preview_command("--limit 1kB")
      == refused("music/theme is 1,024 bytes, so no pack of 1,000 can hold it")
    expect run_preview_command("--limit 1KiB").exit_code == 0
  })
}

test "without --today, the plan starts from the clock's date" with scenarios {
  with_game(() => {
    expect run_command("preview {inputs_given} --limit 1kB")
      == run_command("preview {inputs_given} --limit 1kB --today 2027-03-01")
  })
}

test "a wrong command line exits with 2" with scenarios {
  with_game(() => {
    wrong =
      each("", "--limit big", "--limit=-1", "--limit 1kB --days 0", "--limit 99999999999999999999")
    expect run_preview_command(wrong).exit_code == 2
  })
}

fn given_twice(option: Str) -> CommandResult {
  CommandResult { exit_code: 2, stderr: "repack: {option} was given more than once (see --help)\n" }
}

test "a second levels file is refused" with scenarios {
  with_packs("base: atlas=1000; winter: font=100 sled=500", () => {
    write_file("town.csv", "level,asset\ntown,atlas\ntown,font\n")
    write_file("levels.csv", "level,asset\nrink,font\nrink,sled\n")
    expect run_command("preview --today 2027-01-07 --levels town.csv {inputs_given} --limit 3000")
      == given_twice("--levels")
  })
}

test "a second pins file is refused, and nothing is staged" with scenarios {
  with_pinned_game(boot_packs, ["atlas"], () => {
    write_file("boot.csv", "asset\nboot\n")
    stage = "stage --approve 2027-01-07-7ec8f6da9f4e733c --out out {inputs_given} {pinned_options}"
    expect run_command("--pins=boot.csv {stage}") == given_twice("--pins")
    expect not has_staged()
  })
}

test "the last --out counts" with scenarios {
  with_packs("base: atlas=1000 font=100; music: font=100 theme=500", () => {
    command = stage_command("--limit 3000 --out first", "2027-01-07-137a7f6a161f3e48", "second")
    expect run_command(command)
      == CommandResult { stdout: "Staged 2 packs in second. Players will download 500 bytes.\n" }
    write_packs("expected", "base: atlas=1000 font=100; music: theme=500")
    expect read_tree("second/packs") == read_tree("expected")
    expect read_file("second/manifest.json") is not none and not is_folder("first")
  })
}

// `other` is a value that gives another answer if it's the one that counts.
table Argument | option: Str   | value: Str     | other: Str | is_input: Bool {
  packs        | "--packs"     | "packs"        | "missing"  | true
  shipped      | "--shipped"   | "shipped"      | "missing"  | true
  levels       | "--levels"    | "levels.csv"   | "missing"  | true
  history      | "--history"   | "history.csv"  | "missing"  | true
  seasons      | "--seasons"   | "seasons.json" | "missing"  | true
  pins         | "--pins"      | "pins.csv"     | "missing"  | true
  limit        | "--limit"     | "4000"         | "10"       | false
  budget       | "--budget"    | "4000"         | "10"       | false
  pack_cost    | "--pack-cost" | "100"          | "9000"     | false
  days         | "--days"      | "365"          | "10"       | false
}

data Placing { is_joined: Bool, is_before_command: Bool }
data Repeat { argument: Argument, placing: Placing, has_same_value: Bool }

// A longer list would nearly always repeat an input.
type Repeats = List<Repeat> where it.size <= 2

// Gives the repeats, and then each argument with its usual value.
fn command_line(command: Str, repeats: [Repeat], placings: [Placing]) -> Text {
  var before = "", after = ""
  usual = Argument.all.map(argument => {
    Repeat { argument, placing: placings[Int(argument)], has_same_value: true }
  })

  for given in repeats + usual {
    option = given.argument.option
    value = if given.has_same_value { given.argument.value } else { given.argument.other }
    edit side = if given.placing.is_before_command and not after.contains(option) {
      before
    } else {
      after
    }

    side.add(if given.placing.is_joined { " {option}={value}" } else { " {option} {value}" })
  }

  "{before} {command} {after}"
}

test "a command line is refused just when it repeats an input, and otherwise the last value counts" (
  repeats: Repeats,
  placings: [Placing; 10],
) with scenarios {
  set_time_limit(120s)
  with_hat_and_lamp(() => {
    write_pins([])
    preview_with = "preview --today 2020-01-01 --today 2027-01-07"
    code = "2027-01-07-a8b5793c7af4cd07"
    stage_with = "stage --approve {code} --approve {code}-70 --out packs --out out"
    shown = run_command(command_line(preview_with, repeats, placings))
    staged = run_command(command_line(stage_with, repeats, placings))
    repeated = repeats.map(repeat => repeat.argument).filter(argument => argument.is_input)
    if repeated.is_empty() {
      expect shown == run_command(command_line("preview --today 2027-01-07", [], placings))
      expect shown.exit_code == 0 and staged.exit_code == 0 and has_staged()
    } else {
      expect repeated.any(argument => shown == given_twice(argument.option))
      expect staged == shown and not has_staged()
    }
  })
}
