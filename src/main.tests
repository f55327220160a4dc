// These tests run the real main on a simulated machine.
import server/scenarios { CommandResult, read_file, run_command, write_file }

const inputs_given =
  "--packs packs --levels levels.csv --history history.csv --seasons seasons.json"

const levels_csv = """
  level,asset
  town,art/tree
  town,rules
  town,theme
  town,font
  rink,art/snow
  rink,font
  """

const history_csv = """
  date,asset
  2026-03-01,rules
  2026-06-01,rules
  2026-09-01,rules
  """

const seasons_json =
  `[{"name": "winter", "dates": [{"from": "2026-12-01", "to": "2027-01-31"}], "levels": ["rink"]}]`

fn with_game(scene: fn()) {
  files: List<(Text, Text)> = [
    ("levels.csv", levels_csv),
    ("history.csv", history_csv),
    ("seasons.json", seasons_json),
    ("packs/.gitignore", "*.bak"),
    ("packs/base/art/tree", "t".repeat(900)),
    ("packs/base/rules", "r".repeat(20)),
    ("packs/music/theme", "m".repeat(500)),
    ("packs/winter/art/snow", "s".repeat(300)),
    ("packs/winter/font", "f".repeat(5)),
  ]

  scenarios.run(
    main,
    autostart: false,
    files: files.map(((name, text)) => (name[..], text.bytes)),
    scene,
  )
}

fn run_preview_command(extra: Str = "--limit 1kB") -> CommandResult {
  run_command("preview {inputs_given} --today 2027-01-07 {extra}")
}

fn refused(message: Str) -> CommandResult {
  CommandResult { exit_code: 1, stderr: "repack: {message}\n" }
}

const expected_preview = """
  Repairs that the rules require
    pack winter is seasonal, but has assets that are needed at other times

  Moves
    Asset  From    To           Bytes  Outlook
    rules  base    permanent.1     20  3 edits
    font   winter  base             5  stable

  Packs
    Pack         Season  Status     Files  Bytes  Later bytes
    base         -       changed        2    905            0
    music        -       unchanged      1    500            0
    permanent.1  -       new            1     20           60
    winter       winter  changed        1    300            0

  Notes
    Days with edits that the estimate replays: 3

  Downloads
    Download now, for all new or changed packs         1,225 bytes  1.2 kB
    Estimate for the next 365 days, without the moves  2,760 bytes  2.8 kB
    Estimate with the moves                               60 bytes
    Estimated later saving                             2,700 bytes  2.7 kB
    Estimated net saving                               1,475 bytes  1.5 kB

  Approval code: 2027-01-07-c51db24cf392c652

  """

test "the preview shows the repairs, the moves, the packs and the downloads" with scenarios {
  with_game(() => {
    expect run_preview_command() == CommandResult { stdout: expected_preview }
  })
}

test "the budget, the pack cost and the span each hold back optional moves" with scenarios {
  with_game(() => {
    shown =
      run_preview_command("--limit 1kB " + each("--budget 1224", "--pack-cost 2kB", "--days 200"))
    expect shown.stdout.contains("font ") and not shown.stdout.contains("  rules ")
  })
}

test "a mistake in an input names its file" with scenarios {
  with_game(() => {
    write_file("history.csv", "date,asset\nyesterday,rules\n")
    expect run_preview_command()
      == refused("history.csv: date: must be a date, such as 2026-01-02, on line 2")
    scenarios.remove_file("levels.csv")
    expect run_preview_command() == refused("levels.csv: no such file or folder")
  })
}

test "a loose file among the packs is refused" with scenarios {
  with_game(() => {
    write_file("packs/stray", "x")
    expect run_preview_command() == refused("packs/stray isn't a pack folder")
  })
}

test "a wrong command line exits with 2" with scenarios {
  with_game(() => {
    wrong =
      each("", "--limit big", "--limit=-1", "--limit 1kB --days 0", "--limit 99999999999999999999")
    expect run_preview_command(wrong).exit_code == 2
  })
}

// Returns the command that stages what the preview shows now.
fn approved_command(out: Str = "out") -> Text {
  code = run_preview_command().stdout.words().last() else panic("the preview failed")
  "stage {inputs_given} --limit 1kB --approve {code} --out {out}"
}

test "staging copies the approved arrangement, even days later, and leaves the packs alone"
    with scenarios {
  with_game(() => {
    command = approved_command()
    scenarios.move_clock(200 * 24h)
    expect run_command(command)
      == CommandResult { stdout: "Staged 4 packs in out. Players will download 1,225 bytes.\n" }
    expect read_file("out/packs/base/art/tree") == "t".repeat(900)
    expect read_file("out/packs/base/font") == "fffff"
      and read_file("out/packs/winter/font") is none
    expect read_file("out/packs/permanent.1/rules") == "r".repeat(20)
    expect read_file("out/packs/base/rules") is none
    expect read_file("packs/base/rules") == "r".repeat(20)
    expect read_file("out/manifest.json")?.words().list().join("")
      == [
        `{"download_bytes":1225,"packs":[{"name":"base","season":null,"status":"changed","bytes":905},`,
        `{"name":"music","season":null,"status":"unchanged","bytes":500},`,
        `{"name":"permanent.1","season":null,"status":"new","bytes":20},`,
        `{"name":"winter","season":"winter","status":"changed","bytes":300}]}`,
      ].join("")

    again = run_command(
      "preview {inputs_given.replace("packs packs", "packs out/packs")} --limit 1kB --today 2027-01-07"
    )
    expect again.stdout.starts_with("Moves\n  none\n")
  })
}

test "files with one path that no level lists each keep their own contents" with scenarios {
  with_game(() => {
    for pack in ["base", "music"] { write_file("packs/{pack}/readme", pack) }
    expect run_command(approved_command()).exit_code == 0
    for pack in ["base", "music"] { expect read_file("out/packs/{pack}/readme") == pack }
  })
}

test "a code isn't accepted once the plan would differ" with scenarios {
  with_game(() => {
    var command = approved_command()
    match each(0..5) {
      0 => write_file("packs/music/theme", "M".repeat(500))
      1 => write_file("packs/music/extra", "")
      2 => write_file("levels.csv", levels_csv + "\ntown,art/snow")
      3 => write_file("history.csv", "date,asset\n")
      else => command = command.replace("1kB", "900")
    }

    expect run_command(command) == refused(
      "that code isn't for this plan: a file or an option differs from the preview's, so preview again"
    )
    expect read_file("out/manifest.json") is none
  })
}

test "staging never writes into the packs or over a folder" with scenarios {
  with_game(() => {
    expect run_command(approved_command("packs/new"))
      == refused("packs/new is inside the current packs")
    write_file("out/keep", "mine")
    expect run_command(approved_command()) == refused("out already exists")
    expect read_file("out/keep") == "mine"
  })
}

const staged_reader = "preview --packs out/packs --levels levels.csv --history history.csv --seasons seasons.json --limit 1kB --today 2027-01-07"

test "whatever fails, the staged folder is whole or missing" with scenarios {
  set_time_limit(120s)
  with_game(() => scenarios.check_all_or_nothing(approved_command(), reads: [staged_reader]))
}

test "of two stagings at once, one makes the folder" with scenarios {
  with_game(() => {
    command = approved_command()
    scenarios.check_concurrent(command, command, reads: [staged_reader], busy: [])
  })
}
