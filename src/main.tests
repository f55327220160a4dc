// These tests run the real main on a simulated machine.
import server/scenarios { CommandResult, run_command, write_file }

const inputs_given =
  "--packs packs --levels levels.csv --history history.csv --seasons seasons.json"

const levels_csv = """
  level,asset
  town,art/tree
  town,rules
  town,theme
  town,font
  rink,art/snow
  rink,font
  """

const history_csv = """
  date,asset
  2026-03-01,rules
  2026-06-01,rules
  2026-09-01,rules
  """

const seasons_json =
  `[{"name": "winter", "dates": [{"from": "2026-12-01", "to": "2027-01-31"}], "levels": ["rink"]}]`

fn with_game(scene: fn()) {
  files: List<(Text, Text)> = [
    ("levels.csv", levels_csv),
    ("history.csv", history_csv),
    ("seasons.json", seasons_json),
    ("packs/.gitignore", "*.bak"),
    ("packs/base/art/tree", "t".repeat(900)),
    ("packs/base/rules", "r".repeat(20)),
    ("packs/music/theme", "m".repeat(500)),
    ("packs/winter/art/snow", "s".repeat(300)),
    ("packs/winter/font", "f".repeat(5)),
  ]

  scenarios.run(
    main,
    autostart: false,
    files: files.map(((name, text)) => (name[..], text.bytes)),
    scene,
  )
}

fn run_preview_command(extra: Str = "--limit 1kB") -> CommandResult {
  run_command("preview {inputs_given} --today 2027-01-07 {extra}")
}

fn refused(message: Str) -> CommandResult {
  CommandResult { exit_code: 1, stderr: "repack: {message}\n" }
}

const expected_preview = """
  Repairs that the rules require
    pack winter is seasonal, but has assets that are needed at other times

  Moves
    Asset  From    To           Bytes  Outlook
    rules  base    permanent.1     20  3 edits
    font   winter  base             5  stable

  Packs
    Pack         Season  Status     Files  Bytes  Later bytes
    base         -       changed        2    905            0
    music        -       unchanged      1    500            0
    permanent.1  -       new            1     20           60
    winter       winter  changed        1    300            0

  Downloads
    Download now, for all new or changed packs         1,225 bytes  1.2 kB
    Estimate for the next 365 days, without the moves  2,760 bytes  2.8 kB
    Estimate with the moves                               60 bytes
    Estimated later saving                             2,700 bytes  2.7 kB
    Estimated net saving                               1,475 bytes  1.5 kB

  """

test "the preview shows the repairs, the moves, the packs and the downloads" with scenarios {
  with_game(() => {
    expect run_preview_command() == CommandResult { stdout: expected_preview }
  })
}

test "a mistake in an input names its file" with scenarios {
  with_game(() => {
    write_file("history.csv", "date,asset\nyesterday,rules\n")
    expect run_preview_command()
      == refused("history.csv: date: must be a date, such as 2026-01-02, on line 2")
    scenarios.remove_file("levels.csv")
    expect run_preview_command() == refused("levels.csv: no such file or folder")
  })
}

test "a loose file among the packs is refused" with scenarios {
  with_game(() => {
    write_file("packs/stray", "x")
    expect run_preview_command() == refused("packs/stray isn't a pack folder")
  })
}

test "a wrong command line exits with 2" with scenarios {
  with_game(() => {
    wrong =
      each("", "--limit big", "--limit=-1", "--limit 1kB --days 0", "--limit 99999999999999999999")
    expect run_preview_command(wrong).exit_code == 2
  })
}
