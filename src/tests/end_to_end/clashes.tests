// Paths and pack names that differ only in case.
import server/scenarios { CommandResult, read_file, run_command, write_file }
import ./commands { approved_command, has_staged, refused, run_preview_command, stage_command }
import ./setups { history_csv, levels_csv, with_game, with_packs, with_release }

test "two busy assets whose paths differ only in case are refused" with scenarios {
  with_game(() => {
    write_file("packs/music/Rules", "R".repeat(20))
    write_file("levels.csv", levels_csv + "\ntown,Rules")
    write_file("history.csv", history_csv + [3, 6, 9].map(n => "\n2026-0{n}-01,Rules").join(""))
    expect run_preview_command() == refused(
      "Rules in pack music would clash with rules in pack base on a disk that ignores case: rename one"
    )
  })
}

test "staging refuses a file whose path, ignoring case, is the folder of an asset" with scenarios {
  with_game(() => {
    command = approved_command()
    write_file("packs/music/ART", "x")
    expect run_command(command) == refused(
      "ART in pack music would clash with art/tree in pack base on a disk that ignores case: rename one"
    )
    expect not has_staged()
  })
}

test "folders, and files that no level lists, may differ only in case" with scenarios {
  with_game(() => {
    pack = each("base", "music")
    paths: List<Text> = ["base/README.txt", "{pack}/readme.txt", "{pack}/Art/oak"]
    for path in paths { write_file("packs/{path}", path) }
    write_file("levels.csv", levels_csv + "\ntown,Art/oak")
    expect run_command(approved_command()).exit_code == 0
    for path in paths { expect read_file("out/packs/{path}") == path }
  })
}

test "a pack that's renamed only in case is refused, and nothing is staged" with scenarios {
  with_release("Base: atlas=1000", "base: atlas=1000", () => {
    options = "--limit 3000 --shipped shipped"
    refusal = refused(
      "pack base would clash with the shipped pack Base on a disk that ignores case: rename base"
    )
    expect run_preview_command(options) == refusal

    code = "2027-01-07-4446ab95aebbe5aa-1000"
    expect run_command(stage_command(options, code)) == refusal
    expect not has_staged()
  })
}

test "two current packs whose names differ only in case are refused" with scenarios {
  with_packs("Music: theme=200; music: jingle=100", () => {
    expect run_preview_command("--limit 3000")
      == refused("pack music would clash with pack Music on a disk that ignores case: rename one")
  })
}

test "two packs whose names differ only in case are accepted if both go" with scenarios {
  with_release("base: atlas=1000; Demo: intro=300; demo: outro=200", "base: atlas=1000", () => {
    stdout = """
      Changes since shipping
        Pack  Edited  Added  Deleted
        Demo       0      0        1
        demo       0      0        1

      Moves
        none

      Packs
        Pack  Season  Status     Files  Bytes  Later bytes
        Demo  -       removed        0      0            0
        base  -       unchanged      1  1,000            0
        demo  -       removed        0      0            0

      Notes
        Days with edits that the estimate replays: 0

      Downloads
        Download now, for all new or changed packs         0 bytes
        Download now, if nothing is moved                  0 bytes
        Estimate for the next 365 days, without the moves  0 bytes
        Estimate with the moves                            0 bytes
        Estimated later saving                             0 bytes
        Estimated net saving                               0 bytes

      Approval code: 2027-01-07-4446ab95aebbe5aa-0

      """
    expect run_preview_command("--limit 10 --limit 3000 --shipped shipped")
      == CommandResult { stdout }
  })
}
