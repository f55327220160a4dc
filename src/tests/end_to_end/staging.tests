// What staging copies and where, even if it fails or runs twice at once.
import server/scenarios { CommandResult, read_file, run_command, write_file }
import ./commands { approved_command, refused }
import ./files { is_folder, read_tree }
import ./setups { hat_and_lamp_command, with_game, with_hat_and_lamp }

const staged_reader = "preview --packs out/packs --levels levels.csv --history history.csv --seasons seasons.json --limit 1kB --today 2027-01-07"

test "staging copies the approved arrangement, even days later, and leaves the packs alone"
    with scenarios {
  with_game(() => {
    command = approved_command()
    scenarios.move_clock(200 * 24h)
    expect run_command(command)
      == CommandResult { stdout: "Staged 4 packs in out. Players will download 1,225 bytes.\n" }
    expect read_file("out/packs/base/art/tree") == "t".repeat(900)
    expect read_file("out/packs/base/font") == "fffff"
      and read_file("out/packs/winter/font") is none
    expect read_file("out/packs/permanent.1/rules") == "r".repeat(20)
    expect read_file("out/packs/base/rules") is none
    expect read_file("packs/base/rules") == "r".repeat(20)
    expect read_file("out/manifest.json")?.words().list().join("")
      == [
        `{"download_bytes":1225,"packs":[{"name":"base","season":null,"status":"changed","bytes":905},`,
        `{"name":"music","season":null,"status":"unchanged","bytes":500},`,
        `{"name":"permanent.1","season":null,"status":"new","bytes":20},`,
        `{"name":"winter","season":"winter","status":"changed","bytes":300}]}`,
      ].join("")

    expect run_command(staged_reader).stdout.starts_with("Moves\n  none\n")
  })
}

test "files with one path that no level lists each keep their own contents" with scenarios {
  with_game(() => {
    for pack in ["base", "music"] { write_file("packs/{pack}/readme", pack) }
    expect run_command(approved_command()).exit_code == 0
    for pack in ["base", "music"] { expect read_file("out/packs/{pack}/readme") == pack }
  })
}

test "hidden files in a pack, empty files and empty packs are all staged" with scenarios {
  with_game(() => {
    for path in [".mix", ".cache/index"] { write_file("packs/music/{path}", "x") }
    write_file("packs/music/silence", "")
    write_file("packs/empty/gone", "")
    scenarios.remove_file("packs/empty/gone")
    expect run_command(approved_command()).exit_code == 0
    for path in [".mix", ".cache/index"] { expect read_file("out/packs/music/{path}") == "x" }
    expect read_file("out/packs/music/silence") == ""
    expect is_folder("out/packs/empty")
  })
}

test "staging never writes into the packs or over a folder" with scenarios {
  with_game(() => {
    expect run_command(approved_command("packs/new"))
      == refused("packs/new is inside the current packs")
    write_file("out/keep", "mine")
    expect run_command(approved_command()) == refused("out already exists")
    expect read_file("out/keep") == "mine"
  })
}

test "staging never writes into the shipped folder" with scenarios {
  with_hat_and_lamp(() => {
    before = read_tree("shipped")
    out = each("shipped", "shipped/new", "packs/../shipped/world/new")
    expect run_command(hat_and_lamp_command(out)) == refused("{out} is inside the shipped packs")
    expect read_tree("shipped") == before
  })
}

test "whatever fails, the staged folder is whole or missing" with scenarios {
  set_time_limit(120s)
  with_game(() => scenarios.check_all_or_nothing(approved_command(), reads: [staged_reader]))
}

test "of two stagings at once, one makes the folder" with scenarios {
  with_game(() => {
    command = approved_command()
    scenarios.check_concurrent(command, command, reads: [staged_reader], busy: [])
  })
}
