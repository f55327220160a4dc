// Previews and stagings with --pins.
import server/scenarios { CommandResult, read_file, run_command, write_file }
import ./commands { refused, run_preview_command, stage_command }
import ./files { write_packs, write_pins }
import ./setups { boot_packs, pinned_options, with_pinned_game, with_release }

test "a pack's name stays with its pinned asset, though the larger part moves" with scenarios {
  with_pinned_game(boot_packs, ["boot"], () => {
    stdout = """
      Moves
        Asset  From  To           Bytes  Outlook
        atlas  base  permanent.1  1,000  stable

      Packs
        Pack         Season  Status     Files  Bytes  Later bytes
        base         -       changed        2     90          450
        music        -       unchanged      1  2,000            0
        permanent.1  -       new            1  1,000            0

      Notes
        Days with edits that the estimate replays: 5
        Pinned files, left in their packs: 1, such as boot

      Downloads
        Download now, for all new or changed packs         1,090 bytes  1.1 kB
        Estimate for the next 365 days, without the moves  5,450 bytes  5.5 kB
        Estimate with the moves                              450 bytes
        Estimated later saving                             5,000 bytes  5.0 kB
        Estimated net saving                               3,910 bytes  3.9 kB

      Approval code: 2027-01-07-ab64c4d53354b70e

      """
    expect run_preview_command(pinned_options) == CommandResult { stdout }
  })
}

test "a repeated pin counts once, and a file that no level lists may be pinned" with scenarios {
  packs = "base: atlas=1000 boot=40; music: credits=20 theme=2000"
  with_pinned_game(packs, ["boot", "credits", "atlas", "boot"], () => {
    stdout = """
      Moves
        none

      Packs
        Pack   Season  Status     Files  Bytes  Later bytes
        base   -       unchanged      2  1,040        5,200
        music  -       unchanged      2  2,020            0

      Notes
        Days with edits that the estimate replays: 5
        Files that no level lists, left in their packs: 1, such as credits
        Pinned files, left in their packs: 3, such as boot

      Downloads
        Download now, for all new or changed packs             0 bytes
        Estimate for the next 365 days, without the moves  5,200 bytes  5.2 kB
        Estimate with the moves                            5,200 bytes  5.2 kB
        Estimated later saving                                 0 bytes
        Estimated net saving                                   0 bytes

      Approval code: 2027-01-07-a0ebf490003e4eea

      """
    expect run_preview_command(pinned_options) == CommandResult { stdout }
  })
}

test "a pinned seasonal asset stays, and leaves its season's total small" with scenarios {
  with_pinned_game("base: atlas=1000 prices=50 sled=120 snow=60", ["sled"], () => {
    stdout = """
      Moves
        Asset   From  To           Bytes  Outlook
        prices  base  permanent.1     50  5 edits

      Packs
        Pack         Season  Status   Files  Bytes  Later bytes
        base         -       changed      3  1,180            0
        permanent.1  -       new          1     50          250

      Notes
        Days with edits that the estimate replays: 5
        Pinned files, left in their packs: 1, such as sled

      Downloads
        Download now, for all new or changed packs         1,230 bytes  1.2 kB
        Estimate for the next 365 days, without the moves  6,150 bytes  6.2 kB
        Estimate with the moves                              250 bytes
        Estimated later saving                             5,900 bytes  5.9 kB
        Estimated net saving                               4,670 bytes  4.7 kB

      Approval code: 2027-01-07-a4bd5db12976f0d5

      """
    expect run_preview_command(pinned_options) == CommandResult { stdout }
  })
}

test "a pack whose added asset is pinned takes in a spared pack's" with scenarios {
  shipped = "caves: cave=2000; world: terrain=3000"
  with_release(shipped, "caves: cave=2000 lamp=30; world: hat=40 terrain=3000", () => {
    write_pins(["hat", "cave"])
    stdout = """
      Changes since shipping
        Pack   Edited  Added  Deleted
        caves       0      1        0
        world       0      1        0

      Moves
        Asset  From   To     Bytes  Outlook
        lamp   caves  world     30  stable

      Packs
        Pack   Season  Status     Files  Bytes  Later bytes
        caves  -       unchanged      1  2,000            0
        world  -       changed        3  3,070            0

      Notes
        Days with edits that the estimate replays: 0
        Pinned files, left in their packs: 2, such as hat

      Downloads
        Download now, for all new or changed packs         3,070 bytes  3.1 kB
        Download now, if nothing is moved                  5,070 bytes  5.1 kB
        Estimate for the next 365 days, without the moves      0 bytes
        Estimate with the moves                                0 bytes
        Estimated later saving                                 0 bytes
        Estimated net saving                               2,000 bytes  2.0 kB

      Approval code: 2027-01-07-83c0d2fadac7853b-3070

      """
    expect run_preview_command("--limit 4000 --pack-cost 100 --shipped shipped --pins pins.csv")
      == CommandResult { stdout }
  })
}

test "a pins file with no rows changes nothing" with scenarios {
  with_pinned_game(boot_packs, [], () => {
    stdout = """
      Moves
        Asset   From  To           Bytes  Outlook
        boot    base  permanent.1     40  5 edits
        prices  base  permanent.1     50  5 edits

      Packs
        Pack         Season  Status     Files  Bytes  Later bytes
        base         -       changed        1  1,000            0
        music        -       unchanged      1  2,000            0
        permanent.1  -       new            2     90          450

      Notes
        Days with edits that the estimate replays: 5

      Downloads
        Download now, for all new or changed packs         1,090 bytes  1.1 kB
        Estimate for the next 365 days, without the moves  5,450 bytes  5.5 kB
        Estimate with the moves                              450 bytes
        Estimated later saving                             5,000 bytes  5.0 kB
        Estimated net saving                               3,910 bytes  3.9 kB

      Approval code: 2027-01-07-7ec8f6da9f4e733c

      """
    expect run_preview_command(pinned_options) == CommandResult { stdout }
    expect run_preview_command("--limit 3000 --pack-cost 100") == CommandResult { stdout }
  })
}

test "a pin has to be the exact path of a file in the current packs" with scenarios {
  path = each("Atlas", "atlas ", "base/atlas", "art", "intro")
  packs = "{boot_packs} art/tree=1"
  with_pinned_game(packs, ["boot", path], () => {
    write_packs("shipped", "{packs}; demo: intro=1")
    expect run_preview_command(pinned_options + each("", " --shipped shipped"))
      == refused("{path} is pinned, but isn't in any current pack")
  })
}

test "a pin on an asset that's in two packs is refused" with scenarios {
  with_pinned_game("base: atlas=1000 boot=40; music: boot=40 theme=500", ["boot"], () => {
    expect run_preview_command("--limit 3000 --pins pins.csv")
      == refused("boot is pinned, but is in both base and music: remove one")
  })
}

test "a pin on an asset that has to leave a seasonal pack is refused" with scenarios {
  with_pinned_game("base: atlas=1000; winter: boot=40 sled=500", ["boot"], () => {
    expect run_preview_command("--limit 3000 --pins pins.csv") == refused(
      "boot is pinned in the seasonal pack winter, but is needed at other times: move it or unpin it"
    )
  })
}

test "a pin that keeps a pack over the limit is refused" with scenarios {
  with_pinned_game("base: atlas=1000 boot=1500 credits=1501", ["boot"], () => {
    expect run_preview_command("--limit 3000 --pins pins.csv") == refused(
      "pack base is over the limit with only the files that can't move: unpin some, such as boot"
    )
  })
}

test "the pins file is read as the other lists are" with scenarios {
  with_pinned_game(boot_packs, ["boot"], () => {
    plain = run_preview_command(pinned_options)
    write_file("pins.csv", each("\u{feff}why,asset\r\nstart-up,\"boot\"\r\n", "asset\n\nboot\n\n"))
    expect run_preview_command(pinned_options) == plain

    write_file("pins.csv", "why,asset\nstart-up,\n")
    expect run_preview_command(pinned_options)
      == refused("pins.csv: asset: can't be blank, on line 2")
    write_file("pins.csv", each("", "boot\n"))
    expect run_preview_command(pinned_options).stderr.starts_with("repack: pins.csv: ")
    scenarios.remove_file("pins.csv")
    expect run_preview_command(pinned_options) == refused("pins.csv: no such file or folder")
  })
}

test "a pinned asset is staged in the pack that had it" with scenarios {
  with_pinned_game(boot_packs, ["boot"], () => {
    expect run_command(stage_command(pinned_options, "2027-01-07-ab64c4d53354b70e"))
      == CommandResult { stdout: "Staged 3 packs in out. Players will download 1,090 bytes.\n" }
    expect read_file("out/packs/base/boot") == "b".repeat(40)
    expect read_file("out/packs/permanent.1/atlas") == "a".repeat(1000)
  })
}
