// Previews and stagings with --shipped.
import server/scenarios { CommandResult, read_file, run_command, write_file }
import /src/samples { in_months, next_winter }
import ./commands { refused, run_preview_command }
import ./files { write_history, write_winter }
import ./setups { hat_and_lamp_command, with_hat_and_lamp, with_release }

test "a release's edited, added and deleted files count toward its download" with scenarios {
  shipped =
    "audio: Theme=2000; base: atlas=1000 prices=50; demo: intro=300; world: ruin=900 terrain=2500"
  current = "audio: theme=2000; base: atlas=1000 prices=50; caves: cave=800; world: terrain=2500"
  with_release(shipped, current, () => {
    stdout = """
      Changes since shipping
        Pack   Edited  Added  Deleted
        audio       1      0        0
        caves       0      1        0
        demo        0      0        1
        world       0      0        1

      Moves
        none

      Packs
        Pack   Season  Status     Files  Bytes  Later bytes
        audio  -       changed        1  2,000            0
        base   -       unchanged      2  1,050        1,050
        caves  -       new            1    800            0
        demo   -       removed        0      0            0
        world  -       changed        1  2,500            0

      Notes
        Days with edits that the estimate replays: 1

      Downloads
        Download now, for all new or changed packs         5,300 bytes  5.3 kB
        Download now, if nothing is moved                  5,300 bytes  5.3 kB
        Estimate for the next 365 days, without the moves  1,050 bytes  1.1 kB
        Estimate with the moves                            1,050 bytes  1.1 kB
        Estimated later saving                                 0 bytes
        Estimated net saving                                   0 bytes

      Approval code: 2027-01-07-ceff5f0b22842967-5300

      """
    expect run_preview_command("--limit 3000 --pack-cost 100 --shipped shipped")
      == CommandResult { stdout }
  })
}

test "a release rebuilds a pack that's changing anyway" with scenarios {
  shipped = "base: atlas=1000 Prices=45; music: theme=2000"
  current = "base: atlas=1000 prices=50; music: theme=2000"
  with_release(shipped, current, () => {
    stdout = """
      Changes since shipping
        Pack  Edited  Added  Deleted
        base       1      0        0

      Moves
        Asset   From  To           Bytes  Outlook
        prices  base  permanent.1     50  1 edit

      Packs
        Pack         Season  Status     Files  Bytes  Later bytes
        base         -       changed        1  1,000            0
        music        -       unchanged      1  2,000            0
        permanent.1  -       new            1     50           50

      Notes
        Days with edits that the estimate replays: 1

      Downloads
        Download now, for all new or changed packs         1,050 bytes  1.1 kB
        Download now, if nothing is moved                  1,050 bytes  1.1 kB
        Estimate for the next 365 days, without the moves  1,050 bytes  1.1 kB
        Estimate with the moves                               50 bytes
        Estimated later saving                             1,000 bytes  1.0 kB
        Estimated net saving                               1,000 bytes  1.0 kB

      Approval code: 2027-01-07-108203bad4a021bd-1050

      """
    expect run_preview_command("--limit 3000 --pack-cost 100 --shipped shipped")
      == CommandResult { stdout }
  })
}

test "a release spares a pack, whose asset joins one that's downloaded anyway" with scenarios {
  shipped = "audio: theme=1000; world: terrain=3000"
  current = "audio: credits=20 theme=1000; world: hat=40 terrain=3000"
  with_release(shipped, current, () => {
    stdout = """
      Changes since shipping
        Pack   Edited  Added  Deleted
        audio       0      1        0
        world       0      1        0

      Moves
        Asset  From   To     Bytes  Outlook
        hat    world  audio     40  stable

      Packs
        Pack   Season  Status     Files  Bytes  Later bytes
        audio  -       changed        3  1,060            0
        world  -       unchanged      1  3,000            0

      Notes
        Days with edits that the estimate replays: 0
        Files that no level lists, left in their packs: 1, such as credits

      Downloads
        Download now, for all new or changed packs         1,060 bytes  1.1 kB
        Download now, if nothing is moved                  4,060 bytes  4.1 kB
        Estimate for the next 365 days, without the moves      0 bytes
        Estimate with the moves                                0 bytes
        Estimated later saving                                 0 bytes
        Estimated net saving                               3,000 bytes  3.0 kB

      Approval code: 2027-01-07-73fb815a1bb3fc3c-1060

      """
    expect run_preview_command("--limit 4000 --pack-cost 5000 --shipped shipped")
      == CommandResult { stdout }
  })
}

test "a release spares a pack as its cheapest repair" with scenarios {
  shipped = "permanent.1: intro=100; winter: sled=500; world: cliff=1500 terrain=1500"
  current = "winter: sled=500; world: bridge=400 cliff=1500 snow=300 terrain=1500"
  with_release(shipped, current, () => {
    stdout = """
      Changes since shipping
        Pack         Edited  Added  Deleted
        permanent.1       0      0        1
        world             0      2        0

      Repairs that the rules require
        pack world is over the size limit

      Moves
        Asset   From   To           Bytes  Outlook
        bridge  world  permanent.2    400  stable
        snow    world  winter.1       300  stable, expires after 2028-01-31

      Packs
        Pack         Season  Status     Files  Bytes  Later bytes
        permanent.1  -       removed        0      0            0
        permanent.2  -       new            1    400            0
        winter       winter  unchanged      1    500            0
        winter.1     winter  new            1    300            0
        world        -       unchanged      2  3,000            0

      Notes
        Days with edits that the estimate replays: 0

      Downloads
        Download now, for all new or changed packs           700 bytes
        Download now, if nothing is moved                  3,700 bytes  3.7 kB
        Estimate for the next 365 days, without the moves      0 bytes
        Estimate with the moves                                0 bytes
        Estimated later saving                                 0 bytes
        Estimated net saving                               3,000 bytes  3.0 kB

      Approval code: 2027-01-07-ebbc59e4d4aeff70-700

      """
    expect run_preview_command("--limit 3000 --pack-cost 100 --shipped shipped")
      == CommandResult { stdout }
  })
}

test "a release spares a pack to meet the budget" with scenarios {
  shipped = "world: terrain=3000"
  current = "world: hat=40 terrain=3000"
  with_release(shipped, current, () => {
    stdout = """
      Changes since shipping
        Pack   Edited  Added  Deleted
        world       0      1        0

      Repairs that the rules require
        the download is over the budget

      Moves
        Asset  From   To           Bytes  Outlook
        hat    world  permanent.1     40  stable

      Packs
        Pack         Season  Status     Files  Bytes  Later bytes
        permanent.1  -       new            1     40            0
        world        -       unchanged      1  3,000            0

      Notes
        Days with edits that the estimate replays: 0

      Downloads
        Download now, for all new or changed packs            40 bytes
        Download now, if nothing is moved                  3,040 bytes  3.0 kB
        Estimate for the next 365 days, without the moves      0 bytes
        Estimate with the moves                                0 bytes
        Estimated later saving                                 0 bytes
        Estimated net saving                               3,000 bytes  3.0 kB

      Approval code: 2027-01-07-a510e05819092f07-40

      """
    expect run_preview_command("--limit 4000 --budget 40 --pack-cost 5000 --shipped shipped")
      == CommandResult { stdout }
  })
}

test "a pack keeps its added asset if it takes another in" with scenarios {
  with_release("a: sky=20", "a: sky=20 snow=1; winter: hat=1 sled=10", () => {
    write_history([("snow", in_months([4, 6]))])
    write_winter([next_winter()])
    stdout = """
      Changes since shipping
        Pack    Edited  Added  Deleted
        a            0      1        0
        winter       0      2        0

      Repairs that the rules require
        pack winter is seasonal, but has assets that are needed at other times

      Moves
        Asset  From    To  Bytes  Outlook
        hat    winter  a       1  stable

      Packs
        Pack    Season  Status   Files  Bytes  Later bytes
        a       -       changed      3     22           44
        winter  winter  new          1     10            0

      Notes
        Days with edits that the estimate replays: 2

      Downloads
        Download now, for all new or changed packs         32 bytes
        Download now, if nothing is moved                  32 bytes
        Estimate for the next 365 days, without the moves  42 bytes
        Estimate with the moves                            44 bytes
        Estimated later cost                                2 bytes
        Estimated net cost                                  2 bytes

      Approval code: 2027-01-07-93e414199b2763a0-32

      """
    expect run_preview_command("--limit 4000 --pack-cost 300 --shipped shipped")
      == CommandResult { stdout }
  })
}

test "a release that can't be brought within the budget is refused" with scenarios {
  with_release("base: atlas=1000 Prices=50", "base: atlas=1000 prices=50", () => {
    expect run_preview_command("--limit 3000 --budget 1049 --shipped shipped")
      == refused("the cheapest repairs that were found take 1,050 bytes, which is over the budget")
  })
}

test "a release is staged with two spared packs' assets in one new pack" with scenarios {
  with_hat_and_lamp(() => {
    if each(false, true) {
      write_file("shipped/demo/intro", "This doesn't change the download.")
    }

    expect run_command(hat_and_lamp_command())
      == CommandResult { stdout: "Staged 4 packs in out. Players will download 70 bytes.\n" }
    expect read_file("out/packs/permanent.1/hat") == "h".repeat(40)
    expect read_file("out/packs/permanent.1/lamp") == "l".repeat(30)
  })
}
