// Whole previews of games with no shipped packs and no pins.
import server/scenarios { CommandResult, write_file }
import /src/samples { next_winter, period }
import ./commands { run_preview_command }
import ./files { write_history, write_winter }
import ./setups { with_game, with_packs }

const expected_preview = """
  Repairs that the rules require
    pack winter is seasonal, but has assets that are needed at other times

  Moves
    Asset  From    To           Bytes  Outlook
    rules  base    permanent.1     20  3 edits
    font   winter  base             5  stable

  Packs
    Pack         Season  Status     Files  Bytes  Later bytes
    base         -       changed        2    905            0
    music        -       unchanged      1    500            0
    permanent.1  -       new            1     20           60
    winter       winter  changed        1    300            0

  Notes
    Days with edits that the estimate replays: 3

  Downloads
    Download now, for all new or changed packs         1,225 bytes  1.2 kB
    Estimate for the next 365 days, without the moves  2,760 bytes  2.8 kB
    Estimate with the moves                               60 bytes
    Estimated later saving                             2,700 bytes  2.7 kB
    Estimated net saving                               1,475 bytes  1.5 kB

  Approval code: 2027-01-07-c51db24cf392c652

  """

test "the preview shows the repairs, the moves, the packs and the downloads" with scenarios {
  with_game(() => {
    expect run_preview_command() == CommandResult { stdout: expected_preview }
  })
}

test "a dropped duplicate is shown as a move to the pack that keeps its copy" with scenarios {
  with_packs("base: atlas=1000 font=100; music: font=100 theme=500", () => {
    stdout = """
      Repairs that the rules require
        asset font is in more than one pack

      Moves
        Asset  From   To    Bytes  Outlook
        font   music  base    100  stable

      Packs
        Pack   Season  Status     Files  Bytes  Later bytes
        base   -       unchanged      2  1,100            0
        music  -       changed        1    500            0

      Notes
        Days with edits that the estimate replays: 0

      Downloads
        Download now, for all new or changed packs         500 bytes
        Estimate for the next 365 days, without the moves    0 bytes
        Estimate with the moves                              0 bytes
        Estimated later saving                               0 bytes
        Estimated net cost                                 500 bytes

      Approval code: 2027-01-07-137a7f6a161f3e48

      """
    expect run_preview_command("--limit 3000") == CommandResult { stdout }
  })
}

test "--days limits what's replayed, and the notes point out stale lists" with scenarios {
  with_packs("base: atlas=1000 sled=200; frost: font=100", () => {
    write_file("history.csv", "date,asset\n2027-01-02,font\n2026-12-08,font\n2026-12-29,demo\n")
    write_winter([period("2025-12-01", "2026-01-31")], packs: ["frost"])
    stdout = """
      Repairs that the rules require
        pack frost is seasonal, but has assets that are needed at other times

      Moves
        Asset  From   To           Bytes  Outlook
        font   frost  permanent.1    100  1 edit

      Packs
        Pack         Season  Status     Files  Bytes  Later bytes
        base         -       unchanged      2  1,200            0
        frost        winter  removed        0      0            0
        permanent.1  -       new            1    100          100

      Notes
        Days with edits that the estimate replays: 1
        Assets whose seasons are over, kept all the same: 1, such as sled
        Assets in the history that are in no pack, ignored: 1, such as demo
        Pack frost goes away, so take it out of season winter after staging

      Downloads
        Download now, for all new or changed packs        100 bytes
        Estimate for the next 30 days, without the moves    0 bytes
        Estimate with the moves                           100 bytes
        Estimated later cost                              100 bytes
        Estimated net cost                                200 bytes

      Approval code: 2027-01-07-0a8e3565a29ffdb0

      """
    expect run_preview_command("--limit 3000 --days 30") == CommandResult { stdout }
  })
}

test "a rebuild may only pay because another pack is downloaded anyway" with scenarios {
  with_packs("ui: atlas=1000 snow=40; winter: sled=6 tree=900", () => {
    write_history([("snow", [265, 165])])
    write_winter([next_winter()])
    stdout = """
      Repairs that the rules require
        pack winter is seasonal, but has assets that are needed at other times

      Moves
        Asset  From    To      Bytes  Outlook
        snow   ui      winter     40  2 edits, expires after 2028-01-31
        tree   winter  ui        900  stable

      Packs
        Pack    Season  Status   Files  Bytes  Later bytes
        ui      -       changed      2  1,900            0
        winter  winter  changed      2     46           46

      Notes
        Days with edits that the estimate replays: 2

      Downloads
        Download now, for all new or changed packs         1,946 bytes  1.9 kB
        Estimate for the next 365 days, without the moves  2,080 bytes  2.1 kB
        Estimate with the moves                               46 bytes
        Estimated later saving                             2,034 bytes  2.0 kB
        Estimated net saving                                  88 bytes

      Approval code: 2027-01-07-93115b9044c755e6

      """
    expect run_preview_command("--limit 20000 --pack-cost 1500") == CommandResult { stdout }
  })
}
