// Whole previews of games with no shipped packs and no pins.
import server/scenarios { CommandResult }
import ./commands { run_preview_command }
import ./setups { with_game }

const expected_preview = """
  Repairs that the rules require
    pack winter is seasonal, but has assets that are needed at other times

  Moves
    Asset  From    To           Bytes  Outlook
    rules  base    permanent.1     20  3 edits
    font   winter  base             5  stable

  Packs
    Pack         Season  Status     Files  Bytes  Later bytes
    base         -       changed        2    905            0
    music        -       unchanged      1    500            0
    permanent.1  -       new            1     20           60
    winter       winter  changed        1    300            0

  Notes
    Days with edits that the estimate replays: 3

  Downloads
    Download now, for all new or changed packs         1,225 bytes  1.2 kB
    Estimate for the next 365 days, without the moves  2,760 bytes  2.8 kB
    Estimate with the moves                               60 bytes
    Estimated later saving                             2,700 bytes  2.7 kB
    Estimated net saving                               1,475 bytes  1.5 kB

  Approval code: 2027-01-07-c51db24cf392c652

  """

test "the preview shows the repairs, the moves, the packs and the downloads" with scenarios {
  with_game(() => {
    expect run_preview_command() == CommandResult { stdout: expected_preview }
  })
}
