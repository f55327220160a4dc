import time
import ./policy { Policy }
import ./samples { add_edits, date, game_of, release_of, today }

fn preview_of(game: Game, on: time.Date = today(), hidden_folders: [Text] = []) -> Text {
  describe(plan.propose(game, on, 365, Policy { pack_cost: 1 }), hidden_folders)
}

test "the notes point out what may be mistakes" {
  var game = game_of("a: tree=1 unlisted/x=1 unlisted/y=1 winter/snow=1; frost: rock=1")
  game.seasons[0].packs.push("frost")
  add_edits(edit game, "base/tree", [300])
  expect preview_of(game, on: date("2027-02-01")).contains("""
    Notes
      Days with edits that the estimate replays: 0
      Files that no level lists, left in their packs: 2, such as unlisted/x
      Assets whose seasons are over, kept all the same: 1, such as winter/snow
      Assets in the history that are in no pack, ignored: 1, such as base/tree
      Pack frost goes away, so take it out of season winter after staging
    """)
}

test "the note on pins comes between those on unlisted files and on seasons that are over" {
  game = samples.with_pins(game_of("a: tree=1 unlisted/x=1 winter/snow=1"), "winter/snow tree")
  expect notes(plan.propose(game, date("2027-02-01"), 365, Policy { pack_cost: 1 }), [])[1..] == [
    "Files that no level lists, left in their packs: 1, such as unlisted/x",
    "Pinned files, left in their packs: 2, such as winter/snow",
    "Assets whose seasons are over, kept all the same: 1, such as winter/snow",
  ]
}

test "a repair that saves nothing is shown as a cost" {
  words = preview_of(game_of("a: p=60 q=60; b: q=60")).words().list().join(" ")
  expect words.contains("pack a is over the size limit asset q is in more than one pack")
  expect words.contains("q a b 60 stable") and words.ends_with("Estimated net cost 60 bytes")
}

test "a move says when its asset expires" {
  shown = preview_of(game_of("a: tree=80 winter/snow=5 spring/egg=5"))
  expect shown.contains("winter/snow  a     winter.1      5  stable, expires after 2027-01-31")
}

test "an asset hasn't expired until its last day is over" {
  game = game_of("spring: winter/snow=5")
  last_day = preview_of(game, on: date("2027-01-31"))
  expect last_day.contains("expires after 2027-01-31") and not last_day.contains("are over")
  expect preview_of(game, on: date("2027-02-01")).contains("expired after 2027-01-31")
}

test "a repair that adds to later downloads says so" {
  var game = game_of("winter: tree=5")
  add_edits(edit game, "tree", [100, 200])
  words = preview_of(game).words().list().join(" ")
  expect words.ends_with("Estimated later cost 10 bytes Estimated net cost 15 bytes")
}

test "a name can't send escape codes to the terminal" {
  expect not preview_of(game_of("a\u{1b}[2J: p\u{1b}=60 q\u{1b}=60 unlisted/\u{1b}=1")).has(0x1b)
  expect not preview_of(game_of("a: p=1"), hidden_folders: [".\u{1b}[2J"]).has(0x1b)
}

test "the changes since shipping come first, and count each pack's files before any moves" {
  game = release_of(
    "same: sky=1; mixed: p=1 q=1 r=1 s=1 t=1; bare:; demo: intro=1",
    "same: sky=1; mixed: p=1 q=2 u=1 sky=1; empty:",
  )
  expect preview_of(game).starts_with("""
    Changes since shipping
      Pack   Edited  Added  Deleted
      bare        0      0        0
      demo        0      0        1
      empty       0      0        0
      mixed       1      2        3

    Repairs that the rules require
    """)
  expect preview_of(release_of("a: sky=1", "a: sky=1"))
    .starts_with("Changes since shipping\n  none\n\nMoves\n")
}

test "the net saving counts what the moves take off the download" {
  words = preview_of(release_of("a: sky=50", "a: sky=50; winter: sky=50 winter/ice=7"))
    .words()
    .list()
    .join(" ")
  expect words.contains("packs 7 bytes Download now, if nothing is moved 57 bytes Estimate for")
  expect words.ends_with("Estimated later saving 0 bytes Estimated net saving 50 bytes")
}

test "a download that's over the budget with nothing moved is the last repair" {
  game = release_of("a: sky=100", "a: sky=100 hat=5", pack_limit: 100)
  repairs_by_budget = [104, 105].map(budget => {
    repairs(samples.plan_for(game, pack_cost: 1, budget: Size(budget))).join([])
  })

  expect repairs_by_budget[0]
    == ["pack a is over the size limit", "the download is over the budget"]
  expect repairs_by_budget[1] == ["pack a is over the size limit"]
}
