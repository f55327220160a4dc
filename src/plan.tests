import ./game { Level }
import ./samples { game_of, packs_of, today }

fn plan_for(game: Game) -> Plan { propose(game, Forecast(today(), 365)) }

test "packs that keep the rules and never change are left alone" {
  game = game_of("a: tree=60 rock=40; empty:; winter: winter/snow=5 spare/x=1")
  plan = plan_for(game)
  expect plan.packs == game.packs and plan.download == 0
}

test "an oversized pack is divided, and its largest part keeps the name" {
  plan = plan_for(game_of("a: p=50 q=70 r=30 s=40; Permanent.1: tree=1"))
  expect plan.packs
    == packs_of("a: p=50 r=30; permanent.2: q=70; permanent.3: s=40; Permanent.1: tree=1")
  expect plan.download == 190
}

test "assets leave a seasonal pack if they're needed at other times" {
  var game = game_of("winter: tree=1 winter/snow=2 spring/egg=4 winter/tent=8")
  game.needs["winter/tent"].push(Level { name: "meadow", seasons: ["spring"] })
  expect plan_for(game).packs
    == packs_of("winter: winter/snow=2; spring.1: spring/egg=4; permanent.1: tree=1 winter/tent=8")
}

test "a duplicate is dropped where that costs least" {
  plan = plan_for(game_of("big: tree=1 sky=90; small: tree=1 rock=5; copy: tree=1"))
  expect plan.packs == packs_of("big: tree=1 sky=90; small: rock=5") and plan.download == 5
  expect plan_for(game_of("winter: tree=1 winter/snow=90; small: tree=1 rock=5")).packs
    == packs_of("winter: winter/snow=90; small: tree=1 rock=5")
}

test "files that no level lists stay in their packs" {
  plan = plan_for(game_of("a: sky=95 spare/x=10; b: spare/x=3"))
  expect plan.packs == packs_of("a: spare/x=10; b: spare/x=3; permanent.1: sky=95")
}

test "a game that can't keep the limit is refused" {
  expect plan_for(game_of("a: sky=101")) fails Refusal {
    message: "a/sky is 101 bytes, so no pack of 100 can hold it",
  }

  expect plan_for(game_of("a: spare/x=60 spare/y=41")) fails Refusal { .. }
}
