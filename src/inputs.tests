import ./samples { date, packs_of }

const levels_csv = "level,asset\ntown,tree\nrink,tree\nrink,snow\n"

const winter =
  `{"name": "winter", "dates": [{"from": "2026-12-01", "to": "2027-01-31"}], "levels": ["rink"]}`

fn read(packs: Str, levels: Str = levels_csv, seasons: Str = winter) -> Game {
  history = parse_history("asset,author,date\r\ntree,Ann,2026-05-01\r\ngone,Bo,2026-05-02\r\n")
  assemble(packs_of(packs), parse_levels(levels), history, parse_seasons("[{seasons}]"), 100)
}

fn refusal(packs: Str, levels: Str = levels_csv, seasons: Str = winter) -> Text {
  _ = read(packs, levels, seasons) catch e {
    return match e {
      Refusal(refused) => refused.message
      else => "{e}"
    }
  }

  "accepted"
}

test "the lists are joined into a game" {
  game = read("a: tree=1 snow=2")
  rink = Level { name: "rink", seasons: ["winter"] }
  expect game.needs["tree"] == [Level { name: "town", seasons: [] }, rink]
  expect game.needs["snow"] == [rink]
  expect game.history["tree"] == [date("2026-05-01")]
  expect game.seasons == [samples.season("winter", samples.this_winter())]
}

test "a season may have several levels, and a level several seasons" {
  spring = winter.replace("winter", "spring").replace(`"rink"`, `"fair"`)
  game = read(
    "a: tree=1 snow=2 tent=3",
    levels: levels_csv + "fair,tent\n",
    seasons: winter.replace(`"rink"`, `"fair", "rink", "rink"`) + "," + spring,
  )
  expect game.needs["snow"] == [Level { name: "rink", seasons: ["winter"] }]
  expect game.needs["tent"] == [Level { name: "fair", seasons: ["winter", "spring"] }]
}

test "assets have to be there, in one version" {
  expect refusal("a: tree=1") == "level rink needs snow, which isn't in any pack"
  expect refusal("a: tree=1 snow=2; b: snow=3")
    == "packs a and b have different versions of snow: remove one"
  expect refusal("a: tree=1 snow=2 readme=1; b: snow=2 readme=2") == "accepted"
}

test "a misspelling in the seasons file is refused" {
  packs = "a: tree=1 snow=2"
  expect refusal(packs, seasons: winter.replace("rink", "Rink"))
    == "season winter has the level Rink, which isn't in the levels file"
  expect refusal(packs, seasons: winter.replace(`"levels"`, `"packs": ["A"], "levels"`))
    == "season winter has the pack A, which isn't among the pack folders"
  expect refusal(packs, seasons: winter.replace(`"levels"`, `"pack": ["a"], "levels"`))
    .contains("pack")
}

test "seasons have to be distinct, with usable names and dates" {
  packs = "winter: tree=1 snow=2"
  expect refusal(packs, seasons: winter + "," + winter.replace("winter", "Winter"))
    == "season Winter is listed twice"
  rival = winter.replace(`"winter"`, `"fall", "packs": ["winter"]`)
  expect refusal(packs, seasons: winter + "," + rival)
    == "pack winter belongs to two seasons, winter and fall"
  expect refusal(packs, seasons: winter.replace("winter", each("", "../x", "a.b", "Permanent")))
    .contains("must be letters")
  expect refusal(packs, seasons: winter.replace("2027", "2025")).contains("ends before it starts")
  expect refusal(packs, seasons: `{"name": "winter", "dates": [], "levels": []}`)
    .contains("can't be empty")
}

test "a bad row is refused with its line" {
  expect refusal("a: tree=1", levels: "level,asset\ntown,tree\ntown,\n").contains("line 3")
  expect parse_history("date,asset\n2026-02-30,tree\n") fails csv.RecordError { line: 2, .. }
}
