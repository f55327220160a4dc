// The games that these tests start from. Each runs the real main on a simulated machine.
import server/scenarios { write_file }
import /src/main
import /src/samples { game_of, next_winter, this_winter }
import ./commands { stage_command }
import ./files { write_history, write_levels, write_packs, write_pins, write_winter }

pub fn with_empty_disk(scene: fn()) { scenarios.run(main.main, autostart: false, scene) }

pub const levels_csv = """
  level,asset
  town,art/tree
  town,rules
  town,theme
  town,font
  rink,art/snow
  rink,font
  """

pub const history_csv = """
  date,asset
  2026-03-01,rules
  2026-06-01,rules
  2026-09-01,rules
  """

const seasons_json =
  `[{"name": "winter", "dates": [{"from": "2026-12-01", "to": "2027-01-31"}], "levels": ["rink"]}]`

// A game with one repair, since the town needs the font, and one busy file.
pub fn with_game(scene: fn()) {
  files: List<(Text, Text)> = [
    ("levels.csv", levels_csv),
    ("history.csv", history_csv),
    ("seasons.json", seasons_json),
    ("packs/.gitignore", "*.bak"),
    ("packs/base/art/tree", "t".repeat(900)),
    ("packs/base/rules", "r".repeat(20)),
    ("packs/music/theme", "m".repeat(500)),
    ("packs/winter/art/snow", "s".repeat(300)),
    ("packs/winter/font", "f".repeat(5)),
  ]

  scenarios.run(
    main.main,
    autostart: false,
    files: files.map(((name, text)) => (name[..], text.bytes)),
    scene,
  )
}

// Sets up a game with these current packs. The rink, which opens each winter, needs the sled and
// the snow. The town needs the rest, apart from the credits. The prices have had one edit.
pub fn with_packs(packs: Str, scene: fn()) {
  paths = game_of(packs).paths().filter(path => path != "credits")
  needs = paths.map(path => if path is "sled" | "snow" { "rink,{path}" } else { "town,{path}" })
  with_empty_disk(() => {
    write_packs("packs", packs)
    write_levels(needs.join(" "))
    write_history(if paths.has("prices") { [("prices", [305])] } else { [] })
    if paths.has("sled") {
      write_winter([this_winter(), next_winter()])
    } else {
      write_file("seasons.json", "[]")
    }

    scene()
  })
}

// The same, with the packs that players have in the folder "shipped".
pub fn with_release(shipped: Str, current: Str, scene: fn()) {
  with_packs(current, () => {
    write_packs("shipped", shipped)
    scene()
  })
}

// A release that adds an asset to each of two packs, both of which are spared.
pub fn with_hat_and_lamp(scene: fn()) {
  with_release(
    "caves: cave=2000; winter: sled=500; world: terrain=3000",
    "caves: cave=2000 lamp=30; winter: sled=500; world: hat=40 terrain=3000",
    scene,
  )
}

pub fn hat_and_lamp_command(out: Str = "out") -> Text {
  stage_command("--limit 4000 --shipped shipped", "2027-01-07-a8b5793c7af4cd07-70", out)
}

pub const pinned_options = "--limit 3000 --pack-cost 100 --pins pins.csv"
pub const boot_packs = "base: atlas=1000 boot=40 prices=50; music: theme=2000"

// The boot settings and the prices have had five edits, on the same days.
pub fn with_pinned_game(packs: Str, pins: [Text], scene: fn()) {
  busy = game_of(packs).paths().filter(path => path is "boot" | "prices")
  with_packs(packs, () => {
    write_history(busy.map(path => (path, [215, 245, 275, 305, 335])))
    write_pins(pins)
    scene()
  })
}
