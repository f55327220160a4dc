// These tests run the real main on a simulated machine.
import json
import server/scenarios { CommandResult, read_file, run_command, write_file }
import ./game { Period }
import ./samples

const inputs_given =
  "--packs packs --levels levels.csv --history history.csv --seasons seasons.json"

const levels_csv = """
  level,asset
  town,art/tree
  town,rules
  town,theme
  town,font
  rink,art/snow
  rink,font
  """

const history_csv = """
  date,asset
  2026-03-01,rules
  2026-06-01,rules
  2026-09-01,rules
  """

const seasons_json =
  `[{"name": "winter", "dates": [{"from": "2026-12-01", "to": "2027-01-31"}], "levels": ["rink"]}]`

// A game with one repair, since the town needs the font, and one busy file.
fn with_game(scene: fn()) {
  files: List<(Text, Text)> = [
    ("levels.csv", levels_csv),
    ("history.csv", history_csv),
    ("seasons.json", seasons_json),
    ("packs/.gitignore", "*.bak"),
    ("packs/base/art/tree", "t".repeat(900)),
    ("packs/base/rules", "r".repeat(20)),
    ("packs/music/theme", "m".repeat(500)),
    ("packs/winter/art/snow", "s".repeat(300)),
    ("packs/winter/font", "f".repeat(5)),
  ]

  scenarios.run(
    main,
    autostart: false,
    files: files.map(((name, text)) => (name[..], text.bytes)),
    scene,
  )
}

fn run_preview_command(extra: Str = "--limit 1kB") -> CommandResult {
  run_command("preview {inputs_given} --today 2027-01-07 {extra}")
}

fn refused(message: Str) -> CommandResult {
  CommandResult { exit_code: 1, stderr: "repack: {message}\n" }
}

const expected_preview = """
  Repairs that the rules require
    pack winter is seasonal, but has assets that are needed at other times

  Moves
    Asset  From    To           Bytes  Outlook
    rules  base    permanent.1     20  3 edits
    font   winter  base             5  stable

  Packs
    Pack         Season  Status     Files  Bytes  Later bytes
    base         -       changed        2    905            0
    music        -       unchanged      1    500            0
    permanent.1  -       new            1     20           60
    winter       winter  changed        1    300            0

  Notes
    Days with edits that the estimate replays: 3

  Downloads
    Download now, for all new or changed packs         1,225 bytes  1.2 kB
    Estimate for the next 365 days, without the moves  2,760 bytes  2.8 kB
    Estimate with the moves                               60 bytes
    Estimated later saving                             2,700 bytes  2.7 kB
    Estimated net saving                               1,475 bytes  1.5 kB

  Approval code: 2027-01-07-c51db24cf392c652

  """

test "the preview shows the repairs, the moves, the packs and the downloads" with scenarios {
  with_game(() => {
    expect run_preview_command() == CommandResult { stdout: expected_preview }
  })
}

test "the budget, the pack cost and the span each hold back optional moves" with scenarios {
  with_game(() => {
    shown =
      run_preview_command("--limit 1kB " + each("--budget 1224", "--pack-cost 2kB", "--days 200"))
    expect shown.stdout.contains("font ") and not shown.stdout.contains("  rules ")
  })
}

test "a kB is 1,000 bytes, and a KiB is 1,024" with scenarios {
  with_game(() => {
    write_file("packs/music/theme", "m".repeat(1024))
    expect run_preview_command("--limit 1kB")
      == refused("music/theme is 1,024 bytes, so no pack of 1,000 can hold it")
    expect run_preview_command("--limit 1KiB").exit_code == 0
  })
}

test "without --today, the plan starts from the clock's date" with scenarios {
  with_game(() => {
    expect run_command("preview {inputs_given} --limit 1kB")
      == run_command("preview {inputs_given} --limit 1kB --today 2027-03-01")
  })
}

test "a mistake in an input names its file" with scenarios {
  with_game(() => {
    write_file("history.csv", "date,asset\nyesterday,rules\n")
    expect run_preview_command()
      == refused("history.csv: date: must be a date, such as 2026-01-02, on line 2")
    scenarios.remove_file("levels.csv")
    expect run_preview_command() == refused("levels.csv: no such file or folder")
  })
}

test "a loose file among the packs is refused" with scenarios {
  with_game(() => {
    write_file("packs/stray", "x")
    expect run_preview_command() == refused("packs/stray isn't a pack folder")
  })
}

test "a wrong command line exits with 2" with scenarios {
  with_game(() => {
    wrong =
      each("", "--limit big", "--limit=-1", "--limit 1kB --days 0", "--limit 99999999999999999999")
    expect run_preview_command(wrong).exit_code == 2
  })
}

// Returns the approval code that a preview printed.
fn code_of(shown: CommandResult) -> Text {
  shown.stdout.words().last() else panic("the preview failed")
}

fn stage_command(options: Str, code: Str, out: Str = "out") -> Text {
  "stage {inputs_given} {options} --approve {code} --out {out}"
}

// Returns the command that stages what the preview shows now.
fn approved_command(out: Str = "out") -> Text {
  stage_command("--limit 1kB", code_of(run_preview_command()), out)
}

test "staging copies the approved arrangement, even days later, and leaves the packs alone"
    with scenarios {
  with_game(() => {
    command = approved_command()
    scenarios.move_clock(200 * 24h)
    expect run_command(command)
      == CommandResult { stdout: "Staged 4 packs in out. Players will download 1,225 bytes.\n" }
    expect read_file("out/packs/base/art/tree") == "t".repeat(900)
    expect read_file("out/packs/base/font") == "fffff"
      and read_file("out/packs/winter/font") is none
    expect read_file("out/packs/permanent.1/rules") == "r".repeat(20)
    expect read_file("out/packs/base/rules") is none
    expect read_file("packs/base/rules") == "r".repeat(20)
    expect read_file("out/manifest.json")?.words().list().join("")
      == [
        `{"download_bytes":1225,"packs":[{"name":"base","season":null,"status":"changed","bytes":905},`,
        `{"name":"music","season":null,"status":"unchanged","bytes":500},`,
        `{"name":"permanent.1","season":null,"status":"new","bytes":20},`,
        `{"name":"winter","season":"winter","status":"changed","bytes":300}]}`,
      ].join("")

    expect run_command(staged_reader).stdout.starts_with("Moves\n  none\n")
  })
}

test "files with one path that no level lists each keep their own contents" with scenarios {
  with_game(() => {
    for pack in ["base", "music"] { write_file("packs/{pack}/readme", pack) }
    expect run_command(approved_command()).exit_code == 0
    for pack in ["base", "music"] { expect read_file("out/packs/{pack}/readme") == pack }
  })
}

test "hidden files in a pack, empty files and empty packs are all staged" with scenarios {
  with_game(() => {
    for path in [".mix", ".cache/index"] { write_file("packs/music/{path}", "x") }
    write_file("packs/music/silence", "")
    write_file("packs/empty/gone", "")
    scenarios.remove_file("packs/empty/gone")
    expect run_command(approved_command()).exit_code == 0
    for path in [".mix", ".cache/index"] { expect read_file("out/packs/music/{path}") == "x" }
    expect read_file("out/packs/music/silence") == ""
    expect is_folder("out/packs/empty")
  })
}

test "a code isn't accepted once the plan would differ" with scenarios {
  with_game(() => {
    var command = approved_command()
    match each(0..6) {
      0 => write_file("packs/music/theme", "M".repeat(500))
      1 => write_file("packs/music/extra", "")
      2 => write_file("levels.csv", levels_csv + "\ntown,art/snow")
      3 => write_file("history.csv", "date,asset\n")
      4 => write_file("seasons.json", "[]")
      else => command = command.replace("1kB", "900")
    }

    expect_stale(command)
  })
}

test "every digit of a code counts, and one that's cut short is a wrong command line"
    with scenarios {
  with_game(() => {
    command = approved_command()
    end = command.size - " --out out".size
    for at in (end - 16)..end {
      mistyped = command[..at] + (if command[at] == '0' { "1" } else { "0" }) + command[at + 1..]
      expect_stale(mistyped)
    }

    expect run_command(command[..end - 1] + command[end..]).exit_code == 2
  })
}

test "a code isn't accepted once a pack's season differs, though the moves are the same"
    with scenarios {
  with_game(() => {
    write_file("packs/extras/readme", "x")
    command = approved_command()
    write_winter([samples.this_winter()], packs: ["extras"])
    expect_stale(command)
  })
}

test "staging never writes into the packs or over a folder" with scenarios {
  with_game(() => {
    expect run_command(approved_command("packs/new"))
      == refused("packs/new is inside the current packs")
    write_file("out/keep", "mine")
    expect run_command(approved_command()) == refused("out already exists")
    expect read_file("out/keep") == "mine"
  })
}

test "two busy assets whose paths differ only in case are refused" with scenarios {
  with_game(() => {
    write_file("packs/music/Rules", "R".repeat(20))
    write_file("levels.csv", levels_csv + "\ntown,Rules")
    write_file("history.csv", history_csv + [3, 6, 9].map(n => "\n2026-0{n}-01,Rules").join(""))
    expect run_preview_command() == refused(
      "Rules in pack music would clash with rules in pack base on a disk that ignores case: rename one"
    )
  })
}

test "staging refuses a file whose path, ignoring case, is the folder of an asset" with scenarios {
  with_game(() => {
    command = approved_command()
    write_file("packs/music/ART", "x")
    expect run_command(command) == refused(
      "ART in pack music would clash with art/tree in pack base on a disk that ignores case: rename one"
    )
    expect not has_staged()
  })
}

test "folders, and files that no level lists, may differ only in case" with scenarios {
  with_game(() => {
    pack = each("base", "music")
    paths: List<Text> = ["base/README.txt", "{pack}/readme.txt", "{pack}/Art/oak"]
    for path in paths { write_file("packs/{path}", path) }
    write_file("levels.csv", levels_csv + "\ntown,Art/oak")
    expect run_command(approved_command()).exit_code == 0
    for path in paths { expect read_file("out/packs/{path}") == path }
  })
}

const staged_reader = "preview --packs out/packs --levels levels.csv --history history.csv --seasons seasons.json --limit 1kB --today 2027-01-07"

test "whatever fails, the staged folder is whole or missing" with scenarios {
  set_time_limit(120s)
  with_game(() => scenarios.check_all_or_nothing(approved_command(), reads: [staged_reader]))
}

test "of two stagings at once, one makes the folder" with scenarios {
  with_game(() => {
    command = approved_command()
    scenarios.check_concurrent(command, command, reads: [staged_reader], busy: [])
  })
}

type Seasons = neither | winter | spring | both
type LevelNumber = Int where 0 <= it < 4
type FileSize = Int where 0 <= it <= 40
type Month = Int where 2 <= it <= 6

// Winter lists frost among its packs.
table Place | folder: Str {
  base      | "base"
  taken     | "permanent.1"
  winter    | "Winter"
  frost     | "frost"
  spring    | "spring.1"
}

data SampleAsset {
  size: FileSize,
  levels: [LevelNumber?; 2],
  place: Place,
  duplicate: Place?,
  edits: List<Month>,
}

type SampleAssets = List<SampleAsset> where it.size <= 12

// Every file below a folder of packs, by its pack and its path.
type Tree = Map<(Text, Text), List<u8>>

data StagedManifest is json.Json { download_bytes: Int, packs: List<StagedPack> }
data StagedPack is json.Json { name: Text, season: Text?, status: Text, bytes: Int }

fn write_game(assets: [SampleAsset], seasons: [Seasons]) {
  var levels = "level,asset\n", history = "date,asset\n", used = Set<Int>()
  for pack in ["base", "frost"] { write_file("packs/{pack}/readme", "") }
  for at, asset in assets {
    for place in [asset.place, asset.duplicate else asset.place] {
      write_file("packs/{place.folder}/art/{at}", List.filled(asset.size, u8(at)))
    }

    for level in asset.levels.filter_map(level => level) {
      levels.add("level{level},art/{at}\n")
      used.add(level)
    }

    for month in asset.edits { history.add("2026-0{month}-01,art/{at}\n") }
  }

  entries = [Seasons.winter, :spring].map(season => {
    listed = used.keys().filter(level => seasons[level] == season or seasons[level] == :both)
    inputs.SeasonEntry {
      name: season.name,
      dates: [samples.period("2027-01-01", "2027-04-30")],
      levels: listed.map(level => "level{level}"),
      packs: if season == :winter { ["frost"] } else { [] },
    }
  })

  write_file("levels.csv", levels)
  write_file("history.csv", history)
  write_file("seasons.json", json.encode(entries))
}

type Change = same | added | edited | renamed | moved(Place)

// Writes the packs as they were before these changes to their files.
fn write_shipped(current: Tree, changes: [Change; 12]) {
  write_file("shipped/.keep", "")
  for at, (pack, path) in current.keys() {
    contents = current[(pack, path)]
    match if path == "readme" { Change.same } else { changes[at % 12] } {
      :same => write_file("shipped/{pack}/{path}", contents)
      :added => {}
      :edited => write_file("shipped/{pack}/{path}", "an older version")
      :renamed => write_file("shipped/{pack}/{path}.old", contents)
      :moved(from) => write_file("shipped/{from.folder}/{path}", contents)
    }
  }
}

fn read_tree(folder: Str) -> Tree {
  var tree = Tree()
  for name, contents in scenarios.main_host().edit_disk(fake => copy fake.files) {
    if name.strip_prefix("{folder}/")?.cut('/') is some((pack, some(path))) {
      tree[(pack, path)] = contents
    }
  }

  tree
}

// Returns the words of each row of one of the preview's tables, without its headings.
fn table_rows(shown: Str, title: Str) -> List<List<Text>> {
  section = shown.split_text("\n\n").first_where(part => part.starts_with("{title}\n"))
    else panic("the preview lacks a table")
  section.lines()[2..].map(line => line.words().map(word => "{word}"))
}

// Works out a pack's entry from the two folders alone.
fn compare_pack(name: Str, before: Tree, after: Tree) -> StagedPack {
  had = before.filter((file, _) => file.0 == name)
  has = after.filter((file, _) => file.0 == name)
  status = match (had.size, has.size) {
    (_, 0) => "removed"
    (0, _) => "new"
    else => if had == has { "unchanged" } else { "changed" }
  }

  season: Text? = match name.cut('.').0 {
    "Winter" | "winter" | "frost" => "winter"
    "spring" => "spring"
    else => none
  }

  StagedPack { name, season, status, bytes: has.values().sum(contents => contents.size) }
}

// Returns the positions of the chosen assets, apart from those that a repair may have to move.
fn possible_pins(assets: [SampleAsset], seasons: [Seasons], chosen: [Bool]) -> List<Size> {
  List.filled_by(assets.size, at => Size(at)).filter(at => {
    asset = assets[at]
    chosen[at] and asset.levels.filter_map(level => level).all(level => {
      (asset.duplicate else asset.place) == asset.place and match asset.place {
        :base | :taken => true
        :winter | :frost => seasons[level] == :winter
        :spring => seasons[level] == :spring
      }
    })
  })
}

// This looks only at what a studio sees, so it covers the reading, printing and copying that the
// proofs stop short of.
test "for any game, the preview, the manifest and the staged files agree and keep the rules" (
  assets: SampleAssets,
  seasons: [Seasons; 4],
  slack: FileSize,
  changes: [Change; 12]?,
  pins: [Bool; 12]?,
) with scenarios {
  set_time_limit(120s)
  unlisted = assets.filter(asset => asset.levels.all(level => level is none))
  pinned = if pins is some(chosen) { possible_pins(assets, seasons, chosen) } else { [] }
  limit = max(40, unlisted.sum(asset => asset.size) + pinned.sum(at => assets[at].size)) + slack
  scenarios.run(main, autostart: false, () => {
    write_game(assets, seasons)
    before = read_tree("packs")
    var options = "--limit {limit}", installed_folder = "packs"
    if changes is some(since_shipping) {
      write_shipped(before, since_shipping)
      options += " --shipped shipped"
      installed_folder = "shipped"
    }

    if pins is not none {
      write_pins(pinned.map(at => "art/{at}"))
      options += " --pins pins.csv"
    }

    installed = read_tree(installed_folder)
    shown = run_preview_command(options)
    expect shown.exit_code == 0
    staged = run_command(stage_command(options, code_of(shown)))
    expect staged.exit_code == 0 and read_tree("packs") == before
    expect read_tree(installed_folder) == installed

    var after = copy before
    for row in table_rows(shown.stdout, "Moves") {
      (path, from, to) = (row[0], row[1], row[2])
      expect pinned.all(at => path != "art/{at}")
      expect row[3] == "{before[(from, path)].size}"
      after.swap_remove((from, path))
      after[(to, path)] = before[(from, path)]
    }

    expect read_tree("out/packs") == after

    names = Set.of((installed.keys() + before.keys() + after.keys()).map(file => file.0))
      .into_list()
      .sorted()
    packs = names.map(name => compare_pack(name, installed, after))
    download = packs.filter(pack => pack.status != "unchanged").sum(pack => pack.bytes)
    expect packs.all(pack => pack.bytes <= limit)
    expect json.try_decode<StagedManifest>(read_file("out/manifest.json") else "")
      == StagedManifest { download_bytes: download, packs }
    expect table_rows(shown.stdout, "Packs").map(row => "{row[0]} {row[1]} {row[2]} {row[4]}")
      == packs.map(pack => "{pack.name} {pack.season else "-"} {pack.status} {pack.bytes}")
    expect shown.stdout.words().list().join(" ").contains("changed packs {download} bytes")
    expect staged.stdout.ends_with("download {download} bytes.\n")

    for at, asset in assets {
      homes = packs.filter(pack => after.has((pack.name, "art/{at}")))
      levels = asset.levels.filter_map(level => level)
      if levels.is_empty() {
        expect homes == packs.filter(pack => before.has((pack.name, "art/{at}")))
      } else {
        expect homes.size == 1
        expect homes[0].season is none
          or levels.all(level => homes[0].season == seasons[level].name)
      }
    }
  })
}

// Writes packs as samples.packs_of reads them. A file repeats the first letter of its name, and a
// capital there makes another version of the same file.
fn write_packs(folder: Str, packs: Str) {
  for name, files in samples.packs_of(packs) {
    for path, contents in files {
      write_file("{folder}/{name}/{path.lower_ascii()}", List.filled(contents.size, path[0]))
    }
  }
}

// Writes rows that are given as "town,atlas rink,sled".
fn write_levels(rows: Str) {
  write_file("levels.csv", "level,asset\n" + rows.replace(" ", "\n"))
}

// Writes each asset's edits, with days as samples.add_edits takes them.
fn write_history(edits: [(Text, List<Int>)]) {
  rows = edits.flat_map(((path, days)) => {
    days.map(day => "{samples.days_from_today(day - 365)},{path}\n")
  })

  write_file("history.csv", "date,asset\n" + rows.join(""))
}

// Makes winter the only season, with the rink as its level.
fn write_winter(dates: [Period], packs: [Text] = []) {
  winter = inputs.SeasonEntry { name: "winter", dates, levels: ["rink"], packs }
  write_file("seasons.json", json.encode([winter]))
}

// Sets up a game with these current packs. The rink, which opens each winter, needs the sled and
// the snow. The town needs the rest, apart from the credits. The prices have had one edit.
fn with_packs(packs: Str, scene: fn()) {
  paths = samples.game_of(packs).paths().filter(path => path != "credits")
  needs = paths.map(path => if path is "sled" | "snow" { "rink,{path}" } else { "town,{path}" })
  scenarios.run(main, autostart: false, () => {
    write_packs("packs", packs)
    write_levels(needs.join(" "))
    write_history(if paths.has("prices") { [("prices", [305])] } else { [] })
    if paths.has("sled") {
      write_winter([samples.this_winter(), samples.next_winter()])
    } else {
      write_file("seasons.json", "[]")
    }

    scene()
  })
}

// The same, with the packs that players have in the folder "shipped".
fn with_release(shipped: Str, current: Str, scene: fn()) {
  with_packs(current, () => {
    write_packs("shipped", shipped)
    scene()
  })
}

test "a release's edited, added and deleted files count toward its download" with scenarios {
  shipped =
    "audio: Theme=2000; base: atlas=1000 prices=50; demo: intro=300; world: ruin=900 terrain=2500"
  current = "audio: theme=2000; base: atlas=1000 prices=50; caves: cave=800; world: terrain=2500"
  with_release(shipped, current, () => {
    stdout = """
      Changes since shipping
        Pack   Edited  Added  Deleted
        audio       1      0        0
        caves       0      1        0
        demo        0      0        1
        world       0      0        1

      Moves
        none

      Packs
        Pack   Season  Status     Files  Bytes  Later bytes
        audio  -       changed        1  2,000            0
        base   -       unchanged      2  1,050        1,050
        caves  -       new            1    800            0
        demo   -       removed        0      0            0
        world  -       changed        1  2,500            0

      Notes
        Days with edits that the estimate replays: 1

      Downloads
        Download now, for all new or changed packs         5,300 bytes  5.3 kB
        Download now, if nothing is moved                  5,300 bytes  5.3 kB
        Estimate for the next 365 days, without the moves  1,050 bytes  1.1 kB
        Estimate with the moves                            1,050 bytes  1.1 kB
        Estimated later saving                                 0 bytes
        Estimated net saving                                   0 bytes

      Approval code: 2027-01-07-ceff5f0b22842967-5300

      """
    expect run_preview_command("--limit 3000 --pack-cost 100 --shipped shipped")
      == CommandResult { stdout }
  })
}

test "a release rebuilds a pack that's changing anyway" with scenarios {
  shipped = "base: atlas=1000 Prices=45; music: theme=2000"
  current = "base: atlas=1000 prices=50; music: theme=2000"
  with_release(shipped, current, () => {
    stdout = """
      Changes since shipping
        Pack  Edited  Added  Deleted
        base       1      0        0

      Moves
        Asset   From  To           Bytes  Outlook
        prices  base  permanent.1     50  1 edit

      Packs
        Pack         Season  Status     Files  Bytes  Later bytes
        base         -       changed        1  1,000            0
        music        -       unchanged      1  2,000            0
        permanent.1  -       new            1     50           50

      Notes
        Days with edits that the estimate replays: 1

      Downloads
        Download now, for all new or changed packs         1,050 bytes  1.1 kB
        Download now, if nothing is moved                  1,050 bytes  1.1 kB
        Estimate for the next 365 days, without the moves  1,050 bytes  1.1 kB
        Estimate with the moves                               50 bytes
        Estimated later saving                             1,000 bytes  1.0 kB
        Estimated net saving                               1,000 bytes  1.0 kB

      Approval code: 2027-01-07-108203bad4a021bd-1050

      """
    expect run_preview_command("--limit 3000 --pack-cost 100 --shipped shipped")
      == CommandResult { stdout }
  })
}

test "a release spares a pack, whose asset joins one that's downloaded anyway" with scenarios {
  shipped = "audio: theme=1000; world: terrain=3000"
  current = "audio: credits=20 theme=1000; world: hat=40 terrain=3000"
  with_release(shipped, current, () => {
    stdout = """
      Changes since shipping
        Pack   Edited  Added  Deleted
        audio       0      1        0
        world       0      1        0

      Moves
        Asset  From   To     Bytes  Outlook
        hat    world  audio     40  stable

      Packs
        Pack   Season  Status     Files  Bytes  Later bytes
        audio  -       changed        3  1,060            0
        world  -       unchanged      1  3,000            0

      Notes
        Days with edits that the estimate replays: 0
        Files that no level lists, left in their packs: 1, such as credits

      Downloads
        Download now, for all new or changed packs         1,060 bytes  1.1 kB
        Download now, if nothing is moved                  4,060 bytes  4.1 kB
        Estimate for the next 365 days, without the moves      0 bytes
        Estimate with the moves                                0 bytes
        Estimated later saving                                 0 bytes
        Estimated net saving                               3,000 bytes  3.0 kB

      Approval code: 2027-01-07-73fb815a1bb3fc3c-1060

      """
    expect run_preview_command("--limit 4000 --pack-cost 5000 --shipped shipped")
      == CommandResult { stdout }
  })
}

test "a release spares a pack as its cheapest repair" with scenarios {
  shipped = "permanent.1: intro=100; winter: sled=500; world: cliff=1500 terrain=1500"
  current = "winter: sled=500; world: bridge=400 cliff=1500 snow=300 terrain=1500"
  with_release(shipped, current, () => {
    stdout = """
      Changes since shipping
        Pack         Edited  Added  Deleted
        permanent.1       0      0        1
        world             0      2        0

      Repairs that the rules require
        pack world is over the size limit

      Moves
        Asset   From   To           Bytes  Outlook
        bridge  world  permanent.2    400  stable
        snow    world  winter.1       300  stable, expires after 2028-01-31

      Packs
        Pack         Season  Status     Files  Bytes  Later bytes
        permanent.1  -       removed        0      0            0
        permanent.2  -       new            1    400            0
        winter       winter  unchanged      1    500            0
        winter.1     winter  new            1    300            0
        world        -       unchanged      2  3,000            0

      Notes
        Days with edits that the estimate replays: 0

      Downloads
        Download now, for all new or changed packs           700 bytes
        Download now, if nothing is moved                  3,700 bytes  3.7 kB
        Estimate for the next 365 days, without the moves      0 bytes
        Estimate with the moves                                0 bytes
        Estimated later saving                                 0 bytes
        Estimated net saving                               3,000 bytes  3.0 kB

      Approval code: 2027-01-07-ebbc59e4d4aeff70-700

      """
    expect run_preview_command("--limit 3000 --pack-cost 100 --shipped shipped")
      == CommandResult { stdout }
  })
}

test "a release spares a pack to meet the budget" with scenarios {
  shipped = "world: terrain=3000"
  current = "world: hat=40 terrain=3000"
  with_release(shipped, current, () => {
    stdout = """
      Changes since shipping
        Pack   Edited  Added  Deleted
        world       0      1        0

      Repairs that the rules require
        the download is over the budget

      Moves
        Asset  From   To           Bytes  Outlook
        hat    world  permanent.1     40  stable

      Packs
        Pack         Season  Status     Files  Bytes  Later bytes
        permanent.1  -       new            1     40            0
        world        -       unchanged      1  3,000            0

      Notes
        Days with edits that the estimate replays: 0

      Downloads
        Download now, for all new or changed packs            40 bytes
        Download now, if nothing is moved                  3,040 bytes  3.0 kB
        Estimate for the next 365 days, without the moves      0 bytes
        Estimate with the moves                                0 bytes
        Estimated later saving                                 0 bytes
        Estimated net saving                               3,000 bytes  3.0 kB

      Approval code: 2027-01-07-a510e05819092f07-40

      """
    expect run_preview_command("--limit 4000 --budget 40 --pack-cost 5000 --shipped shipped")
      == CommandResult { stdout }
  })
}

test "a release that can't be brought within the budget is refused" with scenarios {
  with_release("base: atlas=1000 Prices=50", "base: atlas=1000 prices=50", () => {
    expect run_preview_command("--limit 3000 --budget 1049 --shipped shipped")
      == refused("the cheapest repairs that were found take 1,050 bytes, which is over the budget")
  })
}

// A release that adds an asset to each of two packs, both of which are spared.
fn with_hat_and_lamp(scene: fn()) {
  with_release(
    "caves: cave=2000; winter: sled=500; world: terrain=3000",
    "caves: cave=2000 lamp=30; winter: sled=500; world: hat=40 terrain=3000",
    scene,
  )
}

fn hat_and_lamp_command(out: Str = "out") -> Text {
  stage_command("--limit 4000 --shipped shipped", "2027-01-07-a8b5793c7af4cd07-70", out)
}

test "a release is staged with two spared packs' assets in one new pack" with scenarios {
  with_hat_and_lamp(() => {
    if each(false, true) {
      write_file("shipped/demo/intro", "This doesn't change the download.")
    }

    expect run_command(hat_and_lamp_command())
      == CommandResult { stdout: "Staged 4 packs in out. Players will download 70 bytes.\n" }
    expect read_file("out/packs/permanent.1/hat") == "h".repeat(40)
    expect read_file("out/packs/permanent.1/lamp") == "l".repeat(30)
  })
}

test "a code is refused if the download differs, or if only one run had --shipped" with scenarios {
  with_hat_and_lamp(() => {
    var command = hat_and_lamp_command()
    match each(0..4) {
      0 => write_file("shipped/winter/sled", "S".repeat(500))
      1 => command = command.replace("-70 ", "-71 ")
      2 => command = command.replace("-70 ", " ")
      else => {
        // The moves and the download are the same with and without the option.
        code = code_of(run_preview_command("--limit 4000 --shipped packs"))
        expect code.ends_with("-0")
        command = stage_command("--limit 4000", code)
      }
    }

    expect_stale(command)
  })
}

test "a code whose download isn't a plain number is a wrong command line" with scenarios {
  with_hat_and_lamp(() => {
    command = hat_and_lamp_command().replace("-70 ", each("- ", "-7,0 ", "--70 ", "-+70 "))
    expect run_command(command).exit_code == 2
  })
}

test "staging never writes into the shipped folder" with scenarios {
  with_hat_and_lamp(() => {
    before = read_tree("shipped")
    out = each("shipped", "shipped/new", "packs/../shipped/world/new")
    expect run_command(hat_and_lamp_command(out)) == refused("{out} is inside the shipped packs")
    expect read_tree("shipped") == before
  })
}

test "the shipped folder is read as the current one is, and may be empty" with scenarios {
  with_game(() => {
    extra = "--limit 1kB --shipped shipped"
    expect run_preview_command(extra) == refused("shipped: no such file or folder")
    write_file("shipped/stray", "x")
    expect run_preview_command(extra) == refused("shipped/stray isn't a pack folder")
    scenarios.remove_file("shipped/stray")
    expect run_preview_command(extra).stdout.ends_with("-1725\n")
  })
}

const pinned_options = "--limit 3000 --pack-cost 100 --pins pins.csv"
const boot_packs = "base: atlas=1000 boot=40 prices=50; music: theme=2000"

fn write_pins(paths: [Text]) {
  write_file("pins.csv", "asset\n" + paths.map(path => "{path}\n").join(""))
}

// The boot settings and the prices have had five edits, on the same days.
fn with_pinned_game(packs: Str, pins: [Text], scene: fn()) {
  busy = samples.game_of(packs).paths().filter(path => path is "boot" | "prices")
  with_packs(packs, () => {
    write_history(busy.map(path => (path, [215, 245, 275, 305, 335])))
    write_pins(pins)
    scene()
  })
}

test "a pack's name stays with its pinned asset, though the larger part moves" with scenarios {
  with_pinned_game(boot_packs, ["boot"], () => {
    stdout = """
      Moves
        Asset  From  To           Bytes  Outlook
        atlas  base  permanent.1  1,000  stable

      Packs
        Pack         Season  Status     Files  Bytes  Later bytes
        base         -       changed        2     90          450
        music        -       unchanged      1  2,000            0
        permanent.1  -       new            1  1,000            0

      Notes
        Days with edits that the estimate replays: 5
        Pinned files, left in their packs: 1, such as boot

      Downloads
        Download now, for all new or changed packs         1,090 bytes  1.1 kB
        Estimate for the next 365 days, without the moves  5,450 bytes  5.5 kB
        Estimate with the moves                              450 bytes
        Estimated later saving                             5,000 bytes  5.0 kB
        Estimated net saving                               3,910 bytes  3.9 kB

      Approval code: 2027-01-07-ab64c4d53354b70e

      """
    expect run_preview_command(pinned_options) == CommandResult { stdout }
  })
}

test "a repeated pin counts once, and a file that no level lists may be pinned" with scenarios {
  packs = "base: atlas=1000 boot=40; music: credits=20 theme=2000"
  with_pinned_game(packs, ["boot", "credits", "atlas", "boot"], () => {
    stdout = """
      Moves
        none

      Packs
        Pack   Season  Status     Files  Bytes  Later bytes
        base   -       unchanged      2  1,040        5,200
        music  -       unchanged      2  2,020            0

      Notes
        Days with edits that the estimate replays: 5
        Files that no level lists, left in their packs: 1, such as credits
        Pinned files, left in their packs: 3, such as boot

      Downloads
        Download now, for all new or changed packs             0 bytes
        Estimate for the next 365 days, without the moves  5,200 bytes  5.2 kB
        Estimate with the moves                            5,200 bytes  5.2 kB
        Estimated later saving                                 0 bytes
        Estimated net saving                                   0 bytes

      Approval code: 2027-01-07-a0ebf490003e4eea

      """
    expect run_preview_command(pinned_options) == CommandResult { stdout }
  })
}

test "a pinned seasonal asset stays, and leaves its season's total small" with scenarios {
  with_pinned_game("base: atlas=1000 prices=50 sled=120 snow=60", ["sled"], () => {
    stdout = """
      Moves
        Asset   From  To           Bytes  Outlook
        prices  base  permanent.1     50  5 edits

      Packs
        Pack         Season  Status   Files  Bytes  Later bytes
        base         -       changed      3  1,180            0
        permanent.1  -       new          1     50          250

      Notes
        Days with edits that the estimate replays: 5
        Pinned files, left in their packs: 1, such as sled

      Downloads
        Download now, for all new or changed packs         1,230 bytes  1.2 kB
        Estimate for the next 365 days, without the moves  6,150 bytes  6.2 kB
        Estimate with the moves                              250 bytes
        Estimated later saving                             5,900 bytes  5.9 kB
        Estimated net saving                               4,670 bytes  4.7 kB

      Approval code: 2027-01-07-a4bd5db12976f0d5

      """
    expect run_preview_command(pinned_options) == CommandResult { stdout }
  })
}

test "a pack whose added asset is pinned takes in a spared pack's" with scenarios {
  shipped = "caves: cave=2000; world: terrain=3000"
  with_release(shipped, "caves: cave=2000 lamp=30; world: hat=40 terrain=3000", () => {
    write_pins(["hat", "cave"])
    stdout = """
      Changes since shipping
        Pack   Edited  Added  Deleted
        caves       0      1        0
        world       0      1        0

      Moves
        Asset  From   To     Bytes  Outlook
        lamp   caves  world     30  stable

      Packs
        Pack   Season  Status     Files  Bytes  Later bytes
        caves  -       unchanged      1  2,000            0
        world  -       changed        3  3,070            0

      Notes
        Days with edits that the estimate replays: 0
        Pinned files, left in their packs: 2, such as hat

      Downloads
        Download now, for all new or changed packs         3,070 bytes  3.1 kB
        Download now, if nothing is moved                  5,070 bytes  5.1 kB
        Estimate for the next 365 days, without the moves      0 bytes
        Estimate with the moves                                0 bytes
        Estimated later saving                                 0 bytes
        Estimated net saving                               2,000 bytes  2.0 kB

      Approval code: 2027-01-07-83c0d2fadac7853b-3070

      """
    expect run_preview_command("--limit 4000 --pack-cost 100 --shipped shipped --pins pins.csv")
      == CommandResult { stdout }
  })
}

test "a pins file with no rows changes nothing" with scenarios {
  with_pinned_game(boot_packs, [], () => {
    stdout = """
      Moves
        Asset   From  To           Bytes  Outlook
        boot    base  permanent.1     40  5 edits
        prices  base  permanent.1     50  5 edits

      Packs
        Pack         Season  Status     Files  Bytes  Later bytes
        base         -       changed        1  1,000            0
        music        -       unchanged      1  2,000            0
        permanent.1  -       new            2     90          450

      Notes
        Days with edits that the estimate replays: 5

      Downloads
        Download now, for all new or changed packs         1,090 bytes  1.1 kB
        Estimate for the next 365 days, without the moves  5,450 bytes  5.5 kB
        Estimate with the moves                              450 bytes
        Estimated later saving                             5,000 bytes  5.0 kB
        Estimated net saving                               3,910 bytes  3.9 kB

      Approval code: 2027-01-07-7ec8f6da9f4e733c

      """
    expect run_preview_command(pinned_options) == CommandResult { stdout }
    expect run_preview_command("--limit 3000 --pack-cost 100") == CommandResult { stdout }
  })
}

test "a pin has to be the exact path of a file in the current packs" with scenarios {
  path = each("Atlas", "atlas ", "base/atlas", "art", "intro")
  packs = "{boot_packs} art/tree=1"
  with_pinned_game(packs, ["boot", path], () => {
    write_packs("shipped", "{packs}; demo: intro=1")
    expect run_preview_command(pinned_options + each("", " --shipped shipped"))
      == refused("{path} is pinned, but isn't in any current pack")
  })
}

test "the pins file is read as the other lists are" with scenarios {
  with_pinned_game(boot_packs, ["boot"], () => {
    plain = run_preview_command(pinned_options)
    write_file("pins.csv", each("\u{feff}why,asset\r\nstart-up,\"boot\"\r\n", "asset\n\nboot\n\n"))
    expect run_preview_command(pinned_options) == plain

    write_file("pins.csv", "why,asset\nstart-up,\n")
    expect run_preview_command(pinned_options)
      == refused("pins.csv: asset: can't be blank, on line 2")
    write_file("pins.csv", each("", "boot\n"))
    expect run_preview_command(pinned_options).stderr.starts_with("repack: pins.csv: ")
    scenarios.remove_file("pins.csv")
    expect run_preview_command(pinned_options) == refused("pins.csv: no such file or folder")
  })
}

test "a pinned asset is staged in the pack that had it" with scenarios {
  with_pinned_game(boot_packs, ["boot"], () => {
    expect run_command(stage_command(pinned_options, "2027-01-07-ab64c4d53354b70e"))
      == CommandResult { stdout: "Staged 3 packs in out. Players will download 1,090 bytes.\n" }
    expect read_file("out/packs/base/boot") == "b".repeat(40)
    expect read_file("out/packs/permanent.1/atlas") == "a".repeat(1000)
  })
}

test "a code from a preview without pins only passes if they lead to the same moves"
    with scenarios {
  with_pinned_game(boot_packs, ["boot"], () => {
    command = stage_command(pinned_options, "2027-01-07-7ec8f6da9f4e733c")
    expect_stale(command)

    write_pins(["atlas", "theme"])
    expect run_command(command).exit_code == 0
  })
}

fn given_twice(option: Str) -> CommandResult {
  CommandResult { exit_code: 2, stderr: "repack: {option} was given more than once (see --help)\n" }
}

fn is_folder(path: Str) -> Bool {
  scenarios.main_host().edit_disk(fake => fake.is_folder(path))
}

fn has_staged() -> Bool { is_folder("out") }

test "a second levels file is refused" with scenarios {
  with_packs("base: atlas=1000; winter: font=100 sled=500", () => {
    write_file("town.csv", "level,asset\ntown,atlas\ntown,font\n")
    write_file("levels.csv", "level,asset\nrink,font\nrink,sled\n")
    expect run_command("preview --today 2027-01-07 --levels town.csv {inputs_given} --limit 3000")
      == given_twice("--levels")
  })
}

test "a second pins file is refused, and nothing is staged" with scenarios {
  with_pinned_game(boot_packs, ["atlas"], () => {
    write_file("boot.csv", "asset\nboot\n")
    stage = "stage --approve 2027-01-07-7ec8f6da9f4e733c --out out {inputs_given} {pinned_options}"
    expect run_command("--pins=boot.csv {stage}") == given_twice("--pins")
    expect not has_staged()
  })
}

// `other` is a value that gives another answer if it's the one that counts.
table Argument | option: Str   | value: Str     | other: Str | is_input: Bool {
  packs        | "--packs"     | "packs"        | "missing"  | true
  shipped      | "--shipped"   | "shipped"      | "missing"  | true
  levels       | "--levels"    | "levels.csv"   | "missing"  | true
  history      | "--history"   | "history.csv"  | "missing"  | true
  seasons      | "--seasons"   | "seasons.json" | "missing"  | true
  pins         | "--pins"      | "pins.csv"     | "missing"  | true
  limit        | "--limit"     | "4000"         | "10"       | false
  budget       | "--budget"    | "4000"         | "10"       | false
  pack_cost    | "--pack-cost" | "100"          | "9000"     | false
  days         | "--days"      | "365"          | "10"       | false
}

data Placing { is_joined: Bool, is_before_command: Bool }
data Repeat { argument: Argument, placing: Placing, has_same_value: Bool }

// A longer list would nearly always repeat an input.
type Repeats = List<Repeat> where it.size <= 2

// Gives the repeats, and then each argument with its usual value.
fn command_line(command: Str, repeats: [Repeat], placings: [Placing]) -> Text {
  var before = "", after = ""
  usual = Argument.all.map(argument => {
    Repeat { argument, placing: placings[Int(argument)], has_same_value: true }
  })

  for given in repeats + usual {
    option = given.argument.option
    value = if given.has_same_value { given.argument.value } else { given.argument.other }
    edit side = if given.placing.is_before_command and not after.contains(option) {
      before
    } else {
      after
    }

    side.add(if given.placing.is_joined { " {option}={value}" } else { " {option} {value}" })
  }

  "{before} {command} {after}"
}

test "a command line is refused just when it repeats an input, and otherwise the last value counts" (
  repeats: Repeats,
  placings: [Placing; 10],
) with scenarios {
  set_time_limit(120s)
  with_hat_and_lamp(() => {
    write_pins([])
    preview_with = "preview --today 2020-01-01 --today 2027-01-07"
    code = "2027-01-07-a8b5793c7af4cd07"
    stage_with = "stage --approve {code} --approve {code}-70 --out packs --out out"
    shown = run_command(command_line(preview_with, repeats, placings))
    staged = run_command(command_line(stage_with, repeats, placings))
    repeated = repeats.map(repeat => repeat.argument).filter(argument => argument.is_input)
    if repeated.is_empty() {
      expect shown == run_command(command_line("preview --today 2027-01-07", [], placings))
      expect shown.exit_code == 0 and staged.exit_code == 0 and has_staged()
    } else {
      expect repeated.any(argument => shown == given_twice(argument.option))
      expect staged == shown and not has_staged()
    }
  })
}

test "a pack that's renamed only in case is refused, and nothing is staged" with scenarios {
  with_release("Base: atlas=1000", "base: atlas=1000", () => {
    options = "--limit 3000 --shipped shipped"
    refusal = refused(
      "pack base would clash with the shipped pack Base on a disk that ignores case: rename base"
    )
    expect run_preview_command(options) == refusal

    code = "2027-01-07-4446ab95aebbe5aa-1000"
    expect run_command(stage_command(options, code)) == refusal
    expect not has_staged()
  })
}

test "two current packs whose names differ only in case are refused" with scenarios {
  with_packs("Music: theme=200; music: jingle=100", () => {
    expect run_preview_command("--limit 3000")
      == refused("pack music would clash with pack Music on a disk that ignores case: rename one")
  })
}

test "two packs whose names differ only in case are accepted if both go" with scenarios {
  with_release("base: atlas=1000; Demo: intro=300; demo: outro=200", "base: atlas=1000", () => {
    stdout = """
      Changes since shipping
        Pack  Edited  Added  Deleted
        Demo       0      0        1
        demo       0      0        1

      Moves
        none

      Packs
        Pack  Season  Status     Files  Bytes  Later bytes
        Demo  -       removed        0      0            0
        base  -       unchanged      1  1,000            0
        demo  -       removed        0      0            0

      Notes
        Days with edits that the estimate replays: 0

      Downloads
        Download now, for all new or changed packs         0 bytes
        Download now, if nothing is moved                  0 bytes
        Estimate for the next 365 days, without the moves  0 bytes
        Estimate with the moves                            0 bytes
        Estimated later saving                             0 bytes
        Estimated net saving                               0 bytes

      Approval code: 2027-01-07-4446ab95aebbe5aa-0

      """
    expect run_preview_command("--limit 10 --limit 3000 --shipped shipped")
      == CommandResult { stdout }
  })
}

test "the notes count the hidden folders beside the current packs" with scenarios {
  packs = "base: atlas=1000 credits=20"
  with_release("{packs}; .attic: config=1", packs, () => {
    for path in [".git/config", ".boot/config", ".DS_Store"] { write_file("packs/{path}", "c") }
    stdout = """
      Changes since shipping
        none

      Moves
        none

      Packs
        Pack  Season  Status     Files  Bytes  Later bytes
        base  -       unchanged      2  1,020            0

      Notes
        Days with edits that the estimate replays: 0
        Hidden folders beside the packs, not staged: 2, such as .boot
        Files that no level lists, left in their packs: 1, such as credits

      Downloads
        Download now, for all new or changed packs         0 bytes
        Download now, if nothing is moved                  0 bytes
        Estimate for the next 365 days, without the moves  0 bytes
        Estimate with the moves                            0 bytes
        Estimated later saving                             0 bytes
        Estimated net saving                               0 bytes

      Approval code: 2027-01-07-f329616eb7d00398-0

      """
    expect run_preview_command("--limit 3000 --shipped shipped") == CommandResult { stdout }
  })
}

table EntryName | text: Str {
  git           | ".git"
  boot          | ".boot"
  upper         | ".Trash"
  dots          | "..old"
  plain         | "extras"
  dotted        | "extras.old"
}

type EntryKind = folder | empty_folder | unreadable_folder | file
data TopEntry { name: EntryName, kind: EntryKind, is_shipped: Bool }

// One that isn't hidden would be refused if it were a file or unreadable, so it's then a folder.
fn write_entry(entry: TopEntry) {
  path = "{if entry.is_shipped { "shipped" } else { "packs" }}/{entry.name.text}"
  is_hidden = entry.name.text.starts_with(".")
  if is_hidden and entry.kind == :file { return write_file(path, "x") }

  write_file("{path}/config", "x")
  if entry.kind == :empty_folder { scenarios.remove_file("{path}/config") }
  if is_hidden and entry.kind == :unreadable_folder {
    scenarios.main_host().edit_disk(fake => fake.denied.push("{path}/config"))
  }
}

test "each folder among the current packs is staged or noted, and a noted one changes nothing else" (
  drawn: List<TopEntry>,
) with scenarios {
  set_time_limit(120s)
  entries = Map.of(drawn, entry => ((entry.name, entry.is_shipped), entry)).values()
  options = "--limit 4000 --shipped shipped"
  with_hat_and_lamp(() => {
    for entry in entries.filter(each => not each.name.text.starts_with(".")) { write_entry(entry) }
    shown = run_preview_command(options)
    for entry in entries.filter(each => each.name.text.starts_with(".")) { write_entry(entry) }

    expect run_command(stage_command(options, code_of(shown))).exit_code == 0

    var stdout = copy shown.stdout
    left_out = EntryName.all
      .map(name => "{name.text}")
      .filter(name => is_folder("packs/{name}") and not is_folder("out/packs/{name}"))
    if left_out.min() is some(first) {
      note = "Hidden folders beside the packs, not staged: {left_out.size}, such as {first}"
      stdout = stdout.replace("replays: 0\n", "replays: 0\n  {note}\n")
    }

    expect run_preview_command(options) == CommandResult { stdout }
  })
}

// Expects the command's approval code to be refused, and nothing to be staged.
fn expect_stale(command: Str) {
  expect run_command(command) == refused(
    "that code isn't for this plan: a file or an option differs from the preview's, so preview again"
  )
  expect not has_staged()
}

test "a code for moving an asset into an unchanged permanent pack is refused" with scenarios {
  with_packs("base: atlas=10000 banner=50; shop: badge=200 prices=50", () => {
    write_levels("town,atlas rink,banner rink,badge town,prices")
    write_history([
      ("banner", samples.in_months([3, 4, 5])),
      ("prices", samples.in_months([3, 4, 5])),
    ])
    write_winter([samples.next_winter()])
    expect_stale(stage_command("--limit 20000 --pack-cost 1000", "2027-01-07-6b64850525f4ab6f"))
  })
}

test "a code for moving an asset into an unchanged seasonal pack is refused" with scenarios {
  with_release("winter: a=10 b=1 c=20", "extra: map=20 news=10; winter: a=10 b=1 c=20", () => {
    write_levels("town,map rink,news rink,a rink,b rink,c")
    write_history([
      ("a", samples.in_months([3, 4])),
      ("b", samples.in_months([5])),
      ("news", samples.in_months([3, 4, 5])),
    ])
    write_winter([samples.long_winter()])
    options = "--limit 200 --pack-cost 40 --shipped shipped"
    expect_stale(stage_command(options, "2027-01-07-dd3feb30b451e20c-61"))
  })
}
