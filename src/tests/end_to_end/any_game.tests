// Previews and stages generated games, and compares the results with a model.
import json
import server/scenarios { read_file, run_command, write_file }
import /src/game { Packs }
import /src/inputs { SeasonEntry }
import /src/samples
import ./commands { code_of, run_preview_command, stage_command }
import ./files { Tree, read_tree, write_pins }
import ./setups { with_empty_disk }

type Seasons = neither | winter | spring | both
type LevelNumber = Int where 0 <= it < 4
type FileSize = Int where 0 <= it <= 40
type Month = Int where 2 <= it <= 6

// Winter lists frost among its packs.
table Place | folder: Str {
  base      | "base"
  taken     | "permanent.1"
  winter    | "Winter"
  frost     | "frost"
  spring    | "spring.1"
}

data SampleAsset {
  size: FileSize,
  levels: [LevelNumber?; 2],
  place: Place,
  duplicate: Place?,
  edits: List<Month>,
}

type SampleAssets = List<SampleAsset> where it.size <= 12

fn write_game(assets: [SampleAsset], seasons: [Seasons]) {
  var levels = "level,asset\n", history = "date,asset\n", used = Set<Int>()
  for pack in ["base", "frost"] { write_file("packs/{pack}/readme", "") }
  for at, asset in assets {
    for place in [asset.place, asset.duplicate else asset.place] {
      write_file("packs/{place.folder}/art/{at}", List.filled(asset.size, u8(at)))
    }

    for level in asset.levels.filter_map(level => level) {
      levels.add("level{level},art/{at}\n")
      used.add(level)
    }

    for month in asset.edits { history.add("2026-0{month}-01,art/{at}\n") }
  }

  entries = [Seasons.winter, :spring].map(season => {
    listed = used.keys().filter(level => seasons[level] == season or seasons[level] == :both)
    SeasonEntry {
      name: season.name,
      dates: [samples.period("2027-01-01", "2027-04-30")],
      levels: listed.map(level => "level{level}"),
      packs: if season == :winter { ["frost"] } else { [] },
    }
  })

  write_file("levels.csv", levels)
  write_file("history.csv", history)
  write_file("seasons.json", json.encode(entries))
}

type Change = same | added | edited | renamed | moved(Place)

// Writes the packs as they were before these changes to their files.
fn write_shipped(current: Tree, changes: [Change; 12]) {
  write_file("shipped/.keep", "")
  for at, (pack, path) in current.keys() {
    contents = current[(pack, path)]
    match if path == "readme" { Change.same } else { changes[at % 12] } {
      :same => write_file("shipped/{pack}/{path}", contents)
      :added => {}
      :edited => write_file("shipped/{pack}/{path}", "an older version")
      :renamed => write_file("shipped/{pack}/{path}.old", contents)
      :moved(from) => write_file("shipped/{from.folder}/{path}", contents)
    }
  }
}

// Returns the positions of the chosen assets, apart from those that a repair may have to move.
fn possible_pins(assets: [SampleAsset], seasons: [Seasons], chosen: [Bool]) -> List<Size> {
  List.filled_by(assets.size, at => Size(at)).filter(at => {
    asset = assets[at]
    chosen[at] and asset.levels.filter_map(level => level).all(level => {
      (asset.duplicate else asset.place) == asset.place and match asset.place {
        :base | :taken => true
        :winter | :frost => seasons[level] == :winter
        :spring => seasons[level] == :spring
      }
    })
  })
}

data StagedManifest is json.Json { download_bytes: Int, packs: List<StagedPack> }
data StagedPack is json.Json { name: Text, season: Text?, status: Text, bytes: Int }

// Returns the words of each row of one of the preview's tables, without its headings.
fn table_rows(shown: Str, title: Str) -> List<List<Text>> {
  section = shown.split_text("\n\n").first_where(part => part.starts_with("{title}\n"))
    else panic("the preview lacks a table")
  section.lines()[2..].map(line => line.words().map(word => "{word}"))
}

// Works out a pack's entry from the two folders alone.
fn compare_pack(name: Str, before: Tree, after: Tree) -> StagedPack {
  had = before.filter((file, _) => file.0 == name)
  has = after.filter((file, _) => file.0 == name)
  status = match (had.size, has.size) {
    (_, 0) => "removed"
    (0, _) => "new"
    else => if had == has { "unchanged" } else { "changed" }
  }

  season: Text? = match name.cut('.').0 {
    "Winter" | "winter" | "frost" => "winter"
    "spring" => "spring"
    else => none
  }

  StagedPack { name, season, status, bytes: has.values().sum(contents => contents.size) }
}

// This looks only at what a studio sees, so it covers the reading, printing and copying that the
// proofs stop short of.
test "for any game, the preview, the manifest and the staged files agree and keep the rules" (
  assets: SampleAssets,
  seasons: [Seasons; 4],
  slack: FileSize,
  changes: [Change; 12]?,
  pins: [Bool; 12]?,
) with scenarios {
  set_time_limit(120s)
  unlisted = assets.filter(asset => asset.levels.all(level => level is none))
  pinned = if pins is some(chosen) { possible_pins(assets, seasons, chosen) } else { [] }
  limit = max(40, unlisted.sum(asset => asset.size) + pinned.sum(at => assets[at].size)) + slack
  with_empty_disk(() => {
    write_game(assets, seasons)
    before = read_tree("packs")
    var options = "--limit {limit}", installed_folder = "packs"
    if changes is some(since_shipping) {
      write_shipped(before, since_shipping)
      options += " --shipped shipped"
      installed_folder = "shipped"
    }

    if pins is not none {
      write_pins(pinned.map(at => "art/{at}"))
      options += " --pins pins.csv"
    }

    installed = read_tree(installed_folder)
    shown = run_preview_command(options)
    expect shown.exit_code == 0
    staged = run_command(stage_command(options, code_of(shown)))
    expect staged.exit_code == 0 and read_tree("packs") == before
    expect read_tree(installed_folder) == installed

    var after = copy before
    for row in table_rows(shown.stdout, "Moves") {
      (path, from, to) = (row[0], row[1], row[2])
      expect pinned.all(at => path != "art/{at}")
      expect row[3] == "{before[(from, path)].size}"
      after.swap_remove((from, path))
      after[(to, path)] = before[(from, path)]
    }

    expect read_tree("out/packs") == after

    names = Set.of((installed.keys() + before.keys() + after.keys()).map(file => file.0))
      .into_list()
      .sorted()
    packs = names.map(name => compare_pack(name, installed, after))
    download = packs.filter(pack => pack.status != "unchanged").sum(pack => pack.bytes)
    expect packs.all(pack => pack.bytes <= limit)
    expect json.try_decode<StagedManifest>(read_file("out/manifest.json") else "")
      == StagedManifest { download_bytes: download, packs }
    expect table_rows(shown.stdout, "Packs").map(row => "{row[0]} {row[1]} {row[2]} {row[4]}")
      == packs.map(pack => "{pack.name} {pack.season else "-"} {pack.status} {pack.bytes}")
    expect shown.stdout.words().list().join(" ").contains("changed packs {download} bytes")
    expect staged.stdout.ends_with("download {download} bytes.\n")

    for at, asset in assets {
      homes = packs.filter(pack => after.has((pack.name, "art/{at}")))
      levels = asset.levels.filter_map(level => level)
      if levels.is_empty() {
        expect homes == packs.filter(pack => before.has((pack.name, "art/{at}")))
      } else {
        expect homes.size == 1
        expect homes[0].season is none
          or levels.all(level => homes[0].season == seasons[level].name)
      }
    }
  })
}
