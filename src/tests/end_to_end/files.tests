// Writes and reads the files of the simulated machine.
import json
import server/scenarios { write_file }
import /src/game { Period }
import /src/inputs { SeasonEntry }
import /src/samples { days_from_today, packs_of }

// Writes packs as samples.packs_of reads them. A file repeats the first letter of its name, and a
// capital there makes another version of the same file.
pub fn write_packs(folder: Str, packs: Str) {
  for name, files in packs_of(packs) {
    for path, contents in files {
      write_file("{folder}/{name}/{path.lower_ascii()}", List.filled(contents.size, path[0]))
    }
  }
}

// Writes rows that are given as "town,atlas rink,sled".
pub fn write_levels(rows: Str) {
  write_file("levels.csv", "level,asset\n" + rows.replace(" ", "\n"))
}

// Writes each asset's edits, with days as samples.add_edits takes them.
pub fn write_history(edits: [(Text, List<Int>)]) {
  rows =
    edits.flat_map(((path, days)) => { days.map(day => "{days_from_today(day - 365)},{path}\n") })

  write_file("history.csv", "date,asset\n" + rows.join(""))
}

// Makes winter the only season, with the rink as its level.
pub fn write_winter(dates: [Period], packs: [Text] = []) {
  winter = SeasonEntry { name: "winter", dates, levels: ["rink"], packs }
  write_file("seasons.json", json.encode([winter]))
}

pub fn write_pins(paths: [Text]) {
  write_file("pins.csv", "asset\n" + paths.map(path => "{path}\n").join(""))
}

// Every file below a folder of packs, by its pack and its path.
pub type Tree = Map<(Text, Text), List<u8>>

pub fn read_tree(folder: Str) -> Tree {
  var tree = Tree()
  for name, contents in scenarios.main_host().edit_disk(fake => copy fake.files) {
    if name.strip_prefix("{folder}/")?.cut('/') is some((pack, some(path))) {
      tree[(pack, path)] = contents
    }
  }

  tree
}

pub fn is_folder(path: Str) -> Bool {
  scenarios.main_host().edit_disk(fake => fake.is_folder(path))
}
