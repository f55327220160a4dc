// Reads the pack folders, and stages a copy of them in a new arrangement.
import cores
import file_details
import file_trees
import io
import sha256
import system
import ./game { Contents, Files, Packs, Refusal, holders_of }
import ./manifest
import ./plan { Plan }

fn is_hidden(entry: io.Entry) -> Bool { entry.name.starts_with(".") }

// Returns the folders that read_packs leaves out, in order of name.
pub fn hidden_folders(top: io.Folder) -> List<Text> {
  top.list()
    .filter(entry => is_hidden(entry) and entry.stat.kind is :folder)
    .map(entry => entry.name)
}

// Each folder in `top` is a pack. Hidden names beside them, such as .git, are left out.
pub fn read_packs(top: io.Folder) -> Packs {
  var packs = Packs()
  for entry in top.list() {
    if is_hidden(entry) { continue }
    if entry.stat.kind is not :folder {
      fail Refusal("{top.name_of(entry.name)} isn't a pack folder")
    }

    packs[entry.name] = read_pack(top.subfolder(entry.name))
  }

  packs
}

fn read_pack(folder: io.Folder) -> Files {
  var paths = List<Text>()
  for entry in folder.walk("", _ => true) {
    match entry.stat.kind {
      :file => paths.push(entry.name)
      :folder => {}
      else => fail Refusal(
        "{folder.name_of(entry.name)} is a link or a special file, which a pack can't hold"
      )
    }
  }

  paths.sort()
  Map.of_pairs(cores.map(paths, path => (copy path, read_contents(folder.open(path), _ => {}))))
}

// Passes each piece of the file to `each_chunk`, and returns what they came to.
fn read_contents<E>(file: io.File, each_chunk: fn([u8]) fails E) -> Contents {
  var hash = sha256.Sha256.new()
  file.read_with(chunk => {
    hash.add(chunk)
    each_chunk(chunk)
  })

  Contents { size: hash.size(), digest: hash.digest() }
}

// The library's limits are meant for strangers' archives. These files are the studio's own.
const tree_options = system.TreeOptions {
  max_total_bytes: Size.largest(),
  max_entries: Size.largest(),
  max_depth: Size.largest(),
  max_name_bytes: Size.largest(),
  allow_control_chars: true,
  allow_executable: true,
  mode: 0o666,
}

// Makes the new folder `out`, whole or not at all. Each file is hashed again as it's copied, so one
// that was edited after the plan was made stops the staging.
pub fn stage(plan: Plan, top: io.Folder, out: Path) {
  holders = holders_of(plan.game.packs)
  file_trees.save_tree_with(out, tree_options, (edit tree) => {
    tree.add_folder("packs")
    for name, files in plan.packs {
      tree.add_folder("packs/{name}")
      for path, contents in files {
        source = "{plan.source_of(holders, name, path)}/{path}"
        file = top.open(source)
        tree.add_file("packs/{name}/{path}", file_details.metadata_of(file).mode, add => {
          if read_contents(file, add) != contents {
            fail Refusal("{top.name_of(source)} changed while it was being staged")
          }
        })
      }
    }

    tree.add_file("manifest.json", fill: add => add(manifest.render(plan)))
  })
}
