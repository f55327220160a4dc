// Reads the pack folders.
import cores
import io
import sha256
import ./game { Contents, Files, Packs, Refusal }

// Each folder in `top` is a pack. Hidden names beside them, such as .git, are left out.
pub fn read_packs(top: io.Folder) -> Packs {
  var packs = Packs()
  for entry in top.list() {
    if entry.name.starts_with(".") { continue }
    if entry.stat.kind is not :folder {
      fail Refusal("{top.name_of(entry.name)} isn't a pack folder")
    }

    packs[entry.name] = read_pack(top.subfolder(entry.name))
  }

  packs
}

fn read_pack(folder: io.Folder) -> Files {
  var paths = List<Text>()
  for entry in folder.walk("", _ => true) {
    match entry.stat.kind {
      :file => paths.push(entry.name)
      :folder => {}
      else => fail Refusal(
        "{folder.name_of(entry.name)} is a link or a special file, which a pack can't hold"
      )
    }
  }

  paths.sort()
  Map.of_pairs(cores.map(paths, path => (copy path, read_contents(folder.open(path), _ => {}))))
}

// Passes each piece of the file to `each_chunk`, and returns what they came to.
fn read_contents<E>(file: io.File, each_chunk: fn([u8]) fails E) -> Contents {
  var hash = sha256.Sha256.new()
  file.read_with(chunk => {
    hash.add(chunk)
    each_chunk(chunk)
  })

  Contents { size: hash.size(), digest: hash.digest() }
}
