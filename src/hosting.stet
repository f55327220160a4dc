// Keeps a pack that players have from being downloaded just as a host. That can't be settled when
// its rebuild is chosen: the files that it gives up may come back, and its added ones may leave.
import ./game { Files }
import ./groups { Group }

// How a rebuilt pack differs from the one that players have. It's kept as counts, since the search
// tries moves on groups that don't list their files.
pub type Difference {
  pack: Text,
  installed: Frozen<Files>,
  own_changes: Int,  // its added files that it holds, and the installed ones that it doesn't
  lodgers: Int = 0,  // the other files that it holds
}

// Starts with none of the files.
pub fn Difference.new(pack: Str, installed: Files) -> Difference {
  Difference { pack, installed: Frozen.of(installed), own_changes: installed.size }
}

pub fn Difference.is_only_lodgers(self) -> Bool { @own_changes == 0 and @lodgers > 0 }

pub fn Difference.plus(self, arriving: Group) -> Difference { @counting(arriving, 1) }

pub fn Difference.minus(self, leaving: Group) -> Difference { @counting(leaving, -1) }

fn Difference.counting(take self, group: Group, step: Int) -> Difference {
  for batch in group.batches {
    for (path, _) in batch.files { @count(batch.origin, path, step) }
  }

  for guest in group.guests { @count(guest.origin, guest.file.0, step) }
  self
}

// An installed file may come from another pack, if that had a duplicate of it.
fn Difference.count(edit self, origin: Str, path: Str, step: Int) {
  if @installed.has(path) {
    @own_changes -= step
  } else if origin == @pack {
    @own_changes += step
  } else {
    @lodgers += step
  }
}
