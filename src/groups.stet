// Sorts files into groups, each of which becomes a pack.
import ./forecast { Load }
import ./game { Contents }

pub data Group {
  files: List<(Text, Contents)>,
  load: Load,
  season: Text?,
  name: Text? = none,  // the current pack whose name this group keeps
}

pub fn Group.size(self) -> Int { @load.size() }

pub fn Group.absorb(edit self, take other: Group) {
  require @season == other.season and (@name is none or other.name is none)

  @load.add(other.load)
  if other.name is not none { @name = other.name }
  @files.append(take other.files)
}

// Gathers items of one season, each into the first group that has room. Items come in order of
// their paths, so folders mostly stay together.
pub fn fill(take items: List<Group>, limit: Size) -> List<Group> {
  var groups = List<Group>()
  for item in take items {
    room_needed = item.size()
    match groups.find_where(group => group.size() <= limit - room_needed) {
      some(at) => groups[at].absorb(item)
      none => groups.push(item)
    }
  }

  groups
}
