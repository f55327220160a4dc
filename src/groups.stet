// A group is the files that will become one pack.
import ./forecast { Load }
import ./game { Contents }
import ./hosting { Difference }

// A seasonal asset that may be in either a permanent pack or one of its season's.
pub data Guest {
  origin: Text,  // its current pack
  file: (Text, Contents),
  season: Text,
  if_permanent: Load,
  if_seasonal: Load,
}

fn Guest.load_in(self, pack_season: Text?) -> read Load {
  if pack_season is none { @if_permanent } else { @if_seasonal }
}

// Files that come from one current pack, none of which is a guest.
pub data Batch { origin: Text, files: List<(Text, Contents)>, load: Load }

pub data Group {
  season: Text?,
  name: Text? = none,  // the current pack whose name this group keeps
  batches: List<Batch> = [],
  guests: List<Guest> = [],
  load: Load = Load.empty(),
  difference: Difference? = none,  // if it's a rebuilt pack that could end up as players have it
}

pub fn Group.of_batch(take batch: Batch, season: Text?) -> Group {
  Group { season, load: batch.load, batches: [batch] }
}

pub fn Group.of_guests(guests: [Guest], season: Text?) -> Group {
  var group = Group { season, guests }
  for guest in guests { group.load.add(guest.load_in(season)) }

  group
}

pub fn Group.size(self) -> Int { @load.size() }

pub fn Group.files(self) -> List<(Text, Contents)> {
  @batches.flat_map(batch => batch.files) + @guests.map(guest => guest.file)
}

pub fn Group.is_empty(self) -> Bool { @batches.is_empty() and @guests.is_empty() }

pub fn Group.load_without_guests(self) -> Load {
  var load = Load.empty()
  for batch in @batches { load.add(batch.load) }
  load
}

// Returns the current packs that its files come from.
pub fn Group.origins(self) -> Set<Text> {
  Set.of(@batches.map(batch => batch.origin) + @guests.map(guest => guest.origin))
}

pub fn Group.has_files_of(self, packs: [Text]) -> Bool {
  if packs.is_empty() { return false }  // This saves most trials a look at every guest.
  @batches.any(batch => packs.has(batch.origin)) or @guests.any(guest => packs.has(guest.origin))
}

pub fn Group.is_one_of(self, packs: [Text]) -> Bool { @name is some(name) and packs.has(name) }

// Returns whether it would still be there without these packs and their files.
pub fn Group.outlasts(self, packs: [Text]) -> Bool {
  not @is_one_of(packs)
    and (@batches.any(batch => not packs.has(batch.origin))
      or @guests.any(guest => not packs.has(guest.origin)))
}

pub fn Group.load_except(self, packs: [Text]) -> Load {
  if not @has_files_of(packs) { return @load }

  var load = Load.empty()
  for batch in @batches {
    if not packs.has(batch.origin) { load.add(batch.load) }
  }

  for guest in @guests {
    if not packs.has(guest.origin) { load.add(guest.load_in(@season)) }
  }

  load
}

fn Group.difference_except(self, packs: [Text]) -> Difference? {
  if not @has_files_of(packs) { return @difference }

  @difference?.minus(Group {
    season: @season,
    batches: @batches.filter(batch => packs.has(batch.origin)),
    guests: @guests.filter(guest => packs.has(guest.origin)),
  })
}

// Returns what matters of it as a host, once these packs' files have left. So a trial needn't copy
// every file in the game.
pub fn Group.as_host(self, packs: [Text]) -> Group {
  Group {
    season: @season,
    name: @name,
    load: @load_except(packs),
    difference: @difference_except(packs),
  }
}

pub fn Group.may_take(self, arriving: Group) -> Bool {
  @difference?.plus(arriving).is_only_lodgers() != true
}

pub fn Group.may_give_up(self, leaving: Group) -> Bool {
  @difference?.minus(leaving).is_only_lodgers() != true
}

pub fn Group.remove_files_of(edit self, packs: [Text]) {
  if not @has_files_of(packs) { return }
  @load = @load_except(packs)
  @difference = @difference_except(packs)
  @batches.retain(batch => not packs.has(batch.origin))
  @guests.retain(guest => not packs.has(guest.origin))
}

pub fn Group.absorb(edit self, take other: Group) {
  require @season == other.season and (@name is none or other.name is none)

  @load.add(other.load)
  @difference = @difference?.plus(other)
  if other.name is not none { @name = other.name }
  @guests.append(take other.guests)
  for batch in take other.batches {
    if edit @batches.last() is some(last) and last.origin == batch.origin {
      last.load.add(batch.load)
      last.files.append(take batch.files)
    } else {
      @batches.push(batch)
    }
  }
}

// Returns what the groups cost later, with each new pack charged in full. That covers whatever
// merging it into another may cost.
pub fn total_cost(groups: [Group], pack_cost: Size) -> i128 {
  i128(groups.sum(group => group.load.cost()))
    + i128(pack_cost) * groups.count(group => group.name is none)
}
