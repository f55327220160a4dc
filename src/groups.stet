// The groups that the search arranges, and their bookkeeping. The search uses these words:
//
// - A *group* is the files that will become one downloaded pack. It keeps a current pack's name, or
//   else becomes a new pack. The groups that one pack is divided into are its *parts*.
// - A *host* is a group that takes in files from another group.
// - A *lodger* is a file that has joined a group that keeps another pack's name. The rule about
//   hosts is that lodgers are never all that a pack differs by from the one that players have.
// - A *guest* is a movable asset that only one season needs, from a permanent pack where all such
//   assets of that season come to less than the pack cost. It may be in a permanent pack, or *at
//   home* in one of its season's. It's a guest wherever it goes, so it can be a lodger too.
import ./forecast { Load }
import ./game { Contents, Files }
import ./hosting { Difference }

pub data Guest {
  origin: Text,  // its current pack
  file: (Text, Contents),
  season: Text,
  if_permanent: Load,
  if_seasonal: Load,
}

fn Guest.load_in(self, pack_season: Text?) -> read Load {
  if pack_season is none { @if_permanent } else { @if_seasonal }
}

// Files that come from one current pack, none of which is a guest.
pub data Batch { origin: Text, files: List<(Text, Contents)>, load: Load }

// Some of a group's files.
pub type Portion = from_packs([Text]) | guests_of(season: Str) | all_guests

fn Portion.has_batch(self, batch: Batch) -> Bool {
  self is :from_packs(packs) and packs.has(batch.origin)
}

fn Portion.has_guest(self, guest: Guest) -> Bool {
  match self {
    :from_packs(packs) => packs.has(guest.origin)
    :guests_of(season) => guest.season == season
    :all_guests => true
  }
}

// Files only come and go by `absorb` and `remove`, which keep the load and the difference in step.
pub type Group {
  pub readonly season: Text?,
  pub name: Text? = none,  // the current pack whose name this group keeps
  pub readonly batches: List<Batch> = [],
  pub readonly guests: List<Guest> = [],
  pub readonly load: Load = Load.empty(),
  difference: Difference? = none,  // if it's a rebuilt pack that could end up as players have it
}

pub fn Group.empty(season: Text?, name: Str) -> Group { Group { season, name } }

pub fn Group.of_batch(take batch: Batch, season: Text?) -> Group {
  Group { season, load: batch.load, batches: [batch] }
}

pub fn Group.of_guests(guests: [Guest], season: Text?) -> Group {
  var group = Group { season, guests }
  for guest in guests { group.load.add(guest.load_in(season)) }

  group
}

pub fn Group.size(self) -> Int { @load.size() }

pub fn Group.files(self) -> List<(Text, Contents)> {
  @batches.flat_map(batch => batch.files) + @guests.map(guest => guest.file)
}

pub fn Group.is_empty(self) -> Bool { @batches.is_empty() and @guests.is_empty() }

// Returns the current packs that its files come from.
pub fn Group.origins(self) -> Set<Text> {
  Set.of(@batches.map(batch => batch.origin) + @guests.map(guest => guest.origin))
}

pub fn Group.has_any(self, portion: Portion) -> Bool {
  if portion is :from_packs([]) { return false }  // This saves many trials a look at every guest.
  @batches.any(batch => portion.has_batch(batch)) or @guests.any(guest => portion.has_guest(guest))
}

pub fn Group.has_only(self, portion: Portion) -> Bool {
  @batches.all(batch => portion.has_batch(batch)) and @guests.all(guest => portion.has_guest(guest))
}

pub fn Group.is_one_of(self, packs: [Text]) -> Bool { @name is some(name) and packs.has(name) }

// Returns whether it would still be there without these packs and their files.
pub fn Group.outlasts(self, packs: [Text]) -> Bool {
  not @is_one_of(packs) and not @has_only(:from_packs(packs))
}

// A load can't be subtracted, since files share their days, so the rest is added up again.
pub fn Group.load_without(self, portion: Portion) -> Load {
  if not @has_any(portion) { return @load }

  var load = Load.empty()
  for batch in @batches {
    if not portion.has_batch(batch) { load.add(batch.load) }
  }

  for guest in @guests {
    if not portion.has_guest(guest) { load.add(guest.load_in(@season)) }
  }

  load
}

fn Group.difference_without(self, portion: Portion) -> Difference? {
  difference = try @difference
  if not @has_any(portion) { return difference }

  difference.minus(Group {
    season: @season,
    batches: @batches.filter(batch => portion.has_batch(batch)),
    guests: @guests.filter(guest => portion.has_guest(guest)),
  })
}

// Returns what matters of it as a host, once these files have left. So a trial needn't copy every
// file in the game.
pub fn Group.as_host(self, leaving: Portion) -> Group {
  Group {
    season: @season,
    name: @name,
    load: @load_without(leaving),
    difference: @difference_without(leaving),
  }
}

// Returns the rest of its files, as a group that would be a new pack.
pub fn Group.unnamed_without(self, portion: Portion) -> Group {
  var rest = Group { ..self, name: none, difference: none }
  rest.remove(portion)
  rest
}

// Puts it under the rule about hosts. `installed` is the pack of its name that players have.
pub fn Group.compare_with(edit self, installed: Files) {
  name = @name else panic("only a group that keeps a name can be as players have it")
  @difference = Difference(name, installed).plus(self)
}

// The rule about hosts can be broken by taking in lodgers, or the pack's own files back. A group
// with no difference to track is downloaded whatever it holds, so it can't break the rule.
pub fn Group.may_take(self, arriving: Group) -> Bool {
  difference = @difference else return true
  not difference.plus(arriving).is_only_lodgers()
}

// It can also be broken by giving up the last added asset, while lodgers stay.
pub fn Group.may_give_up(self, leaving: Group) -> Bool {
  difference = @difference else return true
  not difference.minus(leaving).is_only_lodgers()
}

pub fn Group.remove(edit self, portion: Portion) {
  if not @has_any(portion) { return }
  @load = @load_without(portion)
  @difference = @difference_without(portion)
  @batches.retain(batch => not portion.has_batch(batch))
  @guests.retain(guest => not portion.has_guest(guest))
}

pub fn Group.absorb(edit self, take other: Group) {
  require @season == other.season and (@name is none or other.name is none)

  @load.add(other.load)
  @difference = @difference?.plus(other)
  if other.name is not none { @name = other.name }
  @guests.append(take other.guests)
  for batch in take other.batches {
    if edit @batches.last() is some(last) and last.origin == batch.origin {
      last.load.add(batch.load)
      last.files.append(take batch.files)
    } else {
      @batches.push(batch)
    }
  }
}

// Returns what the groups cost later, with each new pack charged in full. That covers whatever
// merging it into another may cost.
pub fn total_cost(groups: [Group], pack_cost: Size) -> i128 {
  i128(groups.sum(group => group.load.cost()))
    + i128(pack_cost) * groups.count(group => group.name is none)
}
