// Decides where guests go, which groups.stet defines. They're first arranged as permanent assets,
// and only go home to a pack of their season where that pays.
import ./groups { Group, Portion }
import ./merging { cheapest_host, cost_of_joining }

// Returns the seasons whose guests would save more than `pack_cost` in one pack of their own.
pub fn seasons_worth_a_pack(parts: [Group], pack_cost: Size) -> Set<Text> {
  var seasons = Set<Text>()
  for season, guests in parts.flat_map(part => part.guests).group_by(guest => guest.season) {
    keeping = List.filled_by(parts.size, at => cost_of_keeping(parts, at, season)).sum()
    if keeping - Group.of_guests(guests, season).load.cost() > pack_cost { seasons.add(season) }
  }

  seasons
}

// Returns the item as a seasonal one, if it's a guest from one of these seasons.
pub fn at_home(item: Group, seasons: Set<Text>) -> Group {
  match item.guests {
    [guest] if seasons.has(guest.season) => Group.of_guests(item.guests, guest.season)
    else => item
  }
}

// Moves the guests of the groups from `first` on, to any group, for as long as that helps. No move
// raises the total cost, and one that doesn't lower it leaves fewer groups or fewer permanent ones,
// so this ends.
pub fn settle(edit groups: List<Group>, limit: Size, pack_cost: Size, first: Size = 0) {
  var has_moved = true
  while replace(edit has_moved, false) {
    for at in reverse first..groups.size {
      if dissolve(edit groups, at, limit, pack_cost)
          or send_home(edit groups, at, limit, pack_cost) {
        has_moved = true
      }
    }
  }

  for at in reverse first..groups.size {
    if groups[at].is_empty() { groups.remove(at) }
  }
}

// Does without a new pack that has only guests, if another can take them for no more than
// `pack_cost`. Returns whether it did.
fn dissolve(edit groups: List<Group>, at: Size, limit: Size, pack_cost: Size) -> Bool {
  if not is_optional(groups[at]) { return false }

  group = groups.remove(at)
  var forms: List<Group> = [Group.of_guests(group.guests, none)]
  if guest_seasons(group) is [season] { forms.push(Group.of_guests(group.guests, season)) }
  offers = forms.filter_map(form => {
    changing = form.load.cost() - group.load.cost()
    if changing > pack_cost { return none }
    (joining, host) = try cheapest_host(groups, form, limit)
    (changing + joining, host, copy form)
  })

  if offers.min_by(offer => offer.0) is some((cost, host, form)) and cost <= pack_cost {
    groups[host].absorb(form)
    return true
  }

  groups.insert(at, group)
  false
}

// Moves each season's guests from a permanent group to a pack of their season, if that saves more
// than it costs to join one or to make one. Returns whether any moved.
fn send_home(edit groups: List<Group>, at: Size, limit: Size, pack_cost: Size) -> Bool {
  if groups[at].season is not none { return false }

  var has_moved = false
  for season in guest_seasons(groups[at]) {
    leaving = Group.of_guests(groups[at].guests.filter(guest => guest.season == season), season)
    saving = cost_of_keeping(groups, at, season) - leaving.load.cost()
    if saving == 0 or not groups[at].may_give_up(leaving) { continue }
    match cheapest_host(groups, leaving, limit) {
      some((cost, host)) if cost < saving and cost <= pack_cost => groups[host].absorb(leaving)
      _ if saving > pack_cost => groups.push(leaving)
      else => continue
    }

    groups[at].remove(:guests_of(season))
    has_moved = true
  }

  if groups[at].name is none and groups[at].is_empty() { groups.remove(at) }
  has_moved
}

// Returns what a season's guests in a permanent group add to later downloads. A new pack that's
// only there for them is no place to keep them, so then it's what they would add to another.
fn cost_of_keeping(groups: [Group], at: Size, season: Str) -> Int {
  group = groups[at]
  kept = Portion.guests_of(season)
  if not group.has_any(kept) { return 0 }
  if group.name is not none or not group.has_only(kept) {
    return group.load.cost() - group.load_without(kept).cost()
  }

  // A pack that may not take them only counts if there's no other to compare with.
  joining = List
    .filled_by(groups.size, other => other)
    .filter(other => other != at and groups[other].season is none)
    .map(
      other => (not groups[other].may_take(group), cost_of_joining(groups[other].load, group.load))
    )
  group.load.cost() + (joining.min()?.1 else 0)
}

fn guest_seasons(group: Group) -> List<Text> {
  Set.of(group.guests.map(guest => guest.season)).into_list()
}

fn is_optional(group: Group) -> Bool { group.name is none and group.batches.is_empty() }
