// Improves the first choices. Each was made as if its pack were alone, but what leaves a pack may
// join one that's downloaded anyway, or share a new one.
import ./choices { Choice }
import ./groups { Group }
import ./guests
import ./merging
import ./policy { Policy }

// The groups hold just the parts of the chosen outcomes.
pub type Layout {
  pub readonly choices: List<Choice>,
  pub readonly groups: List<Group>,
  limit: Size,
  policy: Policy,
}

pub fn Layout.new(take choices: List<Choice>, limit: Size, policy: Policy) -> Layout {
  parts = choices.flat_map(choice => choice.outcome().parts)
  Layout { choices, groups: parts, limit, policy }
}

// Another outcome for one pack. Both are positions.
data Switch { choice: Size, outcome: Size }

// What may join other groups while a switch is judged, and so help to pay for it.
type Joiners = guests_only | any_part

// There are two searches, and both try each switch by `switch_if_better`.
//
// Once a pack has changed since shipping, the choices depend on each other: sparing one pack may
// only pay if another is left to be its host. So any pack may switch, and switch back.
//
// If none has changed, none can be spared, and an optional rebuild has to pay for its own new
// packs. Only its guests are let off, since a pack that they don't get mustn't count against it.
// The wider search would give other plans here, and so void approval codes, which never expire.
pub fn Layout.improve(edit self) {
  if @choices.any(choice => choice.has_changed) {
    // Combining the groups can make room in a host, and so make another switch pay.
    @combine()
    while @reconsider_all() { @combine() }
  } else {
    @rebuild_for_guests()
    @combine()
  }
}

// Merges groups and settles their guests in turn, since what guests leave behind may no longer be
// worth a pack.
fn Layout.combine(edit self) {
  pack_cost = @policy.pack_cost
  loop {
    @groups = merging.merge(replace(edit @groups, []), @limit, pack_cost)
    merged_cost = groups.total_cost(@groups, pack_cost)
    guests.settle(edit @groups, @limit, pack_cost)
    if groups.total_cost(@groups, pack_cost) == merged_cost { return }
  }
}

// Tries each pack that was left, once. A rebuild that doesn't pay by itself may do so when its
// guests can join the other groups.
fn Layout.rebuild_for_guests(edit self) {
  for choice in 0..@choices.size {
    if find_rebuild_for_guests(@choices[choice], @policy.pack_cost) is some(outcome) {
      _ = @switch_if_better([Switch { choice, outcome }], :guests_only)
    }
  }
}

fn find_rebuild_for_guests(choice: Choice, pack_cost: Size) -> Size? {
  if choice.is_final or choice.outcome().unchanged is none { return none }

  at = choice.find(:rebuild) else panic("any pack can be rebuilt")
  rebuild = choice.outcomes[at]
  if rebuild.parts.all(part => part.guests.is_empty()) { return none }

  // One that pays by itself has already had its turn.
  if rebuild.cost(pack_cost) < choice.outcome().cost(pack_cost) { none } else { at }
}

// Each switch lowers the total cost, or settles a tie by an earlier action, so this ends. Returns
// whether there were any.
fn Layout.reconsider_all(edit self) -> Bool {
  // The packs with the most to gain go first, so that those with the least end up as hosts.
  order = List
    .filled_by(@choices.size, at => Size(at))
    .filter(at => not @choices[at].is_final)
    .sorted_by(at => -@choices[at].most_to_gain(@policy.pack_cost))
  changed = order.filter(at => @choices[at].has_changed)
  same = order.filter(at => not @choices[at].has_changed)
  var has_switched = false
  while @switch_each(changed) or @spare_together(changed) or @switch_each(same) {
    has_switched = true
  }

  has_switched
}

fn Layout.switch_each(edit self, choices: [Size]) -> Bool {
  var has_switched = false
  for choice in choices {
    for outcome in 0..@choices[choice].outcomes.size {
      if outcome != @choices[choice].chosen
          and @switch_if_better([Switch { choice, outcome }], :any_part) {
        has_switched = true
      }
    }
  }

  has_switched
}

// Tries sparing several packs at once, where their assets would share a new pack.
fn Layout.spare_together(edit self, choices: [Size]) -> Bool {
  var switches = Map<Text, Switch>(), parts = List<Group>()
  for at in choices {
    choice = @choices[at]
    if choice.find(:spare) is some(outcome)
        and outcome != choice.chosen
        and choice.outcomes[outcome].least_cost() < choice.outcome().cost(@policy.pack_cost) {
      switches[choice.pack] = Switch { choice: at, outcome }
      parts.extend(choice.outcomes[outcome].parts)
    }
  }

  var has_switched = false
  for shared in merging.merge(parts, @limit, @policy.pack_cost) {
    team = shared.origins().map(pack => switches[pack])
    if team.size > 1 and @switch_if_better(team, :any_part) { has_switched = true }
  }

  has_switched
}

// Makes the switches if they're within the budget, and pay once their parts have been placed.
// Returns whether it did.
fn Layout.switch_if_better(edit self, switches: [Switch], joiners: Joiners) -> Bool {
  var packs = List<Text>()  // those whose old parts have to come out of the groups
  var extra_download = 0, extra_cost = 0, least_later = 0
  for switch in switches {
    choice = @choices[switch.choice]
    was = choice.outcome()
    next = choice.outcomes[switch.outcome]
    if not was.parts.is_empty() { packs.push(choice.pack) }
    extra_download += next.download() - was.download()
    extra_cost += next.fixed_cost() - was.fixed_cost()
    least_later += next.least_cost() - next.fixed_cost()
  }

  if not @can_afford(extra_download) { return false }

  // This is the most that the groups' cost may rise by.
  wins_ties = switches is [only] and only.outcome < @choices[only.choice].chosen
  allowance = -extra_cost - if wins_ties { 0 } else { 1 }

  // Taking the old parts out has to make up any shortfall, or there's no need for a trial.
  shortfall = i128(least_later) - allowance
  if shortfall > 0 and shortfall > @cost_of_holding(packs) { return false }

  var arrivals = @lodgers_of(packs) else return false
  for switch in switches {
    arrivals.extend(@choices[switch.choice].outcomes[switch.outcome].parts)
  }

  if @cost_of_exchange(packs, arrivals, joiners) > allowance { return false }

  @exchange(packs, arrivals, joiners)
  for switch in switches { @choices[switch.choice].chosen = switch.outcome }
  true
}

fn Layout.can_afford(self, extra_download: Int) -> Bool {
  budget = @policy.budget else return true
  extra_download <= 0 or @groups.sum(group => group.size()) + extra_download <= budget
}

// Takes these packs and their files out of the groups, and places the arrivals.
fn Layout.exchange(edit self, packs: [Text], arrivals: [Group], joiners: Joiners) {
  @groups.retain(group => group.outlasts(packs))
  for edit group in @groups { group.remove(:from_packs(packs)) }
  place(edit @groups, arrivals, joiners, @limit, @policy.pack_cost)
}

// Returns what `exchange` would add to the groups' cost, from a trial on copies that list no files.
fn Layout.cost_of_exchange(self, packs: [Text], arrivals: [Group], joiners: Joiners) -> i128 {
  pack_cost = @policy.pack_cost
  var trial = @groups.filter_map(host => {
    if not host.outlasts(packs) { return none }
    host.as_host(:from_packs(packs))
  })

  place(edit trial, arrivals, joiners, @limit, pack_cost)
  groups.total_cost(trial, pack_cost) - groups.total_cost(@groups, pack_cost)
}

// Returns what these packs' files add to the estimate and the pack costs.
fn Layout.cost_of_holding(self, packs: [Text]) -> i128 {
  var cost: i128 = 0
  for group in @groups {
    if not group.has_any(:from_packs(packs)) { continue }
    cost += group.load.cost() - group.load_without(:from_packs(packs)).cost()
    if group.name is none and not group.outlasts(packs) { cost += @policy.pack_cost }
  }

  cost
}

// Returns the files that have joined these packs from others. Returns none if a pack was only worth
// rebuilding for that: its files might go back, and it would be downloaded just to be a host.
fn Layout.lodgers_of(self, packs: [Text]) -> List<Group>? {
  var found = List<Group>()
  for group in @groups {
    if not group.is_one_of(packs) { continue }
    lodgers = group.unnamed_without(:from_packs(packs))
    if lodgers.is_empty() { continue }
    origins = lodgers.origins()
    if @choices.any(choice => {
      origins.has(choice.pack)
        and not choice.has_changed
        and choice.find(:leave) is some(at)
        and choice.outcomes[at].cost(@policy.pack_cost) <= choice.outcome().cost(@policy.pack_cost)
    }) {
      return none
    }

    found.push(lodgers)
  }

  found
}

// Finds a place for each arrival, without moving what's in the hosts.
fn place(
  edit hosts: List<Group>,
  arrivals: [Group],
  joiners: Joiners,
  limit: Size,
  pack_cost: Size,
) {
  first = hosts.size
  hosts.extend(arrivals)
  guests.settle(edit hosts, limit, pack_cost, first)
  if joiners is :any_part {
    settled = hosts.split_off(first)
    merging.merge_into(edit hosts, settled, limit, pack_cost)
  }
}
