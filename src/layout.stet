// Improves the choices for a release. Each was made as if its pack were alone, but what leaves a
// pack may join one that's downloaded anyway, or share a new one.
import ./choices { Choice }
import ./groups { Group }
import ./guests
import ./policy { Policy }

// The groups hold just the parts of the chosen outcomes.
pub data Layout { choices: List<Choice>, groups: List<Group>, limit: Size, policy: Policy }

// Another outcome for one pack. Both are positions.
data Switch { choice: Size, outcome: Size }

// Each switch lowers the total cost, or settles a tie by an earlier action, so this ends. Returns
// whether there were any.
pub fn Layout.improve(edit self) -> Bool {
  // The packs with the most to gain go first, so that those with the least end up as hosts.
  order = List
    .filled_by(@choices.size, at => Size(at))
    .filter(at => not @choices[at].is_final)
    .sorted_by(at => -@choices[at].most_to_gain(@policy.pack_cost))
  changed = order.filter(at => @choices[at].has_changed)
  same = order.filter(at => not @choices[at].has_changed)
  var has_switched = false
  while @switch_each(changed) or @spare_together(changed) or @switch_each(same) {
    has_switched = true
  }

  has_switched
}

fn Layout.switch_each(edit self, choices: [Size]) -> Bool {
  var has_switched = false
  for choice in choices {
    for outcome in 0..@choices[choice].outcomes.size {
      if outcome != @choices[choice].chosen and @switch_if_better([Switch { choice, outcome }]) {
        has_switched = true
      }
    }
  }

  has_switched
}

// Tries sparing several packs at once, where their assets would share a new pack.
fn Layout.spare_together(edit self, choices: [Size]) -> Bool {
  var switches = Map<Text, Switch>(), parts = List<Group>()
  for at in choices {
    choice = @choices[at]
    if choice.find(:spare) is some(outcome)
        and outcome != choice.chosen
        and choice.outcomes[outcome].least_cost() < choice.outcome().cost(@policy.pack_cost) {
      switches[choice.pack] = Switch { choice: at, outcome }
      parts.extend(choice.outcomes[outcome].parts)
    }
  }

  var has_switched = false
  for shared in groups.merge(parts, @limit, @policy.pack_cost) {
    team = shared.origins().map(pack => switches[pack])
    if team.size > 1 and @switch_if_better(team) { has_switched = true }
  }

  has_switched
}

fn Layout.switch_if_better(edit self, switches: [Switch]) -> Bool {
  pack_cost = @policy.pack_cost
  packs = switches.map(switch => @choices[switch.choice].pack)
  var extra_download = 0, extra_cost = 0, least_later = 0
  for switch in switches {
    was = @choices[switch.choice].outcome()
    next = @choices[switch.choice].outcomes[switch.outcome]
    extra_download += next.download() - was.download()
    extra_cost += next.fixed_cost() - was.fixed_cost()
    least_later += next.least_cost() - next.fixed_cost()
  }

  if @policy.budget is some(most)
      and extra_download > 0
      and @groups.sum(group => group.size()) + extra_download > most {
    return false
  }

  // This is the most that the groups' cost may rise by.
  wins_ties = switches is [only] and only.outcome < @choices[only.choice].chosen
  allowance = -extra_cost - if wins_ties { 0 } else { 1 }
  if i128(least_later) - @cost_of_holding(packs) > allowance { return false }

  var arrivals = @lodgers_of(packs) else return false
  for switch in switches {
    arrivals.extend(@choices[switch.choice].outcomes[switch.outcome].parts)
  }

  var trial = @groups.filter_map(host => {
    if not host.outlasts(packs) { return none }
    host.as_host(packs)
  })

  place(edit trial, arrivals, @limit, pack_cost)
  if groups.total_cost(trial, pack_cost) - groups.total_cost(@groups, pack_cost) > allowance {
    return false
  }

  @groups.retain(group => group.outlasts(packs))
  for edit group in @groups { group.remove_files_of(packs) }
  place(edit @groups, arrivals, @limit, pack_cost)
  for switch in switches { @choices[switch.choice].chosen = switch.outcome }
  true
}

// Returns what these packs' files add to the estimate and the pack costs.
fn Layout.cost_of_holding(self, packs: [Text]) -> i128 {
  var cost: i128 = 0
  for group in @groups {
    if not group.has_files_of(packs) { continue }
    cost += group.load.cost() - group.load_except(packs).cost()
    if group.name is none and not group.outlasts(packs) { cost += @policy.pack_cost }
  }

  cost
}

// Returns the files that have joined these packs from others. Returns none if a pack was only worth
// rebuilding for that: its files might go back, and it would be downloaded just to be a host.
fn Layout.lodgers_of(self, packs: [Text]) -> List<Group>? {
  var found = List<Group>()
  for group in @groups {
    if not group.is_one_of(packs) { continue }
    var lodgers = Group { ..group, name: none, difference: none }
    lodgers.remove_files_of(packs)
    if lodgers.is_empty() { continue }
    origins = lodgers.origins()
    if @choices.any(choice => {
      origins.has(choice.pack)
        and not choice.has_changed
        and choice.find(:leave) is some(at)
        and choice.outcomes[at].cost(@policy.pack_cost) <= choice.outcome().cost(@policy.pack_cost)
    }) {
      return none
    }

    found.push(lodgers)
  }

  found
}

// Finds a place for each arrival, without moving what's in the hosts.
fn place(edit hosts: List<Group>, arrivals: [Group], limit: Size, pack_cost: Size) {
  first = hosts.size
  hosts.extend(arrivals)
  guests.settle(edit hosts, limit, pack_cost, first)
  settled = hosts.split_off(first)
  groups.merge_into(edit hosts, settled, limit, pack_cost)
}
