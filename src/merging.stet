// Joins groups that aren't worth a pack each.
import ./forecast { Load }
import ./groups { Group }

// Adds each group that would be a new pack to the group where it costs least, if that's no more
// than `pack_cost`. Groups that keep a name are never joined, which would only move stable files.
pub fn merge(take groups: List<Group>, limit: Size, pack_cost: Size) -> List<Group> {
  var merged = List<Group>()
  merge_into(edit merged, groups, limit, pack_cost)
  merged
}

pub fn merge_into(
  edit merged: List<Group>,
  take groups: List<Group>,
  limit: Size,
  pack_cost: Size,
) {
  var unnamed = List<Group>()
  for group in take groups {
    if group.name is none { unnamed.push(group) } else { merged.push(group) }
  }

  unnamed.sort_by(group => -group.size())
  for group in take unnamed {
    if cheapest_host(merged, group, limit) is some((cost, at)) and cost <= pack_cost {
      merged[at].absorb(group)
    } else {
      merged.push(group)
    }
  }
}

// Returns what it costs to add `group` to one of its season that has room and may take it, and that
// one's position.
pub fn cheapest_host(hosts: [Group], group: Group, limit: Size) -> (Int, Size)? {
  most = limit - group.size()
  var best: (Int, Size)? = none
  for at, host in hosts {
    if host.season != group.season or host.size() > most { continue }
    cost = cost_of_joining(host.load, group.load)
    if best is some((least, _)) and least <= cost { continue }
    if not host.may_take(group) { continue }
    if cost == 0 { return (cost, at) }
    best = (cost, at)
  }

  best
}

pub fn cost_of_joining(first: Load, second: Load) -> Int {
  var joined = copy first
  joined.add(second)
  joined.cost() - first.cost() - second.cost()
}
