// Cuts a pack's items into groups. An item is a group that's never cut, and is usually one file.
import ./forecast { Load }
import ./groups { Group }

// Each group is of one season and within the limit, and its items change at about the same times.
pub fn divide(items: [Group], limit: Size, pack_cost: Size) -> List<Group> {
  var parts = List<Group>()
  for _, of_season in items.group_by(item => item.season) {
    for alike in separate(of_season, pack_cost) { parts.append(fill(alike, limit)) }
  }

  parts
}

// Gathers items of one season, each into the first group that has room. Items come in order of
// their paths, so folders mostly stay together.
fn fill(take items: List<Group>, limit: Size) -> List<Group> {
  var groups = List<Group>()
  for item in take items {
    room_needed = item.size()
    match groups.find_where(group => group.size() <= limit - room_needed) {
      some(at) => groups[at].absorb(item)
      none => groups.push(item)
    }
  }

  groups
}

// Divides items in two, and then each half again, for as long as a cut saves more than `pack_cost`.
fn separate(items: [Group], pack_cost: Size) -> List<List<Group>> {
  var parts = List<List<Group>>()
  var waiting: List<List<Size>> = [List.filled_by(items.size, at => Size(at))]
  while waiting.pop() is some(members) {
    if best_cut(items, members) is some(cut) and cut.saving > pack_cost {
      waiting.push(cut.order[cut.at..].sorted())
      waiting.push(cut.order[..cut.at].sorted())
    } else {
      parts.push(members.map(at => items[at]))
    }
  }

  parts
}

// A division of items into those before `at` in this order, and the rest.
data Cut { order: List<Size>, at: Size, saving: Int }

// Tries each cut of three orders. By path finds folders that change together, by number of changes
// parts busy files from stable ones, and by last change finds expiring files and one-off batches.
fn best_cut(items: [Group], members: [Size]) -> Cut? {
  orders: List<List<Size>> = [
    copy members,
    members.sorted_by(at => (items[at].load.known_days.count(), items[at].load.known_days.key())),
    members.sorted_by(
      at => (items[at].load.known_days.last() else 0, items[at].load.known_days.key())
    ),
  ]

  var best: Cut? = none
  for order in take orders {
    heads = running_costs(items, order)
    tails = running_costs(items, order.reversed()).reversed()
    costs = List.filled_by(order.size, at => heads[at] + tails[at])
    at = try costs.find_min_by(cost => cost)
    saving = costs[0] - costs[at]
    if saving > (best?.saving else 0) { best = Cut { order, at, saving } }
  }

  best
}

// Returns the cost of a pack of the first n items, for each n from 0 to all of them.
fn running_costs(items: [Group], order: [Size]) -> List<Int> {
  var load = Load.empty(), costs: List<Int> = [0]
  for at in order {
    load.add(items[at].load)
    costs.push(load.known_cost())
  }

  costs
}
