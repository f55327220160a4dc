// Searches for a better arrangement. Nothing here is trusted: plan.stet checks what it proposes.
//
// Moving one file out of a pack makes players download the rest again, and then the rest can be
// moved for free. So the search chooses whole packs to rebuild, and regroups their files.
import unicode
import ./forecast { Forecast, Load }
import ./game { Game, Packs, permanent_prefix, total_size }
import ./groups { Group }
import ./guests
import ./regrouping { regroup }
import ./rules
import ./selection { Candidate }

pub data Policy {
  // What one more pack has to save. Without this, every edited file would get a pack of its own.
  pack_cost: Size,
  budget: Size? = none,  // the most that players may have to download now
}

// Scales with the game, so that a generous size limit doesn't rule out every split.
pub fn usual_pack_cost(game: Game) -> Size {
  game_size = game.packs.map((_, files) => total_size(files)).sum()
  min(game.pack_limit / 10, game_size / 100)
}

pub fn arrange(game: Game, forecast: Forecast, policy: Policy) -> Packs {
  faults = rules.find_faults(game, game.packs)
  broken = Set.of(faults.oversized + faults.out_of_season)
  var candidates = List<Candidate>(), undecided = List<Rebuild>()
  for name, files in game.packs {
    if broken.has(name) { continue }
    current = forecast.pack_load(game, name, files)
    parts = regroup(game, forecast, policy.pack_cost, name, files)
    gain = gain_from(current, parts, policy)
    candidates.push(Candidate { name, size: current.size(), gain })
    if gain <= 0 and parts.any(part => not part.guests.is_empty()) {
      undecided.push(Rebuild { name, current, parts })
    }
  }

  left = selection.packs_to_leave(game, candidates, policy.budget)
  var packs = Packs(), regrouped = List<Group>()
  for name, files in without_duplicates(game, left, broken) {
    if left.has(name) {
      packs[name] = files
    } else {
      regrouped.append(regroup(game, forecast, policy.pack_cost, name, files))
    }
  }

  // A rebuild that doesn't pay by itself may do so once its guests can join these groups. A pack
  // with duplicates has been decided, since its rivals are rebuilt so that it can be left.
  duplicates = Set.of(faults.not_once)
  for rebuild in undecided {
    if game.packs[rebuild.name].any((path, _) => duplicates.has(path)) { continue }
    if add_if_it_pays(edit regrouped, rebuild, game.pack_limit, policy) {
      packs.swap_remove(rebuild.name)
    }
  }

  add_groups(edit packs, game, combine(regrouped, game.pack_limit, policy.pack_cost))
  packs
}

// Merges groups and settles their guests in turn, since what guests leave behind may no longer be
// worth a pack.
fn combine(take regrouped: List<Group>, limit: Size, pack_cost: Size) -> List<Group> {
  loop {
    regrouped = groups.merge(regrouped, limit, pack_cost)
    merged_cost = groups.total_cost(regrouped, pack_cost)
    guests.settle(edit regrouped, limit, pack_cost)
    if groups.total_cost(regrouped, pack_cost) == merged_cost { return regrouped }
  }
}

// A current pack, and the groups that it would become.
data Rebuild { name: Text, current: Load, parts: List<Group> }

// Adds a rebuild's parts, if it's within the budget, and gains something once its guests have
// settled among all the groups. Returns whether it did.
fn add_if_it_pays(
  edit regrouped: List<Group>,
  rebuild: Rebuild,
  limit: Size,
  policy: Policy,
) -> Bool {
  download = regrouped.sum(group => group.size()) + rebuild.current.size()
  if policy.budget is some(most) and download > most { return false }

  worth = rebuild.current.cost() - rebuild.current.size()
  if rebuild.parts.sum(part => part.load_without_guests().cost()) >= worth { return false }

  // Only a host's load matters, so the trial needn't copy every file in the game.
  first = regrouped.size
  var trial = regrouped.map(host => Group { season: host.season, name: host.name, load: host.load })
  trial.extend(rebuild.parts)
  guests.settle(edit trial, limit, policy.pack_cost, first)
  cost = groups.total_cost(trial, policy.pack_cost) - groups.total_cost(regrouped, policy.pack_cost)
  if cost >= worth { return false }

  regrouped.extend(rebuild.parts)
  guests.settle(edit regrouped, limit, policy.pack_cost, first)
  true
}

// Returns what rebuilding a pack as `parts` saves later, less what it costs now.
fn gain_from(current: Load, parts: [Group], policy: Policy) -> i128 {
  i128(current.cost() - current.size()) - groups.total_cost(parts, policy.pack_cost)
}

// Keeps one copy of each needed asset: in a pack that's left as it is, or else in the largest one
// that isn't broken, or else in the largest.
fn without_duplicates(game: Game, left: Set<Text>, broken: Set<Text>) -> Packs {
  sizes = Map.of_pairs(game.packs.map((name, files) => (name, total_size(files))))
  var packs = copy game.packs, kept = Set<Text>()
  for name in sizes.keys().sorted_by(name => (not left.has(name), broken.has(name), -sizes[name])) {
    packs[name].retain((path, _) => not game.needs.has(path) or kept.add(path))
  }

  packs
}

fn add_groups(edit packs: Packs, game: Game, take regrouped: List<Group>) {
  // Names are compared as a disk that ignores case would compare them.
  var taken = Set.of(game.pack_names().map(name => unicode.name_key(name)))
  for group in take regrouped {
    name = group.name else new_name(edit taken, group.season else permanent_prefix)
    packs[name] = Map.of_pairs(group.files().sorted_by(file => file.0[..]))
  }
}

fn new_name(edit taken: Set<Text>, prefix: Str) -> Text {
  var number = 1
  while not taken.add(unicode.name_key("{prefix}.{number}")) { number += 1 }
  "{prefix}.{number}"
}
