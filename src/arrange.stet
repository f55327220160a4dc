// Searches for a better arrangement. Nothing here is trusted: plan.stet checks what it proposes.
//
// Moving one file out of a pack makes players download the rest again, and then the rest can be
// moved for free. So the search chooses whole packs to rebuild, and regroups their files.
import unicode
import ./forecast { Forecast, Load }
import ./game { Files, Game, Packs, permanent_prefix, total_size }
import ./groups { Group }
import ./rules
import ./selection { Candidate }

pub data Policy {
  // What one more pack has to save. Without this, every edited file would get a pack of its own.
  pack_cost: Size,
  budget: Size? = none,  // the most that players may have to download now
}

// Scales with the game, so that a generous size limit doesn't rule out every split.
pub fn usual_pack_cost(game: Game) -> Size {
  game_size = game.packs.map((_, files) => total_size(files)).sum()
  min(game.pack_limit / 10, game_size / 100)
}

pub fn arrange(game: Game, forecast: Forecast, policy: Policy) -> Packs {
  faults = rules.find_faults(game, game.packs)
  broken = Set.of(faults.oversized + faults.out_of_season)
  var candidates = List<Candidate>()
  for name, files in game.packs {
    if broken.has(name) { continue }
    current = forecast.pack_load(game, name, files)
    gain = gain_from(current, regroup(game, forecast, policy, name, files), policy)
    candidates.push(Candidate { name, size: current.size(), gain })
  }

  left = selection.packs_to_leave(game, candidates, policy.budget)
  var packs = Packs(), regrouped = List<Group>()
  for name, files in without_duplicates(game, left, broken) {
    if left.has(name) {
      packs[name] = files
    } else {
      regrouped.append(regroup(game, forecast, policy, name, files))
    }
  }

  add_groups(edit packs, game, groups.merge(regrouped, game.pack_limit, policy.pack_cost))
  packs
}

// Returns what rebuilding a pack as `parts` saves later, less what it costs now. Each new pack
// is charged in full, which covers whatever merging it into another may cost.
fn gain_from(current: Load, parts: [Group], policy: Policy) -> i128 {
  saving = current.cost() - parts.sum(part => part.load.cost())
  i128(saving - current.size()) - i128(policy.pack_cost) * parts.count(part => part.name is none)
}

// Keeps one copy of each needed asset: in a pack that's left as it is, or else in the largest one
// that isn't broken, or else in the largest.
fn without_duplicates(game: Game, left: Set<Text>, broken: Set<Text>) -> Packs {
  sizes = Map.of_pairs(game.packs.map((name, files) => (name, total_size(files))))
  var packs = copy game.packs, kept = Set<Text>()
  for name in sizes.keys().sorted_by(name => (not left.has(name), broken.has(name), -sizes[name])) {
    packs[name].retain((path, _) => not game.needs.has(path) or kept.add(path))
  }

  packs
}

// Returns the season whose packs suit an asset, or none if it belongs in a permanent pack.
fn home_season(game: Game, path: Str) -> Text? {
  levels = game.needs[path]
  [season] = levels[0].seasons else return none
  if levels.all(level => level.seasons == levels[0].seasons) { season } else { none }
}

// Returns an item for each file that may move. Nobody has said who uses the files that no level
// lists, so they come first, as one item that's tied to their pack.
fn items_of(game: Game, forecast: Forecast, name: Str, files: Files) -> List<Group> {
  var fixed = Group { files: [], load: Load.empty(), season: game.season_of(name), name }
  var movable = List<Group>()
  for path in files.keys().sorted() {
    is_needed = game.needs.has(path)
    season = if is_needed { home_season(game, path) } else { fixed.season }
    load = forecast.file_load(game, path, files[path].size, season)
    item = Group { files: [(path, files[path])], load, season }
    if is_needed { movable.push(item) } else { fixed.absorb(item) }
  }

  if not fixed.files.is_empty() { movable.insert(0, fixed) }
  movable
}

// Divides one pack's files into groups that keep the rules, and that change at different times.
fn regroup(game: Game, forecast: Forecast, policy: Policy, name: Str, files: Files) -> List<Group> {
  var parts = List<Group>()
  for _, items in items_of(game, forecast, name, files).group_by(item => item.season) {
    for alike in groups.separate(items, policy.pack_cost) {
      parts.append(groups.fill(alike, game.pack_limit))
    }
  }

  // The largest group that can keep the pack's name does, so that few files move.
  season = game.season_of(name)
  if parts.all(part => part.name is none)
      and parts.find_max_by(part => (part.season == season, part.size())) is some(at)
      and parts[at].season == season {
    parts[at].name = name
  }

  parts
}

fn add_groups(edit packs: Packs, game: Game, take regrouped: List<Group>) {
  // Names are compared as a disk that ignores case would compare them.
  var taken = Set.of(game.packs.map((name, _) => unicode.name_key(name)))
  for group in take regrouped {
    name = group.name else new_name(edit taken, group.season else permanent_prefix)
    packs[name] = Map.of_pairs(group.files.sorted_by(file => file.0[..]))
  }
}

fn new_name(edit taken: Set<Text>, prefix: Str) -> Text {
  var number = 1
  while not taken.add(unicode.name_key("{prefix}.{number}")) { number += 1 }
  "{prefix}.{number}"
}
