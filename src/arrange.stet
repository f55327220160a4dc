// Searches for a better arrangement. Nothing here is trusted: plan.stet checks what it proposes.
//
// Moving one file out of a pack makes players download the rest again, and then the rest can be
// moved for free. So the search chooses whole packs to leave, spare or rebuild, and regroups the
// files that are downloaded.
import unicode
import ./choices { Choice, fits_limit_and_season }
import ./forecast { Forecast }
import ./game { Game, Packs, permanent_prefix, total_size }
import ./groups { Group }
import ./guests
import ./layout { Layout }
import ./policy { Policy }
import ./rules
import ./selection { Candidate }

pub fn arrange(game: Game, forecast: Forecast, policy: Policy) -> Packs {
  (limit, pack_cost) = (game.pack_limit, policy.pack_cost)
  choices = first_choices(game, forecast, policy)
  parts = choices.flat_map(choice => choice.outcome().parts)
  var layout = Layout { choices, groups: parts, limit, policy }
  is_release = layout.choices.any(choice => choice.has_changed)
  if not is_release {
    // A rebuild that doesn't pay by itself may do so once its guests can join these groups.
    for edit choice in layout.choices {
      if not choice.is_final {
        rebuild_if_it_pays(edit layout.groups, edit choice, limit, policy)
      }
    }
  }

  // Combining the groups can make room in a host, and so make another switch pay.
  loop {
    layout.groups = combine(take layout.groups, limit, pack_cost)
    if not (is_release and layout.improve()) { break }
  }

  var packs = game.packs.filter((_, files) => files.is_empty())
  for choice in layout.choices {
    if choice.outcome().unchanged is not none { packs[choice.pack] = game.installed()[choice.pack] }
  }

  add_groups(edit packs, game, layout.groups)
  packs
}

// Chooses for each pack that has files, as if none of its new packs could be shared.
fn first_choices(game: Game, forecast: Forecast, policy: Policy) -> List<Choice> {
  pack_cost = policy.pack_cost
  var choices = game.packs.filter_map((name, files) => {
    if files.is_empty() { none } else { Choice.cheapest(game, forecast, pack_cost, name, files) }
  })

  candidates = choices.filter_map(choice => candidate_for(choice, pack_cost))
  unchanged = selection.packs_to_leave(game, candidates, policy.budget)
  can_be_spared =
    Set.of(choices.filter_map(choice => choice.find(:spare).map(_ => copy choice.pack)))
  remaining = without_duplicates(game, unchanged, can_be_spared)
  copies = rules.count_copies(game.packs)
  for edit choice in choices {
    name = copy choice.pack
    if remaining[name].size < game.packs[name].size {
      choice = Choice.cheapest(game, forecast, pack_cost, name, remaining[name])
    }

    if unchanged.has(name) {
      choice.chosen = choice.find_unchanged() else panic("it has kept its shipped files")

      // Its rivals are rebuilt so that it can be unchanged.
      choice.is_final =
        game.installed()[name].any((path, _) => copies[path] > 1 and game.needs.has(path))
    }
  }

  choices
}

fn candidate_for(choice: Choice, pack_cost: Size) -> Candidate? {
  kept = choice.outcomes[try choice.find_unchanged()]
  gains = choice.outcomes.filter_map(outcome => {
    if outcome.unchanged is not none { return none }
    (outcome.action, kept.cost(pack_cost) - outcome.cost(pack_cost))
  })

  Candidate {
    name: choice.pack,
    size: (try kept.unchanged).size(),
    gain: try gains.map(((_, gain)) => gain).max(),
    is_costly_to_spare: gains.any(((action, gain)) => action == :leave and gain >= 0),
  }
}

// Merges groups and settles their guests in turn, since what guests leave behind may no longer be
// worth a pack.
fn combine(take regrouped: List<Group>, limit: Size, pack_cost: Size) -> List<Group> {
  loop {
    regrouped = groups.merge(regrouped, limit, pack_cost)
    merged_cost = groups.total_cost(regrouped, pack_cost)
    guests.settle(edit regrouped, limit, pack_cost)
    if groups.total_cost(regrouped, pack_cost) == merged_cost { return regrouped }
  }
}

// Rebuilds an unchanged pack for its guests, if that's within the budget, and gains something once
// they have settled among all the groups.
fn rebuild_if_it_pays(
  edit regrouped: List<Group>,
  edit choice: Choice,
  limit: Size,
  policy: Policy,
) {
  current = choice.outcome().unchanged else return
  at = choice.find(:rebuild) else panic("any pack can be rebuilt")
  parts = choice.outcomes[at].parts
  if parts.all(part => part.guests.is_empty()) { return }

  download = regrouped.sum(group => group.size()) + current.size()
  if policy.budget is some(most) and download > most { return }

  // One that pays by itself has already had its turn.
  worth = current.cost() - current.size()
  if groups.total_cost(parts, policy.pack_cost) < worth { return }
  if parts.sum(part => part.load_without_guests().cost()) >= worth { return }

  first = regrouped.size
  var trial = regrouped.map(host => host.as_host())
  trial.extend(parts)
  guests.settle(edit trial, limit, policy.pack_cost, first)
  cost = groups.total_cost(trial, policy.pack_cost) - groups.total_cost(regrouped, policy.pack_cost)
  if cost >= worth { return }

  regrouped.extend(parts)
  guests.settle(edit regrouped, limit, policy.pack_cost, first)
  choice.chosen = at
}

// Keeps one copy of each needed asset. A shipped copy is best, if its pack stays unchanged or could
// be spared. Next is one in the largest pack that isn't broken, or else in the largest. One that
// was added to a pack that could be spared is worst, and more so the larger that pack is.
fn without_duplicates(game: Game, unchanged: Set<Text>, can_be_spared: Set<Text>) -> Packs {
  order = game.packs
    .map((name, files) => {
      size = if can_be_spared.has(name) { total_size(files) } else { -total_size(files) }
      (name, (can_be_spared.has(name), not fits_limit_and_season(game, name, files), size))
    })
    .sorted_by(((_, rank)) => rank)
    .map(((name, _)) => name)
  var homes = Map<Text, Text>()
  for name in unchanged.keys() + order.reversed().filter(name => can_be_spared.has(name)) {
    for path, _ in game.installed()[name] {
      if not homes.has(path) { homes[path] = name }
    }
  }

  var packs = copy game.packs
  for name in order {
    packs[name].retain(
      (path, _) => not game.needs.has(path) or homes.get_or_insert(path, name) == name
    )
  }

  packs
}

fn add_groups(edit packs: Packs, game: Game, take regrouped: List<Group>) {
  // Names are compared as a disk that ignores case would compare them.
  var taken = Set.of(game.pack_names().map(name => unicode.name_key(name)))
  for group in take regrouped {
    name = group.name else new_name(edit taken, group.season else permanent_prefix)
    packs[name] = Map.of_pairs(group.files().sorted_by(file => file.0[..]))
  }
}

fn new_name(edit taken: Set<Text>, prefix: Str) -> Text {
  var number = 1
  while not taken.add(unicode.name_key("{prefix}.{number}")) { number += 1 }
  "{prefix}.{number}"
}
