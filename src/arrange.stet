// Searches for a better arrangement. Nothing here is trusted: plan.stet checks what it proposes.
//
// Moving one file out of a pack makes players download the rest again, and then the rest can be
// moved for free. So the search chooses whole packs to leave, spare or rebuild, and regroups the
// files that are downloaded.
import unicode
import ./choices { Choice, fits_limit_and_season }
import ./forecast { Forecast }
import ./game { Game, Packs, permanent_prefix, total_size }
import ./groups { Group }
import ./layout { Layout }
import ./policy { Policy }
import ./rules
import ./selection { Candidate }

pub fn arrange(game: Game, forecast: Forecast, policy: Policy) -> Packs {
  var layout = Layout(first_choices(game, forecast, policy), game.pack_limit, policy)
  layout.improve()

  var packs = game.packs.filter((_, files) => files.is_empty())
  for choice in layout.choices {
    if choice.outcome().unchanged is not none { packs[choice.pack] = game.installed()[choice.pack] }
  }

  add_groups(edit packs, game, layout.groups)
  packs
}

// Chooses for each pack that has files, as if none of its new packs could be shared.
fn first_choices(game: Game, forecast: Forecast, policy: Policy) -> List<Choice> {
  pack_cost = policy.pack_cost
  var choices = game.packs.filter_map((name, files) => {
    if files.is_empty() { none } else { Choice.cheapest(game, forecast, pack_cost, name, files) }
  })

  candidates = choices.filter_map(choice => candidate_for(choice, pack_cost))
  unchanged = selection.packs_to_leave(game, candidates, policy.budget)
  can_be_spared =
    Set.of(choices.filter_map(choice => choice.find(:spare).map(_ => copy choice.pack)))
  remaining = without_duplicates(game, unchanged, can_be_spared)
  copies = rules.count_copies(game.packs)
  for edit choice in choices {
    name = copy choice.pack
    if remaining[name].size < game.packs[name].size {
      choice = Choice.cheapest(game, forecast, pack_cost, name, remaining[name])
    }

    if unchanged.has(name) {
      choice.chosen = choice.find_unchanged() else panic("it has kept its shipped files")

      // Its rivals are rebuilt so that it can be unchanged.
      choice.is_final =
        game.installed()[name].any((path, _) => copies[path] > 1 and game.needs.has(path))
    }
  }

  choices
}

fn candidate_for(choice: Choice, pack_cost: Size) -> Candidate? {
  kept = choice.outcomes[try choice.find_unchanged()]
  gains = choice.outcomes.filter_map(outcome => {
    if outcome.unchanged is not none { return none }
    (outcome.action, kept.cost(pack_cost) - outcome.cost(pack_cost))
  })

  Candidate {
    name: choice.pack,
    size: (try kept.unchanged).size(),
    gain: try gains.map(((_, gain)) => gain).max(),
    is_costly_to_spare: gains.any(((action, gain)) => action == :leave and gain >= 0),
  }
}

// Keeps one copy of each needed asset. A shipped copy is best, if its pack stays unchanged or could
// be spared. Next is one in the largest pack that isn't broken, or else in the largest. One that
// was added to a pack that could be spared is worst, and more so the larger that pack is.
fn without_duplicates(game: Game, unchanged: Set<Text>, can_be_spared: Set<Text>) -> Packs {
  order = game.packs
    .map((name, files) => {
      size = if can_be_spared.has(name) { total_size(files) } else { -total_size(files) }
      (name, (can_be_spared.has(name), not fits_limit_and_season(game, name, files), size))
    })
    .sorted_by(((_, rank)) => rank)
    .map(((name, _)) => name)
  var homes = Map<Text, Text>()
  for name in unchanged.keys() + order.reversed().filter(name => can_be_spared.has(name)) {
    for path, _ in game.installed()[name] {
      if not homes.has(path) { homes[path] = name }
    }
  }

  var packs = copy game.packs
  for name in order {
    packs[name].retain(
      (path, _) => not game.needs.has(path) or homes.get_or_insert(path, name) == name
    )
  }

  packs
}

fn add_groups(edit packs: Packs, game: Game, take regrouped: List<Group>) {
  // Names are compared as a disk that ignores case would compare them.
  var taken = Set.of(game.pack_names().map(name => unicode.name_key(name)))
  for group in take regrouped {
    name = group.name else new_name(edit taken, group.season else permanent_prefix)
    packs[name] = Map.of_pairs(group.files().sorted_by(file => file.0[..]))
  }
}

fn new_name(edit taken: Set<Text>, prefix: Str) -> Text {
  var number = 1
  while not taken.add(unicode.name_key("{prefix}.{number}")) { number += 1 }
  "{prefix}.{number}"
}
