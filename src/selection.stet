// Chooses the packs to leave as they are. Players download everything else.
import bitset { BitSet }
import ./game { Game }

// A pack that fits the limit and suits its season. `gain` is what rebuilding it saves later, less
// what that costs now.
pub data Candidate { name: Text, size: Int, gain: i128 }

// Returns the names of the packs to leave. No two of them have the same needed asset.
pub fn packs_to_leave(game: Game, candidates: [Candidate], budget: Size?) -> Set<Text> {
  rivals = rivals_among(game, candidates)

  // Repairs come first. Leaving a pack means rebuilding its rivals, so prefer those that are large
  // beside their rivals.
  order = List
    .filled_by(candidates.size, at => Size(at))
    .sorted_by(at => F64(size_of(candidates, rivals[at])) / F64(candidates[at].size + 1))
  var left = extended(BitSet.new(), order, rivals)

  // What remains of the budget goes where each byte gains the most. Once a pack is rebuilt, it can
  // give up its duplicates for free, and so its rivals may be left after all.
  settled = order.filter(at => candidates[at].gain <= 0)
  worthwhile = order.filter(at => candidates[at].gain > 0)
  whole_game = size_without_duplicates(game)
  for next in worthwhile.sorted_by(at => -F64(candidates[at].gain) / F64(candidates[at].size)) {
    var trial = copy left
    if not trial.remove(next) { continue }
    trial = extended(trial, settled, rivals)
    spared = size_of(candidates, trial)
    is_over_budget = budget is some(most) and whole_game - spared > most
    if not is_over_budget or spared >= size_of(candidates, left) { left = trial }
  }

  Set.of(left.list().map(at => candidates[at].name))
}

// Returns, for each candidate, the others that have one of its needed assets.
fn rivals_among(game: Game, candidates: [Candidate]) -> List<BitSet> {
  var holders = Map<Text, List<Size>>()
  for at, candidate in candidates {
    for path, _ in game.packs[candidate.name] {
      if game.needs.has(path) { holders.get_or_insert(path, []).push(at) }
    }
  }

  var rivals = List.filled(candidates.size, BitSet.new())
  for _, sharing in holders {
    members = BitSet.of(sharing)
    for at in sharing {
      rivals[at].add_all(members)
      rivals[at].remove(at)
    }
  }

  rivals
}

// Adds each of `more` in turn, unless a rival of it is already there.
fn extended(take left: BitSet, more: [Size], rivals: [BitSet]) -> BitSet {
  for at in more {
    if not rivals[at].has_any(left) { left.add(at) }
  }

  left
}

fn size_of(candidates: [Candidate], chosen: BitSet) -> Int {
  chosen.list().sum(at => candidates[at].size)
}

fn size_without_duplicates(game: Game) -> Int {
  var counted = Set<Text>(), total = 0
  for _, files in game.packs {
    for path, contents in files {
      if not game.needs.has(path) or counted.add(path) { total += contents.size }
    }
  }

  total
}
