// Chooses the packs to leave as players have them. They download everything else.
import bitset { BitSet }
import ./game { Game }

// A pack that players have, and that can be left or spared. `gain` is what having them download it
// again saves, in estimate and pack costs, less its size.
pub data Candidate {
  name: Text,
  size: Int,
  gain: i128,
  is_costly_to_spare: Bool,  // It has added assets, and moving them doesn't pay.
}

fn Candidate.is_worth_downloading(self) -> Bool { @gain > 0 or @is_costly_to_spare }

// Returns the names of the packs to leave. No two of them have the same needed asset.
pub fn packs_to_leave(game: Game, candidates: [Candidate], budget: Size?) -> Set<Text> {
  rivals = rivals_among(game, candidates)

  // Repairs come first. Leaving a pack means rebuilding its rivals, so prefer those that are large
  // beside their rivals.
  order = List
    .filled_by(candidates.size, at => Size(at))
    .sorted_by(at => F64(size_of(candidates, rivals[at])) / F64(candidates[at].size + 1))
  repaired = extended(BitSet.new(), order, rivals)

  // What remains of the budget goes where each byte gains the most. That could force sparing that
  // costs more than it makes room for, so it's also tried with those packs first.
  by_gain = order
    .filter(at => candidates[at].is_worth_downloading())
    .sorted_by(at => -F64(candidates[at].gain) / F64(max(candidates[at].size, 1)))
  var queues: List<List<Size>> = [by_gain.sorted_by(at => not candidates[at].is_costly_to_spare)]
  queues.push_unique(by_gain)

  // Once a pack is downloaded, it can give up its duplicates for free, and so its rivals may be
  // left after all.
  settled = order.filter(at => not candidates[at].is_worth_downloading())
  whole_game = size_without_duplicates(game)
  outcomes = queues.map(queue => {
    var left = copy repaired
    for next in queue {
      var trial = copy left
      if not trial.remove(next) { continue }
      trial = extended(trial, settled, rivals)
      saved = size_of(candidates, trial)
      if excess(whole_game - saved, budget) == 0 or saved >= size_of(candidates, left) {
        left = trial
      }
    }

    left
  })

  best = outcomes.min_by(left => {
    (
      excess(whole_game - size_of(candidates, left), budget),
      left.list().sum(at => candidates[at].gain),
    )
  }) else panic("there's a queue")

  Set.of(best.list().map(at => candidates[at].name))
}

fn excess(download: Int, budget: Size?) -> Int {
  if budget is some(most) and download > most { download - most } else { 0 }
}

// Returns, for each candidate, the others that have one of its needed assets.
fn rivals_among(game: Game, candidates: [Candidate]) -> List<BitSet> {
  var holders = Map<Text, List<Size>>()
  for at, candidate in candidates {
    for path, _ in game.installed()[candidate.name] {
      if game.needs.has(path) { holders.get_or_insert(path, []).push(at) }
    }
  }

  var rivals = List.filled(candidates.size, BitSet.new())
  for _, sharing in holders {
    members = BitSet.of(sharing)
    for at in sharing {
      rivals[at].add_all(members)
      rivals[at].remove(at)
    }
  }

  rivals
}

// Adds each of `more` in turn, unless a rival of it is already there.
fn extended(take left: BitSet, more: [Size], rivals: [BitSet]) -> BitSet {
  for at in more {
    if not rivals[at].has_any(left) { left.add(at) }
  }

  left
}

fn size_of(candidates: [Candidate], chosen: BitSet) -> Int {
  chosen.list().sum(at => candidates[at].size)
}

fn size_without_duplicates(game: Game) -> Int {
  var counted = Set<Text>(), total = 0
  for _, files in game.packs {
    for path, contents in files {
      if not game.needs.has(path) or counted.add(path) { total += contents.size }
    }
  }

  total
}
