// What can be done with one pack, and what each action costs by itself.
import ./forecast { Forecast, Load }
import ./game { Files, Game, total_size }
import ./groups { Batch, Group }
import ./regrouping { regroup }
import ./rules

// To spare a pack is to move just its added assets, so that it's the same as the one that shipped.
// Ties go in this order.
pub type Action = leave | spare | rebuild

// What an action makes of a pack.
pub data Outcome {
  action: Action,
  unchanged: Load? = none,  // the pack, if it ends up as players have it
  parts: List<Group> = [],  // what players download
}

pub fn Outcome.download(self) -> Int { @parts.sum(part => part.size()) }

// Returns the part of its cost that's the same wherever its parts go.
pub fn Outcome.fixed_cost(self) -> Int { @download() + (@unchanged?.cost() else 0) }

// Adds up the download, the estimate and the pack costs.
pub fn Outcome.cost(self, pack_cost: Size) -> i128 {
  i128(@fixed_cost()) + groups.total_cost(@parts, pack_cost)
}

// No hosts for its parts can bring its cost below this.
pub fn Outcome.least_cost(self) -> Int {
  @fixed_cost() + @parts.sum(part => part.load_without(:all_guests).cost())
}

// Returns the outcomes that keep the rules, in the order of their actions. `files` are the pack's
// current files, less any duplicates that it has to drop.
fn outcomes_for(
  game: Game,
  forecast: Forecast,
  pack_cost: Size,
  name: Str,
  files: Files,
) -> List<Outcome> {
  var outcomes = List<Outcome>()
  if files.size == game.packs[name].size and fits_limit_and_season(game, name, files) {
    load = forecast.pack_load(game, name, files)
    if rules.is_downloaded(game.installed(), name, files) {
      batch = Batch { origin: name, files: files.map((path, contents) => (path, contents)), load }
      var whole = Group.of_batch(batch, game.season_of(name))
      whole.name = name
      outcomes.push(Outcome { action: :leave, parts: [whole] })
    } else {
      outcomes.push(Outcome { action: :leave, unchanged: load })
    }
  }

  if game.shipped?.get(name) is some(shipped) and can_spare(game, name, shipped, files) {
    added = files.filter((path, _) => not shipped.has(path))
    outcomes.push(Outcome {
      action: :spare,
      unchanged: forecast.pack_load(game, name, shipped),
      parts: regroup(game, forecast, pack_cost, name, added, keeps_name: false),
    })
  }

  var parts = regroup(game, forecast, pack_cost, name, files)
  if game.installed().get(name) is some(installed)
      and has_all(game.packs[name], installed)
      and edit parts.first_where(part => part.name is not none) is some(named) {
    named.compare_with(installed)
  }

  outcomes.push(Outcome { action: :rebuild, parts })
  outcomes
}

fn can_spare(game: Game, name: Str, shipped: Files, files: Files) -> Bool {
  game.packs[name].size > shipped.size
    and has_all(files, shipped)
    and files.all((path, _) => shipped.has(path) or game.may_move(path))
    and fits_limit_and_season(game, name, shipped)
}

fn has_all(files: Files, wanted: Files) -> Bool {
  wanted.all((path, contents) => files.get(path) == contents)
}

pub fn fits_limit_and_season(game: Game, name: Str, files: Files) -> Bool {
  total_size(files) <= game.pack_limit and rules.check_suits_its_season(game, name, files)
}

// A current pack's outcomes, and the one that's chosen so far.
pub data Choice {
  pack: Text,
  has_changed: Bool,  // since shipping, before any moves
  outcomes: List<Outcome>,
  chosen: Size,
  is_final: Bool = false,  // It mustn't be reconsidered.
}

pub fn Choice.outcome(self) -> read Outcome { @outcomes[@chosen] }

pub fn Choice.most_to_gain(self, pack_cost: Size) -> i128 {
  least = @outcomes.map(outcome => outcome.least_cost()).min() else panic("any pack can be rebuilt")
  @outcome().cost(pack_cost) - least
}

pub fn Choice.find(self, action: Action) -> Size? {
  @outcomes.find_where(outcome => outcome.action == action)
}

// Finds the outcome that leaves the pack as players have it. There's at most one.
pub fn Choice.find_unchanged(self) -> Size? {
  @outcomes.find_where(outcome => outcome.unchanged is not none)
}

pub fn Choice.cheapest(
  game: Game,
  forecast: Forecast,
  pack_cost: Size,
  pack: Str,
  files: Files,
) -> Choice {
  outcomes = outcomes_for(game, forecast, pack_cost, pack, files)
  chosen =
    outcomes.find_min_by(outcome => outcome.cost(pack_cost)) else panic("any pack can be rebuilt")
  Choice {
    pack,
    has_changed: rules.is_downloaded(game.installed(), pack, game.packs[pack]),
    outcomes,
    chosen,
  }
}
