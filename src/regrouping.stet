// Divides the files of one pack into groups.
import ./cutting { divide }
import ./forecast { Forecast }
import ./game { Files, Game }
import ./groups { Batch, Group, Guest }
import ./guests

// Returns the season whose packs suit an asset, or none if it belongs in a permanent pack.
fn home_season(game: Game, path: Str) -> Text? {
  levels = game.needs[path]
  [season] = levels[0].seasons else return none
  if levels.all(level => level.seasons == levels[0].seasons) { season } else { none }
}

// Returns the seasons whose assets are guests in this pack: if it's permanent, those that come to
// less than the pack cost, without their pinned assets.
fn small_seasons(game: Game, pack_cost: Size, name: Str, files: Files) -> Set<Text> {
  if game.season_of(name) is not none { return Set() }

  var sizes = Map<Text, Int>()
  for path, contents in files {
    if game.may_move(path) and home_season(game, path) is some(season) {
      sizes.get_or_insert(season, 0) += contents.size
    }
  }

  Set.of(sizes.filter((_, size) => size < pack_cost).keys())
}

// Returns an item for each file that may move. The others come first, as one item that's tied to
// their pack.
fn items_of(
  game: Game,
  forecast: Forecast,
  pack_cost: Size,
  name: Str,
  files: Files,
) -> List<Group> {
  small = small_seasons(game, pack_cost, name, files)
  var fixed = Group.empty(game.season_of(name), name)
  var movable = List<Group>()
  for path in files.keys().sorted() {
    may_move = game.may_move(path)
    season = if may_move { home_season(game, path) } else { fixed.season }
    contents = files[path]
    load = forecast.file_load(game, path, contents.size, season)
    item = if season is some(home) and small.has(home) {
      if_permanent = forecast.file_load(game, path, contents.size, none)
      guest = Guest {
        origin: name,
        file: (path, contents),
        season: home,
        if_permanent,
        if_seasonal: load,
      }

      Group.of_guests([guest], none)
    } else {
      Group.of_batch(Batch { origin: name, files: [(path, contents)], load }, season)
    }

    if may_move { movable.push(item) } else { fixed.absorb(item) }
  }

  if not fixed.is_empty() { movable.insert(0, fixed) }
  movable
}

// Divides one pack's files into groups that keep the rules, and that change at different times.
// Unless `keeps_name` is set, all of them leave the pack.
pub fn regroup(
  game: Game,
  forecast: Forecast,
  pack_cost: Size,
  name: Str,
  files: Files,
  keeps_name: Bool = true,
) -> List<Group> {
  limit = game.pack_limit
  items = items_of(game, forecast, pack_cost, name, files)
  var parts = divide(items, limit, pack_cost)
  leaving = guests.seasons_worth_a_pack(parts, pack_cost)
  if keeps_name { keep_name(edit parts, game, name) }

  // Once those guests have left, the rest may be better divided in another way.
  if not leaving.is_empty() {
    var apart = divide(items.map(item => guests.at_home(item, leaving)), limit, pack_cost)
    if keeps_name { keep_name(edit apart, game, name) }
    guests.settle(edit apart, limit, pack_cost)
    if (not keeps_name or apart.any(part => part.name is not none))
        and groups.total_cost(apart, pack_cost) <= groups.total_cost(parts, pack_cost) {
      return apart
    }
  }

  guests.settle(edit parts, limit, pack_cost)
  parts
}

// The largest group that can keep the pack's name does, so that few files move.
fn keep_name(edit parts: List<Group>, game: Game, name: Str) {
  season = game.season_of(name)
  if parts.all(part => part.name is none)
      and parts.find_max_by(part => (part.season == season, part.size())) is some(at)
      and parts[at].season == season {
    parts[at].name = name
  }
}
