// A plan is the only thing that's previewed or staged, and only this module can make one.
import time { Date }
import ./arrange
import ./clashes
import ./feasibility
import ./forecast { Forecast, Span }
import ./game { Game, Packs, Refusal, are_holders, belongs_to }
import ./inputs { Need, SeasonEntry }
import ./policy { Policy }
import ./rules

pub type Plan {
  pub readonly game: Game,
  pub readonly packs: Packs,
  pub readonly download: Int,
  pub readonly download_if_unchanged: Int,  // with nothing moved
  pub readonly is_over_budget_if_unchanged: Bool,
  pub readonly forecast: Forecast,
  pub readonly later: Int,  // estimated downloads with these packs
  pub readonly later_if_unchanged: Int,
}
  claim rules.has_each_asset_once(@game, @packs)
  claim rules.fits_limit(@game, @packs)
  claim rules.respects_seasons(@game, @packs)
  claim clashes.has_no_clash(@game, @game.packs) and clashes.has_no_clash(@game, @packs)
  claim clashes.has_no_name_clash(@game, @game.packs) and clashes.has_no_name_clash(@game, @packs)
  claim rules.keeps_files(@game.packs, @packs) and rules.keeps_files(@packs, @game.packs)
  claim rules.keeps_unlisted_in_place(@game, @game.packs, @packs)
  claim rules.keeps_unlisted_in_place(@game, @packs, @game.packs)
  claim rules.keeps_pins_in_place(@game, @game.packs, @packs)
  claim rules.keeps_pins_in_place(@game, @packs, @game.packs)
  claim rules.has_no_needless_host(@game, @packs)
  claim @download == rules.exact_download(@game.shipped else @game.packs, @packs)
  claim @download_if_unchanged
    == if @game.shipped is some(shipped) { rules.exact_download(shipped, @game.packs) } else { 0 }
  claim if rules.has_no_faults(@game, @game.packs) and not @is_over_budget_if_unchanged {
    @packs == @game.packs or @download + @later < @download_if_unchanged + @later_if_unchanged
  }

pub fn propose(take game: Game, today: Date, span: Span, policy: Policy) -> Plan {
  claim if succeeds { identical(result.game, old game) }
  claim if succeeds and policy.budget is some(budget) { result.download <= budget }
  claim if succeeds {
    result.is_over_budget_if_unchanged
      == (policy.budget is some(budget) and result.download_if_unchanged > budget)
  }

  claim if succeeds {
    result.later == result.forecast.later_downloads(result.game, result.packs)
      and result.later_if_unchanged
        == result.forecast.later_downloads(result.game, result.game.packs)
  }

  feasibility.refuse_if_impossible(game)
  forecast = Forecast(game, today, span)
  packs = arrange.arrange(game, forecast, policy)
  if not rules.check_is_sound(game, packs) {
    panic("the search proposed an arrangement that breaks the rules")
  }

  priced(game, packs, forecast, policy.budget)
}

// Adds up what an arrangement costs now and later. It has to be within the budget, and to pay for
// itself unless it's a repair.
fn priced(take game: Game, take packs: Packs, take forecast: Forecast, budget: Size?) -> Plan {
  proved require clashes.has_no_clash(game, game.packs)
  proved require clashes.has_no_name_clash(game, game.packs)
  proved require rules.is_sound(game, packs)

  download = rules.download_size(game.installed(), packs)
  download_if_unchanged = if game.shipped is some(shipped) {
    rules.download_size(shipped, game.packs)
  } else {
    0
  }

  is_over_budget_if_unchanged = budget is some(most) and download_if_unchanged > most
  is_repair = is_over_budget_if_unchanged or not rules.find_faults(game, game.packs).is_empty()
  if budget is some(most) and download > most {
    if not is_repair {
      panic("the search spent more than the budget on optional moves")
    }

    fail Refusal(
      "the cheapest repairs that were found take {download.with_commas()} bytes, which is over the budget"
    )
  }

  later = forecast.later_downloads(game, packs)
  later_if_unchanged = forecast.later_downloads(game, game.packs)
  pays = download + later < download_if_unchanged + later_if_unchanged
  if not (is_repair or packs == game.packs or pays) {
    panic("the search proposed moves that don't pay for themselves")
  }

  Plan {
    game,
    packs,
    download,
    download_if_unchanged,
    is_over_budget_if_unchanged,
    forecast,
    later,
    later_if_unchanged,
  }
}

// Returns the current pack to copy one of the plan's files from. A file that stays is copied from
// its own pack, since a duplicate elsewhere may have other permissions.
pub fn Plan.source_of(self, holders: Map<Text, Text>, pack: Text, path: Text) -> Text {
  proved require are_holders(holders, @game.packs)
  proved require @packs.has(pack) and @packs[pack].has(path)
  claim @game.packs.has(result) and @game.packs[result].get(path) == @packs[pack][path]
  claim @game.needs.has(path) or result == pack
  claim if @game.pins.has(path) { result == pack }

  stays = @game.packs.get(pack) is some(files) and files.has(path)
  source = if stays { pack } else { holders[path] }
  proof if @game.needs.has(path) { every_copy_matches_the_one_kept(self, source, pack, path) }
  source
}

// So dropping the extra copies of a needed asset loses nothing.
proof fn every_copy_matches_the_one_kept(plan: Plan, from: Text, to: Text, path: Text) {
  require plan.game.needs.has(path)
  require plan.game.packs.has(from) and plan.game.packs[from].has(path)
  require plan.packs.has(to) and plan.packs[to].has(path)
  claim plan.game.packs[from][path] == plan.packs[to][path]

  prove plan.packs.count((_, files) => files.has(path)) == 1
  prove every name, files in plan.packs {
    if files.has(path) { name == to }
  }

  prove any _, files in plan.packs { files.get(path) == plan.game.packs[from][path] }
}

// The harm that a pin is there to prevent: the start-up code finds its asset in the same pack.
pub proof fn pinned_assets_have_one_home(plan: Plan, path: Text, from: Text, to: Text) {
  require plan.game.needs.has(path)
  require plan.game.packs.has(from) and plan.game.packs[from].has(path)
  require plan.packs.has(to) and plan.packs[to].has(path)
  claim if plan.game.pins.has(path) { from == to }

  if not plan.game.pins.has(path) { return }
  prove plan.packs.has(from) and plan.packs[from].has(path)
  prove plan.packs.count((_, files) => files.has(path)) == 1
}

// The harm that the rule about hosts is there to prevent: players don't download a pack that they
// have, unless the studio changed it or it gives up a file.
pub proof fn packs_that_give_nothing_up_are_unchanged(plan: Plan, pack: Text) {
  require plan.game.packs.has(pack) and plan.game.installed().get(pack) == plan.game.packs[pack]
  require plan.packs.has(pack)
  require every path, _ in plan.game.packs[pack] { plan.packs[pack].has(path) }
  claim not rules.is_downloaded(plan.game.installed(), pack, plan.packs[pack])
}

// The harm that the rule about seasons is there to prevent, in the spec's own words.
pub proof fn permanent_levels_need_no_seasonal_pack(plan: Plan, pack: Text, path: Text) {
  require plan.packs.has(pack) and plan.packs[pack].has(path) and plan.game.needs.has(path)
  require any level in plan.game.needs[path] { level.seasons.is_empty() }
  claim every season in plan.game.seasons { not belongs_to(pack, season.name, season.packs) }
}

// The same in terms of the studio's own lists: if a level needs an asset from a season's pack, then
// that season lists the level, and no other does.
pub proof fn seasonal_packs_serve_only_their_levels(
  plan: Plan,
  needs: [Need],
  entries: [SeasonEntry],
  need: Need,
  owner: SeasonEntry,
  pack: Text,
) {
  require inputs.matches_lists(plan.game, needs, entries), needs.has(need), entries.has(owner)
  require plan.packs.has(pack) and plan.packs[pack].has(need.asset)
  require belongs_to(pack, owner.name, owner.packs)
  claim any entry in entries { entry.levels.has(need.level) }
  claim every entry in entries {
    if entry.levels.has(need.level) { entry.name == owner.name }
  }

  at = entries.find(owner) else return
  season = plan.game.seasons[at]

  // The game's season is the same as the list's entry, so it owns the pack too.
  prove season.name == owner.name and belongs_to(pack, season.name, season.packs)
  level = plan.game.needs[need.asset].first_where(each => each.name == need.level) else return

  // The plan's rule leaves the level only this season, and the level has every season that lists
  // it.
  prove level.seasons.size == 1 and level.seasons[0] == owner.name
  prove level.seasons.has(owner.name)
  prove every entry in entries {
    if entry.levels.has(need.level) { level.seasons.has(entry.name) }
  }
}

// No row of the levels file is left out of the rule that an asset is in exactly one pack.
pub proof fn listed_assets_are_in_one_pack(plan: Plan, needs: [Need], entries: [SeasonEntry]) {
  require inputs.matches_lists(plan.game, needs, entries)
  claim every need in needs { plan.packs.count((_, files) => files.has(need.asset)) == 1 }
}
