// What a plan does to each pack. The preview, the manifest and the approval code all start from it.
import unicode
import ./game { Files, Packs, is_season_of, total_size }
import ./plan { Plan }
import ./rules

pub type Status = new | changed | unchanged | removed

// The files and bytes are those after the moves.
pub data PackSummary { name: Text, season: Text?, status: Status, file_count: Int, bytes: Int }

// Each shipped, current or staged pack is described once, and those that are called new or
// changed add up to the download.
pub spec fn is_summary_of(plan: Plan, packs: [PackSummary]) -> Bool {
  packs.all_distinct(pack => pack.name)
    and mentions_all(packs, plan.game.installed())
    and mentions_all(packs, plan.game.packs)
    and mentions_all(packs, plan.packs)
    and packs.sum(downloaded_bytes) == plan.download
    and every pack in packs { is_accurate(plan, pack) }
}

spec fn mentions_all(packs: [PackSummary], arrangement: Packs) -> Bool {
  every name, _ in arrangement {
    any pack in packs { pack.name == name }
  }
}

spec fn downloaded_bytes(pack: PackSummary) -> Int {
  if pack.status is :new | :changed { pack.bytes } else { 0 }
}

spec fn is_accurate(plan: Plan, pack: PackSummary) -> Bool {
  (before, after) = (plan.game.shipped else plan.game.packs, plan.packs)
  name = pack.name
  has_right_status = match pack.status {
    :new => not before.has(name) and after.has(name)
    :changed => before.has(name) and after.has(name) and before[name] != after[name]
    :unchanged => before.has(name) and after.has(name) and before[name] == after[name]
    :removed => (before.has(name) or plan.game.packs.has(name)) and not after.has(name)
  }

  has_right_size = match after.get(name) {
    some(files) =>
      pack.file_count == files.size and pack.bytes == files.values().sum(contents => contents.size)
    none => pack.file_count == 0 and pack.bytes == 0
  }

  has_right_status and has_right_size and is_season_of(plan.game, name, pack.season)
}

// Returns the packs in order of their names.
pub fn summarize(plan: Plan) -> List<PackSummary> {
  claim is_summary_of(plan, result)

  staged = staged_packs(plan)
  removed = removed_packs(plan)
  packs = staged + removed
  prove packs.all_distinct(pack => pack.name)
  prove packs.sum(downloaded_bytes) == plan.download
  prove is_summary_of(plan, packs)
  packs.sorted_by(pack => pack.name[..])
}

fn staged_packs(plan: Plan) -> List<PackSummary> {
  claim result.all_distinct(pack => pack.name) and mentions_all(result, plan.packs)
  claim every pack in result { plan.packs.has(pack.name) and is_accurate(plan, pack) }
  claim result.sum(downloaded_bytes) == plan.download

  plan.packs.map((name, files) => PackSummary {
    name,
    season: plan.game.season_of(name),
    status: status_of(plan.game.installed(), name, files),
    file_count: files.size,
    bytes: total_size(files),
  })
}

fn status_of(before: Packs, name: Str, files: Files) -> Status {
  if not rules.is_downloaded(before, name, files) { return :unchanged }
  if before.has(name) { :changed } else { :new }
}

fn removed_packs(plan: Plan) -> List<PackSummary> {
  claim result.all_distinct(pack => pack.name)
  claim every name, _ in plan.game.packs {
    plan.packs.has(name) or any pack in result { pack.name == name }
  }

  claim every name, _ in plan.game.installed() {
    plan.packs.has(name) or any pack in result { pack.name == name }
  }

  claim every pack in result { pack.status == :removed and is_accurate(plan, pack) }

  names = plan.game.pack_names().filter(name => not plan.packs.has(name))
  names.map(name => PackSummary {
    name,
    season: plan.game.season_of(name),
    status: :removed,
    file_count: 0,
    bytes: 0,
  })
}

// Returns the pack of this name that a player has, after downloading the packs that are called new
// or changed, and dropping those that are called removed.
spec fn after_update(plan: Plan, packs: [PackSummary], name: Text) -> Files? {
  if any pack in packs { pack.name == name and pack.status is :removed } { return none }
  if any pack in packs { pack.name == name and pack.status is :new | :changed } {
    return plan.packs.get(name)
  }

  (plan.game.shipped else plan.game.packs).get(name)
}

// The harm that a wrong status would do: no player is left with a stale, missing or extra pack.
pub proof fn players_end_up_with_the_staged_packs(plan: Plan, packs: [PackSummary], name: Text) {
  require is_summary_of(plan, packs)
  claim after_update(plan, packs, name) == plan.packs.get(name)
}

// So that also holds on a disk that ignores case: downloading or dropping one pack never replaces
// or deletes a staged one.
pub proof fn no_entry_is_taken_for_a_staged_pack(plan: Plan, packs: [PackSummary], staged: Text) {
  require is_summary_of(plan, packs), plan.packs.has(staged)
  claim every pack in packs {
    if unicode.name_key(pack.name) == unicode.name_key(staged) { pack.name == staged }
  }
}
