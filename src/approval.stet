// The code that a preview prints, and that the studio gives back to approve it. Staging makes the
// plan again and compares codes, so there's no saved plan that could be edited or go stale.
import codec
import json
import sha256
import time { Date }
import ./plan { Plan }
import ./summary { summarize }

// The date is part of the code, so that a plan can be staged on a later day.
pub data Approval {
  planned_on: Date,
  fingerprint: Text,
  download: Int?,  // if the plan is against shipped packs
}

const fingerprint_digits = 16

// Covers every file's contents, its pack before and after, and each pack's season. The shipped
// packs only count through the download.
pub fn Approval.of(plan: Plan) -> Approval {
  var hash = sha256.Sha256.new()
  for pack in summarize(plan) {  // They're sorted, so the search's order doesn't matter.
    name = pack.name
    if not (plan.game.packs.has(name) or plan.packs.has(name)) { continue }
    hash.add(json.encode((name, pack.season)))
    hash.add(if plan.game.packs.get(name) is some(files) { json.encode(files) } else { "new" })
    hash.add(if plan.packs.get(name) is some(files) { json.encode(files) } else { "removed" })
  }

  digest = hash.digest()
  Approval {
    planned_on: plan.forecast.today,
    fingerprint: codec.hex(digest[..fingerprint_digits / 2]),
    download: if plan.game.shipped is none { none } else { plan.download },
  }
}

pub fn Approval.covers(self, plan: Plan) -> Bool {
  claim if result { (@download is none) == (plan.game.shipped is none) }
  claim if result and @download is some(bytes) { bytes == plan.download }

  self == Approval.of(plan)
}

Approval is Shown {
  fn text(self) -> Text {
    suffix = if @download is some(bytes) { "-{bytes}" } else { "" }
    "{@planned_on}-{@fingerprint}{suffix}"
  }
}

pub Approval is FromText {
  misfit = "must be the approval code that the preview printed"

  fn read(text: Str) -> Approval? {
    fields = text.split('-').list()
    [year, month, day, fingerprint, ..] = fields else return none
    if fingerprint.size != fingerprint_digits { return none }
    download: Int? = match fields[4..] {
      [] => none
      [digits] => try digits.parse_digits(10)
      else => return none
    }

    Approval { planned_on: try Date.read("{year}-{month}-{day}"), fingerprint, download }
  }
}
