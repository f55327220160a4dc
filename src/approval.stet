// The code that a preview prints, and that the studio gives back to approve it. Staging makes the
// plan again and compares codes, so there's no saved plan that could be edited or go stale.
import codec
import json
import sha256
import time { Date }
import ./plan { Plan }
import ./summary { summarize }

// The date is part of the code, so that a plan can be staged on a later day.
pub data Approval { planned_on: Date, fingerprint: Text }

const fingerprint_digits = 16

// Covers every file's contents, its pack before and after, and each pack's season.
pub fn Approval.of(plan: Plan) -> Approval {
  var hash = sha256.Sha256.new()
  for pack in summarize(plan) {  // They're sorted, so the search's order doesn't matter.
    name = pack.name
    hash.add(json.encode((name, pack.season)))
    hash.add(if plan.game.packs.get(name) is some(files) { json.encode(files) } else { "new" })
    hash.add(if plan.packs.get(name) is some(files) { json.encode(files) } else { "removed" })
  }

  digest = hash.digest()
  Approval {
    planned_on: plan.forecast.today,
    fingerprint: codec.hex(digest[..fingerprint_digits / 2]),
  }
}

pub fn Approval.covers(self, plan: Plan) -> Bool { self == Approval.of(plan) }

Approval is Shown {
  fn text(self) -> Text { "{@planned_on}-{@fingerprint}" }
}

pub Approval is FromText {
  misfit = "must be the approval code that the preview printed"

  fn read(text: Str) -> Approval? {
    (date, some(fingerprint)) = text.cut_last('-') else return none
    if fingerprint.size != fingerprint_digits { return none }
    Approval { planned_on: try Date.read(date), fingerprint }
  }
}
