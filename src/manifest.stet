// Tells the studio's build which staged packs to build, and which of them are seasonal.
import json
import ./plan { Plan }
import ./summary { PackSummary, Status, summarize }

data Manifest { download_bytes: Int, packs: List<Entry> }
data Entry { name: Text, season: Text?, status: Status, bytes: Int }

Manifest is json.Json
Entry is json.Json { writes_null = true }

pub fn render(plan: Plan) -> Text {
  claim json.means(result, manifest_of(plan))

  json.pretty(json.encode(manifest_of(plan))) + "\n"
}

fn manifest_of(plan: Plan) -> Manifest {
  claim result.download_bytes == plan.download
  claim are_entries_for(result.packs, summarize(plan))

  packs = summarize(plan).map(pack => Entry {
    name: pack.name,
    season: pack.season,
    status: pack.status,
    bytes: pack.bytes,
  })

  Manifest { download_bytes: plan.download, packs }
}

spec fn are_entries_for(entries: [Entry], packs: [PackSummary]) -> Bool {
  entries.size == packs.size and every at, pack in packs {
    entries[at].name == pack.name
      and entries[at].season == pack.season
      and entries[at].status == pack.status
      and entries[at].bytes == pack.bytes
  }
}
