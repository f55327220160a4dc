// Tells the studio's build which staged packs to build, and which of them are seasonal.
import json
import ./plan { Plan }
import ./summary { Status, summarize }

data Manifest { download_bytes: Int, packs: List<Entry> }
data Entry { name: Text, season: Text?, status: Status, bytes: Int }

Manifest is json.Json
Entry is json.Json { writes_null = true }

pub fn render(plan: Plan) -> Text {
  packs = summarize(plan).map(pack => Entry {
    name: pack.name,
    season: pack.season,
    status: pack.status,
    bytes: pack.bytes,
  })

  json.pretty(json.encode(Manifest { download_bytes: plan.download, packs })) + "\n"
}
