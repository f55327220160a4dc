// Tells the studio's build which staged packs to build, and which of them are seasonal.
import json
import ./game { Files, total_size }
import ./plan { Plan, Status }

data Manifest { download_bytes: Int, packs: List<Entry> }
data Entry { name: Text, season: Text?, status: Status, bytes: Int }

Manifest is json.Json
Entry is json.Json { writes_null = true }

pub fn render(plan: Plan) -> Text {
  packs = plan.pack_names().map(name => Entry {
    name,
    season: plan.game.season_of(name),
    status: plan.status(name),
    bytes: total_size(plan.packs.get(name) else Files()),
  })

  json.pretty(json.encode(Manifest { download_bytes: plan.download, packs })) + "\n"
}
