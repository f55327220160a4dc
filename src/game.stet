// What a studio tells the tool about its game.
import json
import time { Date }

// Two files have the same contents if their sizes and SHA-256 digests match.
pub data Contents { size: Size, digest: [u8; 32] }
Contents is json.Json

// A pack's files. An asset is named by its path inside its pack, which a move doesn't change.
pub type Files = Map<Text, Contents>

// An arrangement: each pack's files, by the pack's name.
pub type Packs = Map<Text, Files>

// Both ends are included.
pub data Period { from: Date, to: Date } where from <= to, "ends before it starts"
Period is json.Json

pub data Season { name: Text, dates: List<Period>, packs: List<Text> = [] }

// A level with no seasons is permanent.
pub data Level { name: Text, seasons: List<Text> }

pub data Game {
  packs: Packs,                    // the studio's current pack folders
  needs: Map<Text, List<Level>>,   // the levels that need each asset
  history: Map<Text, List<Date>>,  // the days on which each asset changed
  seasons: List<Season>,
  pack_limit: Size,
  shipped: Packs? = none,   // These are only compared, so they needn't keep any rule.
  pins: Set<Text> = Set(),  // the paths that have to stay in their packs, in the order given
}

// A file that no level lists stays in its pack like a pinned one: nobody has said who uses it.
pub fn Game.may_move(self, path: Str) -> Bool { @needs.has(path) and not @pins.has(path) }

// Returns the packs that players have, which every status and download is measured against.
pub fn Game.installed(self) -> read Packs {
  if @shipped is some(packs) { packs } else { @packs }
}

// Why the tool can't go on, in words for the studio.
pub data Refusal { message: Text }

pub fn Refusal.new(take message: Text) -> Refusal { Refusal { message } }

// New permanent packs are named "permanent.1" and so on, so no season may have this name.
pub const permanent_prefix = "permanent"

pub fn total_size(files: Files) -> Int { files.map((_, contents) => contents.size).sum() }

// Returns the path of every file in every pack.
pub fn Game.paths(self) -> List<Text> { @packs.map((_, files) => files.keys()).join([]) }

// Returns the name of every current or shipped pack.
pub fn Game.pack_names(self) -> List<Text> {
  claim result.all_distinct(name => name)
  claim every name: Text {
    result.has(name) == (@packs.has(name) or @installed().has(name))
  }

  Set.of(@packs.keys() + @installed().keys()).keys()
}

// Returns a pack that holds each path.
pub fn holders_of(packs: Packs) -> Map<Text, Text> {
  claim are_holders(result, packs)
  claim every path, name in result { packs.has(name) and packs[name].has(path) }

  var holders = Map<Text, Text>()
  for name, files in packs {
    for path, _ in files { holders[path] = name }
  }

  holders
}

pub spec fn are_holders(holders: Map<Text, Text>, packs: Packs) -> Bool {
  every _, files in packs {
    every path, _ in files {
      holders.get(path) is some(name) and packs.has(name) and packs[name].has(path)
    }
  }
}

// A season owns the packs that it lists, and those named after it, as in "winter" or "Winter.2".
pub spec fn belongs_to(pack: Str, season_name: Str, listed: [Text]) -> Bool {
  listed.any(name => name == pack) or is_named_after(pack.bytes, season_name.bytes)
}

spec fn is_named_after(pack: [u8], season: [u8]) -> Bool {
  (pack.size == season.size or pack.get(season.size) == '.') and every at in 0..season.size {
    pack[at] != '.' and pack[at].lower_ascii() == season[at].lower_ascii()
  }
}

pub fn Season.owns(self, pack: Str) -> Bool {
  claim result == belongs_to(pack, @name, @packs)

  @packs.any(listed => listed == pack) or pack.cut('.').0.equals_no_case_ascii(@name)
}

// Returns the name of the pack's season, or none if the pack is permanent.
pub fn Game.season_of(self, pack: Str) -> Text? {
  claim is_season_of(self, pack, result)

  @seasons.first_where(season => season.owns(pack))?.name
}

pub spec fn is_season_of(game: Game, pack: Str, answer: Text?) -> Bool {
  match answer {
    some(name) => any season in game.seasons {
      season.name == name and belongs_to(pack, season.name, season.packs)
    }
    none => every season in game.seasons { not belongs_to(pack, season.name, season.packs) }
  }
}
