// What a studio is willing to pay for a better arrangement.
import ./game { Game, total_size }

pub data Policy {
  // What one more pack has to save. Without this, every edited file would get a pack of its own.
  pack_cost: Size,
  budget: Size? = none,  // the most that players may have to download now
}

// Scales with the game, so that a generous size limit doesn't rule out every split.
pub fn usual_pack_cost(game: Game) -> Size {
  game_size = game.packs.map((_, files) => total_size(files)).sum()
  min(game.pack_limit / 10, game_size / 100)
}
