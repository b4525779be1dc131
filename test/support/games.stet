// Short ways for a test to play a game, and to look at how it stands.
import sowing { Game, Outcome, Player, Position }

// A copy of the game, with this move played.
pub fn after(game: Game, pit: Int) -> Game {
  var next = copy game
  next.play(pit) catch _ { panic("the move is legal") }
  next
}

// The position that would set up this unfinished game.
pub fn position_of(game: Game) -> Position {
  Position {
    south: game.row(:south).map(count => Int(count)),
    north: game.row(:north).map(count => Int(count)),
    south_store: game.store(:south),
    north_store: game.store(:north),
    turn: game.turn() else panic("the game isn't over"),
    quiet_moves: game.quiet_moves,
  }
}

// An outcome's stores, scores and winner, with South first in each pair.
pub fn figures(outcome: Outcome?) -> ((Int, Int), (Int, Int), Player?) {
  Outcome { south, north, south_score, north_score, winner, .. } =
    outcome else panic("the game isn't over")
  ((south, north), (south_score, north_score), winner)
}
