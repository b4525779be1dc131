// The result of a game for one player, which advice gives for a move that a search has solved.
import ./board { Player }

pub table Verdict | points: Int | for_other: Verdict {
  loss            | 0           | :win
  draw            | 1           | :draw
  win             | 2           | :loss
}

pub fn verdict_for(player: Player, winner: Player?) -> Verdict {
  if winner is none { :draw } else if winner == player { :win } else { :loss }
}
