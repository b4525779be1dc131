// Finds a small game's result by trying every line. It shares nothing with either search.
import sowing { Advice, Game, Player }

import ./games { after }

// All that can differ between two unfinished games with the same rules.
type Situation = (List<u8>, Player, u8)

// It's for one set of rules, since it remembers the results that it has found.
pub type Oracle { known: Map<Situation, Int> = Map() }

pub fn Oracle.new() -> Oracle { Oracle {} }

// A player's points with best play on both sides: 2 for a win, 1 for a draw and 0 for a loss.
// allow(may-not-terminate): every game ends, and it's only given tiny ones.
fn Oracle.points(edit self, game: Game, player: Player) -> Int {
  mover = game.turn() else {
    winner = game.outcome()?.winner
    return 1 + Int(winner == player) - Int(winner == player.other)
  }

  holes = game.row(:south) + game.row(:north) + [game.store(:south), game.store(:north)]
  situation = (holes, mover, game.quiet_moves)
  if not @known.has(situation) {
    var best = 0
    for pit in game.legal_moves() { best = max(best, @points(after(game, pit), mover)) }
    @known[situation] = best
  }

  if player == mover { @known[situation] } else { 2 - @known[situation] }
}

// Whether each verdict is true, and the first move is a best one if the verdicts settle the game.
pub fn Oracle.confirms(edit self, game: Game, advice: [Advice]) -> Bool {
  mover = game.turn() else return advice.is_empty()
  for move in advice {
    if move.verdict is some(verdict) and verdict.points != @points(after(game, move.pit), mover) {
      return false
    }
  }

  not is_settled(advice) or advice[0].verdict?.points == @points(game, mover)
}

pub fn is_settled(advice: [Advice]) -> Bool {
  advice.any(move => move.verdict == :win) or advice.all(move => move.verdict is not none)
}
