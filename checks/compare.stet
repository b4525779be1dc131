// Compares side-by-side playouts with plain ones, in thousands of invented games. The unit tests
// run vector code a lane at a time, and this runs the real instructions. It also has the opponent
// move in each game, since its proofs don't rule out a panic.
import random

import ../engine/batch
import ../engine/opponent { Opponent, Strength }
import ./invented

const designs = 10_000

fn main() -> u8 {
  var unfinished = 0
  for design in 0..designs {
    var game = invented.any_game(u64(design), :unbounded)
    var rng = random.stream(design, 1)
    seeds = List.filled_by(70, _ => u32.wrap(rng.next()))
    if batch.playouts(game, seeds) != batch.plain_playouts(game, seeds) {
      Log.line("the playouts differ in design {design}")
      return 1
    }

    var opponent = Opponent(Strength { playouts: 200 }, design)
    if opponent.choose(game) is some(pit) {
      game.play(pit)
      unfinished += 1
    }
  }

  Console.print("the playouts agree in {designs} games, of which {unfinished} weren't over already")
  if unfinished > designs / 2 { 0 } else { 1 }
}
