// Compares side-by-side playouts with plain ones, in thousands of invented games. The unit tests
// run vector code a lane at a time, and this runs the real instructions.
import random

import ../engine/batch
import ./invented

const designs = 10_000

fn main() -> u8 {
  var unfinished = 0
  for design in 0..designs {
    game = invented.any_game(u64(design), :unbounded)
    var rng = random.stream(design, 1)
    seeds = List.filled_by(70, _ => u32.wrap(rng.next()))
    if batch.playouts(game, seeds) != batch.plain_playouts(game, seeds) {
      Log.line("the playouts differ in design {design}")
      return 1
    }

    unfinished += Int(game.turn() is not none)
  }

  Console.print("the playouts agree in {designs} games, of which {unfinished} weren't over already")
  if unfinished > designs / 2 { 0 } else { 1 }
}
