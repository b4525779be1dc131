// Compares side-by-side playouts with plain ones, in thousands of invented games. The unit tests
// run vector code a lane at a time, and this runs the real instructions. It also compares the
// opponent's advice in each game with the plain search's.
import random

import ../engine/batch
import ../engine/opponent { Opponent, Strength }
import ./invented
import ./plain_search

const designs = 10_000

fn main() -> u8 {
  var unfinished = 0
  for design in 0..designs {
    var game = invented.any_game(u64(design), :unbounded)
    var rng = random.stream(design, 1)
    seeds = List.filled_by(70, _ => u32.wrap(rng.next()))
    if batch.playouts(game, seeds) != batch.plain_playouts(game, seeds) {
      Log.line("the playouts differ in design {design}")
      return 1
    }

    strength = any_strength(edit rng)
    var adviser = Opponent(strength, design), plain_rng = random.new(design)
    if adviser.advise(game) != plain_search.advise(game, strength, edit plain_rng) {
      Log.line("the advice differs in design {design}")
      return 1
    }

    var opponent = Opponent(Strength { playouts: 200 }, design)
    if opponent.choose(game) is some(pit) {
      game.play(pit)
      unfinished += 1
    }
  }

  Console.print("the versions agree in {designs} games, of which {unfinished} weren't over already")
  if unfinished > designs / 2 { 0 } else { 1 }
}

// Most searches are short, since the plain one is slow. The long ones take more playouts to a leaf.
fn any_strength(edit rng: random.Rng) -> Strength {
  Strength {
    playouts: rng.between(1, if rng.below(50) == 0 { 4000 } else { 100 }),
    exploration: [0.5, 0.5, 0.5, 0.0, 1e-300, 3.0, 1e18, F64.infinity()][rng.below(8)],
    max_positions: if rng.below(8) == 0 { rng.below(300) } else { 1_000_000 },
  }
}
