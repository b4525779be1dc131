// Times playouts and moves, on ordinary boards and on the largest. It fails if a move isn't legal.
import sowing { Game, Opponent, Rules, congkak, kalah, oware }

import ../test/support/failure { confirm }

const playouts = 100_000

// The plain version is timed on a sample, and its time is scaled up.
const plain_sample = 1000

const boards: List<(Text, Rules)> = [
  ("Kalah, 12 pits", kalah),
  ("Oware, 12 pits", oware),
  ("Congkak, 14 pits", congkak),
  ("Kalah, 24 pits of 10", Rules { pits_per_side: 12, seeds: :each(10) }),
  ("Kalah, 252 pits of 1", Rules { pits_per_side: 126, seeds: :each(1) }),
]

fn main() {
  seeds = List.filled_by(playouts, seed => u32(seed))
  for (name, rules) in boards {
    game = Game(rules)
    var opponent = Opponent(sowing.strong), start = Clock.monotonic()
    pit = opponent.choose(game) else panic("the game has just begun")
    confirm("the opponent's move is legal in {name}", game.is_legal(pit))
    move_ms = lap_ms(edit start)

    outcomes = sowing.playouts(game, seeds)
    side_by_side_ms = lap_ms(edit start)

    for seed in 0..plain_sample {
      var alone = copy game
      confirm("the playouts agree in {name}", alone.play_out(seeds[seed]) == outcomes[seed])
    }

    plain_ms = lap_ms(edit start) * F64(playouts / plain_sample)
    Console.print("{name}: a move takes {move_ms.to_fixed(0)} ms")
    Console.print(
      "  playouts: {side_by_side_ms.to_fixed(0)} ms, or {plain_ms.to_fixed(0)} ms alone"
    )
  }
}

// Returns the milliseconds since `start`, and starts again.
fn lap_ms(edit start: MonotonicTime) -> F64 {
  now = Clock.monotonic()
  elapsed = now - start
  start = now
  1000.0 * elapsed.float_seconds()
}
