// The random playouts that a caller asks for. Unlike the search's, they always run to the end.
import ./batch { Batch }
import ./game { Game, Outcome }
import ./lanes { lane_count }
import ./snapshot { Referee }

// Plays a random game from this position for each seed, and returns how they ended.
pub fn playouts(game: Game, seeds: [u32]) -> List<Outcome> {
  claim same as plain_playouts
  claim never panics
  claim terminates
  claim result.size == seeds.size
  claim every at, outcome in result { game.finish(seeds[at]).has_outcome(game.rules, outcome) }

  if game.outcome() is some(outcome) { return List.filled(seeds.size, outcome) }
  position = Referee(game.rules).snapshot(game)
  var batch = Batch(game.rules), lane_seeds = [u32(0); lane_count], outcomes = List<Outcome>()
  outcomes.reserve(seeds.size)
  for first in 0..seeds.size by lane_count {
    invariant identical(batch.rules, game.rules.value) and batch.plays_to_the_end()
    invariant outcomes.size == min(first, seeds.size)

    // Each outcome so far is the one that the model gives for its seed.
    invariant every at, outcome in outcomes {
      game.finish(seeds[at]).has_outcome(game.rules, outcome)
    }

    some_seeds = seeds[first..min(first + lane_count, seeds.size)]
    lane_seeds[..some_seeds.size].copy_from(some_seeds)
    batch.clear()
    batch.add(position, some_seeds.size)
    batch.play_out(lane_seeds)
    prove every lane in 0..batch.size { batch.finish(lane) == game.finish(seeds[first + lane]) }
    for lane in 0..batch.size {
      invariant outcomes.size == first + lane
      invariant every at, outcome in outcomes {
        game.finish(seeds[at]).has_outcome(game.rules, outcome)
      }

      outcomes.push(batch.outcome(lane))
    }
  }

  outcomes
}

// The same, one game at a time.
pub fn plain_playouts(game: Game, seeds: [u32]) -> List<Outcome> {
  claim never panics
  claim terminates
  claim result.size == seeds.size
  claim every at, outcome in result { game.finish(seeds[at]).has_outcome(game.rules, outcome) }

  seeds.map(seed => {
    var alone = copy game
    alone.play_out(seed)
  })
}
