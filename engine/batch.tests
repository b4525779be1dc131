import random

import ../checks/invented

// Fills a batch with different positions of one invented game, and compares every hole of every
// lane with the plain version. The batch is used twice, so that the second run meets what the first
// left behind.
fn check_against_plain(design: u64) {
  start = invented.any_game(design, :small)
  if start.turn() is none { return }

  var rng = random.stream(design, 1), batch = Batch(start.rules)
  referee = Referee(start.rules)
  for size in [lane_count, rng.between(1, 9)] {
    var game = copy start, expected = List<Game>(), seeds = [u32(0); lane_count]
    batch.clear()
    while batch.size < size {
      batch.add(referee.snapshot(game), min(rng.between(1, 5), size - batch.size))
      for lane in expected.size..batch.size {
        seeds[lane] = u32.wrap(rng.next())
        expected.push(game)
        _ = expected[lane].play_out(seeds[lane])
      }

      game.play(rng.choice(game.legal_moves()) else panic("the game isn't over"))
      if game.turn() is none { game = start }
    }

    batch.play_out(seeds)
    for lane, plain in expected {
      expect plain.outcome() == batch.outcome(lane)

      // The last byte is whose turn it is, which a finished game doesn't have.
      compared = referee.size - 1
      expect batch.rows[..compared].map(row => row[lane]) == referee.snapshot(plain)[..compared]
    }
  }
}

test "lanes end as the plain version does, in a fixed set of invented games" {
  check_against_plain(u64(each(0..60)))
}

test "lanes end as the plain version does, in any invented game" (design: u64) {
  check_against_plain(design)
}

test "there's an outcome for each seed, however many there are" {
  seeds = List.filled_by(each(0, 1, lane_count, lane_count + 1), i => u32(i))
  game = Game(Rules { pits_per_side: 4, seeds: :each(each(0, 3)) })
  expect playouts(game, seeds) == plain_playouts(game, seeds)
}

test "playouts match the plain ones under every kind of rule" {
  game = invented.any_game(u64(each(100..160)), :small)
  expect playouts(game, [1, 2, 3]) == plain_playouts(game, [1, 2, 3])
}

test "playouts match the plain ones on each size of board that has its own code, and the next" {
  game = Game(Rules { pits_per_side: each(5..=13), seeds: :each(2), max_relays: each(0, 2) })
  expect playouts(game, [1, 2, 3]) == plain_playouts(game, [1, 2, 3])
}

test "a lane that stops early has the plain version's winner" (design: u64) {
  game = invented.any_game(design, :small)
  if game.turn() is none { return }

  var batch = Batch.for_winners(game), seeds = [u32(0); lane_count]
  for lane in 0..8 { seeds[lane] = u32(lane) }
  batch.add(Referee(game.rules).snapshot(game), 8)
  batch.play_out(seeds)
  for lane, plain in plain_playouts(game, seeds[..8]) {
    expect batch.outcome(lane).winner == plain.winner
    expect batch.south_points()[lane]
      == 1 + Int(plain.winner == :south) - Int(plain.winner == :north)
  }
}
