import ./rules { Rules }
import ../test/support/invented

test "there's an outcome for each seed, however many there are" {
  seeds = List.filled_by(each(0, 1, lane_count, lane_count + 1), i => u32(i))
  game = Game(Rules { pits_per_side: 4, seeds: :each(each(0, 3)) })
  expect playouts(game, seeds) == plain_playouts(game, seeds)
}

test "playouts match the plain ones under every kind of rule" {
  game = invented.any_game(u64(each(100..160)), :small)
  expect playouts(game, [1, 2, 3]) == plain_playouts(game, [1, 2, 3])
}

test "playouts match the plain ones on each size of board that has its own code, and the next" {
  game = Game(Rules { pits_per_side: each(5..=13), seeds: :each(2), max_relays: each(0, 2) })
  expect playouts(game, [1, 2, 3]) == plain_playouts(game, [1, 2, 3])
}
