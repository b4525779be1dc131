import sowing { Game, Rules, congkak, kalah, oware, playouts }

import ../support/games { after }

// The number of different ways to play the next `depth` moves.
fn count_lines(position: Game, depth: Int) -> Int {
  if depth == 1 { return position.legal_moves().size }
  position.legal_moves().sum(pit => count_lines(after(position, pit), depth - 1))
}

// These are the "perft" counts by which programs for the two games are commonly checked.
test "Kalah and Oware have their known numbers of openings" {
  depths = [1, 2, 3, 4, 5, 6, 7]
  expect depths.map(depth => count_lines(Game(oware), depth))
    == [6, 36, 190, 1014, 5219, 27_332, 139_157]
  expect depths.map(depth => count_lines(Game(kalah), depth))
    == [6, 35, 185, 942, 4690, 23_233, 114_430]
}

test "the known games end the same way side by side as alone" {
  position = Game(each(kalah, oware, congkak))
  seeds = [u32(0), 1, 0xffff_ffff]
  for lane, outcome in playouts(position, seeds) {
    var alone = copy position
    expect alone.play_out(seeds[lane]) == outcome
  }
}

test "a target above the number of seeds is accepted, and is never reached" (seed: u32) {
  var game = Game(Rules { ..oware, seeds: :each(2) })
  expect game.turn() == :south and game.play_out(seed).reason != :target_reached
}
