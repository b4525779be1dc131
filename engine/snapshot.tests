import random

import ./test_support/versus_plain
import ../test/support/invented { Scale }

fn check_against_plain(design: u64, scale: Scale) {
  var rng = random.stream(design, 1)
  expect versus_plain.moves_agree(invented.any_game(design, scale), edit rng)
}

test "moves do what the plain ones do, in a fixed set of invented games" {
  check_against_plain(u64(each(0..500)), :small)
}

test "moves do what the plain ones do, in any invented game" (design: u64) {
  check_against_plain(design, :small)
}

test "moves do what the plain ones do, on boards of several chunks" {
  design = u64(each(0..200))
  if invented.any_game(design, :unbounded).rules.pits_per_side > 14 {
    check_against_plain(design, :unbounded)
  }
}

test "moves do what the plain ones do, on each size of board up to two chunks" {
  pits = each(1..=30)
  var rng = random.new(pits)
  for design in 10 * pits..10 * pits + 10 {
    expect versus_plain.moves_agree(invented.on_board(u64(design), pits, :unbounded), edit rng)
  }
}
