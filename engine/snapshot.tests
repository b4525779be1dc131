import random

import ../checks/invented { Scale }

// Plays a game at random in both versions, and compares them after every move.
fn check_against_plain(design: u64, scale: Scale) {
  var game = invented.any_game(design, scale), rng = random.stream(design, 1)
  referee = Referee(game.rules)
  var position = referee.snapshot(game)
  while game.turn() is some(mover) {
    var playable = List<u8>()
    referee.each_pit(position, (hole, is_playable) => {
      if is_playable { playable.push(hole) }
    })

    expect playable == game.legal_moves().map(pit => referee.hole_of(mover, pit))

    pit = rng.choice(game.legal_moves()) else panic("the game isn't over")
    game.play(pit)
    score = referee.play(edit position, referee.hole_of(mover, pit))
    expect score == game.outcome().map(ended => Score { south: ended.south, north: ended.north })
    if score is none { expect position == referee.snapshot(game) }
  }
}

test "moves do what the plain ones do, in a fixed set of invented games" {
  check_against_plain(u64(each(0..500)), :small)
}

test "moves do what the plain ones do, in any invented game" (design: u64) {
  check_against_plain(design, :small)
}

test "moves do what the plain ones do, on boards of several chunks" {
  design = u64(each(0..200))
  if invented.any_game(design, :unbounded).rules.pits_per_side > 14 {
    check_against_plain(design, :unbounded)
  }
}
