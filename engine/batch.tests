import random

import ./test_support/versus_plain
import ./game { Position }
import ./playouts { plain_playouts }
import ./rules { Bonus, Goal }
import ./snapshot { Referee }
import ../test/support/invented

fn check_against_plain(design: u64) {
  var rng = random.stream(design, 1)
  expect versus_plain.lanes_agree(invented.any_game(design, :small), edit rng)
}

test "lanes end as the plain version does, in a fixed set of invented games" {
  check_against_plain(u64(each(0..60)))
}

test "lanes end as the plain version does, in any invented game" (design: u64) {
  check_against_plain(design)
}

test "lanes end as the plain version does, on each size that has its own code, and the next" {
  pits = each(5..=13)
  var rng = random.new(pits)
  expect versus_plain.lanes_agree(
    invented.on_board(u64(10 * pits + each(0..4)), pits, :small),
    edit rng,
  )
}

fn check_winners(game: Game) {
  if game.turn() is none { return }

  var batch = Batch.for_winners(game), seeds = [u32(0); lane_count]
  for lane in 0..8 { seeds[lane] = u32(lane) }
  batch.add(Referee(game.rules).snapshot(game), 8)
  batch.play_out(seeds)
  for lane, plain in plain_playouts(game, seeds[..8]) {
    expect batch.outcome(lane).winner == plain.winner
    expect batch.south_points()[lane]
      == 1 + Int(plain.winner == :south) - Int(plain.winner == :north)
  }
}

test "a lane that stops early has the plain version's winner" (design: u64) {
  check_winners(invented.any_game(design, :small))
}

test "a lane goes on past half of the seeds while a bonus leaves the winner in doubt" {
  rules = Rules {
    pits_per_side: 2,
    seeds: :each(3),
    goal: each(Goal.all),
    bonus: Bonus { player: each(Player.all), points: u8(each(0..=13)) },
  }

  check_winners(Game.at(rules, Position { south: [2, 1], north: [1, 1], south_store: 7 }))
}

test "a lane has the right winner with the most seeds and the largest bonuses" {
  rules = Rules {
    pits_per_side: 1,
    seeds: :rows([254], [1]),
    leftovers: :to_last_mover,
    goal: each(Goal.all),
    bonus: Bonus { player: each(Player.all), points: each(254, 255) },
  }

  check_winners(Game.at(rules, Position { south: [1], north: [1], south_store: 253 }))
  check_winners(Game.at(rules, Position { south: [1], north: [1], north_store: 253, turn: :north }))
}
