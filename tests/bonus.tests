import sowing { Bonus, Game, Opponent, Outcome, Player, Position, Rules, casual }

fn for_south(points: u8) -> Bonus { Bonus { player: :south, points } }
fn for_north(points: u8) -> Bonus { Bonus { player: :north, points } }

// An outcome's stores, scores and winner, with South first in each pair.
fn figures(outcome: Outcome?) -> ((Int, Int), (Int, Int), Player?) {
  Outcome { south, north, south_score, north_score, winner, .. } =
    outcome else panic("the game isn't over")
  ((south, north), (south_score, north_score), winner)
}

fn after(game: Game, pit: Int) -> Game {
  var next = copy game
  next.play(pit)
  next
}

// The only move ends the game, with a seed in each store.
fn one_seed_each(bonus: Bonus?) -> Game { Game(Rules { pits_per_side: 1, seeds: :each(1), bonus }) }

// It's over at once, with stores of 26 and 22.
fn finished(rules: Rules) -> Outcome? {
  Game.at(rules, Position {
    south: [0, 0, 0, 0, 6, 0],
    north: List.filled(6, 0),
    south_store: 20,
    north_store: 22,
  }).outcome()
}

// The first seed to be stored ends the game.
fn first_to_store(bonus: Bonus) -> Game {
  Game(Rules { pits_per_side: 3, seeds: :each(1), capture: none, target: 1, bonus })
}

test "there's no bonus by default, or in the known games" {
  expect each(Rules {}, sowing.kalah, sowing.oware, sowing.congkak).bonus is none
}

test "a bonus of 1 breaks a tie, and one of 0 doesn't" {
  expect figures(after(one_seed_each(none), 0).outcome()) == ((1, 1), (1, 1), none)
  expect figures(after(one_seed_each(for_north(0)), 0).outcome()) == ((1, 1), (1, 1), none)
  expect figures(after(one_seed_each(for_north(1)), 0).outcome()) == ((1, 1), (1, 2), :north)
}

test "a bonus is added to the store after the leftovers" {
  expect figures(finished(Rules { bonus: for_north(3) })) == ((26, 22), (26, 25), :south)
  expect figures(finished(Rules { bonus: for_north(4) })) == ((26, 22), (26, 26), none)
  expect figures(finished(Rules { bonus: for_north(5) })) == ((26, 22), (26, 27), :north)
}

test "a bonus is taken off where the fewest seeds win, even below 0" {
  rules = Rules { goal: :fewest_seeds }
  expect figures(finished(Rules { ..rules, bonus: for_south(3) })) == ((26, 22), (23, 22), :north)
  expect figures(finished(Rules { ..rules, bonus: for_south(4) })) == ((26, 22), (22, 22), none)
  expect figures(finished(Rules { ..rules, bonus: for_south(30) })) == ((26, 22), (-4, 22), :south)
}

test "a bonus doesn't count toward the target, and reaching that may only draw" (seed: u64) {
  game = first_to_store(for_north(1))
  expect game.outcome() is none

  var opponent = Opponent(casual, seed)
  advice = opponent.advise(game)
  expect advice[0].pit == 2 and advice[0].verdict == :draw
  expect advice[1..].map(move => move.pit).sorted() == [0, 1]
  expect advice[1..].all(move => move.verdict == :loss)

  outcome = after(game, 2).outcome()
  expect outcome?.reason == :target_reached and figures(outcome) == ((1, 0), (1, 1), none)
}

test "the opponent plays for the margin that it needs" (seed: u64) {
  game = Game(Rules {
    pits_per_side: 3,
    seeds: :rows([1, 0, 1], [2, 2, 2]),
    target: 1,
    bonus: for_north(2),
  })

  expect figures(after(game, 2).outcome()) == ((1, 0), (1, 2), :north)
  expect figures(after(game, 0).outcome()) == ((3, 0), (3, 2), :south)

  var opponent = Opponent(casual, seed)
  expect opponent.choose(game) == 0
}
