import sowing {
  Bonus, Game, Goal, Opponent, Outcome, Player, Position, Rules, Strength, StudyPlan, Tally, casual,
  study,
}

import ../support/games { after, figures }
import ../support/invented
import ../support/samples { casual_games, first_to_store, one_seed_each }

fn for_south(points: u8) -> Bonus { Bonus { player: :south, points } }
fn for_north(points: u8) -> Bonus { Bonus { player: :north, points } }

fn with_bonus(rules: Rules, bonus: Bonus?) -> Game { Game(Rules { ..rules, bonus }) }

// It's over at once, with stores of 26 and 22.
fn finished(rules: Rules) -> Outcome? {
  Game.at(rules, Position {
    south: [0, 0, 0, 0, 6, 0],
    north: List.filled(6, 0),
    south_store: 20,
    north_store: 22,
  }).outcome()
}

test "there's no bonus by default, or in the known games" {
  expect each(Rules {}, sowing.kalah, sowing.oware, sowing.congkak).bonus is none
}

// Each store ends with one seed.
fn tied(bonus: Bonus?) -> Outcome? { after(with_bonus(one_seed_each, bonus), 0).outcome() }

test "a bonus of 1 breaks a tie, and one of 0 doesn't" {
  expect figures(tied(none)) == ((1, 1), (1, 1), none)
  expect figures(tied(for_north(0))) == ((1, 1), (1, 1), none)
  expect figures(tied(for_north(1))) == ((1, 1), (1, 2), :north)
}

test "a bonus is added to the store after the leftovers" {
  expect figures(finished(Rules { bonus: for_north(3) })) == ((26, 22), (26, 25), :south)
  expect figures(finished(Rules { bonus: for_north(4) })) == ((26, 22), (26, 26), none)
  expect figures(finished(Rules { bonus: for_north(5) })) == ((26, 22), (26, 27), :north)
}

test "a bonus is taken off where the fewest seeds win, even below 0" {
  rules = Rules { goal: :fewest_seeds }
  expect figures(finished(Rules { ..rules, bonus: for_south(3) })) == ((26, 22), (23, 22), :north)
  expect figures(finished(Rules { ..rules, bonus: for_south(4) })) == ((26, 22), (22, 22), none)
  expect figures(finished(Rules { ..rules, bonus: for_south(30) })) == ((26, 22), (-4, 22), :south)
}

test "a bonus doesn't count toward the target, and reaching that may only draw" (seed: u64) {
  game = with_bonus(first_to_store, for_north(1))
  expect game.outcome() is none

  var opponent = Opponent(casual, seed)
  advice = opponent.advise(game)
  expect advice[0].pit == 2 and advice[0].verdict == :draw
  expect advice[1..].map(move => move.pit).sorted() == [0, 1]
  expect advice[1..].all(move => move.verdict == :loss)

  outcome = after(game, 2).outcome()
  expect outcome?.reason == :target_reached and figures(outcome) == ((1, 0), (1, 1), none)
}

test "a move relays on past the target, far enough to beat a bonus" {
  outcome = after(Game(Rules { ..sowing.congkak, target: 1, bonus: for_north(5) }), 0).outcome()
  expect outcome?.reason == :target_reached and figures(outcome) == ((10, 0), (10, 5), :south)
}

test "the opponent plays for the margin that it needs" (seed: u64) {
  game = Game(Rules {
    pits_per_side: 3,
    seeds: :rows([1, 0, 1], [2, 2, 2]),
    target: 1,
    bonus: for_north(2),
  })

  expect figures(after(game, 2).outcome()) == ((1, 0), (1, 2), :north)
  expect figures(after(game, 0).outcome()) == ((3, 0), (3, 2), :south)

  var opponent = Opponent(casual, seed)
  expect opponent.choose(game) == 0
}

// It's over at once, with stores of 255 and 0.
fn swept(goal: Goal, bonus: Bonus) -> Outcome? {
  Game(Rules { pits_per_side: 1, seeds: :rows([255], [0]), goal, bonus }).outcome()
}

test "the largest bonus counts in full, beside the most seeds" {
  expect figures(swept(:most_seeds, for_south(255))) == ((255, 0), (510, 0), :south)
  expect figures(swept(:most_seeds, for_north(255))) == ((255, 0), (255, 255), none)
  expect figures(swept(:fewest_seeds, for_south(255))) == ((255, 0), (0, 0), none)
  expect figures(swept(:fewest_seeds, for_north(255))) == ((255, 0), (255, -255), :north)
}

// The start of an invented game, with this bonus in place of any that it had.
fn invented_with(design: u64, bonus: Bonus?) -> Game {
  with_bonus(invented.any_game(design, :small).rules.value, bonus)
}

test "a bonus changes no move and no ending, in any invented game" (design: u64, bonus: Bonus) {
  var game = invented_with(design, bonus), without = invented_with(design, none)
  var opponent = Opponent(Strength { playouts: 1 }, design)
  while opponent.choose(game) is some(pit) {
    expect game.turn() == without.turn() and game.legal_moves() == without.legal_moves()
    game.play(pit)
    without.play(pit)
  }

  expect game.outcome()?.reason == without.outcome()?.reason
  expect figures(game.outcome()).0 == figures(without.outcome()).0
}

test "a bonus of 0 changes no playout and no advice, in any invented game" (
  design: u64,
  player: Player,
) {
  (game, without) =
    (invented_with(design, Bonus { player, points: 0 }), invented_with(design, none))
  expect sowing.playouts(game, [1, 2, 3]) == sowing.playouts(without, [1, 2, 3])

  var opponent = Opponent(sowing.beginner, design), twin = Opponent(sowing.beginner, design)
  expect opponent.advise(game) == twin.advise(without)
}

test "a study goes by the scores, and its page says who has the bonus" (seed: u32) {
  report = study(with_bonus(one_seed_each, for_north(1)), casual_games(4, seed))
  expect report.finding == :favors_north and report.bonus == for_north(1)
  expect "{report}".contains("\nNorth has a bonus of 1 point.\n\nFinding: favors North\n")
}

test "the page gives a bonus as it was set, whatever the goal" {
  game = with_bonus(Rules { ..one_seed_each, goal: each(Goal.all) }, for_south(255))
  page = "{study(game, casual_games(4))}"
  expect page.contains("\nSouth has a bonus of 255 points.\n\nFinding: favors South\n")
}

test "a bonus of 0 changes no report and no page" {
  plan = casual_games(4)
  report = study(with_bonus(one_seed_each, Bonus { player: each(Player.all), points: 0 }), plan)
  expect report == study(with_bonus(one_seed_each, none), plan) and not "{report}".contains("bonus")
}

test "a bonus makes no move late" (seed: u32) {
  plan = StudyPlan { ..casual_games(30, seed), tries_every_opening: true }
  report = study(with_bonus(first_to_store, for_south(1)), plan)
  drawn = Tally { south_wins: 0, north_wins: 0, draws: 10 }
  won = Tally { south_wins: 10, north_wins: 0, draws: 0 }
  expect report.openings.map(opening => opening.tally) == [drawn, drawn, won]
  expect report.late_moves == 0
}

test "a move is late by the seeds, even if the bonus wins for the other player" {
  rules = Rules { pits_per_side: 1, seeds: :each(3), bonus: for_north(5) }
  game = Game.at(rules, Position { south: [1], north: [1], south_store: 4 })
  report = study(game, casual_games(1))
  expect report.late_moves == 1 and report.tally.north_wins == 1
}
