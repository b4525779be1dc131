import sowing { Bonus, Game, Opponent, Rules, Strength, casual, kalah, strong }

import ../support/follow_through { Habits }
import ../support/invented
import ../support/samples { narrow_win }

fn sure_win(edit opponent: Opponent, game: Game) -> Int? {
  best = opponent.advise(game)[0]
  if best.verdict == :win { best.pit } else { none }
}

test "it follows up a sure win on its extra turn" {
  var game = Game.at(kalah, narrow_win), opponent = Opponent(casual, 7)
  expect sure_win(edit opponent, game) == 4
  game.play(4)
  expect sure_win(edit opponent, game) == 0
  expect opponent.choose(game) == 0
}

test "a sure win is won in every line, in any invented game" (
  design: u64,
  playouts: u8,
  habits: Habits,
) {
  var opponent = Opponent(Strength { playouts: 1 + playouts % 80 }, design)
  game = invented.any_game(design, :tiny)
  expect follow_through.wins_as_promised(edit opponent, game, habits) != false
}

test "a sure win isn't carried over to a game with another bonus" {
  var opponent = Opponent(casual, 7)
  expect sure_win(edit opponent, Game.at(kalah, narrow_win)) == 4

  var lost = Game.at(Rules { bonus: Bonus { player: :south, points: 60 } }, narrow_win)
  lost.play(4)
  expect opponent.advise(lost).all(move => move.verdict is none or move.verdict == :loss)
}

test "it rates the moves as before when it's asked twice about a sure win" {
  game = Game.at(kalah, narrow_win)
  var opponent = Opponent(casual, 7)
  advice = opponent.advise(game).sorted_by(move => move.pit)
  expect opponent.advise(game).sorted_by(move => move.pit) == advice
}

test "a sure win is kept in a game that's set up again, even with a bonus of 0" {
  var opponent = Opponent(casual, 7)
  expect sure_win(edit opponent, Game.at(kalah, narrow_win)) == 4

  var game = Game.at(Rules { bonus: each(none, Bonus { player: :south, points: 0 }) }, narrow_win)
  game.play(4)
  expect sure_win(edit opponent, game) == 0
}

test "when a player throws a sure win away, the same opponent finds the other's, and wins it" {
  var game = Game(Rules { pits_per_side: 3, seeds: :each(2) })
  var opponent = Opponent(strong, each(0..100))
  expect sure_win(edit opponent, game) == 1
  game.play(0)
  expect game.turn() == :north and sure_win(edit opponent, game) is not none
  while opponent.choose(game) is some(pit) { game.play(pit) }
  expect game.outcome()?.winner == :north
}
