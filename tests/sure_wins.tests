import sowing { Game, Opponent, Position, casual, kalah }

// North's pit 4 earns another turn, and then only pit 0 wins.
const narrow_win: Position = Position {
  south: [2, 0, 0, 0, 2, 0],
  north: [4, 0, 0, 0, 2, 10],
  south_store: 19,
  north_store: 9,
  turn: :north,
}

fn sure_win(edit opponent: Opponent, game: Game) -> Int? {
  best = opponent.advise(game)[0]
  if best.verdict == :win { best.pit } else { none }
}

test "it follows up a sure win on its extra turn" {
  var game = Game.at(kalah, narrow_win), opponent = Opponent(casual, 7)
  expect sure_win(edit opponent, game) == 4
  game.play(4)
  expect sure_win(edit opponent, game) == 0
  expect opponent.choose(game) == 0
}
