import sowing { Game, Rules, kalah, study }

import ../support/games { after }
import ../support/samples { casual_games }

fn refusal_of(rules: Rules) -> Text {
  _ = Game(rules) catch error { return "{error}" }
  "accepted"
}

test "refused rules are told which limit they broke" {
  expect refusal_of(Rules { pits_per_side: 127 }) == "each side needs from 1 to 126 pits"
  expect refusal_of(Rules { seeds: :each(22) }) == "a game can have at most 255 seeds"
}

test "a move from an empty pit is refused in words" {
  // Pit 2 ends in the store, so South moves again.
  var game = after(Game(kalah), 2), words = "accepted"
  game.play(2) catch error { words = "{error}" }
  expect words == "that pit can't be played"
}

test "a study of no games is refused in words" {
  var words = "accepted"
  _ = study(Game(kalah), casual_games(0)) catch error { words = "{error}" }
  expect words == "a study needs at least 1 game"
}
