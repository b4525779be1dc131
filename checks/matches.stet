// Plays each strength against the one below it, and fails unless the stronger clearly wins. The
// seeds are fixed, so the results never vary.
import sowing { Game, Opponent, Player, Rules, Strength, beginner, casual, kalah, oware }

import ../test/support/failure { confirm }

const games = 20

const inventions: List<(Text, Rules)> = [
  ("Kalah", kalah),
  ("Oware", oware),
  ("losing Kalah, with opposed sowing", Rules { direction: :opposed, goal: :fewest_seeds }),
  ("relays", Rules { max_relays: 20, extra_turn_in_store: false, ending: :both_stuck }),
]

const ladder: List<Strength> = [
  Strength { playouts: 1 },
  beginner,
  casual,
  Strength { playouts: 20_000 },
]

fn main() {
  for (name, rules) in inventions {
    start = Game(rules)
    for rung in 1..ladder.size {
      (stronger, weaker) = (ladder[rung], ladder[rung - 1])
      var score = 0.0
      for number in 0..games { score += play(start, stronger, weaker, number) }
      pairing = "{stronger.playouts} playouts against {weaker.playouts}, in {name}"
      Console.print("{pairing}: {score} of {games}")
      confirm("the stronger scores 70% with {pairing}", score >= 0.7 * F64(games))
    }
  }
}

// Returns the stronger player's score. They change sides from one game to the next.
fn play(start: Game, stronger: Strength, weaker: Strength, number: Int) -> F64 {
  side = Player.all[number % 2]
  var game = copy start
  var favorite = Opponent(stronger, number), underdog = Opponent(weaker, games + number)
  while (if game.turn() == side { favorite.choose(game) } else { underdog.choose(game) })
      is some(pit) {
    game.play(pit)
  }

  outcome = game.outcome() else panic("an opponent had no move in an unfinished game")
  if outcome.winner is none { 0.5 } else if outcome.winner == side { 1.0 } else { 0.0 }
}
