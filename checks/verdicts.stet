// Has the opponent play small invented games, under every kind of rule, and checks each verdict
// that it gives against a search of every line. It's also asked about a lookalike of each position,
// where a verdict that it carried over would often be wrong.
import random
import sowing { Game, Opponent, Strength, Verdict }

import ../test/support/failure { confirm }
import ../test/support/invented
import ../test/support/perfect_play { Oracle, is_settled }

const designs = 10_000

fn main() {
  var verdicts = [0; 3], unsettled = 0
  for design in 0..designs {
    var game = invented.any_game(u64(design), :tiny), oracle = Oracle()
    var opponent = Opponent(Strength { playouts: [30, 300, 3000, 30_000][design % 4] }, design)
    var rng = random.stream(design, 1)
    while game.turn() is not none {
      advice = opponent.advise(game)
      confirm("the advice is right in design {design}", oracle.confirms(game, advice))
      confirm(
        "the advice is right in a lookalike of design {design}",
        is_right_about(opponent, invented.lookalike(game, edit rng)),
      )

      for move in advice {
        if move.verdict is some(verdict) { verdicts[Int(verdict)] += 1 }
      }

      unsettled += Int(not is_settled(advice))
      game.play(advice[0].pit)
    }
  }

  for verdict in Verdict.all {
    Console.print("{verdict.name}: {verdicts[Int(verdict)]} are true")
  }

  Console.print("{unsettled} positions weren't settled")

  // A search that gave no verdicts would never be wrong.
  confirm("each kind of verdict is common", verdicts.all(count => count > designs / 2))
}

// This asks a copy, so that the opponent's own game goes on undisturbed.
fn is_right_about(opponent: Opponent, game: Game) -> Bool {
  var twin = copy opponent, oracle = Oracle()
  oracle.confirms(game, twin.advise(game))
}
