// Compares side-by-side playouts with plain ones, in thousands of invented games. The unit tests
// run vector code a lane at a time, and this runs the real instructions. It also compares the
// opponent's advice in each game with the plain search's.
import random

import ../engine/board { max_pits_per_side }
import ../engine/game { Game }
import ../engine/opponent { Opponent, Strength }
import ../engine/playouts { plain_playouts, playouts }
import ../engine/test_support/versus_plain
import ../test/support/failure { confirm }
import ../test/support/invented
import ../test/support/plain_search { Adviser }

const designs = 10_000

// Most searches are short, since the plain one is slow. The long ones take more playouts to a leaf.
const playout_ceilings: List<Int> = List.filled(49, 100) + [4000]

fn main() {
  compare_every_pit()
  compare_answers()
}

// Tries every size of board, and most of all those that have code of their own.
fn compare_every_pit() {
  for pits in 1..=max_pits_per_side {
    for design in 1000 * pits..1000 * pits + if pits <= 17 { 200 } else { 4 } {
      game = invented.on_board(u64(design), pits, :unbounded)
      var rng = random.stream(design, 1)
      confirm("the snapshots agree in design {design}", versus_plain.moves_agree(game, edit rng))
      confirm("the lanes agree in design {design}", versus_plain.lanes_agree(game, edit rng))
    }
  }
}

fn compare_answers() {
  var unfinished = 0
  for design in 0..designs {
    var game = invented.any_game(u64(design), :unbounded)
    var rng = random.stream(design, 1)
    seeds = List.filled_by(70, _ => u32.wrap(rng.next()))
    confirm(
      "the playouts agree in design {design}",
      playouts(game, seeds) == plain_playouts(game, seeds),
    )
    confirm("the advice agrees in design {design}", advice_agrees(game, design, edit rng))

    var opponent = Opponent(Strength { playouts: 200 }, design)
    if opponent.choose(game) is some(pit) {
      game.play(pit)
      unfinished += 1
    }
  }

  Console.print("the versions agree in {designs} games, of which {unfinished} weren't over already")
  confirm("most of the games aren't over already", unfinished > designs / 2)
}

// A sure win is followed to the end of the game, against random moves.
fn advice_agrees(start: Game, seed: Int, edit rng: random.Rng) -> Bool {
  strength = invented.any_strength(edit rng, playout_ceilings)
  var game = copy start, opponent = Opponent(strength, seed), plain = Adviser(strength, seed)
  loop {
    advice = opponent.advise(game)
    if advice != plain.advise(game) { return false }
    if advice.first()?.verdict != :win { return true }
    game.play(advice[0].pit)
    while game.turn() is some(mover) and mover != start.turn() {
      game.play(rng.choice(game.legal_moves()) else panic("an unfinished game has a move"))
    }
  }
}
