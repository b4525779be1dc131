// Holds an opponent to its sure wins, against every line that the other player could take. It uses
// only what a caller can.
import sowing { Game, Opponent, Player }

import ./games { after }

// The ways in which a caller may use an opponent during one game.
pub data Habits {
  // Whether it calls `choose`, or else takes the first move of the advice.
  chooses: Bool,
  // Whether it asks a second time, and then takes either answer.
  asks_twice: Bool,
  asks_for_both_sides: Bool,
  // Whether it plays an only move without asking.
  skips_forced_moves: Bool,
}

// Has the opponent play both sides until it finds a sure win, and returns whether that's then won.
// It's none if the game ends first.
pub fn wins_as_promised(edit opponent: Opponent, take game: Game, habits: Habits) -> Bool? {
  while game.turn() is some(mover) {
    is_searched = game.legal_moves().size > 1 or not (habits.chooses or habits.skips_forced_moves)
    is_promised = is_searched and would_list_a_sure_win(opponent, game)
    if is_promised { return wins_every_line(edit opponent, game, mover, habits) }
    game = after(game, ask(edit opponent, game, habits))
  }

  none
}

// allow(may-not-terminate): every game ends.
fn wins_every_line(edit opponent: Opponent, game: Game, winner: Player, habits: Habits) -> Bool {
  mover = game.turn() else return game.outcome()?.winner == winner
  var answers = Set<Int>()
  if mover == winner or habits.asks_for_both_sides {
    for _ in 0..1 + Int(habits.asks_twice) {
      if mover == winner and not would_list_a_sure_win(opponent, game) { return false }
      answers.add(ask(edit opponent, game, habits))
    }
  }

  pits = if mover == winner { answers.keys() } else { game.legal_moves() }
  pits.all(pit => {
    var follower = copy opponent
    wins_every_line(edit follower, after(game, pit), winner, habits)
  })
}

fn ask(edit opponent: Opponent, game: Game, habits: Habits) -> Int {
  if habits.skips_forced_moves and game.legal_moves() is [only_pit] { return only_pit }
  if not habits.chooses { return opponent.advise(game)[0].pit }
  opponent.choose(game) else panic("an unfinished game has a move")
}

// This asks a copy, so that it makes no difference to the opponent.
fn would_list_a_sure_win(opponent: Opponent, game: Game) -> Bool {
  var twin = copy opponent
  twin.advise(game)[0].verdict == :win
}
