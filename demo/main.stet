// An invented game, and an opponent to try it against. Change the rules, and see how it plays.
import io
import sowing { Capture, Game, Opponent, Outcome, Rules }

const evens: Rules = Rules {
  pits_per_side: 5,
  seeds: :rows([2, 3, 4, 5, 6], [2, 3, 4, 5, 6]),
  capture: Capture { row: :other, counts: :even, takes: :landing, needs_facing_seeds: false },
  ending: :both_stuck,
}

const introduction = """
  Evens. You are South. Your seeds go to the right, into your store, and back along North's row.
  End in your store to move again, or make an even count in North's row to capture that pit.
  The fuller store wins.
  """

fn main() {
  var game = Game(evens), opponent = Opponent(sowing.strong)
  Console.print(introduction)
  loop {
    Console.print(picture(game))
    if game.outcome() is some(outcome) {
      Console.print(summary(outcome))
      return
    }

    pit = if game.turn() == :south { ask(game) } else { reply(game, edit opponent) }
    game.play(pit else return)
  }
}

// A longer line is a wrong answer, whatever it holds.
const max_line_bytes = 1000

// Returns none at the end of the input. People count pits from 1, and the package from 0.
fn ask(game: Game) -> Int? {
  loop {
    Console.print("Your move, from {game.legal_moves().map(pit => pit + 1)}:")

    // The reader's limit also counts a byte-order mark and the line's ending, which take up to 5
    // bytes. It reads to the end of a line that's too long.
    input = io.read_stdin_line(max_line_bytes + 5) catch io.Error { reason: :too_large, .. } {
      continue
    }

    line = try input
    if line.size > max_line_bytes { continue }
    if line.trim().to_int() is some(number) and number >= 1 and game.is_legal(number - 1) {
      return number - 1
    }
  }
}

fn reply(game: Game, edit opponent: Opponent) -> Int? {
  pit = try opponent.choose(game)
  Console.print("North plays {pit + 1}.")
  pit
}

// North sits across the table, so that row runs from right to left.
fn picture(game: Game) -> Text {
  numbers = List.filled_by(game.rules.pits_per_side, pit => u8(pit + 1))
  gap = " ".repeat(4 * numbers.size)
  [
    "",
    "           {cells(numbers.reversed(), " ", " ")}",
    "           {cells(game.row(:north).reversed(), "(", ")")}",
    "North {cells([game.store(:north)], "[", "]")} {gap} {cells([game.store(:south)], "[", "]")} South",
    "           {cells(game.row(:south), "(", ")")}",
    "           {cells(numbers, " ", " ")}",
    "",
  ]
    .map(line => line.trim_end())
    .join("\n")
}

fn cells(counts: [u8], open: Str, close: Str) -> Text {
  counts.map(count => open + "{count}".pad_start(2) + close).join("")
}

fn summary(outcome: Outcome) -> Text {
  result = match outcome.winner {
    some(:south) => "You win"
    some(:north) => "North wins"
    none => "It's a draw"
  }

  "{result}. You have {outcome.south} seeds, and North has {outcome.north}."
}
