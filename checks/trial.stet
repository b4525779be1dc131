// An inventor's trial of several designs: the opponent plays itself from the opening to the end of
// the game, at full strength. Its argument is the number of games of each design. The games go to
// standard output, so that two builds can be compared, and the times go to the log.
import sowing { Capture, Game, Opponent, Rules, congkak, kalah, oware }

const designs: List<(Text, Rules)> = [
  ("Kalah", kalah),
  ("Oware", oware),
  ("Congkak", congkak),
  ("wide Kalah", Rules { pits_per_side: 12, seeds: :each(10) }),
  (
    "opposed chains",
    Rules {
      pits_per_side: 8,
      seeds: :each(5),
      direction: :opposed,
      sown_stores: :neither,
      capture: Capture {
        row: :other,
        counts: :between(2, 4),
        takes: :landing,
        needs_facing_seeds: false,
        chains: true,
      },
      ending: :mover_stuck,
      leftovers: :to_last_mover,
    },
  ),
  (
    "short relays",
    Rules {
      pits_per_side: 9,
      seeds: :each(6),
      sown_stores: :both,
      max_relays: 3,
      must_feed: true,
      capture: Capture { row: :either, counts: :between(4, 4), chains: true },
      ending: :both_stuck,
      leftovers: :uncounted,
    },
  ),
  (
    "opposed relays",
    Rules {
      pits_per_side: 10,
      seeds: :each(8),
      direction: :opposed,
      skips_origin: true,
      max_relays: 5,
      capture: Capture { row: :other, counts: :between(2, 3), takes: :landing, chains: true },
      extra_turn_on_capture: true,
      leftovers: :to_other,
    },
  ),
]

fn main() {
  rounds = Env.args().first()?.to_int() else 1
  for (name, rules) in designs {
    start = Clock.monotonic()
    for round in 0..rounds {
      var game = Game(rules), opponent = Opponent(sowing.strong, round), pits = List<Int>()
      while opponent.choose(game) is some(pit) {
        game.play(pit)
        pits.push(pit)
      }

      outcome = game.outcome() else panic("the opponent had no move in an unfinished game")
      Console.print("{name}: {outcome.south} to {outcome.north} in {pits.size} moves, {pits}")
    }

    Log.line("{name}: {(Clock.monotonic() - start).ms()} ms")
  }
}
