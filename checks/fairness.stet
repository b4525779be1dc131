// Counts the opponent's choices over many seeds, and fails if a pit's place in the row gives it an
// advantage. The seeds are fixed, so the counts never vary.
import sowing { Game, Opponent, Position, Rules, Strength, beginner, casual, oware }

import ../test/support/failure { confirm }

fn main() {
  confirm("equal moves are picked alike", equal_moves_are_picked_alike())
  confirm(
    "a pick that loses at once is replaced by any other",
    a_lost_pick_is_replaced_by_any_other(),
  )
  confirm("openings are picked alike in a mirror", openings_are_mirrored())
  confirm("Oware is drawn as often as its mirror", draws_are_mirrored())
}

// South has more than half of the seeds, and so wins every playout, whoever is to move.
fn equal_moves_are_picked_alike() -> Bool {
  (ones, twos) = (List.filled(12, 1), List.filled(12, 2))
  positions = [
    Position { south: twos, north: ones, south_store: 60 },
    Position { south: ones, north: twos, south_store: 60, turn: :north },
  ]

  var is_fair = true
  for position in positions {
    for strength in [beginner, casual] {
      counts = picks(Game.at(Rules { pits_per_side: 12 }, position), strength, 12_000)
      Console.print("{position.turn.name}, with {strength.playouts} playouts: {counts}")
      is_fair = is_fair and counts.all(count => 850 <= count <= 1150)
    }
  }

  is_fair
}

// Pit 2 loses at once.
fn a_lost_pick_is_replaced_by_any_other() -> Bool {
  rules = Rules { pits_per_side: 3, seeds: :each(1), capture: none, target: 1, goal: :fewest_seeds }
  counts = picks(Game(rules), Strength { playouts: 1 }, 6000)
  Console.print("one playout: {counts}")
  counts[2] == 0 and counts[..2].all(count => 2800 <= count <= 3200)
}

fn openings_are_mirrored() -> Bool {
  counts = picks(Game(Rules { pits_per_side: 12 }), beginner, 10_000)
  clockwise = picks(Game(Rules { pits_per_side: 12, direction: :clockwise }), beginner, 10_000)
  Console.print("openings: {counts}, and clockwise {clockwise}")
  for pit, count in counts {
    if (count - clockwise[11 - pit]).abs() > 200 { return false }
  }

  true
}

fn draws_are_mirrored() -> Bool {
  (count, clockwise) = (draws(oware), draws(Rules { ..oware, direction: :clockwise }))
  Console.print("draws in Oware: {count}, and clockwise {clockwise}")
  (count - clockwise).abs() <= 80
}

// How often each pit is picked, by a new opponent for each seed.
fn picks(game: Game, strength: Strength, seeds: Int) -> List<Int> {
  var counts = List.filled(game.rules.pits_per_side, 0)
  for seed in 0..seeds {
    var opponent = Opponent(strength, seed)
    counts[opponent.choose(game) else panic("the game isn't over")] += 1
  }

  counts
}

// The draws in 2,000 games between beginners. Each move is by a new opponent, with the next seed.
fn draws(rules: Rules) -> Int {
  var count = 0, seed = 0
  for _ in 0..2000 {
    var game = Game(rules)
    while game.turn() is not none {
      var opponent = Opponent(beginner, seed)
      game.play(opponent.choose(game) else panic("the game isn't over"))
      seed += 1
    }

    count += Int(game.outcome()?.winner is none)
  }

  count
}
