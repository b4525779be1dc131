import ../test/support/games { after, figures }
import ../test/support/invented
import ./rules { Capture, Counts, Ending }

fn played(rules: Rules, south: [Int], north: [Int], pits: [Int]) -> Game {
  var game = Game(Rules { ..rules, pits_per_side: south.size, seeds: :rows(south, north) })
  for pit in pits { game.play(pit) }
  game
}

test "South starts, and the turn passes unless another is earned" {
  var game = Game(Rules {})
  expect game.turn() == :south and game.legal_moves() == [0, 1, 2, 3, 4, 5]
  game.play(2)
  expect game.turn() == :south and game.legal_moves() == [0, 1, 3, 4, 5]
  game.play(0)
  expect game.turn() == :north and game.outcome() is none
}

test "a refused move changes nothing" {
  before = played(Rules {}, [1, 0, 2], [1, 1, 1], [])
  var game = copy before
  expect game.play(each(-1, 1, 3, Int.max_value(), Int.min_value())) fails :illegal_pit
  expect game == before
}

test "a finished game has no moves" {
  var game = played(Rules {}, [0, 1], [2, 3], [1])
  outcome = game.outcome()
  expect outcome?.reason == :row_empty and figures(outcome) == ((1, 5), (1, 5), :north)
  expect game.turn() is none and game.legal_moves().is_empty()
  expect game.play(0) fails :game_over
}

test "a game with no seeds is drawn before it starts" {
  outcome = played(Rules {}, [0], [0], []).outcome()
  expect outcome?.reason == :row_empty and figures(outcome) == ((0, 0), (0, 0), none)
}

test "an empty row can leave the game going, or make its owner pass" {
  expect played(Rules { ending: :mover_stuck }, [0, 2], [2, 3], [1]).turn() == :north
  expect played(Rules { ending: :mover_stuck }, [1, 1], [0, 0], [0]).outcome()?.reason == :stuck
  expect played(Rules { ending: :both_stuck }, [1, 1], [0, 0], [0]).turn() == :south
  expect played(Rules { ending: :both_stuck }, [0, 1], [0, 0], [1]).outcome()?.reason == :stuck
}

test "a player who can't feed the other is stuck" {
  rules = Rules { must_feed: true, ending: each(Ending.mover_stuck, Ending.both_stuck) }
  outcome = played(rules, [1, 1], [0, 0], []).outcome()
  expect outcome?.reason == :stuck and figures(outcome) == ((2, 0), (2, 0), :south)
}

fn stores(game: Game) -> (u8, u8) { (game.store(:south), game.store(:north)) }

test "the rules say who gets the leftovers" {
  expect stores(played(Rules { leftovers: :to_owner }, [0, 1], [2, 3], [1])) == (1, 5)
  expect stores(played(Rules { leftovers: :to_other }, [0, 1], [2, 3], [1])) == (6, 0)
  expect stores(played(Rules { leftovers: :uncounted }, [0, 1], [2, 3], [1])) == (1, 0)
  expect stores(played(Rules { leftovers: :to_last_mover }, [1, 3], [0, 1], [0, 1])) == (0, 5)
}

test "the fewest seeds can win" {
  expect played(Rules { goal: :fewest_seeds }, [0, 1], [2, 3], [1]).outcome()?.winner == :south
}

test "reaching the target ends the game with the seeds where they are" {
  expect played(Rules { target: 2 }, [1, 1], [2, 3], [1]).outcome() is none
  outcome = played(Rules { target: 1 }, [1, 1], [2, 3], [1]).outcome()
  expect outcome?.reason == :target_reached and figures(outcome) == ((1, 0), (1, 0), :south)
}

test "a move that captures all that it has fed still feeds, and may leave the other player stuck" {
  capture = Capture { row: :other, takes: :landing, needs_facing_seeds: false }
  rules = Rules { must_feed: true, ending: :mover_stuck, capture }
  position = Position {
    south: [0, 0, 0, 0, 5, 2],
    north: List.filled(6, 0),
    south_store: 20,
    north_store: 21,
  }

  var game = Game.at(rules, position)
  expect game.legal_moves() == [4, 5]
  game.play(5)
  expect stores(game) == (27, 21)
  expect game.outcome()?.reason == :stuck and game.outcome()?.winner == :south

  var spared =
    Game.at(Rules { ..rules, capture: Capture { ..capture, spares_last_seeds: true } }, position)
  spared.play(5)
  expect spared.turn() == :north
}

test "a game that goes round in circles is cut off" {
  rules = Rules { sown_stores: :neither, capture: none, ending: :both_stuck, max_quiet_moves: 255 }
  var game = played(rules, [1], [1], List.filled(254, 0))
  expect game.outcome() is none
  game.play(0)
  expect game.outcome()?.reason == :cut_off
}

test "storing a seed restarts the count of quiet moves" {
  expect played(Rules {}, [1, 1, 1], [1, 1, 1], [0, 0]).quiet_moves == 2
  expect played(Rules {}, [1, 1, 1], [1, 1, 1], [0, 0, 2]).quiet_moves == 0
}

const eight_seeds = Rules { pits_per_side: 2, seeds: :each(2) }

test "a game can be set up in any position" {
  game =
    Game.at(eight_seeds, Position { south: [1, 0], north: [0, 2], north_store: 5, turn: :north })
  expect game.turn() == :north and game.legal_moves() == [1] and stores(game) == (0, 5)

  stale = Position { south: [1, 0], north: [0, 7], quiet_moves: 255 }
  outcome = Game.at(eight_seeds, stale).outcome()
  expect outcome?.reason == :cut_off and figures(outcome) == ((1, 7), (1, 7), :north)
}

fn played_from(rules: Rules, position: Position, pit: Int) -> Outcome? {
  after(Game.at(rules, position), pit).outcome()
}

test "the target comes before an empty row, and that before the cut-off" {
  position = Position { south: [0, 1], north: [2, 2], south_store: 3 }
  by_target = played_from(Rules { ..eight_seeds, target: 4 }, position, 1)
  expect by_target?.reason == :target_reached and figures(by_target) == ((4, 0), (4, 0), :south)

  by_row = played_from(eight_seeds, position, 1)
  expect by_row?.reason == :row_empty and figures(by_row) == ((4, 4), (4, 4), none)

  quiet =
    played_from(Rules { ..eight_seeds, sown_stores: :neither, max_quiet_moves: 1 }, position, 1)
  expect quiet?.reason == :row_empty and figures(quiet) == ((3, 5), (3, 5), :north)
}

test "being stuck comes before the cut-off" {
  rules = Rules { ..eight_seeds, ending: :mover_stuck, max_quiet_moves: 1 }
  position = Position { south: [1, 1], north: [0, 0], south_store: 3, north_store: 3 }
  outcome = played_from(rules, position, 0)
  expect outcome?.reason == :stuck and figures(outcome) == ((5, 3), (5, 3), :south)
}

test "a game is set up as if the other player had just moved" {
  position = Position { south: [1, 2], north: [0, 0], south_store: 2, north_store: 3, turn: :north }
  expect Game.at(Rules { ..eight_seeds, ending: :both_stuck }, position).turn() == :south

  rules = Rules { ..eight_seeds, leftovers: :to_last_mover }
  expect figures(Game.at(rules, position).outcome()) == ((5, 3), (5, 3), :south)
  expect figures(Game.at(rules, Position { ..position, turn: :south }).outcome())
    == ((2, 6), (2, 6), :north)
}

test "a pass doesn't count toward the cut-off" {
  var game = Game.at(
    Rules {
      pits_per_side: 4,
      seeds: :each(1),
      capture: none,
      ending: :both_stuck,
      max_quiet_moves: 3,
    },
    Position { south: [1, 0, 0, 0], north: [0, 0, 0, 0], south_store: 3, north_store: 4 },
  )

  for pit in [0, 1, 2] {
    expect game.turn() == :south
    game.play(pit)
  }

  expect game.outcome()?.reason == :cut_off and figures(game.outcome()) == ((4, 4), (4, 4), none)
}

test "where the last seeds are spared, nothing is captured while the other row is empty" {
  (spares_last_seeds, row, store) = each((false, [u8(0), 0, 1], 3), (true, [u8(0), 1, 1], 2))
  capture = Capture { needs_facing_seeds: false, spares_last_seeds }
  var game = Game.at(
    Rules { pits_per_side: 3, seeds: :each(1), capture, ending: :both_stuck },
    Position { south: [1, 0, 1], north: [0, 0, 0], south_store: 2, north_store: 2 },
  )

  game.play(0)
  expect game.row(:south) == row and game.store(:south) == store
}

test "a position can't create or lose seeds" {
  position = Position {
    south: [1, 0],
    north: [0, 2],
    south_store: each(4, 6, 261, Int.max_value()),
  }

  expect Game.at(eight_seeds, position) fails PositionError.wrong_seeds
  expect Game.at(eight_seeds, Position {
    south: [9, -1],
    north: [0, 0],
  }) fails PositionError.wrong_seeds
}

test "a position has to fit the board" {
  expect Game.at(eight_seeds, Position {
    south: [8],
    north: [0, 0],
  }) fails PositionError.wrong_row_size

  expect Game.at(eight_seeds, Position {
    south: [8, 0],
    north: [],
  }) fails PositionError.wrong_row_size
}

fn capturing(counts: Counts) -> Rules { Rules { capture: Capture { counts } } }

const opening = Position { south: List.filled(6, 4), north: List.filled(6, 4) }

test "a capture range with no count above 0 is refused" {
  rules = capturing(each(Counts.between(3, 2), Counts.between(0, 0), Counts.between(1, 0)))
  expect Game(rules) fails :empty_capture_range
  expect Game.at(rules, opening) fails RulesError.empty_capture_range
  expect Game.at(rules, Position { ..opening, south: [] }) fails RulesError.empty_capture_range
}

test "any other capture range is accepted, even one that no pit can reach" {
  rules = capturing(each(Counts.between(0, 1), Counts.between(3, 3), Counts.between(200, 255)))
  expect Game(rules).turn() == :south and Game.at(rules, opening).turn() == :south
}

test "another fault in the rules is reported before an empty capture range" {
  rules = capturing(:between(3, 2))
  expect Game(Rules { ..rules, seeds: :each(22) }) fails :too_many_seeds
  expect Game.at(Rules { ..rules, seeds: :each(22) }, opening) fails RulesError.too_many_seeds
  expect Game(Rules { ..rules, seeds: :each(-1) }) fails :negative_seeds
  expect Game(Rules { ..rules, seeds: :rows([1], [1]) }) fails :wrong_row_size
  expect Game(Rules { ..rules, pits_per_side: 0 }) fails :pits_out_of_range
}

fn all_seeds(game: Game) -> Int {
  Player.all.sum(player => game.row(player).sum(count => Int(count)) + game.store(player))
}

test "an invented game ends with the seeds that it began with" (design: u64, seed: u32) {
  var game = invented.any_game(design, :unbounded)
  before = all_seeds(game)
  outcome = game.play_out(seed)
  expect game.outcome() == outcome and all_seeds(game) == before
}
