import sowing { casual }

import ../test/support/games { after }
import ../test/support/invented
import ../test/support/perfect_play { Oracle }
import ../test/support/plain_search { Adviser }
import ./game { Position }
import ./rules { Ending, Goal, Rules, Seeds }

const brief = Strength { playouts: 200 }

test "it picks a legal move in any game that isn't over" (design: u64, playouts: u8, size: u8) {
  var game = invented.any_game(design, :small)
  var opponent = Opponent(Strength { playouts: 1 + playouts % 80, max_positions: size })
  if opponent.choose(game) is some(pit) {
    game.play(pit)
  } else {
    expect game.outcome() is not none
  }
}

test "it plays the move that it would list first, in any invented game" (
  design: u64,
  playouts: u8,
) {
  game = invented.any_game(design, :small)
  strength = Strength { playouts: 1 + playouts % 80 }
  var opponent = Opponent(strength, design), twin = Opponent(strength, design)
  expect opponent.choose(game) == twin.advise(game).first()?.pit
}

// Asks for two moves running, since the first search decides the second one's random choices.
fn check_against_plain(take game: Game, strength: Strength, seed: Int) {
  var opponent = Opponent(strength, seed), plain = Adviser(strength, seed)
  for _ in 0..2 {
    advice = opponent.advise(game)
    expect advice == plain.advise(game)
    if advice.first() is some(best) {
      game.play(best.pit) catch _ { panic("the move is legal") }
    }
  }
}

test "its advice is the plain search's, in any invented game" (design: u64, playouts: u8) {
  check_against_plain(invented.any_game(design, :small), Strength { playouts: 1 + playouts }, 0)
}

test "its advice is the plain search's, at every kind of strength" {
  strength = each(
    Strength { playouts: 1001 },
    Strength { playouts: 1502, exploration: 0.0 },
    Strength { playouts: 2003, max_positions: 300 },
    Strength { playouts: 200, exploration: F64.infinity() },
    Strength { playouts: 200, max_positions: 0 },
  )

  check_against_plain(Game(Rules { pits_per_side: 3, seeds: :each(3) }), strength, 5)
}

test "it has nothing to say about a finished game" {
  game = Game(Rules { seeds: :each(0) })
  var opponent = Opponent()
  expect opponent.choose(game) is none and opponent.advise(game).is_empty()
}

test "it finds a large capture, for either player" {
  (mine, theirs) = ([1, 1, 0, 3], [1, 14, 2, 2])
  rules = Rules { pits_per_side: 4, seeds: :each(3), extra_turn_in_store: false }
  position = each(
    Position { south: mine, north: theirs },
    Position { south: theirs, north: mine, turn: :north },
  )

  var opponent = Opponent(brief)
  expect opponent.choose(Game.at(rules, position)) == 1
}

test "it rates each legal move once, and draws on just the playouts that it's allowed" {
  playouts = each(1, 5, 64, 65, 1001)
  var opponent = Opponent(Strength { playouts })
  advice = opponent.advise(Game(Rules {
    pits_per_side: 5,
    seeds: :rows([3, 0, 3, 3, 3], [2, 2, 2, 2, 2]),
  }))

  expect advice.map(move => move.pit).sorted() == [0, 2, 3, 4]
  expect advice.sum(move => move.playouts) == playouts
  expect advice.count(move => move.score is not none) == min(playouts, 4)
  expect advice.all(move => 0.0 <= (move.score else 0.0) <= 1.0)
}

test "the seed decides its choices" {
  game = Game(Rules { pits_per_side: 4 })
  var first = Opponent(brief, 7), twin = Opponent(brief, 7), other = Opponent(brief, 8)
  advice = first.advise(game)
  expect twin.advise(game) == advice and other.advise(game) != advice
}

test "it chooses an only move without a search, which would change its later advice" {
  forced = Position { south: [0, 0, 0, 0, 0, 4], north: List.filled(6, 4), south_store: 20 }
  var opponent = Opponent(casual, 3), unused = Opponent(casual, 3)
  expect opponent.choose(Game.at(Rules {}, forced)) == 5
  expect opponent.advise(Game(Rules {})) == unused.advise(Game(Rules {}))
}

test "with one playout it plays at random" {
  game = Game(Rules { pits_per_side: 3, seeds: :each(2) })
  var opponent = Opponent(Strength { playouts: 1 }), seen = Set<Int>()
  for _ in 0..20 {
    seen.add(opponent.choose(game) else panic("the game isn't over"))
  }

  expect seen == Set.of([0, 1, 2])
}

test "a full tree stops growing, and the playouts go on" {
  var rng = random.new(1)
  tree =
    search<u32>(Game(Rules { pits_per_side: 4 }), Strength { ..brief, max_positions: 20 }, edit rng)
  expect 20 <= tree.size() < 24
  expect tree.first_moves().sum(child => child.visits) == brief.playouts
}

test "a search with more playouts than 32 bits can count is the plain one too" {
  game = Game(Rules { pits_per_side: 3, seeds: :each(1), ending: each(Ending.all) })
  check_against_plain(game, Strength { playouts: 1 << 40 }, 3)
}

fn check_wide_against_narrow(game: Game, strength: Strength) {
  if game.turn() is none { return }

  var rng = random.new(1), same_rng = random.new(1)
  (wide, narrow) =
    (search<Int>(game, strength, edit rng), search<u32>(game, strength, edit same_rng))
  expect wide.size() == narrow.size() and wide.is_solved == narrow.is_solved
  expect wide.first_moves() == narrow.first_moves()
}

test "a tree with wide counts grows as a narrow one does, in any invented game" (design: u64) {
  check_wide_against_narrow(invented.any_game(design, :small), brief)
}

test "a tree with wide counts grows as a narrow one does, in a game that it can't solve" {
  strength = Strength { playouts: 2003, max_positions: each(300, 1_000_000) }
  check_wide_against_narrow(Game(Rules { pits_per_side: 4, seeds: :each(3) }), strength)
}

test "an endless taste for exploring still gives a move" {
  var opponent = Opponent(Strength { playouts: 20, exploration: each(0.0, F64.infinity()) })
  expect opponent.choose(Game(Rules { pits_per_side: 3 })) is 0..=2
}

test "it finds a large capture with no exploration, and with endless exploration" {
  rules = Rules { pits_per_side: 4, seeds: :each(3), extra_turn_in_store: false }
  game = Game.at(rules, Position { south: [1, 1, 0, 3], north: [1, 14, 2, 2] })
  var opponent = Opponent(Strength { playouts: 30, exploration: each(0.0, F64.infinity()) })
  expect opponent.choose(game) == 1
}

// These playouts fit in one batch and reach no end of the game, so each is booked before any result
// is known.
fn check_shared_evenly(exploration: F64, playouts: Int) {
  var opponent = Opponent(Strength { playouts, exploration })
  shares = opponent.advise(Game(Rules { pits_per_side: 4 })).map(move => move.playouts)
  expect shares.all(share => playouts / 4 <= share <= playouts.ceil_div(4))
}

test "moves share the first playouts evenly, at any exploration" (exploration: F64, playouts: u8) {
  if not exploration.is_nan() { check_shared_evenly(exploration.abs(), 1 + playouts % 64) }
}

test "moves share the first playouts evenly, where exploration would underflow or overflow" {
  check_shared_evenly(each(0.0, F64.from_bits(1), F64.max_value(), F64.infinity()), 64)
}

// South's result with best play, as 1, 0 or -1, found by trying every line.
fn minimax(game: Game) -> Int {
  if game.outcome() is some(outcome) {
    return Int(outcome.winner == :south) - Int(outcome.winner == :north)
  }

  results = game.legal_moves().map(pit => minimax(after(game, pit)))
  (if game.turn() == :south { results.max() } else { results.min() }) else panic("there's a move")
}

test "it plays a tiny game perfectly, and its verdicts are true" {
  game = Game(Rules {
    pits_per_side: 3,
    seeds: each(Seeds.each(1), Seeds.rows([2, 0, 1], [1, 2, 0]), Seeds.rows([1, 1, 3], [0, 1, 1])),
    ending: each(Ending.all),
    goal: each(Goal.all),
  })

  var opponent = Opponent(Strength { playouts: 20_000 })
  for position in [game, after(game, 0)] {
    sign = if position.turn() == :south { 1 } else { -1 }
    advice = opponent.advise(position)
    expect advice.sum(move => move.playouts) < 20_000
    expect advice[0].verdict?.points == 1 + sign * minimax(position)
    for move in advice {
      if move.verdict is some(verdict) {
        expect verdict.points == 1 + sign * minimax(after(position, move.pit))
      }
    }
  }
}

test "its verdicts are true, in any tiny invented game" (design: u64) {
  game = invented.any_game(design, :tiny)
  var opponent = Opponent(brief), oracle = Oracle()
  expect oracle.confirms(game, opponent.advise(game))
}

test "a sure draw ranks between moves that look better and worse" {
  tried = Node<Int> { hole: 0, fork: 0, points: 0, visits: 100 }
  in_order = [
    Node { ..tried, verdict: :win },
    Node { ..tried, points: 101 },
    Node { ..tried, verdict: :draw },
    Node { ..tried, points: 99 },
    Node { ..tried, points: 150, verdict: :loss },
  ]

  expect in_order.map(node => rank(node, true)).is_sorted()
}

test "a beginner puts a move that won all of its playouts above one that won as many and lost one" {
  var opponent = Opponent(Strength { playouts: 30 }, 2)
  advice = opponent.advise(Game(Rules { pits_per_side: 12 }))
  expect advice[0].score == 1.0 and advice[0].playouts == 2
  expect advice[1].score == 2.0 / 3.0 and advice[1].playouts == 3
}

// Whether a move earned as many points as another from fewer playouts, where neither is solved.
fn outdoes(move: Advice, other: Advice) -> Bool {
  (some(score), some(other_score)) = (move.score, other.score) else return false
  move.verdict is none
    and other.verdict is none
    and score > other_score
    and (2.0 * score * F64(move.playouts)).round()
      >= (2.0 * other_score * F64(other.playouts)).round()
}

test "no move is listed above one that outdid it, in any invented game" (
  design: u64,
  playouts: u8,
) {
  var opponent = Opponent(Strength { playouts: 1 + playouts % 64 }, design)
  advice = opponent.advise(invented.on_board(design, 2 + Int(design % 11), :small))
  for place, move in advice {
    expect not advice[place..].any(later => outdoes(later, move))
  }
}
