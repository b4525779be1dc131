import ../checks/invented
import ./game { Position }
import ./rules { Rules }

const brief = Strength { playouts: 200 }

test "it picks a legal move in any game that isn't over" (design: u64, playouts: u8, size: u8) {
  var game = invented.any_game(design, :small)
  var opponent = Opponent(Strength { playouts: 1 + playouts % 80, max_positions: size })
  if opponent.choose(game) is some(pit) {
    game.play(pit)
  } else {
    expect game.outcome() is not none
  }
}

test "it has nothing to say about a finished game" {
  game = Game(Rules { seeds: :each(0) })
  var opponent = Opponent()
  expect opponent.choose(game) is none and opponent.advise(game).is_empty()
}

test "it finds a large capture, for either player" {
  (mine, theirs) = ([1, 1, 0, 3], [1, 14, 2, 2])
  rules = Rules { pits_per_side: 4, seeds: :each(3), extra_turn_in_store: false }
  position = each(
    Position { south: mine, north: theirs },
    Position { south: theirs, north: mine, turn: :north },
  )

  var opponent = Opponent(brief)
  expect opponent.choose(Game.at(rules, position)) == 1
}

test "it rates each legal move once, and draws on just the playouts that it's allowed" {
  playouts = each(1, 5, 64, 65, 1001)
  var opponent = Opponent(Strength { playouts })
  advice = opponent.advise(Game(Rules {
    pits_per_side: 5,
    seeds: :rows([3, 0, 3, 3, 3], [2, 2, 2, 2, 2]),
  }))

  expect advice.map(move => move.pit).sorted() == [0, 2, 3, 4]
  expect advice.sum(move => move.playouts) == playouts
  expect advice.count(move => move.score is not none) == min(playouts, 4)
  expect advice.all(move => 0.0 <= (move.score else 0.0) <= 1.0)
}

test "the seed decides its choices" {
  game = Game(Rules { pits_per_side: 4 })
  var first = Opponent(brief, 7), twin = Opponent(brief, 7), other = Opponent(brief, 8)
  advice = first.advise(game)
  expect twin.advise(game) == advice and other.advise(game) != advice
}

test "with one playout it plays at random" {
  game = Game(Rules { pits_per_side: 3, seeds: :each(2) })
  var opponent = Opponent(Strength { playouts: 1 }), seen = Set<Int>()
  for _ in 0..20 {
    seen.add(opponent.choose(game) else panic("the game isn't over"))
  }

  expect seen == Set.of([0, 1, 2])
}

test "a full tree stops growing, and the playouts go on" {
  var rng = random.new(1)
  tree = search(Game(Rules { pits_per_side: 4 }), Strength { ..brief, max_positions: 20 }, edit rng)
  expect 20 <= tree.size() < 24
  expect tree.children(root).sum(child => child.visits) == brief.playouts
}

test "an endless taste for exploring still gives a move" {
  var opponent = Opponent(Strength { playouts: 20, exploration: each(0.0, F64.infinity()) })
  expect opponent.choose(Game(Rules { pits_per_side: 3 })) is 0..=2
}
