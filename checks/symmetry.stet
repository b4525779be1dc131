// Counts how the opponent treats each pit over many seeds, in invented games and at many strengths.
// It judges only what a caller sees. The seeds are fixed, so the counts never vary.
import random
import sowing { Direction, Game, Goal, Opponent, Player, Position, Rules, Strength, StudyPlan }

import ../test/support/failure { confirm }
import ../test/support/games { position_of }
import ../test/support/invented

const designs = 200
const seeds = 300

fn main() {
  confirm("each move fares as its mirror image does", mirrors_agree())
  confirm("equal moves fare alike", equal_moves_fare_alike())
  confirm("a game and its mirror are studied alike", studies_of_mirrors_agree())
}

// A move fares in a game as the mirrored move does in that game's mirror.
fn mirrors_agree() -> Bool {
  var unfair = 0, from_left = 0, from_right = 0
  for design in 0..designs {
    var rng = random.stream(design, 1)
    pits = rng.between(2, 18)
    game = invented.on_board(u64(design), pits, :small)
    if game.turn() is none { continue }
    strength = invented.any_strength(edit rng, playout_ceilings(pits))
    (tallies, mirrored) = (tally(game, strength), tally(mirror(game), strength))
    unfair += Int(game.legal_moves().any(pit => not tallies[pit].is_like(mirrored[pits - 1 - pit])))
    for row in [tallies, mirrored] {
      from_left += row[..pits / 2].sum(pit => pit.played)
      from_right += row[pits - pits / 2..].sum(pit => pit.played)
    }
  }

  // A lean that's too slight to show in one game adds up over them all.
  Console.print("{unfair} of {designs} games differ from their mirrors")
  Console.print("{from_left} moves were from the left half, and {from_right} from the right")
  unfair == 0 and are_close(from_left, from_right) and from_left > designs * seeds / 2
}

// A search that favored the first pits to be sown would match its mirror, but would fail this.
fn equal_moves_fare_alike() -> Bool {
  var unfair = 0
  for design in 0..designs {
    var rng = random.stream(design, 2)
    pits = if design % 50 == 0 { 126 } else { rng.between(2, 18) }
    game = decided_game(edit rng, pits)
    tallies = tally(game, invented.any_strength(edit rng, playout_ceilings(pits)))
    moves = game.legal_moves().map(pit => tallies[pit])
    unfair += Int(moves.any(move => moves.any(other => not move.is_like(other))))
  }

  Console.print("{unfair} of {designs} games favor one of their equal moves")
  unfair == 0
}

// Only the last game of each study is counted. It's the one that an unfinished round could bias,
// and those of different studies are independent.
fn studies_of_mirrors_agree() -> Bool {
  var unfair = 0, studied = 0
  for design in 0..designs / 2 {
    var rng = random.stream(design, 3)
    pits = rng.between(2, 5)
    game = invented.on_board(u64(design), pits, :small)
    if game.turn() is none { continue }
    is_opposed = game.rules.direction == :opposed
    first = Strength { playouts: rng.between(1, 8) }
    plan = StudyPlan {
      first,
      // Where the players change places in the mirror, different strengths would have to as well.
      second: if is_opposed { first } else { Strength { playouts: rng.between(1, 8) } },
      games: rng.between(1, 2 * pits),
      seed: 0,
      changes_sides: design % 2 == 1,
      tries_every_opening: design % 4 >= 2,
    }

    results = last_results(game, plan, :south)
    mirrored = last_results(mirror(game), plan, if is_opposed { :north } else { :south })
    studied += 1
    unfair += Int(game.legal_moves().any(pit => {
      [0, 1, 2].any(points => not are_close(results[pit][points], mirrored[pits - 1 - pit][points]))
    }))
  }

  Console.print("{unfair} of {studied} games are studied differently from their mirrors")
  unfair == 0 and studied > designs / 4
}

// For each opening, how many seeds gave this player a loss, a draw and a win in the last game.
fn last_results(game: Game, plan: StudyPlan, player: Player) -> List<[Int; 3]> {
  var results = List.filled(game.rules.pits_per_side, [0; 3])
  for seed in 0..seeds {
    record = sowing.study(game, StudyPlan { ..plan, seed: u32(seed) }).records[plan.games - 1]
    winner = record.outcome.winner
    points = if winner is none { 1 } else if winner == player { 2 } else { 0 }
    results[record.moves[0]][points] += 1
  }

  results
}

// The same game in a mirror. With opposed sowing, the players have to change places too.
fn mirror(game: Game) -> Game {
  var rules = game.rules.value, position = position_of(game)
  position.south.reverse()
  position.north.reverse()
  match rules.direction {
    :counterclockwise => rules.direction = :clockwise
    :clockwise => rules.direction = :counterclockwise
    :opposed => {
      swap(edit position.south, edit position.north)
      swap(edit position.south_store, edit position.north_store)
      position.turn = position.turn.other
      if edit rules.bonus is some(bonus) { bonus.player = bonus.player.other }
    }
  }

  Game.at(rules, position)
}

// No seed can be stored, so every line has the same result, and its end is too far off to be seen.
fn decided_game(edit rng: random.Rng, pits: Int) -> Game {
  var south = List.filled_by(pits, _ => rng.below(2))
  var north = List.filled_by(pits, _ => rng.below(2))
  (south[rng.below(pits)], north[rng.below(pits)]) = (1, 1)
  (south_store, north_store) = (rng.below(2), rng.below(2))
  total = south.sum() + north.sum() + south_store + north_store
  rules = Rules {
    pits_per_side: pits,
    seeds: :rows([total] + List.filled(pits - 1, 0), List.filled(pits, 0)),
    direction: Direction.all[rng.below(3)],
    sown_stores: :neither,
    capture: none,
    ending: :both_stuck,
    max_quiet_moves: 255,
    leftovers: :uncounted,
    goal: Goal.all[rng.below(2)],
  }

  Game.at(rules, Position {
    south,
    north,
    south_store,
    north_store,
    turn: Player.all[rng.below(2)],
  })
}

// Some searches can't try every move, some have a few playouts to spare, and some grow a tree.
fn playout_ceilings(pits: Int) -> [Int; 4] { [1, pits, 3 * pits, 200] }

// How many seeds gave each of these to one pit.
type Tally {
  tried: Int = 0,
  spare_playout: Int = 0,
  first: Int = 0,
  last: Int = 0,
  played: Int = 0,
}

fn tally(game: Game, strength: Strength) -> List<Tally> {
  var tallies = List.filled(game.rules.pits_per_side, Tally {})
  for seed in 0..seeds {
    var opponent = Opponent(strength, seed)
    advice = opponent.advise(game)
    for place, move in advice {
      edit pit = tallies[move.pit]
      pit.tried += Int(move.playouts > 0)
      pit.spare_playout += Int(advice.any(other => other.playouts < move.playouts))
      pit.first += Int(place == 0)
      pit.last += Int(place == advice.size - 1)
    }

    tallies[opponent.choose(game) else panic("the game isn't over")].played += 1
  }

  tallies
}

fn Tally.is_like(self, other: Tally) -> Bool {
  are_close(@tried, other.tried)
    and are_close(@spare_playout, other.spare_playout)
    and are_close(@first, other.first)
    and are_close(@last, other.last)
    and are_close(@played, other.played)
}

// Whether two counts of equally likely events are within five standard deviations of each other.
fn are_close(count: Int, other: Int) -> Bool { (count - other).pow(2) <= 25 * (count + other) }
