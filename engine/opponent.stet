// The computer opponent, which grows a search tree with batches of playouts.
import random

import ./batch { Batch }
import ./count { Count }
import ./game { Game }
import ./game_model
import ./lanes { lane_count }
import ./sure_win { SureWin }
import ./tree { Node, Tree, Walk, are_counted }
import ./verdict { Verdict }

pub data Strength {
  // How many playouts a move may draw on. Time goes up in proportion.
  playouts: Int = 100_000,
  // A higher number spreads the playouts over more moves, and a lower one looks deeper at the best.
  exploration: F64 = 0.5,
  // The tree stops growing at about this many positions, and further playouts go to its leaves.
  max_positions: Size = 1_000_000,
} where playouts >= 1 and exploration >= 0.0

// What a search found out about one move, from its mover's side.
pub data Advice {
  pit: Int,
  playouts: Int,
  // From 0 for a sure loss to 1 for a sure win, or none if the move wasn't tried.
  score: F64?,
  // The result with best play on both sides, if the search could see that far.
  verdict: Verdict?,
}

pub type Opponent {
  strength: Strength,
  rng: random.Rng,
  // The last one that it found. The other player can't have one while this is followed, so asking
  // about their turns never replaces it.
  sure_win: SureWin? = none,
}

// Two opponents with the same strength and seed play alike.
pub fn Opponent.new(strength: Strength = Strength {}, seed: i128 = 0) -> Opponent {
  Opponent { strength, rng: random.new(seed) }
}

// Picks a pit for the player whose turn it is, or returns none if the game is over.
pub fn Opponent.choose(edit self, game: Game) -> Int? {
  claim terminates
  claim never panics
  claim if result is some(pit) { game.is_legal(pit) } else { game.outcome() is not none }

  if game.legal_moves() is [only_pit] { return only_pit }
  @advise(game).first()?.pit
}

// Rates each legal move, and lists the best first. Equal moves come in a random order. On the way
// to a sure win, the ratings are those of the search that found it.
pub fn Opponent.advise(edit self, game: Game) -> List<Advice> {
  claim terminates
  claim never panics
  claim result.size == game.legal_moves().size
  claim every advice in result { game.is_legal(advice.pit) }

  // It never passes over a sure win that it has found.
  claim every advice in result {
    if advice.verdict == :win { result[0].verdict == :win }
  }

  if game.turn() is none { return [] }

  first_moves = @rate(game)
  var moves = List<(Int, Node<Int>)>()
  for index, pit in game.legal_moves() {
    invariant moves.size == index
    invariant every (listed, node) in moves {
      game.is_legal(listed) and node.points >= 0 and node.visits >= 0
    }

    moves.push((pit, first_moves[index]))
  }

  has_draw = moves.any(((_, node)) => node.verdict == :draw)

  // The sort leaves moves of equal rank as it finds them.
  @rng.shuffle(edit moves)
  moves.sort_by(((_, node)) => rank(node, has_draw))
  prove every at in 0..moves.size {
    rank(moves[0].1, has_draw).0 <= rank(moves[at].1, has_draw).0
  }

  moves.map(((pit, node)) => Advice {
    pit,
    playouts: node.visits,
    score: node.score(),
    verdict: node.verdict,
  })
}

// The legal moves, from the mover's left, with what's known of each.
fn Opponent.rate(edit self, game: Game) -> List<Node<Int>> {
  proved require game.turn() is not none

  claim terminates
  claim never panics
  claim result.size == game.legal_moves().size and are_counted(result)

  if @sure_win?.first_moves(game) is some(known) { return known }
  if @strength.playouts <= u32.most_playouts() {
    @learn_from(search<u32>(game, @strength, edit @rng))
  } else {
    @learn_from(search<Int>(game, @strength, edit @rng))
  }
}

// Keeps any sure win that a search has found, and returns its first moves.
fn Opponent.learn_from<C: Count>(edit self, tree: Tree<C>) -> List<Node<Int>> {
  proved require tree.root_moves() > 0

  claim result.size == tree.root_moves() and are_counted(result)

  if SureWin.found_by(tree) is some(found) { @sure_win = found }
  tree.first_moves()
}

// The best move has the lowest rank. Among moves in one tier, total points favor one that's both
// good and well tried, even in a very short search. Equal points go to the higher score, and only
// then to the move that was tried more.
fn rank(node: Node<Int>, has_draw: Bool) -> (Int, Int, F64, Int) {
  claim result.0 >= 0 and (result.0 == 0) == (node.verdict == :win)
  claim not result.2.is_nan()

  tier = match node.verdict {
    some(:win) => 0
    none => if has_draw and not node.beats_a_draw() { 3 } else { 1 }
    some(:draw) => 2
    some(:loss) => 4
  }

  (tier, -node.points, -(node.score() else 0.0), -node.visits)
}

// Finding a leaf costs about as much as a few playouts. In matches of Kalah and Oware at equal
// time, 4 a leaf did best overall. A short search takes fewer, so that it still tries every move.
fn playouts_per_leaf(strength: Strength) -> Int { (strength.playouts / 500).clamp(1, 4) }

// A walk whose playouts are in the batch, in the lanes from `from` up to `to`.
type Booking { walk: Walk, from: Int, to: Int }

// Whether each booking has some of these lanes, and comes after the one before it.
spec fn are_in_order(bookings: [Booking], lanes: Int) -> Bool {
  (every booking in bookings { 0 <= booking.from < booking.to <= lanes })
    and every at in 1..bookings.size {
      bookings[at - 1].to <= bookings[at].from
        and bookings[at - 1].walk.to <= bookings[at].walk.from
    }
}

// Searches until the playouts are used up, or the position is solved.
simd fn search<C: Count>(game: Game, strength: Strength, edit rng: random.Rng) -> Tree<C> {
  proved require game.turn() is not none

  claim terminates
  claim never panics
  claim result.root_moves() == game_model.choices(game.rules, game.standing().view)

  var tree = Tree<C>.new(game, strength.exploration, strength.max_positions)
  var batch = Batch.for_winners(game), bookings = List<Booking>(), seeds = [u32(0); lane_count]
  var left = min(strength.playouts, C.most_playouts())
  per_leaf = playouts_per_leaf(strength)
  tree.expect_walks(strength.playouts / per_leaf)
  spec moves = tree.root_moves()
  while left > 0 and not tree.is_solved {
    decreases left

    // The tree and the batch go on playing by the game's rules.
    invariant identical(tree.referee.rules, game.rules.value)
      and identical(batch.rules, game.rules.value)

    // Each batch leaves the tree ready for the next walk.
    invariant tree.root_moves() == moves and tree.is_up_to_date()

    // The tree's counts have room for every playout that's left.
    invariant 0 <= left <= C.most_playouts() - tree.visits

    spec left_before = left
    batch.clear()
    bookings.clear()
    tree.forget_walks()
    for edit seed in seeds { seed = u32.wrap(rng.next()) }
    while left > 0 and batch.size < lane_count and not tree.is_solved {
      decreases left

      // Each batch takes at least one walk, which is why the search ends.
      invariant left < left_before
        or (left == left_before and batch.size == 0 and not tree.is_solved)
      invariant 0 <= left <= C.most_playouts() - tree.visits and batch.is_loaded()
      invariant tree.recorded + batch.size <= tree.visits
      invariant every booking in bookings {
        tree.has_walk(booking.walk) and booking.walk.to <= tree.step_count()
      }

      invariant are_in_order(bookings, batch.size)

      playouts = min(min(per_leaf, left), lane_count - batch.size)
      left -= playouts
      walk = tree.descend(playouts, edit rng)
      if tree.leaf_verdict is some(verdict) {
        tree.record(walk, playouts, playouts * verdict.points)
        tree.refresh()
        continue
      }

      bookings.push(Booking { walk, from: batch.size, to: batch.size + playouts })
      batch.add(tree.leaf, playouts)
    }

    batch.play_out(seeds)
    south_points = batch.south_points()
    for done, booking in bookings {
      invariant if done < bookings.size {
        tree.stale_count <= bookings[done].walk.from
          and tree.recorded + batch.size - bookings[done].from <= tree.visits
      }

      var points = 0
      for lane in booking.from..booking.to {
        invariant 0 <= points <= 2 * (lane - booking.from)

        points += south_points[lane]
      }

      tree.record(booking.walk, booking.to - booking.from, points)
    }

    tree.refresh()
  }

  tree
}
