// The tree of a Monte Carlo search: the positions that it has tried, and how their playouts went.
//
// It keeps each move's promise, and each position's most promising move. So a walk down the tree
// only has to follow links, and the arithmetic that prepares for the next walk doesn't hold it up.
//
// This file has its shape, and how to read it. tree_walk.stet goes down it, and tree_results.stet
// comes back up.

part tree_walk, tree_results, proofs/tree

import random

import ./board { Player }
import ./count { Count }
import ./game { Game, winner }
import ./game_model { choices }
import ./model
import ./positions { Positions }
import ./promise { Change, best_of, curiosity, hopeless, promise_of, widest_scan }
import ./rules { Rules, Scoring }
import ./snapshot { Referee, Snapshot }
import ./snapshot_model { is_move, is_open, standing_in }
import ./verdict { Verdict, verdict_for }

// A move that has been tried, and how its playouts went.
pub data Node<C: Count> {
  // Playouts count as visits when they start. Until their points come in they look like losses,
  // which spreads the lanes of one batch over different leaves.
  visits: C,
  // The mover's points from those playouts.
  points: C,
  // The position that it leads to. No move leads to the root, so that stands for none yet.
  fork: C,
  hole: u8,
  // The mover's result with best play on both sides, once the tree has shown what that is.
  verdict: Verdict? = none,
  // Whether it's in the tree's list of moves whose promise is out of date.
  is_stale: Bool = false,
}

// A position that has been reached more than once. Most have moves that are never tried, so a move
// only gets a node when it is, and the moves only get promises when they all have been.
type Fork<C: Count> {
  // Its legal moves are the `count` in the tree's `moves` from here. They're in the order that they
  // were first tried, and the `untried` ones come last.
  first_move: C,
  count: u8,
  untried: u8,
  // The scale that its moves' promises were worked out for, which is 0 until it has any.
  scale: u8 = 0,
  first_promise: C,
  // The index and the node of the move with the highest promise.
  best: u8 = 0,
  best_node: C,
  mover: Player,
  // Whether one of the moves from here is known to draw.
  has_draw: Bool = false,
}

// A move is kept as its hole until it's tried, and then as this much more than its node's number.
const tried = 256

internal const root = 0

// `index` is the move's place among its fork's.
type Step<C: Count> { fork: C, node: C, index: u8 }

inline fn Step.new(fork: Int, node: Int, index: u8) -> Step<C> {
  Step { fork: C.from_int(fork), node: C.from_int(node), index }
}

// The way from the root to a leaf, as a range of the tree's steps.
pub data Walk { from: Int, to: Int }

pub type Tree<C: Count> {
  nodes: List<Node<C>> = [],
  moves: List<C> = [],
  // The last few are spares that `best_of` may read.
  promises: List<F64> = List.filled(widest_scan, hopeless),
  forks: List<Fork<C>> = [],
  // One for each fork.
  positions: Positions,
  // The position where the last walk ended.
  pub readonly leaf: Snapshot,
  // South's result there, if the game is over.
  pub readonly leaf_verdict: Verdict? = none,
  steps: List<Step<C>> = [],
  // The first `stale_count` of these are the moves whose promises are out of date.
  stale: List<Step<C>> = [],
  pub readonly stale_count: Int = 0,
  pub readonly visits: Int = 0,
  pub readonly is_solved: Bool = false,
  // One for each scale.
  curiosities: [F64; 64],
  pub readonly referee: Referee,
  scoring: Scoring,
  max_size: Size,

  // The rest are only for the proofs. The node that leads to each fork.
  entries: ProofOnly<List<Int>> = proof_only([]),
  // Each move's fork, and each node's place in `moves`.
  owners: ProofOnly<List<Int>> = proof_only([]),
  slots: ProofOnly<List<Int>> = proof_only([]),
  // The playouts whose points have come in.
  pub readonly recorded: ProofOnly<Int> = proof_only(0),
  // A new node that may end the game and still lack its verdict, or else -1.
  pub readonly unjudged: ProofOnly<Int> = proof_only(-1),
  // A walk that has given out verdicts and hasn't been recorded yet.
  pub readonly unrecorded: ProofOnly<Walk?> = proof_only(none),
}
  // Its counts and indexes all fit in a C.
  claim 0 <= @recorded <= @visits <= C.most_playouts()
  claim @nodes.size <= @visits and @forks.size <= @visits + 1
  claim @moves.size <= 126 * @forks.size
  claim @promises.size
    == widest_scan + @forks.sum(fork => if fork.scale == 0 { 0 } else { fork.count })
  claim every node in @nodes {
    1 <= node.visits.int() <= @visits and 0 <= node.points.int() <= 2 * @recorded
  }
  // Each fork has a position, which is by the referee's rules.
  claim @positions.games.size == @forks.size and identical(@positions.rules, @referee.rules)
  // Its links are sound, and only lead away from the root.
  claim @owners.size == @moves.size and @slots.size == @nodes.size
  claim every fork in @forks { fork.fits(@referee.pits, @moves, @promises.size) }
  claim every at, fork in @forks {
    every slot in fork.first_move.int()..fork.end() { @owners[slot] == at }
  }
  claim every slot, move in @moves {
    0 <= @owners[slot] < @forks.size
      and @forks[@owners[slot]].first_move.int() <= slot < @forks[@owners[slot]].end()
      and if move.int() < tried {
        may_play(@referee.rules, @positions.games[@owners[slot]], move.int())
      } else {
        move.int() - tried < @nodes.size and @slots[move.int() - tried] == slot
      }
  }
  claim every number, node in @nodes {
    0 <= @slots[number] < @moves.size
      and @moves[@slots[number]].int() == tried + number
      and may_play(@referee.rules, @positions.games[@owners[@slots[number]]], node.hole)
      and (node.fork.int() == root or @owners[@slots[number]] < node.fork.int() < @forks.size)
  }
  claim every step in @steps { step.fits(@forks, @slots) }
  claim 0 <= @stale_count <= @stale.size
  claim every at in 0..@stale_count {
    @stale[at].fits(@forks, @slots) and @forks[@stale[at].fork.int()].scale != 0
  }
  // No promise is a NaN.
  claim every weight in @curiosities { weight >= 0.0 }
  claim every promise in @promises { promise >= hopeless }
  // A move that ends the game has a verdict, and so does one whose replies all have.
  claim every number, node in @nodes {
    node.verdict is not none
      or number == @unjudged
      or goes_on_after(@referee.rules, @positions.games[@owners[@slots[number]]], node.hole)
  }
  claim @entries.size == @forks.size
  claim every number, node in @nodes {
    node.fork.int() == root or @entries[node.fork.int()] == number
  }
  claim every at, fork in @forks {
    fork.has_unsolved_move(@moves, @nodes) or is_closed(at, @entries, @nodes, @is_solved)
  }
  // Once they're up to date, the promises lead to a move that has no verdict.
  claim every a, one in @forks {
    every b, another in @forks { a == b or one.is_apart_from(another) }
  }
  claim every fork in @forks { fork.prefers_the_best(@promises) }
  claim every number, node in @nodes {
    node.is_stale
      or has_promise(node, @forks[@owners[@slots[number]]], @slots[number], @promises)
      or (@unrecorded is some(walk) and passes_through(@steps, walk.from, walk.to, number))
  }
  claim every number, node in @nodes {
    if node.is_stale { passes_through(@stale, 0, @stale_count, number) }
  }

// Whether none of these moves has a count below 0.
pub spec fn are_counted(nodes: [Node<Int>]) -> Bool {
  every node in nodes { node.points >= 0 and node.visits >= 0 }
}

// Whether all that the walks have found is reflected in the promises.
pub spec fn Tree.is_up_to_date(self) -> Bool {
  @stale_count == 0 and @unjudged == -1 and @unrecorded is none
}

// How many moves the root has, once it has been added.
pub spec fn Tree.root_moves(self) -> Int {
  if @forks.size == 0 { 0 } else { @forks[root].count }
}

pub spec fn Tree.step_count(self) -> Int { @steps.size }

// Whether these steps lead away from the root.
pub spec fn Tree.has_walk(self, walk: Walk) -> Bool { is_walk(@steps, walk) }

internal fn Tree.new(game: Game, exploration: F64, max_size: Size) -> Tree<C> {
  proved require game.turn() is not none, exploration >= 0.0

  claim never panics
  claim identical(result.referee.rules, game.rules.value) and not result.is_solved
  claim result.root_moves() == choices(game.rules, game.standing().view) > 0
  claim result.visits == 0 and result.is_up_to_date()

  var curiosities = [0.0; 64]
  for scale in 1..64 { curiosities[scale] = curiosity(exploration, scale) }
  referee = Referee(game.rules)
  var tree = Tree<C> {
    positions: Positions(referee),
    leaf: referee.snapshot(game),
    curiosities,
    referee,
    scoring: game.rules.scoring(),
    max_size,
  }

  _ = tree.add_fork()
  tree
}

// Makes room for the most that this many walks usually add. Room that isn't used takes no memory,
// whereas a list that outgrows its room leaves the old one behind.
internal fn Tree.expect_walks(edit self, walks: Int) {
  proved require walks >= 0

  claim never panics
  claim identical(self, old self)

  nodes = min(walks, min(@max_size, 1 << 18))
  @nodes.reserve(nodes + 1)
  @promises.reserve(nodes)
  @moves.reserve(4 * nodes)
  @forks.reserve(nodes + 1)
  @positions.reserve(nodes + 1)
}

// Its positions, which are the root and one for each move.
pub fn Tree.size(self) -> Int { 1 + @moves.size }

// The root's moves, from the mover's left. One that hasn't been tried has no visits.
internal fn Tree.first_moves(self) -> List<Node<Int>> {
  proved require @root_moves() > 0

  claim never panics
  claim result.size == @root_moves() and are_counted(result)

  var nodes = @forks[root].moves_in(@moves).map(move => {
    if move.int() < tried { return untried_move(u8(move.int())) }
    @nodes[move.int() - tried].widened()
  })

  // Holes are numbered in the order that South sows them.
  rightward = if @referee.rules.direction == :clockwise { -1 } else { 1 }
  nodes.sort_by(node => rightward * Int(node.hole))
  nodes
}

// Forks are numbered from the root, and a move only leads to a later one.
pub fn Tree.fork_count(self) -> Int { @forks.size }

internal fn Tree.mover_at(self, at: Int) -> Player {
  proved require 0 <= at < @fork_count()

  @forks[at].mover
}

internal fn Tree.position_at(self, at: Int) -> Snapshot {
  proved require 0 <= at < @fork_count()

  var position = [u8(0); 256]
  @positions.load(at, edit position)
  position
}

internal fn Tree.tried_moves(self, at: Int) -> List<Node<Int>> {
  proved require 0 <= at < @fork_count()

  claim never panics
  claim are_counted(result) and every node in result { 0 <= node.fork < @fork_count() }

  fork = @forks[at]
  fork.moves_in(@moves)[..fork.count - fork.untried]
    .map(move => @nodes[move.int() - tried].widened())
}

inline fn Fork.moves_in(self, moves: [C]) -> [C] {
  moves[@first_move.int()..@first_move.int() + @count]
}

inline fn Fork.prefer(edit self, index: Int, moves: [C]) {
  @best = u8(index)
  @best_node = C.from_int(moves[@first_move.int() + index].int() - tried)
}

pub fn untried_move(hole: u8) -> Node<Int> { Node { visits: 0, points: 0, fork: root, hole } }

fn Node.widened(self) -> Node<Int> {
  Node { visits, points, fork, hole, verdict, .. } = self
  Node<Int> { visits: visits.int(), points: points.int(), fork: fork.int(), hole, verdict }
}

// The mover's expected result, from 0 for a loss to 1 for a win. It's none for an untried move.
pub fn Node.score(self) -> F64? {
  if @verdict is some(verdict) { return 0.5 * F64(verdict.points) }
  if @visits.int() == 0 { none } else { 0.5 * F64(@points.int()) / F64(@visits.int()) }
}

pub inline fn Node.beats_a_draw(self) -> Bool {
  if @verdict is none { @points.int() > @visits.int() } else { @verdict == :win }
}

inline fn Node.promise(self, weight: F64) -> F64 {
  claim if @points.int() >= 0 and @visits.int() >= 1 and weight >= 0.0 {
    result >= hopeless and (result >= 0.0) == (@verdict is none)
  }

  unsolved = promise_of(@points.int(), @visits.int(), weight)
  if @verdict is none { unsolved } else { hopeless }
}
