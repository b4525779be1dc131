// The tree of a Monte Carlo search: the positions that it has tried, and how their playouts went.
//
// It keeps each move's promise, and each position's most promising move. So a walk down the tree
// only has to follow links, and the arithmetic that prepares for the next walk doesn't hold it up.
import random

import ./board { Player }
import ./game { Game, winner }
import ./promise { Change, best_of, curiosity, hopeless, promise_of, widest_scan }
import ./rules { Goal }
import ./snapshot { Referee, Snapshot, chunk }

// How a game ends for one player.
pub table Verdict | points: Int | for_other: Verdict {
  loss            | 0           | :win
  draw            | 1           | :draw
  win             | 2           | :loss
}

fn verdict_for(player: Player, winner: Player?) -> Verdict {
  if winner is none { :draw } else if winner == player { :win } else { :loss }
}

// The type that a tree keeps its counts and indexes in. Most searches can do with a narrow one.
pub trait Count: Plain {
  from_int(number: Int) -> Self
  int(self) -> Int
}

pub u32 is Count {
  fn from_int(number: Int) -> u32 { u32(number) }
  fn int(self) -> Int { self }
}

pub Int is Count {
  fn from_int(number: Int) -> Int { number }
  fn int(self) -> Int { self }
}

// A move, and how its playouts went.
pub data Node<C: Count> {
  // Playouts count as visits when they start. Until their points come in they look like losses,
  // which spreads the lanes of one batch over different leaves.
  visits: C,
  // The mover's points from those playouts.
  points: C,
  // The position that it leads to. No move leads to the root, so that stands for none yet.
  fork: C,
  hole: u8,
  // The mover's result with best play on both sides, once the tree has shown what that is.
  verdict: Verdict? = none,
  // Whether it's in the tree's list of moves whose promise is out of date.
  is_stale: Bool = false,
}

// A position that has been reached more than once. It has a node for each legal move, in order.
type Fork<C: Count> {
  first: C,
  // The node with the highest promise, and the scale that the promises were worked out for. Neither
  // means anything until every move has been tried, and till then the scale is 0.
  best: C,
  scale: u8 = 0,
  count: u8,
  untried: u8,
  mover: Player,
  // Whether one of the moves from here is known to draw.
  has_draw: Bool = false,
}

const root = 0

type Step<C: Count> { fork: C, node: C }

inline fn Step.new(fork: Int, node: Int) -> Step<C> {
  Step { fork: C.from_int(fork), node: C.from_int(node) }
}

// The way from the root to a leaf, as a range of the tree's steps.
pub data Walk { from: Int, to: Int }

pub type Tree<C: Count> {
  nodes: List<Node<C>> = [],
  // One for each node, and then some that `best_of` may read.
  promises: List<F64> = List.filled(widest_scan, hopeless),
  forks: List<Fork<C>> = [],
  // The used bytes of a snapshot for each fork, and then a spare chunk, so that they can be copied
  // in whole chunks.
  positions: List<u8> = List.filled(chunk, 0),
  // The position where the last walk ended.
  pub readonly leaf: Snapshot,
  // South's result there, if the game is over.
  pub readonly leaf_verdict: Verdict? = none,
  steps: List<Step<C>> = [],
  stale: List<Step<C>> = [],
  visits: Int = 0,
  pub readonly is_solved: Bool = false,
  // One for each scale.
  curiosities: [F64; 64],
  referee: Referee,
  goal: Goal,
  max_size: Size,
}

pub fn Tree.new(game: Game, exploration: F64, max_size: Size) -> Tree<C> {
  var curiosities = [0.0; 64]
  for scale in 1..64 { curiosities[scale] = curiosity(exploration, scale) }
  referee = Referee(game.rules)
  var tree = Tree<C> {
    leaf: referee.snapshot(game),
    curiosities,
    referee,
    goal: game.rules.goal,
    max_size,
  }

  _ = tree.add_fork()
  tree
}

// Its positions, which are the root and one for each node.
pub fn Tree.size(self) -> Int { 1 + @nodes.size }

pub fn Tree.first_moves(self) -> List<Node<Int>> {
  @moves_from(@forks[root]).map(node => Node<Int> {
    visits: node.visits.int(),
    points: node.points.int(),
    fork: node.fork.int(),
    hole: node.hole,
    verdict: node.verdict,
  })
}

inline fn Tree.moves_from(self, fork: Fork<C>) -> [Node<C>] {
  @nodes[fork.first.int()..fork.first.int() + fork.count]
}

// Call this once every walk has been recorded.
pub fn Tree.forget_walks(edit self) { @steps.clear() }

// Follows the most promising moves down to a leaf, and books some playouts there. It never takes a
// move that's solved, and a position that isn't solved always has another.
pub inline fn Tree.descend(edit self, playouts: Int, edit rng: random.Rng) -> Walk {
  from = @steps.size
  @visits += playouts
  var at = root, visits = @visits
  loop {
    if @forks[at].scale != visits.bit_width() {
      if @forks[at].untried > 0 { break }
      @rescale(at, visits.bit_width())
    }

    taken = @take_best(at, playouts)
    visits = @nodes[taken].visits.int()
    if @nodes[taken].fork.int() == root {
      @make_move(at, taken)
      if @size() >= @max_size { return Walk { from, to: @steps.size } }
      at = @add_fork()
      @nodes[taken].fork = C.from_int(at)
      break
    }

    at = @nodes[taken].fork.int()
  }

  @make_move(at, @take_untried(at, playouts, edit rng))
  walk = Walk { from, to: @steps.size }
  if @leaf_verdict is some(verdict) { @solve(walk, verdict) }
  walk
}

// Books playouts on a fork's best move, and finds which is best after that.
inline fn Tree.take_best(edit self, at: Int, playouts: Int) -> Int {
  edit fork = @forks[at]
  taken = fork.best.int()
  @steps.push(Step<C>.new(at, taken))
  edit node = @nodes[taken]
  node.visits = C.from_int(node.visits.int() + playouts)
  promise = promise_of(node.points.int(), node.visits.int(), @curiosities[fork.scale])
  change = Change { index: taken - fork.first.int(), promise }
  fork.best = C.from_int(
    fork.first.int() + best_of(@promises[fork.first.int()..], fork.count, @referee.pits, change)
  )
  @promises[taken] = promise
  taken
}

// Each move is tried once, in a random order, before any is tried again.
inline fn Tree.take_untried(edit self, at: Int, playouts: Int, edit rng: random.Rng) -> Int {
  to_skip = rng.below(@forks[at].untried)
  var taken = @forks[at].first.int(), seen = 0
  for node in @moves_from(@forks[at]) {
    seen += Int(node.visits.int() == 0)
    taken += Int(seen <= to_skip)
  }

  @steps.push(Step<C>.new(at, taken))
  @forks[at].untried -= 1
  @nodes[taken].visits = C.from_int(playouts)
  taken
}

inline fn Tree.rescale(edit self, at: Int, scale: Int) {
  edit fork = @forks[at]
  fork.scale = u8(scale)
  var best = 0, top = hopeless
  for index in fork.first.int()..fork.first.int() + fork.count {
    promise = @nodes[index].promise(@curiosities[scale])
    @promises[index] = promise
    (best, top) = if promise > top { (index, promise) } else { (best, top) }
  }

  fork.best = C.from_int(best)
}

// Credits the playouts that a walk booked to each move on its way. `refresh` has to be called
// before the next walk.
pub inline fn Tree.record(edit self, walk: Walk, playouts: Int, south_points: Int) {
  var points = south_points, stale_count = @stale.size
  @stale.grow_by(walk.to - walk.from, Step<C>.new(0, 0))
  for step in reverse @steps[walk.from..walk.to] {
    fork = @forks[step.fork.int()]
    edit node = @nodes[step.node.int()]
    earned = if fork.mover == :south { points } else { 2 * playouts - points }
    node.points = C.from_int(node.points.int() + earned)

    // Walks share about half of their steps, so a branch here would be hard to predict.
    @stale[stale_count] = step
    stale_count += Int(not node.is_stale)
    node.is_stale = true

    // A player who has a sure draw would take it over a worse move, so that's what earlier moves
    // are credited with.
    if fork.has_draw and not node.beats_a_draw() { points = playouts }
  }

  @stale.truncate(stale_count)
}

// Brings the promises and the best moves up to date with the points that have been recorded.
pub inline fn Tree.refresh(edit self) {
  for step in @stale {
    edit node = @nodes[step.node.int()]
    node.is_stale = false
    @promises[step.node.int()] = node.promise(@curiosities[@forks[step.fork.int()].scale])
  }

  for step in @stale {
    edit fork = @forks[step.fork.int()]
    fork.best = C.from_int(
      fork.first.int() + best_of(@promises[fork.first.int()..], fork.count, @referee.pits)
    )
  }

  @stale.clear()
}

// Makes a fork of the leaf's position, and returns its number.
fn Tree.add_fork(edit self) -> Int {
  first = @nodes.size
  zero = C.from_int(0)
  var end = first
  @nodes.grow_by(@referee.pits, Node {
    visits: zero,
    points: zero,
    fork: C.from_int(root),
    hole: 0,
  })

  @referee.each_pit(@leaf, (hole, is_playable) => {
    @nodes[end].hole = hole
    end += Int(is_playable)
  })

  @nodes.truncate(end)
  count = u8(end - first)
  @promises.grow_by(count, hopeless)
  @forks.push(Fork {
    first: C.from_int(first),
    best: zero,
    count,
    untried: count,
    mover: @referee.turn(@leaf),
  })

  start = @positions.size - chunk
  @positions.grow_by(@referee.size, 0)
  for at in 0..@referee.size by chunk {
    @positions[start + at..start + at + chunk].copy_from(@leaf[at..at + chunk])
  }

  @forks.size - 1
}

inline fn Tree.make_move(edit self, fork: Int, node: Int) {
  start = fork * @referee.size
  for at in 0..@referee.size by chunk {
    @leaf[at..at + chunk].copy_from(@positions[start + at..start + at + chunk])
  }

  score = @referee.play(edit @leaf, @nodes[node].hole)
  @leaf_verdict =
    score.map(ended => verdict_for(:south, winner(@goal, u8(ended.south), u8(ended.north))))
}

// Gives a walk's last move its verdict, and each earlier move one that follows from that.
fn Tree.solve(edit self, walk: Walk, for_south: Verdict) {
  var verdict = for_south, chooser = Player.south
  for step in reverse @steps[walk.from..walk.to] {
    // The two are the same player after an extra turn or a pass.
    mover = @forks[step.fork.int()].mover
    if mover != chooser { verdict = verdict.for_other }
    @nodes[step.node.int()].verdict = verdict
    if verdict == :draw { @forks[step.fork.int()].has_draw = true }
    chooser = mover
    verdict = best_verdict(@moves_from(@forks[step.fork.int()])) else return
  }

  @is_solved = true
}

// The result for a player who has these moves to choose from, if it's known yet.
fn best_verdict<C: Count>(moves: [Node<C>]) -> Verdict? {
  if moves.any(move => move.verdict == :win) { return :win }
  if moves.any(move => move.verdict is none) { return none }
  if moves.any(move => move.verdict == :draw) { :draw } else { :loss }
}

// The mover's expected result, from 0 for a loss to 1 for a win. It's none for an untried move.
pub fn Node.score(self) -> F64? {
  if @verdict is some(verdict) { return 0.5 * F64(verdict.points) }
  if @visits.int() == 0 { none } else { 0.5 * F64(@points.int()) / F64(@visits.int()) }
}

pub inline fn Node.beats_a_draw(self) -> Bool {
  if @verdict is none { @points.int() > @visits.int() } else { @verdict == :win }
}

inline fn Node.promise(self, weight: F64) -> F64 {
  unsolved = promise_of(@points.int(), @visits.int(), weight)
  if @verdict is none { unsolved } else { hopeless }
}
