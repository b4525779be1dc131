// The tree of a Monte Carlo search: the positions that it has tried, and how their playouts went.
//
// It keeps each move's promise, and each position's most promising move. So a walk down the tree
// only has to follow links, and the arithmetic that prepares for the next walk doesn't hold it up.
import random

import ./board { Player }
import ./game { Game, winner }
import ./promise { Change, best_of, curiosity, hopeless, promise_of, widest_scan }
import ./rules { Goal }
import ./snapshot { Referee, Snapshot, chunk }

// How a game ends for one player.
pub table Verdict | points: Int | for_other: Verdict {
  loss            | 0           | :win
  draw            | 1           | :draw
  win             | 2           | :loss
}

fn verdict_for(player: Player, winner: Player?) -> Verdict {
  if winner is none { :draw } else if winner == player { :win } else { :loss }
}

// The type that a tree keeps its counts and indexes in. Most searches can do with a narrow one.
pub trait Count: Plain {
  from_int(number: Int) -> Self
  int(self) -> Int
}

pub u32 is Count {
  fn from_int(number: Int) -> u32 { u32(number) }
  fn int(self) -> Int { self }
}

pub Int is Count {
  fn from_int(number: Int) -> Int { number }
  fn int(self) -> Int { self }
}

// A move that has been tried, and how its playouts went.
pub data Node<C: Count> {
  // Playouts count as visits when they start. Until their points come in they look like losses,
  // which spreads the lanes of one batch over different leaves.
  visits: C,
  // The mover's points from those playouts.
  points: C,
  // The position that it leads to. No move leads to the root, so that stands for none yet.
  fork: C,
  hole: u8,
  // The mover's result with best play on both sides, once the tree has shown what that is.
  verdict: Verdict? = none,
  // Whether it's in the tree's list of moves whose promise is out of date.
  is_stale: Bool = false,
}

// A position that has been reached more than once. Most have moves that are never tried, so a move
// only gets a node when it is, and the moves only get promises when they all have been.
type Fork<C: Count> {
  // Its legal moves are the `count` in the tree's `moves` from here.
  first_move: C,
  count: u8,
  untried: u8,
  // The scale that its moves' promises were worked out for, which is 0 until it has any.
  scale: u8 = 0,
  first_promise: C,
  // The index and the node of the move with the highest promise.
  best: u8 = 0,
  best_node: C,
  mover: Player,
  // Whether one of the moves from here is known to draw.
  has_draw: Bool = false,
}

// A move is kept as its hole until it's tried, and then as this much more than its node's number.
const tried = 256

const root = 0

// `index` is the move's place among its fork's.
type Step<C: Count> { fork: C, node: C, index: u8 }

inline fn Step.new(fork: Int, node: Int, index: u8) -> Step<C> {
  Step { fork: C.from_int(fork), node: C.from_int(node), index }
}

// The way from the root to a leaf, as a range of the tree's steps.
pub data Walk { from: Int, to: Int }

pub type Tree<C: Count> {
  nodes: List<Node<C>> = [],
  moves: List<C> = [],
  // The last few are spares that `best_of` may read.
  promises: List<F64> = List.filled(widest_scan, hopeless),
  forks: List<Fork<C>> = [],
  // The used bytes of a snapshot for each fork.
  positions: List<u8> = [],
  // The position where the last walk ended.
  pub readonly leaf: Snapshot,
  // South's result there, if the game is over.
  pub readonly leaf_verdict: Verdict? = none,
  steps: List<Step<C>> = [],
  // The first `stale_count` of these are the moves whose promises are out of date.
  stale: List<Step<C>> = [],
  stale_count: Int = 0,
  visits: Int = 0,
  pub readonly is_solved: Bool = false,
  // One for each scale.
  curiosities: [F64; 64],
  referee: Referee,
  goal: Goal,
  max_size: Size,
}

pub fn Tree.new(game: Game, exploration: F64, max_size: Size) -> Tree<C> {
  var curiosities = [0.0; 64]
  for scale in 1..64 { curiosities[scale] = curiosity(exploration, scale) }
  referee = Referee(game.rules)
  var tree = Tree<C> {
    leaf: referee.snapshot(game),
    curiosities,
    referee,
    goal: game.rules.goal,
    max_size,
  }

  _ = tree.add_fork()
  tree
}

// Makes room for the most that this many walks usually add. Room that isn't used takes no memory,
// whereas a list that outgrows its room leaves the old one behind.
pub fn Tree.expect_walks(edit self, walks: Int) {
  nodes = min(walks, min(@max_size, 1 << 18))
  @nodes.reserve(nodes + 1)
  @promises.reserve(nodes)
  @moves.reserve(4 * nodes)
  @forks.reserve(nodes + 1)

  // Rounding up lets boards of different sizes use the same memory, one after another.
  @positions.reserve((nodes + 1) * @referee.size.round_up(chunk))
}

// Its positions, which are the root and one for each move.
pub fn Tree.size(self) -> Int { 1 + @moves.size }

// The root's moves, in order. One that hasn't been tried has no visits.
pub fn Tree.first_moves(self) -> List<Node<Int>> {
  @moves_from(@forks[root]).map(move => {
    if move.int() < tried {
      return Node<Int> { visits: 0, points: 0, fork: root, hole: u8(move.int()) }
    }

    Node { visits, points, fork, hole, verdict, .. } = @nodes[move.int() - tried]
    Node<Int> { visits: visits.int(), points: points.int(), fork: fork.int(), hole, verdict }
  })
}

inline fn Tree.moves_from(self, fork: Fork<C>) -> [C] {
  @moves[fork.first_move.int()..fork.first_move.int() + fork.count]
}

// Call this once every walk has been recorded.
pub fn Tree.forget_walks(edit self) { @steps.clear() }

// Follows the most promising moves down to a leaf, and books some playouts there. It never takes a
// move that's solved, and a position that isn't solved always has another.
pub inline fn Tree.descend(edit self, playouts: Int, edit rng: random.Rng) -> Walk {
  from = @steps.size
  @visits += playouts
  var at = root, visits = @visits
  loop {
    if @forks[at].scale != visits.bit_width() {
      if @forks[at].untried > 0 { break }
      @rescale(at, visits.bit_width())
    }

    taken = @take_best(at, playouts)
    visits = @nodes[taken].visits.int()
    if @nodes[taken].fork.int() == root {
      @make_move(at, taken)
      if @size() >= @max_size { return Walk { from, to: @steps.size } }
      at = @add_fork()
      @nodes[taken].fork = C.from_int(at)
      break
    }

    at = @nodes[taken].fork.int()
  }

  @make_move(at, @take_untried(at, playouts, edit rng))
  walk = Walk { from, to: @steps.size }
  if @leaf_verdict is some(verdict) { @solve(walk, verdict) }
  walk
}

// Books playouts on a fork's best move, and finds which is best after that.
inline fn Tree.take_best(edit self, at: Int, playouts: Int) -> Int {
  edit fork = @forks[at]
  (index, first) = (fork.best, fork.first_promise.int())
  taken = fork.best_node.int()
  @steps.push(Step<C>.new(at, taken, index))
  edit node = @nodes[taken]
  node.visits = C.from_int(node.visits.int() + playouts)
  promise = promise_of(node.points.int(), node.visits.int(), @curiosities[fork.scale])
  fork.prefer(
    best_of(@promises[first..], fork.count, @referee.pits, Change { index, promise }),
    @moves,
  )
  @promises[first + index] = promise
  taken
}

// Each move is tried once, in a random order, before any is tried again.
inline fn Tree.take_untried(edit self, at: Int, playouts: Int, edit rng: random.Rng) -> Int {
  to_skip = rng.below(@forks[at].untried)
  var index = 0, seen = 0
  for move in @moves_from(@forks[at]) {
    seen += Int(move.int() < tried)
    index += Int(seen <= to_skip)
  }

  taken = @nodes.size
  hole = replace(edit @moves[@forks[at].first_move.int() + index], C.from_int(tried + taken))
  @nodes.push(Node {
    visits: C.from_int(playouts),
    points: C.from_int(0),
    fork: C.from_int(root),
    hole: u8(hole.int()),
  })

  @steps.push(Step<C>.new(at, taken, u8(index)))
  @forks[at].untried -= 1
  taken
}

// Works out all of a fork's promises for a new scale.
inline fn Tree.rescale(edit self, at: Int, scale: Int) {
  edit fork = @forks[at]
  if fork.scale == 0 {
    fork.first_promise = C.from_int(@promises.size - widest_scan)
    @promises.grow_by(fork.count, hopeless)
  }

  var best = 0, top = hopeless
  for index in 0..Int(fork.count) {
    node = @nodes[@moves[fork.first_move.int() + index].int() - tried]
    promise = node.promise(@curiosities[scale])
    @promises[fork.first_promise.int() + index] = promise
    (best, top) = if promise > top { (index, promise) } else { (best, top) }
  }

  fork.scale = u8(scale)
  fork.prefer(best, @moves)
}

inline fn Fork.prefer(edit self, index: Int, moves: [C]) {
  @best = u8(index)
  @best_node = C.from_int(moves[@first_move.int() + index].int() - tried)
}

// Credits the playouts that a walk booked to each move on its way. `refresh` has to be called
// before the next walk.
pub inline fn Tree.record(edit self, walk: Walk, playouts: Int, south_points: Int) {
  var points = south_points, stale_count = @stale_count
  if @stale.size < @steps.size { @stale.grow_to(@steps.size, Step<C>.new(0, 0, 0)) }
  for step in reverse @steps[walk.from..walk.to] {
    fork = @forks[step.fork.int()]
    edit node = @nodes[step.node.int()]
    earned = if fork.mover == :south { points } else { 2 * playouts - points }
    node.points = C.from_int(node.points.int() + earned)

    // Walks share about half of their steps, so a branch here would be hard to predict.
    @stale[stale_count] = step
    stale_count += Int((not node.is_stale) & (fork.scale != 0))
    node.is_stale = fork.scale != 0

    // A player who has a sure draw would take it over a worse move, so that's what earlier moves
    // are credited with.
    if fork.has_draw and not node.beats_a_draw() { points = playouts }
  }

  @stale_count = stale_count
}

// Brings the promises and the best moves up to date with the points that have been recorded.
pub inline fn Tree.refresh(edit self) {
  for step in @stale[..@stale_count] {
    edit node = @nodes[step.node.int()]
    node.is_stale = false
    fork = @forks[step.fork.int()]
    @promises[fork.first_promise.int() + step.index] = node.promise(@curiosities[fork.scale])
  }

  for step in @stale[..@stale_count] {
    edit fork = @forks[step.fork.int()]
    fork.prefer(best_of(@promises[fork.first_promise.int()..], fork.count, @referee.pits), @moves)
  }

  @stale_count = 0
}

// Makes a fork of the leaf's position, and returns its number.
fn Tree.add_fork(edit self) -> Int {
  first = @moves.size
  var end = first
  @moves.grow_by(@referee.pits, C.from_int(0))
  @referee.each_pit(@leaf, (_, hole, is_playable) => {
    @moves[end] = C.from_int(hole)
    end += Int(is_playable)
  })

  @moves.truncate(end)
  @forks.push(Fork {
    first_move: C.from_int(first),
    count: u8(end - first),
    untried: u8(end - first),
    first_promise: C.from_int(0),
    best_node: C.from_int(0),
    mover: @referee.turn(@leaf),
  })

  // Copying whole chunks is quickest, so the last position is followed by the rest of its last one.
  @positions.truncate((@forks.size - 1) * @referee.size)
  for at in 0..@referee.size by chunk { @positions.extend(@leaf[at..at + chunk]) }
  @forks.size - 1
}

inline fn Tree.make_move(edit self, fork: Int, node: Int) {
  start = fork * @referee.size
  for at in 0..@referee.size by chunk {
    @leaf[at..at + chunk].copy_from(@positions[start + at..start + at + chunk])
  }

  score = @referee.play(edit @leaf, @nodes[node].hole)
  @leaf_verdict =
    score.map(ended => verdict_for(:south, winner(@goal, u8(ended.south), u8(ended.north))))
}

// Gives a walk's last move its verdict, and each earlier move one that follows from that.
fn Tree.solve(edit self, walk: Walk, for_south: Verdict) {
  var verdict = for_south, chooser = Player.south
  for step in reverse @steps[walk.from..walk.to] {
    // The two are the same player after an extra turn or a pass.
    mover = @forks[step.fork.int()].mover
    if mover != chooser { verdict = verdict.for_other }
    @nodes[step.node.int()].verdict = verdict
    if verdict == :draw { @forks[step.fork.int()].has_draw = true }
    chooser = mover
    if verdict != :win {
      verdict = @verdict_without_a_win(@forks[step.fork.int()]) else return
    }
  }

  @is_solved = true
}

// The result for the player at a fork where no move is known to win, once all of them are solved.
fn Tree.verdict_without_a_win(self, fork: Fork<C>) -> Verdict? {
  if fork.untried > 0 { return none }
  if @moves_from(fork).any(move => @nodes[move.int() - tried].verdict is none) { return none }
  if fork.has_draw { :draw } else { :loss }
}

// The mover's expected result, from 0 for a loss to 1 for a win. It's none for an untried move.
pub fn Node.score(self) -> F64? {
  if @verdict is some(verdict) { return 0.5 * F64(verdict.points) }
  if @visits.int() == 0 { none } else { 0.5 * F64(@points.int()) / F64(@visits.int()) }
}

pub inline fn Node.beats_a_draw(self) -> Bool {
  if @verdict is none { @points.int() > @visits.int() } else { @verdict == :win }
}

inline fn Node.promise(self, weight: F64) -> F64 {
  unsolved = promise_of(@points.int(), @visits.int(), weight)
  if @verdict is none { unsolved } else { hopeless }
}
