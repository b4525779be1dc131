// The tree of a Monte Carlo search: the positions that it has tried, and how their playouts went.
//
// It keeps each move's promise, and each position's most promising move. So a walk down the tree
// only has to follow links, and the arithmetic that prepares for the next walk doesn't hold it up.

part proofs/tree

import random

import ./board { Player }
import ./count { Count }
import ./game { Game, winner }
import ./game_model { choices }
import ./model
import ./positions { Positions }
import ./promise { Change, best_of, curiosity, hopeless, promise_of, widest_scan }
import ./rules { Rules, Scoring }
import ./snapshot { Referee, Snapshot }
import ./snapshot_model { is_move, is_open, standing_in }
import ./verdict { Verdict, verdict_for }

// A move that has been tried, and how its playouts went.
pub data Node<C: Count> {
  // Playouts count as visits when they start. Until their points come in they look like losses,
  // which spreads the lanes of one batch over different leaves.
  visits: C,
  // The mover's points from those playouts.
  points: C,
  // The position that it leads to. No move leads to the root, so that stands for none yet.
  fork: C,
  hole: u8,
  // The mover's result with best play on both sides, once the tree has shown what that is.
  verdict: Verdict? = none,
  // Whether it's in the tree's list of moves whose promise is out of date.
  is_stale: Bool = false,
}

// A position that has been reached more than once. Most have moves that are never tried, so a move
// only gets a node when it is, and the moves only get promises when they all have been.
type Fork<C: Count> {
  // Its legal moves are the `count` in the tree's `moves` from here. They're in the order that they
  // were first tried, and the `untried` ones come last.
  first_move: C,
  count: u8,
  untried: u8,
  // The scale that its moves' promises were worked out for, which is 0 until it has any.
  scale: u8 = 0,
  first_promise: C,
  // The index and the node of the move with the highest promise.
  best: u8 = 0,
  best_node: C,
  mover: Player,
  // Whether one of the moves from here is known to draw.
  has_draw: Bool = false,
}

// A move is kept as its hole until it's tried, and then as this much more than its node's number.
const tried = 256

internal const root = 0

// `index` is the move's place among its fork's.
type Step<C: Count> { fork: C, node: C, index: u8 }

inline fn Step.new(fork: Int, node: Int, index: u8) -> Step<C> {
  Step { fork: C.from_int(fork), node: C.from_int(node), index }
}

// The way from the root to a leaf, as a range of the tree's steps.
pub data Walk { from: Int, to: Int }

pub type Tree<C: Count> {
  nodes: List<Node<C>> = [],
  moves: List<C> = [],
  // The last few are spares that `best_of` may read.
  promises: List<F64> = List.filled(widest_scan, hopeless),
  forks: List<Fork<C>> = [],
  // One for each fork.
  positions: Positions,
  // The position where the last walk ended.
  pub readonly leaf: Snapshot,
  // South's result there, if the game is over.
  pub readonly leaf_verdict: Verdict? = none,
  steps: List<Step<C>> = [],
  // The first `stale_count` of these are the moves whose promises are out of date.
  stale: List<Step<C>> = [],
  pub readonly stale_count: Int = 0,
  pub readonly visits: Int = 0,
  pub readonly is_solved: Bool = false,
  // One for each scale.
  curiosities: [F64; 64],
  pub readonly referee: Referee,
  scoring: Scoring,
  max_size: Size,

  // The rest are only for the proofs. The node that leads to each fork.
  entries: ProofOnly<List<Int>> = proof_only([]),
  // Each move's fork, and each node's place in `moves`.
  owners: ProofOnly<List<Int>> = proof_only([]),
  slots: ProofOnly<List<Int>> = proof_only([]),
  // The playouts whose points have come in.
  pub readonly recorded: ProofOnly<Int> = proof_only(0),
  // A new node that may end the game and still lack its verdict, or else -1.
  pub readonly unjudged: ProofOnly<Int> = proof_only(-1),
  // A walk that has given out verdicts and hasn't been recorded yet.
  pub readonly unrecorded: ProofOnly<Walk?> = proof_only(none),
}
  // Its counts and indexes all fit in a C.
  claim 0 <= @recorded <= @visits <= C.most_playouts()
  claim @nodes.size <= @visits and @forks.size <= @visits + 1
  claim @moves.size <= 126 * @forks.size
  claim @promises.size
    == widest_scan + @forks.sum(fork => if fork.scale == 0 { 0 } else { fork.count })
  claim every node in @nodes {
    1 <= node.visits.int() <= @visits and 0 <= node.points.int() <= 2 * @recorded
  }
  // Each fork has a position, which is by the referee's rules.
  claim @positions.games.size == @forks.size and identical(@positions.rules, @referee.rules)
  // Its links are sound, and only lead away from the root.
  claim @owners.size == @moves.size and @slots.size == @nodes.size
  claim every fork in @forks { fork.fits(@referee.pits, @moves, @promises.size) }
  claim every at, fork in @forks {
    every slot in fork.first_move.int()..fork.end() { @owners[slot] == at }
  }
  claim every slot, move in @moves {
    0 <= @owners[slot] < @forks.size
      and @forks[@owners[slot]].first_move.int() <= slot < @forks[@owners[slot]].end()
      and if move.int() < tried {
        may_play(@referee.rules, @positions.games[@owners[slot]], move.int())
      } else {
        move.int() - tried < @nodes.size and @slots[move.int() - tried] == slot
      }
  }
  claim every number, node in @nodes {
    0 <= @slots[number] < @moves.size
      and @moves[@slots[number]].int() == tried + number
      and may_play(@referee.rules, @positions.games[@owners[@slots[number]]], node.hole)
      and (node.fork.int() == root or @owners[@slots[number]] < node.fork.int() < @forks.size)
  }
  claim every step in @steps { step.fits(@forks, @slots) }
  claim 0 <= @stale_count <= @stale.size
  claim every at in 0..@stale_count {
    @stale[at].fits(@forks, @slots) and @forks[@stale[at].fork.int()].scale != 0
  }
  // No promise is a NaN.
  claim every weight in @curiosities { weight >= 0.0 }
  claim every promise in @promises { promise >= hopeless }
  // A move that ends the game has a verdict, and so does one whose replies all have.
  claim every number, node in @nodes {
    node.verdict is not none
      or number == @unjudged
      or goes_on_after(@referee.rules, @positions.games[@owners[@slots[number]]], node.hole)
  }
  claim @entries.size == @forks.size
  claim every number, node in @nodes {
    node.fork.int() == root or @entries[node.fork.int()] == number
  }
  claim every at, fork in @forks {
    fork.has_unsolved_move(@moves, @nodes) or is_closed(at, @entries, @nodes, @is_solved)
  }
  // Once they're up to date, the promises lead to a move that has no verdict.
  claim every a, one in @forks {
    every b, another in @forks { a == b or one.is_apart_from(another) }
  }
  claim every fork in @forks { fork.prefers_the_best(@promises) }
  claim every number, node in @nodes {
    node.is_stale
      or has_promise(node, @forks[@owners[@slots[number]]], @slots[number], @promises)
      or (@unrecorded is some(walk) and passes_through(@steps, walk.from, walk.to, number))
  }
  claim every number, node in @nodes {
    if node.is_stale { passes_through(@stale, 0, @stale_count, number) }
  }

// Whether none of these moves has a count below 0.
pub spec fn are_counted(nodes: [Node<Int>]) -> Bool {
  every node in nodes { node.points >= 0 and node.visits >= 0 }
}

// Whether all that the walks have found is reflected in the promises.
pub spec fn Tree.is_up_to_date(self) -> Bool {
  @stale_count == 0 and @unjudged == -1 and @unrecorded is none
}

// How many moves the root has, once it has been added.
pub spec fn Tree.root_moves(self) -> Int {
  if @forks.size == 0 { 0 } else { @forks[root].count }
}

pub spec fn Tree.step_count(self) -> Int { @steps.size }

// Whether these steps lead away from the root.
pub spec fn Tree.has_walk(self, walk: Walk) -> Bool { is_walk(@steps, walk) }

internal fn Tree.new(game: Game, exploration: F64, max_size: Size) -> Tree<C> {
  proved require game.turn() is not none, exploration >= 0.0

  claim never panics
  claim identical(result.referee.rules, game.rules.value) and not result.is_solved
  claim result.root_moves() == choices(game.rules, game.standing().view) > 0
  claim result.visits == 0 and result.is_up_to_date()

  var curiosities = [0.0; 64]
  for scale in 1..64 { curiosities[scale] = curiosity(exploration, scale) }
  referee = Referee(game.rules)
  var tree = Tree<C> {
    positions: Positions(referee),
    leaf: referee.snapshot(game),
    curiosities,
    referee,
    scoring: game.rules.scoring(),
    max_size,
  }

  _ = tree.add_fork()
  tree
}

// Makes room for the most that this many walks usually add. Room that isn't used takes no memory,
// whereas a list that outgrows its room leaves the old one behind.
internal fn Tree.expect_walks(edit self, walks: Int) {
  proved require walks >= 0

  claim never panics
  claim identical(self, old self)

  nodes = min(walks, min(@max_size, 1 << 18))
  @nodes.reserve(nodes + 1)
  @promises.reserve(nodes)
  @moves.reserve(4 * nodes)
  @forks.reserve(nodes + 1)
  @positions.reserve(nodes + 1)
}

// Its positions, which are the root and one for each move.
pub fn Tree.size(self) -> Int { 1 + @moves.size }

// The root's moves, from the mover's left. One that hasn't been tried has no visits.
internal fn Tree.first_moves(self) -> List<Node<Int>> {
  proved require @root_moves() > 0

  claim never panics
  claim result.size == @root_moves() and are_counted(result)

  var nodes = @forks[root].moves_in(@moves).map(move => {
    if move.int() < tried { return untried_move(u8(move.int())) }
    @nodes[move.int() - tried].widened()
  })

  // Holes are numbered in the order that South sows them.
  rightward = if @referee.rules.direction == :clockwise { -1 } else { 1 }
  nodes.sort_by(node => rightward * Int(node.hole))
  nodes
}

// Forks are numbered from the root, and a move only leads to a later one.
pub fn Tree.fork_count(self) -> Int { @forks.size }

internal fn Tree.mover_at(self, at: Int) -> Player {
  proved require 0 <= at < @fork_count()

  @forks[at].mover
}

internal fn Tree.position_at(self, at: Int) -> Snapshot {
  proved require 0 <= at < @fork_count()

  var position = [u8(0); 256]
  @positions.load(at, edit position)
  position
}

internal fn Tree.tried_moves(self, at: Int) -> List<Node<Int>> {
  proved require 0 <= at < @fork_count()

  claim never panics
  claim are_counted(result) and every node in result { 0 <= node.fork < @fork_count() }

  fork = @forks[at]
  fork.moves_in(@moves)[..fork.count - fork.untried]
    .map(move => @nodes[move.int() - tried].widened())
}

inline fn Fork.moves_in(self, moves: [C]) -> [C] {
  moves[@first_move.int()..@first_move.int() + @count]
}

// Call this once every walk has been recorded.
internal fn Tree.forget_walks(edit self) {
  proved require @unrecorded is none

  @steps.clear()
}

// Follows the most promising moves down to a leaf, and books some playouts there. It never takes a
// move that's solved, and a position that isn't solved always has another.
internal inline fn Tree.descend(edit self, playouts: Int, edit rng: random.Rng) -> Walk {
  proved require @root_moves() > 0, @is_up_to_date(), not @is_solved
  proved require 1 <= playouts <= C.most_playouts() - @visits

  claim terminates
  claim never panics
  claim @root_moves() == (old self).root_moves() and @visits == old @visits + playouts
  claim result.from == (old self).step_count() and result.to == @step_count() and @has_walk(result)
  claim every walk: Walk {
    if (old self).has_walk(walk) { @has_walk(walk) }
  }

  claim @unjudged == -1 and @unrecorded == if @leaf_verdict is none { none } else { result }
  claim if @leaf_verdict is none { is_open(@referee.rules, @leaf) }

  from = @steps.size
  @visits += playouts
  var at = root, visits = @visits
  loop {
    decreases @forks.size - at
    invariant @is_walking(old @steps, at) and @has_room_from(at, playouts)
    invariant @forks[at].has_unsolved_move(@moves, @nodes) and is_linked(@steps, from, @entries, at)

    if @forks[at].scale != visits.bit_width() {
      if @forks[at].untried > 0 { break }
      @rescale(at, visits.bit_width())
    }

    taken = @take_best(at, playouts)
    visits = @nodes[taken].visits.int()
    if @nodes[taken].fork.int() == root {
      @make_move(at, taken)
      if @size() >= @max_size { return Walk { from, to: @steps.size } }

      at = @add_fork()
      spec unlinked = @nodes
      @nodes[taken].fork = C.from_int(at)
      @entries = proof_only(@entries.with_item_at(at, taken))
      proof moves_stay_unsolved(@moves, unlinked, @moves, @nodes)
      break
    }

    at = @nodes[taken].fork.int()
  }

  prove 0 <= at < @forks.size
    and @forks[at].untried > 0
    and @nodes.size < @visits
    and @is_walking(old @steps, at)
    and is_linked(@steps, from, @entries, at)
  @make_move(at, @take_untried(at, playouts, edit rng))
  walk = Walk { from, to: @steps.size }
  if @leaf_verdict is some(verdict) { @solve(walk, verdict) }
  @unjudged = proof_only(-1)
  walk
}

// Books playouts on a fork's best move, and finds which is best after that.
inline fn Tree.take_best(edit self, at: Int, playouts: Int) -> Int {
  proved require 0 <= at < @forks.size,
    @forks[at].scale != 0,
    playouts >= 1,
    @has_room_from(at, playouts)
  proved require @is_up_to_date(), @forks[at].has_unsolved_move(@moves, @nodes)

  claim never panics
  claim @nodes[result].verdict is none
  claim @forks.size == (old @forks).size and @root_moves() == (old self).root_moves()
  claim @has_taken(old @steps, at, result) and @nodes.size == (old @nodes).size
  claim @has_room_from(at + 1, playouts)

  prove @nodes[@forks[at].best_node.int()].verdict is none by { best_is_unsolved(self, at) }
  edit fork = @forks[at]
  (index, first) = (fork.best, fork.first_promise.int())
  taken = fork.best_node.int()
  @steps.push(Step<C>.new(at, taken, index))
  edit node = @nodes[taken]
  node.visits = C.from_int(node.visits.int() + playouts)
  promise = promise_of(node.points.int(), node.visits.int(), @curiosities[fork.scale])
  fork.prefer(
    best_of(@promises[first..], fork.count, @referee.pits, Change { index, promise }),
    @moves,
  )
  @promises[first + index] = promise
  proof moves_stay_unsolved(@moves, old @nodes, @moves, @nodes)
  taken
}

// Each move is tried once, in a random order, before any is tried again. The moves are kept in that
// order, so when equal promises go to the first of them, no place in the row is favored.
inline fn Tree.take_untried(edit self, at: Int, playouts: Int, edit rng: random.Rng) -> Int {
  proved require 0 <= at < @forks.size,
    @forks[at].untried > 0,
    1 <= playouts <= @visits,
    @nodes.size < @visits
  proved require @is_up_to_date()

  claim terminates
  claim never panics
  claim @unjudged == result
  claim @forks.size == (old @forks).size and @root_moves() == (old self).root_moves()
  claim @has_taken(old @steps, at, result)

  (first, untried) = (@forks[at].first_move.int(), @forks[at].untried)
  index = @forks[at].count - untried
  drawn = first + index + rng.below(untried)
  (taken, hole) = (@nodes.size, @moves[drawn])
  @moves[drawn] = @moves[first + index]
  @moves[first + index] = C.from_int(tried + taken)
  @nodes.push(Node {
    visits: C.from_int(playouts),
    points: C.from_int(0),
    fork: C.from_int(root),
    hole: u8(hole.int()),
  })

  @steps.push(Step<C>.new(at, taken, index))
  @forks[at].untried -= 1
  @slots = proof_only(@slots + [first + index])
  @unjudged = proof_only(taken)
  proof moves_stay_unsolved(old @moves, old @nodes, @moves, @nodes)
  taken
}

// Works out all of a fork's promises for a new scale.
inline fn Tree.rescale(edit self, at: Int, scale: Int) {
  proved require 0 <= at < @forks.size, @forks[at].untried == 0, 1 <= scale < 64

  claim never panics
  claim @forks.size == (old @forks).size and @root_moves() == (old self).root_moves()
  claim @forks[at].scale == scale
  claim @forks[at].first_move.int() == (old @forks)[at].first_move.int()
    and @forks[at].count == (old @forks)[at].count

  proof sum_bounds(@forks, fork => if fork.scale == 0 { 0 } else { fork.count }, 0, 126)
  edit fork = @forks[at]
  if fork.scale == 0 {
    fork.first_promise = C.from_int(@promises.size - widest_scan)
    @promises.grow_by(fork.count, hopeless)
  }

  spec first = fork.first_promise.int()
  var best = 0, top = hopeless
  for index in 0..Int(fork.count) {
    invariant 0 <= best < fork.count and every promise in @promises { promise >= hopeless }
    invariant if index == 0 {
      best == 0 and top == hopeless
    } else {
      best < index and top == @promises[first + best]
    }

    invariant every done in 0..index {
      @promises[first + done] <= top
        and (@promises[first + done] >= 0.0)
          == (@nodes[@moves[fork.first_move.int() + done].int() - tried].verdict is none)
    }

    invariant every other in 0..(old @promises).size {
      first <= other < first + fork.count or identical(@promises[other], (old @promises)[other])
    }

    node = @nodes[@moves[fork.first_move.int() + index].int() - tried]
    promise = node.promise(@curiosities[scale])
    @promises[fork.first_promise.int() + index] = promise
    (best, top) = if promise > top { (index, promise) } else { (best, top) }
  }

  fork.scale = u8(scale)
  fork.prefer(best, @moves)
}

inline fn Fork.prefer(edit self, index: Int, moves: [C]) {
  @best = u8(index)
  @best_node = C.from_int(moves[@first_move.int() + index].int() - tried)
}

// Credits the playouts that a walk booked to each move on its way. `refresh` has to be called
// before the next walk.
internal inline fn Tree.record(edit self, walk: Walk, playouts: Int, south_points: Int) {
  proved require @has_walk(walk), @stale_count <= walk.from
  proved require 1 <= playouts <= @visits - @recorded, 0 <= south_points <= 2 * playouts
  proved require @unrecorded is none or @unrecorded == walk

  claim never panics
  claim @unrecorded is none
  claim @recorded == old @recorded + playouts and @stale_count <= walk.to

  var points = south_points, stale_count = @stale_count
  if @stale.size < @steps.size { @stale.grow_to(@steps.size, Step<C>.new(0, 0, 0)) }
  for left, step in reverse @steps[walk.from..walk.to] {
    invariant 0 <= points <= 2 * playouts and 0 <= stale_count <= walk.to - left
    invariant @stale.size >= @steps.size and @nodes.size == (old @nodes).size
    invariant every at in 0..stale_count {
      @stale[at].fits(@forks, @slots) and @forks[@stale[at].fork.int()].scale != 0
    }

    invariant every number, node in @nodes {
      is_credited = walk.from + left < walk.to
        and @owners[@slots[number]] >= @steps[walk.from + left].fork.int()
      identical(node, Node { ..(old @nodes)[number], points: node.points, is_stale: node.is_stale })
        and 0 <= node.points.int() <= 2 * @recorded + if is_credited { 2 * playouts } else { 0 }
    }

    invariant every number, node in @nodes {
      if node.is_stale {
        passes_through(@stale, 0, stale_count, number)
      } else {
        not (old @nodes)[number].is_stale
      }
    }

    invariant every at in walk.from + left..walk.to {
      @forks[@steps[at].fork.int()].scale == 0 or @nodes[@steps[at].node.int()].is_stale
    }

    fork = @forks[step.fork.int()]
    edit node = @nodes[step.node.int()]
    earned = if fork.mover == :south { points } else { 2 * playouts - points }
    node.points = C.from_int(node.points.int() + earned)

    // Walks share about half of their steps, so a branch here would be hard to predict.
    @stale[stale_count] = step
    stale_count += Int((not node.is_stale) & (fork.scale != 0))
    node.is_stale = fork.scale != 0

    // A player who has a sure draw would take it over a worse move, so that's what earlier moves
    // are credited with.
    if fork.has_draw and not node.beats_a_draw() { points = playouts }
  }

  @stale_count = stale_count
  @recorded = proof_only(@recorded + playouts)
  @unrecorded = proof_only(none)
  proof moves_stay_unsolved(@moves, old @nodes, @moves, @nodes)
}

// Brings the promises and the best moves up to date with the points that have been recorded.
internal inline fn Tree.refresh(edit self) {
  proved require @unrecorded is none

  claim never panics
  claim @stale_count == 0 and @root_moves() == (old self).root_moves()

  for step in @stale[..@stale_count] {
    invariant every promise in @promises { promise >= hopeless }

    spec before = @promises
    edit node = @nodes[step.node.int()]
    node.is_stale = false
    fork = @forks[step.fork.int()]
    @promises[fork.first_promise.int() + step.index] = node.promise(@curiosities[fork.scale])
    prove every at, other in @forks {
      at == step.fork.int() or other.prefers_the_best(@promises) == other.prefers_the_best(before)
    } by {
      promises_are_kept(other, before, @promises)
    }
  }

  proof moves_stay_unsolved(@moves, old @nodes, @moves, @nodes)
  for done, step in @stale[..@stale_count] {
    invariant @forks.size == (old @forks).size
    invariant @forks.sum(fork => if fork.scale == 0 { 0 } else { fork.count })
      == @promises.size - widest_scan
    invariant every at, fork in @forks {
      identical(fork, Fork { ..(old @forks)[at], best: fork.best, best_node: fork.best_node })
        and fork.fits(@referee.pits, @moves, @promises.size)
        and (fork.prefers_the_best(@promises) or leaves_from(@stale, done, @stale_count, at))
    }

    edit fork = @forks[step.fork.int()]
    fork.prefer(best_of(@promises[fork.first_promise.int()..], fork.count, @referee.pits), @moves)
  }

  @stale_count = 0
}

// Makes a fork of the leaf's position, and returns its number.
fn Tree.add_fork(edit self) -> Int {
  proved require is_open(@referee.rules, @leaf), @forks.size <= @visits

  claim never panics
  claim result == (old @forks).size and @forks.size == result + 1 and @forks[..result] == old @forks
  claim @forks[result].untried == @forks[result].count
  claim @forks[result].count == choices(@referee.rules, standing_in(@referee.rules, @leaf).view)
  claim @owners[..(old @owners).size] == old @owners and @entries == old @entries + [-1]

  first = @moves.size
  var end = first
  @moves.grow_by(@referee.pits, C.from_int(0))
  @referee.each_pit(@leaf, (pit, hole, is_playable) => {
    invariant first <= end <= first + pit
      and end - first == standing_in(@referee.rules, @leaf).playable_left_of(@referee.rules, pit)
    invariant @moves.size == first + @referee.pits
      and every slot in 0..first { @moves[slot] == (old @moves)[slot] }
    invariant every slot in first..end { may_play(@referee.rules, @leaf, @moves[slot].int()) }

    proof snapshot.pits_are_counted(@referee.rules, @leaf, pit)
    prove is_playable == is_move(@referee.rules, @leaf, hole)
    proof unfold may_play(@referee.rules, @leaf, hole)
    @moves[end] = C.from_int(hole)
    end += Int(is_playable)
  })

  @moves.truncate(end)
  @forks.push(Fork {
    first_move: C.from_int(first),
    count: u8(end - first),
    untried: u8(end - first),
    first_promise: C.from_int(0),
    best_node: C.from_int(0),
    mover: @referee.turn(@leaf),
  })

  @positions.push(@leaf)
  @entries = proof_only(@entries + [-1])
  proof moves_stay_unsolved(old @moves, @nodes, @moves, @nodes)
  prove is_unsolved(@moves[first], @nodes)
  @owners = proof_only(@owners + range_list(first, end).map(_ => @forks.size - 1))
  @forks.size - 1
}

inline fn Tree.make_move(edit self, fork: Int, node: Int) {
  proved require 0 <= node < @nodes.size, fork == @owners[@slots[node]]

  claim terminates
  claim never panics
  claim (@leaf_verdict is none)
    == goes_on_after(@referee.rules, @positions.games[fork], @nodes[node].hole)
  claim if @leaf_verdict is none { is_open(@referee.rules, @leaf) }

  @positions.load(fork, edit @leaf)
  final_stores = @referee.play(edit @leaf, @nodes[node].hole)
  @leaf_verdict = final_stores.map(
    stores => verdict_for(:south, winner(@scoring, u8(stores.south), u8(stores.north)))
  )
}

// Gives a walk's last move its verdict, and each earlier move one that follows from that.
fn Tree.solve(edit self, walk: Walk, for_south: Verdict) {
  proved require @has_walk(walk), walk.from < walk.to == @steps.size, @unrecorded is none
  proved require is_linked(
    @steps[..walk.to - 1],
    walk.from,
    @entries,
    @steps[walk.to - 1].fork.int(),
  )

  claim never panics
  claim @unrecorded == walk and @nodes[@steps[walk.to - 1].node.int()].verdict is not none
  claim @root_moves() == (old self).root_moves()

  var verdict = for_south, chooser = Player.south
  @unrecorded = proof_only(walk)
  for left, step in reverse @steps[walk.from..walk.to] {
    invariant @forks.size == (old @forks).size and @nodes.size == (old @nodes).size
    invariant @forks.sum(fork => if fork.scale == 0 { 0 } else { fork.count })
      == @promises.size - widest_scan
    invariant every at, fork in @forks {
      identical(fork, Fork { ..(old @forks)[at], has_draw: fork.has_draw })
    }

    invariant every number, node in @nodes {
      identical(node, (old @nodes)[number])
        or (node.verdict is not none
          and identical(node, Node { ..(old @nodes)[number], verdict: node.verdict })
          and passes_through(@steps, walk.from, walk.to, number))
    }

    invariant walk.from + left == walk.to
      or @nodes[@steps[walk.to - 1].node.int()].verdict is not none
    invariant every at, fork in @forks {
      fork.has_unsolved_move(@moves, @nodes)
        or is_closed(at, @entries, @nodes, @is_solved)
        or (walk.from + left < walk.to and at == @steps[walk.from + left].fork.int())
    }

    spec before = @nodes

    // The two are the same player after an extra turn or a pass.
    mover = @forks[step.fork.int()].mover
    if mover != chooser { verdict = verdict.for_other }
    @nodes[step.node.int()].verdict = verdict
    prove every at, fork in @forks {
      if at != step.fork.int() and fork.has_unsolved_move(@moves, before) {
        fork.has_unsolved_move(@moves, @nodes)
      }
    } by {
      other_moves_stay_unsolved(fork, @moves, before, @nodes)
    }

    if verdict == :draw { @forks[step.fork.int()].has_draw = true }
    chooser = mover
    if verdict != :win {
      verdict = @forks[step.fork.int()].verdict_without_a_win(@moves, @nodes) else return
    }
  }

  @is_solved = true
}

// The result for the player at a fork where no move is known to win, once all of them are solved.
fn Fork.verdict_without_a_win(self, moves: [C], nodes: [Node<C>]) -> Verdict? {
  proved require 0 <= @first_move.int(), @end() <= moves.size, @has_untried_last(moves)
  proved require every move in moves { move.int() - tried < nodes.size }

  claim never panics
  claim if result is none { @has_unsolved_move(moves, nodes) }

  if @untried > 0 { return none }
  if @moves_in(moves).any(move => nodes[move.int() - tried].verdict is none) { return none }
  if @has_draw { :draw } else { :loss }
}

pub fn untried_move(hole: u8) -> Node<Int> { Node { visits: 0, points: 0, fork: root, hole } }

fn Node.widened(self) -> Node<Int> {
  Node { visits, points, fork, hole, verdict, .. } = self
  Node<Int> { visits: visits.int(), points: points.int(), fork: fork.int(), hole, verdict }
}

// The mover's expected result, from 0 for a loss to 1 for a win. It's none for an untried move.
pub fn Node.score(self) -> F64? {
  if @verdict is some(verdict) { return 0.5 * F64(verdict.points) }
  if @visits.int() == 0 { none } else { 0.5 * F64(@points.int()) / F64(@visits.int()) }
}

pub inline fn Node.beats_a_draw(self) -> Bool {
  if @verdict is none { @points.int() > @visits.int() } else { @verdict == :win }
}

inline fn Node.promise(self, weight: F64) -> F64 {
  claim if @points.int() >= 0 and @visits.int() >= 1 and weight >= 0.0 {
    result >= hopeless and (result >= 0.0) == (@verdict is none)
  }

  unsolved = promise_of(@points.int(), @visits.int(), weight)
  if @verdict is none { unsolved } else { hopeless }
}
