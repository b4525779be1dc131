// A walk down the tree to a leaf, which grows the tree by a move.
part of tree

// Follows the most promising moves down to a leaf, and books some playouts there. It never takes a
// move that's solved, and a position that isn't solved always has another.
internal inline fn Tree.descend(edit self, playouts: Int, edit rng: random.Rng) -> Walk {
  proved require @root_moves() > 0, @is_up_to_date(), not @is_solved
  proved require 1 <= playouts <= C.most_playouts() - @visits

  claim terminates
  claim never panics
  claim @root_moves() == (old self).root_moves() and @visits == old @visits + playouts
  claim result.from == (old self).step_count() and result.to == @step_count() and @has_walk(result)
  claim every walk: Walk {
    if (old self).has_walk(walk) { @has_walk(walk) }
  }

  claim @unjudged == -1 and @unrecorded == if @leaf_verdict is none { none } else { result }
  claim if @leaf_verdict is none { is_open(@referee.rules, @leaf) }

  from = @steps.size
  @visits += playouts
  var at = root, visits = @visits
  loop {
    decreases @forks.size - at
    invariant @is_walking(old @steps, at) and @has_room_from(at, playouts)
    invariant @forks[at].has_unsolved_move(@moves, @nodes) and is_linked(@steps, from, @entries, at)

    if @forks[at].scale != visits.bit_width() {
      if @forks[at].untried > 0 { break }
      @rescale(at, visits.bit_width())
    }

    taken = @take_best(at, playouts)
    visits = @nodes[taken].visits.int()
    if @nodes[taken].fork.int() == root {
      @make_move(at, taken)
      if @size() >= @max_size { return Walk { from, to: @steps.size } }

      at = @add_fork()
      spec unlinked = @nodes
      @nodes[taken].fork = C.from_int(at)
      @entries = proof_only(@entries.with_item_at(at, taken))
      proof moves_stay_unsolved(@moves, unlinked, @moves, @nodes)
      break
    }

    at = @nodes[taken].fork.int()
  }

  prove 0 <= at < @forks.size
    and @forks[at].untried > 0
    and @nodes.size < @visits
    and @is_walking(old @steps, at)
    and is_linked(@steps, from, @entries, at)
  @make_move(at, @take_untried(at, playouts, edit rng))
  walk = Walk { from, to: @steps.size }
  if @leaf_verdict is some(verdict) { @solve(walk, verdict) }
  @unjudged = proof_only(-1)
  walk
}

// Books playouts on a fork's best move, and finds which is best after that.
inline fn Tree.take_best(edit self, at: Int, playouts: Int) -> Int {
  proved require 0 <= at < @forks.size,
    @forks[at].scale != 0,
    playouts >= 1,
    @has_room_from(at, playouts)
  proved require @is_up_to_date(), @forks[at].has_unsolved_move(@moves, @nodes)

  claim never panics
  claim @nodes[result].verdict is none
  claim @forks.size == (old @forks).size and @root_moves() == (old self).root_moves()
  claim @has_taken(old @steps, at, result) and @nodes.size == (old @nodes).size
  claim @has_room_from(at + 1, playouts)

  prove @nodes[@forks[at].best_node.int()].verdict is none by { best_is_unsolved(self, at) }
  edit fork = @forks[at]
  (index, first) = (fork.best, fork.first_promise.int())
  taken = fork.best_node.int()
  @steps.push(Step<C>.new(at, taken, index))
  edit node = @nodes[taken]
  node.visits = C.from_int(node.visits.int() + playouts)
  promise = promise_of(node.points.int(), node.visits.int(), @curiosities[fork.scale])
  fork.prefer(
    best_of(@promises[first..], fork.count, @referee.pits, Change { index, promise }),
    @moves,
  )
  @promises[first + index] = promise
  proof moves_stay_unsolved(@moves, old @nodes, @moves, @nodes)
  taken
}

// Each move is tried once, in a random order, before any is tried again. The moves are kept in that
// order, so when equal promises go to the first of them, no place in the row is favored.
inline fn Tree.take_untried(edit self, at: Int, playouts: Int, edit rng: random.Rng) -> Int {
  proved require 0 <= at < @forks.size,
    @forks[at].untried > 0,
    1 <= playouts <= @visits,
    @nodes.size < @visits
  proved require @is_up_to_date()

  claim terminates
  claim never panics
  claim @unjudged == result
  claim @forks.size == (old @forks).size and @root_moves() == (old self).root_moves()
  claim @has_taken(old @steps, at, result)

  (first, untried) = (@forks[at].first_move.int(), @forks[at].untried)
  index = @forks[at].count - untried
  drawn = first + index + rng.below(untried)
  (taken, hole) = (@nodes.size, @moves[drawn])
  @moves[drawn] = @moves[first + index]
  @moves[first + index] = C.from_int(tried + taken)
  @nodes.push(Node {
    visits: C.from_int(playouts),
    points: C.from_int(0),
    fork: C.from_int(root),
    hole: u8(hole.int()),
  })

  @steps.push(Step<C>.new(at, taken, index))
  @forks[at].untried -= 1
  @slots = proof_only(@slots + [first + index])
  @unjudged = proof_only(taken)
  proof moves_stay_unsolved(old @moves, old @nodes, @moves, @nodes)
  taken
}

// Works out all of a fork's promises for a new scale.
inline fn Tree.rescale(edit self, at: Int, scale: Int) {
  proved require 0 <= at < @forks.size, @forks[at].untried == 0, 1 <= scale < 64

  claim never panics
  claim @forks.size == (old @forks).size and @root_moves() == (old self).root_moves()
  claim @forks[at].scale == scale
  claim @forks[at].first_move.int() == (old @forks)[at].first_move.int()
    and @forks[at].count == (old @forks)[at].count

  proof sum_bounds(@forks, fork => if fork.scale == 0 { 0 } else { fork.count }, 0, 126)
  edit fork = @forks[at]
  if fork.scale == 0 {
    fork.first_promise = C.from_int(@promises.size - widest_scan)
    @promises.grow_by(fork.count, hopeless)
  }

  spec first = fork.first_promise.int()
  var best = 0, top = hopeless
  for index in 0..Int(fork.count) {
    invariant 0 <= best < fork.count and every promise in @promises { promise >= hopeless }
    invariant if index == 0 {
      best == 0 and top == hopeless
    } else {
      best < index and top == @promises[first + best]
    }

    invariant every done in 0..index {
      @promises[first + done] <= top
        and (@promises[first + done] >= 0.0)
          == (@nodes[@moves[fork.first_move.int() + done].int() - tried].verdict is none)
    }

    invariant every other in 0..(old @promises).size {
      first <= other < first + fork.count or identical(@promises[other], (old @promises)[other])
    }

    node = @nodes[@moves[fork.first_move.int() + index].int() - tried]
    promise = node.promise(@curiosities[scale])
    @promises[fork.first_promise.int() + index] = promise
    (best, top) = if promise > top { (index, promise) } else { (best, top) }
  }

  fork.scale = u8(scale)
  fork.prefer(best, @moves)
}

inline fn Tree.make_move(edit self, fork: Int, node: Int) {
  proved require 0 <= node < @nodes.size, fork == @owners[@slots[node]]

  claim terminates
  claim never panics
  claim (@leaf_verdict is none)
    == goes_on_after(@referee.rules, @positions.games[fork], @nodes[node].hole)
  claim if @leaf_verdict is none { is_open(@referee.rules, @leaf) }

  @positions.load(fork, edit @leaf)
  final_stores = @referee.play(edit @leaf, @nodes[node].hole)
  @leaf_verdict = final_stores.map(
    stores => verdict_for(:south, winner(@scoring, u8(stores.south), u8(stores.north)))
  )
}

// Makes a fork of the leaf's position, and returns its number.
fn Tree.add_fork(edit self) -> Int {
  proved require is_open(@referee.rules, @leaf), @forks.size <= @visits

  claim never panics
  claim result == (old @forks).size and @forks.size == result + 1 and @forks[..result] == old @forks
  claim @forks[result].untried == @forks[result].count
  claim @forks[result].count == choices(@referee.rules, standing_in(@referee.rules, @leaf).view)
  claim @owners[..(old @owners).size] == old @owners and @entries == old @entries + [-1]

  first = @moves.size
  var end = first
  @moves.grow_by(@referee.pits, C.from_int(0))
  @referee.each_pit(@leaf, (pit, hole, is_playable) => {
    invariant first <= end <= first + pit
      and end - first == standing_in(@referee.rules, @leaf).playable_left_of(@referee.rules, pit)
    invariant @moves.size == first + @referee.pits
      and every slot in 0..first { @moves[slot] == (old @moves)[slot] }
    invariant every slot in first..end { may_play(@referee.rules, @leaf, @moves[slot].int()) }

    proof snapshot.pits_are_counted(@referee.rules, @leaf, pit)
    prove is_playable == is_move(@referee.rules, @leaf, hole)
    proof unfold may_play(@referee.rules, @leaf, hole)
    @moves[end] = C.from_int(hole)
    end += Int(is_playable)
  })

  @moves.truncate(end)
  @forks.push(Fork {
    first_move: C.from_int(first),
    count: u8(end - first),
    untried: u8(end - first),
    first_promise: C.from_int(0),
    best_node: C.from_int(0),
    mover: @referee.turn(@leaf),
  })

  @positions.push(@leaf)
  @entries = proof_only(@entries + [-1])
  proof moves_stay_unsolved(old @moves, @nodes, @moves, @nodes)
  prove is_unsolved(@moves[first], @nodes)
  @owners = proof_only(@owners + range_list(first, end).map(_ => @forks.size - 1))
  @forks.size - 1
}

// Call this once every walk has been recorded.
internal fn Tree.forget_walks(edit self) {
  proved require @unrecorded is none

  @steps.clear()
}
