// Carrying what a walk found back up the tree: its playouts' points, or the verdict of a finished
// game.
part of tree

// Credits the playouts that a walk booked to each move on its way. `refresh` has to be called
// before the next walk.
internal inline fn Tree.record(edit self, walk: Walk, playouts: Int, south_points: Int) {
  proved require @has_walk(walk), @stale_count <= walk.from
  proved require 1 <= playouts <= @visits - @recorded, 0 <= south_points <= 2 * playouts
  proved require @unrecorded is none or @unrecorded == walk

  claim never panics
  claim @unrecorded is none
  claim @recorded == old @recorded + playouts and @stale_count <= walk.to

  var points = south_points, stale_count = @stale_count
  if @stale.size < @steps.size { @stale.grow_to(@steps.size, Step<C>.new(0, 0, 0)) }
  for left, step in reverse @steps[walk.from..walk.to] {
    invariant 0 <= points <= 2 * playouts and 0 <= stale_count <= walk.to - left
    invariant @stale.size >= @steps.size and @nodes.size == (old @nodes).size
    invariant every at in 0..stale_count {
      @stale[at].fits(@forks, @slots) and @forks[@stale[at].fork.int()].scale != 0
    }

    invariant every number, node in @nodes {
      is_credited = walk.from + left < walk.to
        and @owners[@slots[number]] >= @steps[walk.from + left].fork.int()
      identical(node, Node { ..(old @nodes)[number], points: node.points, is_stale: node.is_stale })
        and 0 <= node.points.int() <= 2 * @recorded + if is_credited { 2 * playouts } else { 0 }
    }

    invariant every number, node in @nodes {
      if node.is_stale {
        passes_through(@stale, 0, stale_count, number)
      } else {
        not (old @nodes)[number].is_stale
      }
    }

    invariant every at in walk.from + left..walk.to {
      @forks[@steps[at].fork.int()].scale == 0 or @nodes[@steps[at].node.int()].is_stale
    }

    fork = @forks[step.fork.int()]
    edit node = @nodes[step.node.int()]
    earned = if fork.mover == :south { points } else { 2 * playouts - points }
    node.points = C.from_int(node.points.int() + earned)

    // Walks share about half of their steps, so a branch here would be hard to predict.
    @stale[stale_count] = step
    stale_count += Int((not node.is_stale) & (fork.scale != 0))
    node.is_stale = fork.scale != 0

    // A player who has a sure draw would take it over a worse move, so that's what earlier moves
    // are credited with.
    if fork.has_draw and not node.beats_a_draw() { points = playouts }
  }

  @stale_count = stale_count
  @recorded = proof_only(@recorded + playouts)
  @unrecorded = proof_only(none)
  proof moves_stay_unsolved(@moves, old @nodes, @moves, @nodes)
}

// Brings the promises and the best moves up to date with the points that have been recorded.
internal inline fn Tree.refresh(edit self) {
  proved require @unrecorded is none

  claim never panics
  claim @stale_count == 0 and @root_moves() == (old self).root_moves()

  for step in @stale[..@stale_count] {
    invariant every promise in @promises { promise >= hopeless }

    spec before = @promises
    edit node = @nodes[step.node.int()]
    node.is_stale = false
    fork = @forks[step.fork.int()]
    @promises[fork.first_promise.int() + step.index] = node.promise(@curiosities[fork.scale])
    prove every at, other in @forks {
      at == step.fork.int() or other.prefers_the_best(@promises) == other.prefers_the_best(before)
    } by {
      promises_are_kept(other, before, @promises)
    }
  }

  proof moves_stay_unsolved(@moves, old @nodes, @moves, @nodes)
  for done, step in @stale[..@stale_count] {
    invariant @forks.size == (old @forks).size
    invariant @forks.sum(fork => if fork.scale == 0 { 0 } else { fork.count })
      == @promises.size - widest_scan
    invariant every at, fork in @forks {
      identical(fork, Fork { ..(old @forks)[at], best: fork.best, best_node: fork.best_node })
        and fork.fits(@referee.pits, @moves, @promises.size)
        and (fork.prefers_the_best(@promises) or leaves_from(@stale, done, @stale_count, at))
    }

    edit fork = @forks[step.fork.int()]
    fork.prefer(best_of(@promises[fork.first_promise.int()..], fork.count, @referee.pits), @moves)
  }

  @stale_count = 0
}

// Gives a walk's last move its verdict, and each earlier move one that follows from that.
fn Tree.solve(edit self, walk: Walk, for_south: Verdict) {
  proved require @has_walk(walk), walk.from < walk.to == @steps.size, @unrecorded is none
  proved require is_linked(
    @steps[..walk.to - 1],
    walk.from,
    @entries,
    @steps[walk.to - 1].fork.int(),
  )

  claim never panics
  claim @unrecorded == walk and @nodes[@steps[walk.to - 1].node.int()].verdict is not none
  claim @root_moves() == (old self).root_moves()

  var verdict = for_south, chooser = Player.south
  @unrecorded = proof_only(walk)
  for left, step in reverse @steps[walk.from..walk.to] {
    invariant @forks.size == (old @forks).size and @nodes.size == (old @nodes).size
    invariant @forks.sum(fork => if fork.scale == 0 { 0 } else { fork.count })
      == @promises.size - widest_scan
    invariant every at, fork in @forks {
      identical(fork, Fork { ..(old @forks)[at], has_draw: fork.has_draw })
    }

    invariant every number, node in @nodes {
      identical(node, (old @nodes)[number])
        or (node.verdict is not none
          and identical(node, Node { ..(old @nodes)[number], verdict: node.verdict })
          and passes_through(@steps, walk.from, walk.to, number))
    }

    invariant walk.from + left == walk.to
      or @nodes[@steps[walk.to - 1].node.int()].verdict is not none
    invariant every at, fork in @forks {
      fork.has_unsolved_move(@moves, @nodes)
        or is_closed(at, @entries, @nodes, @is_solved)
        or (walk.from + left < walk.to and at == @steps[walk.from + left].fork.int())
    }

    spec before = @nodes

    // The two are the same player after an extra turn or a pass.
    mover = @forks[step.fork.int()].mover
    if mover != chooser { verdict = verdict.for_other }
    @nodes[step.node.int()].verdict = verdict
    prove every at, fork in @forks {
      if at != step.fork.int() and fork.has_unsolved_move(@moves, before) {
        fork.has_unsolved_move(@moves, @nodes)
      }
    } by {
      other_moves_stay_unsolved(fork, @moves, before, @nodes)
    }

    if verdict == :draw { @forks[step.fork.int()].has_draw = true }
    chooser = mover
    if verdict != :win {
      verdict = @forks[step.fork.int()].verdict_without_a_win(@moves, @nodes) else return
    }
  }

  @is_solved = true
}

// The result for the player at a fork where no move is known to win, once all of them are solved.
fn Fork.verdict_without_a_win(self, moves: [C], nodes: [Node<C>]) -> Verdict? {
  proved require 0 <= @first_move.int(), @end() <= moves.size, @has_untried_last(moves)
  proved require every move in moves { move.int() - tried < nodes.size }

  claim never panics
  claim if result is none { @has_unsolved_move(moves, nodes) }

  if @untried > 0 { return none }
  if @moves_in(moves).any(move => nodes[move.int() - tried].verdict is none) { return none }
  if @has_draw { :draw } else { :loss }
}
