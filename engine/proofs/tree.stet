// What keeps a tree's links and counts sound.
part of tree

spec fn Fork.end(self) -> Int { @first_move.int() + @count }

// Whether the last `untried` of its moves are just those that haven't been tried.
spec fn Fork.has_untried_last(self, moves: [C]) -> Bool {
  require 0 <= @first_move.int(), @end() <= moves.size

  @untried <= @count and every slot in @first_move.int()..@end() {
    (moves[slot].int() < tried) == (slot >= @end() - @untried)
  }
}

spec fn Fork.fits(self, pits: Int, moves: [C], promises: Int) -> Bool {
  1 <= @count <= pits
    and @first_move.int() >= 0
    and @end() <= moves.size
    and @has_untried_last(moves)
    and @scale < 64
    and if @scale != 0 {
      @untried == 0
        and 0 <= @first_promise.int() <= promises - widest_scan - @count
        and @best < @count
        and moves[@first_move.int() + @best].int() == tried + @best_node.int()
    }
}

spec fn Step.fits(self, forks: [Fork<C>], slots: [Int]) -> Bool {
  0 <= @fork.int() < forks.size
    and 0 <= @node.int() < slots.size
    and @index < forks[@fork.int()].count
    and slots[@node.int()] == forks[@fork.int()].first_move.int() + @index
}

// Positions.

spec fn may_play(rules: Rules, position: Snapshot, hole: Int) -> Bool {
  opaque

  claim if result { 0 <= hole < 252 }

  is_open(rules, position) and is_move(rules, position, hole)
}

// Walks.

spec fn is_walk<C: Count>(steps: [Step<C>], walk: Walk) -> Bool {
  0 <= walk.from <= walk.to <= steps.size
    and every at in walk.from + 1..walk.to { steps[at - 1].fork.int() < steps[at].fork.int() }
}

spec fn begins_with<C: Count>(steps: [Step<C>], earlier: [Step<C>]) -> Bool {
  earlier.size <= steps.size and every at in 0..earlier.size { identical(steps[at], earlier[at]) }
}

// Whether the steps that follow the earlier ones are a walk that has come to this fork.
spec fn Tree.is_walking(self, earlier: [Step<C>], at: Int) -> Bool {
  begins_with(@steps, earlier)
    and is_walk(@steps, Walk { from: earlier.size, to: @steps.size })
    and if @steps.size > earlier.size { @steps[@steps.size - 1].fork.int() < at }
}

// Whether the one step that follows the earlier ones is from this fork to this node.
spec fn Tree.has_taken(self, earlier: [Step<C>], at: Int, node: Int) -> Bool {
  @steps.size == earlier.size + 1
    and begins_with(@steps, earlier)
    and @steps[earlier.size].fork.int() == at
    and @steps[earlier.size].node.int() == node
    and 0 <= node < @nodes.size
    and @owners[@slots[node]] == at
}

// Whether these playouts have yet to be booked on any move from this fork or a later one.
spec fn Tree.has_room_from(self, at: Int, playouts: Int) -> Bool {
  every number, node in @nodes {
    if @owners[@slots[number]] >= at { node.visits.int() + playouts <= @visits }
  }
}

// Why a walk never takes a move that's solved.

spec fn goes_on_after(rules: Rules, position: Snapshot, hole: Int) -> Bool {
  opaque

  if not (is_open(rules, position) and is_move(rules, position, hole)) { return false }
  standing = standing_in(rules, position)
  place = snapshot_model.place_at(rules, standing.mover, hole)
  standing.after(rules, place, rules.max_relays).end_reason(rules) is none
}

spec fn is_unsolved<C: Count>(move: C, nodes: [Node<C>]) -> Bool {
  move.int() < tried
    or (move.int() - tried < nodes.size and nodes[move.int() - tried].verdict is none)
}

spec fn has_unsolved<C: Count>(moves: [C], nodes: [Node<C>], from: Int, to: Int) -> Bool {
  opaque

  any slot in from..to { 0 <= slot < moves.size and is_unsolved(moves[slot], nodes) }
}

spec fn Fork.has_unsolved_move(self, moves: [C], nodes: [Node<C>]) -> Bool {
  has_unsolved(moves, nodes, @first_move.int(), @end())
}

proof fn moves_stay_unsolved<C: Count>(
  moves: [C],
  nodes: [Node<C>],
  new_moves: [C],
  new_nodes: [Node<C>],
) {
  require moves.size <= new_moves.size
  require every slot, move in moves {
    if is_unsolved(move, nodes) { is_unsolved(new_moves[slot], new_nodes) }
  }

  claim every fork: Fork<C> {
    if fork.has_unsolved_move(moves, nodes) { fork.has_unsolved_move(new_moves, new_nodes) }
  }
}

proof fn other_moves_stay_unsolved<C: Count>(
  fork: Fork<C>,
  moves: [C],
  nodes: [Node<C>],
  new_nodes: [Node<C>],
) {
  require 0 <= fork.first_move.int(), fork.end() <= moves.size, fork.has_unsolved_move(moves, nodes)
  require every slot in fork.first_move.int()..fork.end() {
    if is_unsolved(moves[slot], nodes) { is_unsolved(moves[slot], new_nodes) }
  }

  claim fork.has_unsolved_move(moves, new_nodes)
}

// Whether the move that leads to this fork has a verdict, so that no walk comes here again.
spec fn is_closed<C: Count>(at: Int, entries: [Int], nodes: [Node<C>], is_solved: Bool) -> Bool {
  if at == root { return is_solved }
  0 <= at < entries.size
    and 0 <= entries[at] < nodes.size
    and nodes[entries[at]].verdict is not none
}

// Whether these steps lead from the root to this fork.
spec fn is_linked<C: Count>(steps: [Step<C>], from: Int, entries: [Int], at: Int) -> Bool {
  if from < 0 or from >= steps.size { return at == root }
  steps[from].fork.int() == root
    and 0 < at < entries.size
    and entries[at] == steps[steps.size - 1].node.int()
    and every later in from + 1..steps.size {
      0 < steps[later].fork.int() < entries.size
        and entries[steps[later].fork.int()] == steps[later - 1].node.int()
    }
}

spec fn passes_through<C: Count>(steps: [Step<C>], from: Int, to: Int, node: Int) -> Bool {
  any at in from..to { 0 <= at < steps.size and steps[at].node.int() == node }
}

spec fn leaves_from<C: Count>(steps: [Step<C>], from: Int, to: Int, fork: Int) -> Bool {
  any at in from..to { 0 <= at < steps.size and steps[at].fork.int() == fork }
}

// Whether two forks keep their promises in different places.
spec fn Fork.is_apart_from(self, other: Fork<C>) -> Bool {
  @scale == 0
    or other.scale == 0
    or @first_promise.int() + @count <= other.first_promise.int()
    or other.first_promise.int() + other.count <= @first_promise.int()
}

spec fn Fork.prefers_the_best(self, promises: [F64]) -> Bool {
  first = @first_promise.int()
  if @scale != 0 {
    0 <= first <= promises.size - @count
      and @best < @count
      and every at in first..first + @count { promises[at] <= promises[first + @best] }
  }
}

proof fn promises_are_kept<C: Count>(fork: Fork<C>, before: [F64], after: [F64]) {
  spec first = fork.first_promise.int()

  require before.size == after.size
  require if fork.scale != 0 {
    every at in 0..before.size {
      if first <= at < first + fork.count { identical(before[at], after[at]) }
    }
  }

  claim fork.prefers_the_best(after) == fork.prefers_the_best(before)
}

// Whether a node's promise is hopeless just if it has a verdict.
spec fn has_promise<C: Count>(node: Node<C>, fork: Fork<C>, slot: Int, promises: [F64]) -> Bool {
  at = fork.first_promise.int() + slot - fork.first_move.int()
  if fork.scale != 0 {
    0 <= at < promises.size and (promises[at] >= 0.0) == (node.verdict is none)
  }
}

proof fn best_is_unsolved<C: Count>(tree: Tree<C>, at: Int) {
  require 0 <= at < tree.forks.size, tree.is_up_to_date()

  spec fork = tree.forks[at]

  require fork.scale != 0, fork.has_unsolved_move(tree.moves, tree.nodes)

  claim 0 <= fork.best_node.int() < tree.nodes.size
    and tree.nodes[fork.best_node.int()].verdict is none

  // Some move is unsolved, so its promise isn't hopeless, and the best one's is at least as high.
  prove tree.promises[fork.first_promise.int() + fork.best] >= 0.0
}
