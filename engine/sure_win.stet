// A sure win that a search has found, kept for the moves that it still needs. A later search might
// not find it again.
import ./count { Count }
import ./game { Game }
import ./layout { Layout }
import ./snapshot { Referee, Snapshot }
import ./tree { Node, Tree, are_counted, root, untried_move }

// It goes by position, so it doesn't matter which turns the opponent is asked about, or how often.
pub type SureWin { referee: Referee, positions: Map<List<u8>, List<Node<Int>>> }
  claim every _, nodes in @positions { are_counted(nodes) }

// The win that a search has found for the player at its root, if it has found one.
internal fn SureWin.found_by<C: Count>(tree: Tree<C>) -> SureWin? {
  proved require tree.root_moves() > 0

  if not tree.first_moves().any(node => node.verdict == :win) { return none }
  SureWin { referee: tree.referee, positions: winning_positions(tree) }
}

// For a tree whose root has a sure win, the moves that were tried in each position where the winner
// may have to move on the way to it.
fn winning_positions<C: Count>(tree: Tree<C>) -> Map<List<u8>, List<Node<Int>>> {
  proved require tree.root_moves() > 0

  claim never panics
  claim every _, nodes in result { are_counted(nodes) }

  // Links only lead away from the root, so one pass follows them all. A move that ends the game has
  // the root for its fork, which is marked already.
  var found = Map<List<u8>, List<Node<Int>>>()
  var is_on_the_way = List.filled(tree.fork_count(), false)
  is_on_the_way[root] = true
  for at in 0..tree.fork_count() {
    if not is_on_the_way[at] { continue }

    // The game goes on by the winning move, or by any of the loser's, which have all been tried.
    nodes = tree.tried_moves(at)
    is_winners_turn = tree.mover_at(at) == tree.mover_at(root)
    for node in nodes {
      if node.verdict == :win or not is_winners_turn { is_on_the_way[node.fork] = true }
    }

    if is_winners_turn {
      found[key_of(tree.position_at(at), tree.referee.layout)] = nodes
    }
  }

  found
}

// What a position is remembered by. It leaves out the unused bytes, which may hold anything.
fn key_of(position: Snapshot, layout: Layout) -> [u8] { position[..layout.size] }

// How that search rated this game's legal moves, from the mover's left, if the win passes through
// its position.
pub fn SureWin.first_moves(self, game: Game) -> List<Node<Int>>? {
  claim never panics
  claim if result is some(nodes) { nodes.size == game.legal_moves().size and are_counted(nodes) }

  if @referee.rules.normalized() != game.rules.normalized() { return none }
  mover = try game.turn()
  tried = try @positions.get(key_of(@referee.snapshot(game), @referee.layout))
  game.legal_moves().map(pit => {
    hole = @referee.hole_of(mover, pit)
    tried.first_where(node => node.hole == hole) else untried_move(hole)
  })
}
