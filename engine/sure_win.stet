// A sure win that a search has found, kept for the moves that it still needs. A later search might
// not find it again.
import ./count { Count }
import ./game { Game }
import ./snapshot { Referee }
import ./tree { Node, Tree, are_counted, untried_move }

// It goes by position, so it doesn't matter which turns the opponent is asked about, or how often.
pub type SureWin { referee: Referee, positions: Map<List<u8>, List<Node<Int>>> }
  claim every _, nodes in @positions { are_counted(nodes) }

// The win that a search has found for the player at its root, if it has found one.
internal fn SureWin.found_by<C: Count>(tree: Tree<C>) -> SureWin? {
  proved require tree.root_moves() > 0

  if not tree.first_moves().any(node => node.verdict == :win) { return none }
  SureWin { referee: tree.referee, positions: tree.winning_positions() }
}

// How that search rated this game's legal moves, from the mover's left, if the win passes through
// its position.
pub fn SureWin.first_moves(self, game: Game) -> List<Node<Int>>? {
  claim never panics
  claim if result is some(nodes) { nodes.size == game.legal_moves().size and are_counted(nodes) }

  if @referee.rules.normalized() != game.rules.normalized() { return none }
  mover = try game.turn()
  tried = try @positions.get(@referee.snapshot(game)[..@referee.layout.size()])
  game.legal_moves().map(pit => {
    hole = @referee.hole_of(mover, pit)
    tried.first_where(node => node.hole == hole) else untried_move(hole)
  })
}
