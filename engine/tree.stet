// The tree of a Monte Carlo search: the positions that it has tried, and how their playouts went.
import random

import ./board { Player }
import ./game { Game }

// A position, and the move that leads to it.
pub data Node {
  parent: Int,
  pit: u8,
  mover: Player,
  // Playouts count as visits when they start. Until their points come in they look like losses,
  // which spreads the lanes of one batch over different leaves.
  visits: Int = 0,
  // The mover's points, with 2 for a win and 1 for a draw.
  points: Int = 0,
  first_child: Int = 0,
  child_count: u8 = 0,
  // Where its position is in `games`. That's only worked out when the node is first visited.
  game: Int = 0,
}

pub const root = 0

pub type Tree { nodes: List<Node>, games: List<Game>, exploration: F64, max_nodes: Size }

pub fn Tree.new(take game: Game, exploration: F64, max_nodes: Size) -> Tree {
  // No move leads to the root, so its move and its points mean nothing.
  var tree = Tree {
    nodes: [Node { parent: root, pit: 0, mover: :south }],
    games: [game],
    exploration,
    max_nodes,
  }

  tree.expand(root)
  tree
}

pub fn Tree.size(self) -> Size { @nodes.size }

// A node's children are in the order of its game's legal moves.
pub fn Tree.children(self, at: Int) -> [Node] {
  node = @nodes[at]
  @nodes[node.first_child..node.first_child + node.child_count]
}

pub fn Tree.game(self, at: Int) -> read Game { @games[@nodes[at].game] }

// Follows the most promising moves down to a leaf, and books some playouts there.
pub fn Tree.descend(edit self, playouts: Int, edit rng: random.Rng) -> Int {
  var at = root
  loop {
    if @nodes[at].child_count == 0 and @nodes[at].visits > 0 and @size() < @max_nodes {
      @expand(at)
    }

    @nodes[at].visits += playouts
    if @nodes[at].child_count == 0 { return at }

    at = @most_promising_child(at, edit rng)
    if @nodes[at].visits == 0 { @make_move(at) }
  }
}

// Credits the playouts that were booked at a leaf to each move on the way there.
pub fn Tree.record(edit self, leaf: Int, playouts: Int, south_points: Int) {
  var at = leaf
  while at != root {
    edit node = @nodes[at]
    node.points += if node.mover == :south { south_points } else { 2 * playouts - south_points }
    at = node.parent
  }
}

pub fn points_for(player: Player, winner: Player?) -> Int {
  if winner is none { 1 } else if winner == player { 2 } else { 0 }
}

fn Tree.expand(edit self, at: Int) {
  game = @games[@nodes[at].game]
  mover = game.turn() else return
  first_child = @nodes.size
  for pit in 0..game.rules.pits_per_side {
    if game.is_legal(pit) { @nodes.push(Node { parent: at, pit: u8(pit), mover }) }
  }

  @nodes[at].first_child = first_child
  @nodes[at].child_count = u8(@nodes.size - first_child)
}

fn Tree.make_move(edit self, at: Int) {
  var game = copy @game(@nodes[at].parent)
  game.play(@nodes[at].pit) catch _ { panic("the tree only has legal moves") }
  @nodes[at].game = @games.size
  @games.push(game)
}

// Tries each move once, in a random order, and from then on goes by the UCB1 formula.
fn Tree.most_promising_child(self, at: Int, edit rng: random.Rng) -> Int {
  children = @children(at)
  untried = children.count(child => child.visits == 0)
  var to_skip = if untried > 0 { rng.below(untried) } else { 0 }
  curiosity = @exploration * F64(@nodes[at].visits).ln().sqrt()
  var best = 0, best_promise = -1.0
  for index, child in children {
    if child.visits == 0 {
      if to_skip == 0 { return @nodes[at].first_child + index }
      to_skip -= 1
      continue
    }

    per_visit = 1.0 / F64(child.visits)
    promise = 0.5 * F64(child.points) * per_visit + curiosity * per_visit.sqrt()
    if promise > best_promise { (best, best_promise) = (index, promise) }
  }

  @nodes[at].first_child + best
}
