// The tree of a Monte Carlo search: the positions that it has tried, and how their playouts went.
import random

import ./board { Player }
import ./game { Game }

// How a game ends for one player.
pub table Verdict | points: Int | for_other: Verdict {
  loss            | 0           | :win
  draw            | 1           | :draw
  win             | 2           | :loss
}

pub fn verdict_for(player: Player, winner: Player?) -> Verdict {
  if winner is none { :draw } else if winner == player { :win } else { :loss }
}

// A position, and the move that leads to it.
pub data Node {
  parent: Int,
  pit: u8,
  mover: Player,
  // Playouts count as visits when they start. Until their points come in they look like losses,
  // which spreads the lanes of one batch over different leaves.
  visits: Int = 0,
  // The mover's points from those playouts.
  points: Int = 0,
  // The mover's result with best play on both sides, once the tree has shown what that is.
  verdict: Verdict? = none,
  // Whether one of the moves from here is known to draw.
  has_draw: Bool = false,
  first_child: Int = 0,
  child_count: u8 = 0,
  // Where its position is in `games`. That's only worked out when the node is first visited.
  game: Int = 0,
}

pub const root = 0

pub type Tree { nodes: List<Node>, games: List<Game>, exploration: F64, max_nodes: Size }

pub fn Tree.new(take game: Game, exploration: F64, max_nodes: Size) -> Tree {
  // No move leads to the root, so its pit and its points mean nothing.
  var tree = Tree {
    nodes: [Node { parent: root, pit: 0, mover: :south }],
    games: [game],
    exploration,
    max_nodes,
  }

  tree.expand(root)
  tree
}

pub fn Tree.size(self) -> Size { @nodes.size }

// A node's children are in the order of its game's legal moves.
pub fn Tree.children(self, at: Int) -> [Node] {
  node = @nodes[at]
  @nodes[node.first_child..node.first_child + node.child_count]
}

pub fn Tree.game(self, at: Int) -> read Game { @games[@nodes[at].game] }

// South's result with best play from this node, if it's known.
pub fn Tree.south_verdict(self, at: Int) -> Verdict? {
  verdict = try @nodes[at].verdict
  if @nodes[at].mover == :south { verdict } else { verdict.for_other }
}

// Follows the most promising moves down to a leaf or a solved position, and books some playouts
// there.
pub fn Tree.descend(edit self, playouts: Int, edit rng: random.Rng) -> Int {
  var at = root
  loop {
    is_new = @nodes[at].visits == 0
    @nodes[at].visits += playouts
    if @nodes[at].verdict is not none { return at }
    if @nodes[at].child_count == 0 {
      if is_new or @size() >= @max_nodes { return at }
      @expand(at)
    }

    at = @most_promising_child(at, edit rng)
    if @nodes[at].visits == 0 { @make_move(at) }
  }
}

// Credits the playouts that were booked at a leaf to each move on the way there.
pub fn Tree.record(edit self, leaf: Int, playouts: Int, south_points: Int) {
  var at = leaf, points = south_points
  while at != root {
    @nodes[at].points += if @nodes[at].mover == :south { points } else { 2 * playouts - points }

    // A player who has a sure draw would take it over a worse move, so that's what earlier moves
    // are credited with.
    parent = @nodes[at].parent
    if @nodes[parent].has_draw and not @nodes[at].beats_a_draw() { points = playouts }
    at = parent
  }
}

fn Tree.expand(edit self, at: Int) {
  game = @games[@nodes[at].game]
  mover = game.turn() else panic("a finished game is solved, and so is never expanded")
  first_child = @nodes.size
  for pit in 0..game.rules.pits_per_side {
    if game.is_legal(pit) { @nodes.push(Node { parent: at, pit: u8(pit), mover }) }
  }

  @nodes[at].first_child = first_child
  @nodes[at].child_count = u8(@nodes.size - first_child)
}

fn Tree.make_move(edit self, at: Int) {
  var game = copy @game(@nodes[at].parent)
  game.play(@nodes[at].pit) catch _ { panic("the tree only has legal moves") }
  @nodes[at].game = @games.size
  outcome = game.outcome()
  @games.push(game)
  if outcome is some(ended) { @solve(at, verdict_for(@nodes[at].mover, ended.winner)) }
}

// Gives a node its verdict, and each of its ancestors one that follows from that.
fn Tree.solve(edit self, leaf: Int, verdict: Verdict) {
  @nodes[leaf].verdict = verdict
  var at = leaf
  while at != root {
    (chooser, is_draw) = (@nodes[at].mover, @nodes[at].verdict == :draw)
    at = @nodes[at].parent
    if is_draw { @nodes[at].has_draw = true }
    best = best_verdict(@children(at)) else return

    // The two are the same player after an extra turn or a pass.
    @nodes[at].verdict = if @nodes[at].mover == chooser { best } else { best.for_other }
  }
}

// The result for a player who has these moves to choose from, if it's known yet.
fn best_verdict(moves: [Node]) -> Verdict? {
  if moves.any(move => move.verdict == :win) { return :win }
  if moves.any(move => move.verdict is none) { return none }
  if moves.any(move => move.verdict == :draw) { :draw } else { :loss }
}

// The mover's expected result, from 0 for a loss to 1 for a win. It's none for an untried move.
pub fn Node.score(self) -> F64? {
  if @verdict is some(verdict) { return 0.5 * F64(verdict.points) }
  if @visits == 0 { none } else { 0.5 * F64(@points) / F64(@visits) }
}

pub fn Node.beats_a_draw(self) -> Bool { @score() is some(score) and score > 0.5 }

// Tries each move once, in a random order, and from then on goes by the UCB1 formula. A move that's
// solved has nothing more to show, and a node that isn't solved always has another.
fn Tree.most_promising_child(self, at: Int, edit rng: random.Rng) -> Int {
  children = @children(at)
  untried = children.count(child => child.visits == 0)
  var to_skip = if untried > 0 { rng.below(untried) } else { 0 }
  curiosity = @exploration * rough_ln(@nodes[at].visits).sqrt()
  var best = 0, best_promise = -1.0
  for index, child in children {
    score = child.score() else {
      if to_skip == 0 { return @nodes[at].first_child + index }
      to_skip -= 1
      continue
    }

    if child.verdict is not none { continue }
    promise = score + curiosity / F64(child.visits).sqrt()
    if promise > best_promise { (best, best_promise) = (index, promise) }
  }

  @nodes[at].first_child + best
}

// This is within 0.35 of the natural logarithm. An exact one took a fifth of a whole search's time.
fn rough_ln(visits: Int) -> F64 { 0.693 * (F64(visits.bit_width()) - 0.5) }
