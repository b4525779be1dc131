// The plain version of the opponent's search. It keeps a Game for each position, works out every
// formula afresh, and plays each playout alone and to its end. The tests require the real search
// to give just the same advice, so the two share no code but their types.
import random
import sowing { Advice, Game, Player, Strength, Verdict }

// `won` is the last search that found a sure win.
pub type Adviser { strength: Strength, rng: random.Rng, won: Tree? = none }

pub fn Adviser.new(strength: Strength, seed: i128) -> Adviser {
  Adviser { strength, rng: random.new(seed) }
}

// What `Opponent(strength, seed)` should advise, if it has been asked the same things.
pub fn Adviser.advise(edit self, game: Game) -> List<Advice> {
  if game.turn() is none { return [] }

  var moves = @rate(game).sorted_by(node => node.pit)
  has_draw = moves.any(node => node.verdict == :draw)
  @rng.shuffle(edit moves)
  moves.sort_by(node => rank(node, has_draw))
  moves.map(node => Advice {
    pit: node.pit,
    playouts: node.visits,
    score: node.score(),
    verdict: node.verdict,
  })
}

fn Adviser.rate(edit self, game: Game) -> List<Node> {
  if @won is some(won) and won.find_on_the_way(game) is some(at) { return copy won.children(at) }

  tree = search(game, @strength, edit @rng)
  moves = copy tree.children(root)
  if moves.any(node => node.verdict == :win) { @won = tree }
  moves
}

fn rank(node: Node, has_draw: Bool) -> (Int, Int, F64, Int) {
  tier = match node.verdict {
    some(:win) => 0
    none => if has_draw and not node.beats_a_draw() { 3 } else { 1 }
    some(:draw) => 2
    some(:loss) => 4
  }

  (tier, -node.points, -(node.score() else 0.0), -node.visits)
}

// Leaves are chosen for this many playouts before any of their results come in.
const batch_size = 64

fn search(game: Game, strength: Strength, edit rng: random.Rng) -> Tree {
  var tree = Tree { nodes: [Node { parent: root, pit: 0, mover: :south }], games: [game], strength }
  tree.expand(root)

  var left = strength.playouts
  per_leaf = (strength.playouts / 500).clamp(1, 4)
  while left > 0 and tree.south_verdict(root) is none {
    var seeds = List<u32>(), results = List<(Int, Int, Int)>(), used = 0
    for _ in 0..batch_size { seeds.push(u32.wrap(rng.next())) }
    while left > 0 and used < batch_size and tree.south_verdict(root) is none {
      playouts = min(min(per_leaf, left), batch_size - used)
      left -= playouts
      leaf = tree.descend(playouts, edit rng)
      if tree.south_verdict(leaf) is some(verdict) {
        tree.record(leaf, playouts, playouts * verdict.points)
        continue
      }

      points = seeds[used..used + playouts].sum(seed => south_points(tree.game(leaf), seed))
      results.push((leaf, playouts, points))
      used += playouts
    }

    for (leaf, playouts, points) in results { tree.record(leaf, playouts, points) }
  }

  tree
}

fn south_points(take game: Game, seed: u32) -> Int {
  verdict_for(:south, game.play_out(seed).winner).points
}

fn verdict_for(player: Player, winner: Player?) -> Verdict {
  if winner is none { :draw } else if winner == player { :win } else { :loss }
}

// A position, and the move that leads to it.
type Node {
  parent: Int,
  pit: u8,
  mover: Player,
  // Playouts count as visits when they start. Until their points come in they look like losses,
  // which spreads the lanes of one batch over different leaves.
  visits: Int = 0,
  // The mover's points from those playouts.
  points: Int = 0,
  // The mover's result with best play on both sides, once the tree has shown what that is.
  verdict: Verdict? = none,
  // Whether one of the moves from here is known to draw.
  has_draw: Bool = false,
  first_child: Int = 0,
  child_count: u8 = 0,
  // Where its position is in `games`. That's only worked out when the node is first visited.
  game: Int = 0,
}

const root = 0

type Tree { nodes: List<Node>, games: List<Game>, strength: Strength }

// A node's children are in the order that they were first tried, and the untried ones come last.
fn Tree.children(self, at: Int) -> [Node] {
  node = @nodes[at]
  @nodes[node.first_child..node.first_child + node.child_count]
}

fn Tree.game(self, at: Int) -> read Game { @games[@nodes[at].game] }

// The node for this game, if the winner at the root may have to move there while keeping to the
// win. Where several lines lead to it, it's the one that was expanded last.
fn Tree.find_on_the_way(self, game: Game) -> Int? {
  winner = @game(root).turn()
  var waiting: List<Int> = [root], found = List<Int>()
  while waiting.pop() is some(at) {
    is_winners_turn = @game(at).turn() == winner
    if is_winners_turn and @game(at) == game { found.push(at) }
    for index, child in @children(at) {
      if child.verdict == :win or not is_winners_turn {
        waiting.push(@nodes[at].first_child + index)
      }
    }
  }

  found.max_by(at => @nodes[at].first_child)
}

// South's result with best play from this node, if it's known.
fn Tree.south_verdict(self, at: Int) -> Verdict? {
  verdict = try @nodes[at].verdict
  if @nodes[at].mover == :south { verdict } else { verdict.for_other }
}

// Follows the most promising moves down to a leaf or a solved position, and books some playouts
// there.
fn Tree.descend(edit self, playouts: Int, edit rng: random.Rng) -> Int {
  var at = root
  loop {
    is_new = @nodes[at].visits == 0
    @nodes[at].visits += playouts
    if @nodes[at].verdict is not none { return at }
    if @nodes[at].child_count == 0 {
      if is_new or @nodes.size >= @strength.max_positions { return at }
      @expand(at)
    }

    at = @next_child(at, edit rng)
    if @nodes[at].visits == 0 { @make_move(at) }
  }
}

// Credits the playouts that were booked at a leaf to each move on the way there.
fn Tree.record(edit self, leaf: Int, playouts: Int, south_points: Int) {
  var at = leaf, points = south_points
  while at != root {
    @nodes[at].points += if @nodes[at].mover == :south { points } else { 2 * playouts - points }

    // A player who has a sure draw would take it over a worse move, so that's what earlier moves
    // are credited with.
    parent = @nodes[at].parent
    if @nodes[parent].has_draw and not @nodes[at].beats_a_draw() { points = playouts }
    at = parent
  }
}

fn Tree.expand(edit self, at: Int) {
  game = @games[@nodes[at].game]
  mover = game.turn() else panic("a finished game is solved, and so is never expanded")
  first_child = @nodes.size
  for pit in 0..game.rules.pits_per_side {
    if game.is_legal(pit) { @nodes.push(Node { parent: at, pit: u8(pit), mover }) }
  }

  @nodes[at].first_child = first_child
  @nodes[at].child_count = u8(@nodes.size - first_child)
}

fn Tree.make_move(edit self, at: Int) {
  var game = copy @game(@nodes[at].parent)
  game.play(@nodes[at].pit) catch _ { panic("the tree only has legal moves") }
  @nodes[at].game = @games.size
  outcome = game.outcome()
  @games.push(game)
  if outcome is some(ended) { @solve(at, verdict_for(@nodes[at].mover, ended.winner)) }
}

// Gives a node its verdict, and each of its ancestors one that follows from that.
fn Tree.solve(edit self, leaf: Int, verdict: Verdict) {
  @nodes[leaf].verdict = verdict
  var at = leaf
  while at != root {
    (chooser, is_draw) = (@nodes[at].mover, @nodes[at].verdict == :draw)
    at = @nodes[at].parent
    if is_draw { @nodes[at].has_draw = true }
    best = best_verdict(@children(at)) else return

    // The two are the same player after an extra turn or a pass.
    @nodes[at].verdict = if @nodes[at].mover == chooser { best } else { best.for_other }
  }
}

// The result for a player who has these moves to choose from, if it's known yet.
fn best_verdict(moves: [Node]) -> Verdict? {
  if moves.any(move => move.verdict == :win) { return :win }
  if moves.any(move => move.verdict is none) { return none }
  if moves.any(move => move.verdict == :draw) { :draw } else { :loss }
}

// The mover's expected result, from 0 for a loss to 1 for a win. It's none for an untried move.
fn Node.score(self) -> F64? {
  if @verdict is some(verdict) { return 0.5 * F64(verdict.points) }
  if @visits == 0 { none } else { 0.5 * F64(@points) / F64(@visits) }
}

fn Node.beats_a_draw(self) -> Bool { @score() is some(score) and score > 0.5 }

// Tries each move once, in a random order, and from then on goes by the UCB1 formula. Of equal
// moves, it takes the one that it tried first. A move that's solved has nothing more to show, and a
// node that isn't solved always has another.
fn Tree.next_child(edit self, at: Int, edit rng: random.Rng) -> Int {
  untried = @children(at).count(child => child.visits == 0)
  if untried > 0 {
    next = @nodes[at].first_child + @nodes[at].child_count - untried
    @nodes.swap(next, next + rng.below(untried))
    return next
  }

  curiosity = @strength.exploration.clamp(1e-9, 1e9) * rough_ln(@nodes[at].visits).sqrt()
  var best = 0, best_promise = -1.0
  for index, child in @children(at) {
    if child.verdict is not none { continue }
    score = child.score() else panic("every move has been tried")
    promise = score + curiosity / F64(child.visits).sqrt()
    if promise > best_promise { (best, best_promise) = (index, promise) }
  }

  @nodes[at].first_child + best
}

// This is within 0.35 of the natural logarithm.
fn rough_ln(visits: Int) -> F64 { 0.693 * (F64(visits.bit_width()) - 0.5) }
