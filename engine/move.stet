// What one move does to one board. This is the plain version, which goes a seed at a time.
import ./board { Board, Hole, Player }
import ./rules { Capture, Rules }

// Whether the rules let a player sow this pit, if it's their turn.
pub fn is_playable(rules: Rules, board: Board, mover: Player, pit: Int) -> Bool {
  if not (0 <= pit < board.pits_per_side) { return false }
  seeds = board.seeds(:pit(mover, pit))
  if not (rules.must_feed and board.is_row_empty(mover.other)) { return seeds > 0 }

  pits_ahead = if rules.direction.is_clockwise_for(mover) {
    pit
  } else {
    board.pits_per_side - 1 - pit
  }

  seeds > pits_ahead + Int(rules.sown_stores != :neither)
}

// Plays the seeds in one of the mover's pits, and returns whether that earns another turn.
pub fn make(rules: Rules, edit board: Board, mover: Player, pit: Int) -> Bool {
  claim board.stored() >= (old board).stored()

  route = Route { rules, mover, pits: board.pits_per_side }
  var hole = Hole.pit(mover, pit)
  for _ in 0..=rules.max_relays {
    hole = sow(route, edit board, hole)
    if hole is :store(owner) { return rules.extra_turn_in_store and owner == mover }
    if try_capture(route, edit board, hole) { return rules.extra_turn_on_capture }
    if board.seeds(hole) == 1 { break }
  }

  false
}

// Empties a pit, one seed into each hole that follows it, and returns where the last seed fell.
fn sow(route: Route, edit board: Board, origin: Hole) -> Hole {
  require origin is :pit(_, _)

  claim board.stored() >= (old board).stored()

  var hole = origin
  for _ in 0..board.seeds(origin) {
    hole = route.after(hole)
    if route.rules.skips_origin and hole == origin { hole = route.after(hole) }
    board.move_seeds(origin, hole, 1)
  }

  hole
}

// Captures whatever a last seed in this hole wins, and returns whether it won any seeds.
fn try_capture(route: Route, edit board: Board, last: Hole) -> Bool {
  claim board.stored() >= (old board).stored()

  capture = route.rules.capture else return false
  :pit(owner, last_pit) = last else return false
  if capture.row == (if owner == route.mover { :other } else { :own }) { return false }

  var prizes = List<Hole>(), pit = last_pit
  while 0 <= pit < route.pits {
    decreases if route.step() > 0 { pit } else { route.pits - pit }

    landing = Hole.pit(owner, pit)
    facing = Hole.pit(owner.other, route.pits - 1 - pit)
    if not qualifies(capture, board.seeds(landing), board.seeds(facing)) { break }
    if capture.takes != :facing { prizes.push(landing) }
    if capture.takes != :landing and board.seeds(facing) > 0 { prizes.push(facing) }
    if not capture.chains { break }
    pit -= route.step()
  }

  if capture.spares_last_seeds and leaves_nothing(board, route.mover.other, prizes) { return false }
  for prize in prizes { board.move_all(prize, :store(route.mover)) }
  not prizes.is_empty()
}

fn qualifies(capture: Capture, count: u8, facing_count: u8) -> Bool {
  if count == 0 or (capture.needs_facing_seeds and facing_count == 0) { return false }
  match capture.counts {
    :between(low, high) => low <= count <= high
    :even => count % 2 == 0
    :odd => count % 2 == 1
  }
}

fn leaves_nothing(board: Board, player: Player, taken: [Hole]) -> Bool {
  for pit, count in board.row(player) {
    if count > 0 and not taken.has(:pit(player, pit)) { return false }
  }

  true
}

// The order in which one player's seeds visit the holes.
type Route { rules: read Rules, mover: Player, pits: Int }

fn Route.after(self, hole: Hole) -> Hole {
  match hole {
    :pit(owner, pit) if 0 <= pit + @step() < @pits => :pit(owner, pit + @step())
    :pit(owner, _) if @visits_store_of(owner) => :store(owner)
    :pit(owner, _) | :store(owner) => :pit(owner.other, if @step() > 0 { 0 } else { @pits - 1 })
  }
}

// How a pit's number changes from one seed to the next, along either row.
fn Route.step(self) -> Int {
  if @rules.direction.is_clockwise_for(@mover) { -1 } else { 1 }
}

fn Route.visits_store_of(self, owner: Player) -> Bool {
  match @rules.sown_stores {
    :neither => false
    :own => owner == @mover
    :both => true
  }
}
