// What one move does to one board. This is the plain version, which goes a seed at a time.

part proofs/move

import ./board { Board, Hole, Player }
import ./model { View }
import ./rules { Capture, Rules }

// Whether the rules let a player sow this pit, if it's their turn.
pub fn is_playable(rules: Rules, board: Board, mover: Player, pit: Int) -> Bool {
  claim if board.pits_per_side == rules.pits_per_side {
    result == view_of(rules, board, mover).is_playable(rules, place_of(rules, mover, pit))
  }

  if not (0 <= pit < board.pits_per_side) { return false }
  seeds = board.seeds(:pit(mover, pit))
  if not (rules.must_feed and board.is_row_empty(mover.other)) { return seeds > 0 }

  pits_ahead = if rules.direction.is_clockwise_for(mover) {
    pit
  } else {
    board.pits_per_side - 1 - pit
  }

  seeds > pits_ahead + Int(rules.sown_stores != :neither)
}

// Plays the seeds in one of the mover's pits, and returns whether that earns another turn.
internal fn make(rules: Rules, edit board: Board, mover: Player, pit: Int) -> Bool {
  proved require board.pits_per_side == rules.pits_per_side, 0 <= pit < rules.pits_per_side

  spec move =
    view_of(rules, old board, mover).moved(rules, place_of(rules, mover, pit), rules.max_relays)

  // It sows, relays and captures just as the model says.
  claim view_of(rules, board, mover) == move.view and result == move.again
  claim board.stored() >= (old board).stored()

  route = Route { rules, mover, pits: board.pits_per_side }
  var hole = Hole.pit(mover, pit)
  for relay in 0..=rules.max_relays {
    invariant route.view(board).moved(rules, route.place(hole), rules.max_relays - relay) == move

    proof view_shows(route, board, hole)
    proof model.move_goes(rules, route.view(board), route.place(hole), rules.max_relays - relay)
    hole = sow(route, edit board, hole)
    proof view_shows(route, board, hole)
    if hole is :store(owner) { return rules.extra_turn_in_store and owner == mover }
    if try_capture(route, edit board, hole) { return rules.extra_turn_on_capture }
    if board.seeds(hole) == 1 { break }
  }

  false
}

// Empties a pit, one seed into each hole that follows it, and returns where the last seed fell.
fn sow(route: Route, edit board: Board, origin: Hole) -> Hole {
  require origin is :pit(_, _)
  proved require route.fits(board), route.visits(origin)

  spec start = route.view(old board)
  spec handful = (old board).seeds(origin)

  claim route.view(board) == start.sown(route.rules, route.place(origin), handful)
  claim route.visits(result)
  claim route.place(result) == model.landing(route.rules, route.place(origin), handful)
  claim board.stored() >= (old board).stored()

  var hole = origin
  for dropped in 0..board.seeds(origin) {
    invariant route.visits(hole)
    invariant route.place(hole) == model.landing(route.rules, route.place(origin), dropped)
    invariant route.view(board) == start.sown(route.rules, route.place(origin), dropped)

    hole = route.after(hole)
    if route.rules.skips_origin and hole == origin { hole = route.after(hole) }
    spec before = board
    board.move_seeds(origin, hole, 1)
    proof one_seed_moves(route, before, board, origin, hole)
  }

  hole
}

// Captures whatever a last seed in this hole wins, and returns whether it won any seeds.
fn try_capture(route: Route, edit board: Board, last: Hole) -> Bool {
  proved require route.fits(board), route.visits(last)
  claim route.view(board) == route.view(old board).captured(route.rules, route.place(last))
  claim result == (route.view(board).own_store > route.view(old board).own_store)
  claim board.stored() >= (old board).stored()

  capture = route.rules.capture else return false
  :pit(owner, last_pit) = last else return false
  if capture.row == (if owner == route.mover { :other } else { :own }) { return false }

  spec before = board
  spec here = row_of(route.rules, board, route.mover, owner)
  spec across = row_of(route.rules, board, route.mover, owner.other)
  spec end = route.along(last_pit) + 1
  spec var start = end
  var prizes = List<Hole>(), pit = last_pit
  while 0 <= pit < route.pits {
    decreases if route.step() > 0 { pit } else { route.pits - pit }
    invariant 0 <= start <= end
      and start == route.along(pit) + 1
      and (capture.chains or start == end)
    invariant model.chain_start(capture, here, across, start)
      == model.chain_start(capture, here, across, end)
    invariant every hole: Hole {
      prizes.has(hole) == route.is_prize(capture, board, owner, start, end, hole)
    }

    landing = Hole.pit(owner, pit)
    facing = Hole.pit(owner.other, route.pits - 1 - pit)
    prove board.seeds(landing) == here[start - 1]
      and board.seeds(facing) == across[route.pits - start]
    if not qualifies(capture, board.seeds(landing), board.seeds(facing)) { break }
    if capture.takes != :facing { prizes.push(landing) }
    if capture.takes != :landing and board.seeds(facing) > 0 { prizes.push(facing) }
    spec start -= 1
    if not capture.chains { break }
    pit -= route.step()
  }

  prove start == model.chain_start(capture, here, across, end)
  prove every hole: Hole {
    prizes.has(hole) == route.is_prize(capture, board, owner, start, end, hole)
  }

  proof prizes_are_captured(route, capture, board, owner, last_pit, prizes)
  if capture.spares_last_seeds and leaves_nothing(board, route.mover.other, prizes) { return false }
  for done, prize in prizes {
    invariant route.is_without(board, before, prizes[..done])

    board.move_all(prize, :store(route.mover))
  }

  proof prizes_are_stored(route, before, board, prizes)
  not prizes.is_empty()
}

fn qualifies(capture: Capture, count: u8, facing_count: u8) -> Bool {
  claim result == model.qualifies(capture, count, facing_count)

  if count == 0 or (capture.needs_facing_seeds and facing_count == 0) { return false }
  match capture.counts {
    :between(low, high) => low <= count <= high
    :even => count % 2 == 0
    :odd => count % 2 == 1
  }
}

fn leaves_nothing(board: Board, player: Player, taken: [Hole]) -> Bool {
  claim result == takes_all(board, player, taken)

  for pit, count in board.row(player) {
    if count > 0 and not taken.has(:pit(player, pit)) { return false }
  }

  true
}

// The order in which one player's seeds visit the holes.
type Route { rules: read Rules, mover: Player, pits: Int }

fn Route.after(self, hole: Hole) -> Hole {
  proved require @pits == @rules.pits_per_side, 1 <= @pits <= 126, @visits(hole)
  claim @visits(result) and @place(result) == model.next_place(@rules, @place(hole))

  match hole {
    :pit(owner, pit) if 0 <= pit + @step() < @pits => :pit(owner, pit + @step())
    :pit(owner, _) if @visits_store_of(owner) => :store(owner)
    :pit(owner, _) | :store(owner) => :pit(owner.other, if @step() > 0 { 0 } else { @pits - 1 })
  }
}

// How a pit's number changes from one seed to the next, along either row.
fn Route.step(self) -> Int {
  if @rules.direction.is_clockwise_for(@mover) { -1 } else { 1 }
}

fn Route.visits_store_of(self, owner: Player) -> Bool {
  match @rules.sown_stores {
    :neither => false
    :own => owner == @mover
    :both => true
  }
}

// The claims are written in terms of these definitions, which are never compiled.

// A pit's number in the order that a player sows its row. That also turns the number back.
pub spec fn place_of(rules: Rules, mover: Player, pit: Int) -> Int {
  if model.sows_leftward(rules, mover) { rules.pits_per_side - 1 - pit } else { pit }
}

spec fn row_of(rules: Rules, board: Board, mover: Player, owner: Player) -> List<Int> {
  opaque

  require board.pits_per_side == rules.pits_per_side
  claim result.size == rules.pits_per_side and result.sum() == board.row(owner).sum()
  claim every place in 0..result.size {
    result[place] == board.seeds(:pit(owner, place_of(rules, mover, place)))
  }

  row = board.row(owner).map(count => Int(count))
  if model.sows_leftward(rules, mover) { row.reversed() } else { row }
}

pub spec fn view_of(rules: Rules, board: Board, mover: Player) -> View {
  opaque

  require board.pits_per_side == rules.pits_per_side
  claim result.is_valid(rules) and result.total() == board.total
  claim result.own == row_of(rules, board, mover, mover)
  claim result.other == row_of(rules, board, mover, mover.other)
  claim result.own_store == board.seeds(:store(mover))
  claim result.other_store == board.seeds(:store(mover.other))

  View {
    own: row_of(rules, board, mover, mover),
    other: row_of(rules, board, mover, mover.other),
    own_store: board.seeds(:store(mover)),
    other_store: board.seeds(:store(mover.other)),
  }
}
