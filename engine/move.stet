// What one move does to one board. This is the plain version, which goes a seed at a time.
import ./board { Board, Hole, Player }
import ./rules { Rules }

// Plays the seeds in one of the mover's pits, and returns whether that earns another turn.
pub fn make(rules: Rules, edit board: Board, mover: Player, pit: Int) -> Bool {
  route = Route { rules, mover, pits: board.pits_per_side }
  last = sow(route, edit board, :pit(mover, pit))
  rules.extra_turn_in_store and last == :store(mover)
}

// Empties a pit, one seed into each hole that follows it, and returns where the last seed fell.
fn sow(route: Route, edit board: Board, origin: Hole) -> Hole {
  var hole = origin
  for _ in 0..board.seeds(origin) {
    hole = route.after(hole)
    if route.rules.skips_origin and hole == origin { hole = route.after(hole) }
    board.move_seeds(origin, hole, 1)
  }

  hole
}

// The order in which one player's seeds visit the holes.
type Route { rules: read Rules, mover: Player, pits: Int }

fn Route.after(self, hole: Hole) -> Hole {
  match hole {
    :pit(owner, pit) if 0 <= pit + @step() < @pits => :pit(owner, pit + @step())
    :pit(owner, _) if @visits_store_of(owner) => :store(owner)
    :pit(owner, _) | :store(owner) => :pit(owner.other, if @step() > 0 { 0 } else { @pits - 1 })
  }
}

// How a pit's number changes from one seed to the next, along either row.
fn Route.step(self) -> Int {
  if @rules.direction.is_clockwise_for(@mover) { -1 } else { 1 }
}

fn Route.visits_store_of(self, owner: Player) -> Bool {
  match @rules.sown_stores {
    :neither => false
    :own => owner == @mover
    :both => true
  }
}
