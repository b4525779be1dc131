// Why a move on a Board does what the model says.
part of move

spec fn Route.fits(self, board: Board) -> Bool {
  board.pits_per_side == @pits and @pits == @rules.pits_per_side
}

spec fn Route.view(self, board: Board) -> View {
  require @fits(board)

  view_of(@rules, board, @mover)
}

spec fn Route.visits(self, hole: Hole) -> Bool {
  match hole {
    :pit(_, pit) => 0 <= pit < @pits
    :store(owner) => @visits_store_of(owner)
  }
}

spec fn Route.place(self, hole: Hole) -> Int {
  (owner, along) = match hole {
    :pit(owner, pit) => (owner, @along(pit))
    :store(owner) => (owner, @pits)
  }

  if owner == @mover { along } else { model.other_row(@rules) + along }
}

spec fn Route.along(self, pit: Int) -> Int { place_of(@rules, @mover, pit) }

proof fn one_seed_moves(route: Route, before: Board, after: Board, from: Hole, to: Hole) {
  require route.fits(before), route.fits(after), route.visits(from), route.visits(to)
  require every hole: Hole {
    if after.has(hole) {
      after.seeds(hole) == before.seeds(hole) + Int(hole == to) - Int(hole == from)
    }
  }

  claim route.view(after) == route.view(before)
    .plus(route.rules, route.place(from), -1)
    .plus(route.rules, route.place(to), 1)

  lifted = route.view(before).plus(route.rules, route.place(from), -1)
  dropped = lifted.plus(route.rules, route.place(to), 1)
  prove every place in 0..route.pits { route.view(after).own[place] == dropped.own[place] } by {
    hole = Hole.pit(route.mover, route.along(place))
    same_place(route, hole, from)
    same_place(route, hole, to)
  }

  prove every place in 0..route.pits { route.view(after).other[place] == dropped.other[place] } by {
    hole = Hole.pit(route.mover.other, route.along(place))
    prove after.seeds(hole) == before.seeds(hole) + Int(hole == to) - Int(hole == from)
  }
}

proof fn same_place(route: Route, a: Hole, b: Hole) {
  require 1 <= route.pits == route.rules.pits_per_side, route.visits(a), route.visits(b)
  claim (route.place(a) == route.place(b)) == (a == b)
}

proof fn view_shows(route: Route, board: Board, hole: Hole) {
  require route.fits(board), route.visits(hole)
  claim route.view(board).at(route.rules, route.place(hole)) == board.seeds(hole)
  claim model.is_pit(route.rules, route.place(hole)) == (hole is :pit(_, _))
  claim (route.place(hole) == route.pits and hole is :store(_)) == (hole == :store(route.mover))
}

// Whether a capture takes this hole's seeds, if the pits from `start` to `end` of the owner's row
// qualify.
spec fn Route.is_prize(
  self,
  capture: Capture,
  board: Board,
  owner: Player,
  start: Int,
  end: Int,
  hole: Hole,
) -> Bool {
  :pit(side, pit) = hole else return false
  if not board.has(hole) or board.seeds(hole) == 0 { return false }
  if side == owner {
    return capture.takes != :facing and start <= @along(pit) < end
  }

  capture.takes != :landing and start <= @pits - 1 - @along(pit) < end
}

// A row once these holes have been emptied.
spec fn Route.row_without(self, board: Board, owner: Player, taken: [Hole]) -> List<Int> {
  opaque

  require @fits(board)
  claim result.size == @pits
  claim every place in 0..@pits {
    hole = Hole.pit(owner, @along(place))
    result[place] == if taken.has(hole) { 0 } else { board.seeds(hole) }
  }

  range_list(0, @pits).map(place => {
    hole = Hole.pit(owner, @along(place))
    if taken.has(hole) { 0 } else { Int(board.seeds(hole)) }
  })
}

spec fn Route.view_without(self, board: Board, taken: [Hole]) -> View {
  require @fits(board)

  @view(board)
    .left_with(@row_without(board, @mover, taken), @row_without(board, @mover.other, taken))
}

spec fn Route.is_without(self, board: Board, before: Board, taken: [Hole]) -> Bool {
  @fits(board) and @fits(before) and board.total == before.total and every hole: Hole {
    if board.has(hole) and hole != :store(@mover) {
      board.seeds(hole) == if taken.has(hole) { 0 } else { before.seeds(hole) }
    }
  }
}

proof fn prizes_are_captured(
  route: Route,
  capture: Capture,
  board: Board,
  owner: Player,
  last: Int,
  prizes: [Hole],
) {
  require route.fits(board), 0 <= last < route.pits, route.rules.capture == capture
  require capture.row != (if owner == route.mover { :other } else { :own })

  spec here = row_of(route.rules, board, route.mover, owner)
  spec across = row_of(route.rules, board, route.mover, owner.other)
  spec end = route.along(last) + 1
  spec start = model.chain_start(capture, here, across, end)
  spec leaves_nothing = takes_all(board, route.mover.other, prizes)

  require every hole: Hole {
    prizes.has(hole) == route.is_prize(capture, board, owner, start, end, hole)
  }

  claim route.view(board).captured(route.rules, route.place(:pit(owner, last)))
    == if capture.spares_last_seeds and leaves_nothing {
      route.view(board)
    } else {
      route.view_without(board, prizes)
    }

  prove route.row_without(board, owner, prizes)
    == if capture.takes == :facing { here } else { model.emptied(here, start, end) }
  prove route.row_without(board, owner.other, prizes)
    == if capture.takes == :landing {
      across
    } else {
      model.emptied(across, route.pits - end, route.pits - start)
    }

  nothing_is_left(route, board, route.mover.other, prizes)
  unfold route.view(board).captured(route.rules, route.place(:pit(owner, last)))
}

spec fn takes_all(board: Board, player: Player, taken: [Hole]) -> Bool {
  opaque

  every pit in 0..board.pits_per_side {
    board.seeds(:pit(player, pit)) == 0 or taken.has(:pit(player, pit))
  }
}

proof fn nothing_is_left(route: Route, board: Board, owner: Player, taken: [Hole]) {
  require route.fits(board)
  claim takes_all(board, owner, taken) == model.is_empty(route.row_without(board, owner, taken))

  row = route.row_without(board, owner, taken)
  if takes_all(board, owner, taken) {
    prove every place in 0..route.pits { row[place] == 0 } by {
      prove board.seeds(:pit(owner, route.along(place))) == 0
        or taken.has(:pit(owner, route.along(place)))
    }
  } else {
    prove every pit in 0..route.pits {
      (row[route.along(pit)] == 0)
        == (board.seeds(:pit(owner, pit)) == 0 or taken.has(:pit(owner, pit)))
    }
  }
}

proof fn prizes_are_stored(route: Route, before: Board, after: Board, prizes: [Hole]) {
  require route.is_without(after, before, prizes)
  require every prize in prizes {
    prize is :pit(_, _) and before.has(prize) and before.seeds(prize) > 0
  }

  claim route.view(after) == route.view_without(before, prizes)
  claim if prizes.size == 0 {
    route.view(after) == route.view(before)
  } else {
    route.view(after).own != route.view(before).own
      or route.view(after).other != route.view(before).other
  }

  prove route.view(after).own == route.row_without(before, route.mover, prizes)
  prove route.view(after).other == route.row_without(before, route.mover.other, prizes)
  prove route.view(after).other_store == route.view(before).other_store
  prove route.view(after).total() == route.view(before).total()

  if prizes.first() is some(:pit(owner, pit)) {
    prove row_of(route.rules, after, route.mover, owner)[route.along(pit)]
      != row_of(route.rules, before, route.mover, owner)[route.along(pit)]
  }
}
