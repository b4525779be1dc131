// Captures on many boards side by side. move.stet has the plain version.
import ./lanes {
  Row, add, any_lane, by_lane, greatest, is_zero, lanes_where, only, select, splat, subtract,
  without,
}
import ./pits { Pits, Run }
import ./ring { Boards, Ring, Spot }
import ./rules { Capture }

// A capture rule, in a form that's quick to apply.
pub data Capturer {
  in_own_row: Bool = false,
  in_other_row: Bool = false,
  // A count qualifies if it's one of the `width` counts from `low` up, and has none of `odd_bit`
  // once `low` is taken off it.
  low: u8 = 0,
  width: u8 = 0,
  odd_bit: u8 = 0,
  takes_landing: Bool = false,
  takes_facing: Bool = false,
  needs_facing_seeds: Bool = false,
  chains: Bool = false,
  spares_last_seeds: Bool = false,
}

pub fn Capturer.new(capture: Capture?) -> Capturer {
  rule = capture else return Capturer {}
  (low, high, odd_bit): (u8, u8, u8) = match rule.counts {
    :between(from, to) => (max(from, 1), to, 0)
    :even => (2, 254, 1)
    :odd => (1, 255, 1)
  }

  Capturer {
    in_own_row: rule.row != :other,
    in_other_row: rule.row != :own,
    low,
    width: if low <= high { high - low + 1 } else { 0 },
    odd_bit,
    takes_landing: rule.takes != :facing,
    takes_facing: rule.takes != :landing,
    needs_facing_seeds: rule.needs_facing_seeds,
    chains: rule.chains,
    spares_last_seeds: rule.spares_last_seeds,
  }
}

pub inline fn Capturer.qualifies(self, seeds: u8) -> Bool {
  above = seeds -% @low
  (above < @width) & (above & @odd_bit == 0)
}

// Moves what each lane's last seed wins to its mover's store, and returns that. If the ring has
// relays, it also returns the seeds in the pit where that seed fell, or 0 if it fell in a store.
pub inline fn Capturer.apply<room>(
  self,
  ring: Ring,
  edit boards: Boards<room>,
  last: Row,
) -> (Row, Row) {
  pits = u8.wrap(boards.own.count())
  var won = splat(0), landed = splat(0)
  if @in_own_row or ring.has_relays {
    spot = Spot { place: last, seeds: boards.own.seeds_at(last) }
    landed = by_lane(lane => if last[lane] < pits { spot.seeds[lane] } else { 0 })
    if @in_own_row {
      won = @collect(edit boards.own, edit boards.other, true, spot)
    }
  }

  if @in_other_row or ring.has_relays {
    place = subtract(last, splat(ring.other_row))
    spot = Spot { place, seeds: boards.other.seeds_at(place) }
    landed = by_lane(lane => if place[lane] < pits { spot.seeds[lane] } else { landed[lane] })
    if @in_other_row {
      won = add(won, @collect(edit boards.other, edit boards.own, false, spot))
    }
  }

  boards.own_store = add(boards.own_store, won)
  (won, landed)
}

// Empties the pits that each lane's last seed wins, and returns their seeds. `last.place` counts
// from the start of the row `here`, and is past its end in the lanes where the seed fell elsewhere.
inline fn Capturer.collect<room>(
  self,
  edit here: Pits<room>,
  edit across: Pits<room>,
  is_own_row: Bool,
  last: Spot,
) -> Row {
  pits = u8.wrap(here.count())
  if not any_lane(lane => (last.place[lane] < pits) & @qualifies(last.seeds[lane])) {
    return splat(0)
  }

  var capturing = lanes_where(lane => (last.place[lane] < pits) & @qualifies(last.seeds[lane]))
  if @chains {
    end = only(add(last.place, splat(1)), capturing)
    return @collect_chain(edit here, edit across, is_own_row, end)
  }

  facing = across.seeds_facing(last.place)
  if @needs_facing_seeds { capturing = without(capturing, is_zero(facing)) }
  taken_here = if @takes_landing { last.seeds } else { splat(0) }
  taken_across = if @takes_facing { facing } else { splat(0) }
  if @spares_last_seeds {
    left = if is_own_row {
      subtract(across.total(), taken_across)
    } else {
      subtract(here.total(), taken_here)
    }

    capturing = without(capturing, is_zero(left))
  }

  emptied = select(capturing, last.place, splat(255))
  if @takes_landing and @takes_facing {
    // One loop can use each comparison twice.
    for pit in 0..here.count() {
      here.empty_if_chosen(pit, pit, emptied)
      across.empty_if_chosen(across.facing(pit), pit, emptied)
    }
  } else if @takes_landing {
    for pit in 0..here.count() { here.empty_if_chosen(pit, pit, emptied) }
  } else {
    for pit in 0..here.count() { across.empty_if_chosen(across.facing(pit), pit, emptied) }
  }

  only(add(taken_here, taken_across), capturing)
}

// The same for chains, which run back from the pit before `end`.
inline fn Capturer.collect_chain<room>(
  self,
  edit here: Pits<room>,
  edit across: Pits<room>,
  is_own_row: Bool,
  end: Row,
) -> Row {
  var start = if @odd_bit == 0 {
    here.run_start(end, (pit, lane) => here.rows[pit][lane] -% @low >= @width)
  } else {
    here.run_start(end, (pit, lane) => not @qualifies(here.rows[pit][lane]))
  }

  if @needs_facing_seeds {
    start =
      greatest(start, here.run_start(end, (pit, lane) => across.rows[here.facing(pit)][lane] == 0))
  }

  var length = subtract(end, start), won = splat(0)
  start_across = subtract(splat(u8.wrap(here.count())), end)
  if @spares_last_seeds {
    left = if is_own_row {
      across.any_seeds_outside(Run {
        start: start_across,
        length: if @takes_facing { length } else { splat(0) },
      })
    } else {
      here.any_seeds_outside(Run { start, length: if @takes_landing { length } else { splat(0) } })
    }

    length = without(length, is_zero(left))
  }

  if @takes_landing { won = here.take_run(Run { start, length }) }
  if @takes_facing {
    won = add(won, across.take_run(Run { start: start_across, length }))
  }

  won
}
