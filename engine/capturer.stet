// Captures on many boards side by side. move.stet has the plain version.
import ./lanes {
  Mask, Row, add, any_lane, at_most, equal, everywhere_if, is_zero, merge, only, splat, subtract,
  without,
}
import ./ring { Ring, Spot, nowhere }
import ./rules { Capture }

// A capture rule, in a form that lanes can apply without branches.
pub type Capturer {
  rule: Capture,
  // A count qualifies if it's from `low` to `high`, and has these bits under `parity_mask`.
  low: u8,
  high: u8,
  parity_mask: u8,
  parity: u8,
}

pub fn Capturer.new(rule: Capture) -> Capturer {
  match rule.counts {
    :between(low, high) => Capturer { rule, low: max(low, 1), high, parity_mask: 0, parity: 0 }
    :even => Capturer { rule, low: 1, high: 255, parity_mask: 1, parity: 0 }
    :odd => Capturer { rule, low: 1, high: 255, parity_mask: 1, parity: 1 }
  }
}

// Moves what each lane's last seed wins to its mover's store, and returns the lanes that won any.
pub inline fn Capturer.apply(self, edit ring: Ring, last: Spot) -> Mask {
  qualifies = @qualifies(last.seeds)
  var won = splat(0)
  for is_own_row in [true, false] {
    if @rule.row == (if is_own_row { :other } else { :own }) { continue }

    (start, facing_start) = if is_own_row {
      (u8(0), ring.other_row)
    } else {
      (ring.other_row, u8(0))
    }

    pit = subtract(last.place, splat(start))
    var capturing = only(qualifies, at_most(pit, splat(ring.pits - 1)))
    if not any_lane(capturing) { continue }

    if @rule.spares_last_seeds {
      left = @seeds_spared(ring, is_own_row, start, facing_start, pit)
      capturing = without(capturing, is_zero(left))
    }

    won = add(
      won,
      @collect(edit ring, start, facing_start, merge(pit, without(splat(nowhere), capturing))),
    )
  }

  ring.holes[ring.own_store] = add(ring.holes[ring.own_store], won)
  without(splat(255), is_zero(won))
}

inline fn Capturer.qualifies(self, seeds: Row) -> Mask {
  in_range = only(at_most(splat(@low), seeds), at_most(seeds, splat(@high)))
  only(in_range, equal(only(seeds, splat(@parity_mask)), splat(@parity)))
}

// The lanes that capture at a pit, given those that captured at the pit after it.
inline fn Capturer.captures_at(self, is_last: Mask, after: Mask, seeds: Row, facing: Row) -> Mask {
  chained = if @rule.chains { only(after, @qualifies(seeds)) } else { splat(0) }
  without(merge(is_last, chained), only(is_zero(facing), everywhere_if(@rule.needs_facing_seeds)))
}

// Empties the pits that a last seed in `last_pit` wins, and returns their seeds.
inline fn Capturer.collect(
  self,
  edit ring: Ring,
  start: u8,
  facing_start: u8,
  last_pit: Row,
) -> Row {
  takes_landing = everywhere_if(@rule.takes != :facing)
  takes_facing = everywhere_if(@rule.takes != :landing)
  var won = splat(0), capturing = splat(0)
  for pit in reverse 0..Int(ring.pits) {
    (here, across) = (start + pit, facing_start + (ring.pits - 1 - pit))
    (seeds, facing) = (ring.holes[here], ring.holes[across])
    capturing = @captures_at(equal(last_pit, splat(u8(pit))), capturing, seeds, facing)
    taken = only(seeds, only(capturing, takes_landing))
    taken_across = only(facing, only(capturing, takes_facing))
    ring.holes[here] = subtract(seeds, taken)
    ring.holes[across] = subtract(facing, taken_across)
    won = add(won, add(taken, taken_across))
  }

  won
}

// The seeds that `collect` would leave in the other player's row.
inline fn Capturer.seeds_spared(
  self,
  ring: Ring,
  is_own_row: Bool,
  start: u8,
  facing_start: u8,
  last_pit: Row,
) -> Row {
  takes_theirs = everywhere_if(@rule.takes != (if is_own_row { :landing } else { :facing }))
  var left = splat(0), capturing = splat(0)
  for pit in reverse 0..Int(ring.pits) {
    (seeds, facing) = (ring.holes[start + pit], ring.holes[facing_start + (ring.pits - 1 - pit)])
    capturing = @captures_at(equal(last_pit, splat(u8(pit))), capturing, seeds, facing)
    theirs = if is_own_row { facing } else { seeds }
    left = add(left, without(theirs, only(capturing, takes_theirs)))
  }

  left
}
