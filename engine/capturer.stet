// Captures on many boards side by side. move.stet has the plain version.

part proofs/capturer

import ./lanes {
  Mask, Row, add, any_lane, by_lane, greatest, is_zero, lane_count, lanes_where, only, select,
  splat, subtract, without,
}
import ./model { Rows, View, chain_start, emptied, is_empty, is_pit }
import ./pits { Pits, Run }
import ./ring { Boards, Ring, Spot }
import ./rules { Capture, Rules }

// A capture rule, in a form that's quick to apply.
pub type Capturer {
  pub readonly in_own_row: Bool = false,
  pub readonly in_other_row: Bool = false,
  // A count qualifies if it's one of the `width` counts from `low` up, and has none of `odd_bit`
  // once `low` is taken off it.
  low: u8 = 0,
  width: u8 = 0,
  odd_bit: u8 = 0,
  pub readonly takes_landing: Bool = false,
  pub readonly takes_facing: Bool = false,
  pub readonly needs_facing_seeds: Bool = false,
  pub readonly chains: Bool = false,
  pub readonly spares_last_seeds: Bool = false,
  pub readonly rule: ProofOnly<Capture?>,
}
  claim @odd_bit <= 1
  claim match @rule {
    none => not @in_own_row and not @in_other_row
    some(rule) => @in_own_row == (rule.row != :other)
      and @in_other_row == (rule.row != :own)
      and @takes_landing == (rule.takes != :facing)
      and @takes_facing == (rule.takes != :landing)
      and @needs_facing_seeds == rule.needs_facing_seeds
      and @chains == rule.chains
      and @spares_last_seeds == rule.spares_last_seeds
      and every seeds: u8 {
        is_in_range(seeds, @low, @width, @odd_bit) == model.qualifies(rule, seeds, 1)
      }
  }

pub fn Capturer.new(capture: Capture?) -> Capturer {
  claim result.rule == capture

  rule = capture else return Capturer { rule: proof_only(none) }
  (low, high, odd_bit): (u8, u8, u8) = match rule.counts {
    :between(from, to) => (max(from, 1), to, 0)
    :even => (2, 254, 1)
    :odd => (1, 255, 1)
  }

  Capturer {
    in_own_row: rule.row != :other,
    in_other_row: rule.row != :own,
    low,
    width: if low <= high { high - low + 1 } else { 0 },
    odd_bit,
    takes_landing: rule.takes != :facing,
    takes_facing: rule.takes != :landing,
    needs_facing_seeds: rule.needs_facing_seeds,
    chains: rule.chains,
    spares_last_seeds: rule.spares_last_seeds,
    rule: proof_only(capture),
  }
}

pub inline fn Capturer.qualifies(self, seeds: u8) -> Bool {
  claim if @rule is some(rule) { result == model.qualifies(rule, seeds, 1) }

  above = seeds -% @low
  (above < @width) & (above & @odd_bit == 0)
}

// Moves what each lane's last seed wins to its mover's store, and returns that. If the ring has
// relays, it also returns the seeds in the pit where that seed fell, or 0 if it fell in a store.
pub inline fn Capturer.apply<room>(
  self,
  ring: Ring,
  edit boards: Boards<room>,
  last: Row,
) -> (Row, Row) {
  claim boards.fits(ring.rules) == (old boards).fits(ring.rules)
  claim every lane in 0..lane_count {
    before = (old boards).view(lane)
    if @rule == ring.rules.capture and is_valid_lane(ring.rules, old boards, lane) {
      boards.view(lane) == before.captured(ring.rules, last[lane])
        and result.0[lane] == boards.own_store[lane] - before.own_store
        and if ring.has_relays {
          result.1[lane]
            == if is_pit(ring.rules, last[lane]) { before.at(ring.rules, last[lane]) } else { 0 }
        }
    }
  }

  spec start = boards
  pits = u8.wrap(boards.own.count())
  var won = splat(0), landed = splat(0)
  if @in_own_row or ring.has_relays {
    spot = Spot { place: last, seeds: boards.own.seeds_at(last) }
    landed = by_lane(lane => if last[lane] < pits { spot.seeds[lane] } else { 0 })
    if @in_own_row {
      won = @collect(edit boards.own, edit boards.other, true, spot)
    }
  }

  // Any capture in the mover's row leaves a board that the other row can be tried on.
  spec (middle, won_first) = (boards, won)
  proof own_row_is_tried(self, ring.rules, start, middle, last, won_first)

  if @in_other_row or ring.has_relays {
    place = subtract(last, splat(ring.other_row))
    spot = Spot { place, seeds: boards.other.seeds_at(place) }
    landed = by_lane(lane => if place[lane] < pits { spot.seeds[lane] } else { landed[lane] })
    if @in_other_row {
      won = add(won, @collect(edit boards.other, edit boards.own, false, spot))
    }
  }

  boards.own_store = add(boards.own_store, won)

  // A seed falls in one row at most, so trying each in turn makes the model's capture.
  proof both_rows_are_tried(self, ring.rules, start, middle, boards, last, won_first, won)

  (won, landed)
}

// Empties the pits that each lane's last seed wins, and returns their seeds. `last.place` counts
// from the start of the row `here`, and is past its end in the lanes where the seed fell elsewhere.
inline fn Capturer.collect<room>(
  self,
  edit here: Pits<room>,
  edit across: Pits<room>,
  is_own_row: Bool,
  last: Spot,
) -> Row {
  claim here.count() == (old here).count() and across.count() == (old across).count()
  claim @has_collected_lanes(old here, old across, here, across, is_own_row, last, result)

  pits = u8.wrap(here.count())
  if not any_lane(lane => (last.place[lane] < pits) & @qualifies(last.seeds[lane])) {
    // The model captures nothing either, where no last seed qualifies.
    proof no_lane_qualifies(self, here, across, is_own_row, last)
    return splat(0)
  }

  qualifying = lanes_where(lane => (last.place[lane] < pits) & @qualifies(last.seeds[lane]))
  if not @chains {
    return @collect_pit(edit here, edit across, is_own_row, last, qualifying)
  }

  end = only(add(last.place, splat(1)), qualifying)
  won = @collect_chain(edit here, edit across, is_own_row, end)

  // A lane that doesn't qualify has an `end` of 0, and so an empty chain.
  proof chains_are_collected(self, old here, old across, here, across, is_own_row, last, end, won)
  won
}

// `collect` for a rule with no chains. A last seed then wins its own pit, the one that faces it, or
// both.
inline fn Capturer.collect_pit<room>(
  self,
  edit here: Pits<room>,
  edit across: Pits<room>,
  is_own_row: Bool,
  last: Spot,
  qualifying: Mask,
) -> Row {
  proved require not @chains,
    every lane in 0..lane_count {
      qualifying[lane] == if @is_qualifying(here, last, lane) { 255 } else { 0 }
    }

  claim here.count() == (old here).count() and across.count() == (old across).count()
  claim @has_collected_lanes(old here, old across, here, across, is_own_row, last, result)

  var capturing = qualifying
  facing = across.seeds_facing(last.place)
  if @needs_facing_seeds { capturing = without(capturing, is_zero(facing)) }
  taken_here = if @takes_landing { last.seeds } else { splat(0) }
  taken_across = if @takes_facing { facing } else { splat(0) }
  if @spares_last_seeds {
    left = if is_own_row {
      subtract(across.total(), taken_across)
    } else {
      subtract(here.total(), taken_here)
    }

    capturing = without(capturing, is_zero(left))
  }

  chosen = select(capturing, last.place, splat(255))
  won = only(add(taken_here, taken_across), capturing)

  // The mask has picked out just the lanes that the rule lets capture, and their prizes.
  prove every lane in 0..lane_count { capturing[lane] == 0 or capturing[lane] == 255 }
  prove @has_chosen(here, across, is_own_row, last, chosen, won)

  @empty_chosen(edit here, edit across, chosen)

  // Emptying those pits leaves the rows that the model does.
  proof pits_are_won(self, old here, old across, here, across, is_own_row, last, chosen, won)
  won
}

// Empties each lane's chosen pit, the one that faces it, or both.
inline fn Capturer.empty_chosen<room>(
  self,
  edit here: Pits<room>,
  edit across: Pits<room>,
  chosen: Row,
) {
  claim here.count() == (old here).count() and across.count() == (old across).count()
  claim if @rule is not none {
    has_emptied(
      old here,
      here,
      old across,
      across,
      chosen,
      @takes_landing,
      @takes_facing,
      here.count(),
    )
  }

  if @takes_landing and @takes_facing {
    // One loop can use each comparison twice.
    for pit in 0..here.count() {
      invariant has_emptied(old here, here, old across, across, chosen, true, true, pit)

      here.empty_if_chosen(pit, pit, chosen)
      across.empty_if_chosen(across.facing(pit), pit, chosen)
    }
  } else if @takes_landing {
    for pit in 0..here.count() {
      invariant has_emptied(old here, here, old across, across, chosen, true, false, pit)

      here.empty_if_chosen(pit, pit, chosen)
    }
  } else {
    for pit in 0..here.count() {
      invariant has_emptied(old here, here, old across, across, chosen, false, true, pit)

      across.empty_if_chosen(across.facing(pit), pit, chosen)
    }
  }
}

// Empties the chain that runs back from the pit before each lane's `end`, and returns its seeds.
inline fn Capturer.collect_chain<room>(
  self,
  edit here: Pits<room>,
  edit across: Pits<room>,
  is_own_row: Bool,
  end: Row,
) -> Row {
  claim terminates
  claim never panics
  claim here.count() == (old here).count() and across.count() == (old across).count()
  claim every lane in 0..lane_count {
    before = rows_of(old here, old across, lane)
    if @can_collect_chain(before, end[lane]) {
      @has_collected(before, rows_of(here, across, lane), is_own_row, end[lane] -% 1, result[lane])
    }
  }

  var start = if @odd_bit == 0 {
    here.run_start(end, (pit, lane) => here.rows[pit][lane] -% @low >= @width)
  } else {
    here.run_start(end, (pit, lane) => not @qualifies(here.rows[pit][lane]))
  }

  if @needs_facing_seeds {
    start =
      greatest(start, here.run_start(end, (pit, lane) => across.rows[here.facing(pit)][lane] == 0))
  }

  // Each pit from `start` on qualifies, and the one before it doesn't.
  prove @has_found_chains(here, across, start, end)

  start_across = subtract(splat(u8.wrap(here.count())), end)
  var length = subtract(end, start), won = splat(0)
  if @spares_last_seeds {
    left = if is_own_row {
      left_after(across, Run { start: start_across, length }, @takes_facing)
    } else {
      left_after(here, Run { start, length }, @takes_landing)
    }

    length = without(length, is_zero(left))

    // A chain is dropped just if it would take the other player's last seeds.
    prove every lane in 0..lane_count {
      if start[lane] <= end[lane] <= here.count() and across.count() == here.count() {
        length[lane] == (if left[lane] == 0 { 0 } else { end[lane] - start[lane] })
          and (left[lane] == 0)
            == @is_forfeited(rows_of(here, across, lane), is_own_row, start[lane], end[lane])
      }
    } by {
      prove start_across[lane] == here.count() - end[lane]
    }
  }

  if @takes_landing { won = here.take_run(Run { start, length }) }
  if @takes_facing {
    won = add(won, across.take_run(Run { start: start_across, length }))
  }

  // Emptying those runs leaves the rows that the model does.
  prove every lane in 0..lane_count {
    (before, after) = (rows_of(old here, old across, lane), rows_of(here, across, lane))
    if @can_collect_chain(before, end[lane]) {
      @has_collected(before, after, is_own_row, end[lane] -% 1, won[lane])
    }
  } by {
    (before, after) = (rows_of(old here, old across, lane), rows_of(here, across, lane))
    chain_is_won(self, before, after, is_own_row, start[lane], end[lane], length[lane], won[lane])
  }

  won
}

// This is 0 just in the lanes where a row has no seeds left once a chain has passed over this run.
inline fn left_after<room>(row: Pits<room>, run: Run, is_taken: Bool) -> Row {
  claim every lane in 0..lane_count {
    if run.end(lane) <= row.count() {
      (result[lane] == 0) == is_empty(
        if is_taken {
          emptied(row.lane(lane), run.start[lane], run.end(lane))
        } else {
          row.lane(lane)
        }
      )
    }
  }

  row.any_seeds_outside(Run {
    start: run.start,
    length: if is_taken { run.length } else { splat(0) },
  })
}
