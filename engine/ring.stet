// The boards of many games side by side, and what a sowing does to them all at once.
//
// Each lane's board is kept as its mover sees it, in the order that the mover sows: the mover's own
// pits come first, and the holes that get seeds form a ring of consecutive rows. So one piece of
// code with no branches serves both players and both directions.
import ./board { Board, Hole, Player }
import ./lanes {
  Mask, Row, add, at_most, by_lane, equal, everywhere_if, is_zero, merge, only, select, splat,
  subtract, toggle, without,
}
import ./rules { Rules }

// A place that no board has, for the lanes that sit out a step.
pub const nowhere: u8 = 255

pub type Ring {
  pub holes: List<Row>,
  pub readonly pits: u8,
  // Where the mover's store, the other player's first pit and that player's store are. A store
  // that isn't sown comes after the ring.
  pub readonly own_store: u8,
  pub readonly other_row: u8,
  pub readonly other_store: u8,
  size: u8,
  skips_origin: Bool,
  // The seeds that it takes to go round once.
  lap: u8,
  lap_reciprocal: u16,
  // Whether the players sow opposite ways, and so see each row in opposite orders.
  is_opposed: Bool,
}

pub fn Ring.new(rules: Rules) -> Ring {
  pits = u8(rules.pits_per_side)
  sown_stores: u8 = match rules.sown_stores {
    :neither => 0
    :own => 1
    :both => 2
  }

  size = 2 * pits + sown_stores
  lap = size - u8(rules.skips_origin)
  Ring {
    holes: List.filled(2 * Int(pits) + 2, splat(0)),
    pits,
    own_store: if sown_stores > 0 { pits } else { 2 * pits },
    other_row: if sown_stores > 0 { pits + 1 } else { pits },
    other_store: 2 * pits + 1,
    size,
    skips_origin: rules.skips_origin,
    lap,
    lap_reciprocal: 0xffff / u16(lap),
    is_opposed: rules.direction == :opposed,
  }
}

// The row that holds one of a board's holes, in a lane where `mover` is to move.
pub inline fn Ring.place_of(self, hole: Hole, mover: Player, is_clockwise: Bool) -> Int {
  match hole {
    :store(owner) => if owner == mover { @own_store } else { @other_store }
    :pit(owner, pit) => {
      start = if owner == mover { 0 } else { Int(@other_row) }
      start + if is_clockwise { @pits - 1 - pit } else { pit }
    }
  }
}

// The seeds in the row of pits that begins at `start`.
pub inline fn Ring.row_total(self, start: u8) -> Row {
  var total = splat(0)
  for row in @holes[start..start + @pits] { total = add(total, row) }
  total
}

// A pit in each lane, and the seeds in it. A lane with no pit has `nowhere` and 0.
pub data Spot { place: Row, seeds: Row }

// Sows each lane's pit, and returns where its last seed fell.
pub inline fn Ring.sow(edit self, origin: Spot) -> Spot {
  // Every hole gets a seed for each whole lap. The rest, which is from one seed to a lap's worth,
  // goes to the holes after the origin.
  laps = by_lane(lane => whole_laps(origin.seeds[lane], @lap_reciprocal))
  rest = by_lane(lane => origin.seeds[lane] -% laps[lane] *% @lap)
  wraps = at_most(subtract(splat(@size), origin.place), rest)
  last = subtract(add(origin.place, rest), only(splat(@size), wraps))
  refill = without(subtract(laps, equal(last, origin.place)), everywhere_if(@skips_origin))

  // A hole's share goes up by one after the origin, and down by one after the last hole.
  var share = subtract(laps, wraps), landed = splat(0), place = splat(0)
  for edit row in @holes[..@size] {
    at_origin = equal(origin.place, place)
    at_last = equal(last, place)
    seeds = select(at_origin, refill, add(row, share))
    row = seeds
    landed = merge(landed, only(seeds, at_last))
    share = add(subtract(share, at_origin), at_last)
    place = add(place, splat(1))
  }

  Spot { place: last, seeds: landed }
}

// `(seeds - 1) / lap`, or 0 for no seeds, given `0xffff / lap`. Vectors have no division.
inline fn whole_laps(seeds: u8, reciprocal: u16) -> u8 {
  u8.wrap((u32(seeds) * u32(reciprocal)) >> 16)
}

// Turns the board round in some lanes, so that the other player is to move there.
pub inline fn Ring.turn_round(edit self, turning: Mask) {
  for pit in 0..Int(@pits) {
    counterpart = if @is_opposed { @pits - 1 - pit } else { pit }
    @exchange(pit, @other_row + counterpart, turning)
  }

  @exchange(@own_store, @other_store, turning)
}

inline fn Ring.exchange(edit self, a: Int, b: Int, mask: Mask) {
  (first, second) = (@holes[a], @holes[b])
  difference = only(toggle(first, second), mask)
  @holes[a] = toggle(first, difference)
  @holes[b] = toggle(second, difference)
}
