// The boards of many games side by side, and what a sowing does to them all at once.
//
// Each lane's board is kept as its mover sees it, with each row in the order that the mover sows.
// The holes that get seeds form a ring, whose places are numbered from the mover's first pit. So
// one piece of code serves both players and both directions.
import ./lanes {
  Mask, Row, add, any_lane, by_lane, everywhere_if, excess, least, merge, splat, subtract, without,
}
import ./pits { Pits }
import ./rules { Rules }

pub data Boards<room> { own: Pits<room>, other: Pits<room>, own_store: Row, other_store: Row }

// `holes` has the mover's pits, the other player's, the mover's store and the other store, in that
// order.
pub inline fn Boards.load(holes: [Row]) -> Boards<room> {
  pits = holes.size / 2 - 1
  Boards {
    own: Pits<room>.load(holes[..pits]),
    other: Pits<room>.load(holes[pits..2 * pits]),
    own_store: holes[2 * pits],
    other_store: holes[2 * pits + 1],
  }
}

pub inline fn Boards.save(self, edit holes: [Row]) {
  pits = @own.count()
  for pit in 0..pits {
    (holes[pit], holes[pits + pit]) = (@own.rows[pit], @other.rows[pit])
  }

  (holes[2 * pits], holes[2 * pits + 1]) = (@own_store, @other_store)
}

// Turns the board round in some lanes, so that the other player is to move there. Players who sow
// opposite ways see each row in opposite orders.
pub inline fn Boards.turn_round(edit self, turning: fn(Int) -> Bool, is_opposed: Bool) {
  if is_opposed {
    for pit in 0..@own.count() {
      exchange(edit @own.rows[pit], edit @other.rows[@other.facing(pit)], turning)
    }
  } else {
    for pit in 0..@own.count() {
      exchange(edit @own.rows[pit], edit @other.rows[pit], turning)
    }
  }

  exchange(edit @own_store, edit @other_store, turning)
}

inline fn exchange(edit a: Row, edit b: Row, turning: fn(Int) -> Bool) {
  new_a = by_lane(lane => if turning(lane) { b[lane] } else { a[lane] })
  b = by_lane(lane => if turning(lane) { a[lane] } else { b[lane] })
  a = new_a
}

pub type Ring {
  pub readonly sown_stores: u8,
  // The place of the other player's first pit.
  pub readonly other_row: u8,
  size: u8,
  skips_origin: Bool,
  pub readonly has_relays: Bool,
  // The seeds that it takes to go round once.
  pub readonly lap: u8,
  lap_reciprocal: u16,
  // How each handful below 64 divides, since looking that up is quicker than multiplying.
  small_handfuls: Division,
}

// Every hole gets a seed for each whole lap, and the rest go to the holes after the origin.
type Division { laps: Row, rest: Row }

pub fn Ring.new(rules: Rules) -> Ring {
  pits = u8(rules.pits_per_side)
  sown_stores = rules.sown_stores.count()
  size = 2 * pits + sown_stores
  lap = size - u8(rules.skips_origin)
  var ring = Ring {
    sown_stores,
    other_row: pits + min(sown_stores, 1),
    size,
    skips_origin: rules.skips_origin,
    has_relays: rules.max_relays > 0,
    lap,
    lap_reciprocal: 0xffff / u16(lap),
    small_handfuls: Division { laps: splat(0), rest: splat(0) },
  }

  ring.small_handfuls = ring.divide_any(by_lane(lane => u8(lane)))
  ring
}

// The whole laps in a handful, found without a division, which vectors don't have. A lap that skips
// the origin only counts once a seed has gone past it, so the rest always leads to the last seed.
pub inline fn Ring.laps_in(self, seeds: u8) -> u8 {
  u8.wrap((u32(u16(seeds) + u16(not @skips_origin)) * u32(@lap_reciprocal)) >> 16)
}

inline fn Ring.divide_any(self, seeds: Row) -> Division {
  laps = by_lane(lane => @laps_in(seeds[lane]))
  Division { laps, rest: by_lane(lane => seeds[lane] -% laps[lane] *% @lap) }
}

inline fn Ring.divide(self, seeds: Row) -> Division {
  if any_lane(lane => seeds[lane] >= 64) { return @divide_any(seeds) }

  Division {
    laps: by_lane(lane => @small_handfuls.laps[seeds[lane] & 63]),
    rest: by_lane(lane => @small_handfuls.rest[seeds[lane] & 63]),
  }
}

// A place in each lane, and the seeds there.
pub data Spot { place: Row, seeds: Row }

// Sows a pit in each lane that isn't idle, and returns the place where its last seed fell. The idle
// lanes get 255, which no ring has.
pub inline fn Ring.sow<room>(self, edit boards: Boards<room>, origin: Spot, idle: Mask) -> Row {
  pits = boards.own.count()
  var rest = without(origin.seeds, idle), refill = splat(0)
  if any_lane(lane => rest[lane] >= @size) {
    division = @divide(rest)
    @add_laps(edit boards, division.laps)
    rest = division.rest
    refill = without(division.laps, everywhere_if(@skips_origin))
  }

  // The second of these is the smaller just if the seeds go past the end of the ring.
  unwrapped = by_lane(lane => origin.place[lane].saturating_add(rest[lane]))
  last = least(unwrapped, subtract(rest, subtract(splat(@size), origin.place)))
  sowing = Sowing { span: subtract(last, origin.place), refill }
  from = merge(origin.place, idle)
  sowing.visit_row(edit boards.own, from)
  if @has_relays {
    sowing.visit_row(edit boards.other, subtract(from, splat(@other_row)))
  } else {
    // Only a relay can start in this row, or come round to it again with the rest.
    reach = excess(unwrapped, splat(@other_row -% 1))
    for pit in 0..pits {
      boards.other.rows[pit] =
        plus_one_where(boards.other.rows[pit], lane => u8.wrap(pit) < reach[lane])
    }
  }

  if @sown_stores >= 1 {
    boards.own_store = sowing.visit(boards.own_store, pits, from)
  }

  if @sown_stores == 2 {
    boards.other_store = sowing.visit(boards.other_store, 2 * pits + 1, from)
  }

  merge(last, idle)
}

inline fn Ring.add_laps<room>(self, edit boards: Boards<room>, laps: Row) {
  for pit in 0..boards.own.count() {
    boards.own.rows[pit] = add(boards.own.rows[pit], laps)
    boards.other.rows[pit] = add(boards.other.rows[pit], laps)
  }

  if @sown_stores >= 1 { boards.own_store = add(boards.own_store, laps) }
  if @sown_stores == 2 { boards.other_store = add(boards.other_store, laps) }
}

inline fn plus_one_where(seeds: Row, gets_one: fn(Int) -> Bool) -> Row {
  by_lane(lane => if gets_one(lane) { seeds[lane] +% 1 } else { seeds[lane] })
}

// `span` is the last seed's place less the origin's. Counting modulo 256, a hole is up to that far
// past the origin just if it gets one of the rest, whether or not they go past the ring's end.
// `refill` is what the origin is left with.
type Sowing { span: Row, refill: Row }

inline fn Sowing.visit(self, seeds: Row, place: Int, origin: Row) -> Row {
  between = subtract(splat(u8.wrap(place - 1)), origin)
  plus_one_where(seeds, lane => between[lane] < @span[lane])
}

// Here `origin` counts from the row's first pit.
inline fn Sowing.visit_row<room>(self, edit row: Pits<room>, origin: Row) {
  for pit in 0..row.count() {
    sown = @visit(row.rows[pit], pit, origin)
    row.rows[pit] =
      by_lane(lane => if origin[lane] == u8.wrap(pit) { @refill[lane] } else { sown[lane] })
  }
}
