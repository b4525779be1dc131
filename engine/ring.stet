// The boards of many games side by side, and what a sowing does to them all at once.
//
// Each lane's board is kept as its mover sees it, with each row in the order that the mover sows.
// The holes that get seeds form a ring, whose places are numbered from the mover's first pit. So
// one piece of code serves both players and both directions.

part proofs/ring

import ./board { max_pits_per_side }
import ./lanes {
  Mask, Row, add, any_lane, by_lane, everywhere_if, excess, lane_count, least, merge, splat,
  subtract, without,
}
import ./laps as by_laps { gain, is_division, place_past }
import ./model { View, in_own_row, is_pit, landing }
import ./pits { Pits }
import ./rules { Rules }

pub data Boards<room> { own: Pits<room>, other: Pits<room>, own_store: Row, other_store: Row }

pub spec fn Boards.fits(self, rules: Rules) -> Bool {
  @own.count() == rules.pits_per_side and @other.count() == rules.pits_per_side
}

// One lane's board, in the model's terms.
pub spec fn Boards.view(self, lane: Int) -> View {
  require 0 <= lane < lane_count

  View {
    own: @own.lane(lane),
    other: @other.lane(lane),
    own_store: @own_store[lane],
    other_store: @other_store[lane],
  }
}

pub spec fn Boards.is_in(self, holes: [Row]) -> Bool {
  pits = @own.count()
  holes.size >= 2 * pits + 2
    and holes[2 * pits] == @own_store
    and holes[2 * pits + 1] == @other_store
    and every pit in 0..pits {
      holes[pit] == @own.rows[pit] and holes[pits + pit] == @other.rows[pit]
    }
}

// `holes` has the mover's pits, the other player's, the mover's store and the other store, in that
// order.
pub inline fn Boards.load(holes: [Row]) -> Boards<room> {
  spec count = holes.size / 2 - 1

  claim result.own.count() == count and result.other.count() == count and result.is_in(holes)

  pits = holes.size / 2 - 1
  Boards {
    own: Pits<room>.load(holes[..pits]),
    other: Pits<room>.load(holes[pits..2 * pits]),
    own_store: holes[2 * pits],
    other_store: holes[2 * pits + 1],
  }
}

pub inline fn Boards.save(self, edit holes: [Row]) {
  claim @is_in(holes)
  claim every hole in 2 * @own.count() + 2..holes.size { holes[hole] == (old holes)[hole] }

  pits = @own.count()
  for pit in 0..pits {
    (holes[pit], holes[pits + pit]) = (@own.rows[pit], @other.rows[pit])
  }

  (holes[2 * pits], holes[2 * pits + 1]) = (@own_store, @other_store)
}

pub spec fn is_turned(before: View, after: View, is_opposed: Bool) -> Bool {
  pits = before.own.size
  before.other.size == pits
    and after.own.size == pits
    and after.other.size == pits
    and after.own_store == before.other_store
    and after.other_store == before.own_store
    and every pit in 0..pits {
      was = if is_opposed { pits - 1 - pit } else { pit }
      after.own[pit] == before.other[was] and after.other[pit] == before.own[was]
    }
}

// Turns the board round in some lanes, so that the other player is to move there. Players who sow
// opposite ways see each row in opposite orders.
pub inline fn Boards.turn_round(edit self, turning: fn(Int) -> Bool, is_opposed: Bool) {
  claim @own.count() == (old @own).count() and @other.count() == (old @other).count()
  claim if @own.count() == @other.count() {
    every lane in 0..lane_count {
      if turning(lane) {
        is_turned((old self).view(lane), @view(lane), is_opposed)
      } else {
        @view(lane) == (old self).view(lane)
      }
    }
  }

  if is_opposed {
    for pit in 0..@own.count() {
      invariant if @own.count() == @other.count() {
        every lane in 0..lane_count {
          every at in 0..@own.count() {
            @own.rows[at][lane]
                == (if at < pit and turning(lane) {
                  (old @other).rows[@own.facing(at)][lane]
                } else {
                  (old @own).rows[at][lane]
                })
              and @other.rows[at][lane]
                == if @own.facing(at) < pit and turning(lane) {
                  (old @own).rows[@own.facing(at)][lane]
                } else {
                  (old @other).rows[at][lane]
                }
          }
        }
      }

      exchange(edit @own.rows[pit], edit @other.rows[@other.facing(pit)], turning)
    }
  } else {
    for pit in 0..@own.count() {
      invariant every lane in 0..lane_count {
        every at in 0..@own.count() {
          (own, other) = ((old @own).rows[at][lane], (old @other).rows[at][lane])
          @own.rows[at][lane] == (if at < pit and turning(lane) { other } else { own })
            and @other.rows[at][lane] == if at < pit and turning(lane) { own } else { other }
        }
      }

      exchange(edit @own.rows[pit], edit @other.rows[pit], turning)
    }
  }

  exchange(edit @own_store, edit @other_store, turning)
}

inline fn exchange(edit a: Row, edit b: Row, turning: fn(Int) -> Bool) {
  new_a = by_lane(lane => if turning(lane) { b[lane] } else { a[lane] })
  b = by_lane(lane => if turning(lane) { a[lane] } else { b[lane] })
  a = new_a
}

pub type Ring {
  pub readonly sown_stores: u8,
  // The place of the other player's first pit.
  pub readonly other_row: u8,
  size: u8,
  skips_origin: Bool,
  pub readonly has_relays: Bool,
  // The seeds that it takes to go round once.
  pub readonly lap: u8,
  lap_reciprocal: u16,
  // How each handful below 64 divides, since looking that up is quicker than multiplying.
  small_handfuls: Division,
  pub readonly rules: ProofOnly<Rules>,
}
  claim 1 <= @rules.pits_per_side <= 126
  claim @sown_stores == @rules.sown_stores.count() and @other_row == model.other_row(@rules)
  claim @size == model.ring_size(@rules) and @lap == by_laps.lap(@rules)
  claim @skips_origin == @rules.skips_origin and @has_relays == (@rules.max_relays > 0)
  claim @lap_reciprocal == 0xffff / by_laps.lap(@rules)
  claim every seeds in 0..64 {
    is_division(@rules, seeds, @small_handfuls.laps[seeds], @small_handfuls.rest[seeds])
  }

// Every hole gets a seed for each whole lap, and the rest go to the holes after the origin.
type Division { laps: Row, rest: Row }

pub fn Ring.new(rules: Rules) -> Ring {
  require 1 <= rules.pits_per_side <= max_pits_per_side

  claim identical(result.rules, rules)

  pits = u8(rules.pits_per_side)
  sown_stores = rules.sown_stores.count()
  size = 2 * pits + sown_stores
  lap = size - u8(rules.skips_origin)
  lap_reciprocal = 0xffff / u16(lap)
  small_laps = by_lane(lane => whole_laps(u8(lane), rules.skips_origin, lap_reciprocal))
  prove every seeds in 0..64 {
    is_division(rules, seeds, small_laps[seeds], seeds - small_laps[seeds] * lap)
  } by {
    by_laps.reciprocal_divides(rules, seeds, lap_reciprocal, small_laps[seeds])
  }

  Ring {
    sown_stores,
    other_row: pits + min(sown_stores, 1),
    size,
    skips_origin: rules.skips_origin,
    has_relays: rules.max_relays > 0,
    lap,
    lap_reciprocal,
    small_handfuls: Division {
      laps: small_laps,
      rest: by_lane(lane => u8(lane) - small_laps[lane] * lap),
    },
    rules: proof_only(rules),
  }
}

// The whole laps in a handful, found without a division, which vectors don't have. A lap that skips
// the origin only counts once a seed has gone past it, so the rest always leads to the last seed.
inline fn whole_laps(seeds: u8, skips_origin: Bool, lap_reciprocal: u16) -> u8 {
  claim result == (seeds + Int(not skips_origin)) * lap_reciprocal / 0x1_0000

  u8.wrap((u32(u16(seeds) + u16(not skips_origin)) * u32(lap_reciprocal)) >> 16)
}

pub inline fn Ring.laps_in(self, seeds: u8) -> u8 {
  claim is_division(@rules, seeds, result, seeds - result * @lap)

  proof by_laps.reciprocal_divides(
    @rules,
    seeds,
    @lap_reciprocal,
    whole_laps(seeds, @skips_origin, @lap_reciprocal),
  )
  whole_laps(seeds, @skips_origin, @lap_reciprocal)
}

inline fn Ring.divide(self, seeds: Row) -> Division {
  claim every lane in 0..lane_count {
    is_division(@rules, seeds[lane], result.laps[lane], result.rest[lane])
  }

  if any_lane(lane => seeds[lane] >= 64) {
    whole = by_lane(lane => @laps_in(seeds[lane]))
    return Division { laps: whole, rest: by_lane(lane => seeds[lane] -% whole[lane] *% @lap) }
  }

  Division {
    laps: by_lane(lane => @small_handfuls.laps[seeds[lane] & 63]),
    rest: by_lane(lane => @small_handfuls.rest[seeds[lane] & 63]),
  }
}

// A place in each lane, and the seeds there.
pub data Spot { place: Row, seeds: Row }

// Only a relay starts in the other row.
pub spec fn Ring.can_sow(self, view: View, place: Int) -> Bool {
  view.is_valid(@rules) and is_pit(@rules, place) and (@has_relays or in_own_row(@rules, place))
}

// Sows a pit in each lane that isn't idle, and returns the place where its last seed fell. The idle
// lanes get 255, which no ring has.
pub inline fn Ring.sow<room>(self, edit boards: Boards<room>, origin: Spot, idle: Mask) -> Row {
  claim boards.fits(@rules) == (old boards).fits(@rules)
  claim every lane in 0..lane_count {
    (before, place) = ((old boards).view(lane), origin.place[lane])
    if (old boards).fits(@rules) and @can_sow(before, place) {
      (if idle[lane] == 255 { boards.view(lane) == before and result[lane] == 255 })
        and if idle[lane] == 0 and origin.seeds[lane] == before.at(@rules, place) {
          boards.view(lane) == before.sown(@rules, place, origin.seeds[lane])
            and result[lane] == landing(@rules, place, origin.seeds[lane])
        }
    }
  }

  var rest = without(origin.seeds, idle), refill = splat(0)
  spec start = boards
  spec handful = rest
  spec var laps = splat(0)
  if any_lane(lane => rest[lane] >= @size) {
    division = @divide(rest)
    @add_laps(edit boards, division.laps)
    spec laps = division.laps
    rest = division.rest
    refill = without(division.laps, everywhere_if(@skips_origin))
  }

  spec lapped = boards
  prove has_laps(@rules, start, lapped, laps)
  prove every lane in 0..lane_count {
    is_division(@rules, handful[lane], laps[lane], rest[lane])
      and refill[lane] == if @skips_origin { 0 } else { laps[lane] }
  }

  // The second of these is the smaller just if the seeds go past the end of the ring.
  unwrapped = by_lane(lane => origin.place[lane].saturating_add(rest[lane]))
  last = least(unwrapped, subtract(rest, subtract(splat(@size), origin.place)))
  sowing = Sowing { span: subtract(last, origin.place), refill }
  from = merge(origin.place, idle)
  @drop_rest(edit boards, sowing, from, unwrapped)
  prove every lane in 0..lane_count {
    (before, place) = (start.view(lane), origin.place[lane])
    if start.fits(@rules) and @can_sow(before, place) and idle[lane] == 255 {
      boards.view(lane) == before
    }
  } by {
    idle_lane_stays(
      self,
      start,
      lapped,
      boards,
      sowing,
      from,
      unwrapped,
      laps,
      rest[lane],
      origin.place[lane],
      lane,
    )
  }

  prove every lane in 0..lane_count {
    (before, place) = (start.view(lane), origin.place[lane])
    if start.fits(@rules)
        and @can_sow(before, place)
        and idle[lane] == 0
        and origin.seeds[lane] == before.at(@rules, place) {
      boards.view(lane) == before.sown(@rules, place, origin.seeds[lane])
        and last[lane] == landing(@rules, place, origin.seeds[lane])
    }
  } by {
    prove last[lane] == place_past(@rules, origin.place[lane], rest[lane])
    lane_is_sown(self, start, lapped, boards, sowing, from, unwrapped, laps, rest[lane], lane)
  }

  merge(last, idle)
}

// Empties each lane's origin, and drops the seeds that are left over from the whole laps.
inline fn Ring.drop_rest<room>(
  self,
  edit boards: Boards<room>,
  sowing: Sowing,
  from: Row,
  unwrapped: Row,
) {
  claim boards.fits(@rules) == (old boards).fits(@rules)
  claim has_rest(self, old boards, boards, sowing, from, unwrapped)

  pits = boards.own.count()
  sowing.visit_row(edit boards.own, from)
  if @has_relays {
    sowing.visit_row(edit boards.other, subtract(from, splat(@other_row)))
  } else {
    // Only a relay can start in this row, or come round to it again with the rest.
    reach = excess(unwrapped, splat(@other_row -% 1))
    spec other = boards.other
    for pit in 0..pits {
      invariant every lane in 0..lane_count {
        every at in 0..pits {
          boards.other.rows[at][lane] == other.rows[at][lane] +% u8(at < pit and at < reach[lane])
        }
      }

      boards.other.rows[pit] =
        plus_one_where(boards.other.rows[pit], lane => u8.wrap(pit) < reach[lane])
    }
  }

  if @sown_stores >= 1 {
    boards.own_store = sowing.visit(boards.own_store, pits, from)
  }

  if @sown_stores == 2 {
    boards.other_store = sowing.visit(boards.other_store, 2 * pits + 1, from)
  }
}

inline fn Ring.add_laps<room>(self, edit boards: Boards<room>, laps: Row) {
  claim has_laps(@rules, old boards, boards, laps)

  for pit in 0..boards.own.count() {
    invariant every lane in 0..lane_count {
      every at in 0..boards.own.count() {
        added = if at < pit { laps[lane] } else { u8(0) }
        boards.own.rows[at][lane] == (old boards).own.rows[at][lane] +% added
          and boards.other.rows[at][lane] == (old boards).other.rows[at][lane] +% added
      }
    }

    boards.own.rows[pit] = add(boards.own.rows[pit], laps)
    boards.other.rows[pit] = add(boards.other.rows[pit], laps)
  }

  if @sown_stores >= 1 { boards.own_store = add(boards.own_store, laps) }
  if @sown_stores == 2 { boards.other_store = add(boards.other_store, laps) }
}

inline fn plus_one_where(seeds: Row, gets_one: fn(Int) -> Bool) -> Row {
  by_lane(lane => if gets_one(lane) { seeds[lane] +% 1 } else { seeds[lane] })
}

// `span` is the last seed's place less the origin's. Counting modulo 256, a hole is up to that far
// past the origin just if it gets one of the rest, whether or not they go past the ring's end.
// `refill` is what the origin is left with.
type Sowing { span: Row, refill: Row }

inline fn Sowing.visit(self, seeds: Row, place: Int, origin: Row) -> Row {
  claim if 0 <= place < 256 {
    every lane in 0..lane_count {
      result[lane] == @hole_after(seeds[lane], place, origin[lane], lane)
    }
  }

  between = subtract(splat(u8.wrap(place - 1)), origin)
  plus_one_where(seeds, lane => between[lane] < @span[lane])
}

// Here `origin` counts from the row's first pit.
inline fn Sowing.visit_row<room>(self, edit row: Pits<room>, origin: Row) {
  claim row.count() == (old row).count()
  claim every lane in 0..lane_count {
    every pit in 0..row.count() {
      row.rows[pit][lane] == @pit_after((old row).rows[pit][lane], pit, origin[lane], lane)
    }
  }

  for pit in 0..row.count() {
    sown = @visit(row.rows[pit], pit, origin)
    row.rows[pit] =
      by_lane(lane => if origin[lane] == u8.wrap(pit) { @refill[lane] } else { sown[lane] })
  }
}
