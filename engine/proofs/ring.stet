// Why a sowing in a lane is the model's.
part of ring

spec fn Sowing.hole_after(self, seeds: Int, place: Int, origin: Int, lane: Int) -> Int {
  opaque

  require 0 <= lane < lane_count

  (seeds + Int((place - 1 - origin + 512) % 256 < @span[lane])) % 256
}

spec fn Sowing.pit_after(self, seeds: Int, pit: Int, origin: Int, lane: Int) -> Int {
  require 0 <= lane < lane_count

  if pit == origin { @refill[lane] } else { @hole_after(seeds, pit, origin, lane) }
}

// Whether each hole of the ring has gained a seed for each lap.
spec fn has_laps<room>(rules: Rules, before: Boards<room>, after: Boards<room>, laps: Row) -> Bool {
  after.own.count() == before.own.count()
    and after.other.count() == before.other.count()
    and every lane in 0..lane_count {
      (every pit in 0..before.own.count() {
        after.own.rows[pit][lane] == before.own.rows[pit][lane] +% laps[lane]
          and after.other.rows[pit][lane] == before.other.rows[pit][lane] +% laps[lane]
      })
        and after.own_store[lane]
          == before.own_store[lane]
            +% (if rules.sown_stores == :neither { u8(0) } else { laps[lane] })
        and after.other_store[lane]
          == before.other_store[lane] +% if rules.sown_stores == :both { laps[lane] } else { u8(0) }
    }
}

// What `drop_rest` does to each byte.
spec fn has_rest<room>(
  ring: Ring,
  before: Boards<room>,
  after: Boards<room>,
  sowing: Sowing,
  from: Row,
  unwrapped: Row,
) -> Bool {
  pits = before.own.count()
  if before.fits(ring.rules) {
    after.fits(ring.rules) and every lane in 0..lane_count {
      (every pit in 0..pits {
        after.own.rows[pit][lane]
          == sowing.pit_after(before.own.rows[pit][lane], pit, from[lane], lane)
      })
        and (every pit in 0..pits {
          after.other.rows[pit][lane]
            == if ring.has_relays {
              sowing.pit_after(
                before.other.rows[pit][lane],
                pit,
                from[lane] -% ring.other_row,
                lane,
              )
            } else {
              (before.other.rows[pit][lane] + Int(ring.other_row + pit <= unwrapped[lane])) % 256
            }
        })
        and after.own_store[lane]
          == (if ring.sown_stores >= 1 {
            sowing.hole_after(before.own_store[lane], pits, from[lane], lane)
          } else {
            before.own_store[lane]
          })
        and after.other_store[lane]
          == if ring.sown_stores == 2 {
            sowing.hole_after(before.other_store[lane], 2 * pits + 1, from[lane], lane)
          } else {
            before.other_store[lane]
          }
    }
  }
}

proof fn idle_lane_stays<room>(
  ring: Ring,
  start: Boards<room>,
  lapped: Boards<room>,
  end: Boards<room>,
  sowing: Sowing,
  from: Row,
  unwrapped: Row,
  laps: Row,
  rest: Int,
  place: Int,
  lane: Int,
) {
  require 0 <= lane < lane_count, start.fits(ring.rules), ring.can_sow(start.view(lane), place)
  require has_laps(ring.rules, start, lapped, laps),
    has_rest(ring, lapped, end, sowing, from, unwrapped)
  require from[lane] == 255,
    laps[lane] == 0,
    rest == 0,
    unwrapped[lane] == place,
    sowing.span[lane] == 0
  claim end.view(lane) == start.view(lane)

  prove every pit in 0..start.own.count() { end.own.rows[pit][lane] == start.own.rows[pit][lane] }
  prove every pit in 0..start.own.count() {
    end.other.rows[pit][lane] == start.other.rows[pit][lane]
  }
}

// Counting modulo 256 finds the holes that get one of the rest.
proof fn span_decides(
  rules: Rules,
  sowing: Sowing,
  origin: Int,
  laps: Int,
  rest: Int,
  seeds: Int,
  place: Int,
  shift: Int,
  lane: Int,
) {
  require 0 <= lane < lane_count,
    0 <= origin < model.ring_size(rules) <= 254,
    0 <= place < model.ring_size(rules),
    place != origin
  require 0 <= rest < model.ring_size(rules), 0 <= shift <= place, seeds >= 0, laps >= 0
  require sowing.span[lane] == (place_past(rules, origin, rest) - origin + 256) % 256
  claim sowing.hole_after((seeds + laps) % 256, place - shift, (origin - shift + 256) % 256, lane)
    == (seeds + gain(rules, origin, laps, rest, place)) % 256
}

proof fn lane_is_sown<room>(
  ring: Ring,
  start: Boards<room>,
  lapped: Boards<room>,
  end: Boards<room>,
  sowing: Sowing,
  from: Row,
  unwrapped: Row,
  laps: Row,
  rest: Int,
  lane: Int,
) {
  require 0 <= lane < lane_count

  spec rules = ring.rules
  spec before = start.view(lane)
  spec origin = Int(from[lane])

  require start.fits(rules), ring.can_sow(before, origin)
  require has_laps(rules, start, lapped, laps), has_rest(ring, lapped, end, sowing, from, unwrapped)
  require is_division(rules, before.at(rules, origin), laps[lane], rest)
  require unwrapped[lane] == min(origin + rest, 255)
  require sowing.span[lane] == (place_past(rules, origin, rest) - origin + 256) % 256
  require sowing.refill[lane] == if rules.skips_origin { 0 } else { laps[lane] }

  claim end.view(lane) == before.sown(rules, origin, before.at(rules, origin))
  claim landing(rules, origin, before.at(rules, origin)) == place_past(rules, origin, rest)

  (pits, seeds) = (rules.pits_per_side, before.at(rules, origin))
  sown = before.sown(rules, origin, seeds)
  by_laps.sowing_goes_by_laps(rules, before, origin, seeds, laps[lane], rest)
  model.holes_fit_a_byte(rules, sown)
  prove every pit in 0..pits { end.own.rows[pit][lane] == sown.own[pit] } by {
    if pit != origin {
      span_decides(rules, sowing, origin, laps[lane], rest, before.own[pit], pit, 0, lane)
    }
  }

  prove every pit in 0..pits { end.other.rows[pit][lane] == sown.other[pit] } by {
    place = ring.other_row + pit
    if place != origin {
      span_decides(
        rules,
        sowing,
        origin,
        laps[lane],
        rest,
        before.other[pit],
        place,
        ring.other_row,
        lane,
      )
    }

    cases ring.has_relays
  }

  prove end.own_store[lane] == sown.own_store by {
    if ring.sown_stores >= 1 {
      span_decides(rules, sowing, origin, laps[lane], rest, before.own_store, pits, 0, lane)
    }
  }

  prove end.other_store[lane] == sown.other_store by {
    if ring.sown_stores == 2 {
      span_decides(
        rules,
        sowing,
        origin,
        laps[lane],
        rest,
        before.other_store,
        2 * pits + 1,
        0,
        lane,
      )
    }
  }
}
