// Why a sowing can be worked out by whole laps, where the model goes a seed at a time. None of this
// is compiled.
import ./model { View, is_pit, landing, other_row, ring_size }
import ./rules { Rules }

// The seeds that it takes to go round once.
pub spec fn lap(rules: Rules) -> Int { ring_size(rules) - Int(rules.skips_origin) }

// A lap that skips the origin only counts once a seed has gone past it.
pub spec fn is_division(rules: Rules, seeds: Int, laps: Int, rest: Int) -> Bool {
  laps >= 0
    and 0 <= rest < ring_size(rules)
    and seeds == laps * lap(rules) + rest
    and if rules.skips_origin and rest == 0 { laps == 0 }
}

// The place that's this far past the origin, which is less than once round.
pub spec fn place_past(rules: Rules, origin: Int, rest: Int) -> Int {
  if origin + rest < ring_size(rules) { origin + rest } else { origin + rest - ring_size(rules) }
}

// The seeds that fall in a place.
pub spec fn gain(rules: Rules, origin: Int, laps: Int, rest: Int, place: Int) -> Int {
  if place == origin {
    return if rules.skips_origin { 0 } else { laps }
  }

  distance = if place > origin { place - origin } else { place - origin + ring_size(rules) }
  laps + Int(distance <= rest)
}

// Whether these seeds have left the origin, and each place has gained its share of them.
pub spec fn is_sown(
  rules: Rules,
  before: View,
  after: View,
  origin: Int,
  seeds: Int,
  laps: Int,
  rest: Int,
) -> Bool {
  pits = rules.pits_per_side
  before.has_shape(rules)
    and after.has_shape(rules)
    and (every pit in 0..pits {
      after.own[pit]
        == before.own[pit]
          + gain(rules, origin, laps, rest, pit)
          - if pit == origin { seeds } else { 0 }
    })
    and (every pit in 0..pits {
      place = other_row(rules) + pit
      after.other[pit]
        == before.other[pit]
          + gain(rules, origin, laps, rest, place)
          - if place == origin { seeds } else { 0 }
    })
    and after.own_store
      == before.own_store
        + (if rules.sown_stores == :neither { 0 } else { gain(rules, origin, laps, rest, pits) })
    and after.other_store
      == before.other_store
        + if rules.sown_stores == :both { gain(rules, origin, laps, rest, 2 * pits + 1) } else { 0 }
}

pub proof fn sowing_goes_by_laps(
  rules: Rules,
  view: View,
  origin: Int,
  seeds: Int,
  laps: Int,
  rest: Int,
) {
  require view.is_valid(rules), is_pit(rules, origin), 0 <= seeds <= view.at(rules, origin)
  require is_division(rules, seeds, laps, rest)
  decreases seeds
  claim landing(rules, origin, seeds) == place_past(rules, origin, rest)
  claim is_sown(rules, view, view.sown(rules, origin, seeds), origin, seeds, laps, rest)

  if seeds == 0 { return }

  begins_a_lap = laps > 0 and rest == Int(rules.skips_origin)
  (laps_before, rest_before) = if begins_a_lap {
    (laps - 1, ring_size(rules) - 1)
  } else {
    (laps, rest - 1)
  }

  sowing_goes_by_laps(rules, view, origin, seeds - 1, laps_before, rest_before)

  // The last seed is the only difference from the sowing before.
  prove every place in 0..ring_size(rules) {
    gain(rules, origin, laps, rest, place)
      == gain(rules, origin, laps_before, rest_before, place)
        + Int(place == place_past(rules, origin, rest))
  }

  unfold view.sown(rules, origin, seeds)
}

// A multiplication by the reciprocal divides exactly, since there are so few seeds.
pub proof fn reciprocal_divides(rules: Rules, seeds: Int, reciprocal: Int, laps: Int) {
  require 1 <= lap(rules) <= 254, 0 <= seeds <= 255, reciprocal == 0xffff / lap(rules)
  require laps == (seeds + Int(not rules.skips_origin)) * reciprocal / 0x1_0000
  claim laps <= seeds and is_division(rules, seeds, laps, seeds - laps * lap(rules))

  (size, counted) = (lap(rules), seeds + Int(not rules.skips_origin))
  scaled_quotient(counted, size, reciprocal, laps)
}

proof fn scaled_quotient(count: Int, size: Int, reciprocal: Int, laps: Int) {
  require 0 <= count <= 256, 1 <= size <= 254
  require reciprocal * size <= 0xffff < reciprocal * size + size
  require laps * 0x1_0000 <= count * reciprocal < laps * 0x1_0000 + 0x1_0000
  claim if count == 0 {
    laps == 0
  } else {
    0 <= laps < count and laps * size < count <= laps * size + size
  }
}
