// What a snapshot's bytes mean, in the model's terms. None of this is compiled.
import ./board { Player }
import ./game_model { Standing, turned }
import ./model { View, in_other_row, in_own_row, is_own_store, other_row, ring_size }
import ./rules { Rules }

// The bytes of a snapshot that are used.
pub spec fn used(rules: Rules) -> Int { 2 * rules.pits_per_side + 4 }

pub spec fn hole_count(rules: Rules) -> Int { used(rules) - 2 }

pub spec fn quiet_byte(rules: Rules) -> Int { used(rules) - 2 }

pub spec fn turn_byte(rules: Rules) -> Int { used(rules) - 1 }

pub spec fn has_room(rules: Rules, bytes: [u8]) -> Bool {
  1 <= rules.pits_per_side <= 126 and bytes.size >= used(rules)
}

pub spec fn goes_backward(rules: Rules, mover: Player) -> Bool {
  mover == :north and rules.direction == :opposed
}

pub spec fn first_pit(rules: Rules, owner: Player) -> Int {
  if owner == :south { 0 } else { rules.pits_per_side }
}

pub spec fn store_of(rules: Rules, owner: Player) -> Int {
  2 * rules.pits_per_side + if owner == :south { 0 } else { 1 }
}

pub spec fn is_in_row(rules: Rules, owner: Player, hole: Int) -> Bool {
  0 <= hole - first_pit(rules, owner) < rules.pits_per_side
}

// The hole of a pit that's numbered in the order that the mover sows.
pub spec fn pit_hole(rules: Rules, mover: Player, owner: Player, pit: Int) -> Int {
  first_pit(rules, owner)
    + if goes_backward(rules, mover) { rules.pits_per_side - 1 - pit } else { pit }
}

// The hole at a place in the mover's ring.
pub spec fn hole_at(rules: Rules, mover: Player, place: Int) -> Int {
  if in_own_row(rules, place) { return pit_hole(rules, mover, mover, place) }
  if in_other_row(rules, place) {
    return pit_hole(rules, mover, mover.other, place - other_row(rules))
  }

  store_of(rules, if is_own_store(rules, place) { mover } else { mover.other })
}

// A hole's place in the mover's ring, or 255 if it's never sown.
pub spec fn place_at(rules: Rules, mover: Player, hole: Int) -> Int {
  pits = rules.pits_per_side
  along = if hole < pits { hole } else { hole - pits }
  pit = if goes_backward(rules, mover) { pits - 1 - along } else { along }
  if is_in_row(rules, mover, hole) { return pit }
  if is_in_row(rules, mover.other, hole) { return other_row(rules) + pit }
  if hole == store_of(rules, mover) and rules.sown_stores != :neither { return pits }
  if hole == store_of(rules, mover.other) and rules.sown_stores == :both {
    2 * pits + 1
  } else {
    255
  }
}

pub spec fn row_in(rules: Rules, bytes: [u8], mover: Player, owner: Player) -> List<Int> {
  opaque

  require has_room(rules, bytes)
  claim result.size == rules.pits_per_side
  claim result.sum()
    == bytes[first_pit(rules, owner)..first_pit(rules, owner) + rules.pits_per_side].sum()
  claim every pit in 0..result.size { result[pit] == bytes[pit_hole(rules, mover, owner, pit)] }

  first = first_pit(rules, owner)
  row = bytes[first..first + rules.pits_per_side].map(count => Int(count))
  if goes_backward(rules, mover) { row.reversed() } else { row }
}

pub spec fn view_in(rules: Rules, bytes: [u8], mover: Player) -> View {
  require has_room(rules, bytes)

  View {
    own: row_in(rules, bytes, mover, mover),
    other: row_in(rules, bytes, mover, mover.other),
    own_store: bytes[store_of(rules, mover)],
    other_store: bytes[store_of(rules, mover.other)],
  }
}

pub spec fn mover_in(rules: Rules, bytes: [u8]) -> Player {
  require has_room(rules, bytes)

  if bytes[turn_byte(rules)] == 0 { :south } else { :north }
}

pub spec fn standing_in(rules: Rules, bytes: [u8]) -> Standing {
  require has_room(rules, bytes)

  mover = mover_in(rules, bytes)
  Standing { view: view_in(rules, bytes, mover), mover, quiet_moves: bytes[quiet_byte(rules)] }
}

// Whether these bytes are a game that isn't over, with just the seeds that its rules start with.
pub spec fn is_open(rules: Rules, bytes: [u8]) -> Bool {
  has_room(rules, bytes)
    and (bytes[turn_byte(rules)] == 0 or bytes[turn_byte(rules)] == 255)
    and standing_in(rules, bytes).goes_on(rules)
    and standing_in(rules, bytes).view.total() == rules.seed_count()
}

// Whether the player to move may play this hole.
pub spec fn is_move(rules: Rules, bytes: [u8], hole: Int) -> Bool {
  require has_room(rules, bytes)

  standing = standing_in(rules, bytes)
  standing.view.is_playable(rules, place_at(rules, standing.mover, hole))
}

pub proof fn places_have_holes(rules: Rules, mover: Player, hole: Int) {
  require 1 <= rules.pits_per_side <= 126, place_at(rules, mover, hole) != 255
  claim 0 <= place_at(rules, mover, hole) < ring_size(rules)
  claim hole_at(rules, mover, place_at(rules, mover, hole)) == hole
}

pub proof fn view_shows(rules: Rules, bytes: [u8], mover: Player, place: Int) {
  require has_room(rules, bytes), 0 <= place < ring_size(rules)
  claim 0 <= hole_at(rules, mover, place) < hole_count(rules)
  claim view_in(rules, bytes, mover).at(rules, place) == bytes[hole_at(rules, mover, place)]
}

pub proof fn views_turn(rules: Rules, bytes: [u8], mover: Player) {
  require has_room(rules, bytes)
  claim turned(rules, view_in(rules, bytes, mover)) == view_in(rules, bytes, mover.other)
}

pub proof fn holes_decide_the_view(rules: Rules, a: [u8], b: [u8], mover: Player) {
  require has_room(rules, a),
    has_room(rules, b),
    every hole in 0..hole_count(rules) { a[hole] == b[hole] }
  claim view_in(rules, a, mover) == view_in(rules, b, mover)
}

pub proof fn used_bytes_decide(rules: Rules, a: [u8], b: [u8]) {
  require has_room(rules, a),
    has_room(rules, b),
    every byte in 0..used(rules) { a[byte] == b[byte] }
  claim standing_in(rules, a) == standing_in(rules, b) and is_open(rules, a) == is_open(rules, b)

  holes_decide_the_view(rules, a, b, mover_in(rules, a))
}
