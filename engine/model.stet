// The rules of a move, written out for the claims. None of this is compiled, and it shares no code
// with the versions that are proved against it.
import ./board { Player }
import ./rules { Capture, Rules }

// A board as the player to move sees it. Each row is in the order that this player sows it, so pit
// `i` of one row faces pit `size - 1 - i` of the other.
pub spec data View { own: List<Int>, other: List<Int>, own_store: Int, other_store: Int }

pub spec fn View.stored(self) -> Int { @own_store + @other_store }

pub spec fn View.total(self) -> Int { @own.sum() + @other.sum() + @stored() }

pub spec fn View.has_shape(self, rules: Rules) -> Bool {
  1 <= rules.pits_per_side <= 126
    and @own.size == rules.pits_per_side
    and @other.size == rules.pits_per_side
}

pub spec fn View.is_valid(self, rules: Rules) -> Bool {
  @has_shape(rules)
    and (every seeds in @own { seeds >= 0 })
    and (every seeds in @other { seeds >= 0 })
    and @own_store >= 0
    and @other_store >= 0
    and @total() <= 255
}

// No seed has been created or lost since then, and none has left a store.
pub spec fn View.follows(self, rules: Rules, earlier: View) -> Bool {
  @is_valid(rules)
    and @total() == earlier.total()
    and @own_store >= earlier.own_store
    and @other_store >= earlier.other_store
}

pub spec fn is_empty(row: [Int]) -> Bool {
  every seeds in row { seeds == 0 }
}

pub spec fn sows_leftward(rules: Rules, player: Player) -> Bool {
  rules.direction == :clockwise or (rules.direction == :opposed and player == :north)
}

pub proof fn holes_fit_a_byte(rules: Rules, view: View) {
  require view.is_valid(rules)
  claim view.own.sum() >= 0 and view.other.sum() >= 0 and view.stored() <= 255
  claim every seeds in view.own { seeds <= view.own.sum() }
  claim every seeds in view.other { seeds <= view.other.sum() }
}

// Sowing. The holes that get seeds form a ring, whose places are numbered from the mover's first
// pit: their row, their store if it's sown, the other row, and the other store if it's sown.

pub spec fn other_row(rules: Rules) -> Int {
  rules.pits_per_side + if rules.sown_stores == :neither { 0 } else { 1 }
}

pub spec fn ring_size(rules: Rules) -> Int {
  other_row(rules) + rules.pits_per_side + if rules.sown_stores == :both { 1 } else { 0 }
}

pub spec fn in_own_row(rules: Rules, place: Int) -> Bool { 0 <= place < rules.pits_per_side }

pub spec fn in_other_row(rules: Rules, place: Int) -> Bool {
  0 <= place - other_row(rules) < rules.pits_per_side
}

pub spec fn is_pit(rules: Rules, place: Int) -> Bool {
  in_own_row(rules, place) or in_other_row(rules, place)
}

pub spec fn is_own_store(rules: Rules, place: Int) -> Bool {
  place == rules.pits_per_side and rules.sown_stores != :neither
}

pub spec fn View.at(self, rules: Rules, place: Int) -> Int {
  require @has_shape(rules)

  if in_own_row(rules, place) { return @own[place] }
  if in_other_row(rules, place) { return @other[place - other_row(rules)] }
  if place == rules.pits_per_side { @own_store } else { @other_store }
}

pub spec fn View.plus(self, rules: Rules, place: Int, seeds: Int) -> View {
  opaque

  require @has_shape(rules), 0 <= place < ring_size(rules)
  claim result.has_shape(rules) and result.total() == @total() + seeds
  claim every pit in 0..@own.size {
    result.own[pit] == @own[pit] + if place == pit { seeds } else { 0 }
  }

  claim every pit in 0..@other.size {
    result.other[pit] == @other[pit] + if place == other_row(rules) + pit { seeds } else { 0 }
  }

  claim result.own_store == @own_store + if is_own_store(rules, place) { seeds } else { 0 }
  claim result.other_store
    == @other_store
      + if place == 2 * other_row(rules) - 1 and rules.sown_stores == :both { seeds } else { 0 }

  now = @at(rules, place) + seeds
  if in_own_row(rules, place) { return View { ..self, own: @own.with_item_at(place, now) } }
  if in_other_row(rules, place) {
    return View { ..self, other: @other.with_item_at(place - other_row(rules), now) }
  }

  if place == rules.pits_per_side {
    View { ..self, own_store: now }
  } else {
    View { ..self, other_store: now }
  }
}

pub spec fn next_place(rules: Rules, place: Int) -> Int {
  if place + 1 < ring_size(rules) { place + 1 } else { 0 }
}

// Where the last of this many seeds from a pit falls.
pub spec fn landing(rules: Rules, origin: Int, seeds: Int) -> Int {
  require is_pit(rules, origin)
  decreases seeds
  claim 0 <= result < ring_size(rules)

  if seeds <= 0 { return origin }
  next = next_place(rules, landing(rules, origin, seeds - 1))
  if rules.skips_origin and next == origin { next_place(rules, next) } else { next }
}

// The board once this many of a pit's seeds have been dropped.
pub spec fn View.sown(self, rules: Rules, origin: Int, seeds: Int) -> View {
  require @is_valid(rules), is_pit(rules, origin), 0 <= seeds <= @at(rules, origin)
  decreases seeds
  claim result.follows(rules, self)
  claim result.at(rules, origin) >= @at(rules, origin) - seeds

  if seeds == 0 { return self }
  before = @sown(rules, origin, seeds - 1)
  before.plus(rules, origin, -1).plus(rules, landing(rules, origin, seeds), 1)
}

// Capturing. `here` is the row in which the last seed fell, and `across` is the other one.

pub spec fn qualifies(capture: Capture, seeds: Int, facing_seeds: Int) -> Bool {
  seeds > 0 and (facing_seeds > 0 or not capture.needs_facing_seeds) and match capture.counts {
    :between(low, high) => low <= seeds <= high
    :even => seeds % 2 == 0
    :odd => seeds % 2 == 1
  }
}

// The first of the pits that qualify, going back from the one before `end`, or `end` if none does.
pub spec fn chain_start(capture: Capture, here: [Int], across: [Int], end: Int) -> Int {
  require 0 <= end <= here.size, across.size == here.size
  decreases end
  claim 0 <= result <= end

  if end == 0 or not qualifies(capture, here[end - 1], across[here.size - end]) { return end }
  if capture.chains { chain_start(capture, here, across, end - 1) } else { end - 1 }
}

pub spec fn emptied(row: [Int], from: Int, to: Int) -> List<Int> {
  opaque

  require 0 <= from <= to <= row.size
  claim result.size == row.size
  claim every pit in 0..row.size {
    result[pit] == if from <= pit < to { 0 } else { row[pit] }
  }

  claim result.sum() == row.sum() - row[from..to].sum()

  row[..from] + range_list(from, to).map(_ => 0) + row[to..]
}

pub proof fn emptying_leaves(row: [Int], from: Int, to: Int) {
  require 0 <= from <= to <= row.size, every seeds in row { seeds >= 0 }
  claim 0 <= emptied(row, from, to).sum() <= row.sum()
  claim is_empty(emptied(row, from, to)) == (emptied(row, from, to).sum() == 0)
  claim is_empty(row) == (row.sum() == 0)
}

// What a capture leaves of the two rows.
pub spec data Rows { here: List<Int>, across: List<Int> }

pub spec fn Rows.captured(self, capture: Capture, last: Int, is_own_row: Bool) -> Rows {
  require 0 <= last < @here.size, @across.size == @here.size

  (size, end) = (@here.size, last + 1)
  start = chain_start(capture, @here, @across, end)
  here = if capture.takes == :facing { @here } else { emptied(@here, start, end) }
  across = if capture.takes == :landing {
    @across
  } else {
    emptied(@across, size - end, size - start)
  }

  is_forfeited = capture.spares_last_seeds and is_empty(if is_own_row { across } else { here })
  if is_forfeited { self } else { Rows { here, across } }
}

// The board with these rows, and with the seeds that they lack in the mover's store.
pub spec fn View.left_with(self, own: [Int], other: [Int]) -> View {
  won = @own.sum() + @other.sum() - own.sum() - other.sum()
  View { own, other, own_store: @own_store + won, other_store: @other_store }
}

// The board once the mover has stored whatever a last seed at this place wins.
pub spec fn View.captured(self, rules: Rules, last: Int) -> View {
  opaque

  require @is_valid(rules)
  claim result.follows(rules, self)
  claim if result.own_store == @own_store { result == self }

  capture = rules.capture else return self
  if in_own_row(rules, last) and capture.row != :other {
    rows = Rows { here: @own, across: @other }.captured(capture, last, true)
    return @left_with(rows.here, rows.across)
  }

  if in_other_row(rules, last) and capture.row != :own {
    rows = Rows { here: @other, across: @own }.captured(capture, last - other_row(rules), false)
    return @left_with(rows.across, rows.here)
  }

  self
}

// A whole move, and whether it earns another turn.
pub spec data Move { view: View, again: Bool }

pub spec fn View.moved(self, rules: Rules, origin: Int, relays: Int) -> Move {
  opaque

  require @is_valid(rules), is_pit(rules, origin)
  decreases relays
  claim result.view.follows(rules, self)

  seeds = @at(rules, origin)
  (sown, last) = (@sown(rules, origin, seeds), landing(rules, origin, seeds))
  if not is_pit(rules, last) {
    return Move { view: sown, again: rules.extra_turn_in_store and last == rules.pits_per_side }
  }

  captured = sown.captured(rules, last)
  if captured.own_store > sown.own_store {
    return Move { view: captured, again: rules.extra_turn_on_capture }
  }

  if relays <= 0 or sown.at(rules, last) == 1 { return Move { view: sown, again: false } }
  sown.moved(rules, last, relays - 1)
}

// One sowing of a move, for proofs that go a sowing at a time.
pub proof fn move_goes(rules: Rules, view: View, origin: Int, relays: Int) {
  require view.is_valid(rules), is_pit(rules, origin)

  spec move = view.moved(rules, origin, relays)
  spec sown = view.sown(rules, origin, view.at(rules, origin))
  spec last = landing(rules, origin, view.at(rules, origin))
  spec captured = sown.captured(rules, last)

  claim if not is_pit(rules, last) {
    captured == sown
      and move.view == sown
      and move.again == (rules.extra_turn_in_store and last == rules.pits_per_side)
  } else if captured.own_store > sown.own_store {
    move.view == captured and move.again == rules.extra_turn_on_capture
  } else if relays <= 0 or sown.at(rules, last) == 1 {
    move.view == sown and not move.again
  } else {
    move == sown.moved(rules, last, relays - 1)
  }
}

// A player who has to feed the other needs enough seeds to reach the other row.
pub spec fn View.is_playable(self, rules: Rules, place: Int) -> Bool {
  0 <= place < @own.size
    and @own[place] > 0
    and if rules.must_feed and is_empty(@other) { place + @own[place] >= other_row(rules) }
}

// What the rules for feeding and sparing are meant to ensure, whatever their arithmetic.

// A player who has to feed may play just the pits whose seeds do reach the empty row.
pub proof fn feeding_feeds(rules: Rules, view: View, place: Int) {
  require view.is_valid(rules), in_own_row(rules, place), rules.must_feed, is_empty(view.other)
  claim view.is_playable(rules, place)
    == not is_empty(view.sown(rules, place, view.own[place]).other)

  seeds_reach(rules, view, place, view.own[place])
}

proof fn seeds_reach(rules: Rules, view: View, place: Int, seeds: Int) {
  require view.is_valid(rules),
    in_own_row(rules, place),
    is_empty(view.other),
    0 <= seeds <= view.own[place]
  decreases seeds

  spec other = view.sown(rules, place, seeds).other

  claim if place + seeds < other_row(rules) {
    is_empty(other) and landing(rules, place, seeds) == place + seeds
  } else {
    other[0] > 0
  }

  if seeds > 0 { seeds_reach(rules, view, place, seeds - 1) }
}

// With `spares_last_seeds`, no capture leaves the other player with nothing to play.
pub proof fn sparing_spares(rules: Rules, view: View, last: Int) {
  require view.is_valid(rules), rules.capture is some(capture) and capture.spares_last_seeds
  claim is_empty(view.captured(rules, last).other) == is_empty(view.other)
}
