// Positions as a few bytes each, and quick moves between them, for the search tree. game.stet and
// move.stet have the plain version.
import masks

import ./board { Player }
import ./capturer { Capturer }
import ./game { Game }
import ./ring { Ring }
import ./rules { Rules }

// South's pits and then North's, each in the order that South sows them. Then South's store,
// North's store, the quiet moves, and 255 if North is to move or 0 if South is. The rest is unused.
pub type Snapshot = [u8; 256]

// A snapshot is worked on this many bytes at a time, so one vector holds a board of up to 28 pits.
pub const chunk = 32

// Applies one set of rules to snapshots. It knows a pit or a store by its index there, its `hole`.
pub type Referee {
  pub readonly pits: u8,
  // The bytes of a snapshot that are used.
  pub readonly size: Int where 6 <= it <= 256,
  // One for each player.
  sides: [Side; 2],
  ring: Ring,
  capturer: Capturer,
  rules: Rules,
}

// The place of a byte that never gets a seed.
const unsown: u8 = 255

type Side {
  first_pit: u8,
  store: u8,
  // Whether this player sows toward the lower holes.
  goes_backward: Bool,
  // The holes that this player sows, twice over, and where each first comes in that order.
  route: [u8; 512],
  place: [u8; 256],
  // A bit for each of this player's pits, chunk by chunk.
  row_bits: [u32; 256 / chunk],
}

pub fn Referee.new(rules: Rules) -> Referee {
  pits = u8(rules.pits_per_side)
  Referee {
    pits,
    size: 2 * Int(pits) + 4,
    sides: [Side(rules, :south), Side(rules, :north)],
    ring: Ring(rules),
    capturer: Capturer(rules.capture),
    rules,
  }
}

fn Side.new(rules: Rules, player: Player) -> Side {
  pits = rules.pits_per_side
  var side = Side {
    first_pit: u8(Int(player) * pits),
    store: u8(2 * pits + Int(player)),
    goes_backward: player == :north and rules.direction == :opposed,
    route: [0; 512],
    place: [unsown; 256],
    row_bits: [0; 256 / chunk],
  }

  var size = 0
  for passed, owner in [player, player.other] {
    for pit in 0..pits {
      side.route[size + pit] =
        u8(Int(owner) * pits + if side.goes_backward { pits - 1 - pit } else { pit })
    }

    side.route[size + pits] = u8(2 * pits + Int(owner))
    size += pits + Int(passed < rules.sown_stores.count())
  }

  for place in 0..size {
    hole = side.route[place]
    (side.route[size + place], side.place[hole]) = (hole, u8(place))
  }

  for hole in side.first_pit..side.first_pit + pits {
    side.row_bits[hole / chunk] |= u32(1) << (hole % chunk)
  }

  side
}

// A finished game is shown with South to move.
pub fn Referee.snapshot(self, game: Game) -> Snapshot {
  var position = [u8(0); 256]
  for owner in Player.all {
    for pit, count in game.row(owner) { position[@hole_of(owner, pit)] = count }
    position[@sides[Int(owner)].store] = game.store(owner)
  }

  position[@size - 2] = game.quiet_moves
  position[@size - 1] = if game.turn() == :north { 255 } else { 0 }
  position
}

pub inline fn Referee.hole_of(self, owner: Player, pit: Int) -> u8 {
  along = if @rules.direction == :clockwise { @pits - 1 - pit } else { pit }
  u8(@sides[Int(owner)].first_pit + along)
}

pub inline fn Referee.turn(self, position: Snapshot) -> Player {
  if position[@size - 1] == 0 { :south } else { :north }
}

// Calls `visit` with each of the mover's holes, from their left, and whether it may be played.
pub inline fn Referee.each_pit(self, position: Snapshot, visit: fn(u8, Bool)) {
  mover = @turn(position)
  must_feed = @rules.must_feed and not @has_seeds(position, mover.other)
  for pit in 0..Int(@pits) {
    hole = @hole_of(mover, pit)
    visit(hole, position[hole] > if must_feed { @too_few_to_feed(mover, hole) } else { 0 })
  }
}

inline fn Referee.too_few_to_feed(self, mover: Player, hole: u8) -> u8 {
  @pits - 1 - @sides[Int(mover)].place[hole] + u8(@rules.sown_stores != :neither)
}

inline fn Referee.has_seeds(self, position: Snapshot, owner: Player) -> Bool {
  var found: u32 = 0
  for at in 0..@size by chunk {
    found |= masks.bitmask_x32(k => position[at + k] != 0) & @sides[Int(owner)].row_bits[at / chunk]
  }

  found != 0
}

fn Referee.row_total(self, position: Snapshot, owner: Player) -> Int {
  first = Int(@sides[Int(owner)].first_pit)
  position[first..first + @pits].sum(count => Int(count))
}

// The seeds that each player ends a game with.
pub data Score { south: Int, north: Int }

// Plays a legal move, and returns the score if that ends the game. The position is then of no use.
pub inline fn Referee.play(self, edit position: Snapshot, hole: u8) -> Score? {
  mover = @turn(position)
  stored = @stores(position)
  again = @make(edit position, mover, hole)
  stores = @stores(position)
  if @rules.target is some(target) and max(stores.south, stores.north) >= target { return stores }

  quiet_moves =
    (position[@size - 2] + 1) * u8((stores.south == stored.south) & (stores.north == stored.north))
  all_have_seeds = @has_seeds(position, :south) & @has_seeds(position, :north)
  position[@size - 2] = quiet_moves
  position[@size - 1] ^= if again { 0 } else { 255 }
  if quiet_moves < @rules.max_quiet_moves and (all_have_seeds or @goes_on(edit position)) {
    return none
  }

  @share_leftovers(position, mover)
}

// Whether a game with an empty row goes on, after a pass if one is due.
fn Referee.goes_on(self, edit position: Snapshot) -> Bool {
  if @rules.ending == :either_row_empty { return false }
  if @rules.ending == :both_stuck and not @has_seeds(position, @turn(position)) {
    position[@size - 1] ^= 255
  }

  var choices = 0
  @each_pit(position, (_, is_playable) => { choices += Int(is_playable) })
  choices > 0
}

fn Referee.share_leftovers(self, position: Snapshot, last_mover: Player) -> Score {
  (south, north) = (@row_total(position, :south), @row_total(position, :north))
  (to_south, to_north) = match @rules.leftovers {
    :to_owner => (south, north)
    :to_other => (north, south)
    :to_last_mover => if last_mover == :south { (south + north, 0) } else { (0, south + north) }
    :uncounted => (0, 0)
  }

  stores = @stores(position)
  Score { south: stores.south + to_south, north: stores.north + to_north }
}

inline fn Referee.stores(self, position: Snapshot) -> Score {
  Score { south: position[@sides[0].store], north: position[@sides[1].store] }
}

// Sows a pit, with any relays and captures, and returns whether that earns another turn.
inline fn Referee.make(self, edit position: Snapshot, mover: Player, first: u8) -> Bool {
  side = @sides[Int(mover)]
  var hole = first
  for _ in 0..=@rules.max_relays {
    hole = @sow(edit position, side, hole)
    if hole >= 2 * @pits { return @rules.extra_turn_in_store & (hole == side.store) }
    is_own_row = hole -% side.first_pit < @pits
    may_capture = if is_own_row { @capturer.in_own_row } else { @capturer.in_other_row }
    if may_capture & @capturer.qualifies(position[hole])
        and @capture(edit position, mover, hole, is_own_row) {
      return @rules.extra_turn_on_capture
    }

    if position[hole] == 1 { break }
  }

  false
}

// Sows a pit as a lane does, and returns the hole where the last seed fell.
inline fn Referee.sow(self, edit position: Snapshot, side: Side, origin: u8) -> u8 {
  laps = @ring.laps_in(position[origin])
  start = side.place[origin]
  last = side.route[Int(start) + position[origin] - Int(laps) * @ring.lap]
  span = side.place[last] -% start
  refill = if @rules.skips_origin { 0 } else { laps }
  for at in 0..@size by chunk {
    var places = [u8(0); chunk], seeds = [u8(0); chunk]
    for k in 0..chunk {
      (places[k], seeds[k]) = (side.place[at + k], position[at + k])
    }

    for k in 0..chunk {
      gain = if places[k] == unsown { 0 } else { laps +% u8(places[k] -% start -% 1 < span) }
      seeds[k] = if places[k] == start { refill } else { seeds[k] +% gain }
    }

    for k in 0..chunk { position[at + k] = seeds[k] }
  }

  last
}

// Captures whatever a last seed in this pit wins, and returns whether it won any seeds.
inline fn Referee.capture(
  self,
  edit position: Snapshot,
  mover: Player,
  last: u8,
  is_own_row: Bool,
) -> Bool {
  (side, rule) = (@sides[Int(mover)], @capturer)
  back = if side.goes_backward { 1 } else { -1 }
  along = Int(if last < @pits { last } else { last - @pits })
  longest = if not rule.chains { 1 } else if side.goes_backward { @pits - along } else { along + 1 }
  var length = 0, taken_here = 0, taken_across = 0
  while length < longest {
    hole = last + back * length
    (seeds, facing) = (position[hole], position[@facing(hole)])
    if not rule.qualifies(seeds) or (rule.needs_facing_seeds and facing == 0) { break }
    if rule.takes_landing { taken_here += seeds }
    if rule.takes_facing { taken_across += facing }
    length += 1
  }

  if taken_here + taken_across == 0 { return false }
  theirs = if is_own_row { taken_across } else { taken_here }
  if rule.spares_last_seeds and theirs == @row_total(position, mover.other) { return false }
  for link in 0..length {
    hole = last + back * link
    if rule.takes_landing { position[hole] = 0 }
    if rule.takes_facing { position[@facing(hole)] = 0 }
  }

  position[side.store] += u8(taken_here + taken_across)
  true
}

inline fn Referee.facing(self, hole: Int) -> Int { 2 * Int(@pits) - 1 - hole }
