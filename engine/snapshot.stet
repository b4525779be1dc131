// Positions as a few bytes each, and quick moves between them, for the search tree. game.stet and
// move.stet have the plain version.

part proofs/snapshot

import masks

import ./bits { has_bit }
import ./board { Player, max_pits_per_side }
import ./capturer { Capturer }
import ./game { Game }
import ./game_model { Standing, choices }
import ./laps as by_laps
import ./layout { Layout }
import ./model { Rows, View, chain_start, emptied, is_empty, is_pit, ring_size }
import ./move { place_of }
import ./ring { Ring }
import ./rules { Capture, Rules }
import ./snapshot_model {
  first_pit, goes_backward, hole_at, hole_count, is_in_row, is_move, is_open, mover_in, pit_hole,
  place_at, quiet_byte, row_in, standing_in, store_of, turn_byte, view_in,
}

// A position's bytes, where its `Layout` puts them. The rest are unused.
pub type Snapshot = [u8; 256]

// A snapshot is worked on this many bytes at a time, so one vector holds a board of up to 28 pits.
pub const chunk = 32

// Applies one set of rules to snapshots. It knows a pit or a store by its index there, its `hole`.
pub type Referee {
  pub readonly pits: u8,
  pub readonly layout: Layout,
  // One for each player.
  sides: [Side; 2],
  ring: Ring,
  capturer: Capturer,
  pub readonly rules: Rules,
}
  claim 1 <= @pits <= max_pits_per_side and @pits == @rules.pits_per_side and @layout.pits == @pits
  claim identical(@ring.rules, @rules) and @capturer.rule == @rules.capture
  claim @sides[0].is_for(@rules, :south) and @sides[1].is_for(@rules, :north)

// The place of a byte that never gets a seed.
const unsown: u8 = 255

type Side {
  first_pit: u8,
  store: u8,
  // Whether this player sows toward the lower holes.
  goes_backward: Bool,
  // The holes that this player sows, twice over, and where each first comes in that order.
  route: [u8; 512],
  place: [u8; 256],
  // A bit for each of this player's pits, chunk by chunk.
  row_bits: [u32; 256 / chunk],
}

pub fn Referee.new(rules: Rules) -> Referee {
  require 1 <= rules.pits_per_side <= max_pits_per_side

  claim identical(result.rules, rules)

  pits = u8(rules.pits_per_side)
  Referee {
    pits,
    layout: Layout(pits),
    sides: [Side(rules, :south), Side(rules, :north)],
    ring: Ring(rules),
    capturer: Capturer(rules.capture),
    rules,
  }
}

fn Side.new(rules: Rules, player: Player) -> Side {
  require 1 <= rules.pits_per_side <= max_pits_per_side

  claim result.is_for(rules, player)

  pits = rules.pits_per_side
  layout = Layout(pits)
  var side = Side {
    first_pit: u8(layout.first_pit(player)),
    store: u8(layout.store(player)),
    goes_backward: player == :north and rules.direction == :opposed,
    route: [0; 512],
    place: [unsown; 256],
    row_bits: [0; 256 / chunk],
  }

  var size = 0
  for passed, owner in [player, player.other] {
    invariant size == [0, model.other_row(rules), ring_size(rules)][passed]
    invariant every place in 0..size { side.route[place] == hole_at(rules, player, place) }

    for pit in 0..pits {
      side.route[size + pit] =
        u8(layout.first_pit(owner) + if side.goes_backward { pits - 1 - pit } else { pit })
    }

    side.route[size + pits] = u8(layout.store(owner))
    size += pits + Int(passed < rules.sown_stores.count())
  }

  for place in 0..size {
    invariant every hole in 0..256 {
      side.place[hole]
        == if place_at(rules, player, hole) < place { place_at(rules, player, hole) } else { 255 }
    }

    hole = side.route[place]
    (side.route[size + place], side.place[hole]) = (hole, u8(place))
  }

  for hole in side.first_pit..side.first_pit + pits {
    invariant every other in 0..256 {
      has_bit(side.row_bits[other / chunk], other % chunk) == (side.first_pit <= other < hole)
    }

    side.row_bits[hole / chunk] |= u32(1) << (hole % chunk)
  }

  side
}

// A snapshot has the same legal moves as its game.
pub proof fn moves_match(referee: Referee, game: Game, position: Snapshot, pit: Int) {
  require identical(game.rules.value, referee.rules), 0 <= pit < referee.pits
  require game.turn() is not none, standing_in(referee.rules, position) == game.standing()
  claim game.is_legal(pit)
    == is_move(referee.rules, position, referee.hole_of(game.standing().mover, pit))
}

// A finished game is shown with South to move.
pub fn Referee.snapshot(self, game: Game) -> Snapshot {
  require game.rules.pits_per_side == @pits

  claim never panics
  claim if identical(game.rules.value, @rules) and game.turn() is not none {
    is_open(@rules, result) and standing_in(@rules, result) == game.standing()
  }

  var position = [u8(0); 256]
  for done, owner in Player.all {
    invariant if identical(game.rules.value, @rules) {
      every player: Player {
        if Int(player) < done { @has_side(position, game, player) }
      }
    }

    for pit, count in game.row(owner) {
      invariant if identical(game.rules.value, @rules) {
        (owner == :south or @has_side(position, game, :south)) and every earlier in 0..pit {
          position[@hole_of(owner, earlier)] == game.row(owner)[earlier]
        }
      }

      position[@hole_of(owner, pit)] = count
    }

    position[@sides[Int(owner)].store] = game.store(owner)
  }

  position[@layout.quiet_moves()] = game.quiet_moves
  position[@layout.turn()] = if game.turn() == :north { 255 } else { 0 }
  proof if identical(game.rules.value, @rules) and game.turn() is not none {
    snapshot_shows(self, game, position)
  }

  position
}

pub inline fn Referee.hole_of(self, owner: Player, pit: Int) -> u8 {
  require 0 <= pit < @pits

  claim never panics
  claim result
    == first_pit(@rules, owner) + if @rules.direction == :clockwise { @pits - 1 - pit } else { pit }

  prove @sides[Int(owner)].first_pit == first_pit(@rules, owner)
  along = if @rules.direction == :clockwise { @pits - 1 - pit } else { pit }
  u8(@sides[Int(owner)].first_pit + along)
}

pub inline fn Referee.turn(self, position: Snapshot) -> Player {
  claim result == mover_in(@rules, position)

  if position[@layout.turn()] == 0 { :south } else { :north }
}

// Calls `visit` with each of the mover's pits, its hole, and whether it may be played.
pub inline fn Referee.each_pit(self, position: Snapshot, visit: fn(Int, u8, Bool)) {
  mover = @turn(position)
  must_feed = @rules.must_feed and not @has_seeds(position, mover.other)
  for pit in 0..Int(@pits) {
    hole = @hole_of(mover, pit)
    visit(pit, hole, @is_playable(position, mover, hole, must_feed))
  }
}

inline fn Referee.is_playable(
  self,
  position: Snapshot,
  mover: Player,
  hole: u8,
  must_feed: Bool,
) -> Bool {
  proved require is_in_row(@rules, mover, hole)

  spec view = view_in(@rules, position, mover)

  claim never panics
  claim if must_feed == (@rules.must_feed and is_empty(view.other)) {
    result == view.is_playable(@rules, place_at(@rules, mover, hole))
  }

  position[hole] > if must_feed { @too_few_to_feed(mover, hole) } else { 0 }
}

inline fn Referee.too_few_to_feed(self, mover: Player, hole: u8) -> u8 {
  proved require is_in_row(@rules, mover, hole)

  claim never panics
  claim result == model.other_row(@rules) - 1 - place_at(@rules, mover, hole)

  @pits - 1 - @sides[Int(mover)].place[hole] + u8(@rules.sown_stores != :neither)
}

inline fn Referee.has_seeds(self, position: Snapshot, owner: Player) -> Bool {
  claim every mover: Player {
    result == not is_empty(row_in(@rules, position, mover, owner))
  }

  var found: u32 = 0
  for at in 0..@layout.size by chunk {
    // No bit is set until a chunk has seeds in the owner's row.
    invariant (found == 0)
      == every hole in 0..min(at, 256) { position[hole] == 0 or not is_in_row(@rules, owner, hole) }

    filled = masks.bitmask_x32(k => position[at + k] != 0)
    proof chunk_is_scanned(self, position, owner, at, filled)
    found |= filled & @sides[Int(owner)].row_bits[at / chunk]
  }

  prove (found == 0)
    == every hole in 0..256 { position[hole] == 0 or not is_in_row(@rules, owner, hole) }
  found != 0
}

fn Referee.row_total(self, position: Snapshot, owner: Player) -> Int {
  claim every mover: Player { result == row_in(@rules, position, mover, owner).sum() }

  first = Int(@sides[Int(owner)].first_pit)
  position[first..first + @pits].sum(count => Int(count))
}

// The seeds in each store. A score would also have any bonus.
pub data Stores { south: Int, north: Int }

pub spec fn Stores.are_of(self, as_south_sees_it: View) -> Bool {
  @south == as_south_sees_it.own_store
    and @north == as_south_sees_it.other_store
    and 0 <= @south <= 255
    and 0 <= @north <= 255
}

// Plays a legal move, and returns the final stores if that ends the game. The position is then of
// no use.
internal inline fn Referee.play(self, edit position: Snapshot, hole: u8) -> Stores? {
  proved require is_open(@rules, position), is_move(@rules, position, hole)

  spec before = standing_in(@rules, old position)
  spec next = before.after(@rules, place_at(@rules, before.mover, hole), @rules.max_relays)

  claim terminates
  claim never panics

  // It does just what the model says, so no seed is created or lost.
  claim match next.end_reason(@rules) {
    none => result is none and is_open(@rules, position) and standing_in(@rules, position) == next
    some(reason) =>
      result is some(stores) and stores.are_of(next.finish(@rules, before.mover, reason).view)
  }

  spec start = position
  mover = @turn(position)
  stored = @stores(position)
  again = @make(edit position, mover, hole)
  spec made = position
  stores = @stores(position)
  if @rules.target is some(target) and max(stores.south, stores.north) >= target {
    proof target_is_reached(@rules, start, made, hole, again)
    return stores
  }

  quiet_moves = (position[@layout.quiet_moves()] + 1)
    * u8((stores.south == stored.south) & (stores.north == stored.north))
  all_have_seeds = @has_seeds(position, :south) & @has_seeds(position, :north)
  position[@layout.quiet_moves()] = quiet_moves
  position[@layout.turn()] ^= if again { 0 } else { 255 }
  spec handed = position
  if quiet_moves < @rules.max_quiet_moves and (all_have_seeds or @goes_on(edit position)) {
    proof game_goes_on(@rules, start, made, handed, position, hole, again)
    return none
  }

  proof game_ends(@rules, start, made, handed, position, hole, again)
  @share_leftovers(position, mover)
}

// Whether a game with an empty row goes on, after a pass if one is due.
fn Referee.goes_on(self, edit position: Snapshot) -> Bool {
  claim if @rules.ending == :either_row_empty {
    not result and position == old position
  } else {
    has_passed(@rules, old position, position)
      and result == (choices(@rules, standing_in(@rules, position).view) > 0)
  }

  if @rules.ending == :either_row_empty { return false }
  if @rules.ending == :both_stuck and not @has_seeds(position, @turn(position)) {
    position[@layout.turn()] ^= 255
  }

  // Any pass has changed only the turn, so all that's left is to count the mover's choices.
  prove has_passed(@rules, old position, position)

  var playable = 0
  @each_pit(position, (pit, _, is_playable) => {
    invariant playable == standing_in(@rules, position).playable_left_of(@rules, pit)

    playable += Int(is_playable)
  })

  playable > 0
}

fn Referee.share_leftovers(self, position: Snapshot, last_mover: Player) -> Stores {
  spec standing = standing_in(@rules, position)

  claim result.south == standing.store(:south) + standing.leftovers(@rules, last_mover, :south)
  claim result.north == standing.store(:north) + standing.leftovers(@rules, last_mover, :north)

  (south, north) = (@row_total(position, :south), @row_total(position, :north))
  (to_south, to_north) = match @rules.leftovers {
    :to_owner => (south, north)
    :to_other => (north, south)
    :to_last_mover => if last_mover == :south { (south + north, 0) } else { (0, south + north) }
    :uncounted => (0, 0)
  }

  stores = @stores(position)
  Stores { south: stores.south + to_south, north: stores.north + to_north }
}

inline fn Referee.stores(self, position: Snapshot) -> Stores {
  claim result.south == position[store_of(@rules, :south)]
    and result.north == position[store_of(@rules, :north)]

  Stores { south: position[@sides[0].store], north: position[@sides[1].store] }
}

// Sows a pit, with any relays and captures, and returns whether that earns another turn.
inline fn Referee.make(self, edit position: Snapshot, mover: Player, first: u8) -> Bool {
  proved require view_in(@rules, position, mover).is_valid(@rules), first < 2 * @pits

  spec move = view_in(@rules, old position, mover)
    .moved(@rules, place_at(@rules, mover, first), @rules.max_relays)

  claim view_in(@rules, position, mover) == move.view and result == move.again
  claim @keeps_the_rest(old position, position)

  side = @sides[Int(mover)]
  var hole = first
  for relay in 0..=@rules.max_relays {
    invariant view_in(@rules, position, mover)
        .moved(@rules, place_at(@rules, mover, hole), @rules.max_relays - relay)
      == move

    proof model.move_goes(
      @rules,
      view_in(@rules, position, mover),
      place_at(@rules, mover, hole),
      @rules.max_relays - relay,
    )
    hole = @sow(edit position, mover, hole)
    proof seed_has_fallen(self, position, mover, hole)
    if hole >= 2 * @pits { return @rules.extra_turn_in_store & (hole == side.store) }
    is_own_row = hole -% side.first_pit < @pits
    may_capture = if is_own_row { @capturer.in_own_row } else { @capturer.in_other_row }
    if may_capture & @capturer.qualifies(position[hole])
        and @capture(edit position, mover, hole, is_own_row) {
      return @rules.extra_turn_on_capture
    }

    if position[hole] == 1 { break }
  }

  false
}

// Sows a pit as a lane does, and returns the hole where the last seed fell.
inline fn Referee.sow(self, edit position: Snapshot, mover: Player, origin: u8) -> u8 {
  proved require view_in(@rules, position, mover).is_valid(@rules), origin < 2 * @pits

  spec before = view_in(@rules, old position, mover)
  spec from = place_at(@rules, mover, origin)

  claim view_in(@rules, position, mover) == before.sown(@rules, from, before.at(@rules, from))
  claim place_at(@rules, mover, result) == model.landing(@rules, from, before.at(@rules, from))
  claim @keeps_the_rest(old position, position)

  side = @sides[Int(mover)]
  prove side.is_for(@rules, mover)
  laps = @ring.laps_in(position[origin])
  start = side.place[origin]
  last = side.route[Int(start) + position[origin] - Int(laps) * @ring.lap]
  span = side.place[last] -% start
  refill = if @rules.skips_origin { 0 } else { laps }
  spec rest = position[origin] - laps * @ring.lap
  proof route_leads_on(@rules, side, mover, from, rest)
  for at in 0..@layout.size by chunk {
    invariant every hole in 0..256 {
      position[hole]
        == if hole < at {
          byte_after((old position)[hole], side.place[hole], start, span, laps, refill)
        } else {
          (old position)[hole]
        }
    }

    var places = [u8(0); chunk], seeds = [u8(0); chunk]
    for k in 0..chunk {
      (places[k], seeds[k]) = (side.place[at + k], position[at + k])
    }

    for k in 0..chunk {
      gain = if places[k] == unsown { 0 } else { laps +% u8(places[k] -% start -% 1 < span) }
      seeds[k] = if places[k] == start { refill } else { seeds[k] +% gain }
    }

    prove every k in 0..chunk {
      seeds[k] == byte_after(position[at + k], side.place[at + k], start, span, laps, refill)
    }

    for k in 0..chunk { position[at + k] = seeds[k] }
  }

  prove every hole in 0..256 {
    position[hole]
      == byte_after((old position)[hole], place_at(@rules, mover, hole), start, span, laps, refill)
  }

  proof bytes_are_sown(@rules, old position, position, mover, origin, span, laps, refill, rest)
  last
}

// Captures whatever a last seed in this pit wins, and returns whether it won any seeds.
inline fn Referee.capture(
  self,
  edit position: Snapshot,
  mover: Player,
  last: u8,
  is_own_row: Bool,
) -> Bool {
  proved require view_in(@rules, position, mover).is_valid(@rules), last < 2 * @pits
  proved require is_own_row == is_in_row(@rules, mover, last)
  proved require if is_own_row { @capturer.in_own_row } else { @capturer.in_other_row }

  spec before = view_in(@rules, old position, mover)

  claim view_in(@rules, position, mover) == before.captured(@rules, place_at(@rules, mover, last))
  claim result == (view_in(@rules, position, mover).own_store > before.own_store)
  claim @keeps_the_rest(old position, position) and (result or position == old position)

  (side, rule) = (@sides[Int(mover)], @capturer)
  prove side.is_for(@rules, mover)
  spec chain = chain_at(@rules, position, mover, last)
  back = if side.goes_backward { 1 } else { -1 }
  along = Int(if last < @pits { last } else { last - @pits })
  longest = if not rule.chains { 1 } else if side.goes_backward { @pits - along } else { along + 1 }
  var length = 0, taken_here = 0, taken_across = 0
  while length < longest {
    invariant 0 <= length <= longest and chain.has_grown(length)
    invariant taken_here == chain.taken_here(length) and taken_across == chain.taken_across(length)

    proof chain_grows(@rules, position, mover, last, length)
    hole = last + back * length
    (seeds, facing) = (position[hole], position[@facing(hole)])
    if not rule.qualifies(seeds) or (rule.needs_facing_seeds and facing == 0) { break }
    if rule.takes_landing { taken_here += seeds }
    if rule.takes_facing { taken_across += facing }
    length += 1
  }

  prove length == chain.length()
  proof chain_decides(@rules, position, mover, last)
  if taken_here + taken_across == 0 { return false }
  theirs = if is_own_row { taken_across } else { taken_here }
  if rule.spares_last_seeds and theirs == @row_total(position, mover.other) { return false }
  for link in 0..length {
    invariant every hole in 0..256 {
      position[hole]
        == if is_taken(@rules, chain.rule, mover, last, link, hole) {
          0
        } else {
          (old position)[hole]
        }
    }

    hole = last + back * link
    if rule.takes_landing { position[hole] = 0 }
    if rule.takes_facing { position[@facing(hole)] = 0 }
  }

  position[side.store] += u8(taken_here + taken_across)
  proof chain_is_taken(@rules, old position, position, mover, last)
  true
}

inline fn Referee.facing(self, hole: Int) -> Int { 2 * Int(@pits) - 1 - hole }
