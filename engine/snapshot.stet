// Positions as a few bytes each, and quick moves between them, for the search tree. game.stet and
// move.stet have the plain version.
import ./board { Player }
import ./capturer { Capturer }
import ./game { Game }
import ./rules { Ending, Goal, Leftovers, Rules }

// South's pits and then North's, each in the order that South sows them. Then South's store,
// North's store, the quiet moves, and 255 if North is to move or 0 if South is. The rest is unused.
pub type Snapshot = [u8; 256]

// Applies one set of rules to snapshots. It knows a pit or a store by its index there, its `hole`.
pub type Referee {
  pub readonly pits: u8,
  // The bytes of a snapshot that are used.
  pub readonly size: Int,
  // One for each player.
  sides: [Side; 2],
  // The seeds that it takes to go round once.
  lap: u8,
  capturer: Capturer,
  rules: Rules,
}

type Side {
  first_pit: u8,
  store: u8,
  // Whether this player sows toward the lower holes.
  goes_backward: Bool,
  // The holes that this player sows, twice over, and where each first comes in that order.
  route: [u8; 512],
  place: [u8; 256],
}

pub fn Referee.new(rules: Rules) -> Referee {
  pits = u8(rules.pits_per_side)
  ring_size = 2 * pits + rules.sown_stores.count()
  Referee {
    pits,
    size: 2 * Int(pits) + 4,
    sides: [Side(rules, :south), Side(rules, :north)],
    lap: ring_size - u8(rules.skips_origin),
    capturer: Capturer(rules.capture),
    rules,
  }
}

fn Side.new(rules: Rules, player: Player) -> Side {
  pits = rules.pits_per_side
  var side = Side {
    first_pit: u8(Int(player) * pits),
    store: u8(2 * pits + Int(player)),
    goes_backward: player == :north and rules.direction == :opposed,
    route: [0; 512],
    place: [0; 256],
  }

  var size = 0
  for passed, owner in [player, player.other] {
    for pit in 0..pits {
      side.route[size + pit] =
        u8(Int(owner) * pits + if side.goes_backward { pits - 1 - pit } else { pit })
    }

    side.route[size + pits] = u8(2 * pits + Int(owner))
    size += pits + Int(passed < rules.sown_stores.count())
  }

  for place in 0..size {
    hole = side.route[place]
    (side.route[size + place], side.place[hole]) = (hole, u8(place))
  }

  side
}

// A finished game is shown with South to move.
pub fn Referee.snapshot(self, game: Game) -> Snapshot {
  var position = [u8(0); 256]
  for owner in Player.all {
    for pit, count in game.row(owner) { position[@hole_of(owner, pit)] = count }
    position[@sides[Int(owner)].store] = game.store(owner)
  }

  position[@size - 2] = game.quiet_moves
  position[@size - 1] = if game.turn() == :north { 255 } else { 0 }
  position
}

pub inline fn Referee.hole_of(self, owner: Player, pit: Int) -> u8 {
  along = if @rules.direction == :clockwise { @pits - 1 - pit } else { pit }
  u8(@sides[Int(owner)].first_pit + along)
}

pub inline fn Referee.turn(self, position: Snapshot) -> Player {
  if position[@size - 1] == 0 { :south } else { :north }
}

// Calls `visit` with each of the mover's holes, from their left, and whether it may be played.
pub inline fn Referee.each_pit(self, position: Snapshot, visit: fn(u8, Bool)) {
  mover = @turn(position)
  must_feed = @rules.must_feed and @row_total(position, mover.other) == 0
  for pit in 0..Int(@pits) {
    hole = @hole_of(mover, pit)
    visit(hole, position[hole] > if must_feed { @too_few_to_feed(mover, hole) } else { 0 })
  }
}

inline fn Referee.too_few_to_feed(self, mover: Player, hole: u8) -> u8 {
  @pits - 1 - @sides[Int(mover)].place[hole] + u8(@rules.sown_stores != :neither)
}

inline fn Referee.row(self, position: Snapshot, owner: Player) -> [u8] {
  from position

  first = Int(@sides[Int(owner)].first_pit)
  position[first..first + @pits]
}

inline fn Referee.row_total(self, position: Snapshot, owner: Player) -> Int {
  var total = 0
  for count in @row(position, owner) { total += count }
  total
}

// The seeds that each player ends a game with.
pub data Score { south: Int, north: Int }

// Plays a legal move, and returns the score if that ends the game. The position is then of no use.
pub inline fn Referee.play(self, edit position: Snapshot, hole: u8) -> Score? {
  mover = @turn(position)
  stored = @stores(position)
  again = @make(edit position, mover, hole)
  stores = @stores(position)
  if @rules.target is some(target) and max(stores.south, stores.north) >= target { return stores }

  quiet_moves = if stores == stored { position[@size - 2] + 1 } else { 0 }
  rows = [@row_total(position, :south), @row_total(position, :north)]
  var next = if again { mover } else { mover.other }
  if @rules.ending == :both_stuck and rows[Int(next)] == 0 { next = next.other }
  position[@size - 2] = quiet_moves
  position[@size - 1] = if next == :north { 255 } else { 0 }

  is_over = quiet_moves >= @rules.max_quiet_moves
    or rows[Int(next)] == 0
    or (rows[Int(next.other)] == 0 and (@rules.ending == :either_row_empty or @is_stuck(position)))
  if not is_over { return none }

  (to_south, to_north) = match @rules.leftovers {
    :to_owner => (rows[0], rows[1])
    :to_other => (rows[1], rows[0])
    :to_last_mover => if mover == :south { (rows[0] + rows[1], 0) } else { (0, rows[0] + rows[1]) }
    :uncounted => (0, 0)
  }

  Score { south: stores.south + to_south, north: stores.north + to_north }
}

inline fn Referee.stores(self, position: Snapshot) -> Score {
  Score { south: position[@sides[0].store], north: position[@sides[1].store] }
}

fn Referee.is_stuck(self, position: Snapshot) -> Bool {
  var choices = 0
  @each_pit(position, (_, is_playable) => { choices += Int(is_playable) })
  choices == 0
}

// Sows a pit, with any relays and captures, and returns whether that earns another turn.
inline fn Referee.make(self, edit position: Snapshot, mover: Player, first: u8) -> Bool {
  side = @sides[Int(mover)]
  var hole = first
  for _ in 0..=@rules.max_relays {
    start = Int(side.place[hole]) + 1
    var in_hand = replace(edit position[hole], 0)
    while in_hand > 0 {
      dropped = min(in_hand, @lap)
      for next in side.route[start..start + dropped] { position[next] += 1 }
      hole = side.route[start + dropped - 1]
      in_hand -= dropped
    }

    if hole >= 2 * @pits { return @rules.extra_turn_in_store & (hole == side.store) }
    is_own_row = hole -% side.first_pit < @pits
    may_capture = if is_own_row { @capturer.in_own_row } else { @capturer.in_other_row }
    if may_capture & @capturer.qualifies(position[hole])
        and @capture(edit position, mover, hole, is_own_row) {
      return @rules.extra_turn_on_capture
    }

    if position[hole] == 1 { break }
  }

  false
}

// Captures whatever a last seed in this pit wins, and returns whether it won any seeds.
inline fn Referee.capture(
  self,
  edit position: Snapshot,
  mover: Player,
  last: u8,
  is_own_row: Bool,
) -> Bool {
  (side, rule) = (@sides[Int(mover)], @capturer)
  back = if side.goes_backward { 1 } else { -1 }
  along = Int(if last < @pits { last } else { last - @pits })
  longest = if not rule.chains { 1 } else if side.goes_backward { @pits - along } else { along + 1 }
  var length = 0, taken_here = 0, taken_across = 0
  while length < longest {
    hole = last + back * length
    (seeds, facing) = (position[hole], position[@facing(hole)])
    if not rule.qualifies(seeds) or (rule.needs_facing_seeds and facing == 0) { break }
    if rule.takes_landing { taken_here += seeds }
    if rule.takes_facing { taken_across += facing }
    length += 1
  }

  if taken_here + taken_across == 0 { return false }
  theirs = if is_own_row { taken_across } else { taken_here }
  if rule.spares_last_seeds and theirs == @row_total(position, mover.other) { return false }
  for link in 0..length {
    hole = last + back * link
    if rule.takes_landing { position[hole] = 0 }
    if rule.takes_facing { position[@facing(hole)] = 0 }
  }

  position[side.store] += u8(taken_here + taken_across)
  true
}

inline fn Referee.facing(self, hole: Int) -> Int { 2 * Int(@pits) - 1 - hole }
