// Random playouts that run side by side, one in each lane.
//
// A step is one sowing in every lane. So a lane that's in a relay takes several steps for its move
// while its neighbors get on with theirs. A lane whose game has ended sits idle until they all
// have.
import ./capturer { Capturer }
import ./dice { Dice }
import ./game { EndReason, Game, Outcome, score }
import ./lanes {
  Mask, Row, add, any_lane, by_lane, equal, everywhere_if, excess, greatest, is_zero, lane_count,
  lanes_where, least, merge, only, select, splat, subtract, toggle, without,
}
import ./pits { Run, any_width }
import ./ring { Boards, Ring, Spot }
import ./rules { Rules }
import ./snapshot { Referee, Snapshot }

pub type Batch {
  rules: Rules,
  capturer: Capturer,
  ring: Ring,
  pits: Int,
  // A row for each byte of a snapshot. Until they're played, games that start alike are only held
  // in the first of their lanes, and `sources` says which that is.
  pub readonly rows: List<Row>,
  sources: Row = splat(0),
  // A lane stops, as it would at a target, once one of its stores holds more than this.
  most_stored: u8,
  // How many lanes have been given a game.
  pub readonly size: Size = 0,
  // An EndReason's number, once the lane's game has ended.
  reasons: Row = splat(0),
}

pub fn Batch.new(rules: Rules) -> Batch {
  Batch {
    capturer: Capturer(rules.capture),
    ring: Ring(rules),
    pits: rules.pits_per_side,
    rows: List.filled(2 * rules.pits_per_side + 4, splat(0)),
    most_stored: if rules.target is some(target) { target - 1 } else { 255 },
    rules,
  }
}

// A batch whose outcomes have only the right winner. Seeds never leave a store, so a lane can stop
// as soon as one holds more than half of them.
pub fn Batch.for_winners(game: Game) -> Batch {
  var batch = Batch(game.rules)
  batch.most_stored = min(batch.most_stored, game.board.total / 2)
  batch
}

pub fn Batch.clear(edit self) { @size = 0 }

// Gives the next few lanes a position by the batch's rules, in a game that isn't over.
pub inline fn Batch.add(edit self, position: Snapshot, lanes: Int) {
  require lanes >= 1, @size + lanes <= lane_count

  first = u8(@size)
  for byte, edit row in @rows { row[first] = position[byte] }
  @sources = by_lane(lane => if u8.wrap(lane) >= first { first } else { @sources[lane] })
  @size += lanes
}

// How a lane's game ended, after `play_out`.
pub fn Batch.outcome(self, lane: Int) -> Outcome {
  require 0 <= lane < @size

  (south, north) = (@rows[2 * @pits][lane], @rows[2 * @pits + 1][lane])
  score(@rules.goal, south, north, EndReason.all[@reasons[lane]])
}

// South's points in each lane after `play_out`, which are 2 for a win and 1 for a draw.
pub inline fn Batch.south_points(self) -> Row {
  (south, north) = (@rows[2 * @pits], @rows[2 * @pits + 1])
  for_most = by_lane(lane => u8(south[lane] >= north[lane]) + u8(south[lane] > north[lane]))
  if @rules.goal == :most_seeds { for_most } else { subtract(splat(2), for_most) }
}

// Plays each lane's game to its end, by that lane's seed. Boards of a dozen or two pits get code of
// their own size.
pub fn Batch.play_out(edit self, seeds: [u32; lane_count]) {
  match @pits {
    6 => @play_out_in<6>(seeds)
    7 => @play_out_in<7>(seeds)
    8 => @play_out_in<8>(seeds)
    9 => @play_out_in<9>(seeds)
    10 => @play_out_in<10>(seeds)
    11 => @play_out_in<11>(seeds)
    12 => @play_out_in<12>(seeds)
    else => @play_out_in<any_width>(seeds)
  }
}

simd fn Batch.play_out_in<room>(edit self, seeds: [u32; lane_count]) {
  (size, sources, holes) = (u8(@size), @sources, 2 * @pits + 2)
  for edit row in @rows { row = by_lane(lane => row[sources[lane] & 63]) }
  var games = Games<room> {
    boards: Boards<room>.load(@rows[..holes]),
    idle: lanes_where(lane => u8.wrap(lane) >= size),
    dice: Dice(seeds),
    north_to_move: @rows[holes + 1],
    quiet_moves: @rows[holes],
    playable_before: [splat(0); room],
  }

  is_opposed = @rules.direction == :opposed
  games.boards.turn_round(lane => games.north_to_move[lane] != 0, is_opposed)
  loop {
    games.survey(self)
    if not any_lane(lane => games.idle[lane] == 0) { break }
    games.step(self)
  }

  @reasons = games.end_reasons(self)
  games.share_leftovers(@rules, equal(@reasons, numbered(:target_reached)))
  games.boards.turn_round(lane => games.north_to_move[lane] != 0, is_opposed)
  games.boards.save(edit @rows)
  @rows[holes] = games.quiet_moves
}

// A batch's games while they're being played. It's a local, so that its rows can be in registers.
type Games<room> {
  boards: Boards<room>,
  idle: Mask,
  dice: Dice,
  north_to_move: Mask,
  north_moved_last: Mask = splat(0),
  quiet_moves: Row,
  // Where a relay goes on from. It has no seeds in the lanes that are between moves.
  relay: Spot = Spot { place: splat(0), seeds: splat(0) },
  relays_left: Row = splat(0),
  // How many pits the mover may play, and how many of those come before each pit.
  choices: Row = splat(0),
  playable_before: [Row; room],
}

// Counts each mover's choices, and idles the lanes whose games are over.
inline fn Games.survey(edit self, batch: Batch) {
  rules = batch.rules
  needs_other_seeds = rules.must_feed or rules.ending == :either_row_empty
  other_seeds = if needs_other_seeds { @boards.other.any_seeds() } else { splat(255) }
  @count_choices(batch, merge(other_seeds, @idle))

  // This is 0 if anything that the game needs has run out.
  var scarcest = least(@choices, excess(splat(rules.max_quiet_moves), @quiet_moves))
  if rules.ending == :either_row_empty { scarcest = least(scarcest, other_seeds) }
  fullest = @fullest_store()
  scarcest = by_lane(lane => if fullest[lane] > batch.most_stored { 0 } else { scarcest[lane] })
  @idle = merge(@idle, is_zero(merge(scarcest, @relay.seeds)))
}

// The duty to feed only counts in the lanes where `other_seeds` is 0.
inline fn Games.count_choices(edit self, batch: Batch, other_seeds: Row) {
  @choices = splat(0)
  if batch.rules.must_feed and any_lane(lane => other_seeds[lane] == 0) {
    // These are the most seeds that would stop short of an empty row.
    var too_few =
      by_lane(lane => if other_seeds[lane] == 0 { batch.ring.other_row -% 1 } else { 0 })
    for pit in 0..@boards.own.count() {
      @count_choice(pit, excess(@boards.own.rows[pit], too_few))
      too_few = excess(too_few, splat(1))
    }
  } else {
    for pit in 0..@boards.own.count() { @count_choice(pit, @boards.own.rows[pit]) }
  }
}

inline fn Games.count_choice(edit self, pit: Int, playable_seeds: Row) {
  @playable_before[pit] = @choices
  @choices = add(@choices, least(playable_seeds, splat(1)))
}

inline fn Games.fullest_store(self) -> Row { greatest(@boards.own_store, @boards.other_store) }

inline fn Games.stored(self) -> Row { add(@boards.own_store, @boards.other_store) }

// Makes one sowing in each lane that isn't idle.
inline fn Games.step(edit self, batch: Batch) {
  origin = @choose_origins(batch.rules)
  stored_before = @stored()
  last = batch.ring.sow(edit @boards, origin, @idle)
  (won, landed) = batch.capturer.apply(batch.ring, edit @boards, last)

  // This is 0 in the lanes that have now finished a move.
  var unmoved = @idle
  if batch.ring.has_relays {
    can_go_on = least(excess(landed, splat(1)), @relays_left)
    goes_on = by_lane(lane => if won[lane] == 0 { can_go_on[lane] } else { 0 })
    @relay = Spot {
      place: last,
      seeds: by_lane(lane => if goes_on[lane] != 0 { landed[lane] } else { 0 }),
    }

    unmoved = merge(unmoved, goes_on)
  }

  // Storing a seed sets the count to 255, so that it wraps to 0 when the move ends.
  stored = @stored()
  @quiet_moves =
    by_lane(lane => if stored[lane] != stored_before[lane] { 255 } else { @quiet_moves[lane] })
  @quiet_moves = add(@quiet_moves, excess(splat(1), unmoved))
  @north_moved_last = select(@idle, @north_moved_last, @north_to_move)
  @hand_over(batch, unmoved, last, won)
}

// Finds the playable pit that each lane's roll stands for, unless the lane is in a relay.
inline fn Games.choose_origins(edit self, rules: Rules) -> Spot {
  var roll = @dice.roll(@choices)

  // A roll counts pits from the mover's left, which is the far end for one who sows clockwise.
  if rules.direction != :counterclockwise {
    is_clockwise = merge(@north_to_move, everywhere_if(rules.direction == :clockwise))
    roll = add(toggle(roll, is_clockwise), only(@choices, is_clockwise))
  }

  own = @boards.own
  chosen = Spot {
    place: own.last_reached(
      (pit, lane) => @playable_before[pit][lane] <= roll[lane],
      pit => splat(u8.wrap(pit)),
    ),
    seeds: own.last_reached(
      (pit, lane) => @playable_before[pit][lane] <= roll[lane],
      pit => own.rows[pit],
    ),
  }

  if rules.max_relays == 0 {
    @dice.advance()
    return chosen
  }

  @dice.advance_unless(@relay.seeds)
  choosing = is_zero(@relay.seeds)
  @relays_left = select(choosing, splat(rules.max_relays), subtract(@relays_left, splat(1)))
  Spot {
    place: select(choosing, chosen.place, @relay.place),
    seeds: select(choosing, chosen.seeds, @relay.seeds),
  }
}

// Gives the turn to the other player in the lanes that have finished a move and not earned another.
inline fn Games.hand_over(edit self, batch: Batch, unmoved: Row, last: Row, won: Row) {
  rules = batch.rules

  // This is 0 in the lanes where the turn changes.
  var stays = unmoved
  if rules.extra_turn_in_store and batch.ring.sown_stores > 0 {
    stays = merge(stays, equal(last, splat(u8.wrap(@boards.own.count()))))
  }

  if rules.extra_turn_on_capture { stays = merge(stays, won) }

  // Only a player with no seeds needs to pass. One who's stuck for want of a move that feeds has an
  // opponent with no seeds, so the game ends whichever of them is to move.
  if rules.ending == :both_stuck {
    (own, other) = (@boards.own.any_seeds(), @boards.other.any_seeds())
    stays = merge(unmoved, by_lane(lane => if stays[lane] != 0 {
      own[lane]
    } else {
      u8(1).saturating_sub(other[lane])
    }))
  }

  @boards.turn_round(lane => stays[lane] == 0, rules.direction == :opposed)
  @north_to_move = by_lane(lane => if stays[lane] == 0 {
    255 -% @north_to_move[lane]
  } else {
    @north_to_move[lane]
  })
}

// An idle lane stays as it ended, so its reason can be worked out afterward. Where there are
// several, the later ones here take priority.
inline fn Games.end_reasons(edit self, batch: Batch) -> Row {
  @count_choices(batch, @boards.other.any_seeds())
  var reasons = select(is_zero(@choices), numbered(:stuck), numbered(:cut_off))
  if batch.rules.ending == :either_row_empty {
    row_empty = is_zero(least(@boards.own.any_seeds(), @boards.other.any_seeds()))
    reasons = select(row_empty, numbered(:row_empty), reasons)
  }

  fullest = @fullest_store()
  select(lanes_where(lane => fullest[lane] > batch.most_stored), numbered(:target_reached), reasons)
}

inline fn numbered(reason: EndReason) -> Row { splat(u8(Int(reason))) }

inline fn Games.share_leftovers(edit self, rules: Rules, left_alone: Mask) {
  // The lanes in which the player who would move next gets their own row, and the other row.
  moved_last = equal(@north_moved_last, @north_to_move)
  (gets_own, gets_other) = match rules.leftovers {
    :to_owner => (splat(255), splat(0))
    :to_other => (splat(0), splat(255))
    :to_last_mover => (moved_last, moved_last)
    :uncounted => return
  }

  shared = Run { start: splat(0), length: without(splat(255), left_alone) }
  (own, other) = (@boards.own.take_run(shared), @boards.other.take_run(shared))
  gain = add(only(own, gets_own), only(other, gets_other))
  @boards.own_store = add(@boards.own_store, gain)
  @boards.other_store = add(@boards.other_store, subtract(add(own, other), gain))
}

// Plays a random game from this position for each seed, and returns how they ended.
pub fn playouts(game: Game, seeds: [u32]) -> List<Outcome> {
  tested claim same as plain_playouts

  if game.outcome() is some(outcome) { return List.filled(seeds.size, outcome) }
  position = Referee(game.rules).snapshot(game)
  var batch = Batch(game.rules), lane_seeds = [u32(0); lane_count], outcomes = List<Outcome>()
  outcomes.reserve(seeds.size)
  for some_seeds in seeds.chunks(lane_count) {
    lane_seeds[..some_seeds.size].copy_from(some_seeds)
    batch.clear()
    batch.add(position, some_seeds.size)
    batch.play_out(lane_seeds)
    for lane in 0..batch.size { outcomes.push(batch.outcome(lane)) }
  }

  outcomes
}

// The same, one game at a time.
pub fn plain_playouts(game: Game, seeds: [u32]) -> List<Outcome> {
  seeds.map(seed => {
    var alone = copy game
    alone.play_out(seed)
  })
}
