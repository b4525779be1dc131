// Random playouts that run side by side, one in each lane.
//
// A step is one sowing in every lane. So a lane that's in a relay takes several steps for its move
// while its neighbors get on with theirs. A lane whose game has ended sits idle until they all
// have.

part proofs/batch

import ./board { Player, max_pits_per_side }
import ./capturer { Capturer }
import ./dice { Dice }
import ./game { EndReason, Game, Outcome, score }
import ./game_model { Finish, Standing, choices, playable_before, turned }
import ./lanes {
  Mask, Row, add, any_lane, by_lane, equal, everywhere_if, excess, greatest, is_zero, lane_count,
  lanes_where, least, merge, only, select, splat, subtract, toggle, without,
}
import ./layout { Layout }
import ./model { View, is_empty, is_pit }
import ./pits { Run, any_width }
import ./ring { Boards, Ring, Spot }
import ./rules { Rules, Scoring }
import ./snapshot { Snapshot }
import ./snapshot_model { is_open, standing_in, view_in }

pub type Batch {
  pub readonly rules: Rules,
  capturer: Capturer,
  ring: Ring,
  scoring: Scoring,
  layout: Layout,
  // A row for each byte of a snapshot. Until they're played, games that start alike are only held
  // in the first of their lanes, and `sources` says which that is.
  pub readonly rows: List<Row>,
  sources: Row = splat(0),
  // A lane stops, as it would at a target, once one of its stores holds more than this.
  most_stored: u8,
  // How many lanes have been given a game.
  pub readonly size: Size = 0,
  // An EndReason's number, once the lane's game has ended.
  reasons: Row = splat(0),
}
  claim @layout.pits == @rules.pits_per_side
  claim @rows.size == snapshot_model.used(@rules) and @size <= lane_count
  claim identical(@ring.rules, @rules) and @capturer.rule == @rules.capture
  claim @scoring == @rules.scoring()
  claim every reason in @reasons { reason < 4 }
  // A lane only stops before the rules would when a store's lead is sure to exceed any bonus.
  claim @most_stored
      == min(below_target(@rules), (@rules.seed_count() + (@rules.bonus?.points else 0)) / 2)
    or @most_stored == below_target(@rules)

spec fn below_target(rules: Rules) -> Int {
  if rules.target is some(target) { target - 1 } else { 255 }
}

pub spec fn Batch.plays_to_the_end(self) -> Bool { @most_stored == below_target(@rules) }

// The bytes that a lane holds.
pub spec fn Batch.column(self, lane: Int) -> List<u8> {
  opaque

  require 0 <= lane < lane_count
  claim result.size == @rows.size
  claim every byte in 0..@rows.size { result[byte] == @rows[byte][lane] }

  @rows.map(row => row[lane])
}

// Whether each lane that's in use has been given a game, which hasn't been played yet.
pub spec fn Batch.is_loaded(self) -> Bool {
  every lane in 0..@size {
    @sources[lane] < @size and is_open(@rules, @column(@sources[lane]))
  }
}

// The game that a lane has been given.
pub spec fn Batch.start(self, lane: Int) -> Standing {
  require @is_loaded(), 0 <= lane < @size
  claim result.goes_on(@rules) and result.view.total() == @rules.seed_count()

  standing_in(@rules, @column(@sources[lane]))
}

// How a lane's game has ended.
pub spec fn Batch.finish(self, lane: Int) -> Finish {
  require 0 <= lane < lane_count

  Finish { view: view_in(@rules, @column(lane), :south), reason: EndReason.all[@reasons[lane]] }
}

// Whether a lane has all of its seeds, and has ended as the model's playout from this seed does.
// Of one that may stop early, that only goes for the winner.
pub spec fn Batch.has_played(self, lane: Int, start: Standing, seed: u32) -> Bool {
  require 0 <= lane < lane_count, start.goes_on(@rules)

  expected = start.played_out(@rules, :south, seed +% dice.stride)
  @finish(lane).view.total() == start.view.total()
    and @finish(lane).winner(@rules) == expected.winner(@rules)
    and if @plays_to_the_end() { @finish(lane) == expected }
}

pub fn Batch.new(rules: Rules) -> Batch {
  require 1 <= rules.pits_per_side <= max_pits_per_side

  claim identical(result.rules, rules) and result.plays_to_the_end() and result.size == 0

  layout = Layout { pits: rules.pits_per_side }
  Batch {
    capturer: Capturer(rules.capture),
    ring: Ring(rules),
    scoring: rules.scoring(),
    layout,
    rows: List.filled(layout.size(), splat(0)),
    most_stored: if rules.target is some(target) { target - 1 } else { 255 },
    rules,
  }
}

// A batch whose outcomes have only the right winner. Seeds never leave a store, so a lane can stop
// as soon as one holds more than all the other seeds and any bonus put together.
pub fn Batch.for_winners(game: Game) -> Batch {
  claim identical(result.rules, game.rules.value)

  var batch = Batch(game.rules)
  still_in_doubt = u8((game.board.total + batch.scoring.bonus_points()) / 2)
  batch.most_stored = min(batch.most_stored, still_in_doubt)
  batch
}

pub fn Batch.clear(edit self) {
  claim @size == 0 and @is_loaded()

  @size = 0
}

// Gives the next few lanes a position by the batch's rules, in a game that isn't over.
internal inline fn Batch.add(edit self, position: Snapshot, lanes: Int) {
  require lanes >= 1, @size + lanes <= lane_count
  proved require @is_loaded(), is_open(@rules, position)

  claim @size == old @size + lanes and @is_loaded()
  claim every lane in 0..@size {
    @start(lane)
      == if lane < old @size { (old self).start(lane) } else { standing_in(@rules, position) }
  }

  first = u8(@size)
  for byte, edit row in @rows { row[first] = position[byte] }

  @sources = by_lane(lane => if u8.wrap(lane) >= first { first } else { @sources[lane] })
  @size += lanes
  proof snapshot_model.used_bytes_decide(@rules, @column(first), position)
  prove every lane in 0..first { @column(lane) == (old self).column(lane) }
}

// How a lane's game ended, after `play_out`.
pub fn Batch.outcome(self, lane: Int) -> Outcome {
  require 0 <= lane < @size

  claim @finish(lane).has_outcome(@rules, result)

  (south, north) = (@rows[@layout.store(:south)][lane], @rows[@layout.store(:north)][lane])
  score(@scoring, south, north, EndReason.all[@reasons[lane]])
}

// South's points in each lane after `play_out`, which are 2 for a win and 1 for a draw.
pub inline fn Batch.south_points(self) -> Row {
  claim every lane in 0..lane_count {
    result[lane] == match @finish(lane).winner(@rules) {
      some(:south) => 2
      none => 1
      some(:north) => 0
    }
  }

  (south, north) = (@rows[@layout.store(:south)], @rows[@layout.store(:north)])

  // The scores are equal when South's store leads by this much.
  even = @scoring.north_offset - @scoring.south_offset
  for_most = by_lane(lane => {
    lead = i16(south[lane]) - i16(north[lane])
    u8(lead >= even) + u8(lead > even)
  })

  if @rules.goal == :most_seeds { for_most } else { subtract(splat(2), for_most) }
}

// Plays each lane's game to its end, by that lane's seed. Boards of a dozen or two pits get code of
// their own size.
internal fn Batch.play_out(edit self, seeds: [u32; lane_count]) {
  proved require @is_loaded()

  claim terminates
  claim never panics
  claim identical(@rules, old @rules) and @size == old @size and @most_stored == old @most_stored
  claim every lane in 0..@size { @has_played(lane, (old self).start(lane), seeds[lane]) }

  match @layout.pits {
    6 => @play_out_in<6>(seeds)
    7 => @play_out_in<7>(seeds)
    8 => @play_out_in<8>(seeds)
    9 => @play_out_in<9>(seeds)
    10 => @play_out_in<10>(seeds)
    11 => @play_out_in<11>(seeds)
    12 => @play_out_in<12>(seeds)
    else => @play_out_in<any_width>(seeds)
  }
}

simd fn Batch.play_out_in<room>(edit self, seeds: [u32; lane_count]) {
  proved require room == @layout.pits or room == any_width
  proved require @is_loaded()

  claim terminates
  claim never panics
  claim identical(@rules, old @rules) and @size == old @size and @most_stored == old @most_stored
  claim every lane in 0..@size { @has_played(lane, (old self).start(lane), seeds[lane]) }

  spec expected = range_list(0, @size)
    .map(lane => @start(lane).played_out(@rules, :south, seeds[lane] +% dice.stride))
  @spread()
  var games = Games<room>.new(self, seeds)
  prove every lane in 0..@size { games.lane(lane).is_bound_for(self, expected[lane]) } by {
    lane_begins(self, games.lane(lane), (old self).start(lane), seeds[lane])
  }

  games.play_out(self, proof_only(expected))
  spec stopped = games
  @reasons = games.settle(self)
  games.boards.save(edit @rows)
  @rows[@layout.quiet_moves()] = games.quiet_moves
  prove every lane in 0..@size { @has_played(lane, (old self).start(lane), seeds[lane]) } by {
    column_shows(self, games.boards, lane)
    lane_ends(self, stopped.lane(lane), @finish(lane), expected[lane])
  }
}

// Gives each lane its own copy of the position that it starts from.
inline fn Batch.spread(edit self) {
  proved require @is_loaded()

  claim never panics
  claim identical(self, Batch { ..old self, rows: @rows })
  claim every lane in 0..@size { @column(lane) == (old self).column(@sources[lane]) }

  sources = @sources
  for edit row in @rows { row = by_lane(lane => row[sources[lane] & 63]) }
  prove every byte in 0..@rows.size {
    every lane in 0..@size { @rows[byte][lane] == (old @rows)[byte][sources[lane]] }
  }
}

// A batch's games while they're being played. It's a local, so that its rows can be in registers.
type Games<room> {
  boards: Boards<room>,
  idle: Mask,
  dice: Dice,
  north_to_move: Mask,
  north_moved_last: Mask = splat(0),
  quiet_moves: Row,
  // Where a relay goes on from. It has no seeds in the lanes that are between moves.
  relay: Spot = Spot { place: splat(0), seeds: splat(0) },
  relays_left: Row = splat(0),
  // How many pits the mover may play, and how many of those come before each pit.
  choices: Row = splat(0),
  playable_before: [Row; room],
}

inline fn Games.new(batch: Batch, seeds: [u32; lane_count]) -> Games<room> {
  proved require room == batch.layout.pits or room == any_width

  claim never panics
  claim result.fits(batch)
  claim every lane in batch.size..lane_count { result.idle[lane] == 255 }
  claim every lane in 0..batch.size {
    if is_open(batch.rules, batch.column(lane)) {
      result.lane(lane).is_new(standing_in(batch.rules, batch.column(lane)), seeds[lane])
    }
  }

  (size, layout) = (u8(batch.size), batch.layout)
  var games = Games<room> {
    boards: Boards<room>.load(batch.rows[..layout.holes()]),
    idle: lanes_where(lane => u8.wrap(lane) >= size),
    dice: Dice(seeds),
    north_to_move: batch.rows[layout.turn()],
    quiet_moves: batch.rows[layout.quiet_moves()],
    playable_before: [splat(0); room],
  }

  spec loaded = games.boards
  games.boards.turn_round(lane => games.north_to_move[lane] != 0, batch.rules.direction == :opposed)
  prove every lane in 0..batch.size {
    games.boards.view(lane) == standing_in(batch.rules, batch.column(lane)).view
  } by {
    column_shows(batch, loaded, lane)
    snapshot_model.views_turn(batch.rules, batch.column(lane), :south)
    if games.north_to_move[lane] != 0 {
      turning_agrees(batch.rules, loaded.view(lane), games.boards.view(lane))
    }
  }

  games
}

// Steps until every lane is idle. `expected` is how the model's playout ends, for each lane in use.
inline fn Games.play_out(edit self, batch: Batch, expected: ProofOnly<List<Finish>>) {
  proved require @fits(batch), expected.size == batch.size
  proved require every lane in batch.size..lane_count { @idle[lane] == 255 }
  proved require every lane in 0..batch.size { @lane(lane).is_bound_for(batch, expected[lane]) }

  claim terminates
  claim never panics
  claim @fits(batch)
  claim every lane in 0..batch.size {
    @idle[lane] == 255 and @lane(lane).is_bound_for(batch, expected[lane])
  }

  spec var budget = most_steps
  loop {
    decreases budget
    invariant every lane in batch.size..lane_count { @idle[lane] == 255 }
    invariant every lane in 0..batch.size {
      @lane(lane).is_bound_for(batch, expected[lane])
        and (@idle[lane] == 255 or @lane(lane).steps_left(batch.rules) <= budget)
    }

    spec before = self
    @survey(batch)
    prove every lane in 0..batch.size {
      @lane(lane).is_bound_for(batch, expected[lane])
        and (@idle[lane] == 255
          or (@idle[lane] == 0 and 0 < @lane(lane).steps_left(batch.rules) <= budget))
        and (@idle[lane] == 255 or @is_ready(batch.rules, lane))
    } by {
      survey_keeps_course(batch, before.lane(lane), @lane(lane), expected[lane])
    }

    if not any_lane(lane => @idle[lane] == 0) { break }
    spec surveyed = self
    @step(batch)
    prove every lane in 0..batch.size {
      @lane(lane).is_bound_for(batch, expected[lane])
        and (@idle[lane] == 255 or @lane(lane).steps_left(batch.rules) < budget)
    } by {
      step_keeps_course(batch, surveyed.lane(lane), @lane(lane), expected[lane])
    }

    spec budget -= 1
  }
}

// Shares out the leftovers, turns each board to South's side, and returns why each game ended.
inline fn Games.settle(edit self, batch: Batch) -> Row {
  proved require @fits(batch)

  claim never panics
  claim @boards.fits(batch.rules) and every reason in result { reason < 4 }
  claim every lane in 0..lane_count {
    before = (old self).lane(lane)
    if before.is_sound(batch.rules) and before.has_stopped(batch) {
      Finish { view: @boards.view(lane), reason: EndReason.all[result[lane]] }
        == before.finish(batch)
    }
  }

  reasons = @end_reasons(batch)
  spec ended = self
  @share_leftovers(batch.rules, equal(reasons, numbered(:target_reached)))
  spec shared = @boards
  @boards.turn_round(lane => @north_to_move[lane] != 0, batch.rules.direction == :opposed)
  prove every lane in 0..lane_count {
    before = (old self).lane(lane)
    if before.is_sound(batch.rules) and before.has_stopped(batch) {
      Finish { view: @boards.view(lane), reason: EndReason.all[reasons[lane]] }
        == before.finish(batch)
    }
  } by {
    lane_is_settled(batch, ended.lane(lane), shared.view(lane), @boards.view(lane), reasons[lane])
  }

  reasons
}

// Counts each mover's choices, and idles the lanes whose games are over.
inline fn Games.survey(edit self, batch: Batch) {
  proved require @fits(batch)

  claim never panics
  claim @fits(batch) and identical(self, Games {
    ..old self,
    idle: @idle,
    choices: @choices,
    playable_before: @playable_before,
  })

  claim every lane in 0..lane_count {
    before = (old self).lane(lane)
    if before.idle == 255 {
      @idle[lane] == 255
    } else if before.is_sound(batch.rules) {
      @is_counted(batch.rules, lane)
        and @idle[lane] == if before.has_stopped(batch) { 255 } else { 0 }
    }
  }

  rules = batch.rules
  needs_other_seeds = rules.must_feed or rules.ending == :either_row_empty
  other_seeds = if needs_other_seeds { @boards.other.any_seeds() } else { splat(255) }
  @count_choices(batch, merge(other_seeds, @idle))

  // This is 0 if anything that the game needs has run out.
  var scarcest = least(@choices, excess(splat(rules.max_quiet_moves), @quiet_moves))
  if rules.ending == :either_row_empty { scarcest = least(scarcest, other_seeds) }
  fullest = @fullest_store()
  scarcest = by_lane(lane => if fullest[lane] > batch.most_stored { 0 } else { scarcest[lane] })
  prove every lane in 0..lane_count {
    if @idle[lane] == 0 and @lane(lane).is_sound(rules) {
      @is_counted(rules, lane)
        and (scarcest[lane] == 0 and @relay.seeds[lane] == 0) == @lane(lane).has_stopped(batch)
    }
  } by {
    game_model.seeds_give_choices(rules, @boards.view(lane))
  }

  @idle = merge(@idle, is_zero(merge(scarcest, @relay.seeds)))
}

// The duty to feed only counts in the lanes where `other_seeds` is 0.
inline fn Games.count_choices(edit self, batch: Batch, other_seeds: Row) {
  proved require @boards.fits(batch.rules)

  claim never panics
  claim identical(self, Games { ..old self, choices: @choices, playable_before: @playable_before })
  claim every lane in 0..lane_count {
    if @knows_feeding(batch.rules, other_seeds, lane) { @is_counted(batch.rules, lane) }
  }

  @choices = splat(0)
  if batch.rules.must_feed and any_lane(lane => other_seeds[lane] == 0) {
    // These are the most seeds that would stop short of an empty row.
    var too_few =
      by_lane(lane => if other_seeds[lane] == 0 { batch.ring.other_row -% 1 } else { 0 })
    for pit in 0..@boards.own.count() {
      invariant every lane in 0..lane_count {
        too_few[lane]
          == if other_seeds[lane] == 0 { max(batch.ring.other_row - 1 - pit, 0) } else { 0 }
      }

      invariant every lane in 0..lane_count {
        if @knows_feeding(batch.rules, other_seeds, lane) {
          @is_counted_up_to(batch.rules, lane, pit)
        }
      }

      @count_choice(pit, excess(@boards.own.rows[pit], too_few))
      too_few = excess(too_few, splat(1))
    }
  } else {
    for pit in 0..@boards.own.count() {
      invariant every lane in 0..lane_count {
        if @knows_feeding(batch.rules, other_seeds, lane) {
          @is_counted_up_to(batch.rules, lane, pit)
        }
      }

      @count_choice(pit, @boards.own.rows[pit])
    }
  }
}

inline fn Games.count_choice(edit self, pit: Int, playable_seeds: Row) {
  @playable_before[pit] = @choices
  @choices = add(@choices, least(playable_seeds, splat(1)))
}

inline fn Games.fullest_store(self) -> Row { greatest(@boards.own_store, @boards.other_store) }

inline fn Games.stored(self) -> Row { add(@boards.own_store, @boards.other_store) }

// Makes one sowing in each lane that isn't idle.
inline fn Games.step(edit self, batch: Batch) {
  proved require @fits(batch)

  claim never panics
  claim @fits(batch) and @idle == old @idle
  claim every lane in 0..lane_count {
    before = (old self).lane(lane)
    if before.is_sound(batch.rules)
        and (before.idle == 255 or (old self).is_ready(batch.rules, lane)) {
      has_stepped(batch.rules, before, @lane(lane))
    }
  }

  origin = @choose_origins(batch.rules)
  spec chosen = self
  stored_before = @stored()
  last = batch.ring.sow(edit @boards, origin, @idle)
  spec sown = @boards
  (won, landed) = batch.capturer.apply(batch.ring, edit @boards, last)
  spec captured = self
  unmoved = @go_on(batch, last, won, landed, stored_before)
  spec counted = self
  @hand_over(batch, unmoved, last, won)
  prove every lane in 0..lane_count {
    before = (old self).lane(lane)
    if before.is_sound(batch.rules)
        and (before.idle == 255 or (old self).is_ready(batch.rules, lane)) {
      has_stepped(batch.rules, before, @lane(lane))
    }
  } by {
    (before, place) = ((old self).lane(lane), origin.place[lane])
    prove has_chosen(batch.rules, before, chosen.lane(lane), place, origin.seeds[lane])
    prove batch.ring.can_sow(before.view, place) and chosen.boards.view(lane) == before.view
    prove has_sown(batch.rules, before, place, sown.view(lane), last[lane])
    prove sown.view(lane).is_valid(batch.rules)
    prove captured.lane(lane)
      == Lane { ..chosen.lane(lane), view: sown.view(lane).captured(batch.rules, last[lane]) }
    stages_make_a_step(
      batch.rules,
      before,
      chosen.lane(lane),
      sown.view(lane),
      captured.lane(lane),
      counted.lane(lane),
      @lane(lane),
      place,
      origin.seeds[lane],
      last[lane],
      won[lane],
      landed[lane],
      stored_before[lane],
      unmoved[lane],
    )
  }
}

// Starts the relays that are due, counts the quiet moves, and returns a row that's 0 in the lanes
// that have now finished a move.
inline fn Games.go_on(
  edit self,
  batch: Batch,
  last: Row,
  won: Row,
  landed: Row,
  stored_before: Row,
) -> Row {
  claim never panics
  claim identical(self, Games {
    ..old self,
    relay: @relay,
    quiet_moves: @quiet_moves,
    north_moved_last: @north_moved_last,
  })

  claim every lane in 0..lane_count {
    has_gone_on(
      batch.rules,
      (old self).lane(lane),
      @lane(lane),
      last[lane],
      won[lane],
      landed[lane],
      stored_before[lane],
      result[lane],
    )
  }

  var unmoved = @idle
  if batch.ring.has_relays {
    can_go_on = least(excess(landed, splat(1)), @relays_left)
    goes_on = by_lane(lane => if won[lane] == 0 { can_go_on[lane] } else { 0 })
    @relay = Spot {
      place: last,
      seeds: by_lane(lane => if goes_on[lane] != 0 { landed[lane] } else { 0 }),
    }

    unmoved = merge(unmoved, goes_on)
  }

  // Storing a seed sets the count to 255, so that it wraps to 0 when the move ends.
  stored = @stored()
  @quiet_moves =
    by_lane(lane => if stored[lane] != stored_before[lane] { 255 } else { @quiet_moves[lane] })
  @quiet_moves = add(@quiet_moves, excess(splat(1), unmoved))
  @north_moved_last = select(@idle, @north_moved_last, @north_to_move)
  unmoved
}

// Finds the playable pit that each lane's roll stands for, unless the lane is in a relay.
inline fn Games.choose_origins(edit self, rules: Rules) -> Spot {
  proved require @boards.fits(rules), @dice.is_drawn()

  claim never panics
  claim @dice.is_drawn()
    and identical(self, Games { ..old self, dice: @dice, relays_left: @relays_left })
  claim every lane in 0..lane_count {
    before = (old self).lane(lane)
    if before.is_sound(rules) and (before.idle == 255 or (old self).is_ready(rules, lane)) {
      has_chosen(rules, before, @lane(lane), result.place[lane], result.seeds[lane])
    }
  }

  chosen = @roll_for_pits(rules)
  if rules.max_relays == 0 {
    @dice.advance()
    return chosen
  }

  @dice.advance_unless(@relay.seeds)
  choosing = is_zero(@relay.seeds)

  @relays_left = select(choosing, splat(rules.max_relays), subtract(@relays_left, splat(1)))

  Spot {
    place: select(choosing, chosen.place, @relay.place),
    seeds: select(choosing, chosen.seeds, @relay.seeds),
  }
}

inline fn Games.roll_for_pits(self, rules: Rules) -> Spot {
  proved require @boards.fits(rules), @dice.is_drawn()

  claim never panics
  claim every lane in 0..lane_count {
    result.place[lane] < rules.pits_per_side
      and if @lane(lane).can_pick(rules) and @is_counted(rules, lane) {
        result.place[lane] == @lane(lane).pick(rules)
          and result.seeds[lane] == @boards.own.lane(lane)[result.place[lane]]
      }
  }

  var roll = @dice.roll(@choices)

  // A roll counts pits from the mover's left, which is the far end for one who sows clockwise.
  if rules.direction != :counterclockwise {
    is_clockwise = merge(@north_to_move, everywhere_if(rules.direction == :clockwise))
    spec rolled = roll
    prove every lane in 0..lane_count {
      if is_mask(@north_to_move[lane]) {
        is_clockwise[lane] == if model.sows_leftward(rules, @lane(lane).mover()) { 255 } else { 0 }
      }
    }

    roll = add(toggle(roll, is_clockwise), only(@choices, is_clockwise))
    prove every lane in 0..lane_count {
      (if is_clockwise[lane] == 0 { roll[lane] == rolled[lane] })
        and if is_clockwise[lane] == 255 and rolled[lane] < @choices[lane] {
          roll[lane] == @choices[lane] - 1 - rolled[lane]
        }
    }
  }

  own = @boards.own
  prove every lane in 0..lane_count {
    if @lane(lane).can_pick(rules) and @is_counted(rules, lane) {
      roll[lane] == playable_before(rules, @boards.view(lane), @lane(lane).pick(rules))
    }
  }

  prove every lane in 0..lane_count {
    if @lane(lane).can_pick(rules) and @is_counted(rules, lane) {
      every pit in 0..own.count() {
        (@playable_before[pit][lane] <= roll[lane]) == (pit <= @lane(lane).pick(rules))
      }
    }
  } by {
    rank_is_reached(rules, @boards.view(lane), @lane(lane).pick(rules))
  }

  Spot {
    place: own.last_reached(
      (pit, lane) => @playable_before[pit][lane] <= roll[lane],
      pit => splat(u8.wrap(pit)),
    ),
    seeds: own.last_reached(
      (pit, lane) => @playable_before[pit][lane] <= roll[lane],
      pit => own.rows[pit],
    ),
  }
}

// Gives the turn to the other player in the lanes that have finished a move and not earned another.
inline fn Games.hand_over(edit self, batch: Batch, unmoved: Row, last: Row, won: Row) {
  proved require @boards.fits(batch.rules)

  claim never panics
  claim @boards.fits(batch.rules)
    and identical(self, Games { ..old self, boards: @boards, north_to_move: @north_to_move })
  claim every lane in 0..lane_count {
    has_handed_over(
      batch.rules,
      (old self).lane(lane),
      @lane(lane),
      unmoved[lane],
      last[lane],
      won[lane],
    )
  }

  rules = batch.rules

  // This is 0 in the lanes where the turn changes.
  var stays = unmoved
  if rules.extra_turn_in_store and batch.ring.sown_stores > 0 {
    stays = merge(stays, equal(last, splat(u8.wrap(@boards.own.count()))))
  }

  if rules.extra_turn_on_capture { stays = merge(stays, won) }

  // Only a player with no seeds needs to pass. One who's stuck for want of a move that feeds has an
  // opponent with no seeds, so the game ends whichever of them is to move.
  if rules.ending == :both_stuck {
    (own, other) = (@boards.own.any_seeds(), @boards.other.any_seeds())
    stays = merge(unmoved, by_lane(lane => if stays[lane] != 0 {
      own[lane]
    } else {
      u8(1).saturating_sub(other[lane])
    }))
  }

  prove every lane in 0..lane_count {
    (stays[lane] == 0)
      == (unmoved[lane] == 0 and turn_changes(rules, @boards.view(lane), last[lane], won[lane]))
  }

  @boards.turn_round(lane => stays[lane] == 0, rules.direction == :opposed)
  prove every lane in 0..lane_count {
    if stays[lane] == 0 {
      @boards.view(lane) == turned(rules, (old @boards).view(lane))
    }
  }

  @north_to_move = by_lane(lane => if stays[lane] == 0 {
    255 -% @north_to_move[lane]
  } else {
    @north_to_move[lane]
  })
}

// An idle lane stays as it ended, so its reason can be worked out afterward. Where there are
// several, the later ones here take priority.
inline fn Games.end_reasons(edit self, batch: Batch) -> Row {
  proved require @boards.fits(batch.rules)

  claim never panics
  claim identical(self, Games { ..old self, choices: @choices, playable_before: @playable_before })
  claim every lane in 0..lane_count {
    result[lane] < 4
      and if @lane(lane).has_stopped(batch) { result[lane] == Int(@lane(lane).reason(batch)) }
  }

  @count_choices(batch, @boards.other.any_seeds())
  var reasons = select(is_zero(@choices), numbered(:stuck), numbered(:cut_off))
  if batch.rules.ending == :either_row_empty {
    row_empty = is_zero(least(@boards.own.any_seeds(), @boards.other.any_seeds()))
    reasons = select(row_empty, numbered(:row_empty), reasons)
  }

  fullest = @fullest_store()
  select(lanes_where(lane => fullest[lane] > batch.most_stored), numbered(:target_reached), reasons)
}

inline fn numbered(reason: EndReason) -> Row { splat(u8(Int(reason))) }

inline fn Games.share_leftovers(edit self, rules: Rules, left_alone: Mask) {
  proved require @boards.fits(rules)

  claim never panics
  claim @boards.fits(rules) and identical(self, Games { ..old self, boards: @boards })
  claim every lane in 0..lane_count {
    before = (old self).lane(lane)
    if before.is_sound(rules) and is_mask(left_alone[lane]) {
      @boards.view(lane)
        == if left_alone[lane] == 255 or rules.leftovers == :uncounted {
          before.view
        } else {
          before.shared_out(rules)
        }
    }
  }

  // The lanes in which the player who would move next gets their own row, and the other row.
  moved_last = equal(@north_moved_last, @north_to_move)
  (gets_own, gets_other) = match rules.leftovers {
    :to_owner => (splat(255), splat(0))
    :to_other => (splat(0), splat(255))
    :to_last_mover => (moved_last, moved_last)
    :uncounted => return
  }

  shared = Run { start: splat(0), length: without(splat(255), left_alone) }
  (own, other) = (@boards.own.take_run(shared), @boards.other.take_run(shared))
  gain = add(only(own, gets_own), only(other, gets_other))
  @boards.own_store = add(@boards.own_store, gain)
  @boards.other_store = add(@boards.other_store, subtract(add(own, other), gain))
  prove every lane in 0..lane_count {
    before = (old self).lane(lane)
    if before.is_sound(rules) and is_mask(left_alone[lane]) {
      @boards.view(lane)
        == if left_alone[lane] == 255 { before.view } else { before.shared_out(rules) }
    }
  } by {
    before = (old self).lane(lane)
    model.holes_fit_a_byte(rules, before.view)
    prove shared.start[lane] == 0 and shared.length[lane] == 255 - left_alone[lane]
    if left_alone[lane] == 255 {
      prove @boards.own.lane(lane) == before.view.own
        and @boards.other.lane(lane) == before.view.other
      prove own[lane] == 0 and other[lane] == 0
    } else {
      prove own[lane] == before.view.own.sum() and other[lane] == before.view.other.sum()
      prove gain[lane] == before.standing().leftovers(rules, before.last_mover(), before.mover())
    }
  }
}
