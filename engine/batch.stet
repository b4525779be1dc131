// Random playouts that run side by side, one in each lane.
//
// A step is one sowing in every lane. So a lane that's in a relay takes several steps for its move
// while its neighbors get on with theirs, and a pass takes a step too. A lane whose game has ended
// sits idle until they all have.
import ./board { Player }
import ./capturer { Capturer }
import ./dice
import ./game { EndReason, Game, Outcome, score }
import ./lanes {
  Mask, Row, add, any_lane, at_most, by_lane, equal, everywhere_if, is_zero, lane_count, merge,
  only, select, splat, subtract, toggle, without,
}
import ./ring { Ring, Spot, nowhere }
import ./rules { Rules }

pub type Batch {
  rules: Frozen<Rules>,
  capturer: Capturer?,
  ring: Ring,
  // A lane stops, as it would at a target, once one of its stores holds more than this.
  most_stored: u8,
  // How many lanes have been given a game.
  pub readonly size: Size = 0,
  counters: [u32; lane_count] = [0; lane_count],
  north_to_move: Mask = splat(0),
  quiet_moves: Row = splat(0),
  // Whether the player who is now to move also made the last move.
  moved_last: Mask = splat(0),
  // An EndReason's number, once the lane's game has ended.
  reasons: Row = splat(0),
}

pub fn Batch.new(take rules: Frozen<Rules>) -> Batch {
  Batch {
    capturer: rules.capture.map(rule => Capturer(rule)),
    ring: Ring(rules),
    most_stored: if rules.target is some(target) { target - 1 } else { 255 },
    rules,
  }
}

// A batch whose outcomes have only the right winner. Seeds never leave a store, so a lane can stop
// as soon as one holds more than half of them.
pub fn Batch.for_winners(game: Game) -> Batch {
  var batch = Batch(game.rules)
  batch.most_stored = min(batch.most_stored, game.board.total / 2)
  batch
}

pub fn Batch.clear(edit self) { @size = 0 }

// Gives a game the next few lanes, one for each seed. It has to be played by the batch's rules.
pub fn Batch.add(edit self, game: Game, seeds: [u32]) {
  require @size + seeds.size <= lane_count

  mover = game.turn() else panic("a game that's over has no playouts")
  is_clockwise = @rules.direction.is_clockwise_for(mover)
  (from, to) = (@size, @size + seeds.size)
  for owner in Player.all {
    for pit, count in game.row(owner) {
      @ring.holes[@ring.place_of(:pit(owner, pit), mover, is_clockwise)][from..to].fill(count)
    }

    @ring.holes[@ring.place_of(:store(owner), mover, is_clockwise)][from..to].fill(
      game.store(owner)
    )
  }

  @counters[from..to].copy_from(seeds)
  @north_to_move[from..to].fill(if mover == :north { 255 } else { 0 })
  @quiet_moves[from..to].fill(game.quiet_moves)
  @size = to
}

// How a lane's game ended, after `play_out`.
pub fn Batch.outcome(self, lane: Int) -> Outcome {
  require 0 <= lane < @size

  (own, other) = (@ring.holes[@ring.own_store][lane], @ring.holes[@ring.other_store][lane])
  (south, north) = if @north_to_move[lane] == 0 { (own, other) } else { (other, own) }
  score(@rules.goal, south, north, EndReason.all[@reasons[lane]])
}

// Plays every lane's game to its end.
pub simd fn Batch.play_out(edit self) {
  size = u8(@size)
  var playing = by_lane(lane => if u8.wrap(lane) < size { 255 } else { 0 })
  var relay = Spot { place: splat(nowhere), seeds: splat(0) }
  var relays_left = splat(0), passing = splat(0), stored_before = @stored()
  loop {
    // Lanes that are between moves either end, pass or choose a pit.
    survey = @survey()
    var between_moves = only(playing, is_zero(relay.seeds))
    ended = @end_games(between_moves, survey, passing)
    playing = without(playing, ended)
    if not any_lane(playing) { break }

    between_moves = without(between_moves, ended)
    passing = only(between_moves, is_zero(survey.choices))
    choosing = without(between_moves, passing)
    chosen = @choose_pits(choosing, survey)
    relays_left = select(choosing, splat(@rules.max_relays), subtract(relays_left, splat(1)))

    last = @ring.sow(Spot {
      place: only(chosen.place, relay.place),
      seeds: merge(chosen.seeds, relay.seeds),
    })

    captured = if @capturer is some(capturer) { capturer.apply(edit @ring, last) } else { splat(0) }

    in_own_store = equal(last.place, splat(@ring.own_store))
    in_store = merge(in_own_store, equal(last.place, splat(@ring.other_store)))
    stops =
      merge(merge(in_store, captured), merge(at_most(last.seeds, splat(1)), is_zero(relays_left)))
    relay = Spot { place: merge(last.place, stops), seeds: without(last.seeds, stops) }

    moved = without(only(playing, stops), passing)
    stored = @stored()
    @quiet_moves =
      select(moved, only(add(@quiet_moves, splat(1)), equal(stored, stored_before)), @quiet_moves)
    stored_before = select(moved, stored, stored_before)
    @moved_last = merge(@moved_last, moved)

    again = merge(
      only(in_own_store, everywhere_if(@rules.extra_turn_in_store)),
      only(captured, everywhere_if(@rules.extra_turn_on_capture)),
    )

    @hand_over(merge(without(moved, again), passing))
  }

  @share_leftovers()
}

inline fn Batch.stored(self) -> Row {
  add(@ring.holes[@ring.own_store], @ring.holes[@ring.other_store])
}

// What each lane's mover has to choose from.
type Survey { choices: Row, other_is_empty: Mask, must_feed: Mask }

inline fn Batch.survey(self) -> Survey {
  other_is_empty = is_zero(@ring.row_total(@ring.other_row))
  must_feed = only(other_is_empty, everywhere_if(@rules.must_feed))
  var choices = splat(@ring.pits)
  for pit, seeds in @ring.holes[..@ring.pits] {
    choices = add(choices, @is_unplayable(pit, seeds, must_feed))
  }

  Survey { choices, other_is_empty, must_feed }
}

inline fn Batch.is_unplayable(self, pit: Int, seeds: Row, must_feed: Mask) -> Mask {
  holes_before_other_row = u8.wrap(@ring.other_row - 1 - pit)
  at_most(seeds, only(splat(holes_before_other_row), must_feed))
}

// Returns those of the given lanes whose games are over, and notes why. Where there are several
// reasons, the later ones here take priority.
inline fn Batch.end_games(edit self, lanes: Mask, survey: Survey, just_passed: Mask) -> Mask {
  is_stuck = is_zero(survey.choices)
  cut_off = without(at_most(splat(@rules.max_quiet_moves), @quiet_moves), is_stuck)
  stuck = only(is_stuck, merge(just_passed, everywhere_if(@rules.ending != :both_stuck)))
  row_empty =
    only(merge(is_stuck, survey.other_is_empty), everywhere_if(@rules.ending == :either_row_empty))
  (own, other) = (@ring.holes[@ring.own_store], @ring.holes[@ring.other_store])
  target_reached = without(
    splat(255),
    only(at_most(own, splat(@most_stored)), at_most(other, splat(@most_stored))),
  )

  var reason = select(stuck, numbered(:stuck), numbered(:cut_off))
  reason = select(row_empty, numbered(:row_empty), reason)
  reason = select(target_reached, numbered(:target_reached), reason)
  ended = only(lanes, merge(merge(cut_off, stuck), merge(row_empty, target_reached)))
  @reasons = select(ended, reason, @reasons)
  ended
}

inline fn numbered(reason: EndReason) -> Row { splat(u8(Int(reason))) }

// Rolls the dice in some lanes, and finds the playable pit that each roll stands for.
inline fn Batch.choose_pits(edit self, choosing: Mask, survey: Survey) -> Spot {
  for lane in 0..lane_count {
    @counters[lane] = @counters[lane] +% if choosing[lane] != 0 { dice.stride } else { 0 }
  }

  // A roll counts pits from the mover's left, which is the far end for one who sows clockwise.
  roll = by_lane(lane => dice.roll(@counters[lane], survey.choices[lane]))
  from_far_end = subtract(subtract(survey.choices, splat(1)), roll)
  is_clockwise = select(
    @north_to_move,
    everywhere_if(@rules.direction.is_clockwise_for(:north)),
    everywhere_if(@rules.direction.is_clockwise_for(:south)),
  )

  // No row is long enough to count 255 down to 0.
  var to_skip = select(choosing, select(is_clockwise, from_far_end, roll), splat(255))
  var place = splat(nowhere), handful = splat(0)
  for pit, seeds in @ring.holes[..@ring.pits] {
    is_playable = without(splat(255), @is_unplayable(pit, seeds, survey.must_feed))
    is_chosen = only(is_playable, is_zero(to_skip))
    place = select(is_chosen, splat(u8.wrap(pit)), place)
    handful = merge(handful, only(seeds, is_chosen))
    to_skip = add(to_skip, is_playable)
  }

  Spot { place, seeds: handful }
}

inline fn Batch.hand_over(edit self, lanes: Mask) {
  @ring.turn_round(lanes)
  @north_to_move = toggle(@north_to_move, lanes)
  @moved_last = toggle(@moved_last, lanes)
}

inline fn Batch.share_leftovers(edit self) {
  // The lanes in which the player who would move next gets their own row, and the other row.
  (gets_own, gets_other) = match @rules.leftovers {
    :to_owner => (splat(255), splat(0))
    :to_other => (splat(0), splat(255))
    :to_last_mover => (@moved_last, @moved_last)
    :uncounted => return
  }

  left_alone = equal(@reasons, numbered(:target_reached))
  for (start, gets) in [(u8(0), gets_own), (@ring.other_row, gets_other)] {
    seeds = without(@ring.row_total(start), left_alone)
    for edit row in @ring.holes[start..start + @ring.pits] { row = only(row, left_alone) }
    @ring.holes[@ring.own_store] = add(@ring.holes[@ring.own_store], only(seeds, gets))
    @ring.holes[@ring.other_store] = add(@ring.holes[@ring.other_store], without(seeds, gets))
  }
}

// Plays a random game from this position for each seed, and returns how they ended.
pub fn playouts(game: Game, seeds: [u32]) -> List<Outcome> {
  tested claim same as plain_playouts

  if game.outcome() is some(outcome) { return List.filled(seeds.size, outcome) }
  var batch = Batch(game.rules), outcomes = List<Outcome>()
  for some_seeds in seeds.chunks(lane_count) {
    batch.clear()
    batch.add(game, some_seeds)
    batch.play_out()
    for lane in 0..batch.size { outcomes.push(batch.outcome(lane)) }
  }

  outcomes
}

// The same, one game at a time.
pub fn plain_playouts(game: Game, seeds: [u32]) -> List<Outcome> {
  seeds.map(seed => {
    var alone = copy game
    alone.play_out(seed)
  })
}
