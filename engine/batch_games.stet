// A batch's games while they're being played: the loop that steps them, and the survey before each
// step, which counts each mover's choices and finds the games that are over.
part of batch

// This is a local, so that its rows can be in registers.
type Games<room> {
  boards: Boards<room>,
  idle: Mask,
  dice: Dice,
  north_to_move: Mask,
  north_moved_last: Mask = splat(0),
  quiet_moves: Row,
  // Where a relay goes on from. It has no seeds in the lanes that are between moves.
  relay: Spot = Spot { place: splat(0), seeds: splat(0) },
  relays_left: Row = splat(0),
  // How many pits the mover may play, and how many of those come before each pit.
  choices: Row = splat(0),
  playable_before: [Row; room],
}

inline fn Games.new(batch: Batch, seeds: [u32; lane_count]) -> Games<room> {
  proved require room == batch.layout.pits or room == any_width

  claim never panics
  claim result.fits(batch)
  claim every lane in batch.size..lane_count { result.idle[lane] == 255 }
  claim every lane in 0..batch.size {
    if is_open(batch.rules, batch.column(lane)) {
      result.lane(lane).is_new(standing_in(batch.rules, batch.column(lane)), seeds[lane])
    }
  }

  (size, layout) = (u8(batch.size), batch.layout)
  var games = Games<room> {
    boards: Boards<room>.load(batch.rows[..layout.holes()]),
    idle: lanes_where(lane => u8.wrap(lane) >= size),
    dice: Dice(seeds),
    north_to_move: batch.rows[layout.turn()],
    quiet_moves: batch.rows[layout.quiet_moves()],
    playable_before: [splat(0); room],
  }

  spec loaded = games.boards
  games.boards.turn_round(lane => games.north_to_move[lane] != 0, batch.rules.direction == :opposed)

  // Each lane now shows its position as its mover sees it.
  prove every lane in 0..batch.size {
    games.boards.view(lane) == standing_in(batch.rules, batch.column(lane)).view
  } by {
    column_shows(batch, loaded, lane)
    snapshot_model.views_turn(batch.rules, batch.column(lane), :south)
    if games.north_to_move[lane] != 0 {
      turning_agrees(batch.rules, loaded.view(lane), games.boards.view(lane))
    }
  }

  games
}

// Steps until every lane is idle. `expected` is how the model's playout ends, for each lane in use.
inline fn Games.play_out(edit self, batch: Batch, expected: ProofOnly<List<Finish>>) {
  proved require @fits(batch), expected.size == batch.size
  proved require every lane in batch.size..lane_count { @idle[lane] == 255 }
  proved require every lane in 0..batch.size { @lane(lane).is_bound_for(batch, expected[lane]) }

  claim terminates
  claim never panics
  claim @fits(batch)
  claim every lane in 0..batch.size {
    @idle[lane] == 255 and @lane(lane).is_bound_for(batch, expected[lane])
  }

  spec var budget = most_steps
  loop {
    decreases budget
    invariant every lane in batch.size..lane_count { @idle[lane] == 255 }
    invariant every lane in 0..batch.size {
      @lane(lane).is_bound_for(batch, expected[lane])
        and (@idle[lane] == 255 or @lane(lane).steps_left(batch.rules) <= budget)
    }

    spec before = self
    @survey(batch)

    // The survey only idles the lanes that have stopped, and leaves the others ready for a step.
    prove every lane in 0..batch.size {
      @lane(lane).is_bound_for(batch, expected[lane])
        and (@idle[lane] == 255
          or (@idle[lane] == 0 and 0 < @lane(lane).steps_left(batch.rules) <= budget))
        and (@idle[lane] == 255 or @is_ready(batch.rules, lane))
    } by {
      survey_keeps_course(batch, before.lane(lane), @lane(lane), expected[lane])
    }

    if not any_lane(lane => @idle[lane] == 0) { break }
    spec surveyed = self
    @step(batch)

    // The step keeps each lane on the model's course, and brings its end nearer.
    prove every lane in 0..batch.size {
      @lane(lane).is_bound_for(batch, expected[lane])
        and (@idle[lane] == 255 or @lane(lane).steps_left(batch.rules) < budget)
    } by {
      step_keeps_course(batch, surveyed.lane(lane), @lane(lane), expected[lane])
    }

    spec budget -= 1
  }
}

// Counts each mover's choices, and idles the lanes whose games are over.
inline fn Games.survey(edit self, batch: Batch) {
  proved require @fits(batch)

  claim never panics
  claim @fits(batch) and identical(self, Games {
    ..old self,
    idle: @idle,
    choices: @choices,
    playable_before: @playable_before,
  })

  claim every lane in 0..lane_count {
    before = (old self).lane(lane)
    if before.idle == 255 {
      @idle[lane] == 255
    } else if before.is_sound(batch.rules) {
      @is_counted(batch.rules, lane)
        and @idle[lane] == if before.has_stopped(batch) { 255 } else { 0 }
    }
  }

  rules = batch.rules
  needs_other_seeds = rules.must_feed or rules.ending == :either_row_empty
  other_seeds = if needs_other_seeds { @boards.other.any_seeds() } else { splat(255) }
  @count_choices(batch, merge(other_seeds, @idle))

  // This is 0 if anything that the game needs has run out.
  var scarcest = least(@choices, excess(splat(rules.max_quiet_moves), @quiet_moves))
  if rules.ending == :either_row_empty { scarcest = least(scarcest, other_seeds) }
  fullest = @fullest_store()
  scarcest = by_lane(lane => if fullest[lane] > batch.most_stored { 0 } else { scarcest[lane] })

  // Between moves, it's 0 in just the lanes that the model would stop.
  prove every lane in 0..lane_count {
    if @idle[lane] == 0 and @lane(lane).is_sound(rules) {
      @is_counted(rules, lane)
        and (scarcest[lane] == 0 and @relay.seeds[lane] == 0) == @lane(lane).has_stopped(batch)
    }
  } by {
    game_model.seeds_give_choices(rules, @boards.view(lane))
  }

  @idle = merge(@idle, is_zero(merge(scarcest, @relay.seeds)))
}

// The duty to feed only counts in the lanes where `other_seeds` is 0.
inline fn Games.count_choices(edit self, batch: Batch, other_seeds: Row) {
  proved require @boards.fits(batch.rules)

  claim never panics
  claim identical(self, Games { ..old self, choices: @choices, playable_before: @playable_before })
  claim every lane in 0..lane_count {
    if @knows_feeding(batch.rules, other_seeds, lane) { @is_counted(batch.rules, lane) }
  }

  @choices = splat(0)
  if batch.rules.must_feed and any_lane(lane => other_seeds[lane] == 0) {
    // These are the most seeds that would stop short of an empty row.
    var too_few =
      by_lane(lane => if other_seeds[lane] == 0 { batch.ring.other_row -% 1 } else { 0 })
    for pit in 0..@boards.own.count() {
      invariant every lane in 0..lane_count {
        too_few[lane]
          == if other_seeds[lane] == 0 { max(batch.ring.other_row - 1 - pit, 0) } else { 0 }
      }

      invariant every lane in 0..lane_count {
        if @knows_feeding(batch.rules, other_seeds, lane) {
          @is_counted_up_to(batch.rules, lane, pit)
        }
      }

      @count_choice(pit, excess(@boards.own.rows[pit], too_few))
      too_few = excess(too_few, splat(1))
    }
  } else {
    for pit in 0..@boards.own.count() {
      invariant every lane in 0..lane_count {
        if @knows_feeding(batch.rules, other_seeds, lane) {
          @is_counted_up_to(batch.rules, lane, pit)
        }
      }

      @count_choice(pit, @boards.own.rows[pit])
    }
  }
}

inline fn Games.count_choice(edit self, pit: Int, playable_seeds: Row) {
  @playable_before[pit] = @choices
  @choices = add(@choices, least(playable_seeds, splat(1)))
}

inline fn Games.fullest_store(self) -> Row { greatest(@boards.own_store, @boards.other_store) }
