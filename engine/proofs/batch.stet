// Why each lane plays the model's game, and comes to its end.
part of batch

// All that one lane holds, apart from the count of its choices.
spec data Lane {
  view: View,
  idle: Int,
  north_to_move: Int,
  north_moved_last: Int,
  quiet_moves: Int,
  counter: u32,
  relay_place: Int,
  relay_seeds: Int,
  relays_left: Int,
}

spec fn Games.lane(self, lane: Int) -> Lane {
  require 0 <= lane < lane_count

  Lane {
    view: @boards.view(lane),
    idle: @idle[lane],
    north_to_move: @north_to_move[lane],
    north_moved_last: @north_moved_last[lane],
    quiet_moves: @quiet_moves[lane],
    counter: @dice.counter(lane),
    relay_place: @relay.place[lane],
    relay_seeds: @relay.seeds[lane],
    relays_left: @relays_left[lane],
  }
}

spec fn Games.fits(self, batch: Batch) -> Bool { @boards.fits(batch.rules) and @dice.is_drawn() }

spec fn is_mask(byte: Int) -> Bool { byte == 0 or byte == 255 }

spec fn Lane.in_relay(self) -> Bool { @relay_seeds != 0 }

spec fn Lane.mover(self) -> Player {
  if @north_to_move == 0 { :south } else { :north }
}

spec fn Lane.last_mover(self) -> Player {
  if @north_moved_last == 0 { :south } else { :north }
}

spec fn Lane.is_sound(self, rules: Rules) -> Bool {
  @view.is_valid(rules)
    and is_mask(@idle)
    and is_mask(@north_to_move)
    and is_mask(@north_moved_last)
    and 0 <= @quiet_moves <= 255
    and if @in_relay() {
      @idle == 0
        and rules.max_relays > 0
        and is_pit(rules, @relay_place)
        and @relay_seeds == @view.at(rules, @relay_place)
        and 1 <= @relays_left <= 255
        and @north_moved_last == @north_to_move
    }
}

// In a relay, 255 quiet moves stands for a move that has already stored a seed.
spec fn Lane.standing(self) -> Standing {
  quiet_moves = if @in_relay() and @quiet_moves == 255 { -1 } else { @quiet_moves }
  Standing { view: @view, mover: @mover(), quiet_moves }
}

// The game once any relay has ended.
spec fn Lane.between_moves(self, rules: Rules) -> Standing {
  require @is_sound(rules)
  claim result.view.is_valid(rules)
    and result.view.total() == @view.total()
    and result.quiet_moves >= 0

  if @in_relay() { @standing().after(rules, @relay_place, @relays_left - 1) } else { @standing() }
}

// How the model's playout would end from here.
spec fn Lane.outlook(self, rules: Rules) -> Finish {
  require @is_sound(rules)

  @between_moves(rules).played_out(rules, @last_mover(), @counter)
}

const most_steps = 257 * 256 * 256

spec fn Lane.steps_left(self, rules: Rules) -> Int {
  opaque

  require @is_sound(rules)
  claim 0 < result <= most_steps

  1 + 257 * @between_moves(rules).most_moves_left() + if @in_relay() { @relays_left } else { 0 }
}

spec fn Lane.is_past(self, most_stored: Int) -> Bool {
  max(@view.own_store, @view.other_store) > most_stored
}

spec fn Lane.has_stopped(self, batch: Batch) -> Bool {
  not @in_relay()
    and (@is_past(batch.most_stored) or @standing().end_reason(batch.rules) is not none)
}

spec fn Lane.reason(self, batch: Batch) -> EndReason {
  if @is_past(batch.most_stored) {
    :target_reached
  } else {
    @standing().end_reason(batch.rules) else :cut_off
  }
}

spec fn Lane.finish(self, batch: Batch) -> Finish {
  require @is_sound(batch.rules)

  @standing().finish(batch.rules, @last_mover(), @reason(batch))
}

// Whether a stopped game is the one that ends like this, or one on the way there.
spec fn leads_to(rules: Rules, standing: Standing, last_mover: Player, end: Finish) -> Bool {
  opaque

  standing.view.is_valid(rules)
    and end.view.is_valid(rules)
    and end.view.total() == standing.view.total()
    and end.view.own_store >= standing.store(:south)
    and end.view.other_store >= standing.store(:north)
    and if standing.end_reason(rules) is some(reason) {
      end == standing.finish(rules, last_mover, reason)
    }
}

// What stays true of each lane from its first step to its last.
spec fn Lane.is_bound_for(self, batch: Batch, end: Finish) -> Bool {
  opaque

  claim if result {
    @is_sound(batch.rules) and (@idle == 0 or @has_stopped(batch))
  }

  @is_sound(batch.rules)
    and @view.total() == batch.rules.seed_count()
    and if @idle == 0 {
      @outlook(batch.rules) == end
    } else {
      @has_stopped(batch) and leads_to(batch.rules, @standing(), @last_mover(), end)
    }
}

// Loading and saving.

proof fn column_shows<room>(batch: Batch, boards: Boards<room>, lane: Int) {
  require 0 <= lane < lane_count, boards.fits(batch.rules), boards.is_in(batch.rows)
  claim view_in(batch.rules, batch.column(lane), :south) == boards.view(lane)
}

proof fn turning_agrees(rules: Rules, before: View, after: View) {
  require before.has_shape(rules), ring.is_turned(before, after, rules.direction == :opposed)
  claim after == turned(rules, before)
}

spec fn Lane.is_new(self, start: Standing, seed: u32) -> Bool {
  @idle == 0
    and not @in_relay()
    and is_mask(@north_to_move)
    and @north_moved_last == 0
    and @quiet_moves <= 255
    and @standing() == start
    and @counter == seed +% dice.stride
}

proof fn lane_begins(batch: Batch, lane: Lane, start: Standing, seed: u32) {
  require lane.is_new(start, seed),
    start.goes_on(batch.rules),
    start.view.total() == batch.rules.seed_count()
  claim lane.is_bound_for(batch, start.played_out(batch.rules, :south, seed +% dice.stride))
}

// Stopping early leaves the winner as it is, since the other score can never catch up.
proof fn lane_ends(batch: Batch, lane: Lane, end: Finish, expected: Finish) {
  require lane.idle == 255, lane.is_bound_for(batch, expected), end == lane.finish(batch)
  claim end.view.total() == batch.rules.seed_count()
  claim end.winner(batch.rules) == expected.winner(batch.rules)
  claim if batch.plays_to_the_end() { end == expected }

  model.holes_fit_a_byte(batch.rules, expected.view)
}

// The board once its rows have been shared out.
spec fn Lane.shared_out(self, rules: Rules) -> View {
  require @is_sound(rules)

  View {
    own: model.emptied(@view.own, 0, rules.pits_per_side),
    other: model.emptied(@view.other, 0, rules.pits_per_side),
    own_store: @view.own_store + @standing().leftovers(rules, @last_mover(), @mover()),
    other_store: @view.other_store + @standing().leftovers(rules, @last_mover(), @mover().other),
  }
}

proof fn leftovers_fit_a_byte<room>(games: Games<room>, rules: Rules) {
  claim every lane in 0..lane_count {
    view = games.lane(lane).view
    if games.lane(lane).is_sound(rules) {
      view.own.sum() >= 0 and view.other.sum() >= 0 and view.total() <= 255
    }
  }
}

proof fn lane_is_settled(batch: Batch, lane: Lane, shared: View, end: View, reason: Int) {
  spec rules = batch.rules

  require lane.is_sound(rules), reason == Int(lane.reason(batch))
  require shared
    == if reason == 0 or rules.leftovers == :uncounted { lane.view } else { lane.shared_out(rules) }
  require if lane.north_to_move == 0 {
    end == shared
  } else {
    ring.is_turned(shared, end, rules.direction == :opposed)
  }

  claim Finish { view: end, reason: EndReason.all[reason] } == lane.finish(batch)

  if lane.north_to_move != 0 { turning_agrees(rules, shared, end) }
}

// Counting the choices.

spec fn Games.knows_feeding(self, rules: Rules, other_seeds: Row, lane: Int) -> Bool {
  require 0 <= lane < lane_count

  not rules.must_feed or (other_seeds[lane] == 0) == is_empty(@boards.other.lane(lane))
}

spec fn Games.is_counted_up_to(self, rules: Rules, lane: Int, end: Int) -> Bool {
  require 0 <= lane < lane_count

  end <= @boards.own.count()
    and @choices[lane] == playable_before(rules, @boards.view(lane), end)
    and every pit in 0..end {
      @playable_before[pit][lane] == playable_before(rules, @boards.view(lane), pit)
    }
}

spec fn Games.is_counted(self, rules: Rules, lane: Int) -> Bool {
  require 0 <= lane < lane_count

  @is_counted_up_to(rules, lane, rules.pits_per_side)
}

proof fn survey_keeps_course(batch: Batch, before: Lane, after: Lane, end: Finish) {
  require before.is_bound_for(batch, end)
  require after == Lane {
    ..before,
    idle: if before.idle == 255 or before.has_stopped(batch) { 255 } else { 0 },
  }

  claim after.is_bound_for(batch, end)
  claim after.idle == 255 or (after == before and (after.in_relay() or after.can_pick(batch.rules)))
}

// A step, stage by stage.

spec fn Lane.can_pick(self, rules: Rules) -> Bool {
  is_mask(@north_to_move) and @standing().goes_on(rules)
}

spec fn Lane.pick(self, rules: Rules) -> Int {
  require @can_pick(rules)

  @standing().pick(rules, @counter)
}

spec fn Games.can_roll(self, rules: Rules, lane: Int) -> Bool {
  require 0 <= lane < lane_count

  @lane(lane).can_pick(rules) and @is_counted(rules, lane)
}

spec fn Games.is_ready(self, rules: Rules, lane: Int) -> Bool {
  require 0 <= lane < lane_count

  @lane(lane).in_relay() or @can_roll(rules, lane)
}

spec fn Games.can_step(self, rules: Rules, lane: Int) -> Bool {
  require 0 <= lane < lane_count

  @lane(lane).is_sound(rules) and (@lane(lane).idle == 255 or @is_ready(rules, lane))
}

// Whether each lane's roll is the number of playable pits before the one that the model picks.
spec fn Games.has_rolled(self, rules: Rules, roll: Row) -> Bool {
  every lane in 0..lane_count {
    if @can_roll(rules, lane) {
      roll[lane] == playable_before(rules, @boards.view(lane), @lane(lane).pick(rules))
    }
  }
}

proof fn rolls_reach_the_picks<room>(games: Games<room>, rules: Rules, roll: Row) {
  require games.boards.fits(rules), games.has_rolled(rules, roll)
  claim every lane in 0..lane_count {
    if games.can_roll(rules, lane) {
      every pit in 0..games.boards.own.count() {
        (games.playable_before[pit][lane] <= roll[lane]) == (pit <= games.lane(lane).pick(rules))
      }
    }
  } by {
    rank_is_reached(rules, games.boards.view(lane), games.lane(lane).pick(rules))
  }
}

proof fn rank_is_reached(rules: Rules, view: View, place: Int) {
  require view.is_playable(rules, place)
  claim every pit in 0..127 {
    (playable_before(rules, view, pit) <= playable_before(rules, view, place)) == (pit <= place)
  }
}

spec fn has_chosen(rules: Rules, before: Lane, after: Lane, place: Int, seeds: Int) -> Bool {
  after == Lane { ..before, counter: after.counter, relays_left: after.relays_left }
    and if before.idle == 255 {
      model.in_own_row(rules, place)
    } else if before.in_relay() {
      place == before.relay_place
        and seeds == before.relay_seeds
        and after.counter == before.counter
        and after.relays_left == before.relays_left - 1
    } else {
      before.can_pick(rules)
        and place == before.pick(rules)
        and seeds == before.view.own[place]
        and after.counter == before.counter +% dice.stride
        and (rules.max_relays == 0 or after.relays_left == rules.max_relays)
    }
}

spec fn has_sown(rules: Rules, before: Lane, place: Int, sown: View, last: Int) -> Bool {
  before.view.is_valid(rules)
    and is_pit(rules, place)
    and if before.idle == 255 {
      sown == before.view and last == 255
    } else {
      seeds = before.view.at(rules, place)
      sown == before.view.sown(rules, place, seeds) and last == model.landing(rules, place, seeds)
    }
}

spec fn has_gone_on(
  rules: Rules,
  before: Lane,
  after: Lane,
  last: Int,
  won: Int,
  landed: Int,
  stored_before: Int,
  unmoved: Int,
) -> Bool {
  goes_on = rules.max_relays > 0 and won == 0 and landed > 1 and before.relays_left > 0
  marked = if before.view.stored() % 256 == stored_before { before.quiet_moves } else { 255 }
  if is_mask(before.idle) {
    (unmoved == 0) == (before.idle == 0 and not goes_on)
      and after == Lane {
        ..before,
        relay_place: if rules.max_relays > 0 { last } else { before.relay_place },
        relay_seeds: if goes_on {
          landed
        } else if rules.max_relays > 0 {
          0
        } else {
          before.relay_seeds
        },
        quiet_moves: if unmoved == 0 { (marked + 1) % 256 } else { marked },
        north_moved_last: if before.idle == 0 {
          before.north_to_move
        } else {
          before.north_moved_last
        },
      }
  }
}

spec fn earns_a_turn(rules: Rules, last: Int, won: Int) -> Bool {
  (rules.extra_turn_in_store and model.is_own_store(rules, last))
    or (rules.extra_turn_on_capture and won != 0)
}

spec fn turn_changes(rules: Rules, view: View, last: Int, won: Int) -> Bool {
  again = earns_a_turn(rules, last, won)
  again == (rules.ending == :both_stuck and is_empty(if again { view.own } else { view.other }))
}

spec fn has_handed_over(
  rules: Rules,
  before: Lane,
  after: Lane,
  unmoved: Int,
  last: Int,
  won: Int,
) -> Bool {
  before.view.has_shape(rules)
    and after
      == if unmoved == 0 and turn_changes(rules, before.view, last, won) {
        Lane {
          ..before,
          view: turned(rules, before.view),
          north_to_move: 255 - before.north_to_move,
        }
      } else {
        before
      }
}

// An idle lane stays as it is. Any other has made a sowing of its relay, or of the model's next
// move.
spec fn has_stepped(rules: Rules, before: Lane, after: Lane) -> Bool {
  opaque

  before.is_sound(rules)
    and after.is_sound(rules)
    and after.idle == before.idle
    and if before.idle == 255 {
      after.standing() == before.standing() and after.last_mover() == before.last_mover()
    } else if before.in_relay() {
      after.between_moves(rules) == before.between_moves(rules)
        and after.last_mover() == before.mover()
        and after.counter == before.counter
        and (not after.in_relay() or after.relays_left < before.relays_left)
    } else {
      before.can_pick(rules)
        and after.between_moves(rules)
          == before.standing().after(rules, before.pick(rules), rules.max_relays)
        and after.last_mover() == before.mover()
        and after.counter == before.counter +% dice.stride
    }
}

// One sowing of a move, for a whole game.
proof fn standing_goes(rules: Rules, standing: Standing, place: Int, relays: Int) {
  require standing.view.is_valid(rules), is_pit(rules, place), standing.view.at(rules, place) > 0

  spec seeds = standing.view.at(rules, place)
  spec sown = standing.view.sown(rules, place, seeds)
  spec last = model.landing(rules, place, seeds)
  spec view = sown.captured(rules, last)
  spec won = view.own_store - sown.own_store
  spec quiet_moves = if view.stored() > standing.view.stored() { -1 } else { standing.quiet_moves }

  claim standing.after(rules, place, relays)
    == if is_pit(rules, last) and won == 0 and relays > 0 and sown.at(rules, last) > 1 {
      Standing { view, mover: standing.mover, quiet_moves }.after(rules, last, relays - 1)
    } else {
      Standing { view, mover: standing.mover, quiet_moves: quiet_moves + 1 }.handed_over(
        rules,
        earns_a_turn(rules, last, won),
      )
    }

  if is_pit(rules, last) { prove sown.at(rules, last) >= 1 }
}

proof fn stages_make_a_step(
  rules: Rules,
  before: Lane,
  chosen: Lane,
  sown: View,
  captured: Lane,
  counted: Lane,
  after: Lane,
  place: Int,
  seeds: Int,
  last: Int,
  won: Int,
  landed: Int,
  stored_before: Int,
  unmoved: Int,
) {
  require before.is_sound(rules),
    has_chosen(rules, before, chosen, place, seeds),
    has_sown(rules, before, place, sown, last)
  require captured == Lane { ..chosen, view: sown.captured(rules, last) }
  require won == captured.view.own_store - sown.own_store,
    stored_before == before.view.stored() % 256
  require if rules.max_relays > 0 {
    landed == if is_pit(rules, last) { sown.at(rules, last) } else { 0 }
  }

  require has_gone_on(rules, captured, counted, last, won, landed, stored_before, unmoved)
  require has_handed_over(rules, counted, after, unmoved, last, won)
  claim has_stepped(rules, before, after)

  model.holes_fit_a_byte(rules, before.view)
  model.holes_fit_a_byte(rules, captured.view)
  if before.idle != 255 {
    relays = if before.in_relay() { before.relays_left - 1 } else { Int(rules.max_relays) }
    standing_goes(rules, before.standing(), place, relays)
    prove after.is_sound(rules)
  }
}

// The games at the start of a step, and after each of its stages.
spec data Stages<room> {
  before: Games<room>,
  chosen: Games<room>,
  sown: Boards<room>,
  captured: Games<room>,
  counted: Games<room>,
  after: Games<room>,
}

proof fn lanes_have_stepped<room>(
  batch: Batch,
  stages: Stages<room>,
  origin: Spot,
  last: Row,
  won: Row,
  landed: Row,
  stored_before: Row,
  unmoved: Row,
) {
  spec rules = batch.rules
  spec (before, chosen, sown) = (stages.before, stages.chosen, stages.sown)
  spec (captured, counted, after) = (stages.captured, stages.counted, stages.after)

  require every lane in 0..lane_count {
    if before.can_step(rules, lane) {
      has_chosen(
        rules,
        before.lane(lane),
        chosen.lane(lane),
        origin.place[lane],
        origin.seeds[lane],
      )
        and has_sown(rules, before.lane(lane), origin.place[lane], sown.view(lane), last[lane])
        and sown.view(lane).is_valid(rules)
        and captured.lane(lane)
          == Lane { ..chosen.lane(lane), view: sown.view(lane).captured(rules, last[lane]) }
        and won[lane] == captured.lane(lane).view.own_store - sown.view(lane).own_store
        and stored_before[lane] == before.lane(lane).view.stored() % 256
        and if rules.max_relays > 0 {
          landed[lane]
            == if is_pit(rules, last[lane]) { sown.view(lane).at(rules, last[lane]) } else { 0 }
        }
    }
  }

  require every lane in 0..lane_count {
    has_gone_on(
      rules,
      captured.lane(lane),
      counted.lane(lane),
      last[lane],
      won[lane],
      landed[lane],
      stored_before[lane],
      unmoved[lane],
    )
      and has_handed_over(
        rules,
        counted.lane(lane),
        after.lane(lane),
        unmoved[lane],
        last[lane],
        won[lane],
      )
  }

  claim every lane in 0..lane_count {
    if before.can_step(rules, lane) { has_stepped(rules, before.lane(lane), after.lane(lane)) }
  } by {
    stages_make_a_step(
      rules,
      before.lane(lane),
      chosen.lane(lane),
      sown.view(lane),
      captured.lane(lane),
      counted.lane(lane),
      after.lane(lane),
      origin.place[lane],
      origin.seeds[lane],
      last[lane],
      won[lane],
      landed[lane],
      stored_before[lane],
      unmoved[lane],
    )
  }
}

proof fn step_keeps_course(batch: Batch, before: Lane, after: Lane, end: Finish) {
  require before.is_bound_for(batch, end), has_stepped(batch.rules, before, after)
  claim after.is_bound_for(batch, end)
  claim after.idle == 255 or after.steps_left(batch.rules) < before.steps_left(batch.rules)
}
