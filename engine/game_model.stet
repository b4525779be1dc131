// The rules of a whole game, written out for the claims: turns, endings, scoring and random play.
// model.stet has those of one move. None of this is compiled.
import ./board { Player }
import ./dice
import ./game { EndReason, Outcome }
import ./model { View, is_empty, is_pit, sows_leftward }
import ./rules { Rules }

// The same board, as the other player sees it.
pub spec fn turned(rules: Rules, view: View) -> View {
  opaque

  require view.has_shape(rules)
  claim result.has_shape(rules) and result.is_valid(rules) == view.is_valid(rules)
  claim result.own_store == view.other_store and result.other_store == view.own_store
  claim result.own.sum() == view.other.sum() and result.other.sum() == view.own.sum()
  claim is_empty(result.own) == is_empty(view.other)
    and is_empty(result.other) == is_empty(view.own)
  claim every pit in 0..view.own.size {
    was = if rules.direction == :opposed { view.own.size - 1 - pit } else { pit }
    result.own[pit] == view.other[was] and result.other[pit] == view.own[was]
  }

  is_opposed = rules.direction == :opposed
  View {
    own: if is_opposed { view.other.reversed() } else { view.other },
    other: if is_opposed { view.own.reversed() } else { view.own },
    own_store: view.other_store,
    other_store: view.own_store,
  }
}

// How many of the places before `end` may be played.
pub spec fn playable_before(rules: Rules, view: View, end: Int) -> Int {
  decreases end
  claim 0 <= result <= max(end, 0)
  claim (result > 0) == any place in 0..end { view.is_playable(rules, place) }

  if end <= 0 { return 0 }
  playable_before(rules, view, end - 1) + Int(view.is_playable(rules, end - 1))
}

pub spec fn choices(rules: Rules, view: View) -> Int {
  playable_before(rules, view, rules.pits_per_side)
}

// The playable place that has `rank` others before it, among those before `end`.
pub spec fn nth_playable(rules: Rules, view: View, rank: Int, end: Int) -> Int {
  require 0 <= rank < playable_before(rules, view, end)
  decreases end
  claim 0 <= result < end and view.is_playable(rules, result)
  claim playable_before(rules, view, result) == rank

  if rank < playable_before(rules, view, end - 1) {
    return nth_playable(rules, view, rank, end - 1)
  }

  end - 1
}

// A game between two moves, which may have just ended.
pub spec data Standing { view: View, mover: Player, quiet_moves: Int }

// How many of the pits to the left of this one may be played.
pub spec fn Standing.playable_left_of(self, rules: Rules, pit: Int) -> Int {
  if not sows_leftward(rules, @mover) { return playable_before(rules, @view, pit) }
  choices(rules, @view) - playable_before(rules, @view, rules.pits_per_side - pit)
}

pub spec fn Standing.end_reason(self, rules: Rules) -> EndReason? {
  if rules.target is some(target) and max(@view.own_store, @view.other_store) >= target {
    return :target_reached
  }

  if rules.ending == :either_row_empty and (is_empty(@view.own) or is_empty(@view.other)) {
    return :row_empty
  }

  if choices(rules, @view) == 0 { return :stuck }
  if @quiet_moves >= rules.max_quiet_moves { :cut_off } else { none }
}

pub spec fn Standing.goes_on(self, rules: Rules) -> Bool {
  @view.is_valid(rules) and @quiet_moves >= 0 and @end_reason(rules) is none
}

// Whose turn it is once a move has left this board. With `both_stuck`, an empty row passes.
pub spec fn Standing.handed_over(self, rules: Rules, again: Bool) -> Standing {
  require @view.has_shape(rules)

  passes = rules.ending == :both_stuck and is_empty(if again { @view.own } else { @view.other })
  if again != passes { return self }
  Standing { ..self, view: turned(rules, @view), mover: @mover.other }
}

// The game after a move from this place, with up to this many relays.
pub spec fn Standing.after(self, rules: Rules, origin: Int, relays: Int) -> Standing {
  opaque

  require @view.is_valid(rules), is_pit(rules, origin)
  claim result.view.is_valid(rules) and result.view.total() == @view.total()
  claim result.view.stored() >= @view.stored()
  claim result.quiet_moves
    == if result.view.stored() > @view.stored() { 0 } else { @quiet_moves + 1 }
  claim every player: Player { result.store(player) >= @store(player) }

  move = @view.moved(rules, origin, relays)
  quiet_moves = if move.view.stored() > @view.stored() { 0 } else { @quiet_moves + 1 }
  Standing { view: move.view, mover: @mover, quiet_moves }.handed_over(rules, move.again)
}

pub spec fn Standing.store(self, player: Player) -> Int {
  if player == @mover { @view.own_store } else { @view.other_store }
}

pub spec fn Standing.seen_by_south(self, rules: Rules) -> View {
  require @view.has_shape(rules)

  if @mover == :south { @view } else { turned(rules, @view) }
}

// How a game ended, with the board as South sees it.
pub spec data Finish { view: View, reason: EndReason }

// What a player gets of the seeds that are left in the rows.
pub spec fn Standing.leftovers(self, rules: Rules, last_mover: Player, player: Player) -> Int {
  (own, other) = (@view.own.sum(), @view.other.sum())
  match rules.leftovers {
    :to_owner => if player == @mover { own } else { other }
    :to_other => if player == @mover { other } else { own }
    :to_last_mover => if player == last_mover { own + other } else { 0 }
    :uncounted => 0
  }
}

pub spec fn Standing.finish(self, rules: Rules, last_mover: Player, reason: EndReason) -> Finish {
  require @view.is_valid(rules)
  claim result.view.follows(rules, @seen_by_south(rules))

  if reason == :target_reached or rules.leftovers == :uncounted {
    return Finish { view: @seen_by_south(rules), reason }
  }

  nothing = model.emptied(@view.own, 0, rules.pits_per_side)
  view = View {
    own: nothing,
    other: nothing,
    own_store: @store(:south) + @leftovers(rules, last_mover, :south),
    other_store: @store(:north) + @leftovers(rules, last_mover, :north),
  }

  Finish { view, reason }
}

// The score of a player who ends with this many seeds in their store.
pub spec fn score_of(rules: Rules, player: Player, stored: Int) -> Int {
  bonus = rules.bonus else return stored
  if bonus.player != player { return stored }
  match rules.goal {
    :most_seeds => stored + bonus.points
    :fewest_seeds => stored - bonus.points
  }
}

pub spec fn Finish.winner(self, rules: Rules) -> Player? {
  lead = score_of(rules, :south, @view.own_store) - score_of(rules, :north, @view.other_store)
  if lead == 0 { return none }
  match rules.goal {
    :most_seeds => if lead > 0 { :south } else { :north }
    :fewest_seeds => if lead < 0 { :south } else { :north }
  }
}

pub spec fn Finish.has_outcome(self, rules: Rules, outcome: Outcome) -> Bool {
  outcome.south == @view.own_store
    and outcome.north == @view.other_store
    and outcome.south_score == score_of(rules, :south, @view.own_store)
    and outcome.north_score == score_of(rules, :north, @view.other_store)
    and outcome.winner == @winner(rules)
    and outcome.reason == @reason
}

// The place that a playout chooses by this counter. A roll counts from the mover's left.
pub spec fn Standing.pick(self, rules: Rules, counter: u32) -> Int {
  require @goes_on(rules)
  claim 0 <= result < rules.pits_per_side and @view.is_playable(rules, result)

  count = choices(rules, @view)
  roll = Int(dice.roll(counter, u8(count)))
  rank = if sows_leftward(rules, @mover) { count - 1 - roll } else { roll }
  nth_playable(rules, @view, rank, rules.pits_per_side)
}

// Seeds never leave a store, and each that's still in a pit can put off the cut-off only once.
pub spec fn Standing.most_moves_left(self) -> Int {
  (255 - @view.stored()) * 256 + max(255 - @quiet_moves, 0)
}

// How a playout ends, if its next roll is by this counter.
pub spec fn Standing.played_out(self, rules: Rules, last_mover: Player, counter: u32) -> Finish {
  opaque

  require @view.is_valid(rules), @quiet_moves >= 0
  decreases @most_moves_left()

  // A playout neither creates nor loses a seed, and takes none from a store.
  claim result.view.is_valid(rules) and result.view.total() == @view.total()
  claim result.view.own_store >= @store(:south) and result.view.other_store >= @store(:north)

  if @end_reason(rules) is some(reason) { return @finish(rules, last_mover, reason) }
  next = @after(rules, @pick(rules, counter), rules.max_relays)
  next.played_out(rules, @mover, counter +% dice.stride)
}

pub proof fn seeds_give_choices(rules: Rules, view: View) {
  require view.is_valid(rules)
  claim if is_empty(view.own) {
    choices(rules, view) == 0
  } else if not is_empty(view.other) {
    choices(rules, view) > 0
  }
}

pub proof fn playable_before_grows(rules: Rules, view: View, from: Int, to: Int) {
  require from <= to
  decreases to - from
  claim playable_before(rules, view, from) <= playable_before(rules, view, to)

  if from < to { playable_before_grows(rules, view, from, to - 1) }
}

// Only one playable place has a given number of others before it.
pub proof fn rank_decides(rules: Rules, view: View, a: Int, b: Int) {
  require view.is_playable(rules, a), view.is_playable(rules, b)
  require playable_before(rules, view, a) == playable_before(rules, view, b)
  claim a == b
}
