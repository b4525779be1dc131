// Why a move on a snapshot is the model's.
part of snapshot

spec fn Side.is_for(self, rules: Rules, player: Player) -> Bool {
  1 <= rules.pits_per_side <= 126
    and @first_pit == first_pit(rules, player)
    and @store == store_of(rules, player)
    and @goes_backward == goes_backward(rules, player)
    and (every place in 0..ring_size(rules) { @route[place] == hole_at(rules, player, place) })
    and (every place in 0..ring_size(rules) {
      @route[ring_size(rules) + place] == hole_at(rules, player, place)
    })
    and (every hole in 0..256 { @place[hole] == place_at(rules, player, hole) })
    and every hole in 0..256 {
      has_bit(@row_bits[hole / chunk], hole % chunk) == is_in_row(rules, player, hole)
    }
}

// Taking a snapshot.

spec fn Referee.has_side(self, position: Snapshot, game: Game, owner: Player) -> Bool {
  game.rules.pits_per_side == @pits
    and position[store_of(@rules, owner)] == game.store(owner)
    and every pit in 0..Int(@pits) { position[@hole_of(owner, pit)] == game.row(owner)[pit] }
}

proof fn snapshot_shows(referee: Referee, game: Game, position: Snapshot) {
  spec rules = referee.rules

  require identical(game.rules.value, rules), game.turn() is not none
  require referee.has_side(position, game, :south), referee.has_side(position, game, :north)
  require position[quiet_byte(rules)] == game.quiet_moves
  require position[turn_byte(rules)] == if game.turn() == :north { 255 } else { 0 }

  claim is_open(rules, position) and standing_in(rules, position) == game.standing()

  (mover, view) = (game.standing().mover, game.standing().view)
  prove every place in 0..rules.pits_per_side {
    row_in(rules, position, mover, mover)[place] == view.own[place]
  } by {
    prove referee.hole_of(mover, place_of(rules, mover, place))
      == pit_hole(rules, mover, mover, place)
  }

  prove every place in 0..rules.pits_per_side {
    row_in(rules, position, mover, mover.other)[place] == view.other[place]
  } by {
    prove referee.hole_of(mover.other, place_of(rules, mover, place))
      == pit_hole(rules, mover, mover.other, place)
  }

  prove view_in(rules, position, mover) == view
}

// Looking at a row.

proof fn chunk_is_scanned(
  referee: Referee,
  position: Snapshot,
  owner: Player,
  at: Int,
  filled: u32,
) {
  require 0 <= at < 256, at % chunk == 0
  require every k in 0..chunk { ((u64(filled) >> k) & 1 == 1) == (position[at + k] != 0) }
  claim (filled & referee.sides[Int(owner)].row_bits[at / chunk] == 0)
    == every hole in at..at + chunk {
      position[hole] == 0 or not is_in_row(referee.rules, owner, hole)
    }

  row = referee.sides[Int(owner)].row_bits[at / chunk]
  prove every k in 0..chunk { has_bit(row, k) == is_in_row(referee.rules, owner, at + k) }
}

pub proof fn pits_are_counted(rules: Rules, position: Snapshot, pit: Int) {
  require 1 <= rules.pits_per_side <= 126

  spec standing = standing_in(rules, position)
  spec hole = first_pit(rules, standing.mover)
    + if rules.direction == :clockwise { rules.pits_per_side - 1 - pit } else { pit }

  claim if 0 <= pit < rules.pits_per_side {
    standing.playable_left_of(rules, pit + 1)
      == standing.playable_left_of(rules, pit) + Int(is_move(rules, position, hole))
  }
}

// Sowing.

// Whether the quiet moves and the turn are as they were.
spec fn Referee.keeps_the_rest(self, before: Snapshot, after: Snapshot) -> Bool {
  after[quiet_byte(@rules)] == before[quiet_byte(@rules)]
    and after[turn_byte(@rules)] == before[turn_byte(@rules)]
}

spec fn byte_after(seeds: u8, place: Int, start: u8, span: u8, laps: u8, refill: u8) -> Int {
  opaque

  if place == start { return refill }
  if place == 255 {
    seeds
  } else {
    (seeds + laps + Int((place - start + 255) % 256 < span)) % 256
  }
}

proof fn route_leads_on(rules: Rules, side: Side, mover: Player, from: Int, rest: Int) {
  require side.is_for(rules, mover), 0 <= from < ring_size(rules), 0 <= rest < ring_size(rules)

  spec last = by_laps.place_past(rules, from, rest)

  claim side.place[side.route[from + rest]] == last
    and place_at(rules, mover, side.route[from + rest]) == last
}

proof fn byte_gains(
  rules: Rules,
  seeds: u8,
  place: Int,
  start: u8,
  span: u8,
  laps: u8,
  refill: u8,
  rest: Int,
) {
  require 0 <= place < ring_size(rules) <= 254,
    start < ring_size(rules),
    0 <= rest < ring_size(rules)
  require span == (by_laps.place_past(rules, start, rest) - start + 256) % 256
  require refill == if rules.skips_origin { 0 } else { laps }
  claim byte_after(seeds, place, start, span, laps, refill)
    == ((if place == start { 0 } else { seeds }) + by_laps.gain(rules, start, laps, rest, place))
      % 256
}

proof fn bytes_are_sown(
  rules: Rules,
  before: Snapshot,
  after: Snapshot,
  mover: Player,
  origin: u8,
  span: u8,
  laps: u8,
  refill: u8,
  rest: Int,
) {
  require 1 <= rules.pits_per_side <= 126, origin < 2 * rules.pits_per_side

  spec view = view_in(rules, before, mover)
  spec from = place_at(rules, mover, origin)

  require view.is_valid(rules), by_laps.is_division(rules, before[origin], laps, rest)
  require span == (by_laps.place_past(rules, from, rest) - from + 256) % 256
  require refill == if rules.skips_origin { 0 } else { laps }
  require every hole in 0..256 {
    after[hole]
      == byte_after(before[hole], place_at(rules, mover, hole), u8(from), span, laps, refill)
  }

  claim view_in(rules, after, mover) == view.sown(rules, from, view.at(rules, from))
  claim model.landing(rules, from, view.at(rules, from)) == by_laps.place_past(rules, from, rest)
  claim every hole in hole_count(rules)..256 { after[hole] == before[hole] }

  (pits, start) = (rules.pits_per_side, u8(from))
  snapshot_model.places_have_holes(rules, mover, origin)
  snapshot_model.view_shows(rules, before, mover, from)
  sown = view.sown(rules, from, view.at(rules, from))
  by_laps.sowing_goes_by_laps(rules, view, from, view.at(rules, from), laps, rest)
  model.holes_fit_a_byte(rules, sown)
  prove every hole in 0..256 {
    if place_at(rules, mover, hole) == 255 { after[hole] == before[hole] }
  }

  prove every pit in 0..pits { row_in(rules, after, mover, mover)[pit] == sown.own[pit] } by {
    hole = pit_hole(rules, mover, mover, pit)
    byte_gains(rules, before[hole], pit, start, span, laps, refill, rest)
  }

  prove every pit in 0..pits {
    row_in(rules, after, mover, mover.other)[pit] == sown.other[pit]
  } by {
    hole = pit_hole(rules, mover, mover.other, pit)
    prove place_at(rules, mover, hole) == model.other_row(rules) + pit
  }

  prove after[store_of(rules, mover)] == sown.own_store

  prove after[store_of(rules, mover.other)] == sown.other_store
}

// What `make` needs to know about the hole where a last seed has fallen.
proof fn seed_has_fallen(referee: Referee, position: Snapshot, mover: Player, hole: u8) {
  spec rules = referee.rules
  spec view = view_in(rules, position, mover)
  spec place = place_at(rules, mover, hole)
  spec may_capture = if is_in_row(rules, mover, hole) {
    referee.capturer.in_own_row
  } else {
    referee.capturer.in_other_row
  }

  require view.is_valid(rules), place != 255

  claim is_pit(rules, place) == (hole < 2 * referee.pits)
    and view.at(rules, place) == position[hole]
  claim if hole >= 2 * referee.pits { (place == referee.pits) == (hole == store_of(rules, mover)) }
  claim if not (may_capture and referee.capturer.qualifies(position[hole])) {
    view.captured(rules, place) == view
  }

  if hole < 2 * referee.pits and may_capture {
    chain_decides(rules, position, mover, hole)
    chain_grows(rules, position, mover, hole, 0)
  }
}

// Capturing.

// The pits that a last seed in the one before `end` may win.
spec data Chain { rule: Capture, here: List<Int>, across: List<Int>, end: Int }

spec fn chain_at(rules: Rules, position: Snapshot, mover: Player, last: Int) -> Chain {
  require 1 <= rules.pits_per_side <= 126, 0 <= last < 2 * rules.pits_per_side
  claim result.fits() and result.here.size == rules.pits_per_side

  owner = if last < rules.pits_per_side { Player.south } else { Player.north }
  Chain {
    rule: rules.capture else Capture {},
    here: row_in(rules, position, mover, owner),
    across: row_in(rules, position, mover, owner.other),
    end: pit_hole(rules, mover, :south, last - first_pit(rules, owner)) + 1,
  }
}

spec fn Chain.fits(self) -> Bool { 1 <= @end <= @here.size and @across.size == @here.size }

spec fn Chain.length(self) -> Int {
  require @fits()

  @end - chain_start(@rule, @here, @across, @end)
}

// Whether the chain is at least this long.
spec fn Chain.has_grown(self, length: Int) -> Bool { @fits() and 0 <= length <= @length() }

spec fn Chain.taken_here(self, length: Int) -> Int {
  require @has_grown(length)

  if @rule.takes == :facing { 0 } else { @here[@end - length..@end].sum() }
}

spec fn Chain.taken_across(self, length: Int) -> Int {
  require @has_grown(length)

  first = @here.size - @end
  if @rule.takes == :landing { 0 } else { @across[first..first + length].sum() }
}

spec fn link_hole(rules: Rules, mover: Player, last: Int, link: Int) -> Int {
  if goes_backward(rules, mover) { last + link } else { last - link }
}

proof fn chain_resumes(rule: Capture, here: [Int], across: [Int], end: Int, from: Int) {
  require 0 <= end <= here.size, across.size == here.size, rule.chains
  require chain_start(rule, here, across, end) <= from <= end
  decreases end
  claim chain_start(rule, here, across, from) == chain_start(rule, here, across, end)

  if from < end { chain_resumes(rule, here, across, end - 1, from) }
}

proof fn chain_grows(rules: Rules, position: Snapshot, mover: Player, last: Int, length: Int) {
  require 1 <= rules.pits_per_side <= 126, 0 <= last < 2 * rules.pits_per_side

  spec chain = chain_at(rules, position, mover, last)
  spec hole = link_hole(rules, mover, last, length)
  spec facing = 2 * rules.pits_per_side - 1 - hole

  require chain.has_grown(length), length < chain.end, chain.rule.chains or length == 0

  claim 0 <= hole < 2 * rules.pits_per_side
  claim chain.has_grown(length + 1) == model.qualifies(chain.rule, position[hole], position[facing])
  claim if chain.has_grown(length + 1) {
    chain.taken_here(length + 1)
        == chain.taken_here(length) + (if chain.rule.takes == :facing { 0 } else { position[hole] })
      and chain.taken_across(length + 1)
        == chain.taken_across(length)
          + if chain.rule.takes == :landing { 0 } else { position[facing] }
  }

  if chain.rule.chains {
    chain_resumes(chain.rule, chain.here, chain.across, chain.end, chain.end - length)
  }
}

spec fn Chain.prize(self) -> Int {
  require @fits()

  @taken_here(@length()) + @taken_across(@length())
}

spec fn Chain.is_forfeited(self, is_own_row: Bool) -> Bool {
  require @fits()

  @rule.spares_last_seeds
    and if is_own_row {
      @taken_across(@length()) == @across.sum()
    } else {
      @taken_here(@length()) == @here.sum()
    }
}

spec fn Chain.rest_here(self) -> List<Int> {
  require @fits()

  if @rule.takes == :facing { @here } else { emptied(@here, @end - @length(), @end) }
}

spec fn Chain.rest_across(self) -> List<Int> {
  require @fits()

  first = @here.size - @end
  if @rule.takes == :landing { @across } else { emptied(@across, first, first + @length()) }
}

proof fn chain_is_captured(chain: Chain, is_own_row: Bool) {
  require chain.fits(),
    (every seeds in chain.here { seeds >= 0 }),
    every seeds in chain.across { seeds >= 0 }

  spec rows = Rows { here: chain.here, across: chain.across }
  spec rest = Rows { here: chain.rest_here(), across: chain.rest_across() }

  claim rows.captured(chain.rule, chain.end - 1, is_own_row)
    == if chain.is_forfeited(is_own_row) { rows } else { rest }
  claim 0
    <= chain.prize()
    == chain.here.sum() + chain.across.sum() - rest.here.sum() - rest.across.sum()

  first = chain.here.size - chain.end
  model.emptying_leaves(chain.here, chain.end - chain.length(), chain.end)
  model.emptying_leaves(chain.across, first, first + chain.length())
}

proof fn chain_decides(rules: Rules, position: Snapshot, mover: Player, last: Int) {
  require 1 <= rules.pits_per_side <= 126, 0 <= last < 2 * rules.pits_per_side

  spec chain = chain_at(rules, position, mover, last)
  spec view = view_in(rules, position, mover)
  spec is_own_row = is_in_row(rules, mover, last)
  spec captured = view.captured(rules, place_at(rules, mover, last))

  require view.is_valid(rules),
    rules.capture is some(rule) and rule.row != if is_own_row { :other } else { :own }

  claim chain.prize() >= 0
  claim if chain.prize() == 0 or chain.is_forfeited(is_own_row) {
    captured == view
  } else {
    captured.own_store == view.own_store + chain.prize() <= 255
      and captured.other_store == view.other_store
      and captured.own == (if is_own_row { chain.rest_here() } else { chain.rest_across() })
      and captured.other == if is_own_row { chain.rest_across() } else { chain.rest_here() }
  }

  chain_is_captured(chain, is_own_row)
  model.holes_fit_a_byte(rules, captured)
  prove place_at(rules, mover, last)
    == chain.end - 1 + if is_own_row { 0 } else { model.other_row(rules) }
  unfold view.captured(rules, place_at(rules, mover, last))
  cases is_own_row
}

// Whether one of a chain's first links takes this hole.
spec fn is_taken(
  rules: Rules,
  rule: Capture,
  mover: Player,
  last: Int,
  links: Int,
  hole: Int,
) -> Bool {
  facing = 2 * rules.pits_per_side - 1 - hole
  (link, facing_link) = if goes_backward(rules, mover) {
    (hole - last, facing - last)
  } else {
    (last - hole, last - facing)
  }

  (rule.takes != :facing and 0 <= link < links)
    or (rule.takes != :landing and 0 <= facing_link < links)
}

proof fn chain_is_taken(rules: Rules, before: Snapshot, after: Snapshot, mover: Player, last: Int) {
  require 1 <= rules.pits_per_side <= 126, 0 <= last < 2 * rules.pits_per_side

  spec chain = chain_at(rules, before, mover, last)
  spec left = chain_at(rules, after, mover, last)

  require every hole in 0..2 * rules.pits_per_side {
    after[hole]
      == if is_taken(rules, chain.rule, mover, last, chain.length(), hole) {
        0
      } else {
        before[hole]
      }
  }

  claim left.here == chain.rest_here() and left.across == chain.rest_across()

  prove every pit in 0..rules.pits_per_side { left.across[pit] == chain.rest_across()[pit] }
}

// What follows a move.

// The model's game after a move.
spec fn next_standing(rules: Rules, start: Snapshot, hole: Int) -> Standing {
  require is_open(rules, start), is_move(rules, start, hole)

  standing_in(rules, start)
    .after(rules, place_at(rules, mover_in(rules, start), hole), rules.max_relays)
}

spec fn is_made(rules: Rules, start: Snapshot, made: Snapshot, hole: Int, again: Bool) -> Bool {
  is_open(rules, start) and is_move(rules, start, hole) and {
    mover = mover_in(rules, start)
    move = view_in(rules, start, mover).moved(rules, place_at(rules, mover, hole), rules.max_relays)
    view_in(rules, made, mover) == move.view and again == move.again
  }
}

spec fn has_holes_of(rules: Rules, a: Snapshot, b: Snapshot) -> Bool {
  1 <= rules.pits_per_side <= 126 and every hole in 0..hole_count(rules) { a[hole] == b[hole] }
}

// Whether the quiet moves have been counted, and the turn has changed unless another was earned.
spec fn is_handed_over(
  rules: Rules,
  start: Snapshot,
  made: Snapshot,
  handed: Snapshot,
  again: Bool,
) -> Bool {
  (south, north) = (store_of(rules, :south), store_of(rules, :north))
  (quiet, turn) = (quiet_byte(rules), turn_byte(rules))
  has_holes_of(rules, handed, made)
    and handed[quiet]
      == (if made[south] == start[south] and made[north] == start[north] {
        start[quiet] + 1
      } else {
        0
      })
    and handed[turn] == if again { start[turn] } else { 255 - start[turn] }
}

// Whether the turn has changed just if a pass was due.
spec fn has_passed(rules: Rules, before: Snapshot, after: Snapshot) -> Bool {
  turn = turn_byte(rules)
  has_holes_of(rules, after, before)
    and after[quiet_byte(rules)] == before[quiet_byte(rules)]
    and after[turn]
      == if rules.ending == :both_stuck and is_empty(standing_in(rules, before).view.own) {
        255 - before[turn]
      } else {
        before[turn]
      }
}

spec fn has_target(rules: Rules, position: Snapshot) -> Bool {
  require 1 <= rules.pits_per_side <= 126

  rules.target is some(target)
    and max(position[store_of(rules, :south)], position[store_of(rules, :north)]) >= target
}

// The model's board is the one that the move left, whoever is to move.
proof fn board_is_made(rules: Rules, start: Snapshot, made: Snapshot, hole: Int, again: Bool) {
  require is_made(rules, start, made, hole, again)

  spec next = next_standing(rules, start, hole)
  spec mover = mover_in(rules, start)
  spec second = if again { mover } else { mover.other }

  claim next.view == view_in(rules, made, next.mover)
  claim next.mover
    == if rules.ending == :both_stuck and is_empty(row_in(rules, made, second, second)) {
      second.other
    } else {
      second
    }

  snapshot_model.views_turn(rules, made, mover)
}

proof fn target_is_reached(rules: Rules, start: Snapshot, made: Snapshot, hole: Int, again: Bool) {
  require is_made(rules, start, made, hole, again), has_target(rules, made)

  spec next = next_standing(rules, start, hole)
  spec end = next.finish(rules, mover_in(rules, start), :target_reached).view

  claim next.end_reason(rules) == :target_reached
  claim end.own_store == made[store_of(rules, :south)]
    and end.other_store == made[store_of(rules, :north)]
}

proof fn turn_is_settled(
  rules: Rules,
  start: Snapshot,
  made: Snapshot,
  handed: Snapshot,
  end: Snapshot,
  hole: Int,
  again: Bool,
) {
  require is_made(rules, start, made, hole, again),
    is_handed_over(rules, start, made, handed, again)
  require has_holes_of(rules, end, handed), end[quiet_byte(rules)] == handed[quiet_byte(rules)]

  spec next = next_standing(rules, start, hole)

  claim next.view == view_in(rules, end, next.mover)
    and next.quiet_moves == standing_in(rules, end).quiet_moves
  claim if has_passed(rules, handed, end) { standing_in(rules, end) == next }
  claim every mover: Player { view_in(rules, handed, mover) == view_in(rules, made, mover) }

  board_is_made(rules, start, made, hole, again)
  prove every mover: Player { view_in(rules, end, mover) == view_in(rules, made, mover) } by {
    snapshot_model.holes_decide_the_view(rules, end, made, mover)
  }

  prove every mover: Player { view_in(rules, handed, mover) == view_in(rules, made, mover) } by {
    snapshot_model.holes_decide_the_view(rules, handed, made, mover)
  }
}

spec fn all_have_seeds(rules: Rules, position: Snapshot) -> Bool {
  require 1 <= rules.pits_per_side <= 126

  every mover: Player {
    not is_empty(row_in(rules, position, mover, :south))
      and not is_empty(row_in(rules, position, mover, :north))
  }
}

proof fn game_goes_on(
  rules: Rules,
  start: Snapshot,
  made: Snapshot,
  handed: Snapshot,
  end: Snapshot,
  hole: Int,
  again: Bool,
) {
  require is_made(rules, start, made, hole, again),
    is_handed_over(rules, start, made, handed, again)
  require not has_target(rules, made), handed[quiet_byte(rules)] < rules.max_quiet_moves
  require (all_have_seeds(rules, made) and end == handed)
    or (rules.ending != :either_row_empty
      and has_passed(rules, handed, end)
      and choices(rules, standing_in(rules, end).view) > 0)
  claim standing_in(rules, end) == next_standing(rules, start, hole) and is_open(rules, end)

  turn_is_settled(rules, start, made, handed, end, hole, again)
  board_is_made(rules, start, made, hole, again)
  prove has_passed(rules, handed, end)
  game_model.seeds_give_choices(rules, standing_in(rules, end).view)
}

proof fn game_ends(
  rules: Rules,
  start: Snapshot,
  made: Snapshot,
  handed: Snapshot,
  end: Snapshot,
  hole: Int,
  again: Bool,
) {
  require is_made(rules, start, made, hole, again),
    is_handed_over(rules, start, made, handed, again)
  require not has_target(rules, made)
  require (end == handed and handed[quiet_byte(rules)] >= rules.max_quiet_moves)
    or (end == handed and rules.ending == :either_row_empty and any owner: Player {
      every mover: Player { is_empty(row_in(rules, made, mover, owner)) }
    })
    or (has_passed(rules, handed, end) and choices(rules, standing_in(rules, end).view) == 0)

  spec next = next_standing(rules, start, hole)
  spec last = mover_in(rules, start)
  spec shown = standing_in(rules, end)

  claim next.end_reason(rules) is some(reason) and {
    view = next.finish(rules, last, reason).view
    view.own_store >= 0
      and view.other_store >= 0
      and view.stored() <= 255
      and view.own_store == shown.store(:south) + shown.leftovers(rules, last, :south)
      and view.other_store == shown.store(:north) + shown.leftovers(rules, last, :north)
  }

  turn_is_settled(rules, start, made, handed, end, hole, again)
  board_is_made(rules, start, made, hole, again)
  if next.end_reason(rules) is some(ended) {
    model.holes_fit_a_byte(rules, next.finish(rules, last, ended).view)
  }

  prove next.end_reason(rules) is some(why) and why != :target_reached
}
