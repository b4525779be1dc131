// Why a capture in a lane is the model's.
part of capturer

spec fn is_in_range(seeds: u8, low: u8, width: u8, odd_bit: u8) -> Bool {
  seeds -% low < width and (odd_bit == 0 or (seeds -% low) % 2 == 0)
}

spec fn rows_of<room>(here: Pits<room>, across: Pits<room>, lane: Int) -> Rows {
  require 0 <= lane < lane_count

  Rows { here: here.lane(lane), across: across.lane(lane) }
}

spec fn seeds_in(rows: Rows) -> Int { rows.here.sum() + rows.across.sum() }

spec fn is_board(rows: Rows) -> Bool {
  1 <= rows.here.size <= 126
    and rows.across.size == rows.here.size
    and seeds_in(rows) <= 255
    and (every seeds in rows.here { seeds >= 0 })
    and every seeds in rows.across { seeds >= 0 }
}

// Whether the rows have lost what a last seed at this place wins, which is nothing if it's past
// them.
spec fn Capturer.has_collected(
  self,
  before: Rows,
  after: Rows,
  is_own_row: Bool,
  place: Int,
  won: Int,
) -> Bool {
  if place >= before.here.size { return after == before and won == 0 }
  @rule is some(rule)
    and place >= 0
    and before.across.size == before.here.size
    and after == before.captured(rule, place, is_own_row)
    and won == (seeds_in(before) - seeds_in(after)) % 256
}

// What each stage does in all the lanes at once.

spec fn is_valid_lane<room>(rules: Rules, boards: Boards<room>, lane: Int) -> Bool {
  require 0 <= lane < lane_count

  boards.fits(rules) and boards.view(lane).is_valid(rules)
}

// Whether `collect` has to get a lane right: there's a capture rule, the rows are a board, and if
// the last seed fell in the row `here`, then `last` has that pit's seeds.
spec fn Capturer.can_collect(self, rows: Rows, last: Spot, lane: Int) -> Bool {
  require 0 <= lane < lane_count

  @rule is not none
    and is_board(rows)
    and (last.place[lane] >= rows.here.size or last.seeds[lane] == rows.here[last.place[lane]])
}

spec fn Capturer.is_qualifying<room>(self, here: Pits<room>, last: Spot, lane: Int) -> Bool {
  require 0 <= lane < lane_count

  last.place[lane] < here.count() and @qualifies(last.seeds[lane])
}

spec fn Capturer.has_collected_lanes<room>(
  self,
  was_here: Pits<room>,
  was_across: Pits<room>,
  here: Pits<room>,
  across: Pits<room>,
  is_own_row: Bool,
  last: Spot,
  won: Row,
) -> Bool {
  every lane in 0..lane_count {
    before = rows_of(was_here, was_across, lane)
    if @can_collect(before, last, lane) {
      @has_collected(before, rows_of(here, across, lane), is_own_row, last.place[lane], won[lane])
    }
  }
}

// Whether each lane has chosen its last seed's pit if that captures, and 255 if it doesn't.
spec fn Capturer.has_chosen<room>(
  self,
  here: Pits<room>,
  across: Pits<room>,
  is_own_row: Bool,
  last: Spot,
  chosen: Row,
  won: Row,
) -> Bool {
  every lane in 0..lane_count {
    (rows, place) = (rows_of(here, across, lane), last.place[lane])
    if @can_collect(rows, last, lane) {
      if place < rows.here.size and @wins_one_pit(rows, is_own_row, place) {
        chosen[lane] == place and won[lane] == @one_pit_prize(rows, place) % 256
      } else {
        chosen[lane] == 255 and won[lane] == 0
      }
    }
  }
}

spec fn Capturer.can_collect_chain(self, rows: Rows, end: Int) -> Bool {
  @rule is not none and @chains and is_board(rows) and end <= rows.here.size
}

spec fn Capturer.has_found_chains<room>(
  self,
  here: Pits<room>,
  across: Pits<room>,
  start: Row,
  end: Row,
) -> Bool {
  every lane in 0..lane_count {
    rows = rows_of(here, across, lane)
    if @rule is some(rule) and @can_collect_chain(rows, end[lane]) {
      is_chain(rule, rows, start[lane], end[lane])
    }
  }
}

spec fn Capturer.has_tried_own_row<room>(
  self,
  rules: Rules,
  start: Boards<room>,
  middle: Boards<room>,
  last: Row,
  won: Row,
) -> Bool {
  every lane in 0..lane_count {
    if is_valid_lane(rules, start, lane) {
      @has_collected(
        rows_of(start.own, start.other, lane),
        rows_of(middle.own, middle.other, lane),
        true,
        if @in_own_row { last[lane] } else { 255 },
        won[lane],
      )
    }
  }
}

proof fn own_row_is_tried<room>(
  capturer: Capturer,
  rules: Rules,
  start: Boards<room>,
  middle: Boards<room>,
  last: Row,
  won: Row,
) {
  require capturer.has_tried_own_row(rules, start, middle, last, won)
  claim every lane in 0..lane_count {
    if is_valid_lane(rules, start, lane) { is_board(rows_of(middle.other, middle.own, lane)) }
  } by {
    collecting_leaves_a_board(
      capturer,
      rows_of(start.own, start.other, lane),
      rows_of(middle.own, middle.other, lane),
      if capturer.in_own_row { last[lane] } else { 255 },
      won[lane],
    )
  }
}

proof fn both_rows_are_tried<room>(
  capturer: Capturer,
  rules: Rules,
  start: Boards<room>,
  middle: Boards<room>,
  end: Boards<room>,
  last: Row,
  won_first: Row,
  won: Row,
) {
  require capturer.has_tried_own_row(rules, start, middle, last, won_first)
  require every lane in 0..lane_count {
    if is_valid_lane(rules, start, lane) {
      capturer.has_collected(
        rows_of(middle.other, middle.own, lane),
        rows_of(end.other, end.own, lane),
        false,
        if capturer.in_other_row { (last[lane] - model.other_row(rules) + 256) % 256 } else { 255 },
        won[lane] -% won_first[lane],
      )
    }
  }

  require end.other_store == start.other_store
  require every lane in 0..lane_count { end.own_store[lane] == start.own_store[lane] +% won[lane] }

  claim every lane in 0..lane_count {
    if capturer.rule == rules.capture and is_valid_lane(rules, start, lane) {
      end.view(lane) == start.view(lane).captured(rules, last[lane])
        and won[lane] == end.own_store[lane] - start.own_store[lane]
    }
  } by {
    rows_make_a_capture(
      capturer,
      rules,
      start.view(lane),
      rows_of(middle.own, middle.other, lane),
      end.view(lane),
      last[lane],
      won_first[lane],
      won[lane],
    )
  }
}

proof fn no_lane_qualifies<room>(
  capturer: Capturer,
  here: Pits<room>,
  across: Pits<room>,
  is_own_row: Bool,
  last: Spot,
) {
  require every lane in 0..lane_count { not capturer.is_qualifying(here, last, lane) }
  claim capturer.has_collected_lanes(here, across, here, across, is_own_row, last, splat(0))
}

proof fn pits_are_won<room>(
  capturer: Capturer,
  was_here: Pits<room>,
  was_across: Pits<room>,
  here: Pits<room>,
  across: Pits<room>,
  is_own_row: Bool,
  last: Spot,
  chosen: Row,
  won: Row,
) {
  spec (takes_landing, takes_facing) = (capturer.takes_landing, capturer.takes_facing)

  require not capturer.chains,
    capturer.has_chosen(was_here, was_across, is_own_row, last, chosen, won)
  require if capturer.rule is not none {
    has_emptied(
      was_here,
      here,
      was_across,
      across,
      chosen,
      takes_landing,
      takes_facing,
      here.count(),
    )
  }

  claim capturer.has_collected_lanes(was_here, was_across, here, across, is_own_row, last, won)

  prove every lane in 0..lane_count {
    (before, after) = (rows_of(was_here, was_across, lane), rows_of(here, across, lane))
    if capturer.can_collect(before, last, lane) {
      capturer.has_collected(before, after, is_own_row, last.place[lane], won[lane])
    }
  } by {
    (before, after) = (rows_of(was_here, was_across, lane), rows_of(here, across, lane))
    one_pit_is_won(capturer, before, after, is_own_row, last.place[lane], chosen[lane], won[lane])
  }
}

proof fn chains_are_collected<room>(
  capturer: Capturer,
  was_here: Pits<room>,
  was_across: Pits<room>,
  here: Pits<room>,
  across: Pits<room>,
  is_own_row: Bool,
  last: Spot,
  end: Row,
  won: Row,
) {
  require every lane in 0..lane_count {
    end[lane] == if capturer.is_qualifying(was_here, last, lane) { last.place[lane] + 1 } else { 0 }
  }

  require every lane in 0..lane_count {
    (before, after) = (rows_of(was_here, was_across, lane), rows_of(here, across, lane))
    if capturer.can_collect(before, last, lane) {
      capturer.has_collected(before, after, is_own_row, end[lane] -% 1, won[lane])
    }
  }

  claim capturer.has_collected_lanes(was_here, was_across, here, across, is_own_row, last, won)
}

// The same, in one lane.

proof fn collecting_leaves_a_board(
  capturer: Capturer,
  before: Rows,
  after: Rows,
  place: Int,
  won: Int,
) {
  require is_board(before), capturer.has_collected(before, after, true, place, won)
  claim is_board(Rows { here: after.across, across: after.here })
}

proof fn nothing_is_emptied(row: [Int], at: Int) {
  require 0 <= at <= row.size
  claim emptied(row, at, at) == row
}

spec fn Capturer.one_pit_prize(self, rows: Rows, place: Int) -> Int {
  require 0 <= place < rows.here.size, rows.across.size == rows.here.size

  (if @takes_landing { rows.here[place] } else { 0 })
    + if @takes_facing { rows.across[rows.here.size - 1 - place] } else { 0 }
}

spec fn Capturer.wins_one_pit(self, rows: Rows, is_own_row: Bool, place: Int) -> Bool {
  require 0 <= place < rows.here.size, rows.across.size == rows.here.size

  (seeds, facing) = (rows.here[place], rows.across[rows.here.size - 1 - place])
  left = if is_own_row {
    rows.across.sum() - if @takes_facing { facing } else { 0 }
  } else {
    rows.here.sum() - if @takes_landing { seeds } else { 0 }
  }

  @rule is some(rule)
    and model.qualifies(rule, seeds, facing)
    and not (@spares_last_seeds and left % 256 == 0)
}

// Whether the chosen pits have been emptied, in the lanes that chose one before `end`.
spec fn has_emptied<room>(
  was_here: Pits<room>,
  here: Pits<room>,
  was_across: Pits<room>,
  across: Pits<room>,
  chosen: Row,
  takes_landing: Bool,
  takes_facing: Bool,
  end: Int,
) -> Bool {
  here.count() == was_here.count()
    and across.count() == was_across.count()
    and every lane in 0..lane_count {
      (every pit in 0..here.count() {
        here.rows[pit][lane]
          == if takes_landing and pit == chosen[lane] and chosen[lane] < end {
            0
          } else {
            was_here.rows[pit][lane]
          }
      })
        and every pit in 0..across.count() {
          across.rows[pit][lane]
            == if takes_facing and across.facing(pit) == chosen[lane] and chosen[lane] < end {
              0
            } else {
              was_across.rows[pit][lane]
            }
        }
    }
}

proof fn one_pit_is_won(
  capturer: Capturer,
  before: Rows,
  after: Rows,
  is_own_row: Bool,
  place: Int,
  chosen: Int,
  won: Int,
) {
  spec size = before.here.size

  require is_board(before), place >= 0, capturer.rule is not none, not capturer.chains
  require if place < size and capturer.wins_one_pit(before, is_own_row, place) {
    chosen == place and won == capturer.one_pit_prize(before, place) % 256
  } else {
    chosen == 255 and won == 0
  }

  require after.here.size == size, after.across.size == size
  require every pit in 0..size {
    after.here[pit] == if capturer.takes_landing and pit == chosen { 0 } else { before.here[pit] }
  }

  require every pit in 0..size {
    after.across[pit]
      == if capturer.takes_facing and size - 1 - pit == chosen { 0 } else { before.across[pit] }
  }

  claim capturer.has_collected(before, after, is_own_row, place, won)

  if chosen == 255 { prove after == before }
  if place < size {
    nothing_is_emptied(before.here, place + 1)
    nothing_is_emptied(before.across, size - place - 1)
    model.emptying_leaves(before.here, place, place + 1)
    model.emptying_leaves(before.across, size - 1 - place, size - place)
    if chosen == place {
      prove after.here
        == if capturer.takes_landing { emptied(before.here, place, place + 1) } else { before.here }
      prove after.across
        == if capturer.takes_facing {
          emptied(before.across, size - 1 - place, size - place)
        } else {
          before.across
        }
    }
  }
}

// Whether these pits qualify, and the one before them doesn't.
spec fn is_chain(rule: Capture, rows: Rows, start: Int, end: Int) -> Bool {
  size = rows.here.size
  0 <= start <= end <= size
    and rows.across.size == size
    and (start == 0 or not model.qualifies(rule, rows.here[start - 1], rows.across[size - start]))
    and every pit in start..end {
      model.qualifies(rule, rows.here[pit], rows.across[size - 1 - pit])
    }
}

proof fn chain_starts(rule: Capture, rows: Rows, start: Int, end: Int) {
  require rule.chains, is_chain(rule, rows, start, end)
  decreases end
  claim chain_start(rule, rows.here, rows.across, end) == start

  if start < end { chain_starts(rule, rows, start, end - 1) }
}

spec fn Capturer.is_forfeited(self, rows: Rows, is_own_row: Bool, start: Int, end: Int) -> Bool {
  require 0 <= start <= end <= rows.here.size, rows.across.size == rows.here.size

  size = rows.here.size
  @spares_last_seeds
    and if is_own_row {
      is_empty(
        if @takes_facing { emptied(rows.across, size - end, size - start) } else { rows.across }
      )
    } else {
      is_empty(if @takes_landing { emptied(rows.here, start, end) } else { rows.here })
    }
}

proof fn chain_is_won(
  capturer: Capturer,
  before: Rows,
  after: Rows,
  is_own_row: Bool,
  start: Int,
  end: Int,
  length: Int,
  won: Int,
) {
  spec size = before.here.size

  require is_board(before),
    capturer.chains,
    capturer.rule is some(rule) and is_chain(rule, before, start, end)
  require length
    == if capturer.is_forfeited(before, is_own_row, start, end) { 0 } else { end - start }
  require after.here
    == if capturer.takes_landing {
      emptied(before.here, start, start + length)
    } else {
      before.here
    }

  require after.across
    == if capturer.takes_facing {
      emptied(before.across, size - end, size - end + length)
    } else {
      before.across
    }

  require won == (seeds_in(before) - seeds_in(after)) % 256

  claim capturer.has_collected(before, after, is_own_row, (end + 255) % 256, won)

  if capturer.rule is some(rule) { chain_starts(rule, before, start, end) }
}

proof fn rows_make_a_capture(
  capturer: Capturer,
  rules: Rules,
  before: View,
  middle: Rows,
  after: View,
  last: Int,
  won_first: Int,
  won: Int,
) {
  require before.is_valid(rules),
    capturer.rule == rules.capture,
    0 <= last <= 255,
    0 <= won <= 255,
    0 <= won_first <= 255
  require capturer.has_collected(
    Rows { here: before.own, across: before.other },
    middle,
    true,
    if capturer.in_own_row { last } else { 255 },
    won_first,
  )
  require capturer.has_collected(
    Rows { here: middle.across, across: middle.here },
    Rows { here: after.other, across: after.own },
    false,
    if capturer.in_other_row { (last - model.other_row(rules) + 256) % 256 } else { 255 },
    (won - won_first + 256) % 256,
  )
  require after.own_store == (before.own_store + won) % 256, after.other_store == before.other_store
  claim after == before.captured(rules, last) and won == after.own_store - before.own_store

  model.holes_fit_a_byte(rules, before.captured(rules, last))
}
