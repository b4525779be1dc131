// One player's pits on many boards side by side, in the order that they're sown.
import ./board { max_pits_per_side }
import ./lanes { Row, add, by_lane, greatest, merge, splat, lane_count, subtract }
import ./model { emptied, is_empty }

// A `room` of `any_width` holds any number of pits. Any other is the exact number, so that the
// loops over the pits are unrolled, and the rows can stay in registers.
pub const any_width = max_pits_per_side

pub type Pits<room> { pub rows: [Row; room], width: Int }
  claim 1 <= @width <= room and (@width == room or room == any_width)

// One lane's pits, in the model's terms.
pub spec fn Pits.lane(self, lane: Int) -> List<Int> {
  opaque

  require 0 <= lane < lane_count
  claim result.size == @count()
  claim every pit in 0..@count() { result[pit] == @rows[pit][lane] }

  range_list(0, @count()).map(pit => Int(@rows[pit][lane]))
}

pub inline fn Pits.load(rows: [Row]) -> Pits<room> {
  require 1 <= rows.size <= room, rows.size == room or room == any_width

  claim result.count() == rows.size
  claim every pit in 0..rows.size { result.rows[pit] == rows[pit] }

  var pits = Pits<room> { rows: [splat(0); room], width: rows.size }
  for pit in 0..pits.count() { pits.rows[pit] = rows[pit] }
  pits
}

pub inline fn Pits.count(self) -> Int {
  if room == any_width { @width } else { room }
}

// The pit across the board from this one.
pub inline fn Pits.facing(self, pit: Int) -> Int { @count() - 1 - pit }

pub inline fn Pits.total(self) -> Row {
  claim every lane in 0..lane_count { result[lane] == @lane(lane).sum() % 256 }

  var sum = @rows[0]
  for pit in 1..@count() {
    invariant every lane in 0..lane_count { sum[lane] == @lane(lane)[..pit].sum() % 256 }

    sum = add(sum, @rows[pit])
  }

  sum
}

// This is 0 just in the lanes whose pits are all empty, and is quicker to find than the total.
pub inline fn Pits.any_seeds(self) -> Row {
  claim every lane in 0..lane_count { (result[lane] == 0) == is_empty(@lane(lane)) }

  var bits = @rows[0]
  for pit in 1..@count() {
    invariant every lane in 0..lane_count {
      (bits[lane] == 0) == every seen in 0..pit { @rows[seen][lane] == 0 }
    }

    bits = merge(bits, @rows[pit])
  }

  bits
}

// Gives each lane the value of the last pit that it has reached. A lane has to reach the pits in
// order, and has always reached the first. They're taken in threes, so that few of the choices have
// to wait for each other.
pub inline fn Pits.last_reached(
  self,
  has_reached: fn(Int, Int) -> Bool,
  value: fn(Int) -> Row,
) -> Row {
  claim every lane in 0..lane_count {
    any last in 0..@count() {
      result[lane] == value(last)[lane]
        and (last == 0 or has_reached(last, lane))
        and (last + 1 == @count() or not has_reached(last + 1, lane))
    }
  }

  var found = splat(0)
  for first in 0..@count() by 3 {
    invariant first == 0 or every lane in 0..lane_count {
      any last in 0..min(first, @count()) {
        found[lane] == value(last)[lane]
          and (last == 0 or has_reached(last, lane))
          and (last + 1 == min(first, @count()) or not has_reached(last + 1, lane))
      }
    }

    var in_group = value(first)
    for later in 1..3 {
      // Taking the last pit again does no harm, and spares a board of any width a branch.
      if room != any_width and first + later >= room { break }
      pit = min(first + later, @count() - 1)
      next = value(pit)
      in_group = by_lane(lane => if has_reached(pit, lane) { next[lane] } else { in_group[lane] })
    }

    found = if first == 0 {
      in_group
    } else {
      by_lane(lane => if has_reached(first, lane) { in_group[lane] } else { found[lane] })
    }
  }

  found
}

// The seeds in each lane's chosen pit. One that's past the row counts as the last.
pub inline fn Pits.seeds_at(self, chosen: Row) -> Row {
  claim every lane in 0..lane_count {
    if chosen[lane] < @count() { result[lane] == @lane(lane)[chosen[lane]] }
  }

  @last_reached((pit, lane) => chosen[lane] >= u8.wrap(pit), pit => @rows[pit])
}

// The seeds in the pit that faces the chosen one of the other row.
pub inline fn Pits.seeds_facing(self, chosen: Row) -> Row {
  claim every lane in 0..lane_count {
    if chosen[lane] < @count() { result[lane] == @lane(lane)[@count() - 1 - chosen[lane]] }
  }

  @last_reached((pit, lane) => chosen[lane] >= u8.wrap(pit), pit => @rows[@facing(pit)])
}

// Empties a pit in the lanes that have chosen `number`.
pub inline fn Pits.empty_if_chosen(edit self, pit: Int, number: Int, chosen: Row) {
  @rows[pit] = by_lane(lane => if chosen[lane] == u8.wrap(number) { 0 } else { @rows[pit][lane] })
}

// In each lane, the `length` pits from `start`.
pub data Run { start: Row, length: Row }

inline fn Run.has(self, pit: Int, lane: Int) -> Bool {
  u8.wrap(pit) -% @start[lane] < @length[lane]
}

pub spec fn Run.end(self, lane: Int) -> Int {
  require 0 <= lane < lane_count

  @start[lane] + @length[lane]
}

// Where the longest run begins that stops just before `end`, and has no pit that `breaks` it.
pub inline fn Pits.run_start(self, end: Row, breaks: fn(Int, Int) -> Bool) -> Row {
  claim every lane in 0..lane_count {
    result[lane] <= min(Int(end[lane]), @count())
      and (result[lane] == 0 or breaks(result[lane] - 1, lane))
      and every pit in result[lane]..min(Int(end[lane]), @count()) { not breaks(pit, lane) }
  }

  var start = splat(0)
  for pit in 0..@count() {
    invariant every lane in 0..lane_count {
      start[lane] <= min(Int(end[lane]), pit)
        and (start[lane] == 0 or breaks(start[lane] - 1, lane))
        and every seen in start[lane]..min(Int(end[lane]), pit) { not breaks(seen, lane) }
    }

    start = greatest(start, by_lane(lane => if (u8.wrap(pit) < end[lane]) & breaks(pit, lane) {
      u8.wrap(pit + 1)
    } else {
      0
    }))
  }

  start
}

// This is 0 just in the lanes that have no seeds outside the run.
pub inline fn Pits.any_seeds_outside(self, run: Run) -> Row {
  claim every lane in 0..lane_count {
    if run.end(lane) <= @count() {
      (result[lane] == 0) == is_empty(emptied(@lane(lane), run.start[lane], run.end(lane)))
    }
  }

  var bits = splat(0)
  for pit in 0..@count() {
    invariant every lane in 0..lane_count {
      (bits[lane] == 0) == every seen in 0..pit { run.has(seen, lane) or @rows[seen][lane] == 0 }
    }

    bits = merge(bits, by_lane(lane => if run.has(pit, lane) { 0 } else { @rows[pit][lane] }))
  }

  bits
}

// Empties a run of pits, and returns their seeds.
pub inline fn Pits.take_run(edit self, run: Run) -> Row {
  claim @count() == (old self).count()
  claim every lane in 0..lane_count {
    if run.start[lane] <= @count() and (run.end(lane) <= @count() or run.start[lane] == 0) {
      (before, end) = ((old self).lane(lane), min(run.end(lane), @count()))
      @lane(lane) == emptied(before, run.start[lane], end)
        and result[lane] == before[run.start[lane]..end].sum() % 256
    }
  }

  var taken = splat(0)
  for pit in 0..@count() {
    invariant every lane in 0..lane_count {
      every other in 0..@count() {
        @rows[other][lane]
          == if other < pit and run.has(other, lane) { 0 } else { (old @rows)[other][lane] }
      }
    }

    invariant every lane in 0..lane_count {
      if run.end(lane) <= 256 {
        taken[lane]
          == (old self).lane(lane)[min(Int(run.start[lane]), pit)..min(run.end(lane), pit)].sum()
            % 256
      }
    }

    seeds = by_lane(lane => if run.has(pit, lane) { @rows[pit][lane] } else { 0 })
    @rows[pit] = subtract(@rows[pit], seeds)
    taken = add(taken, seeds)
  }

  taken
}
