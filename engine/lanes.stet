// Arithmetic on rows of bytes, with one byte for each game. Inside a `simd fn`, each of these is
// a few vector instructions at most.
import masks

pub const lane_count = 64

pub type Row = [u8; lane_count]

// A row in which each lane is 255 for true or 0 for false.
pub type Mask = Row

pub inline fn splat(value: u8) -> Row { [value; lane_count] }

pub inline fn everywhere_if(condition: Bool) -> Mask {
  splat(if condition { 255 } else { 0 })
}

pub inline fn by_lane(value_in: fn(Int) -> u8) -> Row {
  claim every lane in 0..lane_count { result[lane] == value_in(lane) }

  var row = splat(0)
  for lane in 0..lane_count { row[lane] = value_in(lane) }
  row
}

pub inline fn lanes_where(holds: fn(Int) -> Bool) -> Mask {
  by_lane(lane => if holds(lane) { 255 } else { 0 })
}

pub inline fn any_lane(holds: fn(Int) -> Bool) -> Bool {
  claim result == any lane in 0..lane_count { holds(lane) }

  masks.bitmask_x64(lane => holds(lane)) != 0
}

// These wrap, so that a mask can be added as -1.
pub inline fn add(a: Row, b: Row) -> Row { by_lane(lane => a[lane] +% b[lane]) }
pub inline fn subtract(a: Row, b: Row) -> Row { by_lane(lane => a[lane] -% b[lane]) }

// How far `a` is above `b`, or 0 if it isn't.
pub inline fn excess(a: Row, b: Row) -> Row { by_lane(lane => a[lane].saturating_sub(b[lane])) }

pub inline fn least(a: Row, b: Row) -> Row { by_lane(lane => min(a[lane], b[lane])) }
pub inline fn greatest(a: Row, b: Row) -> Row { by_lane(lane => max(a[lane], b[lane])) }

pub inline fn equal(a: Row, b: Row) -> Mask { lanes_where(lane => a[lane] == b[lane]) }
pub inline fn is_zero(a: Row) -> Mask { equal(a, splat(0)) }

// `a` in the lanes of the mask, and 0 in the others.
pub inline fn only(a: Row, mask: Mask) -> Row { by_lane(lane => a[lane] & mask[lane]) }

// 0 in the lanes of the mask, and `a` in the others.
pub inline fn without(a: Row, mask: Mask) -> Row { by_lane(lane => a[lane] & ~mask[lane]) }

pub inline fn merge(a: Row, b: Row) -> Row { by_lane(lane => a[lane] | b[lane]) }
pub inline fn toggle(a: Row, b: Row) -> Row { by_lane(lane => a[lane] ^ b[lane]) }

// This goes bit by bit, which takes a third as long as a choice between whole bytes does.
pub inline fn select(mask: Mask, if_true: Row, if_false: Row) -> Row {
  claim every lane in 0..lane_count {
    (if mask[lane] == 255 { result[lane] == if_true[lane] })
      and if mask[lane] == 0 { result[lane] == if_false[lane] }
  }

  by_lane(lane => (if_true[lane] & mask[lane]) | (if_false[lane] & ~mask[lane]))
}
