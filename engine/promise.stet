// How promising a move looks by the UCB1 formula, and which of a position's moves looks best.

// A move that's solved has nothing more to show, so it ranks below every other.
pub const hopeless = -1.0

// The weight that a position gives to its less tried moves. `scale` is the bit width of its visits,
// which gives their natural logarithm to within 0.35, and seldom changes.
pub fn curiosity(exploration: F64, scale: Int) -> F64 {
  exploration * (0.693 * (F64(scale) - 0.5)).sqrt()
}

pub inline fn promise_of(points: Int, visits: Int, curiosity: F64) -> F64 {
  0.5 * F64(points) / F64(visits) + curiosity / F64(visits).sqrt()
}

// The search for the best reads up to this many promises, however few moves there are.
pub const widest_scan = 16

// A move's new promise. Passing it in is quicker than storing it and then loading a vector.
pub data Change { index: Int, promise: F64 }

// The index of the first of the highest, among the first `count` promises. No position has more
// than `most` moves, and choosing the code by that makes the choice predictable.
pub inline fn best_of(promises: [F64], count: Int, most: Int, change: Change? = none) -> Int {
  if most <= 8 { return scan<8>(promises, count, change) }
  if most <= widest_scan { return scan<widest_scan>(promises, count, change) }

  var best = 0, top = hopeless
  for index, kept in promises[..count] {
    promise = if change is some(new) and new.index == index { new.promise } else { kept }
    if promise > top { (best, top) = (index, promise) }
  }

  best
}

inline fn scan<width>(promises: [F64], count: Int, change: Change?) -> Int {
  require promises.size >= width

  var values = [0.0; width], top = [0.0; 8], half = [0.0; 8]
  for k in 0..width { values[k] = promises[k] }
  for k in 0..width {
    values[k] = if k < count { values[k] } else { hopeless }
  }

  if change is some(new) {
    for k in 0..width {
      values[k] = if k == new.index { hopeless } else { values[k] }
    }
  }

  // This leaves the highest in every lane. The new promise takes long to work out, so it comes
  // last.
  for k in 0..8 { half[k] = larger(values[k], values[width - 8 + k]) }
  for k in 0..8 { top[k] = larger(half[k], half[k ^ 4]) }
  for k in 0..8 { half[k] = larger(top[k], top[k ^ 2]) }
  for k in 0..8 { top[k] = larger(half[k], half[k ^ 1]) }
  if change is some(new) {
    for k in 0..8 { top[k] = larger(top[k], new.promise) }
    for k in 0..width {
      values[k] = if k == new.index { new.promise } else { values[k] }
    }
  }

  var found: u32 = 0
  for k in 0..width {
    found |= if values[k] == top[k & 7] { u32(1) << k } else { 0 }
  }

  found.trailing_zeros()
}

// No promise is a NaN, so this is all that's needed, and it's one instruction.
inline fn larger(a: F64, b: F64) -> F64 {
  if a > b { a } else { b }
}
