// How promising a move looks by the UCB1 formula, and which of a position's moves looks best.
import ./bits { has_bit }

// A move that's solved has nothing more to show, so it ranks below every other.
pub const hopeless = -1.0

// The weight that a position gives to its less tried moves. `scale` is the bit width of its visits,
// which gives their natural logarithm to within 0.35, and seldom changes.
pub fn curiosity(exploration: F64, scale: Int) -> F64 {
  claim if exploration >= 0.0 and 1 <= scale < 64 { result >= 0.0 }

  // A weight of 0 or infinity would give moves the same promise however often each had been tried,
  // and the first of them would get every playout.
  exploration.clamp(1e-9, 1e9) * (0.693 * (F64(scale) - 0.5)).sqrt()
}

pub inline fn promise_of(points: Int, visits: Int, curiosity: F64) -> F64 {
  claim if points >= 0 and visits >= 1 and curiosity >= 0.0 { result >= 0.0 }

  proof if points >= 0 and visits >= 1 and curiosity >= 0.0 {
    prove 0.0 <= 0.5 * F64(points) / F64(visits) <= 1e20
    prove 0.5 <= F64(visits).sqrt() <= 1e10
    prove curiosity / F64(visits).sqrt() >= 0.0
  }

  0.5 * F64(points) / F64(visits) + curiosity / F64(visits).sqrt()
}

// The search for the best reads up to this many promises, however few moves there are.
pub const widest_scan = 16

// A move's new promise. Passing it in is quicker than storing it and then loading a vector.
pub data Change { index: Int, promise: F64 }

pub spec fn changed(promises: [F64], change: Change?, index: Int) -> F64 {
  require 0 <= index < promises.size

  if change is some(new) and new.index == index { new.promise } else { promises[index] }
}

// The index of the first of the highest, among the first `count` promises. No position has more
// than `most` moves, and choosing the code by that makes the choice predictable.
internal inline fn best_of(promises: [F64], count: Int, most: Int, change: Change? = none) -> Int {
  proved require 1 <= count <= most, promises.size >= max(count, widest_scan)
  proved require every promise in promises { promise >= hopeless }
  proved require if change is some(new) { 0 <= new.index < count and new.promise >= hopeless }

  claim never panics
  claim 0 <= result < count

  claim every index in 0..count {
    changed(promises, change, index) <= changed(promises, change, result)
  }

  if most <= 8 { return scan<8>(promises, count, change) }
  if most <= widest_scan { return scan<widest_scan>(promises, count, change) }

  var best = 0, top = hopeless
  for index, kept in promises[..count] {
    invariant (index == 0 and best == 0 and top == hopeless)
      or top == changed(promises, change, best)

    promise = if change is some(new) and new.index == index { new.promise } else { kept }
    if promise > top { (best, top) = (index, promise) }
  }

  best
}

inline fn scan<width>(promises: [F64], count: Int, change: Change?) -> Int {
  require promises.size >= width
  proved require 1 <= count <= width
  proved require every promise in promises { promise >= hopeless }
  proved require if change is some(new) { 0 <= new.index < count and new.promise >= hopeless }

  claim never panics
  claim 0 <= result < count

  // It never prefers a move that's solved to one that isn't.
  claim every index in 0..count {
    changed(promises, change, index) <= changed(promises, change, result)
  }

  var values = [0.0; width], top = [0.0; 8], half = [0.0; 8]
  for k in 0..width { values[k] = promises[k] }
  for k in 0..width {
    values[k] = if k < count { values[k] } else { hopeless }
  }

  if change is some(new) {
    for k in 0..width {
      values[k] = if k == new.index { hopeless } else { values[k] }
    }
  }

  spec others = values
  prove every k in 0..width {
    others[k] >= hopeless
      and others[k]
        == if k < count and not (change is some(new) and new.index == k) {
          promises[k]
        } else {
          hopeless
        }
  }

  // This leaves the highest in every lane. The new promise takes long to work out, so it comes
  // last.
  for k in 0..8 { half[k] = larger(values[k], values[width - 8 + k]) }
  spec eight = half
  prove every k in 0..8 {
    eight[k] == larger(others[k], others[width - 8 + k]) and eight[k] >= hopeless
  }

  for k in 0..8 { top[k] = larger(half[k], half[k ^ 4]) }
  spec four = top
  for k in 0..8 { half[k] = larger(top[k], top[k ^ 2]) }
  spec two = half
  for k in 0..8 { top[k] = larger(half[k], half[k ^ 1]) }
  proof highest_spreads(eight, four, two, top)
  spec highest = top[0]
  prove every k in 0..width { others[k] <= highest } by { prove eight[k % 8] >= others[k] }
  prove any k in 0..width { others[k] == highest }
  if change is some(new) {
    for k in 0..8 { top[k] = larger(top[k], new.promise) }
    for k in 0..width {
      values[k] = if k == new.index { new.promise } else { values[k] }
    }
  }

  prove every k in 0..8 { top[k] == top[0] }
  prove every k in 0..width {
    hopeless <= values[k] <= top[0]
      and values[k] == if k < count { changed(promises, change, k) } else { hopeless }
  }

  prove any k in 0..count { values[k] == top[0] } by {
    prove values[0] >= hopeless
    if change is some(new) { prove values[new.index] == new.promise }
  }

  first_equal<width>(values, top)
}

// The index of the first value that equals the one that `wanted` has in every lane.
inline fn first_equal<width>(values: [F64; width], wanted: [F64; 8]) -> Int {
  claim never panics
  claim every k in 0..width {
    if values[k] == wanted[k & 7] { result <= k }
  }

  claim result == 32 or (0 <= result < width and values[result] == wanted[result & 7])

  spec matches = range_list(0, width).map(k => values[k] == wanted[k & 7])
  var found: u32 = 0
  for k in 0..width {
    invariant every bit in 0..32 { has_bit(found, bit) == (bit < k and matches[bit]) }

    found |= if values[k] == wanted[k & 7] { u32(1) << k } else { 0 }
  }

  proof bits.lowest_bit(found)
  found.trailing_zeros()
}

// No promise is a NaN, so this is all that's needed, and it's one instruction.
inline fn larger(a: F64, b: F64) -> F64 {
  if a > b { a } else { b }
}

proof fn highest_spreads(eight: [F64; 8], four: [F64; 8], two: [F64; 8], top: [F64; 8]) {
  require every k in 0..8 { eight[k] >= hopeless }
  require every k in 0..8 { four[k] == larger(eight[k], eight[k ^ 4]) }
  require every k in 0..8 { two[k] == larger(four[k], four[k ^ 2]) }
  require every k in 0..8 { top[k] == larger(two[k], two[k ^ 1]) }
  claim every k in 0..8 { top[k] == top[0] and eight[k] <= top[0] }
  claim any k in 0..8 { eight[k] == top[0] }

  prove every k in 0..4 {
    four[k] == four[k + 4]
      and four[k] >= eight[k]
      and four[k] >= eight[k + 4]
      and (four[k] == eight[k] or four[k] == eight[k + 4])
  }

  prove every k in 0..8 { two[k] == two[k % 2] and two[k] >= four[k] }
  prove every k in 0..8 { top[k] == top[0] and top[0] >= two[k] }
}
