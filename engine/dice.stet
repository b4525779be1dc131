// The random choices of a playout. The generator is a counter that's passed through a hash, which
// takes only a few instructions on 32-bit lanes, and works from any seed.
import ./lanes { Row, lane_count }

// This is odd, so the counter takes every value before it repeats.
pub const stride: u32 = 0x9e37_79b9

// The number from 0 to `count - 1` that a counter stands for. It's scaled from 16 random bits, so
// each number's chance is within 1 in 65,536 of fair.
pub inline fn roll(counter: u32, count: u8) -> u8 {
  claim count == 0 or result < count

  bits = u16(hash(counter) >> 16)
  u8((u32(bits) * u32(count)) >> 16)
}

inline fn hash(counter: u32) -> u32 {
  mixed = (counter ^ (counter >> 16)) *% 0x21f0_aaad
  (mixed ^ (mixed >> 15)) *% 0x735a_2d97
}

const quarter = lane_count / 4
const half = lane_count / 2

// The dice of every lane. They're interleaved so that a lane's counter, its bits and its byte of a
// Row are all at the same offset in their vectors, and nothing has to be shuffled.
pub type Dice {
  // Lane `4 * k + group` has `counters[group][k]`.
  counters: [[u32; quarter]; 4],
  // Lane `2 * k + parity` has `bits[parity][k]` for its next roll. Hashing is slow, so it's done a
  // step ahead.
  bits: [[u16; half]; 2],
}

// The counter that a lane's next roll stands for.
pub spec fn Dice.counter(self, lane: Int) -> u32 {
  require 0 <= lane < lane_count

  @counters[lane % 4][lane / 4]
}

// Whether each lane's bits are those of its counter.
pub spec fn Dice.is_drawn(self) -> Bool {
  opaque

  every lane in 0..lane_count { @bits[lane % 2][lane / 2] == hash(@counter(lane)) >> 16 }
}

pub inline fn Dice.new(seeds: [u32; lane_count]) -> Dice {
  claim result.is_drawn()
  claim every lane in 0..lane_count { result.counter(lane) == seeds[lane] +% stride }

  var dice = Dice { counters: [[0; quarter]; 4], bits: [[0; half]; 2] }
  for group in 0..4 {
    for k in 0..quarter { dice.counters[group][k] = seeds[4 * k + group] }
  }

  dice.advance()
  dice
}

// Each lane's roll for its count. It stays the same until that lane advances.
pub inline fn Dice.roll(self, counts: Row) -> Row {
  claim if @is_drawn() {
    every lane in 0..lane_count { result[lane] == roll(@counter(lane), counts[lane]) }
  }

  var pairs = [u16(0); half]
  var even = [u16(0); half]
  var odd = [u16(0); half]
  var rolls = [u8(0); lane_count]
  for k in 0..half {
    pairs[k] = u16(counts[2 * k]) | (u16(counts[2 * k + 1]) << 8)
  }

  for k in 0..half {
    even[k] = u16((u32(@bits[0][k]) * u32(pairs[k] & 0x00ff)) >> 16)
  }

  for k in 0..half {
    odd[k] = u16((u32(@bits[1][k]) * u32(pairs[k] & 0xff00)) >> 16)
  }

  prove every k in 0..half {
    even[k] == @bits[0][k] * counts[2 * k] / 0x1_0000 and even[k] < 256
  }

  for k in 0..half { pairs[k] = even[k] | (odd[k] & 0xff00) }
  prove every k in 0..half {
    u8.wrap(pairs[k]) == even[k] and u8.wrap(pairs[k] >> 8) == odd[k] / 256
  }

  for k in 0..half {
    rolls[2 * k] = u8.wrap(pairs[k])
    rolls[2 * k + 1] = u8.wrap(pairs[k] >> 8)
  }

  prove every lane in 0..lane_count {
    rolls[lane] == @bits[lane % 2][lane / 2] * counts[lane] / 0x1_0000
  }

  rolls
}

pub inline fn Dice.advance(edit self) {
  claim @is_drawn()
  claim every lane in 0..lane_count { @counter(lane) == (old self).counter(lane) +% stride }

  for group in 0..4 {
    for k in 0..quarter { @counters[group][k] = @counters[group][k] +% stride }
  }

  @draw()
}

// Advances just the lanes in which `held` is 0.
pub inline fn Dice.advance_unless(edit self, held: Row) {
  claim @is_drawn()
  claim every lane in 0..lane_count {
    @counter(lane)
      == if held[lane] == 0 { (old self).counter(lane) +% stride } else { (old self).counter(lane) }
  }

  var words = [u32(0); quarter]
  for k in 0..quarter {
    words[k] = u32(held[4 * k])
      | (u32(held[4 * k + 1]) << 8)
      | (u32(held[4 * k + 2]) << 16)
      | (u32(held[4 * k + 3]) << 24)
  }

  prove every k in 0..quarter {
    every group in 0..4 {
      (words[k] & (u32(255) << (8 * group)) == 0) == (held[4 * k + group] == 0)
    }
  }

  for group in 0..4 {
    for k in 0..quarter {
      counter = @counters[group][k]
      @counters[group][k] = if words[k] & (u32(255) << (8 * group)) == 0 {
        counter +% stride
      } else {
        counter
      }
    }
  }

  @draw()
}

inline fn Dice.draw(edit self) {
  claim @is_drawn() and @counters == old @counters

  var words = [u32(0); quarter]
  for parity in 0..2 {
    invariant every done in 0..parity {
      every k in 0..half {
        @bits[done][k] == hash(@counters[done + 2 * (k % 2)][k / 2]) >> 16
      }
    }

    for k in 0..quarter {
      words[k] = (hash(@counters[parity][k]) >> 16) | (hash(@counters[parity + 2][k]) & 0xffff_0000)
    }

    prove every k in 0..quarter {
      u16.wrap(words[k]) == hash(@counters[parity][k]) >> 16
        and u16.wrap(words[k] >> 16) == hash(@counters[parity + 2][k]) >> 16
    }

    for k in 0..quarter {
      @bits[parity][2 * k] = u16.wrap(words[k])
      @bits[parity][2 * k + 1] = u16.wrap(words[k] >> 16)
    }
  }
}
