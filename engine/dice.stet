// The random choices of one playout. The generator is a counter that's passed through a hash, which
// takes only a few instructions on 32-bit lanes, and works from any seed.
import ./lanes { Row, by_lane, lane_count }

// This is odd, so the counter takes every value before it repeats.
pub const stride: u32 = 0x9e37_79b9

// The number from 0 to `count - 1` that a counter stands for. It's scaled from 16 random bits, so
// each number's chance is within 1 in 65,536 of fair.
pub inline fn roll(counter: u32, count: u8) -> u8 {
  claim count == 0 or result < count

  u8((u32(bits(counter)) * u32(count)) >> 16)
}

// A roll for each lane. Each loop keeps to one width, so that it takes the fewest instructions.
pub inline fn roll_in_lanes(counters: [u32; lane_count], counts: Row) -> Row {
  var drawn = [u16(0); lane_count], scaled = [u16(0); lane_count]
  for lane in 0..lane_count { drawn[lane] = bits(counters[lane]) }
  for lane in 0..lane_count {
    scaled[lane] = u16((u32(drawn[lane]) * u32(u16(counts[lane]))) >> 16)
  }

  by_lane(lane => u8.wrap(scaled[lane]))
}

inline fn bits(counter: u32) -> u16 {
  mixed = (counter ^ (counter >> 16)) *% 0x21f0_aaad
  u16(((mixed ^ (mixed >> 15)) *% 0x735a_2d97) >> 16)
}
