// The random choices of one playout. The generator is a counter that's passed through a hash, which
// takes only a few instructions on 32-bit lanes, and works from any seed.

// This is odd, so the counter takes every value before it repeats.
pub const stride: u32 = 0x9e37_79b9

// The number from 0 to `count - 1` that a counter stands for. It's scaled from 16 random bits, so
// each number's chance is within 1 in 65,536 of fair.
pub inline fn roll(counter: u32, count: u8) -> u8 {
  claim count == 0 or result < count

  mixed = (counter ^ (counter >> 16)) *% 0x21f0_aaad
  bits = u16(((mixed ^ (mixed >> 15)) *% 0x735a_2d97) >> 16)
  u8((u32(bits) * u32(count)) >> 16)
}
