// Facts about the bits of a mask, for proofs. None of this is compiled.

pub spec fn has_bit(bits: u32, bit: Int) -> Bool {
  opaque

  require 0 <= bit < 32
  claim if bits == 0 { not result }

  (bits >> bit) & 1 == 1
}

pub proof fn setting_a_bit(bits: u32, set: Int) {
  require 0 <= set < 32
  claim every bit in 0..32 {
    has_bit(bits | (u32(1) << set), bit) == (bit == set or has_bit(bits, bit))
  }

  prove every bit in 0..32 {
    (((bits | (u32(1) << set)) >> bit) & 1 == 1) == (bit == set or (bits >> bit) & 1 == 1)
  } by bits
}

pub proof fn sharing_a_bit(a: u32, b: u32) {
  claim (a & b == 0) == every bit in 0..32 { not has_bit(a, bit) or not has_bit(b, bit) }

  prove (a & b == 0) == every bit in 0..32 { (a >> bit) & 1 == 0 or (b >> bit) & 1 == 0 } by bits
  prove every bit in 0..32 {
    has_bit(a, bit) == ((a >> bit) & 1 != 0) and has_bit(b, bit) == ((b >> bit) & 1 != 0)
  }
}

pub proof fn lowest_bit(bits: u32) {
  spec lowest = bits.trailing_zeros()

  claim every bit in 0..32 {
    if has_bit(bits, bit) { lowest <= bit }
  }

  claim lowest == 32 or has_bit(bits, lowest)
}
