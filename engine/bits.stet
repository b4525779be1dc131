// Facts about the bits of a mask, for proofs. None of this is compiled.

pub spec fn has_bit(bits: u32, bit: Int) -> Bool {
  opaque

  require 0 <= bit < 32
  claim if bits == 0 { not result }

  (bits >> bit) & 1 == 1
}

pub proof fn lowest_bit(bits: u32) {
  spec lowest = bits.trailing_zeros()

  claim every bit in 0..32 {
    if has_bit(bits, bit) { lowest <= bit }
  }

  claim lowest == 32 or has_bit(bits, lowest)
}
