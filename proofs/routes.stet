// Reads the bits in which `list_locks` gathers its locks.

part of routes

spec fn has_lock(set: [u64; lane_count / 64], lock: Int) -> Bool {
  0 <= lock < lane_count and has_bit(set[lock / 64], lock % 64)
}

proof fn lowest_bit_is_cleared(bits: u64) {
  require bits != 0
  claim has_bit(bits, bits.trailing_zeros())
  claim (bits & (bits - 1)).trailing_zeros() > bits.trailing_zeros()
  claim every bit in 0..64 {
    has_bit(bits & (bits - 1), bit) == (has_bit(bits, bit) and bit != bits.trailing_zeros())
  }
}
