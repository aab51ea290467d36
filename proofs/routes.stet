// How lanes are divided among locks, and the bits in which `list_locks` gathers them.

part of routes

spec fn first_of_part(lane: Int, count: LockCount) -> Int {
  (lane * count / lane_count * lane_count).ceil_div(count)
}

proof fn parts_are_ranges(lane: Lane, count: LockCount) {
  claim first_of_part(lane, count) == lane
      or (lane > 0 and first_of_part(lane, count) == first_of_part(lane - 1, count)) by {
    cases count
  }
}

// A lane's lock is the first lane of the range that it's in.
internal proof fn lock_starts_range(routes: Routes, lane: Lane) {
  require routes.is_in_ranges()
  decreases lane
  claim routes.lock_of(lane) <= lane
  claim every earlier in routes.lock_of(lane)..lane {
    routes.lock_of(earlier) == routes.lock_of(lane)
  }

  if routes.lock_of(lane) != lane { lock_starts_range(routes, lane - 1) }
}

spec fn has_lock(set: [u64; lane_count / 64], lock: Int) -> Bool {
  0 <= lock < lane_count and has_bit(set[lock / 64], lock % 64)
}

proof fn lowest_bit_is_cleared(bits: u64) {
  require bits != 0
  claim has_bit(bits, bits.trailing_zeros())
  claim (bits & (bits - 1)).trailing_zeros() > bits.trailing_zeros()
  claim every bit in 0..64 {
    has_bit(bits & (bits - 1), bit) == (has_bit(bits, bit) and bit != bits.trailing_zeros())
  }
}
