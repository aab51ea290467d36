// Keys and sizes that several tests choose.

// A large Fibonacci number. Its multiples share a lane, and so a lock, but their hashes aren't
// alike.
pub const lane_step = 1_134_903_170

// The keys with the smallest hash under a seed, and with the largest, which also marks a vacant
// slot. hash.tests checks both.
pub fn key_with_smallest_hash(seed: Int) -> Int { seed }

pub fn key_with_largest_hash(seed: Int) -> Int { 8_991_613_811_987_094_868 ^ seed }

pub type Few = Int where 1 <= it <= 40
