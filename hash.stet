// Hashes a key, and gets it back. No two keys have the same hash, so a shard stores only the hash.

// Mixes a key so that each of its bits affects the result's high ones, which are those that place
// it. It's SplitMix64's finalizer, without the last step, which only changes the low bits.
internal fn hash_of(key: Int, seed: u64) -> u64 {
  var mixed = u64.wrap(key) ^ seed
  mixed = (mixed ^ (mixed >> 30)) *% 0xbf58_476d_1ce4_e5b9
  (mixed ^ (mixed >> 27)) *% 0x94d0_49bb_1331_11eb
}

// Undoes each step of `hash_of`. The multipliers are the inverses of its own, modulo 2^64.
internal fn key_of(hash: u64, seed: u64) -> Int {
  var mixed = hash *% 0x3196_42b2_d24d_8ec3
  mixed = (mixed ^ (mixed >> 27) ^ (mixed >> 54)) *% 0x96de_1b17_3f11_9089
  Int.wrap(mixed ^ (mixed >> 30) ^ (mixed >> 60) ^ seed)
}
