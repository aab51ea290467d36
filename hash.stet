// Hashes a key, and gets it back. No two keys have the same hash, so a shard stores only the hash.

part proofs/hash

// Mixes a key so that each of its bits affects the result's high ones, which are those that place
// it. It's SplitMix64's finalizer, without the last step, which only changes the low bits.
internal fn hash_of(key: Int, seed: u64) -> u64 {
  var mixed = u64.wrap(key) ^ seed
  mixed = (mixed ^ (mixed >> 30)) *% 0xbf58_476d_1ce4_e5b9
  (mixed ^ (mixed >> 27)) *% 0x94d0_49bb_1331_11eb
}

// Undoes each step of `hash_of`. The multipliers are the inverses of its own, modulo 2^64.
internal fn key_of(hash: u64, seed: u64) -> Int {
  var mixed = hash *% 0x3196_42b2_d24d_8ec3
  mixed = (mixed ^ (mixed >> 27) ^ (mixed >> 54)) *% 0x96de_1b17_3f11_9089
  Int.wrap(mixed ^ (mixed >> 30) ^ (mixed >> 60) ^ seed)
}

// 0 hashes to itself under the seed 0, so a seed needs something mixed in to be sure of moving on.
// Any irregular bits would do, and these are the golden ratio's.
const seed_salt = 0x9e37_79b9_7f4a_7c15

// The seed that follows another. It's derived and not drawn, so that the map needs no other port.
internal fn next_seed(seed: u64) -> u64 { hash_of(Int.wrap(seed), seed_salt) }

// A key comes back from its hash, so no two keys share one.
internal proof fn key_comes_back(key: Int, seed: u64) {
  claim key_of(hash_of(key, seed), seed) == key

  seeded = u64.wrap(key) ^ seed
  once = (seeded ^ (seeded >> 30)) *% 0xbf58_476d_1ce4_e5b9

  // Each of the four steps is undone, and then the seed.
  shifts_cancel(seeded)
  products_cancel(seeded ^ (seeded >> 30))
  shifts_cancel(once)
  products_cancel(once ^ (once >> 27))
}

// Every hash is some key's, so whatever a shard holds can be looked up.
internal proof fn hash_comes_back(hash: u64, seed: u64) {
  claim hash_of(key_of(hash, seed), seed) == hash

  once = hash *% 0x3196_42b2_d24d_8ec3
  twice = (once ^ (once >> 27) ^ (once >> 54)) *% 0x96de_1b17_3f11_9089
  seeded = twice ^ (twice >> 30) ^ (twice >> 60)
  prove u64.wrap(Int.wrap(seeded ^ seed)) ^ seed == seeded by bits
  shifts_cancel(twice)
  products_cancel(once ^ (once >> 27) ^ (once >> 54))
  shifts_cancel(once)
  products_cancel(hash)
}

// Both of those, for every key and every hash.
internal proof fn keys_match_hashes(seed: u64) {
  claim every key: Int { key_of(hash_of(key, seed), seed) == key } by { key_comes_back(key, seed) }
  claim every hash: u64 { hash_of(key_of(hash, seed), seed) == hash } by {
    hash_comes_back(hash, seed)
  }
}
