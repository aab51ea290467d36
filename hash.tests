import /test/helpers/inputs { key_with_largest_hash, key_with_smallest_hash }

test "a key can be had back from its hash" (key: Int, seed: u64) {
  expect key_of(hash_of(key, seed), seed) == key
}

test "every hash is some key's" (hash: u64, seed: u64) {
  expect hash_of(key_of(hash, seed), seed) == hash
}

test "the other tests know which keys have the smallest and the largest hash" (seed: Int) {
  expect hash_of(key_with_smallest_hash(seed), u64.wrap(seed)) == 0
  expect hash_of(key_with_largest_hash(seed), u64.wrap(seed)) == u64.max_value()
}
