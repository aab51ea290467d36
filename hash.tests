test "a key can be had back from its hash" (key: Int, seed: u64) {
  expect key_of(hash_of(key, seed), seed) == key
}

test "every hash is some key's" (hash: u64, seed: u64) {
  expect hash_of(key_of(hash, seed), seed) == hash
}

test "tests/model.tests knows which keys have the smallest and the largest hash" (seed: Int) {
  expect hash_of(seed, u64.wrap(seed)) == 0
  expect hash_of(8_991_613_811_987_094_868 ^ seed, u64.wrap(seed)) == u64.max_value()
}
