fn Directory.put(edit self, key: Int, value: Int, max_size: Int) {
  _ = @shard_for(key).update(key, _ => value)
  @split_while_crowded(@position_of(key), max_size)
}

test "shards stay within their limit as keys arrive, and no key is lost" (seed: u64) {
  var directory = Directory.new(Shard.new(seed))
  for key in 0..300 {
    directory.put(key, -key, 8)
    expect directory.shards.all(shard => shard.size <= 8)
  }

  for key in 0..300 { expect directory.shard_for(key).get(key) == -key }
  expect directory.shards.sum(shard => shard.size) == 300
}

test "a shard that's far over its limit is split all the way down" (seed: u64) {
  var whole = Shard.new(seed)
  for key in 0..300 { _ = whole.update(key, _ => -key) }
  var directory = Directory.new(whole)
  directory.split_while_crowded(0, 8)
  expect directory.shards.all(shard => shard.size <= 8)
  for key in 0..300 { expect directory.shard_for(key).get(key) == -key }
}

test "keys that were chosen to collide can't blow up the index" {
  // These keys' hashes all begin with 14 zeros.
  keys = List.filled_by(100_000, key => key).filter(key => hash_of(key, 0) >> 50 == 0)
  expect keys.size > 2

  var directory = Directory.new(Shard.new(0))
  for key in keys { directory.put(key, 1, 2) }
  expect directory.index.size <= max_positions_per_shard * directory.shards.size < 1 << 14
  expect keys.all(key => directory.shard_for(key).get(key) == 1)
}
