import ./hash { hash_of }

fn Directory.put(edit self, hash: u64, value: Int, max_size: Int) {
  _ = @update(hash, _ => value)
  @split_while_crowded(@position_of(hash), max_size)
}

test "shards stay within their limit as keys arrive, and no key is lost" (seed: u64) {
  var directory = Directory.new(Shard.new())
  for key in 0..300 {
    directory.put(hash_of(key, seed), -key, 8)
    expect directory.shards.all(shard => shard.size() <= 8)
  }

  for key in 0..300 { expect directory.get(hash_of(key, seed)) == -key }
  expect directory.shards.sum(shard => shard.size()) == 300
}

test "a shard that's far over its limit is split all the way down" (seed: u64) {
  var whole = Shard.new()
  for key in 0..300 { _ = whole.update(hash_of(key, seed), _ => -key) }
  var directory = Directory.new(whole)
  directory.split_while_crowded(0, 8)
  expect directory.shards.all(shard => shard.size() <= 8)
  for key in 0..300 { expect directory.get(hash_of(key, seed)) == -key }
}

test "keys that were chosen to collide can't blow up the index" {
  // These keys' hashes all begin with 14 zeros.
  keys = List.filled_by(100_000, key => key).filter(key => hash_of(key, 0) >> 50 == 0)
  expect keys.size > 2

  var directory = Directory.new(Shard.new())
  for key in keys { directory.put(hash_of(key, 0), 1, 2) }
  expect directory.index.size <= max_positions_per_shard * directory.shards.size < 1 << 14
  expect keys.all(key => directory.get(hash_of(key, 0)) == 1)
}

test "a shard that the index had no room to split is split once it has" {
  // It takes 4,096 positions to part these two, and the shards on the way only allow 2,048.
  var directory = Directory.new(Shard.new())
  for hash in [0, u64(1) << 52] { directory.put(hash, 1, 1) }
  expect directory.shard_for(0).size() == 2

  // These make more shards, at the other end of the index.
  for n in 16..32 { directory.put(u64(n) << 59, 1, 1) }
  expect directory.shard_for(0).size() == 1
}

// Makes the merges that a sweep would.
fn Directory.merge_all(edit self, max_size: Int) {
  var next: u64? = 0
  while next is some(first) {
    next = @shard_for(first).next_range(first)
    while @merge_if_small(first, max_size) {}
  }

  @trim()
}

// The shard sizes that merging should leave, in order of hash, given the shards from before.
fn sizes_after_merges(shards: [Shard], prefix: u64, depth: Depth, max_size: Int) -> List<Int> {
  if shards.first_where(shard => shard.depth == depth and shard.prefix == prefix) is some(shard) {
    return [shard.size()]
  }

  sizes = sizes_after_merges(shards, 2 * prefix, depth + 1, max_size)
    + sizes_after_merges(shards, 2 * prefix + 1, depth + 1, max_size)
  if sizes.size == 2 and sizes.sum() <= max_size / 2 { [sizes.sum()] } else { sizes }
}

type Limit = Int where 1 <= it <= 20

test "one pass makes just the merges that are due, and changes no value" (
  seed: u64,
  max_size: Limit,
  kept: u8,
  bunching: Limit,
) {
  // Some hashes are bunched toward each end.
  hashes = List.filled_by(300, key => match key % 10 {
    0 => (hash_of(key, seed) | 1 << 63) >> bunching
    1 => ~((hash_of(key, seed) | 1 << 63) >> bunching)
    else => hash_of(key, seed)
  })

  var directory = Directory.new(Shard.new()), model = Map<u64, Int>()
  for key, hash in hashes {
    directory.put(hash, key, max_size)
    model[hash] = key
  }

  for hash in hashes[kept..] {
    _ = directory.update(hash, _ => none)
    model.swap_remove(hash)
  }

  expected = sizes_after_merges(directory.shards, 0, 0, max_size)
  directory.merge_all(max_size)
  var in_order = copy directory.index
  in_order.dedup()
  expect in_order.map(number => directory.shards[number].size()) == expected
  expect directory.shards.size == expected.size
  expect directory.index.size == 1 << (directory.shards.map(shard => shard.depth).max() else 0)
  for hash in hashes { expect directory.get(hash) == model.get(hash) }
}

test "a shard is still split when a sweep has merged nearly all of the others" {
  // These are spread as evenly as can be, and fill 4,096 shards.
  hashes = List.filled_by(8192, n => u64(n) << 51)
  var directory = Directory.new(Shard.new())
  for hash in hashes { directory.put(hash, 1, 2) }
  for hash in hashes[..8190] {
    _ = directory.update(hash, _ => none)
    while directory.merge_if_small(hash, 2) {}
  }

  expect directory.shards.size == 13
  directory.put(hashes[8191] + 1, 1, 2)
  expect directory.shards.all(shard => shard.size() <= 2)
}
