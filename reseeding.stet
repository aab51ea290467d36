// Giving a stripe a new seed.
//
// A shard needs its keys' hashes to be spread evenly over its range. But a walk or a sweep gives
// keys in order of hash, so if they're put back in that order, they bunch up at one end, and each
// has to pass the rest. No order can do that under a seed that it didn't come from.

part of sharded_map

// Hashes all of the keys again under the next seed, into shards that are as a sweep leaves them.
fn Stripe.reseed(edit self) {
  claim every key: Int { @value_of(key) == (old self).value_of(key) }
  claim @directory.size() == old @directory.size()
  claim identical(self, Stripe { ..old self, directory: @directory, seed: @seed })

  seed = hash_of(Int.wrap(@seed), 0x9e37_79b9_7f4a_7c15)
  directory =
    @directory.rehashed(@seed, seed, if @has_spare_lock() { none } else { @max_shard_size })
  (@directory, @seed) = (directory, seed)
}
