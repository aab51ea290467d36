// Giving a stripe a new seed.
//
// A shard needs its keys' hashes to be spread evenly over its range. But a walk or a sweep gives
// keys in order of hash, so if they're put back in that order, they bunch up at one end, and each
// has to pass the rest. No order can do that under a seed that it didn't come from.
//
// Removing what walks give leaves long gaps in the same way, which a rebuild closes too.

part of sharded_map

// With hashes that are spread evenly, a key costs well under this many slots on average.
const usual_slots = 32

// Only one key in this many is measured. Rebuilding a slot costs about as much as passing this
// many, so a rebuild is due once the samples have wasted as many slots as the stripe has. Then
// neither the waste nor the rebuilds can cost much more than the other would have.
const sample_step = 32

// Measures what it took to add a key that was absent, if it was added and is one of the samples.
inline fn Storage.note_added(edit self, hash: u64) {
  if hash % sample_step == 0 and @directory.get(hash) is not none {
    @note_waste(hash, @directory.shard_for(hash).run_from(hash) - usual_slots)
  }
}

// Measures what it takes to find the keys of a shard that a sweep has rebuilt. It may have been
// left with just those that a walk hadn't reached.
internal fn Stripe.check_spread(edit self, lock: Int, hash: u64) {
  claim @storage.has_same_entries(old @storage)

  @check_lock(lock)
  shard = @storage.directory.shard_for(hash)
  @storage.note_waste(hash, shard.excess_distance(sample_step, usual_slots))
}

// Spares later walks some of what one has wasted on vacant slots. It raises the floor to the first
// key, or past a shard that has none. Gaps that are further on add up to a rebuild.
internal fn Stripe.note_gap(edit self, lock: Int, slot_count: Int) {
  claim @storage.has_same_entries(old @storage)

  @check_lock(lock)
  floor = @storage.floor else return
  proof shard_answers_for_range(@storage.directory, floor)
  @storage.floor = @storage.directory.shard_for(floor).page_from(floor, 0).next
  @storage.note_waste(floor, slot_count.ceil_div(sample_step))
}

// Counts some slots that were passed in a hash's shard. Keys that cost less than usual make up for
// others, so ordinary use never adds up to a rebuild.
fn Storage.note_waste(edit self, hash: u64, slot_count: Int) {
  claim @has_same_entries(old self)

  if slot_count <= 0 and @waste == 0 { return }
  @waste = max(@waste + slot_count, 0)

  // Counting the other shards' slots would take too long, so their limit stands in for that.
  size = @directory.shard_for(hash).slot_count() + (@directory.shards.size - 1) * @max_shard_size
  if @waste > size {
    @reseed()
    @waste = 0
  }
}

// Hashes all of the keys again under the next seed, into shards that are as a sweep leaves them.
fn Storage.reseed(edit self) {
  claim @has_same_entries(old self)
  claim @waste == old @waste

  seed = hash_of(Int.wrap(@seed), 0x9e37_79b9_7f4a_7c15)
  directory =
    @directory.rehashed(@seed, seed, if @splits_in_place { @max_shard_size } else { none })
  (@directory, @seed, @floor) = (directory, seed, some(0))
}
