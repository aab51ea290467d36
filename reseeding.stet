// Giving a stripe a new seed.
//
// A shard needs its keys' hashes to be spread evenly over its range. But a walk or a sweep gives
// keys in order of hash, so if they're put back in that order, they bunch up at one end, and each
// has to pass the rest. No order can do that under a seed that it didn't come from.
//
// Removing what walks give leaves long gaps in the same way, which a rebuild closes too.
//
// So adding keys, sweeping and walking each measure their *waste*: how many more slots they went
// over than their keys should have taken. It's always counted in slots, and is usually below 0.

part of sharded_map

// With hashes that are spread evenly, a key costs well under this many slots on average.
const usual_slots = 32

// Only one added key or swept slot in this many is measured, and it stands for them all.
const sample_step = 32

// A walk's gap counts as a whole number of these, so that even short ones add up.
const gap_step = 32

// Rebuilding a slot costs about as much as passing this many.
const rebuild_cost = 32

// Measures what it took to add a key that was absent, if it was added and is one of the samples.
inline fn Storage.note_added(edit self, hash: u64) {
  if hash % sample_step == 0 and @directory.get(hash) is not none {
    @note_waste(hash, sample_step * (@directory.shard_for(hash).run_from(hash) - usual_slots))
  }
}

// Measures what it takes to find the keys of a shard that a sweep has rebuilt. It may have been
// left with just those that a walk hadn't reached.
fn Storage.note_spread(edit self, hash: u64) {
  sampled = @directory.shard_for(hash).excess_distance(sample_step, usual_slots)
  @note_waste(hash, sample_step * sampled)
}

// Counts a gap that a walk's credit didn't cover.
fn Storage.note_gap(edit self, hash: u64, waste: Int) {
  @note_waste(hash, waste.round_up(gap_step))
}

// What a walk wasted on one page of a shard, which it began at the hash `first`.
inline fn page_waste(shard: Shard, first: u64, page: Page) -> Int {
  proved require shard.covers(first)

  shard.slots_between(first, page.next) - usual_slots * page.items.size
}

// The slots that a walk's entries so far didn't need. Gaps that these make up for are ordinary.
type Credit { slots: Int = 0 }

// Sets a page's waste against the credit, and returns how far the credit fell short, if it did.
inline fn Credit.charge(edit self, waste: Int) -> Int? {
  @slots -= waste
  if @slots < 0 { -replace(edit @slots, 0) } else { none }
}

// Adds up what was wasted in a hash's shard, and rebuilds once that has cost as much as the rebuild
// will. Then neither can cost much more than the other would have. Keys that cost less than usual
// make up for others, so ordinary use never adds up to a rebuild.
fn Storage.note_waste(edit self, hash: u64, waste: Int) {
  claim @has_same_entries(old self)

  if waste <= 0 and @waste == 0 { return }
  @waste = max(@waste + waste, 0)

  // Counting the other shards' slots would take too long, so their limit stands in for that.
  slots = @directory.shard_for(hash).slot_count() + (@directory.shards.size - 1) * @max_shard_size
  if @waste > rebuild_cost * slots {
    @reseed()
    @waste = 0
  }
}

// Hashes all of the keys again under the next seed, into shards that are as a sweep leaves them.
fn Storage.reseed(edit self) {
  claim @has_same_entries(old self)
  claim @waste == old @waste

  seed = next_seed(@seed)
  directory =
    @directory.rehashed(@seed, seed, if @splits_in_place { @max_shard_size } else { none })
  (@directory, @seed, @floor) = (directory, seed, some(0))
}
