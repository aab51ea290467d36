// What a list of entries that were copied out of a shard holds.

part of shard

// What a list has under a hash.
internal spec fn value_in(items: [Item], hash: u64) -> Int? {
  opaque

  claim (result is none) == every item in items { item.hash != hash }

  last = items.last() else return none
  if last.hash == hash { last.value } else { value_in(items[..items.size - 1], hash) }
}

internal spec fn are_rising(items: [Item]) -> Bool {
  every later in 0..items.size {
    every earlier in 0..later { items[earlier].hash < items[later].hash }
  }
}

// Whether a hash comes before another. Every hash comes before none.
internal spec fn is_before(hash: u64, next: u64?) -> Bool {
  if next is some(end) { hash < end } else { true }
}

internal proof fn items_are_found(items: [Item]) {
  require are_rising(items)
  decreases items.size
  claim every item in items { value_in(items, item.hash) == item.value }

  if items.size > 0 { items_are_found(items[..items.size - 1]) }
}

proof fn joined_items(low: [Item], high: [Item], hash: u64) {
  decreases high.size
  claim value_in(low + high, hash) == (value_in(high, hash) else value_in(low, hash))

  if high.size > 0 { joined_items(low, high[..high.size - 1], hash) }
}

// A search divides the entries into those below its hash and the rest.
proof fn search_divides(
  hashes: [u64],
  depth: Depth,
  prefix: u64,
  home_count: Size,
  hash: u64,
  first: Int,
) {
  require is_laid_out(hashes, depth, prefix, home_count), prefix_of(hash, depth) == prefix
  require ends_search(hashes, home(hash, depth, home_count), hash, first)
  claim every at in 0..first { hashes[at] == vacant or hashes[at] < hash }
  claim every at in first..hashes.size { hash <= hashes[at] }

  prove every at in 0..first { hashes[at] == vacant or hashes[at] < hash } by {
    homes_rise(hash, hashes[at], depth, home_count)
  }

  prove every at in first..hashes.size { hash <= hashes[at] } by {
    homes_rise(hashes[at], hash, depth, home_count)
    entry_is_in_reach(hashes, depth, prefix, home_count, at)
  }
}

proof fn prefixes_rise(low: u64, high: u64, depth: Depth) {
  require low <= high
  claim prefix_of(low, depth) <= prefix_of(high, depth)
}

proof fn range_ends_at_ones(hash: u64, other: u64, depth: Depth) {
  require hash <= other
  claim (prefix_of(other, depth) == prefix_of(hash, depth))
    == (other <= hash | (u64.max_value() >> depth))
}
