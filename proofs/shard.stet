// Why a search finds what a shard holds, and why each change keeps the layout and the other
// entries. These lemmas are about plain lists of hashes and values.

part of shard

spec fn home(hash: u64, depth: Depth, home_count: Size) -> Int {
  opaque

  claim 0 <= result and (result < home_count or home_count == 0)

  Int(hash <<% depth) * home_count / (1 << 64)
}

spec fn is_laid_out(hashes: [u64], depth: Depth, prefix: u64, home_count: Size) -> Bool {
  rises(hashes) and has_no_gaps(hashes, depth, home_count) and have_prefix(hashes, depth, prefix)
}

proof fn homes_rise(low: u64, high: u64, depth: Depth, home_count: Size) {
  require low <= high, prefix_of(low, depth) == prefix_of(high, depth)
  claim home(low, depth, home_count) <= home(high, depth, home_count)

  prove (low >> 1) >> (63 - depth) == (high >> 1) >> (63 - depth)
  prove low <<% depth <= high <<% depth
}

proof fn next_bit_extends_prefix(depth: Depth) {
  require depth < 63
  claim every hash: u64 {
    prefix_of(hash, depth + 1)
      == 2 * prefix_of(hash, depth) + Int(hash & (u64(1) << (63 - depth)) != 0)
  }
}

proof fn slot_follows_rules(hashes: [u64], depth: Depth, prefix: u64, at: Int) {
  require rises(hashes), have_prefix(hashes, depth, prefix), 0 <= at < hashes.size
  claim hashes[at] == vacant or prefix_of(hashes[at], depth) == prefix
  claim hashes[at] == vacant or every later in at + 1..hashes.size { hashes[at] < hashes[later] }
}

// Looking up

proof fn found_in_slot(hashes: [u64], values: [Int], at: Int) {
  require rises(hashes), hashes.size == values.size, 0 <= at < hashes.size, hashes[at] != vacant
  claim look_up(hashes, values, hashes[at]) == values[at]
}

// Whether a search for a hash that starts at its home stops at this slot.
spec fn ends_search(hashes: [u64], start: Int, hash: u64, at: Int) -> Bool {
  0 <= start <= at < hashes.size
    and hashes[at] >= hash
    and every passed in start..at { hashes[passed] < hash }
}

// No vacant slot lies between an entry and its home.
proof fn entry_is_in_reach(hashes: [u64], depth: Depth, prefix: u64, home_count: Size, at: Int) {
  require is_laid_out(hashes, depth, prefix, home_count),
    0 <= at < hashes.size,
    hashes[at] != vacant
  decreases at
  claim home(hashes[at], depth, home_count) <= at
  claim every passed in home(hashes[at], depth, home_count)..at { hashes[passed] != vacant }

  if home(hashes[at], depth, home_count) != at {
    homes_rise(hashes[at - 1], hashes[at], depth, home_count)
    entry_is_in_reach(hashes, depth, prefix, home_count, at - 1)
  }
}

proof fn search_is_right(
  hashes: [u64],
  values: [Int],
  depth: Depth,
  prefix: u64,
  home_count: Size,
  hash: u64,
  at: Int,
) {
  require is_laid_out(hashes, depth, prefix, home_count), hashes.size == values.size
  require ends_search(hashes, home(hash, depth, home_count), hash, at)
  claim if hash != vacant {
    look_up(hashes, values, hash) == if hashes[at] == hash { some(values[at]) } else { none }
  }

  if hash != vacant and hashes[at] != hash {
    prove every other in 0..hashes.size { hashes[other] != hash } by {
      entry_is_in_reach(hashes, depth, prefix, home_count, other)
    }
  }
}

// Changing a value

proof fn overwriting_changes_one(hashes: [u64], values: [Int], at: Int, value: Int) {
  require rises(hashes), hashes.size == values.size, 0 <= at < hashes.size, hashes[at] != vacant
  claim look_up(hashes, values, hashes[at]) is not none
  claim every hash: u64 {
    look_up(hashes, values.with_item_at(at, value), hash)
      == if hash == hashes[at] { some(value) } else { look_up(hashes, values, hash) }
  }
}

// Inserting

// Whether `item` has been put at `first`, and what was there moved along, as far as `end`.
spec fn is_shifted_right<T: Exact>(before: [T], after: [T], first: Int, end: Int, item: T) -> Bool {
  0 <= first and after.size == before.size and every at in 0..before.size {
    identical(
      after[at],
      if at < first or at >= end {
        before[at]
      } else if at == first {
        item
      } else {
        before[at - 1]
      },
    )
  }
}

proof fn inserting_keeps_layout(
  before: [u64],
  after: [u64],
  depth: Depth,
  prefix: u64,
  home_count: Size,
  first: Int,
  end: Int,
  hash: u64,
) {
  require is_laid_out(before, depth, prefix, home_count)
  require hash != vacant, prefix_of(hash, depth) == prefix
  require ends_search(before, home(hash, depth, home_count), hash, first), before[first] != hash
  require first < end <= before.size, before[end - 1] == vacant
  require every moved in first..end - 1 { before[moved] != vacant }
  require is_shifted_right(before, after, first, end, hash)
  claim is_laid_out(after, depth, prefix, home_count)

  // Homes rise with hashes, so the slot that the search found is the hash's place in the order.
  prove every at in 0..first { before[at] == vacant or before[at] < hash } by {
    homes_rise(hash, before[at], depth, home_count)
  }

  prove every at in first..before.size { hash < before[at] } by {
    homes_rise(before[at], hash, depth, home_count)
  }
}

proof fn inserting_adds_entry(
  hashes: [u64],
  values: [Int],
  new_hashes: [u64],
  new_values: [Int],
  first: Int,
  end: Int,
  hash: u64,
  value: Int,
) {
  require rises(hashes), rises(new_hashes), hashes.size == values.size, hash != vacant
  require 0 <= first < end <= hashes.size, hashes[end - 1] == vacant
  require is_shifted_right(hashes, new_hashes, first, end, hash)
  require is_shifted_right(values, new_values, first, end, value)
  claim look_up(new_hashes, new_values, hash) == value

  claim every other: u64 {
    other == vacant
      or other == hash
      or look_up(new_hashes, new_values, other) == look_up(hashes, values, other)
  }
}

// Removing

// Whether the items after `first` have been moved back by one, as far as `gap`.
spec fn is_shifted_left<T: Exact>(before: [T], after: [T], first: Int, gap: Int) -> Bool {
  gap < before.size and after.size == before.size and every at in 0..before.size {
    identical(after[at], if first <= at < gap { before[at + 1] } else { before[at] })
  }
}

proof fn removing_keeps_layout(
  before: [u64],
  shifted: [u64],
  depth: Depth,
  prefix: u64,
  home_count: Size,
  removed: Int,
  gap: Int,
) {
  require is_laid_out(before, depth, prefix, home_count)
  require 0 <= removed <= gap < before.size - 1, before[removed] != vacant
  require is_shifted_left(before, shifted, removed, gap)
  require every moved in removed + 1..gap + 1 {
    before[moved] != vacant and home(before[moved], depth, home_count) < moved
  }

  require before[gap + 1] == vacant or home(before[gap + 1], depth, home_count) > gap
  claim is_laid_out(shifted.with_item_at(gap, vacant), depth, prefix, home_count)

  if removed < gap {
    homes_rise(before[removed], before[removed + 1], depth, home_count)
  }
}

proof fn removing_drops_entry(
  hashes: [u64],
  values: [Int],
  shifted_hashes: [u64],
  shifted_values: [Int],
  removed: Int,
  gap: Int,
) {
  require 0 <= removed <= gap < hashes.size, hashes.size == values.size, hashes[removed] != vacant
  require is_shifted_left(hashes, shifted_hashes, removed, gap)
  require is_shifted_left(values, shifted_values, removed, gap)

  spec new_hashes = shifted_hashes.with_item_at(gap, vacant)
  spec new_values = shifted_values.with_item_at(gap, 0)

  require rises(hashes), rises(new_hashes)

  claim look_up(new_hashes, new_values, hashes[removed]) is none

  claim every other: u64 {
    other == vacant
      or other == hashes[removed]
      or look_up(new_hashes, new_values, other) == look_up(hashes, values, other)
  }
}

// Filling a new array from left to right

// Whether the last entry is just before `end`.
spec fn ends_at(hashes: [u64], end: Int) -> Bool {
  0 <= end <= hashes.size
    and (end == 0 or hashes[end - 1] != vacant)
    and every at in end..hashes.size { hashes[at] == vacant }
}

proof fn one_more_is_searched(hashes: [u64], values: [Int], at: Int) {
  require rises(hashes), hashes.size == values.size, 0 <= at < hashes.size
  claim every hash: u64 {
    hash == vacant
      or look_up(hashes[..at + 1], values, hash)
        == if hash == hashes[at] { some(values[at]) } else { look_up(hashes[..at], values, hash) }
  }
}

proof fn appending_keeps_layout(
  hashes: [u64],
  depth: Depth,
  prefix: u64,
  home_count: Size,
  end: Int,
  at: Int,
  hash: u64,
) {
  require is_laid_out(hashes, depth, prefix, home_count), ends_at(hashes, end)
  require at == max(end, home(hash, depth, home_count)), at < hashes.size
  require end == 0 or hashes[end - 1] < hash
  require hash == vacant or prefix_of(hash, depth) == prefix
  claim is_laid_out(hashes.with_item_at(at, hash), depth, prefix, home_count)
}

proof fn appending_adds_entry(
  hashes: [u64],
  values: [Int],
  end: Int,
  at: Int,
  hash: u64,
  value: Int,
) {
  require hashes.size == values.size, ends_at(hashes, end), end <= at < hashes.size
  require rises(hashes), rises(hashes.with_item_at(at, hash))
  claim every other: u64 {
    other == vacant
      or look_up(hashes.with_item_at(at, hash), values.with_item_at(at, value), other)
        == if other == hash { some(value) } else { look_up(hashes, values, other) }
  }
}

// Adding vacant slots

spec fn is_padded(before: [u64], after: [u64]) -> Bool {
  before.size <= after.size and every at, hash in after {
    hash == if at < before.size { before[at] } else { vacant }
  }
}

proof fn padding_keeps_layout(
  before: [u64],
  after: [u64],
  depth: Depth,
  prefix: u64,
  home_count: Size,
) {
  require is_laid_out(before, depth, prefix, home_count), is_padded(before, after)
  claim is_laid_out(after, depth, prefix, home_count)
}
