// The shards behind one lock. There's only one until the lock is down to a single lane, and so has
// no spare lock to give a new half to. From then on they split here, by extendible hashing. That
// keeps each shard small, so that no call holds the lock while a huge array is rebuilt. A sweep
// merges halves again once they're small enough.

part proofs/directory

import ./hash { hash_of, key_of, keys_match_hashes }
import ./shard { Depth, Item, Shard, are_rising, prefix_of, value_in }

// Keys that were chosen to collide could otherwise double the index until memory ran out. A shard
// that can't be split within this grows instead.
const max_positions_per_shard = 256

internal type Directory {
  // Divides the hashes into equal ranges, and has each range's shard. The positions that lead to a
  // shard are next to each other, and their number is a power of two.
  index: List<u32> = [0],
  pub readonly shards: List<Shard>,
  // A hash's position is this many of its leading bits.
  pub readonly depth: ProofOnly<Depth> = proof_only(0),
  // The most shards that there have been at once. The index's limit goes by this, so that merges
  // neither have to wait for the index to shrink, nor stop other shards from splitting.
  most_shards: Size = 1,
}
  claim @index.size == 1 << @depth and @index.size <= max_positions_per_shard * @most_shards
  claim @shards.size <= @most_shards
  claim every number in @index { number < @shards.size }
  claim every shard in @shards {
    shard.depth <= @depth and shard.prefix < 1 << shard.depth and shard.has_room()
  }
  // A position leads to a shard exactly if its hashes are in that shard's range.
  claim every number, shard in @shards {
    every position in 0..@index.size {
      (@index[position] == number) == (start_of(shard, @depth) <= position < end_of(shard, @depth))
    }
  }

// Where a shard's positions start and end, in an index of this depth.
spec fn start_of(shard: Shard, depth: Depth) -> Int { scaled(shard.prefix, shard.depth, depth) }

spec fn end_of(shard: Shard, depth: Depth) -> Int { scaled(shard.prefix + 1, shard.depth, depth) }

// What the directory has under a hash.
internal spec fn Directory.value_of(self, hash: u64) -> Int? {
  opaque
  number = try @index.get(prefix_of(hash, @depth))
  (try @shards.get(number)).value_of(hash)
}

// The number of keys in all of the shards.
internal spec fn Directory.size(self) -> Int { @shards.sum(shard => shard.size()) }

internal spec fn Directory.has_same_entries(self, before: Directory) -> Bool {
  @size() == before.size() and every hash: u64 { @value_of(hash) == before.value_of(hash) }
}

// Whether every shard has been split as far as it needs to be, or as far as it can be.
internal spec fn Directory.is_settled(self, max_size: Int) -> Bool {
  every shard in @shards { not @is_split_due(shard, max_size) }
}

// The same, but for the shard at one position.
internal spec fn Directory.is_settled_except(self, position: Int, max_size: Int) -> Bool {
  every number, shard in @shards {
    @index.get(position) == number or not @is_split_due(shard, max_size)
  }
}

// A crowded shard is only excused if it's down to one position, and the index may not double.
spec fn Directory.is_split_due(self, shard: Shard, max_size: Int) -> Bool {
  shard.size() > max_size
    and (shard.depth < @depth or 2 * @index.size <= max_positions_per_shard * @most_shards)
}

internal fn Directory.new(take shard: Shard) -> Directory {
  proved require shard.depth == 0 and shard.prefix == 0 and shard.has_room()
  claim result.depth == 0 and result.size() == shard.size()
  claim every hash: u64 { result.value_of(hash) == shard.value_of(hash) }

  Directory { shards: [shard] }
}

internal fn Directory.position_of(self, hash: u64) -> Int {
  claim result == prefix_of(hash, @depth) and result < @index.size

  proof product_is_prefix(hash, @depth)
  Int(hash.mul_high(u64(@index.size)))
}

internal fn Directory.shard_at(self, position: Int) -> read Shard { @shards[@index[position]] }

internal fn Directory.shard_for(self, hash: u64) -> read Shard { @shard_at(@position_of(hash)) }

internal inline fn Directory.get(self, hash: u64) -> Int? {
  claim result == @value_of(hash)

  @shard_for(hash).get(hash)
}

// Does what `Shard.update` does, in the hash's shard.
internal inline fn Directory.update(edit self, hash: u64, change: fn(Int?) -> Int?) -> Int? {
  claim result == (old self).value_of(hash) and @value_of(hash) == change(result)
  claim every other: u64 {
    other == hash or @value_of(other) == (old self).value_of(other)
  }

  claim @size() == (old self).size() + Int(@value_of(hash) is not none) - Int(result is not none)
  claim @depth == old @depth
  claim every max_size: Int {
    if (old self).is_settled(max_size) { @is_settled_except(@position_of(hash), max_size) }
  }

  number = @index[@position_of(hash)]
  proof position_is_in_range(hash, @shards[number].prefix, @shards[number].depth, @depth)
  @shards[number].update(hash, change)
}

// Does what `Shard.refill` does, in the hash's shard.
internal fn Directory.refill(edit self, hash: u64, items: [Item]) {
  spec shard = (old self).shard_for(hash)
  proved require shard.can_hold(items) and items.size <= shard.size()
  claim every other: u64 {
    @value_of(other)
      == if shard.covers(other) { value_in(items, other) } else { (old self).value_of(other) }
  } by {
    position_is_in_range(other, shard.prefix, shard.depth, @depth)
    product_is_prefix(other, @depth)
  }

  claim @size() == (old self).size() - shard.size() + items.size and @depth == old @depth
  claim every max_size: Int {
    if (old self).is_settled(max_size) { @is_settled(max_size) }
  }

  @shards[@index[@position_of(hash)]].refill(items)
}

// Moves the hashes that pass a test to a new directory, and returns it.
internal inline fn Directory.split_off(edit self, leaves: fn(u64) -> Bool) -> Directory {
  proved require @depth == 0
  claim every hash: u64 {
    result.value_of(hash) == if leaves(hash) { (old self).value_of(hash) } else { none }
  }

  claim every hash: u64 {
    @value_of(hash) == if leaves(hash) { none } else { (old self).value_of(hash) }
  }

  claim @size() + result.size() == (old self).size() and @depth == 0 and result.depth == 0

  Directory.new(@shards[@index[0]].split_off(leaves))
}

// Returns the same entries under another seed's hashes, in arrays that are no larger than they
// need. With no `max_size`, they're all in one shard.
internal fn Directory.rehashed(self, from: u64, to: u64, max_size: Int?) -> Directory {
  proved require (max_size else 0) >= 0
  claim every key: Int {
    result.value_of(hash_of(key, to)) == @value_of(hash_of(key, from))
  }

  claim result.size() == @size() and result.is_within(max_size)

  var directory = Directory.new(Shard.new())
  for done, shard in @shards {
    invariant every key: Int {
      directory.value_of(hash_of(key, to))
        == if @index[@position_of(hash_of(key, from))] < done {
          @value_of(hash_of(key, from))
        } else {
          none
        }
    }

    invariant directory.size() == @shards[..done].sum(each => each.size())
    invariant directory.is_within(max_size)

    prove every hash: u64 { shard.covers(hash) == (@index[@position_of(hash)] == done) } by {
      position_is_in_range(hash, shard.prefix, shard.depth, @depth)
    }

    proof keys_match_hashes(from)
    directory.add_rehashed(shard.items(), from, to, max_size)
  }

  directory.compact()
  directory
}

// Whether the shards are settled under a limit, or with no limit are all one.
internal spec fn Directory.is_within(self, max_size: Int?) -> Bool {
  if max_size is some(limit) { @is_settled(limit) } else { @depth == 0 }
}

// Adds some entries that it doesn't have, and whose hashes are another seed's.
fn Directory.add_rehashed(edit self, items: [Item], from: u64, to: u64, max_size: Int?) {
  proved require are_rising(items) and @is_within(max_size)
  proved require every item in items { @value_of(hash_of(key_of(item.hash, from), to)) is none }
  claim every key: Int {
    @value_of(hash_of(key, to))
      == (value_in(items, hash_of(key, from)) else (old self).value_of(hash_of(key, to)))
  }

  claim @size() == (old self).size() + items.size and @is_within(max_size)

  proof keys_match_hashes(from)

  for done, item in items {
    invariant every key: Int {
      @value_of(hash_of(key, to))
        == (value_in(items[..done], hash_of(key, from)) else (old self).value_of(hash_of(key, to)))
    }

    invariant @size() == (old self).size() + done and @is_within(max_size)

    hash = hash_of(key_of(item.hash, from), to)

    _ = @update(hash, _ => item.value)
    if max_size is some(limit) and @shard_for(hash).size() > limit {
      @split_while_crowded(@position_of(hash), limit)
    }
  }
}

// Rebuilds each shard at the size that its entries need.
fn Directory.compact(edit self) {
  claim @has_same_entries(old self) and @depth == old @depth
  claim every max_size: Int {
    if (old self).is_settled(max_size) { @is_settled(max_size) }
  }

  var next: u64? = 0
  while next is some(first) {
    proof shard_answers_for_range(self, first)
    next = @shard_for(first).next_range(first)
    @refill(first, @shard_for(first).items())
  }
}

// Splits the shard at a position, and then its halves, until none has more than `max_size` keys or
// the index is too small to part them.
internal fn Directory.split_while_crowded(edit self, first: Int, max_size: Int) {
  proved require 0 <= first < @index.size and @is_settled_except(first, max_size)
  claim @is_settled(max_size)
  claim every hash: u64 { @value_of(hash) == (old self).value_of(hash) }
  claim @size() == (old self).size()

  var pending: List<Int> = [first]
  while pending.pop() is some(position) {
    invariant every waiting in pending { 0 <= waiting < @index.size }
    invariant every number, shard in @shards {
      if @is_split_due(shard, max_size) {
        any at in 0..pending.size { @index[pending[at]] == number }
      }
    }

    if @shard_at(position).size() <= max_size { continue }
    (start, end) = @positions_around(position)
    was_full = @is_index_full()
    if end - start > 1 {
      middle = (start + end) / 2
      @move_to_new_shard(middle, end)
      if was_full and not @is_index_full() {
        // Any shard may have been waiting for this. It only happens once for each size of index.
        pending = List.filled_by(@index.size, each => each)
        prove every number, shard in @shards {
          0 <= start_of(shard, @depth) < pending.size
            and @index[pending[start_of(shard, @depth)]] == number
        } by {
          range_is_in_index(shard.prefix, shard.depth, @depth)
        }
      } else {
        pending.extend([start, middle])
      }
    } else if not was_full {
      @double_index()
      pending.push(position)
      for edit waiting in pending { waiting *= 2 }
    }
  }
}

// Merges a hash's shard with its other half, if that's one shard too and together they have at most
// half of `max_size` keys. Returns whether it did.
internal fn Directory.merge_if_small(edit self, hash: u64, max_size: Int) -> Bool {
  claim @has_same_entries(old self) and @depth == old @depth
  claim if (old self).is_settled(max_size) { @is_settled(max_size) }
  claim @shards.size == old @shards.size - Int(result)

  shard = @shard_for(hash)
  if shard.depth == 0 { return false }
  proof halves_make_whole(shard.prefix / 2, shard.depth - 1, @depth)
  (start, end) = @positions_of(shard.prefix / 2, shard.depth - 1)
  lower = @shard_at(start)
  upper = @shard_at(end - 1)
  if lower.depth != upper.depth or 2 * (lower.size() + upper.size()) > max_size { return false }
  @merge(@index[start], @index[end - 1])
  true
}

// Shrinks the index to what its deepest shard needs.
internal fn Directory.trim(edit self) {
  claim @has_same_entries(old self) and @depth <= old @depth
  claim every max_size: Int {
    if (old self).is_settled(max_size) { @is_settled(max_size) }
  }

  var deepest: Depth = 0
  for shard in @shards {
    invariant deepest <= @depth

    if @index.size >> shard.depth == 1 { return }
    deepest = max(deepest, shard.depth)
  }

  spec before = self
  index = List.filled_by(1 << deepest, at => @index[@positions_of(u64(at), deepest).0])
  prove every number, shard in @shards {
    every at in 0..index.size {
      (index[at] == number) == (start_of(shard, deepest) <= at < end_of(shard, deepest))
    }
  } by {
    range_is_shrunk(at, shard.prefix, shard.depth, deepest, @depth)
    range_is_shrunk(at, shard.prefix + 1, shard.depth, deepest, @depth)
  }

  @index = index
  @depth = proof_only(deepest)
  @shards.shrink_to_fit()
  prove every hash: u64 { @value_of(hash) == before.value_of(hash) } by {
    spec shard = before.shard_for(hash)
    shard_answers_for_range(before, hash)
    position_is_in_range(hash, shard.prefix, shard.depth, deepest)
    product_is_prefix(hash, deepest)
  }
}

// The range of positions whose hashes begin with some bits.
fn Directory.positions_of(self, prefix: u64, depth: Depth) -> (Int, Int) {
  proved require depth <= @depth and prefix < 1 << depth
  claim result.0 == scaled(prefix, depth, @depth) and result.1 == scaled(prefix + 1, depth, @depth)
  claim 0 <= result.0 < result.1 <= @index.size

  proof shift_divides_index(depth, @depth)

  count = @index.size >> depth
  (Int(prefix) * count, Int(prefix) * count + count)
}

// Replaces two halves by their whole. The last shard in the list takes the number that's freed.
fn Directory.merge(edit self, lower: u32, upper: u32) {
  proved require lower < @shards.size and upper < @shards.size
  spec low = (old @shards)[lower]
  spec high = (old @shards)[upper]
  proved require low.depth == high.depth > 0
    and low.prefix % 2 == 0
    and high.prefix == low.prefix + 1
  claim @has_same_entries(old self)
  claim @depth == old @depth and @shards.size == old @shards.size - 1
  claim every max_size: Int {
    if (old self).is_settled(max_size) and low.size() + high.size() <= max_size {
      @is_settled(max_size)
    }
  }

  spec before = self
  last = @shards.size - 1
  (start, end) = @positions_of(@shards[upper].prefix, @shards[upper].depth)
  (last_start, last_end) = @positions_of(@shards[last].prefix, @shards[last].depth)
  proof halves_make_whole(low.prefix / 2, low.depth - 1, @depth)
  @shards[lower] = @shards[lower].merged_with(@shards[upper])
  @shards.swap_remove(upper)
  @index[last_start..last_end].fill(upper)

  // If the whole was the last shard, it now has the upper half's number, and so its positions too.
  if lower != last { @index[start..end].fill(lower) }
  prove every hash: u64 { @value_of(hash) == before.value_of(hash) } by {
    position_is_in_range(hash, high.prefix, high.depth, @depth)
  }
}

// Whether the index has to wait for more shards before it may double.
fn Directory.is_index_full(self) -> Bool {
  2 * @index.size > max_positions_per_shard * @most_shards
}

// The range of positions that lead to the same shard as this one.
fn Directory.positions_around(self, position: Int) -> (Int, Int) {
  proved require 0 <= position < @index.size
  spec shard = @shards[@index[position]]
  claim result.0 == start_of(shard, @depth) and result.1 == end_of(shard, @depth)
  claim 0 <= result.0 <= position < result.1 <= @index.size
  claim result.1 - result.0 > 1 or shard.depth == @depth

  proof range_is_in_index(shard.prefix, shard.depth, @depth)
  var start = position, end = position + 1
  while start > 0 and @index[start - 1] == @index[position] { start -= 1 }

  while end < @index.size and @index[end] == @index[position] { end += 1 }

  (start, end)
}

// Gives the last positions of a shard, from `middle` up to `end`, to a new one.
fn Directory.move_to_new_shard(edit self, middle: Int, end: Int) {
  proved require 0 <= middle < end <= @index.size
  spec number = (old @index)[middle]
  spec whole = (old @shards)[number]
  spec start = start_of(whole, old @depth)
  proved require end == end_of(whole, @depth) and end - start > 1 and middle == (start + end) / 2
  claim every hash: u64 { @value_of(hash) == (old self).value_of(hash) }
  claim @size() == (old self).size() and @shards.size == old @shards.size + 1
  claim @index.size == old @index.size and @depth == old @depth
  claim every position in 0..@index.size {
    @index[position]
      == if middle <= position < end { old @shards.size } else { (old @index)[position] }
  }

  claim every other in 0..old @shards.size {
    other == number or identical(@shards[other], (old @shards)[other])
  }

  proof range_is_halved(whole.prefix, whole.depth, @depth)
  half = @shards[@index[middle]].split_off_upper_half()
  @index[middle..end].fill(u32(@shards.size))
  @shards.push(half)
  @most_shards = max(@most_shards, @shards.size)
  prove every hash: u64 { @value_of(hash) == (old self).value_of(hash) } by {
    position_is_in_range(hash, 2 * whole.prefix, whole.depth + 1, @depth)
    position_is_in_range(hash, 2 * whole.prefix + 1, whole.depth + 1, @depth)
  }
}

// Gives each shard twice as many positions.
fn Directory.double_index(edit self) {
  proved require 2 * @index.size <= max_positions_per_shard * @most_shards
  claim every hash: u64 { @value_of(hash) == (old self).value_of(hash) }
  claim identical(@shards, old @shards) and @index.size == 2 * old @index.size
  claim every position in 0..old @index.size { @index[2 * position] == (old @index)[position] }

  proof {
    ranges_are_doubled(@depth)
    prefix_is_half_of_next(@depth)
  }

  @index = List.filled_by(2 * @index.size, at => @index[at / 2])
  @depth = proof_only(@depth + 1)
}
