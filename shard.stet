// One shard: an open array of slots, searched by linear probing. It knows nothing about locks, and
// knows a key only by its hash.
//
// The entries are in rising order of hash, each in its home slot or as soon after it as that order
// allows. So a search for an absent key is as short as any other, and growing or splitting is one
// pass from left to right. Nothing wraps around. The last slot is always vacant, and ends a search.

part proofs/items, proofs/shard

import ./slots { Slots, Width, fits, vacant, width_of }

// A search seldom reads further than this many bytes past its home.
const search_reach = 48
const cache_line = 64

// A pass over a whole array asks for its memory this many bytes early.
const pass_reach = 2048

internal type Shard {
  slots: Slots,
  // How many of the slots can be a hash's home.
  home_count: Size,
  // How many leading bits all of the shard's hashes have in common. The rest choose the home.
  pub readonly depth: Depth,
  // What those bits are.
  pub readonly prefix: u64,
  // The number of keys. It's kept apart so that changing it doesn't take the other fields out of
  // other cores' caches, and in an array so that it can be prefetched.
  tally: Box<[Int; 1]>,
  // The hash that marks a vacant slot belongs to a key too, whose value is kept here.
  vacant_hash_value: Int? = none,
}
  // Every home is a slot, and the last slot is vacant.
  claim 1 <= @home_count <= @slots.hashes.size and @slots.hashes[@slots.hashes.size - 1] == vacant
  claim rises(@slots.hashes)
  claim has_no_gaps(@slots.hashes, @depth, @home_count)
  claim have_prefix(@slots.hashes, @depth, @prefix)
  claim @vacant_hash_value is none or prefix_of(vacant, @depth) == @prefix
  claim @tally[0] == entry_count(@slots.hashes) + Int(@vacant_hash_value is not none)

internal type Depth = Int where 0 <= it < 64

// An entry that has been copied out of a shard.
internal data Item { hash: u64, value: Int }

// Some of a shard's entries in rising order of hash, and the hash to go on from, if there is one.
internal data Page { items: List<Item>, next: u64? }

// The hashes rise from left to right, so none is stored twice.
spec fn rises(hashes: [u64]) -> Bool {
  opaque
  every later in 0..hashes.size {
    every earlier in 0..later { hashes[earlier] == vacant or hashes[earlier] < hashes[later] }
  }
}

// Each entry is in its home, or else is past it and right after another entry. As the hashes rise,
// no vacant slot then lies between an entry and its home.
spec fn has_no_gaps(hashes: [u64], depth: Depth, home_count: Size) -> Bool {
  opaque
  every at, hash in hashes {
    hash == vacant
      or home(hash, depth, home_count) == at
      or (home(hash, depth, home_count) < at and hashes[at - 1] != vacant)
  }
}

spec fn have_prefix(hashes: [u64], depth: Depth, prefix: u64) -> Bool {
  opaque
  every hash in hashes { hash == vacant or prefix_of(hash, depth) == prefix }
}

spec fn entry_count(hashes: [u64]) -> Int { hashes.count(hash => hash != vacant) }

// A hash's first `depth` bits.
internal spec fn prefix_of(hash: u64, depth: Depth) -> u64 {
  opaque
  (hash >> 1) >> (63 - depth)
}

// Whether a hash is in the range that this shard is for.
internal spec fn Shard.covers(self, hash: u64) -> Bool { prefix_of(hash, @depth) == @prefix }

// What the shard has under a hash. It looks through every slot, and so doesn't rely on the layout.
internal spec fn Shard.value_of(self, hash: u64) -> Int? {
  if hash == vacant { @vacant_hash_value } else { look_up(@slots.hashes, @slots.values, hash) }
}

spec fn look_up(hashes: [u64], values: [Int], hash: u64) -> Int? {
  opaque
  if hashes.find_where(stored => stored == hash) is some(at) { values.get(at) } else { none }
}

// Whether there are five homes for every four entries, which is what keeps searches short. This
// can't be a claim of the type, since an array only grows once an entry has overfilled it.
internal spec fn Shard.has_room(self) -> Bool { 5 * entry_count(@slots.hashes) / 4 <= @home_count }

// Whether this shard is what another becomes when one hash is given a value, or none.
internal spec fn Shard.changes_one_key(self, before: Shard, hash: u64, value: Int?) -> Bool {
  @value_of(hash) == value
    and (every other: u64 { other == hash or @value_of(other) == before.value_of(other) })
    and @size() == before.size() + Int(value is not none) - Int(before.value_of(hash) is not none)
    and @depth == before.depth
    and @prefix == before.prefix
    and (@has_room() or not before.has_room())
}

// Whether some entries are in order, and in this shard's range.
internal spec fn Shard.can_hold(self, items: [Item]) -> Bool {
  are_rising(items) and every item in items { @covers(item.hash) }
}

internal fn Shard.new() -> Shard {
  claim result.depth == 0 and result.prefix == 0 and result.has_room()
  claim result.size() == 0 and result.slots.width == 1
  claim every hash: u64 { result.value_of(hash) is none }

  Shard.with_room(0, 1, 0, 0)
}

internal fn Shard.size(self) -> Int { @tally[0] }

internal fn Shard.slot_count(self) -> Int { @slots.count() }

internal fn Shard.array_bytes(self) -> Int { @slots.byte_count() }

internal inline fn Shard.get(self, hash: u64) -> Int? {
  claim result == @value_of(hash)

  if hash == vacant { return @vacant_hash_value }
  at = @find(hash)
  if @slots.hash_at(at) == hash { @slots.value_at(at) } else { none }
}

// How many entries lie between a hash's home and the next vacant slot. Adding its key has to pass
// or move them all.
internal fn Shard.run_from(self, hash: u64) -> Int {
  var at = @home_of(hash)
  while @slots.hash_at(at) != vacant { at += 1 }
  at - @home_of(hash)
}

// About how many slots a page went over, given where it began and where it goes on.
internal fn Shard.slots_between(self, first: u64, next: u64?) -> Int {
  proved require @covers(first)

  end = if next is some(hash) and next != @next_range(first) { @home_of(hash) } else { @home_count }
  end - @home_of(first) + 1
}

// How far the entry in each `step`th slot is past its home, beyond an allowance, in all.
internal fn Shard.excess_distance(self, step: Int, allowance: Int) -> Int {
  var total = 0
  for sample in 0..@slots.count() / step {
    hash = @slots.hash_at(sample * step)
    if hash != vacant { total += max(sample * step - @home_of(hash) - allowance, 0) }
  }

  total
}

// Starts to load the slots that a search for a hash is likely to read.
internal inline fn Shard.prefetch(self, hash: u64) {
  start = @home_of(hash)
  @slots.prefetch(start, 0)
  @slots.prefetch(start, search_reach)
}

// Starts to load what else it takes to add or remove a key: the size, and the entries that move.
internal inline fn Shard.prefetch_for_change(self, hash: u64) {
  @tally.prefetch(0)
  @slots.prefetch(@home_of(hash), search_reach + cache_line)
}

// Replaces a key's value by what `change` makes of it, and returns the value that it had. None
// stands for a key that's absent, so this also adds and removes keys, all with one search.
internal inline fn Shard.update(edit self, hash: u64, change: fn(Int?) -> Int?) -> Int? {
  proved require @covers(hash)
  claim result == (old self).value_of(hash)
  claim @changes_one_key(old self, hash, change(result))

  // The slots only widen as far as the new value needs.
  claim @slots.width == old @slots.width or @slots.width == width_of(@value_of(hash) else 0)

  if hash == vacant {
    previous = @vacant_hash_value
    @set_vacant_hash_value(change(previous))
    return previous
  }

  @prefetch_for_change(hash)
  at = @find(hash)
  previous: Int? = if @slots.hash_at(at) == hash { @slots.value_at(at) } else { none }
  if change(previous) is some(value) {
    if not @slots.can_hold(value) { @widen(width_of(value)) }
    if previous is none { @insert(at, hash, value) } else { @overwrite(at, hash, value) }
  } else if previous is not none {
    @remove_at(at)
  }

  previous
}

// Visits every hash and its value, in rising order.
internal fn Shard.each(self, visit: fn(u64, Int)) {
  for at in 0..@slots.count() {
    if @slots.hash_at(at) != vacant { visit(@slots.hash_at(at), @slots.value_at(at)) }
  }

  if @vacant_hash_value is some(value) { visit(vacant, value) }
}

// Copies every entry, in rising order of hash.
internal fn Shard.items(self) -> List<Item> {
  claim @can_hold(result) and result.size == @size()
  claim every hash: u64 { value_in(result, hash) == @value_of(hash) }

  @page_from_slot(0, @size()).items
}

// Copies up to `max_count` entries, from a hash on. If they run out, the page ends with the shard.
internal fn Shard.page_from(self, first: u64, max_count: Int) -> Page {
  proved require @covers(first) and max_count >= 0
  claim are_rising(result.items) and result.items.size <= max_count
  claim max_count == 0 or is_before(first, result.next)
  claim every hash: u64 {
    if first <= hash and is_before(hash, result.next) {
      @covers(hash) and value_in(result.items, hash) == @value_of(hash)
    } else {
      value_in(result.items, hash) is none
    }
  }

  start = @find(first)
  proof search_divides(@slots.hashes, @depth, @prefix, @home_count, first, start)
  Page { items, next } = take @page_from_slot(start, max_count)
  Page { items, next: next else @next_range(first) }
}

// The first hash after this shard's range, given one that's in it.
internal fn Shard.next_range(self, hash: u64) -> u64? {
  proved require @covers(hash)
  claim every other: u64 {
    if other >= hash { @covers(other) == is_before(other, result) }
  } by {
    range_ends_at_ones(hash, other, @depth)
  }

  (hash | (u64.max_value() >> @depth)).checked_add(1)
}

// Copies up to `max_count` entries, from a slot on. `next` is the first that there was no room for.
fn Shard.page_from_slot(self, start: Int, max_count: Int) -> Page {
  proved require 0 <= start < @slots.hashes.size and max_count >= 0
  claim @can_hold(result.items) and result.items.size <= max_count
  claim every hash: u64 {
    value_in(result.items, hash)
      == if is_before(hash, result.next)
          and (hash == vacant or not @slots.hashes[..start].has(hash)) {
            @value_of(hash)
          } else {
            none
          }
  }

  claim if result.next is some(next) {
    result.items.size == max_count
      and @covers(next)
      and (next == vacant or @slots.hashes[start..].has(next))
  }

  claim if start == 0 and max_count == @size() {
    result.next is none and result.items.size == @size()
  }

  var items = List<Item>()
  items.reserve_exact(min(max_count, @size()))
  for at in start..@slots.count() {
    invariant items.size == entry_count(@slots.hashes[start..at]) and items.size <= max_count
    invariant @can_hold(items)
    invariant every item in items {
      item.hash != vacant
        and every later in at..@slots.hashes.size { item.hash < @slots.hashes[later] }
    }

    invariant every hash: u64 {
      value_in(items, hash)
        == if hash != vacant and @slots.hashes[start..at].has(hash) {
          @value_of(hash)
        } else {
          none
        }
    }

    hash = @slots.hash_at(at)
    if hash == vacant { continue }
    proof {
      slot_follows_rules(@slots.hashes, @depth, @prefix, at)
      found_in_slot(@slots.hashes, @slots.values, at)
    }

    if items.size == max_count { return Page { items, next: hash } }
    items.push(Item { hash, value: @slots.value_at(at) })
  }

  if @vacant_hash_value is some(value) {
    if items.size == max_count { return Page { items, next: vacant } }
    items.push(Item { hash: vacant, value })
  }

  Page { items, next: none }
}

// Replaces all of the entries by some in rising order of hash.
internal fn Shard.refill(edit self, items: [Item]) {
  proved require @can_hold(items)
  claim every hash: u64 { @value_of(hash) == value_in(items, hash) }
  claim @size() == items.size and @has_room() and @depth == old @depth and @prefix == old @prefix

  self = Shard.of(items, @depth, @prefix)
}

// Returns a shard whose slots are only as many and as wide as its entries need.
fn Shard.of(items: [Item], depth: Depth, prefix: u64) -> Shard {
  proved require are_rising(items) and every item in items { prefix_of(item.hash, depth) == prefix }
  claim every hash: u64 { result.value_of(hash) == value_in(items, hash) }
  claim result.size() == items.size and result.has_room()
  claim result.depth == depth and result.prefix == prefix

  var width: Width = 1
  for done, item in items {
    invariant every earlier in items[..done] { width_of(earlier.value) <= width }

    width = max(width, width_of(item.value))
  }

  var shard = Shard.with_room_for(max(items.size, 1), items.size, width, depth, prefix), next = 0
  shard.tally[0] = items.size
  home_count = shard.home_count
  for done, item in items {
    // The entries so far are laid out before `next`, and can all be looked up.
    invariant ends_at(shard.slots.hashes, next) and next < shard.slots.hashes.size
    invariant is_laid_out(shard.slots.hashes, depth, prefix, home_count)
    invariant next == 0
      or every later in items[done..] { shard.slots.hashes[next - 1] < later.hash }
    invariant entry_count(shard.slots.hashes) + Int(shard.vacant_hash_value is not none) == done
    invariant shard.vacant_hash_value == value_in(items[..done], vacant)
    invariant every hash: u64 {
      hash == vacant
        or look_up(shard.slots.hashes, shard.slots.values, hash) == value_in(items[..done], hash)
    }

    if item.hash == vacant {
      shard.vacant_hash_value = item.value
    } else {
      at = max(next, home_among(item.hash, depth, home_count))
      proof {
        appending_keeps_layout(shard.slots.hashes, depth, prefix, home_count, next, at, item.hash)
        appending_adds_entry(
          shard.slots.hashes, shard.slots.values, next, at, item.hash, item.value,
        )
      }

      shard.slots.set(at, item.hash, item.value)
      next = at + 1
      spec written = shard.slots.hashes
      keep_last_vacant(edit shard.slots, next, items.size)
      proof padding_keeps_layout(written, shard.slots.hashes, depth, prefix, home_count)
    }
  }

  shard
}

// Moves the hashes that pass a test to a new shard, and returns it.
internal fn Shard.split_off(edit self, leaves: fn(u64) -> Bool) -> Shard {
  claim every hash: u64 {
    result.value_of(hash) == if leaves(hash) { (old self).value_of(hash) } else { none }
  }

  claim every hash: u64 {
    @value_of(hash) == if leaves(hash) { none } else { (old self).value_of(hash) }
  }

  claim @size() + result.size() == (old self).size() and @has_room() and result.has_room()
  claim @depth == old @depth and @prefix == old @prefix
  claim result.depth == @depth and result.prefix == @prefix

  @divide(@depth, @prefix, @prefix, leaves)
}

// Moves the upper half of this shard's range of hashes to a new one, and returns it.
internal fn Shard.split_off_upper_half(edit self) -> Shard {
  proved require @depth < 63 and @prefix < 1 << @depth
  claim @depth == old @depth + 1 and @prefix == 2 * old @prefix
  claim result.depth == @depth and result.prefix == @prefix + 1
  claim every hash: u64 {
    if @covers(hash) { @value_of(hash) == (old self).value_of(hash) }
  }

  claim every hash: u64 {
    if result.covers(hash) { result.value_of(hash) == (old self).value_of(hash) }
  }

  claim @size() + result.size() == (old self).size() and @has_room() and result.has_room()

  proof next_bit_extends_prefix(@depth)
  bit = u64(1) << (63 - @depth)
  @divide(@depth + 1, 2 * @prefix, 2 * @prefix + 1, hash => hash & bit != 0)
}

// Undoes that split.
internal fn Shard.merged_with(self, upper: Shard) -> Shard {
  proved require @depth > 0 and upper.depth == @depth
  proved require @prefix % 2 == 0 and upper.prefix == @prefix + 1
  claim result.depth == @depth - 1 and result.prefix == @prefix / 2
  claim every hash: u64 {
    result.value_of(hash) == if upper.covers(hash) { upper.value_of(hash) } else { @value_of(hash) }
  }

  claim result.size() == @size() + upper.size() and result.has_room()

  low = @items()
  high = upper.items()
  proof next_bit_extends_prefix(@depth - 1)
  prove every below in low {
    every above in high { below.hash < above.hash }
  } by {
    prefixes_rise(above.hash, below.hash, @depth)
  }

  prove every hash: u64 {
    value_in(low + high, hash) == (value_in(high, hash) else value_in(low, hash))
  } by {
    joined_items(low, high, hash)
  }

  Shard.of(low + high, @depth - 1, @prefix / 2)
}

inline fn Shard.divide(
  edit self,
  depth: Depth,
  staying_prefix: u64,
  leaving_prefix: u64,
  leaves: fn(u64) -> Bool,
) -> Shard {
  proved require every hash: u64 {
    if @covers(hash) {
      prefix_of(hash, depth) == if leaves(hash) { leaving_prefix } else { staying_prefix }
    }
  }

  claim every hash: u64 {
    result.value_of(hash) == if leaves(hash) { (old self).value_of(hash) } else { none }
  }

  claim every hash: u64 {
    @value_of(hash) == if leaves(hash) { none } else { (old self).value_of(hash) }
  }

  claim @size() + result.size() == (old self).size() and @has_room() and result.has_room()
  claim @depth == depth and @prefix == staying_prefix
  claim result.depth == depth and result.prefix == leaving_prefix

  var count = Int((@vacant_hash_value is not none) & leaves(vacant))
  for at in 0..@slots.count() {
    invariant count
      == Int(@vacant_hash_value is not none and leaves(vacant))
        + @slots.hashes[..at].count(hash => hash != vacant and leaves(hash))

    @slots.prefetch(at, pass_reach)
    hash = @slots.hash_at(at)
    count += Int((hash != vacant) & leaves(hash))
  }

  prove entry_count(@slots.hashes)
    == @slots.hashes.count(hash => hash != vacant and leaves(hash))
      + @slots.hashes.count(hash => hash != vacant and not leaves(hash))
  leaving = @select(count, depth, leaving_prefix, leaves)
  self = @select(@size() - count, depth, staying_prefix, hash => not leaves(hash))
  leaving
}

// Returns a shard that's a good size for `count` keys, with those that pass a test.
inline fn Shard.select(
  self,
  count: Int,
  depth: Depth,
  prefix: u64,
  keeps: fn(u64) -> Bool,
) -> Shard {
  proved require every hash: u64 {
    if @covers(hash) and keeps(hash) { prefix_of(hash, depth) == prefix }
  }

  proved require count
    == Int(@vacant_hash_value is not none and keeps(vacant))
      + @slots.hashes.count(hash => hash != vacant and keeps(hash))
  claim every hash: u64 {
    result.value_of(hash) == if keeps(hash) { @value_of(hash) } else { none }
  }

  claim result.size() == count and result.has_room() and result.slots.width == @slots.width
  claim result.depth == depth and result.prefix == prefix

  var selected = Shard.with_room(count, @slots.width, depth, prefix), next = 0
  home_count = selected.home_count
  selected.tally[0] = count
  if keeps(vacant) { selected.vacant_hash_value = @vacant_hash_value }

  // A slot that isn't kept is written too, as a vacant one, since a branch would be mispredicted.
  for from in 0..@slots.count() {
    invariant ends_at(selected.slots.hashes, next) and next < selected.slots.hashes.size
    invariant is_laid_out(selected.slots.hashes, depth, prefix, home_count)
    invariant next == 0 or every later in from..@slots.hashes.size {
      selected.slots.hashes[next - 1] < @slots.hashes[later]
    }

    invariant entry_count(selected.slots.hashes)
      == @slots.hashes[..from].count(hash => hash != vacant and keeps(hash))
    invariant every hash: u64 {
      hash == vacant
        or look_up(selected.slots.hashes, selected.slots.values, hash)
          == if keeps(hash) { look_up(@slots.hashes[..from], @slots.values, hash) } else { none }
    }

    @slots.prefetch(from, pass_reach)
    hash = @slots.hash_at(from) | (u64(keeps(@slots.hash_at(from))) -% 1)
    prove hash == if keeps(@slots.hashes[from]) { @slots.hashes[from] } else { vacant }
    at = max(next, home_among(hash, depth, home_count))
    proof {
      slot_follows_rules(@slots.hashes, @depth, @prefix, from)
      one_more_is_searched(@slots.hashes, @slots.values, from)
      appending_keeps_layout(selected.slots.hashes, depth, prefix, home_count, next, at, hash)
      appending_adds_entry(
        selected.slots.hashes,
        selected.slots.values,
        next,
        at,
        hash,
        @slots.values[from],
      )
    }

    selected.slots.set(at, hash, @slots.value_at(from))
    next = if hash == vacant { next } else { at + 1 }
    spec written = selected.slots.hashes
    keep_last_vacant(edit selected.slots, next, count)
    proof padding_keeps_layout(written, selected.slots.hashes, depth, prefix, home_count)
  }

  selected
}

// Adds slots to an array of `count` keys if one has just been put in the last, before `end`.
inline fn keep_last_vacant(edit slots: Slots, end: Int, count: Int) {
  proved require count >= 0
  claim slots.width == old slots.width
  claim is_padded(old slots.hashes, slots.hashes)
  claim (slots.hashes.size > old slots.hashes.size) == (end == old slots.hashes.size)
  claim every hash: u64 {
    hash == vacant
      or look_up(slots.hashes, slots.values, hash)
        == look_up(old slots.hashes, old slots.values, hash)
  }

  claim entry_count(slots.hashes) == entry_count(old slots.hashes)

  if slots.is_last(end - 1) { slots.add_vacant(overflow_for(count)) }
}

// A small array leaves room for as many keys again, and a large one for an eighth more.
fn Shard.with_room(count: Int, width: Width, depth: Depth, prefix: u64) -> Shard {
  proved require count >= 0
  claim result.depth == depth and result.prefix == prefix and result.slots.width == width
  claim 5 * count / 4 <= result.home_count and result.vacant_hash_value is none
  claim ends_at(result.slots.hashes, 0) and entry_count(result.slots.hashes) == 0
  claim every hash: u64 { result.value_of(hash) is none }

  Shard.with_room_for(count + max(count / 8, min(count + 2, 240)), count, width, depth, prefix)
}

// Returns an empty shard that's about to get `count` keys, and won't grow until it has over `room`.
fn Shard.with_room_for(room: Int, count: Int, width: Width, depth: Depth, prefix: u64) -> Shard {
  proved require 0 <= count <= room and room > 0
  claim result.depth == depth and result.prefix == prefix and result.slots.width == width
  claim 5 * room / 4 <= result.home_count and result.vacant_hash_value is none
  claim ends_at(result.slots.hashes, 0) and entry_count(result.slots.hashes) == 0
  claim every hash: u64 { result.value_of(hash) is none }

  overflow = overflow_for(count)
  slots = Slots.at_least(homes_for(room) + overflow, width)
  Shard { home_count: slots.count() - overflow, slots, depth, prefix, tally: Box.of([0]) }
}

// The fewest home slots for this many keys. A large array may be 80% full, and a fuller one would
// cost time. A small one is likely to be in the cache, where each step of a search shows, so it's
// kept half empty.
fn homes_for(count: Int) -> Int { count + max(count / 4, min(count, 128)) }

// How many slots to put after the last home, for the entries that are pushed past it. As many again
// are added whenever they run out.
fn overflow_for(count: Int) -> Int { min(count / 4 + 1, 16) }

fn Shard.is_full(self) -> Bool { homes_for(@size()) > @home_count }

inline fn Shard.home_of(self, hash: u64) -> Int { home_among(hash, @depth, @home_count) }

inline fn home_among(hash: u64, depth: Depth, home_count: Size) -> Int {
  claim result == home(hash, depth, home_count)

  Int((hash <<% depth).mul_high(u64(home_count)))
}

// Returns the slot that holds a hash, or else the one where it belongs.
inline fn Shard.find(self, hash: u64) -> Int {
  claim ends_search(@slots.hashes, home(hash, @depth, @home_count), hash, result)
  claim if hash != vacant {
    @value_of(hash)
      == if @slots.hashes[result] == hash { some(@slots.values[result]) } else { none }
  }

  var at = @home_of(hash)

  // If the search runs into the next cache line, that miss then overlaps the first.
  @slots.prefetch(at, search_reach)
  while @slots.hash_at(at) < hash { at += 1 }

  proof search_is_right(@slots.hashes, @slots.values, @depth, @prefix, @home_count, hash, at)
  at
}

// Gives an entry a new value.
inline fn Shard.overwrite(edit self, at: Int, hash: u64, value: Int) {
  proved require 0 <= at < @slots.hashes.size and @slots.hashes[at] == hash and hash != vacant
  proved require fits(value, @slots.width)
  claim @changes_one_key(old self, hash, value) and @slots.width == old @slots.width

  spec before = @slots
  @slots.set(at, hash, value)
  proof overwriting_changes_one(before.hashes, before.values, at, value)
}

// Puts a new entry in a slot, and moves the entries from there to the next vacant slot along by
// one.
fn Shard.insert(edit self, first: Int, hash: u64, value: Int) {
  proved require hash != vacant and @covers(hash) and fits(value, @slots.width)
  proved require ends_search(@slots.hashes, home(hash, @depth, @home_count), hash, first)
  proved require @slots.hashes[first] != hash and @value_of(hash) is none
  claim @changes_one_key(old self, hash, value) and @slots.width == old @slots.width

  spec before = @slots
  @tally[0] += 1
  var at = first, carried = (hash, value)
  while carried.0 != vacant {
    invariant @slots.width == before.width and fits(carried.1, @slots.width)
    invariant first <= at <= before.hashes.size
    invariant is_shifted_right(before.hashes, @slots.hashes, first, at, hash)
    invariant is_shifted_right(before.values, @slots.values, first, at, value)
    invariant carried
      == if at == first { (hash, value) } else { (before.hashes[at - 1], before.values[at - 1]) }
    invariant every moved in first..at - 1 { before.hashes[moved] != vacant }
    invariant entry_count(@slots.hashes) + Int(carried.0 != vacant)
      == entry_count(before.hashes) + 1

    displaced = (@slots.hash_at(at), @slots.value_at(at))
    @slots.set(at, carried.0, carried.1)
    carried = displaced
    at += 1
  }

  spec shifted = @slots
  proof {
    inserting_keeps_layout(
      before.hashes, shifted.hashes, @depth, @prefix, @home_count, first, at, hash,
    )
    inserting_adds_entry(
      before.hashes, before.values, shifted.hashes, shifted.values, first, at, hash, value,
    )
  }

  keep_last_vacant(edit @slots, at, @tally[0])
  proof padding_keeps_layout(shifted.hashes, @slots.hashes, @depth, @prefix, @home_count)
  if @is_full() { @grow() }
}

// Vacates a slot, and moves back the entries after it that aren't at home. So there are no
// tombstones, and removals never make searches longer.
fn Shard.remove_at(edit self, removed: Int) {
  proved require 0 <= removed < @slots.hashes.size and @slots.hashes[removed] != vacant
  claim @changes_one_key(old self, (old @slots.hashes)[removed], none)
  claim @slots.width == old @slots.width

  spec before = @slots
  @tally[0] -= 1
  var gap = removed
  loop {
    invariant is_shifted_left(before.hashes, @slots.hashes, removed, gap)

    invariant entry_count(@slots.hashes) == entry_count(before.hashes)

    hash = @slots.hash_at(gap + 1)
    if hash == vacant or home_among(hash, @depth, @home_count) > gap { break }
    @slots.set(gap, hash, @slots.value_at(gap + 1))
    gap += 1
  }

  spec shifted = @slots
  @slots.set(gap, vacant, 0)
  proof {
    removing_keeps_layout(before.hashes, shifted.hashes, @depth, @prefix, @home_count, removed, gap)
    removing_drops_entry(before.hashes, before.values, shifted.hashes, shifted.values, removed, gap)
    found_in_slot(before.hashes, before.values, removed)
  }
}

fn Shard.grow(edit self) {
  claim every hash: u64 { @value_of(hash) == (old self).value_of(hash) }
  claim @size() == (old self).size() and @has_room() and @slots.width == old @slots.width
  claim @depth == old @depth and @prefix == old @prefix

  self = @select(@size(), @depth, @prefix, _ => true)
}

// Makes room for larger values. Each entry keeps its slot.
fn Shard.widen(edit self, width: Width) {
  proved require width >= @slots.width
  claim @slots.hashes == old @slots.hashes and @slots.values == old @slots.values
  claim @slots.width == width

  var wider = Slots.new(@slots.count(), width)
  for at in 0..@slots.count() {
    invariant every done in 0..at {
      wider.hashes[done] == @slots.hashes[done] and wider.values[done] == @slots.values[done]
    }

    wider.set(at, @slots.hash_at(at), @slots.value_at(at))
  }

  @slots = wider
}

fn Shard.set_vacant_hash_value(edit self, value: Int?) {
  proved require @covers(vacant)
  claim @changes_one_key(old self, vacant, value) and @slots.width == old @slots.width

  @tally[0] += Int(value is not none) - Int(@vacant_hash_value is not none)
  @vacant_hash_value = value
}
