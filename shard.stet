// One shard: an open array of slots, searched by linear probing. It knows nothing about locks, and
// knows a key only by its hash.
//
// The entries are in rising order of hash, each in its home slot or as soon after it as that order
// allows. So a search for an absent key is as short as any other, and growing or splitting is one
// pass from left to right. Nothing wraps around. The last slot is always vacant, and ends a search.
import ./slots { Slots, Width, vacant, width_of }

// A search seldom reads further than this many bytes past its home.
const search_reach = 48
const cache_line = 64

// A pass over a whole array asks for its memory this many bytes early.
const pass_reach = 2048

internal type Shard {
  slots: Slots,
  // How many of the slots can be a hash's home.
  home_count: Size,
  // How many leading bits all of the shard's hashes have in common. The rest choose the home.
  depth: Depth,
  // The number of keys. It's kept apart so that changing it doesn't take the other fields out of
  // other cores' caches, and in an array so that it can be prefetched.
  tally: Box<[Int; 1]>,
  // The hash that marks a vacant slot belongs to a key too, whose value is kept here.
  vacant_hash_value: Int? = none,
}

type Depth = Int where 0 <= it < 64

internal fn Shard.new() -> Shard { Shard.with_room(0, 1, 0) }

internal fn Shard.size(self) -> Int { @tally[0] }

internal inline fn Shard.get(self, hash: u64) -> Int? {
  if hash == vacant { return @vacant_hash_value }
  at = @find(hash)
  if @slots.hash_at(at) == hash { @slots.value_at(at) } else { none }
}

// Starts to load the slots that a search for a hash is likely to read.
internal inline fn Shard.prefetch(self, hash: u64) {
  home = @home_of(hash)
  @slots.prefetch(home, 0)
  @slots.prefetch(home, search_reach)
}

// Starts to load what else it takes to add or remove a key: the size, and the entries that move.
internal inline fn Shard.prefetch_for_change(self, hash: u64) {
  @tally.prefetch(0)
  @slots.prefetch(@home_of(hash), search_reach + cache_line)
}

// Replaces a key's value by what `change` makes of it, and returns the value that it had. None
// stands for a key that's absent, so this also adds and removes keys, all with one search.
internal inline fn Shard.update(edit self, hash: u64, change: fn(Int?) -> Int?) -> Int? {
  if hash == vacant {
    previous = @vacant_hash_value
    @set_vacant_hash_value(change(previous))
    return previous
  }

  @prefetch_for_change(hash)
  at = @find(hash)
  previous: Int? = if @slots.hash_at(at) == hash { @slots.value_at(at) } else { none }
  if change(previous) is some(value) {
    if not @slots.can_hold(value) { @widen(width_of(value)) }
    if previous is none { @insert(at, hash, value) } else { @slots.set(at, hash, value) }
  } else if previous is not none {
    @remove_at(at)
  }

  previous
}

// Visits every hash and its value, in rising order.
internal fn Shard.each(self, visit: fn(u64, Int)) {
  for at in 0..@slots.count() {
    if @slots.hash_at(at) != vacant { visit(@slots.hash_at(at), @slots.value_at(at)) }
  }

  if @vacant_hash_value is some(value) { visit(vacant, value) }
}

// Moves the hashes that pass a test to a new shard, and returns it.
internal fn Shard.split_off(edit self, leaves: fn(u64) -> Bool) -> Shard { @divide(@depth, leaves) }

// Moves the upper half of this shard's range of hashes to a new one, and returns it.
internal fn Shard.split_off_upper_half(edit self) -> Shard {
  bit = u64(1) << (63 - @depth)
  @divide(@depth + 1, hash => hash & bit != 0)
}

inline fn Shard.divide(edit self, depth: Depth, leaves: fn(u64) -> Bool) -> Shard {
  var count = Int((@vacant_hash_value is not none) & leaves(vacant))
  for at in 0..@slots.count() {
    @slots.prefetch(at, pass_reach)
    hash = @slots.hash_at(at)
    count += Int((hash != vacant) & leaves(hash))
  }

  leaving = @select(count, depth, leaves)
  self = @select(@size() - count, depth, hash => not leaves(hash))
  leaving
}

// Returns a shard that's a good size for `count` keys, with those that pass a test.
inline fn Shard.select(self, count: Int, depth: Depth, keeps: fn(u64) -> Bool) -> Shard {
  var selected = Shard.with_room(count, @slots.width, depth), next = 0
  selected.tally[0] = count
  if keeps(vacant) { selected.vacant_hash_value = @vacant_hash_value }

  // A slot that isn't kept is written too, as a vacant one, since a branch would be mispredicted.
  for from in 0..@slots.count() {
    @slots.prefetch(from, pass_reach)
    hash = @slots.hash_at(from) | (u64(keeps(@slots.hash_at(from))) -% 1)
    at = max(next, selected.home_of(hash))
    selected.slots.set(at, hash, @slots.value_at(from))
    next = if hash == vacant { next } else { at + 1 }
    if selected.slots.is_last(next - 1) { selected.slots.add_vacant(overflow_for(count)) }
  }

  selected
}

// A small array leaves room for as many keys again, and a large one for an eighth more.
fn Shard.with_room(count: Int, width: Width, depth: Depth) -> Shard {
  room = count + max(count / 8, min(count + 2, 240))
  overflow = overflow_for(count)
  slots = Slots.at_least(homes_for(room) + overflow, width)
  Shard { home_count: slots.count() - overflow, slots, depth, tally: Box.of([0]) }
}

// The fewest home slots for this many keys. A large array may be 80% full, and a fuller one would
// cost time. A small one is likely to be in the cache, where each step of a search shows, so it's
// kept half empty.
fn homes_for(count: Int) -> Int { count + max(count / 4, min(count, 128)) }

// How many slots to put after the last home, for the entries that are pushed past it. As many again
// are added whenever they run out.
fn overflow_for(count: Int) -> Int { min(count / 4 + 1, 16) }

fn Shard.is_full(self) -> Bool { homes_for(@size()) > @home_count }

inline fn Shard.home_of(self, hash: u64) -> Int {
  Int((hash <<% @depth).mul_high(u64(@home_count)))
}

// Returns the slot that holds a hash, or else the one where it belongs.
inline fn Shard.find(self, hash: u64) -> Int {
  var at = @home_of(hash)

  // If the search runs into the next cache line, that miss then overlaps the first.
  @slots.prefetch(at, search_reach)
  while @slots.hash_at(at) < hash { at += 1 }
  at
}

// Puts a new entry in a slot, and moves the entries from there to the next vacant slot along by
// one.
fn Shard.insert(edit self, first: Int, hash: u64, value: Int) {
  @tally[0] += 1
  var at = first, carried = (hash, value)
  while carried.0 != vacant {
    displaced = (@slots.hash_at(at), @slots.value_at(at))
    @slots.set(at, carried.0, carried.1)
    carried = displaced
    at += 1
  }

  if @slots.is_last(at - 1) { @slots.add_vacant(overflow_for(@size())) }
  if @is_full() { @grow() }
}

// Vacates a slot, and moves back the entries after it that aren't at home. So there are no
// tombstones, and removals never make searches longer.
fn Shard.remove_at(edit self, removed: Int) {
  @tally[0] -= 1
  var gap = removed
  loop {
    hash = @slots.hash_at(gap + 1)
    if hash == vacant or @home_of(hash) > gap { break }
    @slots.set(gap, hash, @slots.value_at(gap + 1))
    gap += 1
  }

  @slots.set(gap, vacant, 0)
}

fn Shard.grow(edit self) { self = @select(@size(), @depth, _ => true) }

// Makes room for larger values. Each entry keeps its slot.
fn Shard.widen(edit self, width: Width) {
  var wider = Slots.new(@slots.count(), width)
  for at in 0..@slots.count() { wider.set(at, @slots.hash_at(at), @slots.value_at(at)) }
  @slots = wider
}

fn Shard.set_vacant_hash_value(edit self, value: Int?) {
  @tally[0] += Int(value is not none) - Int(@vacant_hash_value is not none)
  @vacant_hash_value = value
}
