// One shard: an open array of slots, searched by linear probing. It knows nothing about locks.

const min_capacity = 8

// A slot with this key is vacant, so that a new array is all zeros and a slot is only 16 bytes. The
// value of the key itself is kept beside the array.
const vacant = 0

pub data Entry { key: Int, value: Int }

internal type Shard {
  slots: List<Entry>,
  vacant_key_value: Int? = none,
  pub readonly seed: u64,
  pub readonly size: Int = 0,
} where slots.size.is_power_of_two()

// Mixes a key so that each of its bits affects all of the result's. It's SplitMix64's finalizer.
internal fn hash_of(key: Int, seed: u64) -> u64 {
  var mixed = u64.wrap(key) ^ seed
  mixed = (mixed ^ (mixed >> 30)) *% 0xbf58_476d_1ce4_e5b9
  mixed = (mixed ^ (mixed >> 27)) *% 0x94d0_49bb_1331_11eb
  mixed ^ (mixed >> 31)
}

// Returns an empty shard that can take `room` keys before its array has to grow.
internal fn Shard.new(seed: u64, room: Int = 0) -> Shard {
  Shard { slots: vacant_slots(room), seed }
}

internal fn Shard.get(self, key: Int) -> Int? {
  if key == vacant { return @vacant_key_value }
  slot = @slots[probe(@slots, key, @seed)]
  if slot.key == key { slot.value } else { none }
}

// Starts to load the slot where the search for a key begins.
internal fn Shard.prefetch(self, key: Int) { @slots.prefetch(home_of(key, @seed, @slots.size)) }

// Replaces a key's value by what `change` makes of it, and returns the value that it had. None
// stands for a key that's absent, so this also adds and removes keys, all with one search.
internal inline fn Shard.update(edit self, key: Int, change: fn(Int?) -> Int?) -> Int? {
  if key == vacant {
    previous = @vacant_key_value
    @vacant_key_value = change(previous)
    @size += Int(@vacant_key_value is not none) - Int(previous is not none)
    return previous
  }

  at = probe(@slots, key, @seed)
  previous: Int? = if @slots[at].key == key { @slots[at].value } else { none }
  if change(previous) is some(value) {
    @slots[at] = Entry { key, value }
    if previous is none {
      @size += 1
      if @size > room_in(@slots.size) { @grow() }
    }
  } else if previous is not none {
    close_gap(edit @slots, at, @seed)
    @size -= 1
  }

  previous
}

// Visits every entry, in no particular order.
internal fn Shard.each(self, visit: fn(Entry)) {
  if @vacant_key_value is some(value) { visit(Entry { key: vacant, value }) }
  for slot in @slots {
    if slot.key != vacant { visit(slot) }
  }
}

// Moves the keys that pass a test to a new shard, and returns it.
internal fn Shard.split_off(edit self, leaves: fn(Int) -> Bool) -> Shard {
  // With more room than half needs, an even half can fill up again without growing first.
  room = @size - @size / 3
  var leaving = Shard.new(@seed, room), staying = Shard.new(@seed, room)
  @each(entry => {
    edit half = if leaves(entry.key) { leaving } else { staying }
    _ = half.update(entry.key, _ => entry.value)
  })

  self = staying
  leaving
}

fn Shard.grow(edit self) {
  var larger = vacant_slots(@size)
  for slot in @slots {
    if slot.key != vacant { larger[probe(larger, slot.key, @seed)] = slot }
  }

  @slots = larger
}

// A quarter of the slots stay vacant, which keeps probes short and makes sure that each one ends.
fn room_in(capacity: Int) -> Int { capacity - capacity / 4 }

fn vacant_slots(room: Int) -> List<Entry> {
  var capacity = min_capacity
  while room_in(capacity) < room { capacity *= 2 }
  List.filled(capacity, Entry { key: vacant, value: 0 })
}

// The slot where the search for a key begins.
fn home_of(key: Int, seed: u64, capacity: Int) -> Int {
  Int.wrap(hash_of(key, seed)) & (capacity - 1)
}

// Returns the slot that holds the key, or else the vacant one where it belongs.
inline fn probe(slots: [Entry], key: Int, seed: u64) -> Int {
  var at = home_of(key, seed, slots.size)
  while slots[at].key != key and slots[at].key != vacant { at = (at + 1) & (slots.size - 1) }
  at
}

// Vacates a slot, and moves back each later entry whose search would have stopped there. So there
// are no tombstones, and removals never make searches longer.
fn close_gap(edit slots: [Entry], removed: Int, seed: u64) {
  mask = slots.size - 1
  var gap = removed, at = (removed + 1) & mask
  while slots[at].key != vacant {
    distance_from_home = (at - home_of(slots[at].key, seed, slots.size)) & mask
    if distance_from_home >= ((at - gap) & mask) {
      slots[gap] = slots[at]
      gap = at
    }

    at = (at + 1) & mask
  }

  slots[gap].key = vacant
}
