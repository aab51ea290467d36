import random
import ./hash { hash_of }

fn Shard.put(edit self, hash: u64, value: Int) -> Int? { @update(hash, _ => value) }

fn Shard.remove(edit self, hash: u64) -> Int? { @update(hash, _ => none) }

fn Shard.as_map(self) -> Map<u64, Int> {
  var found = Map<u64, Int>()
  @each((hash, value) => { found[hash] = value })
  found
}

// Whether the entries are in order, each as near its home as it can be, and the last slot is
// vacant.
fn Shard.is_tidy(self) -> Bool {
  var next = 0
  for at in 0..@slots.count() {
    hash = @slots.hash_at(at)
    if hash == vacant { continue }
    if at != max(next, @home_of(hash)) { return false }
    if next > 0 and @slots.hash_at(next - 1) >= hash { return false }
    next = at + 1
  }

  next < @slots.count()
}

test "any hash can be stored, including the one that marks a vacant slot" {
  hash = each(vacant, vacant - 1, 0, 1, u64(1) << 63)
  var shard = Shard.new()
  expect shard.get(hash) is none and shard.remove(hash) is none
  expect shard.put(hash, 0) is none
  expect shard.put(hash, 7) == 0
  expect shard.get(hash) == 7 and shard.size() == 1
  expect shard.as_map() == Map.of_pairs([(hash, 7)])
  expect shard.remove(hash) == 7
  expect shard.get(hash) is none and shard.size() == 0
}

test "a removal leaves the other keys in reach, in a run that goes past the last home" {
  hashes = List.filled_by(40, n => vacant - 1 - u64(n * 7 % 40))
  var shard = Shard.new()
  for at, hash in hashes { _ = shard.put(hash, -at) }

  removed = each(0..40)
  expect shard.remove(hashes[removed]) == -removed
  expect shard.is_tidy()
  for at, hash in hashes {
    expect shard.get(hash) == if at == removed { none } else { some(-at) }
  }
}

test "a larger value than a shard has had leaves the others as they were" {
  large = each(128, -129, 1 << 31, Int.min_value(), Int.max_value())
  is_new = each(false, true)
  var shard = Shard.new(), model = Map<u64, Int>()
  for key in 0..30 { model[hash_of(key, 0)] = key - 15 }
  for hash, value in model { _ = shard.put(hash, value) }

  hash = hash_of(if is_new { 30 } else { 3 }, 0)
  expect shard.put(hash, large) == model.get(hash)
  model[hash] = large
  expect shard.as_map() == model and shard.is_tidy()
}

// The hashes are spread evenly, or bunched toward either end. The values grow as the test goes on.
test "a shard agrees with a Map" (seed: u64, key_count: u8, bunching: u8, is_high: Bool) {
  var rng = random.new(Int.wrap(seed)), shard = Shard.new(), model = Map<u64, Int>()
  for step in 0..600 {
    low = hash_of(rng.below(Int(key_count) + 1) - 3, seed) >> (bunching % 8 * 8)
    hash = if is_high { ~low } else { low }
    expect shard.get(hash) == model.get(hash)
    if rng.below(3) == 0 {
      expect shard.remove(hash) == model.swap_remove(hash)
    } else {
      value = Int.wrap(rng.next()) >> max(63 - step / 8, 0)
      expect shard.put(hash, value) == model.get(hash)
      model[hash] = value
    }

    expect shard.size() == model.size
  }

  expect shard.as_map() == model and shard.is_tidy()
}

test "a steady turnover of keys needs no more slots" {
  var shard = Shard.new()
  for key in 0..1000 {
    _ = shard.put(hash_of(key, 0), 0)
    _ = shard.remove(hash_of(key - 4, 0))
  }

  expect shard.slots.count() <= Shard.with_room(5, 1, 0, 0).slots.count()
}

test "a split puts each entry in exactly one half" (entries: Map<u64, Int>, pivot: u64?) {
  var low = Shard.new()
  for hash, value in entries { _ = low.put(hash, value) }
  high = if pivot is some(least) {
    low.split_off(hash => hash >= least)
  } else {
    low.split_off_upper_half()
  }

  for hash, value in entries {
    expect (low.get(hash), high.get(hash))
      == if hash >= (pivot else (1 << 63)) { (none, some(value)) } else { (some(value), none) }
  }

  expect low.size() + high.size() == entries.size
  expect low.is_tidy() and high.is_tidy()
}

test "a split moves the value of the hash that marks a vacant slot" {
  var low = Shard.new()
  _ = low.put(vacant, 7)
  var high = low.split_off_upper_half()
  expect (low.size(), low.get(vacant), high.size(), high.get(vacant)) == (0, none, 1, 7)
  expect high.split_off(_ => false).size() == 0
  expect high.size() == 1 and high.get(vacant) == 7
}

test "an array grows with its keys, so that it's never too full or too empty" {
  value = each(0, 1_000_000, Int.max_value())
  var shard = Shard.new()
  for size in 1..=6000 {
    _ = shard.put(hash_of(size, 0), value)
    expect 5 * size / 4 <= shard.slots.count()
    if size >= 1500 { expect 10 * shard.slots.count() <= 17 * size }
  }
}

// How far past its home an entry is, on average.
fn Shard.mean_distance(self) -> F64 {
  var total = 0
  @each((hash, _) => total += @find(hash) - @home_of(hash))
  F64(total) / F64(@size())
}

// Linear probing in an array that's 80% full leaves an entry two slots from its home, on average.
test "searches stay short as a shard grows, and in both halves of a split" {
  var shard = Shard.new()
  for size in 1..=6000 {
    _ = shard.put(hash_of(size, 0), 0)
    if size % 100 == 0 { expect shard.mean_distance() < 3.0 }
  }

  half = if each(false, true) {
    shard.split_off(hash => hash & 1 == 0)
  } else {
    shard.split_off_upper_half()
  }

  expect shard.mean_distance() < 3.0 and half.mean_distance() < 3.0
}

test "slots are only as wide as the largest value needs, through growth and splits" {
  (largest, width) = each((127, 1), (128, 2), (-1_000_000, 3), (1 << 40, 6), (Int.min_value(), 8))
  var shard = Shard.new()
  expect shard.slots.width == 1
  for key in 0..300 {
    _ = shard.put(hash_of(key, 0), if key == 100 { largest } else { key % 100 })
  }

  expect shard.slots.width == width
  half = shard.split_off_upper_half()
  expect shard.slots.width == width and half.slots.width == width
}

test "a page has the next entries from a hash on, and says where to go on from" (
  entries: Map<u64, Int>,
  first: u64,
  max_count: u8,
) {
  var shard = Shard.new()
  for hash, value in entries { _ = shard.put(hash, value) }
  rest = entries.keys().sorted().filter(hash => hash >= first)
  page = shard.page_from(first, max_count)
  expect page.items == rest.first_items(max_count).map(hash => Item { hash, value: entries[hash] })
  expect page.next == rest.get(max_count)
}

test "a page that runs out of entries goes on at the next shard's range" {
  var low = Shard.new()
  high = low.split_off_upper_half()
  expect low.page_from(5, 1).next == u64(1) << 63
  expect high.page_from(u64(1) << 63, 1).next is none
}

// The hashes are spread evenly, or bunched toward either end.
test "a shard that's refilled has just the new entries" (
  before: Map<u64, Int>,
  entries: Map<u64, Int>,
  bunching: u8,
  is_high: Bool,
) {
  var shard = Shard.new(), model = Map<u64, Int>()
  for hash, value in before { _ = shard.put(hash, value) }
  for hash, value in entries {
    low = hash >> (bunching % 8 * 8)
    model[if is_high { ~low } else { low }] = value
  }

  items = model.keys().sorted().map(hash => Item { hash, value: model[hash] })
  shard.refill(items)
  expect shard.items() == items and shard.size() == model.size and shard.is_tidy()
  for hash, value in model { expect shard.get(hash) == value }
}

// At worst, every key's home is the last one, and they all spill past it.
test "a refilled shard has at most three slots for each key and 16 more, even if they collide" {
  value = each(0, Int.max_value())
  is_colliding = each(false, true)
  var shard = Shard.new()
  for size in List.filled_by(300, n => n) + List.filled_by(40, n => 300 + 37 * n) {
    hashes =
      List.filled_by(size, n => if is_colliding { vacant - 1 - u64(n) } else { hash_of(n, 0) })
    shard.refill(hashes.sorted().map(hash => Item { hash, value }))
    expect 5 * size / 4 <= shard.slots.count() <= 3 * size + 16
    expect shard.array_bytes() == shard.slots.count() * (8 + shard.slots.width)
  }
}
