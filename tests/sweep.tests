import cores
import sharded_map { Entry, Handle, Options, ShardCount, Shards, SweepCounts }
import /test/helpers/changes { add_one, drop, keep, keep_below, plus }
import /test/helpers/inputs { Few, key_with_largest_hash, key_with_smallest_hash, lane_step }

fn drop_small_and_double_odd(key: Int, value: Int) -> Int? {
  if value < 10 { none } else if key % 2 != 0 { 2 * value } else { value }
}

fn pairs(entries: [Entry]) -> List<(Int, Int)> { entries.map(entry => (entry.key, entry.value)) }

test "a sweep keeps, replaces and removes, and says how many" with Shards = sharded_map.new() {
  var map = Handle.new(), removed = List<Entry>()
  for (key, value) in [(1, 5), (2, 10), (3, 15), (-4, 20)] { map.put(key, value) }
  expect map.sweep_into(drop_small_and_double_odd, edit removed)
    == SweepCounts { visited: 4, changed: 1, removed: 1 }
  expect pairs(removed) == [(1, 5)]
  expect pairs(map.entries()) == [(-4, 20), (2, 10), (3, 30)]
}

test "a sweep of an empty map does nothing" with Shards = sharded_map.new() {
  expect Handle.new().sweep(add_one) == SweepCounts { visited: 0, changed: 0, removed: 0 }
}

test "what's handed back goes after what the list had" with Shards = sharded_map.new() {
  var map = Handle.new(), removed: List<Entry> = [Entry { key: 7, value: 7 }]
  map.put(1, 2)
  expect map.sweep_into(drop, edit removed).removed == 1
  expect pairs(removed) == [(7, 7), (1, 2)]
}

// Removes a third of the keys, keeps a third, and gives the rest values that may be much wider.
fn scramble(key: Int, value: Int, bits: Int) -> Int? {
  match (key ^ bits).floor_mod(3) {
    0 => none
    1 => value
    else => value ^ bits
  }
}

test "a sweep does what a loop over a plain Map would" (
  values: Map<Int, Int>,
  more: u8,
  initial_shards: ShardCount,
  max_shard_size: Few,
  seed: Int,
  bits: Int,
) {
  var model = copy values
  for key in 0..3 * Int(more) { model[key] = -key }
  for key in [key_with_smallest_hash(seed), key_with_largest_hash(seed)] { model[key] = 1 }

  var kept = List<(Int, Int)>(), gone = List<(Int, Int)>(), changed = 0
  for key, value in model {
    if scramble(key, value, bits) is some(new_value) {
      kept.push((key, new_value))
      if new_value != value { changed += 1 }
    } else {
      gone.push((key, value))
    }
  }

  with Shards = sharded_map.new(Options { initial_shards, max_shard_size, seed }) {
    var map = Handle.new(), removed = List<Entry>()
    for key, value in model { map.put(key, value) }
    expect Handle.new().sweep_into(scramble(_, _, bits), edit removed)
      == SweepCounts { visited: model.size, changed, removed: gone.size }
    expect pairs(removed).sorted() == gone.sorted() and pairs(map.entries()) == kept.sorted()
    for key, value in model { expect map.get(key) == scramble(key, value, bits) }
    expect map.sweep(keep) == SweepCounts { visited: kept.size, changed: 0, removed: 0 }
  }
}

test "no update is lost to sweeps that take every entry away" {
  with Shards = sharded_map.new(Options { initial_shards: 1, max_shard_size: 2 }) {
    taken = simulate(only: [], () => cores.map([0, 1, 2, 3], worker => {
      var map = Handle.new(), removed = List<Entry>()
      if worker < 2 {
        for n in 0..12 { map.update((worker + n) % 6, plus(_, 1)) }
      } else {
        for _ in 0..3 { map.sweep_into(drop, edit removed) }
      }

      removed
    }))

    expect (taken.flatten() + Handle.new().entries()).sum(entry => entry.value) == 24
  }
}

test "two sweeps each visit a key once, while another thread splits its shard" {
  with Shards = sharded_map.new(Options { initial_shards: 1, max_shard_size: 2 }) {
    var first = Handle.new()
    for key in 0..4 { first.put(key, 0) }
    simulate(only: [], () => cores.each(3, worker => {
      var map = Handle.new()
      if worker == 0 {
        for key in 4..16 { map.put(key, 0) }
      } else {
        map.sweep(add_one)
      }
    }))

    expect first.get_many([0, 1, 2, 3]) == [2, 2, 2, 2]
    expect first.size() == 16 and first.entries().all(entry => 0 <= entry.value <= 2)
  }
}

// The most that a sweep may leave, if each value takes one byte.
fn byte_limit(map: Handle) -> Int { 9 * (3 * map.size() + 16 * map.shard_sizes().size) }

test "a sweep gives back the memory of its own removals, and of earlier ones" {
  kept = each(0, 1, 200, 5000)
  with Shards = sharded_map.new(Options { initial_shards: each(1, 64) }) {
    var map = Handle.new()
    for key in 0..20_000 { map.put(key, 1) }
    before = map.array_bytes()
    expect before >= 9 * 20_000

    if each(false, true) {
      map.sweep(keep_below(_, _, kept))
    } else {
      for key in kept..20_000 { map.remove(key) }
      expect map.array_bytes() == before
      expect map.sweep(keep) == SweepCounts { visited: kept, changed: 0, removed: 0 }
    }

    expect 9 * kept <= map.array_bytes() <= byte_limit(map)
    expect pairs(map.entries()) == List.filled_by(kept, key => (key, 1))
  }
}

test "a sweep narrows the slots once their large values have gone" {
  with Shards = sharded_map.new(Options { initial_shards: 1 }) {
    var map = Handle.new()
    for key in 0..500 { map.put(key, 1) }
    map.sweep(keep)
    narrow = map.array_bytes()
    map.put(0, Int.max_value())
    map.put(0, 1)
    expect map.array_bytes() == narrow / 9 * 16
    map.sweep(keep)
    expect map.array_bytes() == narrow
  }
}

test "halves merge once they hold half the limit, unless they have separate locks" {
  (max_shard_size, kept, has_merged) = each((16, 8, true), (16, 9, false), (17, 9, false))
  with Shards = sharded_map.new(Options { initial_shards: 128, max_shard_size }) {
    var map = Handle.new()
    for n in 0..=max_shard_size { map.put(n * lane_step, n) }
    expect map.shard_sizes().size == 129
    map.sweep(keep_below(_, _, kept * lane_step))
    expect map.shard_sizes().size == if has_merged { 128 } else { 129 }
  }
}

test "one sweep merges a thousand shards of one lock, and then they split again" {
  with Shards = sharded_map.new(Options { initial_shards: 128, max_shard_size: 16 }) {
    var map = Handle.new()
    for _ in 0..2 {
      for n in 0..12_000 { map.put(n * lane_step, 1) }
      expect map.size() == 12_000 and map.shard_sizes().all(size => size <= 16)
      expect map.shard_sizes().size > 1128

      expect map.sweep(keep_below(_, _, 8 * lane_step))
        == SweepCounts { visited: 12_000, changed: 0, removed: 11_992 }
      expect map.shard_sizes().size == 128 and map.array_bytes() <= byte_limit(map)
      expect pairs(map.entries()) == List.filled_by(8, n => (n * lane_step, 1))
    }
  }
}

fn count_entry_down(_key: Int, value: Int) -> Int? {
  if value > 1 { value - 1 } else { none }
}

test "sweeps that merge shards under each other visit each key once, and lose no update" {
  keys = List.filled_by(24, n => n * lane_step)
  with Shards = sharded_map.new(Options { initial_shards: 128, max_shard_size: 4 }) {
    var first = Handle.new()
    for key in keys[..4] { first.put(key, 100) }
    for key in keys[4..] { first.put(key, 1) }
    counts = simulate(only: [], () => cores.map([0, 1, 2], worker => {
      var map = Handle.new()
      if worker > 0 { return map.sweep(count_entry_down).removed }
      for key in keys[..4] { map.update(key, plus(_, 10)) }
      0
    }))

    expect counts.sum() == 20 and pairs(first.entries()) == keys[..4].map(key => (key, 108))
  }
}
