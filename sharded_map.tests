import cores
import /test/helpers/changes { keep, plus }

test "a key can be stored, replaced and removed" with Shards = new() {
  key = each(0, 1, -1, Int.min_value(), Int.max_value())
  var map = Handle.new()
  expect map.get(key) is none and map.size() == 0
  expect map.put(key, 5) is none
  expect map.put(key, 6) == 5
  expect map.get(key) == 6 and map.size() == 1
  expect map.remove(key) == 6
  expect map.remove(key) is none
  expect map.entries().is_empty()
}

test "keys are divided among the shards that were asked for" {
  initial_shards = each(1, 3, 16, lane_count)
  with Shards = new(Options { initial_shards }) {
    var map = Handle.new()
    for key in reverse -200..200 { map.put(key, 2 * key) }
    expect map.shard_sizes().size == initial_shards and not map.shard_sizes().has(0)
    expect map.entries() == List.filled_by(400, n => Entry { key: n - 200, value: 2 * (n - 200) })
  }
}

test "by default there are 64 shards, and one is split at its 3,001st key" with Shards = new() {
  var map = Handle.new()
  keys = List.filled_by(250_000, key => key).filter(key => lane_of(key) < 2)
  for key in keys[..3000] { map.put(key, 0) }
  expect map.shard_sizes().size == 64 and map.shard_sizes().max() == 3000
  map.put(keys[3000], 0)
  expect map.shard_sizes().size == 65
}

test "a handle that has learned one map's layout still works on another" {
  var map = Handle.new()
  for initial_shards in [lane_count, 1, 7, 5] {
    with Shards = new(Options { initial_shards }) {
      for key in 0..200 { map.put(key, initial_shards) }
      var fresh = Handle.new()
      for key in 0..200 { expect fresh.get(key) == initial_shards }
    }
  }
}

test "threads see each other's keys" with Shards = new() {
  simulate(only: [], () => cores.each(3, worker => {
    var map = Handle.new()
    for n in 0..4 { map.put(4 * worker + n, worker) }
  }))

  expect Handle.new().entries() == List.filled_by(12, key => Entry { key, value: key / 4 })
}

fn count_down(count: Int?) -> Int? {
  if count is some(n) and n > 1 { n - 1 } else { none }
}

test "an update can add, change and remove a key" with Shards = new() {
  key = each(0, 9)
  var map = Handle.new()
  expect map.update(key, count_down) is none and map.size() == 0
  expect map.update(key, plus(_, 2)) is none
  expect map.update(key, count_down) == 2
  expect map.get(key) == 1 and map.size() == 1
  expect map.update(key, count_down) == 1
  expect map.get(key) is none and map.size() == 0
}

test "an update is made once, even if it first tries the wrong lock" with Shards = new() {
  for key in 0..50 {
    var map = Handle.new()
    map.update(key, plus(_, 1))
  }

  expect Handle.new().entries() == List.filled_by(50, key => Entry { key, value: 1 })
}

test "threads that update one key lose no update" with Shards = new() {
  counts = simulate(only: [], () => cores.map([0, 1, 2], _ => {
    var map = Handle.new()
    List.filled_by(2, _ => map.update(5, plus(_, 1)) else 0)
  }))

  expect counts.flatten().sorted() == [0, 1, 2, 3, 4, 5]
}

fn swap_values(edit values: [Int?]) { values.reverse() }

test "size and entries see the whole map at one moment" with Shards = new() {
  var first = Handle.new()
  first.put(0, 7)
  simulate(only: [], () => cores.each(2, worker => {
    var map = Handle.new()
    for _ in 0..3 {
      if worker == 0 {
        // Keys 0 and 1 have different locks, and only ever one of them has a value.
        for _ in 0..20 { map.update_many([0, 1], swap_values) }
      } else {
        expect map.size() == 1
        expect map.entries().size == 1
      }
    }
  }))
}

test "size and entries miss no key that a split is moving" {
  with Shards = new(Options { initial_shards: 1, max_shard_size: 4 }) {
    var first = Handle.new()
    for key in 0..4 { first.put(key, 0) }
    simulate(only: [], () => cores.each(2, worker => {
      var map = Handle.new()
      if worker == 0 {
        map.put(4, 0)
      } else {
        for _ in 0..3 {
          expect map.size() is 4 | 5
          expect map.entries().map(entry => entry.key).first_items(4) == [0, 1, 2, 3]
        }
      }
    }))
  }
}

test "a sweep and a walk take a lock for each shard, and go to every other lock in between" {
  with Shards = new(Options { initial_shards: lane_count, max_shard_size: 8 }) {
    var map = Handle.new(), walk = map.walk()
    for key in 0..4000 { map.put(key, 0) }
    shard_count = map.shard_sizes().size
    expect walk.next_piece(Int.max_value()).size == 4000
    map.sweep(keep)

    walked = Shards.read_from.calls.map(call => call.args.lock)
    swept = Shards.sweep_from.calls.map(call => call.args.lock)
    for locks in [walked, swept] {
      expect locks.size == shard_count
      expect locks[..3 * lane_count] == List.filled_by(3 * lane_count, step => step % lane_count)
    }
  }
}
