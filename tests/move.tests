import cores
import sharded_map { Handle, Operation, Options, Shards }
import /test/helpers/inputs { lane_step }

fn fill(pairs: [(Int, Int)]) -> Handle {
  var map = Handle.new()
  for (key, value) in pairs { map.put(key, value) }
  map
}

fn contents(map: Handle) -> List<(Int, Int)> {
  map.entries().map(entry => (entry.key, entry.value))
}

// Makes a move by its own call, or as a batch.
fn move(edit map: Handle, source: Int, target: Int, is_batch: Bool) -> Int? {
  if is_batch { map.submit([:move(source, target)])[0] } else { map.move(source, target) }
}

test "a move carries a value to a new key" with Shards = sharded_map.new() {
  var map = fill([(1, 10), (2, 20)])
  expect move(edit map, 1, 3, each(false, true)) == 10
  expect contents(map) == [(2, 20), (3, 10)]
}

test "a move replaces the target's value" with Shards = sharded_map.new() {
  var map = fill([(1, 10), (2, 20)])
  expect move(edit map, 1, 2, each(false, true)) == 10
  expect contents(map) == [(2, 10)] and map.size() == 1
}

test "a move from an absent key, or to the same key, changes nothing"
    with Shards = sharded_map.new() {
  is_batch = each(false, true)
  var map = fill([(2, 20)])
  bytes = map.array_bytes()
  expect move(edit map, 5, 2, is_batch) is none
  expect move(edit map, 2, 2, is_batch) == 20
  expect move(edit map, 5, 5, is_batch) is none
  expect contents(map) == [(2, 20)] and map.array_bytes() == bytes
}

test "a move takes any key and any value" with Shards = sharded_map.new() {
  is_batch = each(false, true)
  (smallest, largest) = (Int.min_value(), Int.max_value())
  var map = fill([(smallest, largest), (0, 0)])
  expect move(edit map, smallest, largest, is_batch) == largest
  expect move(edit map, 0, -1, is_batch) == 0
  expect contents(map) == [(-1, 0), (largest, largest)]
}

test "a move's answer takes its place among a batch's" with Shards = sharded_map.new() {
  var map = fill([(1, 10), (2, 20), (7, 70)])
  expect map.submit([:get(7), :move(1, 4), :put(8, 80), :move(5, 6), :move(2, 9)])
    == [70, 10, none, none, 20]
  expect contents(map) == [(4, 10), (7, 70), (8, 80), (9, 20)]
}

test "one batch moves 100,000 keys" with Shards = sharded_map.new() {
  var map = fill(List.filled_by(100_000, key => (key, 3 * key)))
  answers = map.submit(List<Operation>.filled_by(100_000, key => :move(key, key + 1_000_000)))
  expect answers == List<Int?>.filled_by(100_000, key => 3 * key)
  expect contents(map) == List.filled_by(100_000, key => (key + 1_000_000, 3 * key))
}

test "a move keeps its order with a batch's other operations on either key"
    with Shards = sharded_map.new() {
  (source, target) = (each(0..6), each(6..12))
  var map = fill([(source, 1), (target, 2)])
  answers = map.submit([
    :get(target),
    :put(source, 3),
    :move(source, target),
    :get(source),
    :put(target, 4),
    :move(target, source),
    :remove(target),
  ])

  expect answers == [2, 1, 3, none, 3, 4, none]
  expect contents(map) == [(source, 4)]
}

test "a chain of moves passes one value along, and run backward shifts them all" {
  with Shards = sharded_map.new(Options { initial_shards: each(1, 64), max_shard_size: 4 }) {
    var map = fill(List.filled_by(300, key => (key, -key)))
    map.submit(List<Operation>.filled_by(300, n => :move(299 - n, 300 - n)))
    expect contents(map) == List.filled_by(300, key => (key + 1, -key))
    map.submit(List<Operation>.filled_by(300, n => :move(n + 1, n + 2)))
    expect contents(map) == [(301, 0)]
  }
}

test "moves split the shards that they crowd" {
  is_batch = each(false, true)
  with Shards = sharded_map.new(Options { initial_shards: each(1, 64), max_shard_size: 8 }) {
    var map = fill(List.filled_by(200, key => (key, key)))
    targets = List.filled_by(200, key => (key + 1) * lane_step)
    if is_batch {
      map.submit(List<Operation>.filled_by(200, key => :move(key, targets[key])))
    } else {
      for key, target in targets { map.move(key, target) }
    }

    expect map.shard_sizes().all(size => size <= 8)
    expect contents(map) == List.filled_by(200, key => (targets[key], key))
  }
}

test "a move is seen whole or not at all, even while shards split" {
  is_batch = each(false, true)
  with Shards = sharded_map.new(Options { initial_shards: each(1, 4), max_shard_size: 1 }) {
    _ = fill([(0, 7)])
    simulate(only: [], () => cores.each(3, worker => {
      var map = Handle.new()
      for n in 0..3 {
        match worker {
          0 => expect move(edit map, n, n + 1, is_batch) == 7
          1 => expect map.get_many([0, 1, 2, 3]).filter_map(value => value) == [7]
          else => map.put(10 + n, 0)
        }
      }
    }))
  }
}

test "of the threads that move one key, exactly one gets its value" {
  with Shards = sharded_map.new(Options { initial_shards: each(1, 4), max_shard_size: 1 }) {
    _ = fill([(0, 7), (9, 9)])
    answers = simulate(only: [], () => cores.map([1, 2, 3], target => {
      var map = Handle.new()
      move(edit map, 0, target, target == 2)
    }))

    winner = answers.find(7) else panic("nobody got it")
    expect answers.count(answer => answer is none) == 2
    expect contents(Handle.new()) == [(winner + 1, 7), (9, 9)]
  }
}

test "a handle's puts and moves reach only the map of the nearest `with`"
    with Shards = sharded_map.new() {
  var map = fill([(1, 10)])
  with Shards = sharded_map.new(Options { initial_shards: 1 }) {
    expect map.get(1) is none
    map.put(1, 20)
    expect map.move(1, 2) == 20
  }

  expect map.get(1) == 10 and map.get(2) is none
}
