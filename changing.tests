import cores
import /test/helpers/changes { plus, set_all }
import /test/helpers/inputs { lane_step }

// Moves an amount from the first key to the second, if the first has that much.
fn transfer_if_covered(edit balances: [Int?], amount: Int) -> Bool {
  if (balances[0] else 0) < amount { return false }
  balances[0] = plus(balances[0], -amount)
  balances[1] = plus(balances[1], amount)
  true
}

test "several keys are changed and read together" with Shards = new() {
  var map = Handle.new()
  map.put(1, 10)
  expect map.update_many([1, 2], transfer_if_covered(_, 7))
  expect not map.update_many([1, 2], transfer_if_covered(_, 7))
  expect map.get_many([2, 3, 1, 2]) == [7, none, 3, 7]
  map.update_many([2, 1], set_all(_, none))
  expect map.size() == 0
}

// Adds one to the first key, and returns the value that it had.
fn bump_first(edit values: [Int?]) -> Int? { replace(edit values[0], plus(values[0], 1)) }

test "a change that returns none is made once, even if it first tries the wrong lock"
    with Shards = new() {
  var map = Handle.new()
  expect map.update_many([1], bump_first) is none
  expect map.update_many([1], bump_first) == 1
}

test "a call on no keys does nothing" with Shards = new() {
  var map = Handle.new()
  map.update_many([], set_all(_, 1))
  expect map.get_many([]).is_empty() and map.size() == 0
}

test "a change that names a key twice is refused whole" with Shards = new() {
  var map = Handle.new(), keys = List.filled_by(each(2, 31, 32, 100), key => key)
  keys.push(1)
  expect map.update_many(keys, set_all(_, 1)) fails DuplicateKey { key: 1 }
  expect map.size() == 0
}

test "a change to many keys splits the shards that it crowds" {
  with Shards = new(Options { initial_shards: each(1, 5), max_shard_size: 4 }) {
    keys = List.filled_by(600, key => key)
    var writer = Handle.new(), reader = Handle.new()
    writer.update_many(keys, set_all(_, 1))
    expect writer.shard_sizes().all(size => size <= 4)
    expect reader.get_many(keys) == List<Int?>.filled(600, 1)
  }
}

test "a change that crowds one shard thousands of times over leaves none of it crowded" {
  keys = List.filled_by(50_000, n => n * lane_step)
  expect keys.all(key => lane_of(key) == 0)
  with Shards = new(Options { max_shard_size: 16 }) {
    var map = Handle.new()
    map.update_many(keys, set_all(_, 1))
    expect map.shard_sizes().all(size => size <= 16) and map.size() == keys.size
  }
}

test "a change to several keys is seen whole or not at all, even while shards split" {
  with Shards = new(Options { initial_shards: each(1, 4), max_shard_size: 1 }) {
    simulate(only: [], () => cores.each(3, worker => {
      var map = Handle.new()
      keys = if worker == 1 { [3, 2, 1] } else { [1, 2, 3] }
      if worker > 0 { map.update_many(keys, set_all(_, worker)) }
      for _ in 0..2 {
        seen = map.get_many(keys)
        expect seen.all(value => value == seen[0])
      }
    }))
  }
}
