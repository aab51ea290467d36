import cores
import /test/helpers/changes { add_one_to_all }

test "a handle expects a crowd for a while once many others have checked in" with Shards = new() {
  var first = Lookout {}, second = Lookout {}
  for _ in 0..1000 {
    expect not first.sees_crowd(100) and not second.sees_crowd(100)
  }

  for _ in 0..crowd_check_ins { _ = second.sees_crowd(keys_per_check_in + 1) }
  expect first.sees_crowd(keys_per_check_in + 1)
  expect first.sees_crowd(crowd_keys)
  expect not first.sees_crowd(1)
}

test "calls that wait their turn in a crowd lose no change, and see each one whole" {
  keys = List.filled_by(each(2, 12), n => n + 1)
  with Shards = new(Options { initial_shards: each(1, 64), max_shard_size: 1 }) {
    simulate(only: [], () => cores.each(3, worker => {
      var map = Handle.new()
      if worker > 0 { map.lineup.lookout.crowded_keys = crowd_keys }
      map.update_many(keys, add_one_to_all)
      seen = map.get_many(keys)
      expect seen.all(value => value == seen[0])
    }))

    expect Handle.new().entries() == keys.map(key => Entry { key, value: 3 })
  }
}

test "in a crowd, a move stands back but counts no turn, and a batch does neither"
    with Shards = new(Options { initial_shards: 1 }) {
  var map = Handle.new()
  map.lineup.lookout.crowded_keys = crowd_keys
  map.submit([:move(1, 2)])
  expect Shards.turn_count never called
  map.move(1, 2)
  expect Shards.turn_count called
  expect Shards.count_turn never called
  map.update_many([1, 2], add_one_to_all)
  _ = map.get_many([1, 2])
  expect Shards.count_turn.calls.size == 2
}
