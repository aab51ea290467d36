import cores
import /test/helpers/changes { add_one_to_all }

test "a handle expects contention for a while once many others have checked in"
    with Shards = new() {
  var first = Lookout {}, second = Lookout {}
  for _ in 0..1000 {
    expect not first.expects_contention(100) and not second.expects_contention(100)
  }

  for _ in 0..max_calm_check_ins { _ = second.expects_contention(keys_per_check_in + 1) }
  expect first.expects_contention(keys_per_check_in + 1)
  expect first.expects_contention(keys_to_stay_wary)
  expect not first.expects_contention(1)
}

test "calls that wait their turn under contention lose no change, and see each one whole" {
  keys = List.filled_by(each(2, 12), n => n + 1)
  with Shards = new(Options { initial_shards: each(1, 64), max_shard_size: 1 }) {
    simulate(only: [], () => cores.each(3, worker => {
      var map = Handle.new()
      if worker > 0 { map.lineup.lookout.wary_keys_left = keys_to_stay_wary }
      map.update_many(keys, add_one_to_all)
      seen = map.get_many(keys)
      expect seen.all(value => value == seen[0])
    }))

    expect Handle.new().entries() == keys.map(key => Entry { key, value: 3 })
  }
}

test "under contention, a move stands back but counts no turn, and a batch does neither"
    with Shards = new(Options { initial_shards: 1 }) {
  var map = Handle.new()
  map.lineup.lookout.wary_keys_left = keys_to_stay_wary
  map.submit([:move(1, 2)])
  expect Shards.turn_count never called
  map.move(1, 2)
  expect Shards.turn_count called
  expect Shards.count_turn never called
  map.update_many([1, 2], add_one_to_all)
  _ = map.get_many([1, 2])
  expect Shards.count_turn.calls.size == 2
}
