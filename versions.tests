import cores
import /test/helpers/changes { drop, set_all }

test "reads of keys that nobody writes hold no locks together, and still see any later write" {
  keys = List.filled_by(40, key => key)
  with Shards = new(Options { initial_shards: 1, max_shard_size: 40 }) {
    var map = Handle.new(), writer = Handle.new()
    for key in keys { writer.put(key, key) }
    for _ in 0..50 { expect map.get_many(keys) == keys.map(key => some(key)) }
    expect Shards.get.calls.size == (1 + locked_reads_after_miss) * keys.size

    match each(0..5) {
      0 => writer.put(7, -1)
      1 => writer.submit([:remove(7)])
      2 => writer.move(7, 8)
      3 => writer.sweep(drop)
      else => writer.put(40, 0)  // This splits the shard.
    }

    expect map.get_many(keys) == keys.map(key => writer.get(key))
  }
}

test "a read that holds one lock at a time sees no mix of changes, even ones that undo each other" {
  with Shards = new(Options { initial_shards: each(1, 64), max_shard_size: 2 }) {
    var first = Handle.new()
    first.update_many([0, 1], set_all(_, 0))
    _ = first.get_many([0, 1])
    simulate(only: [], () => cores.each(3, worker => {
      var map = copy first
      for round in 1..=4 {
        map.locked_reads_due = 0
        if worker == 0 {
          map.update_many([0, 1], set_all(_, round % 2))
          if round > 2 { map.put(round, 0) }
        } else {
          seen = map.get_many([0, 1])
          expect seen[0] == seen[1]
        }
      }
    }))
  }
}
