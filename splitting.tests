import cores
import /test/helpers/changes { plus }

test "a shard is split once it has more keys than the limit" {
  with Shards = new(Options { initial_shards: 1, max_shard_size: 10 }) {
    var map = Handle.new()
    for key in 0..10 { map.put(key, key) }
    expect map.shard_sizes() == [10]
    map.update(10, plus(_, 10))
    expect map.shard_sizes().size == 2
    expect map.entries() == List.filled_by(11, key => Entry { key, value: key })
  }
}

test "a handle finds keys that moved while it was idle" {
  with Shards = new(Options { initial_shards: each(1, 3), max_shard_size: 10 }) {
    var idle = Handle.new(), busy = Handle.new()
    for key in 0..500 {
      busy.put(key, -key)
      if key == 40 { expect idle.get(7) == -7 }
    }

    expect busy.shard_sizes().all(size => size <= 10)
    for key in 0..500 { expect idle.get(key) == -key }
  }
}

test "no update is lost while shards split" {
  with Shards = new(Options { initial_shards: 1, max_shard_size: 1 }) {
    simulate(only: [], () => cores.each(3, worker => {
      var map = Handle.new()
      for n in 0..4 { map.update((worker + n) % 4, plus(_, 1)) }
    }))

    expect Handle.new().entries() == List.filled_by(4, key => Entry { key, value: 3 })
    expect Handle.new().shard_sizes().all(size => size <= 1)
  }
}

test "shards go on splitting once every lock is in use" {
  with Shards = new(Options { initial_shards: each(1, lane_count), max_shard_size: 4 }) {
    var map = Handle.new()
    for key in 0..2000 { map.put(key, -key) }
    expect map.shard_sizes().all(size => size <= 4) and map.size() == 2000
    for key in 0..2000 { expect map.get(key) == -key }
  }
}

test "keys that all fall in one lane are still split up" {
  keys = List.filled_by(10_000, key => key).filter(key => lane_of(key) == 77)
  with Shards = new(Options { initial_shards: 1, max_shard_size: 8 }) {
    var map = Handle.new()
    for key in keys {
      map.put(key, 1)
      expect map.shard_sizes().all(size => size <= 8)
    }

    expect map.entries().map(entry => entry.key) == keys
  }
}

test "keys that were chosen to collide under one seed are spread out under another" {
  guessed_seed = each(0, 12_345)
  seed = each(0, 12_345, Int.min_value())
  keys = List.filled_by(3000, hash => key_of(u64(hash), u64(guessed_seed)))
  with Shards = new(Options { initial_shards: each(1, lane_count), max_shard_size: 8, seed }) {
    var map = Handle.new()
    for key in keys { map.put(key, 1) }
    expect map.shard_sizes().all(size => size <= 8) == (seed != guessed_seed)
    expect map.entries().map(entry => entry.key) == keys.sorted()
  }
}
