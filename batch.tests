import cores
import /test/helpers/changes { plus }

fn puts(count: Int) -> List<Operation> { List.filled_by(count, key => :put(key, -key)) }

test "a batch answers in the caller's order, and keeps one key's operations in order"
    with Shards = new() {
  var map = Handle.new()
  answers = map.submit([
    :put(2, 20),
    :get(1),
    :update(1, plus(_, 5)),
    :update(2, plus(_, 1)),
    :remove(1),
    :get(2),
    :get(1),
  ])

  expect answers == [none, none, none, 20, 5, 21, none]
  expect map.entries() == [Entry { key: 2, value: 21 }]
}

test "an empty batch takes no lock" with Shards = new() {
  var map = Handle.new()
  expect map.submit([]).is_empty()
  expect Shards.run never called
}

test "a batch takes each lock once, in rising order, even with a new handle" {
  initial_shards = each(1, 5, 16, lane_count)
  with Shards = new(Options { initial_shards }) {
    var map = Handle.new()
    map.submit(puts(1000))
    locks = Shards.run.calls.map(call => call.args.lock)
    expect locks.size == initial_shards and locks == Set.of(locks).keys().sorted()
  }
}

test "a batch takes only the locks of its keys" with Shards = new() {
  var map = Handle.new()
  _ = map.get(1)
  map.submit([:put(1, 1), :get(1), :remove(1)])
  expect Shards.run.calls.size == 1
}

test "a batch splits the shards that it crowds, and loses nothing" {
  with Shards = new(Options { initial_shards: each(1, 5, lane_count), max_shard_size: 6 }) {
    var map = Handle.new()
    expect map.submit(puts(2000)).all(answer => answer is none)
    expect map.shard_sizes().all(size => size <= 6)
    expect map.entries() == List.filled_by(2000, key => Entry { key, value: -key })
  }
}

test "batches that run while shards split lose no update" {
  with Shards = new(Options { initial_shards: 1, max_shard_size: 1 }) {
    simulate(only: [], () => cores.each(3, _ => {
      var map = Handle.new()
      map.submit(List.filled_by(8, n => :update(n % 4, plus(_, 1))))
    }))

    expect Handle.new().entries() == List.filled_by(4, key => Entry { key, value: 6 })
  }
}
