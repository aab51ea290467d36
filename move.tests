// One key from each lane, in order of lane.
fn lane_keys() -> List<Int> {
  keys = List.filled_by(1000, key => key)
  List.filled_by(
    lane_count,
    lane => keys.find_where(key => lane_of(key) == lane) else panic("none"),
  )
}

test "locks are grouped only if moves connect them" {
  keys = lane_keys()
  moves = [(40, 71), (100, 8), (70, 9), (20, 21), (50, 61)]
  operations = moves.map(((from, to)) => Operation.move(keys[from], keys[to]))
  groups = group_lanes(operations + [:put(keys[3], keys[90])], [0, 1, 2, 3, 4, 5], Routes.new(64))
  for lane in 0..lane_count {
    expect groups[lane] == match lane - lane % 2 {
      8 | 40 | 70 | 100 => 8
      50 | 60 => 50
      else => lane - lane % 2
    }
  }
}

// The locks that the stripes were asked to make operations under, in turn.
fn locks_written() -> List<Int> { Shards.apply_to_one_key.calls.map(call => call.args.lock) }

test "a batch with moves finishes with one group's locks before it takes the next" {
  keys = lane_keys()
  with Shards = new(Options { initial_shards: lane_count }) {
    var map = Handle.new()
    map.submit([:put(keys[9], 1), :put(keys[7], 2)])
    map.submit([
      :move(keys[9], keys[2]),
      :get(keys[5]),
      :move(keys[7], keys[6]),
      :get(keys[2]),
      :get(keys[0]),
      :get(keys[9]),
    ])

    expect locks_written() == [0, 9, 2, 2, 9, 5, 7, 6]
  }
}

// Each time that a group's locks are taken, one key is read from each of its lanes.
test "a batch with moves takes each lock once" (moves: List<(u8, u8)>, initial_shards: ShardCount) {
  with Shards = new(Options { initial_shards }) {
    var map = Handle.new()
    map.submit(List.filled_by(256, key => :put(key, key)))
    operations = moves.map(((from, to)) => Operation.move(from, to))
    map.submit(operations + List.filled_by(256, key => Operation.get(key)))
    expect Shards.get.calls.size == if moves.is_empty() { 0 } else { lane_count }
  }
}

test "a batch with moves carries on after each split, for a few reads from each lane" {
  with Shards = new(Options { initial_shards: 1, max_shard_size: 10 }) {
    var map = Handle.new()
    map.submit(List.filled_by(4000, n => if n % 2 == 0 { :put(n, n) } else { :move(n - 1, n) }))
    expect map.size() == 2000 and map.shard_sizes().all(size => size <= 10)
    expect Shards.apply_to_one_key.calls.size == 6000

    // After each split it checks the lanes, finds their locks, and checks them again.
    expect Shards.get.calls.size <= lane_count * 4 * lane_count
  }
}

// If locks were held together, their operations would be made in the caller's order, and so mixed.
test "whatever a handle remembers, its batch only holds together locks that moves connect" (
  initial_shards: ShardCount,
  last_used_at: u8?,
  moves: List<(u8, u8)>,
) {
  with Shards = new(Options { initial_shards, max_shard_size: 4 }) {
    var map = Handle.new(), writer = Handle.new()
    for key in 0..256 {
      writer.put(key, key)
      if last_used_at is some(last) and key == last { _ = map.get(key) }
    }

    operations = List.filled_by(512, n => Operation.get(n % 256))
      + moves.first_items(9).map(((from, to)) => Operation.move(from, to))
      + [Operation.move(0, 1)]

    writer.submit(List.filled_by(256, key => Operation.get(key)))
    groups = group_lanes(operations, List.filled_by(operations.size, at => at), writer.routes)
    before = locks_written().size
    map.submit(operations)
    var in_turn = locks_written()[before..].map(lock => groups[lock])
    in_turn.dedup()
    expect in_turn.size == Set.of(in_turn).size
  }
}
