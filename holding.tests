import /test/helpers/changes { set_all }

// How many times the stripes have been asked to read a key, or to start loading one. A pass over
// some keys does both for each.
fn read_count() -> Int {
  Shards.prefetch.calls.size
    + Shards.get.calls.size
    + Shards.version_for.calls.size
    + Shards.get_at_version.calls.size
}

test "a new handle doesn't go over its keys again for each split that it missed" {
  with Shards = new(Options { max_shard_size: 10 }) {
    keys = List.filled_by(1000, key => key)
    var writer = Handle.new(), map = Handle.new()
    for key in keys { writer.put(key, 0) }
    if each(false, true) { map.update_many(keys, set_all(_, 1)) } else { _ = map.get_many(keys) }
    expect read_count() <= 5 * keys.size
  }
}

// A call may first try a lock that it knows from another map. That one names the lock that the key
// started at, and the key's lanes can have been halved seven times since.
const max_tries = 9

type KeyCount = Int where 1 <= it <= 600

test "whatever a handle remembers, it soon finds its keys' locks" (
  other_shards: ShardCount,
  initial_shards: ShardCount,
  key_count: KeyCount,
  last_used_at: u8?,
) {
  var map = Handle.new(), writer = Handle.new()
  keys = List.filled_by(key_count, key => key)
  with Shards = new(Options { initial_shards: other_shards }) { map.submit(gets(keys)) }
  with Shards = new(Options { initial_shards, max_shard_size: 2 }) {
    for key in keys {
      writer.put(key, 0)
      if last_used_at is some(last) and key == last { map.submit(gets(keys)) }
    }

    var single = copy map, batched = copy map, reader = copy map
    expect call_count(() => { _ = single.get(key_count - 1) }) <= max_tries

    // Beyond the search for each lane's lock, at most one pass over the keys is wasted.
    search = max_tries * Set.of(keys.map(lane_of)).size
    expect call_count(() => { batched.submit(gets(keys)) }) <= search
    expect call_count(() => { _ = reader.get_many(keys) }) <= search + 4 * key_count
    expect call_count(() => map.update_many(keys, set_all(_, 1))) <= search + 5 * key_count
  }
}

fn gets(keys: [Int]) -> List<Operation> { keys.map(key => Operation.get(key)) }

// How many times some work asks the stripes about its keys.
fn call_count<E>(work: fn() fails E) -> Int fails E {
  before = read_count() + Shards.apply_to_one_key.calls.size + Shards.run.calls.size
  work()
  read_count() + Shards.apply_to_one_key.calls.size + Shards.run.calls.size - before
}
