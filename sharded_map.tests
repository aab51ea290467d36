import cores
import /test/helpers/changes { add_one_to_all, drop, keep, plus, set_all }
import /test/helpers/inputs { lane_step }

test "a key can be stored, replaced and removed" with Shards = new() {
  key = each(0, 1, -1, Int.min_value(), Int.max_value())
  var map = Handle.new()
  expect map.get(key) is none and map.size() == 0
  expect map.put(key, 5) is none
  expect map.put(key, 6) == 5
  expect map.get(key) == 6 and map.size() == 1
  expect map.remove(key) == 6
  expect map.remove(key) is none
  expect map.entries().is_empty()
}

test "keys are divided among the shards that were asked for" {
  initial_shards = each(1, 3, 16, lane_count)
  with Shards = new(Options { initial_shards }) {
    var map = Handle.new()
    for key in reverse -200..200 { map.put(key, 2 * key) }
    expect map.shard_sizes().size == initial_shards and not map.shard_sizes().has(0)
    expect map.entries() == List.filled_by(400, n => Entry { key: n - 200, value: 2 * (n - 200) })
  }
}

test "by default there are 64 shards, and one is split at its 3,001st key" with Shards = new() {
  var map = Handle.new()
  keys = List.filled_by(250_000, key => key).filter(key => lane_of(key) < 2)
  for key in keys[..3000] { map.put(key, 0) }
  expect map.shard_sizes().size == 64 and map.shard_sizes().max() == 3000
  map.put(keys[3000], 0)
  expect map.shard_sizes().size == 65
}

test "a handle that has learned one map's layout still works on another" {
  var map = Handle.new()
  for initial_shards in [lane_count, 1, 7, 5] {
    with Shards = new(Options { initial_shards }) {
      for key in 0..200 { map.put(key, initial_shards) }
      var fresh = Handle.new()
      for key in 0..200 { expect fresh.get(key) == initial_shards }
    }
  }
}

test "threads see each other's keys" with Shards = new() {
  simulate(only: [], () => cores.each(3, worker => {
    var map = Handle.new()
    for n in 0..4 { map.put(4 * worker + n, worker) }
  }))

  expect Handle.new().entries() == List.filled_by(12, key => Entry { key, value: key / 4 })
}

fn count_down(count: Int?) -> Int? {
  if count is some(n) and n > 1 { n - 1 } else { none }
}

test "an update can add, change and remove a key" with Shards = new() {
  key = each(0, 9)
  var map = Handle.new()
  expect map.update(key, count_down) is none and map.size() == 0
  expect map.update(key, plus(_, 2)) is none
  expect map.update(key, count_down) == 2
  expect map.get(key) == 1 and map.size() == 1
  expect map.update(key, count_down) == 1
  expect map.get(key) is none and map.size() == 0
}

test "an update is made once, even if it first tries the wrong lock" with Shards = new() {
  for key in 0..50 {
    var map = Handle.new()
    map.update(key, plus(_, 1))
  }

  expect Handle.new().entries() == List.filled_by(50, key => Entry { key, value: 1 })
}

test "threads that update one key lose no update" with Shards = new() {
  counts = simulate(only: [], () => cores.map([0, 1, 2], _ => {
    var map = Handle.new()
    List.filled_by(2, _ => map.update(5, plus(_, 1)) else 0)
  }))

  expect counts.flatten().sorted() == [0, 1, 2, 3, 4, 5]
}

test "a shard is split once it has more keys than the limit" {
  with Shards = new(Options { initial_shards: 1, max_shard_size: 10 }) {
    var map = Handle.new()
    for key in 0..10 { map.put(key, key) }
    expect map.shard_sizes() == [10]
    map.update(10, plus(_, 10))
    expect map.shard_sizes().size == 2
    expect map.entries() == List.filled_by(11, key => Entry { key, value: key })
  }
}

test "a handle finds keys that moved while it was idle" {
  with Shards = new(Options { initial_shards: each(1, 3), max_shard_size: 10 }) {
    var idle = Handle.new(), busy = Handle.new()
    for key in 0..500 {
      busy.put(key, -key)
      if key == 40 { expect idle.get(7) == -7 }
    }

    expect busy.shard_sizes().all(size => size <= 10)
    for key in 0..500 { expect idle.get(key) == -key }
  }
}

test "no update is lost while shards split" {
  with Shards = new(Options { initial_shards: 1, max_shard_size: 1 }) {
    simulate(only: [], () => cores.each(3, worker => {
      var map = Handle.new()
      for n in 0..4 { map.update((worker + n) % 4, plus(_, 1)) }
    }))

    expect Handle.new().entries() == List.filled_by(4, key => Entry { key, value: 3 })
    expect Handle.new().shard_sizes().all(size => size <= 1)
  }
}

test "shards go on splitting once every lock is in use" {
  with Shards = new(Options { initial_shards: each(1, lane_count), max_shard_size: 4 }) {
    var map = Handle.new()
    for key in 0..2000 { map.put(key, -key) }
    expect map.shard_sizes().all(size => size <= 4) and map.size() == 2000
    for key in 0..2000 { expect map.get(key) == -key }
  }
}

test "keys that all fall in one lane are still split up" {
  keys = List.filled_by(10_000, key => key).filter(key => lane_of(key) == 77)
  with Shards = new(Options { initial_shards: 1, max_shard_size: 8 }) {
    var map = Handle.new()
    for key in keys {
      map.put(key, 1)
      expect map.shard_sizes().all(size => size <= 8)
    }

    expect map.entries().map(entry => entry.key) == keys
  }
}

test "keys that were chosen to collide under one seed are spread out under another" {
  guessed_seed = each(0, 12_345)
  seed = each(0, 12_345, Int.min_value())
  keys = List.filled_by(3000, hash => key_of(u64(hash), u64(guessed_seed)))
  with Shards = new(Options { initial_shards: each(1, lane_count), max_shard_size: 8, seed }) {
    var map = Handle.new()
    for key in keys { map.put(key, 1) }
    expect map.shard_sizes().all(size => size <= 8) == (seed != guessed_seed)
    expect map.entries().map(entry => entry.key) == keys.sorted()
  }
}

// Moves an amount from the first key to the second, if the first has that much.
fn transfer_if_covered(edit balances: [Int?], amount: Int) -> Bool {
  if (balances[0] else 0) < amount { return false }
  balances[0] = plus(balances[0], -amount)
  balances[1] = plus(balances[1], amount)
  true
}

test "several keys are changed and read together" with Shards = new() {
  var map = Handle.new()
  map.put(1, 10)
  expect map.update_many([1, 2], transfer_if_covered(_, 7))
  expect not map.update_many([1, 2], transfer_if_covered(_, 7))
  expect map.get_many([2, 3, 1, 2]) == [7, none, 3, 7]
  map.update_many([2, 1], set_all(_, none))
  expect map.size() == 0
}

// Adds one to the first key, and returns the value that it had.
fn bump_first(edit values: [Int?]) -> Int? { replace(edit values[0], plus(values[0], 1)) }

test "a change that returns none is made once, even if it first tries the wrong lock"
    with Shards = new() {
  var map = Handle.new()
  expect map.update_many([1], bump_first) is none
  expect map.update_many([1], bump_first) == 1
}

test "a call on no keys does nothing" with Shards = new() {
  var map = Handle.new()
  map.update_many([], set_all(_, 1))
  expect map.get_many([]).is_empty() and map.size() == 0
}

test "a change that names a key twice is refused whole" with Shards = new() {
  var map = Handle.new(), keys = List.filled_by(each(2, 31, 32, 100), key => key)
  keys.push(1)
  expect map.update_many(keys, set_all(_, 1)) fails DuplicateKey { key: 1 }
  expect map.size() == 0
}

test "a change to many keys splits the shards that it crowds" {
  with Shards = new(Options { initial_shards: each(1, 5), max_shard_size: 4 }) {
    keys = List.filled_by(600, key => key)
    var writer = Handle.new(), reader = Handle.new()
    writer.update_many(keys, set_all(_, 1))
    expect writer.shard_sizes().all(size => size <= 4)
    expect reader.get_many(keys) == List<Int?>.filled(600, 1)
  }
}

test "a change that crowds one shard thousands of times over leaves none of it crowded" {
  keys = List.filled_by(50_000, n => n * lane_step)
  expect keys.all(key => lane_of(key) == 0)
  with Shards = new(Options { max_shard_size: 16 }) {
    var map = Handle.new()
    map.update_many(keys, set_all(_, 1))
    expect map.shard_sizes().all(size => size <= 16) and map.size() == keys.size
  }
}

// How many times the stripes have been asked to read a key, or to start loading one. A pass over
// some keys does both for each.
fn read_count() -> Int {
  Shards.prefetch.calls.size
    + Shards.get.calls.size
    + Shards.version_for.calls.size
    + Shards.get_at_version.calls.size
}

test "a new handle doesn't go over its keys again for each split that it missed" {
  with Shards = new(Options { max_shard_size: 10 }) {
    keys = List.filled_by(1000, key => key)
    var writer = Handle.new(), map = Handle.new()
    for key in keys { writer.put(key, 0) }
    if each(false, true) { map.update_many(keys, set_all(_, 1)) } else { _ = map.get_many(keys) }
    expect read_count() <= 5 * keys.size
  }
}

// A call may first try a lock that it knows from another map. That one names the lock that the key
// started at, and the key's lanes can have been halved seven times since.
const max_tries = 9

type KeyCount = Int where 1 <= it <= 600

test "whatever a handle remembers, it soon finds its keys' locks" (
  other_shards: ShardCount,
  initial_shards: ShardCount,
  key_count: KeyCount,
  last_used_at: u8?,
) {
  var map = Handle.new(), writer = Handle.new()
  keys = List.filled_by(key_count, key => key)
  with Shards = new(Options { initial_shards: other_shards }) { map.submit(gets(keys)) }
  with Shards = new(Options { initial_shards, max_shard_size: 2 }) {
    for key in keys {
      writer.put(key, 0)
      if last_used_at is some(last) and key == last { map.submit(gets(keys)) }
    }

    var single = copy map, batched = copy map, reader = copy map
    expect call_count(() => { _ = single.get(key_count - 1) }) <= max_tries

    // Beyond the search for each lane's lock, at most one pass over the keys is wasted.
    search = max_tries * Set.of(keys.map(lane_of)).size
    expect call_count(() => { batched.submit(gets(keys)) }) <= search
    expect call_count(() => { _ = reader.get_many(keys) }) <= search + 4 * key_count
    expect call_count(() => map.update_many(keys, set_all(_, 1))) <= search + 5 * key_count
  }
}

fn gets(keys: [Int]) -> List<Operation> { keys.map(key => Operation.get(key)) }

// How many times some work asks the stripes about its keys.
fn call_count<E>(work: fn() fails E) -> Int fails E {
  before = read_count() + Shards.apply.calls.size + Shards.run.calls.size
  work()
  read_count() + Shards.apply.calls.size + Shards.run.calls.size - before
}

test "a change to several keys is seen whole or not at all, even while shards split" {
  with Shards = new(Options { initial_shards: each(1, 4), max_shard_size: 1 }) {
    simulate(only: [], () => cores.each(3, worker => {
      var map = Handle.new()
      keys = if worker == 1 { [3, 2, 1] } else { [1, 2, 3] }
      if worker > 0 { map.update_many(keys, set_all(_, worker)) }
      for _ in 0..2 {
        seen = map.get_many(keys)
        expect seen.all(value => value == seen[0])
      }
    }))
  }
}

test "reads of keys that nobody writes hold no locks together, and still see any later write" {
  keys = List.filled_by(40, key => key)
  with Shards = new(Options { initial_shards: 1, max_shard_size: 40 }) {
    var map = Handle.new(), writer = Handle.new()
    for key in keys { writer.put(key, key) }
    for _ in 0..50 { expect map.get_many(keys) == keys.map(key => some(key)) }
    expect Shards.get.calls.size == (1 + locked_reads_after_miss) * keys.size

    match each(0..5) {
      0 => writer.put(7, -1)
      1 => writer.submit([:remove(7)])
      2 => writer.move(7, 8)
      3 => writer.sweep(drop)
      else => writer.put(40, 0)  // This splits the shard.
    }

    expect map.get_many(keys) == keys.map(key => writer.get(key))
  }
}

test "a read that holds one lock at a time sees no mix of changes, even ones that undo each other" {
  with Shards = new(Options { initial_shards: each(1, 64), max_shard_size: 2 }) {
    var first = Handle.new()
    first.update_many([0, 1], set_all(_, 0))
    _ = first.get_many([0, 1])
    simulate(only: [], () => cores.each(3, worker => {
      var map = copy first
      for round in 1..=4 {
        map.locked_reads_due = 0
        if worker == 0 {
          map.update_many([0, 1], set_all(_, round % 2))
          if round > 2 { map.put(round, 0) }
        } else {
          seen = map.get_many([0, 1])
          expect seen[0] == seen[1]
        }
      }
    }))
  }
}

test "a handle expects a crowd for a while once many others have checked in" with Shards = new() {
  var first = Lookout {}, second = Lookout {}
  for _ in 0..1000 {
    expect not first.sees_crowd(100) and not second.sees_crowd(100)
  }

  for _ in 0..crowd_check_ins { _ = second.sees_crowd(keys_per_check_in + 1) }
  expect first.sees_crowd(keys_per_check_in + 1)
  expect first.sees_crowd(crowd_keys)
  expect not first.sees_crowd(1)
}

test "calls that wait their turn in a crowd lose no change, and see each one whole" {
  keys = List.filled_by(each(2, 12), n => n + 1)
  with Shards = new(Options { initial_shards: each(1, 64), max_shard_size: 1 }) {
    simulate(only: [], () => cores.each(3, worker => {
      var map = Handle.new()
      if worker > 0 { map.lookout.crowded_keys = crowd_keys }
      map.update_many(keys, add_one_to_all)
      seen = map.get_many(keys)
      expect seen.all(value => value == seen[0])
    }))

    expect Handle.new().entries() == keys.map(key => Entry { key, value: 3 })
  }
}

fn swap_values(edit values: [Int?]) { values.reverse() }

test "size and entries see the whole map at one moment" with Shards = new() {
  var first = Handle.new()
  first.put(0, 7)
  simulate(only: [], () => cores.each(2, worker => {
    var map = Handle.new()
    for _ in 0..3 {
      if worker == 0 {
        // Keys 0 and 1 have different locks, and only ever one of them has a value.
        for _ in 0..20 { map.update_many([0, 1], swap_values) }
      } else {
        expect map.size() == 1
        expect map.entries().size == 1
      }
    }
  }))
}

test "size and entries miss no key that a split is moving" {
  with Shards = new(Options { initial_shards: 1, max_shard_size: 4 }) {
    var first = Handle.new()
    for key in 0..4 { first.put(key, 0) }
    simulate(only: [], () => cores.each(2, worker => {
      var map = Handle.new()
      if worker == 0 {
        map.put(4, 0)
      } else {
        for _ in 0..3 {
          expect map.size() is 4 | 5
          expect map.entries().map(entry => entry.key).first_items(4) == [0, 1, 2, 3]
        }
      }
    }))
  }
}

test "a sweep and a walk take a lock for each shard, and go to every other lock in between" {
  with Shards = new(Options { initial_shards: lane_count, max_shard_size: 8 }) {
    var map = Handle.new(), walk = map.walk()
    for key in 0..4000 { map.put(key, 0) }
    shard_count = map.shard_sizes().size
    expect walk.next_piece(Int.max_value()).size == 4000
    map.sweep(keep)

    walked = Shards.read_from.calls.map(call => call.args._lock)
    swept = Shards.sweep_from.calls.map(call => call.args.lock)
    for locks in [walked, swept] {
      expect locks.size == shard_count
      expect locks[..3 * lane_count] == List.filled_by(3 * lane_count, step => step % lane_count)
    }
  }
}
