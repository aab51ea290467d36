// Sweeps and walks maps of their real size, and races them against real threads that write.
import cores
import sharded_map { Entry, Handle, Options, Shards, SweepCounts }
import ./helpers/changes { add_one, drop, plus }
import ./helpers/checks { ensure }
import ./helpers/inputs { lane_step }
import ./helpers/maps { in_order, put_each, walk_whole_map }

const small_shards = Options { initial_shards: 1, max_shard_size: 16 }

// Tells the threads that sweep when those that write have finished.
locked port Finished = Counter { add, count }

// The sum of the values that sweeps have handed back.
locked port Flushed = Counter { add, count }

type Counter { total: Int = 0 }

fn Counter.add(edit self, amount: Int) { @total += amount }

fn Counter.count(self) -> Int { @total }

fn drop_under(_key: Int, value: Int, least: Int) -> Int? {
  if value < least { none } else { value }
}

// 99% of four million keys go, by the sweep itself or one at a time before it.
fn check_memory(is_removed_first: Bool) {
  with Shards = sharded_map.new() {
    var map = Handle.new()
    for key in 0..4_000_000 { map.put(key, key % 100) }

    if is_removed_first {
      for key in 0..4_000_000 {
        if key % 100 < 99 { map.remove(key) }
      }

      counts = map.sweep(drop_under(_, _, 0))
      ensure(counts == SweepCounts { visited: 40_000, changed: 0, removed: 0 }, "all are kept")
    } else {
      counts = map.sweep(drop_under(_, _, 99))
      ensure(counts == SweepCounts { visited: 4_000_000, changed: 0, removed: 3_960_000 }, "99% go")
    }

    left = List.filled_by(40_000, n => Entry { key: 100 * n + 99, value: 99 })
    ensure(map.entries() == left, "the other keys keep their values")
    ensure(map.shard_sizes().size == 128, "shards merge")
    ensure(map.array_bytes() < 2_000_000, "arrays shrink")

    for key in 0..4_000_000 {
      if key % 100 < 99 { map.put(key, key % 100) }
    }

    ensure(map.size() == 4_000_000, "the keys go back")
    ensure(map.shard_sizes().all(size => size <= 3000), "shards split again")
  }
}

// Four threads count, while two keep taking every counter away.
fn check_flushing(key_step: Int) {
  with Shards = sharded_map.new(small_shards), Finished = Counter {}, Flushed = Counter {} {
    cores.each(6, thread => {
      var map = Handle.new(), removed = List<Entry>()
      if thread < 4 {
        for n in 0..250_000 { map.update((n * 7 + thread) % 50_000 * key_step, plus(_, 1)) }
        Finished.add(1)
      } else {
        while Finished.count() < 4 { map.sweep_into(drop, edit removed) }
        Flushed.add(removed.sum(entry => entry.value))
      }
    })

    left = Handle.new().entries().sum(entry => entry.value)
    ensure(Flushed.count() + left == 1_000_000, "no update is lost or handed back twice")
  }
}

// Two threads each add 1 to every value, while a third adds keys.
fn check_visiting() {
  with Shards = sharded_map.new(small_shards) {
    var first = Handle.new()
    for key in 0..1000 { first.put(key, 0) }
    cores.each(3, thread => {
      var map = Handle.new()
      if thread == 0 {
        for key in 1000..100_000 { map.put(key, 0) }
      } else {
        map.sweep(add_one)
      }
    })

    entries = first.entries()
    ensure(entries.size == 100_000, "no key is lost")
    ensure(entries[..1000].all(entry => entry.value == 2), "a key that stays is visited once")
    ensure(entries.all(entry => 0 <= entry.value <= 2), "no key is visited twice")
  }
}

// Two threads keep walking, while two others keep adding keys and sweeping them away.
fn check_walking(key_step: Int) {
  with Shards = sharded_map.new(small_shards), Finished = Counter {} {
    var first = Handle.new()
    for n in 0..500 { first.put(n * key_step, 1) }
    cores.each(4, thread => {
      var map = Handle.new()
      if thread < 2 {
        for _ in 0..20 {
          for n in 500..10_000 { map.put(n * key_step, 0) }
          map.sweep(drop_under(_, _, 1))
        }

        Finished.add(1)
      } else {
        while Finished.count() < 2 { check_one_walk(map, 500) }
      }
    })
  }
}

fn check_one_walk(map: Handle, staying_count: Int) {
  var walk = map.walk(), seen = Set<Int>(), staying = 0
  loop {
    piece = walk.next_piece(3)
    if piece.is_empty() { break }
    for entry in piece {
      ensure(seen.add(entry.key), "a walk gives no key twice")
      staying += entry.value
    }
  }

  ensure(staying == staying_count, "a walk gives every key that stays")
}

// Two threads keep walking, while two others keep putting back what their own sweeps remove.
// That's in order of hash, so it keeps bringing new seeds.
fn check_reseeding(options: Options) {
  with Shards = sharded_map.new(options), Finished = Counter {} {
    var first = Handle.new()
    for n in 0..20_000 { first.put(n * lane_step, Int(n < 500)) }
    cores.each(4, thread => {
      var map = Handle.new()
      if thread < 2 {
        for _ in 0..50 {
          var removed = List<Entry>()
          map.sweep_into(drop_under(_, _, 1), edit removed)
          for entry in removed {
            ensure(map.put(entry.key, 0) is none, "a key is removed once")
          }
        }

        Finished.add(1)
      } else {
        while Finished.count() < 2 { check_one_walk(map, 500) }
      }
    })

    ensure(first.size() == 20_000, "every key is back")
  }
}

// Each of four maps is filled in the order that the last one's walk gave.
fn check_copies_of_copies() {
  sorted = in_order(100_000)
  var entries = copy sorted
  for _ in 0..4 {
    with Shards = sharded_map.new() {
      put_each(entries)
      entries = walk_whole_map()
    }

    ensure(entries.sorted_by(entry => entry.key) == sorted, "each key comes once, holding itself")
  }
}

fn main() {
  check_copies_of_copies()
  for max_shard_size in [3000, 100_000] { check_reseeding(Options { max_shard_size }) }
  for is_removed_first in [false, true] { check_memory(is_removed_first) }
  for _ in 0..20 { check_visiting() }
  for key_step in [1, lane_step] {
    check_flushing(key_step)
    check_walking(key_step)
  }
}
