// Times jobs that should take about as long as each other. They're all in one script, so that they
// don't run side by side.
import cores
import random
import sharded_map { Entry, Handle, Operation, Options, PieceSize, Shards }
import ./helpers/changes { add_one_to_all, drop, keep, set_all }
import ./helpers/checks { ensure }
import ./helpers/maps { fill, in_order, put_each, walk_whole_map }
import ./helpers/timing { compare, time }

fn total() -> Int { Handle.new().entries().sum(entry => entry.value) }

// Calls on several keys

fn time_reads(thread_count: Int) -> Duration {
  with Shards = sharded_map.new() {
    fill(1_000_000)
    time(() => cores.each(thread_count, thread => {
      var map = Handle.new(), rng = random.new(thread)
      for _ in 0..200_000 / thread_count {
        keys = List.filled_by(60, _ => rng.below(1_000_000))
        ensure(map.get_many(keys) == keys.map(key => some(key)), "each key holds itself")
      }
    }))
  }
}

fn time_changes(thread_count: Int) -> Duration {
  with Shards = sharded_map.new() {
    fill(100_000)
    taken = time(() => cores.each(thread_count, thread => {
      var map = Handle.new(), rng = random.new(thread)
      for _ in 0..200_000 / thread_count {
        first = rng.below(100_000 - 24)
        map.update_many(List.filled_by(25, n => first + n), add_one_to_all) catch _ {
          panic("they differ")
        }
      }
    }))

    ensure(total() == 5_004_950_000, "no change is lost")
    taken
  }
}

fn time_moves(thread_count: Int) -> Duration {
  with Shards = sharded_map.new() {
    fill(100_000)
    time(() => cores.each(thread_count, thread => {
      var map = Handle.new(), rng = random.new(thread)
      for _ in 0..1_000_000 / thread_count { map.move(rng.below(100_000), rng.below(100_000)) }
    }))
  }
}

fn check_threads() {
  compare("reading on 64 threads", () => time_reads(1), () => time_reads(64))
  compare("changing on 200 threads", () => time_changes(1), () => time_changes(200))
  compare("moving on 200 threads", () => time_moves(1), () => time_moves(200))
}

// Putting back

fn export_of(key_count: Int, options: Options) -> List<Entry> {
  with Shards = sharded_map.new(options) {
    fill(key_count)
    walk_whole_map()
  }
}

fn time_restore(entries: [Entry], options: Options) -> Duration {
  with Shards = sharded_map.new(options) {
    taken = time(() => put_each(entries))
    ensure(Handle.new().entries() == in_order(entries.size), "each key holds itself")
    taken
  }
}

fn time_sweep_and_restore(key_count: Int, options: Options) -> Duration {
  with Shards = sharded_map.new(options) {
    fill(key_count)
    var removed = List<Entry>()
    Handle.new().sweep_into(drop, edit removed)
    taken = time(() => put_each(removed))
    ensure(Handle.new().entries() == in_order(key_count), "each key is back")
    taken
  }
}

fn time_one_change(entries: [Entry]) -> Duration {
  with Shards = sharded_map.new() {
    var map = Handle.new()
    keys = entries.map(entry => entry.key)
    taken = time(() => map.update_many(keys, set_all(_, 1)) catch _ { panic("they differ") })
    ensure(map.size() == keys.size and map.entries().all(entry => entry.value == 1), "each holds 1")
    taken
  }
}

fn check_restoring() {
  large_shards = Options { max_shard_size: 100_000 }
  sorted = in_order(4_000_000)
  usual = time_restore(sorted, large_shards)
  compare(
    "restoring an export",
    () => usual,
    () => time_restore(export_of(4_000_000, large_shards), large_shards),
  )
  compare(
    "putting back what a sweep removed",
    () => usual,
    () => time_sweep_and_restore(4_000_000, large_shards),
  )
  compare(
    "restoring by one change",
    () => time_one_change(sorted),
    () => time_one_change(export_of(4_000_000, Options {})),
  )
}

// The ways in which a caller might put back what the map gave.
type Way = as_given | reversed | in_batches | by_threads | into_the_rest

fn drop_odd(key: Int, value: Int) -> Int? {
  if key % 2 == 1 { none } else { value }
}

fn time_way(way: Way, entries: [Entry], options: Options) -> Duration {
  with Shards = sharded_map.new(options) {
    var map = Handle.new()
    if way is :into_the_rest {
      fill(entries.size)
      map.sweep(drop_odd)
    }

    taken = time(() => match way {
      :as_given | :into_the_rest => put_each(entries)
      :reversed => put_each(entries.reversed())
      :in_batches => for chunk in entries.chunks(1024) {
        map.submit(chunk.map(entry => Operation.put(entry.key, entry.value)))
      }
      :by_threads => cores.each(4, thread => {
        put_each(entries[thread * entries.size / 4..(thread + 1) * entries.size / 4])
      })
    })

    ensure(map.entries() == in_order(entries.size), "each key holds itself")
    taken
  }
}

// How long it takes to read the keys that are left once a walk's first half has been swept away.
fn time_reading_the_rest(entries: [Entry], options: Options) -> Duration {
  with Shards = sharded_map.new(options) {
    fill(entries.size)
    var map = Handle.new()
    for entry in entries[..entries.size / 2] { map.remove(entry.key) }
    map.sweep(keep)
    time(() => for key in 0..entries.size { _ = map.get(key) })
  }
}

fn check_any_order() {
  sorted = in_order(500_000)
  for (initial_shards, max_shard_size) in [(64, 16), (64, 300), (64, 3000), (1, 1_000_000)] {
    options = Options { initial_shards, max_shard_size }
    walked = export_of(sorted.size, options)
    for way in Way.all {
      compare(
        "putting back {way.name} with a limit of {max_shard_size}",
        () => time_way(way, sorted, options),
        () => time_way(way, walked, options),
      )
    }

    compare(
      "reading what a walk left with a limit of {max_shard_size}",
      () => time_reading_the_rest(sorted, options),
      () => time_reading_the_rest(walked, options),
    )
  }
}

// Taking any entry

// Removes up to `count` entries that a new walk gives, and returns them.
fn take_any(edit map: Handle, count: PieceSize) -> List<Entry> {
  var walk = map.walk()
  entries = walk.next_piece(count)
  for entry in entries { map.remove(entry.key) }
  entries
}

fn time_emptying(key_count: Int, options: Options) -> Duration {
  with Shards = sharded_map.new(options) {
    fill(key_count)
    var map = Handle.new(), sum = 0
    taken = time(() => for _ in 0..key_count { sum += take_any(edit map, 1)[0].value })
    ensure(sum == key_count * (key_count - 1) / 2, "each value is taken once")
    ensure(take_any(edit map, 1).is_empty(), "nothing is left")
    taken
  }
}

fn time_evicting(key_count: Int, options: Options) -> Duration {
  with Shards = sharded_map.new(options) {
    fill(key_count)
    var map = Handle.new()
    taken = time(
      () => for key in key_count..2 * key_count {
        _ = take_any(edit map, 1)
        map.put(key, key)
      }
    )

    ensure(map.size() == key_count, "the cache stays full")
    taken
  }
}

fn check_taking() {
  compare(
    "emptying 500,000 keys",
    () => time_emptying(5000, Options {}) * 100,
    () => time_emptying(500_000, Options {}),
  )
  compare(
    "evicting 100,000 keys",
    () => time_evicting(1000, Options {}) * 100,
    () => time_evicting(100_000, Options {}),
  )
}

// Shrinks a map from its peak to some size. Then it keeps taking some entries and adding as many.
fn time_turnover(peak: Int, size: Int, at_once: PieceSize, options: Options) -> Duration {
  with Shards = sharded_map.new(options) {
    fill(peak)
    var map = Handle.new(), next = peak
    for key in size..peak { map.remove(key) }
    time(
      () => while next < peak + 100_000 {
        for _ in 0..at_once { _ = take_any(edit map, 1) }
        for n in 0..at_once { map.put(next + n, 0) }
        next += at_once
      }
    )
  }
}

fn check_any_turnover() {
  for (initial_shards, max_shard_size) in [(64, 16), (64, 3000), (1, 1_000_000)] {
    options = Options { initial_shards, max_shard_size }

    // A new walk may have to try every lock, even if the map has never had more than a few keys.
    usual = time_turnover(1, 1, 1, Options { initial_shards: 128 })
    compare(
      "emptying with a limit of {max_shard_size}",
      () => usual * 2,
      () => time_emptying(200_000, options),
    )
    for (size, at_once) in [(300_000, 1), (300_000, 300), (1000, 10), (1, 1)] {
      compare(
        "taking {at_once} of {size} keys at a time with a limit of {max_shard_size}",
        () => usual,
        () => time_turnover(300_000, size, at_once, options),
      )
    }
  }
}

// A batch with a move

locked port Finished = Flag { set, is_set }

type Flag { value: Bool = false }

fn Flag.set(edit self) { @value = true }

fn Flag.is_set(self) -> Bool { @value }

// The longest that one thread waits for a key, while another sends a large batch with one move.
fn longest_wait(is_handle_used: Bool) -> Duration {
  with Shards = sharded_map.new(), Finished = Flag {} {
    fill(4_000_000)
    waits = cores.map([0, 1], thread => {
      var map = Handle.new(), longest = 0ms
      if thread == 0 {
        if is_handle_used {
          map.submit(List<Operation>.filled_by(1000, key => :get(key)))
        }

        answers = map.submit(List<Operation>.filled_by(4_000_000, key => {
          if key == 0 { :move(0, 5_000_000) } else { :put(key, 7) }
        }))

        Finished.set()
        ensure(answers == List<Int?>.filled_by(4_000_000, key => key), "each has its old value")
      }

      while not Finished.is_set() {
        longest = max(longest, time(() => { _ = map.get(-1) }))
      }

      longest
    })

    waits[1]
  }
}

fn main() {
  compare("waiting for a new handle's batch", () => longest_wait(true), () => longest_wait(false))
  check_taking()
  check_any_turnover()
  check_any_order()
  check_restoring()
  check_threads()
}
