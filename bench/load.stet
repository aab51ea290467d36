// Times a mixed load. Four threads fill one map, and then read and change it by single calls, in
// batches and several keys at once. A fifth of the keys that they use come from a few hot ones.
//
//     load [KEYS [KEYS_PER_THREAD [VALUE]]]
//
// VALUE is what a put stores.
import cores
import random { Rng }
import sharded_map { Handle, Operation, Shards }
import /test/helpers/changes { plus }
import ./arguments { count_argument }

const usage = "load [KEYS [KEYS_PER_THREAD [VALUE]]], each 8 or more"
const thread_count = 4
const hot_count = 1000

data Load { key_count: Int, keys_per_thread: Int, value: Int, hot: List<Int> }

// The even indexes stand for consecutive ids, and the odd ones for random 64-bit numbers. Working
// those out from the index spares the load a table of keys, whose misses and size would be timed.
fn key_at(index: Int) -> Int {
  var bits = u64.wrap(index) *% 0xd6e8_feb8_6659_fd93
  bits = (bits ^ (bits >> 32)) *% 0xd6e8_feb8_6659_fd93
  [index >> 1, Int.wrap(bits ^ (bits >> 32))][index & 1]
}

inline fn Load.pick(self, edit rng: Rng) -> Int {
  is_hot = rng.below(5) == 0
  key_at([rng.below(@key_count), @hot[rng.below(hot_count)]][Int(is_hot)])
}

// Moves one unit from the first key to each of the others.
fn share_out(edit values: [Int?]) {
  values[0] = plus(values[0], 1 - values.size)
  for edit value in values[1..] { value = plus(value, 1) }
}

fn Load.fill(self, thread: Int) {
  var map = Handle.new(), rng = random.new(thread)
  var at = @key_count * thread / thread_count
  end = @key_count * (thread + 1) / thread_count
  while at < end {
    count = min(rng.between(16, 1024), (end - at).ceil_div(2))
    map.submit(List<Operation>.filled_by(count, n => :put(key_at(at + n), @value)))
    for index in at + count..min(at + 2 * count, end) { map.put(key_at(index), @value) }
    at += 2 * count
  }
}

// Each of the next three returns how many of its keys it found.
fn Load.single_calls(self, edit map: Handle, edit rng: Rng, count: Int) -> Int {
  var found = 0
  for _ in 0..count {
    key = @pick(edit rng)
    previous = match rng.below(100) {
      0..=54 => map.get(key)
      55..=89 => map.update(key, plus(_, 1))
      90..=94 => map.put(key, @value)
      else => map.remove(key)
    }

    found += Int(previous is not none)
  }

  found
}

fn Load.one_batch(self, edit map: Handle, edit rng: Rng, count: Int) -> Int {
  operations = List<Operation>.filled_by(count, _ => {
    key = @pick(edit rng)
    match rng.below(100) {
      0..=54 => :get(key)
      55..=89 => :update(key, plus(_, 1))
      90..=94 => :put(key, @value)
      else => :remove(key)
    }
  })

  map.submit(operations).count(previous => previous is not none)
}

fn Load.several_at_once(self, edit map: Handle, edit rng: Rng, count: Int) -> Int {
  var found = 0, done = 0, keys = List<Int>()
  while done < count {
    size = rng.between(2, 8)
    keys.clear()
    while keys.size < size { keys.push_unique(@pick(edit rng)) }
    if rng.below(2) == 0 {
      found += map.get_many(keys).count(value => value is not none)
    } else {
      map.update_many(keys, share_out) catch _ { panic("the keys differ") }
    }

    done += size
  }

  found
}

// Works in rounds, each with half of its keys in single calls, 40% in a batch and 10% in groups.
fn Load.work(self, thread: Int) -> Int {
  var map = Handle.new(), rng = random.new(100 + thread)
  var found = 0, done = 0
  while done < @keys_per_thread {
    size = rng.between(16, 1024)
    found += @one_batch(edit map, edit rng, size)
    found += @single_calls(edit map, edit rng, size * 5 / 4)
    found += @several_at_once(edit map, edit rng, size / 4)
    done += size * 5 / 2
  }

  found
}

fn main() {
  key_count = count_argument(0, 8, usage) else 4_000_000
  var rng = random.new(7)
  load = Load {
    key_count,
    keys_per_thread: count_argument(1, 8, usage) else 20_000_000,
    value: count_argument(2, 8, usage) else 1_000_000,
    hot: List.filled_by(hot_count, _ => rng.below(key_count)),
  }

  with Shards = sharded_map.new() {
    start = Clock.monotonic()
    cores.each(thread_count, thread => load.fill(thread))
    filled = Clock.monotonic()
    Console.print("{Handle.new().size()} keys")
    cores.each(thread_count, thread => {
      if load.work(thread) == 0 { panic("no key was found") }
    })

    Log.line("fill {(filled - start).ms()} ms, work {(Clock.monotonic() - filled).ms()} ms")
  }
}
