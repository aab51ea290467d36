// Times the sharded map beside an ordinary Map behind one lock, with random keys.
//
//     bench [KEYS [THREADS]]
import cores
import random
import sharded_map { Handle, Operation, Shards }
import /test/helpers/changes { plus, transfer }
import ./arguments { BadArgument, count_argument }

const usage = "bench [KEYS [THREADS]], with 1 to 256 threads"
const calls_per_thread = 2_048_000
const batch_size = 1024

locked port OneLock = PlainMap { get, add }

type PlainMap { values: Map<Int, Int> = Map() }

fn PlainMap.get(self, key: Int) -> Int? { @values.get(key) }

fn PlainMap.add(edit self, key: Int) { @values.get_or_insert(key, 0) += 1 }

// Gives each thread its list of keys, and prints how many keys they got through in all.
fn time(name: Str, keys: [List<Int>], work: concurrent fn([Int])) {
  start = Clock.monotonic()
  cores.each(keys.size, thread => work(keys[thread]))
  millions = F64(keys.sum(list => list.size)) / 1e6
  rate = millions / (Clock.monotonic() - start).float_seconds()
  Console.print("{name.pad_end(28)}{rate.to_fixed(1).pad_start(7)} million keys a second")
}

fn time_one_lock(every_key: [List<Int>], picks: [List<Int>]) {
  with OneLock = PlainMap {} {
    time("one lock: fill", every_key, keys => for key in keys { OneLock.add(key) })
    time(
      "one lock: get",
      picks,
      keys => for key in keys { _ = OneLock.get(key) else panic("lost") },
    )
    time("one lock: update", picks, keys => for key in keys { OneLock.add(key) })
  }
}

fn update_each(keys: [Int]) {
  var map = Handle.new()
  for key in keys { map.update(key, plus(_, 1)) }
}

fn in_batches(keys: [Int], operation_for: fn(Int) -> Operation) {
  var map = Handle.new()
  for chunk in keys.chunks(batch_size) { map.submit(chunk.map(operation_for)) }
}

fn time_sharded(every_key: [List<Int>], picks: [List<Int>]) {
  with Shards = sharded_map.new() {
    time("sharded: fill", every_key, update_each)
    time("sharded: get", picks, keys => {
      var map = Handle.new()
      for key in keys { _ = map.get(key) else panic("lost") }
    })

    time("sharded: update", picks, update_each)
    time("sharded: change two keys", picks, keys => {
      var map = Handle.new()
      for pair in keys.chunks(2) {
        if pair[0] != pair[1] {
          map.update_many(pair, transfer(_, 1)) catch _ { panic("they differ") }
        }
      }
    })
  }

  with Shards = sharded_map.new() {
    time("batches: fill", every_key, keys => in_batches(keys, key => :put(key, 1)))
    time("batches: get", picks, keys => in_batches(keys, key => :get(key)))
    time("batches: update", picks, keys => in_batches(keys, key => :update(key, plus(_, 1))))
  }
}

// Moves a key's value to another key, or back, at random.
fn move_ends(key: Int, edit rng: random.Rng) -> (Int, Int) {
  other = key *% 31
  if rng.below(2) == 0 { (key, other) } else { (other, key) }
}

fn time_moves(every_key: [List<Int>], picks: [List<Int>]) {
  with Shards = sharded_map.new() {
    for keys in every_key { update_each(keys) }
    time("sharded: move", picks, keys => {
      var map = Handle.new(), rng = random.new(keys[0])
      for key in keys {
        (source, target) = move_ends(key, edit rng)
        map.move(source, target)
      }
    })

    for move_count in [1, 30, 100, batch_size] {
      time("batches: {move_count} moves", picks, keys => {
        var map = Handle.new(), rng = random.new(keys[0])
        for chunk in keys.chunks(batch_size) {
          map.submit(List<Operation>.filled_by(chunk.size, at => {
            if at >= move_count { return :update(chunk[at], plus(_, 1)) }
            (source, target) = move_ends(chunk[at], edit rng)
            :move(source, target)
          }))
        }
      })
    }
  }
}

fn main() {
  key_count = count_argument(0, 1, usage) else 1_000_000
  thread_count = count_argument(1, 1, usage) else cores.count()
  if thread_count > 256 { fail BadArgument { usage } }

  var rng = random.new(1)
  all = List.filled_by(key_count, _ => rng.below(Int.max_value()))
  every_key = all.chunks(key_count.ceil_div(thread_count)).map(share => share.list())
  picks = List.filled_by(thread_count, _ => {
    List.filled_by(calls_per_thread, _ => all[rng.below(key_count)])
  })

  Console.print("{key_count.with_commas()} keys, {thread_count.with_noun("thread", "threads")}")
  time_one_lock(every_key, picks)
  time_sharded(every_key, picks)
  time_moves(every_key, picks)
}
