// A map from Ints to Ints that threads share. Its keys are divided among shards that are locked
// separately, so threads seldom wait for each other.
//
//     with sharded_map.Shards = sharded_map.new() {
//       cores.each(4, worker => {
//         var map = sharded_map.Handle.new()
//         map.put(worker, 1)
//       })
//     }

pub module

part batch
part buckets
part changing
part holding
part move
part reseeding
part splitting
part storage
part stripe
part sweep
part versions
part waiting
part walk
part wrong_list
part proofs/batch
part proofs/buckets
part proofs/reading_back
part proofs/splitting
part proofs/visiting

import ./cursor { Cursor, Place, Start, Stop, is_behind }
import ./directory { Directory, shard_answers_for_range }
import ./hash { hash_of, key_comes_back, key_of, keys_match_hashes, next_seed }
import ./routes { Lane, LaneSet, Lock, Routes, lane_count, lane_of }
import ./shard { Item, Page, Shard, are_rising, is_before, items_are_found, value_in }

// The map itself. Provide it around the call that starts the threads, and use it through a Handle.
pub locked port Shards = Stripe

pub data Entry { key: Int, value: Int }

// Works out a key's new value from its old one, where none stands for a key that's absent.
//
// It's called exactly once, with the key's lock held. So keep it short, and don't let it panic,
// which would end the process. It can't use a port, and so can't take another lock.
pub type Change = fn(Int?) -> Int?

// A change to several keys named this one twice. One of its two new values would have been lost.
pub data DuplicateKey { key: Int }

DuplicateKey is Shown {
  fn text(self) -> Text { "key {@key} is named twice in one change" }
}

pub type ShardCount = Int where 1 <= it <= lane_count
pub type ShardSize = Int where it >= 1

pub data Options {
  // How many shards the map starts with, each with its own lock.
  initial_shards: ShardCount = 64,
  // A shard with more keys than this is split. The default keeps an array under 80 KB. A sweep
  // merges two halves that share a lock if together they have at most half as many.
  max_shard_size: ShardSize = 3000,
  // If outsiders choose the keys, pass a random seed, so that they can't make them collide.
  seed: Int = 0,
}

// Returns an empty map, to provide `Shards` with. If the list is shortened or reordered, a call
// that would go wrong ends the process.
pub fn new(options: Options = Options {}) -> List<Stripe> {
  claim divide_lanes(result)
  claim every stripe in result {
    stripe.storage.seed == u64.wrap(options.seed)
      and stripe.storage.max_shard_size == options.max_shard_size
      and every key: Int { stripe.value_of(key) is none }
  }

  layout = Routes.new(options.initial_shards)
  stripes = List.filled_by(lane_count, lock => Stripe.new(lock, layout, options))
  proof ranges_divide_lanes(layout, stripes)
  stripes
}

// Whether each lock has its own stripe, and each lane is held by exactly one of them.
spec fn divide_lanes(stripes: [Stripe]) -> Bool {
  stripes.size == lane_count
    and (every lock, stripe in stripes { stripe.lock == lock })
    and (every lane in 0..lane_count {
      any lock in 0..lane + 1 { lane < stripes[lock].end }
    })
    and every lock, stripe in stripes {
      every inside in lock + 1..stripe.end { stripes[inside].end == inside }
    }
}

// One thread's way into the map. It holds none of the map's entries. It remembers which lock guards
// which keys and how busy the other threads have been, and has lists that its calls reuse. So keep
// it for as long as the thread works.
pub type Handle {
  routes: Routes,
  lineup: Lineup = Lineup {},
  // Calls on several keys reuse these, so that they needn't allocate.
  values: List<Int?> = [],
  versions: List<Int> = [],
  // How many more reads of several keys won't try to go by versions.
  locked_reads_due: Size = 0,
}

pub fn Handle.new() -> Handle { Handle { routes: Routes.new() } }

pub fn Handle.get(edit self, key: Int) -> Int? uses Shards {
  claim last Shards.get(_, key) returned :done(value) and value == result
  claim never uses Shards except [Shards.get, Shards.end_process]

  loop {
    if ask_for(key, edit @routes) is :done(value) { return value }
  }
}

// Stores a value, and returns the one that it replaced.
pub fn Handle.put(edit self, key: Int, value: Int) -> ignorable Int? uses Shards {
  claim is_made_once(:put(key, value), result)
  claim never uses Shards except [Shards.apply_to_one_key, split_while_crowded]

  @apply(:put(key, value))
}

// Removes a key, and returns the value that it had.
pub fn Handle.remove(edit self, key: Int) -> ignorable Int? uses Shards {
  claim is_made_once(:remove(key), result)
  claim never uses Shards except [Shards.apply_to_one_key, split_while_crowded]

  @apply(:remove(key))
}

// Replaces a key's value by what `change` makes of it, and returns the value that it had before.
// Pass a named function, with a _ for the value if it has other arguments, as in `plus(_, 5)`.
pub fn Handle.update(edit self, key: Int, take change: Change) -> ignorable Int? uses Shards {
  claim is_made_once(:update(key, change), result)
  claim never uses Shards except [Shards.apply_to_one_key, split_while_crowded]

  @apply(:update(key, change))
}

// Returns the values that several keys all had at one moment, in the order of the keys.
pub fn Handle.get_many(edit self, keys: [Int]) -> List<Int?> uses Shards {
  claim (last read_unchanged(asked, _, _, found) returned true
      and asked == keys
      and found == result)
    or (last read_values(asked, _, found) returned true and asked == keys and found == result)
  claim never uses Shards except [
    read_unchanged,
    Shards.get,
    Shards.prefetch,
    Shards.start_version,
    Shards.end_process,
    Lineup.join,
    Lineup.count_turn,
    split_each,
  ]
  claim split_each never called

  var values = List<Int?>()
  values.reserve_exact(keys.size)
  if @locked_reads_due > 0 {
    @read_with_locks(keys, edit values)
  } else {
    @read_by_versions(keys, edit values)
  }

  values
}

// Changes several keys in one step, and returns what `change` does. It gets the keys' values, in
// the order of the keys, and whatever it leaves there is stored. It runs as a Change does.
pub fn Handle.update_many<R: Owned>(edit self, keys: [Int], take change: fn(edit [Int?]) -> R) -> R
    fails DuplicateKey uses Shards {
  claim fails == not are_distinct(keys)
  claim if fails DuplicateKey { key } { has_twice(keys, key) }
  claim Shards.apply_to_one_key.calls.size == if succeeds { keys.size } else { 0 }
  claim never uses Shards except [
    Shards.get,
    Shards.prefetch,
    Shards.apply_to_one_key,
    Shards.end_process,
    Lineup.join,
    Lineup.count_turn,
    split_while_crowded,
  ]

  // The change gets what was read, and what it leaves is stored.
  claim run_change.calls.size == Int(succeeds) and store_values.calls.size == Int(succeeds)
  claim before run_change(given) {
    last read_values(asked, _, found) returned true and asked == keys and found == given
  }

  claim before store_values(written, stored) {
    written == keys and last run_change(left) returned _ and left == stored
  }

  claim after Shards.apply_to_one_key returned :crowded(_) {
    every lock in @lineup.locks { split_while_crowded(lock) called }
  }

  if find_duplicate(keys) is some(key) { fail DuplicateKey { key } }

  var changing = Changing { keys, change }
  while not @try_holding(keys, :in_turn, edit changing) {}
  take changing.outcome else panic("work that's done has an outcome")
}

// Returns the number of keys at one moment. It holds every lock while it counts.
pub fn Handle.size(self) -> Int uses Shards { @shard_sizes().sum() }

// Returns the number of keys in each shard at one moment. It holds every lock while it counts.
pub fn Handle.shard_sizes(self) -> List<Int> uses Shards {
  var sizes = List<Int>()
  atomic Shards {
    for lock in 0..lane_count { sizes.append(Shards.shard_sizes(lock)) }
  }

  sizes
}

// Returns how many bytes the shards' arrays take at one moment. It holds every lock while it
// counts.
pub fn Handle.array_bytes(self) -> Int uses Shards {
  var total = 0
  atomic Shards {
    for lock in 0..lane_count { total += Shards.array_bytes(lock) }
  }

  total
}

// Returns all that the map held at one moment, sorted by key. It holds every lock while it copies.
pub fn Handle.entries(self) -> List<Entry> uses Shards {
  var entries = List<Entry>()
  atomic Shards {
    for lock in 0..lane_count { Shards.copy_entries(lock, edit entries) }
  }

  entries.sort_by_int(entry => entry.key)
  entries
}

// Whether stripes were asked to make this operation and no other, and exactly one did, with this
// answer.
spec fn is_made_once(operation: Operation, answer: Int?) -> Bool {
  (every Shards.apply_to_one_key(_, asked) returned _ { identical(asked, operation) })
    and Shards.apply_to_one_key.calls.count(call => call.result is not some(:moved)) == 1
    and last Shards.apply_to_one_key returned reply
    and (reply == :done(answer) or reply == :crowded(answer))
}

// Asks the lock that the routes name for a key's value.
inline fn ask_for(key: Int, edit routes: Routes) -> Reply {
  lock = routes.lock_for(key)
  Shards.get(lock, key, edit routes) catch _ { Shards.end_process(lock) }
}

// Tries an operation until it reaches the key's lock, and then makes any split that's due.
inline fn Handle.apply(edit self, operation: Operation) -> Int? {
  claim is_made_once(operation, result)
  claim after Shards.apply_to_one_key(lock) returned :crowded(_) {
    split_while_crowded(lock) called
  }

  loop {
    invariant every Shards.apply_to_one_key(_, asked) returned reply {
      identical(asked, operation) and reply is :moved
    }

    invariant Shards.apply_to_one_key.calls.count(call => call.result is not some(:moved)) == 0

    lock = @routes.lock_for(operation.key())
    match Shards.apply_to_one_key(lock, operation, edit @routes) {
      :done(previous) => return previous
      :crowded(previous) => {
        split_while_crowded(lock)
        return previous
      }
      :moved => {}
    }
  }
}
