// Holding the locks of several keys together.

part of sharded_map

// Brings the routes for some keys up to date, by reading one from each lane. No lock may be held.
// A refusal only tells of one lock's splits, so a call on many keys would otherwise start again for
// each lock that has split.
fn Handle.find_locks(edit self, keys: [Int]) {
  var is_found = [false; lane_count]
  for key in keys {
    if not replace(edit is_found[lane_of(key)], true) { _ = @get(key) }
  }
}

// Reads each key's value, inside a block that holds the locks which `routes` name for them. Returns
// false if a key has moved. The block then has to start again, with all of the locks let go, since
// taking one more could break the order.
fn read_values(keys: [Int], edit routes: Routes, edit values: List<Int?>) -> Bool {
  claim if result {
    values.size == keys.size
      and Shards.get.calls.size == keys.size
      and every at, call in Shards.get.calls {
        call.args.key == keys[at] and call.result == some(:done(values[at]))
      }
  }

  claim never uses Shards except [Shards.get, Shards.prefetch]

  // The keys' cache misses overlap if they're all started before the first is waited for.
  for at in 1..keys.size { Shards.prefetch(routes.lock_for(keys[at]), keys[at]) }

  values.clear()
  for key in keys {
    :done(value) = Shards.get(routes.lock_for(key), key, edit routes) else return false
    values.push(value)
  }

  true
}

// Hands an operation to its key's stripe, in a block that has checked the route and holds the lock.
// Returns the value that the key had, and whether a split is due.
inline fn apply_held(operation: Operation, edit routes: Routes) -> (Int?, Bool) {
  match Shards.apply(routes.lock_for(operation.key()), operation, edit routes) {
    :done(previous) => (previous, false)
    :crowded(previous) => (previous, true)
    :moved => panic("a key can't move while its lock is held")
  }
}

spec fn stores(operation: Operation, key: Int, value: Int?) -> Bool {
  match operation {
    :put(written, stored) => written == key and value == stored
    :remove(written) => written == key and value is none
    :get(_) | :update(_, _) | :move(_, _) => false
  }
}
