// Holding the locks of several keys together. `get_many`, `update_many`, `move` and a batch with
// moves all do that by `try_holding`, and differ only in their work and in how they wait.

part of sharded_map

// What a call does while it holds its keys' locks. This can't be a closure, since a block that
// reaches a port through a closure holds every lock, whichever ones it names.
trait HeldWork {
  // It's given the locks and the keys' values, and returns whether a split is due.
  run(edit self, locks: [Int], edit values: [Int?], edit routes: Routes) -> Bool
}

// Takes the locks of some keys, reads their values into `@values` and does some work. It then lets
// go, and makes any splits that are due. No lock may be held.
//
// If the routes named the wrong locks, it just corrects them, and returns false.
inline fn Handle.try_holding<Work: HeldWork>(
  edit self,
  keys: [Int],
  waiting: Waiting,
  edit work: Work,
) -> Bool {
  @lineup.join(keys, @routes, waiting)
  var is_split_due = false
  is_done = atomic Shards[..@lineup.locks] {
    @lineup.count_turn()

    // Reading the keys checks their routes, so no work finds a lock missing when it's half done.
    is_read = read_values(keys, edit @routes, edit @values)
    if is_read {
      is_split_due = work.run(@lineup.locks, edit @values, edit @routes)
    }

    is_read
  }

  if is_split_due { split_each(@lineup.locks) }
  if not is_done { @find_locks(keys) }
  is_done
}

// Brings the routes for some keys up to date, by reading one from each lane. No lock may be held.
// A refusal only tells of one lock's splits, so a call on many keys would otherwise start again for
// each lock that has split.
fn Handle.find_locks(edit self, keys: [Int]) {
  var lanes = LaneSet {}
  for key in keys {
    if lanes.add_lane_of(key) { _ = @get(key) }
  }
}

// Reads each key's value, inside a block that holds the locks which `routes` name for them. Returns
// false if a key has moved. The block then has to start again, with all of the locks let go, since
// taking one more could break the order.
fn read_values(keys: [Int], edit routes: Routes, edit values: List<Int?>) -> Bool {
  claim if result {
    values.size == keys.size
      and Shards.get.calls.size == keys.size
      and every at, call in Shards.get.calls {
        call.args.key == keys[at] and call.result == some(:done(values[at]))
      }
  }

  claim never uses Shards except [Shards.get, Shards.prefetch, Shards.end_process]

  // The keys' cache misses overlap if they're all started before the first is waited for.
  for at in 1..keys.size { Shards.prefetch(routes.lock_for(keys[at]), keys[at]) }

  values.clear()
  for key in keys {
    :done(value) = ask_for(key, edit routes) else return false
    values.push(value)
  }

  true
}

// Hands an operation to its key's stripe, in a block that has checked the route and holds the lock.
// Returns the value that the key had, and whether a split is due. Of a move, that's only the
// source's half.
inline fn apply_held(operation: Operation, edit routes: Routes) -> (Int?, Bool) {
  match Shards.apply_to_one_key(routes.lock_for(operation.key()), operation, edit routes) {
    :done(previous) => (previous, false)
    :crowded(previous) => (previous, true)
    :moved => panic("a key can't move while its lock is held")
  }
}

spec fn stores(operation: Operation, key: Int, value: Int?) -> Bool {
  match operation {
    :put(written, stored) => written == key and value == stored
    :remove(written) => written == key and value is none
    :get(_) | :update(_, _) | :move(_, _) => false
  }
}
