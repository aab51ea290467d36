// What `update_many` does before it takes its locks, and while it holds them.

part of sharded_map

// The work of `update_many`. The outcome is what its change returned.
type Changing<R: Owned> { keys: [Int], change: fn(edit [Int?]) -> R, outcome: R? = none }

Changing<R: Owned> is HeldWork {
  inline fn run(edit self, _locks: [Int], edit values: [Int?], edit routes: Routes) -> Bool {
    @outcome = some(run_change(edit values, @change))
    store_values(@keys, values, edit routes)
  }
}

// A claim can't ask about the calls of a parameter, but it can about this function's.
inline fn run_change<R: Owned>(edit values: [Int?], change: fn(edit [Int?]) -> R) -> R {
  change(edit values)
}

// Stores each key's value, in the block that read them. Returns whether a split is due.
fn store_values(keys: [Int], values: [Int?], edit routes: Routes) -> Bool {
  claim Shards.apply_to_one_key.calls.size == keys.size
  claim every at, call in Shards.apply_to_one_key.calls {
    call.result is not some(:moved)
      and values.get(at) is some(value)
      and stores(call.args.operation, keys[at], value)
  }

  claim result == any Shards.apply_to_one_key returned reply { reply is :crowded(_) }

  var is_split_due = false
  for at, key in keys {
    operation: Operation = if values[at] is some(value) { :put(key, value) } else { :remove(key) }
    (_, is_crowded) = apply_held(operation, edit routes)
    if is_crowded { is_split_due = true }
  }

  is_split_due
}

spec fn are_distinct(keys: [Int]) -> Bool {
  every later in 0..keys.size {
    every earlier in 0..later { keys[earlier] != keys[later] }
  }
}

spec fn has_twice(keys: [Int], key: Int) -> Bool {
  any at in 0..keys.size { keys[at] == key and keys[..at].has(key) }
}

fn find_duplicate(keys: [Int]) -> Int? {
  claim (result is none) == are_distinct(keys)
  claim if result is some(key) { has_twice(keys, key) }

  // Comparing every pair is faster than building a Set, for the few keys that most changes have.
  if keys.size <= 32 {
    for at, key in keys {
      if keys[..at].has(key) { return key }
    }

    return none
  }

  var seen = Set<Int>()
  for at, key in keys {
    invariant every other: Int { seen.has(other) == keys[..at].has(other) }

    if not seen.add(key) { return key }
  }

  none
}
