import random

fn Shard.put(edit self, key: Int, value: Int) -> Int? { @update(key, _ => value) }

fn Shard.remove(edit self, key: Int) -> Int? { @update(key, _ => none) }

fn Shard.as_map(self) -> Map<Int, Int> {
  var found = Map<Int, Int>()
  @each(entry => { found[entry.key] = entry.value })
  found
}

test "any Int can be a key, including the one that marks a vacant slot" {
  key = each(vacant, 1, -1, Int.min_value(), Int.max_value())
  var shard = Shard.new(0)
  expect shard.get(key) is none and shard.remove(key) is none
  expect shard.put(key, 0) is none
  expect shard.put(key, 7) == 0
  expect shard.get(key) == 7 and shard.size == 1
  expect shard.as_map() == Map.of_pairs([(key, 7)])
  expect shard.remove(key) == 7
  expect shard.get(key) is none and shard.size == 0
}

test "a removal leaves the other keys in reach, in a run that wraps around the array" {
  last = min_capacity - 1
  keys = List.filled_by(200, n => n + 1).filter(key => home_of(key, 0, min_capacity) == last)[..5]
  var shard = Shard.new(0)
  for key in keys { _ = shard.put(key, -key) }

  removed = each(keys)
  expect shard.remove(removed) == -removed
  for key in keys {
    expect shard.get(key) == if key == removed { none } else { some(-key) }
  }
}

test "a shard agrees with a Map" (seed: u64, key_count: u8) {
  var rng = random.new(Int.wrap(seed)), shard = Shard.new(seed), model = Map<Int, Int>()
  for step in 0..600 {
    key = rng.below(Int(key_count) + 1) - 3
    expect shard.get(key) == model.get(key)
    if rng.below(3) == 0 {
      expect shard.remove(key) == model.swap_remove(key)
    } else {
      expect shard.put(key, step) == model.get(key)
      model[key] = step
    }

    expect shard.size == model.size
  }

  expect shard.as_map() == model
}

test "a steady turnover of keys needs no more slots" {
  var shard = Shard.new(0)
  for key in 0..1000 {
    _ = shard.put(key, 0)
    _ = shard.remove(key - 4)
  }

  expect shard.slots.size == min_capacity
}

test "a split puts each entry in exactly one half" (entries: Map<Int, Int>, pivot: Int) {
  var low = Shard.new(0)
  for key, value in entries { _ = low.put(key, value) }
  high = low.split_off(key => key >= pivot)
  for key, value in entries {
    expect (low.get(key), high.get(key))
      == if key >= pivot { (none, some(value)) } else { (some(value), none) }
  }

  expect low.size + high.size == entries.size
}
