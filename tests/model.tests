// Compares the package, as its users see it, with a plain Map that one thread uses at a time.
import concurrency_check
import cores
import random
import sharded_map { Entry, Handle, Operation, Options, Shards }
import /test/helpers/changes { plus }
import /test/helpers/inputs { key_with_largest_hash, key_with_smallest_hash }

// With so few keys, steps often overlap.
type Key = Int where -2 <= it <= 9
type OneToFour = Int where 1 <= it <= 4
type Single = get(Key) | put(Key, u8) | remove(Key) | add(Key, u8) | move(Key, Key)
type Singles = List<Single> where it.size <= 6
type Keys = List<Key> where it.size <= 5

// A sweep or a walk is only one step for each key, so those steps each look at one.
type Step =
  | single(Single)
  | batch(Singles)
  | get_many(Keys)
  | rotate(Keys)
  | size
  | entries
  | sweep_out(Key)
  | walk_for(Key)

type Steps = List<Step> where it.size <= 4
type Answer = values(List<Int?>) | duplicate

// Gives each key the next one's value, and returns the values that they had.
fn rotate(edit values: [Int?]) -> List<Int?> {
  before = values.list()
  if not values.is_empty() { values.rotate_left(1) }
  before
}

fn unless_key(key: Int, value: Int, unwanted: Int) -> Int? {
  if key == unwanted { none } else { value }
}

// The value of a key in a list that mustn't have it twice.
fn value_in(entries: [Entry], key: Int) -> Int? {
  expect entries.count(entry => entry.key == key) <= 1
  entries.first_where(entry => entry.key == key)?.value
}

fn operation_for(single: Single) -> Operation {
  match single {
    :get(key) => :get(key)
    :put(key, value) => :put(key, value)
    :remove(key) => :remove(key)
    :add(key, amount) => :update(key, plus(_, amount))
    :move(source, target) => :move(source, target)
  }
}

fn on_map(edit map: Handle, step: Step) -> Answer {
  :values(match step {
    :single(:get(key)) => [map.get(key)]
    :single(:put(key, value)) => [map.put(key, value)]
    :single(:remove(key)) => [map.remove(key)]
    :single(:add(key, amount)) => [map.update(key, plus(_, amount))]
    :single(:move(source, target)) => [map.move(source, target)]
    :batch(singles) => map.submit(singles.map(operation_for))
    :get_many(keys) => map.get_many(keys.map(Int))
    :rotate(keys) => map.update_many(keys.map(Int), rotate) catch _ { return :duplicate }
    :size => [map.size()]
    :entries => map.entries().flat_map(entry => [some(entry.key), some(entry.value)])
    :sweep_out(key) => {
      var removed = List<Entry>()
      map.sweep_into(unless_key(_, _, key), edit removed)
      [value_in(removed, key)]
    }
    :walk_for(key) => {
      var walk = map.walk()
      [value_in(List.filled_by(6, _ => walk.next_piece(2)).flatten(), key)]
    }
  })
}

fn single_on_model(edit model: Map<Int, Int>, single: Single) -> Int? {
  (:get(key) | :put(key, _) | :remove(key) | :add(key, _) | :move(key, _)) = single
  before: Int? = model.get(key)
  match single {
    :get(_) => {}
    :put(_, value) => model[key] = value
    :remove(_) => model.swap_remove(key)
    :add(_, amount) => model.get_or_insert(key, 0) += amount
    :move(_, target) => move_on_model(edit model, key, target)
  }

  before
}

fn move_on_model(edit model: Map<Int, Int>, source: Int, target: Int) {
  if model.swap_remove(source) is some(value) { model[target] = value }
}

fn on_model(edit model: Map<Int, Int>, step: Step) -> Answer {
  :values(match step {
    :single(single) => [single_on_model(edit model, single)]
    :batch(singles) => singles.map(single => single_on_model(edit model, single))
    :get_many(keys) => keys.map(key => model.get(key))
    :rotate(keys) => {
      if Set.of(keys).size < keys.size { return :duplicate }
      before: List<Int?> = keys.map(key => model.get(key))
      for at, key in keys {
        if before[(at + 1) % keys.size] is some(value) {
          model[key] = value
        } else {
          model.swap_remove(key)
        }
      }

      before
    }
    :size => [model.size]
    :entries => model.keys().sorted().flat_map(key => [some(key), model.get(key)])
    :sweep_out(key) => [model.swap_remove(key)]
    :walk_for(key) => [model.get(key)]
  })
}

test "the map agrees with a plain one, whichever handle is used" (
  steps: List<(Bool, Step)>,
  initial_shards: sharded_map.ShardCount,
  max_shard_size: OneToFour,
  seed: Int,
) {
  with Shards = sharded_map.new(Options { initial_shards, max_shard_size, seed }) {
    var handles = [Handle.new(), Handle.new()], model = Map<Int, Int>()
    for (is_second, step) in steps {
      expect on_map(edit handles[Int(is_second)], step) == on_model(edit model, step)
    }

    expect on_map(edit handles[0], :entries) == on_model(edit model, :entries)
  }
}

// A batch isn't one step, so each of its operations is a call of its own here.
fn record(step: Step) -> List<concurrency_check.Call<(Step, Int), Answer>> {
  call = concurrency_check.call((step, 0), concurrency_check.Timing {}, _ => {
    var map = Handle.new()
    on_map(edit map, step)
  })

  :batch(singles) = step else return [call]
  call.split(List.filled_by(singles.size, at => (Step.single(singles[at]), at)))
}

fn fits(edit model: Map<Int, Int>, call: concurrency_check.Call<(Step, Int), Answer>) -> Bool {
  (step, at) = call.request
  expected = on_model(edit model, step)
  if step is :single(_) and call.result is some(:values(values)) {
    return expected == :values([values[at]])
  }

  call.result == expected
}

test "threads get the answers of some order of their calls" (
  threads: [Steps; 3],
  initial_shards: OneToFour,
) {
  with Shards = sharded_map.new(Options { initial_shards, max_shard_size: 1 }) {
    var records = simulate(only: [], () => cores.map(threads, steps => steps.flat_map(record)))
    records.push(record(:entries))
    calls = concurrency_check.merge(records)
    expect calls.all(call => call.result is not none)
    expect concurrency_check.find_violation(Map<Int, Int>(), calls, fits) is none
  }
}

// Has enough keys for arrays to grow and split, values of every size, and batches that span many
// locks. Every other round has moves, from a few to a third of its operations.
test "the map agrees with a plain one over a long run" (
  seed: Int,
  initial_shards: sharded_map.ShardCount,
  limit: u8,
) {
  var rng = random.new(seed), model = Map<Int, Int>()
  keys = [key_with_smallest_hash(seed), key_with_largest_hash(seed)].list()
    + List.filled_by(600, n => if n % 2 == 0 { n } else { Int.wrap(rng.next()) })
  with Shards = sharded_map.new(Options { initial_shards, max_shard_size: Int(limit) + 1, seed }) {
    var map = Handle.new()
    for round in 0..24 {
      move_odds = 3 << rng.below(6)
      operations = List<Operation>.filled_by(rng.below(400), _ => {
        key = keys[rng.below(keys.size)]
        value = Int.wrap(rng.next()) >> rng.between(max(60 - 3 * round, 0), 63)
        if round % 2 == 1 and rng.below(move_odds) == 0 {
          return :move(key, keys[rng.below(keys.size)])
        }

        match rng.below(6) {
          0 => :get(key)
          1 => :remove(key)
          2 => :update(key, flip(_, value))
          else => :put(key, value)
        }
      })

      expected = operations.map(operation => operation_on_model(edit model, operation))
      answers = if rng.below(2) == 0 {
        map.submit(operations)
      } else {
        operations.map(operation => operation_on_map(edit map, operation))
      }

      expect answers == expected
    }

    expect map.get_many(keys) == keys.map(key => model.get(key))
    expect on_map(edit map, :entries) == on_model(edit model, :entries)
    expect map.size() == model.size
  }
}

fn flip(value: Int?, bits: Int) -> Int? { (value else 0) ^ bits }

fn operation_on_map(edit map: Handle, operation: Operation) -> Int? {
  match operation {
    :get(key) => map.get(key)
    :put(key, value) => map.put(key, value)
    :remove(key) => map.remove(key)
    :update(key, change) => map.update(key, change)
    :move(source, target) => map.move(source, target)
  }
}

fn operation_on_model(edit model: Map<Int, Int>, operation: Operation) -> Int? {
  before: Int? = model.get(operation.key())
  match operation {
    :get(_) => {}
    :put(key, value) => model[key] = value
    :remove(key) => model.swap_remove(key)
    :update(key, change) => model[key] = change(before) else panic("flip always has a value")
    :move(source, target) => move_on_model(edit model, source, target)
  }

  before
}
