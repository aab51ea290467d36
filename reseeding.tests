import cores
import /test/helpers/changes { add_one }
import /test/helpers/inputs { Few, lane_step }

// A stripe with 300 keys that each hold themselves. It has all of the lanes, or just the first.
fn filled_stripe(has_one_lane: Bool, max_shard_size: ShardSize, seed: Int) -> (Stripe, List<Int>) {
  var routes = Routes.new(if has_one_lane { lane_count } else { 1 })
  var stripe = Stripe.new(0, routes, Options { max_shard_size, seed })
  keys = List.filled_by(300, n => n * lane_step)
  for key in keys { _ = stripe.apply_to_one_key(0, :put(key, key), edit routes) }
  (stripe, keys)
}

test "a new seed changes no value, and leaves the shards as a sweep would" (
  has_one_lane: Bool,
  max_shard_size: Few,
  seed: Int,
) {
  (filled, keys) = filled_stripe(has_one_lane, max_shard_size + 4, seed)
  var stripe = copy filled, routes = Routes.new()
  stripe.storage.reseed()
  expect stripe.storage.seed != filled.storage.seed
  for key in keys { expect stripe.get(0, key, edit routes) == :done(key) }

  sizes = stripe.shard_sizes(0)
  expect sizes.sum() == keys.size
  expect if has_one_lane { sizes.all(size => size <= max_shard_size + 4) } else { sizes.size == 1 }
  expect stripe.array_bytes(0) <= 13 * (3 * keys.size + 16 * sizes.size)
}

test "a walk and a sweep pass each key once, however often the seed changes between steps" (
  has_one_lane: Bool,
  max_shard_size: Few,
  piece_size: Few,
  reseeds: List<Bool>,
  seed: Int,
) {
  (filled, keys) = filled_stripe(has_one_lane, max_shard_size, seed)
  var stripe = copy filled, routes = Routes.new(), seen = List<Int>()
  var walked: Place? = Place {}, swept: Place? = Place {}, step = 0
  while walked is not none or swept is not none {
    if walked is some(place) {
      reading = stripe.read_from(0, place, piece_size)
      seen.extend(reading.entries.map(entry => entry.key))
      walked = reading.stop.next
    }

    if swept is some(place) {
      swept = stripe.sweep_from(0, place, Rule { change: add_one }).stop.next
    }

    if reseeds.first_items(12).get(step) == true { stripe.storage.reseed() }
    step += 1
  }

  expect seen.sorted() == keys
  for key in keys { expect stripe.get(0, key, edit routes) == :done(key + 1) }
}

// Keys in the order that a walk of a map with the seed 0 would give them.
fn in_walk_order(count: Int) -> List<Int> {
  List.filled_by(count, key => key).sorted_by(key => hash_of(key, 0))
}

fn one_shard() -> Stripe {
  Stripe.new(0, Routes.new(), Options { max_shard_size: 1_000_000 })
}

test "keys that come in order of hash get one new seed, and never make a long run" {
  keys = if each(false, true) { in_walk_order(20_000) } else { in_walk_order(20_000).reversed() }
  var stripe = one_shard(), routes = Routes.new(), seeds = Set<u64>()
  for key in keys {
    _ = stripe.apply_to_one_key(0, :put(key, 1), edit routes)
    expect stripe.storage.directory.shard_at(0).run_from(hash_of(key, stripe.storage.seed)) < 1000
    seeds.add(stripe.storage.seed)
  }

  expect seeds.size == 2
}

test "ordinary keys never get a new seed, even if they keep turning over in a full array" {
  size = each(100, 1000, 3000)
  var stripe = one_shard(), routes = Routes.new()
  for key in 0..size { _ = stripe.apply_to_one_key(0, :put(key, 1), edit routes) }
  _ = stripe.sweep_from(0, Place {}, Rule { change: add_one })
  stripe.check_spread(0, 0)
  for key in 0..100_000 {
    _ = stripe.apply_to_one_key(0, :remove(key), edit routes)
    _ = stripe.apply_to_one_key(0, :put(key + size, 1), edit routes)
  }

  expect stripe.storage.seed == 0
}

test "a sweep spreads out the keys that a walk hadn't reached" {
  with Shards = new(Options { initial_shards: 1 }) {
    var map = Handle.new()
    for key in 0..3000 { map.put(key, 0) }
    for key in in_walk_order(3000)[..2000] { map.remove(key) }
    expect map.sweep(add_one) == SweepCounts { visited: 1000, changed: 1000, removed: 0 }

    var walk = map.walk()
    expect walk.next_piece(1000).map(entry => entry.key) != in_walk_order(3000)[2000..]
    expect map.array_bytes() <= 9 * (3 * 1000 + 16)
  }
}

test "walks, sweeps and reads miss nothing while another thread's keys bring a new seed" {
  keys = in_walk_order(20_000)[..400]
  with Shards = new(Options { initial_shards: 1 }) {
    var first = Handle.new()
    for key in -8..0 { first.put(key, 0) }
    simulate(only: [], () => cores.each(3, worker => {
      var map = Handle.new(), walk = map.walk()
      if worker == 0 {
        map.submit(keys.map(key => Operation.put(key, 0)))
      } else if worker == 1 {
        map.sweep(add_one)
        expect map.get_many([-1, -8]) == [1, 1]
      } else {
        seen =
          (walk.next_piece(3) + walk.next_piece(3) + walk.next_piece(500)).map(entry => entry.key)
        expect Set.of(seen).size == seen.size and seen.count(key => key < 0) == 8
      }
    }))

    expect first.size() == 408 and Shards.read_from(0, Place {}, 1).stop.next?.mark.seed != 0
  }
}
