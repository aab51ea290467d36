fn plus_one(_key: Int, value: Int) -> Int? { value + 1 }

// A stripe with 300 keys that each hold themselves. It has all of the lanes, or just the first.
fn filled_stripe(has_one_lane: Bool, max_shard_size: ShardSize, seed: Int) -> (Stripe, List<Int>) {
  var routes = Routes.new(if has_one_lane { lane_count } else { 1 })
  var stripe = Stripe.new(0, routes, Options { max_shard_size, seed })

  // The multiples of a large Fibonacci number share a lane.
  keys = List.filled_by(300, n => n * 1_134_903_170)
  for key in keys { _ = stripe.apply(0, :put(key, key), edit routes) }
  (stripe, keys)
}

type Few = Int where 1 <= it <= 40

test "a new seed changes no value, and leaves the shards as a sweep would" (
  has_one_lane: Bool,
  max_shard_size: Few,
  seed: Int,
) {
  (filled, keys) = filled_stripe(has_one_lane, max_shard_size + 4, seed)
  var stripe = copy filled, routes = Routes.new()
  stripe.reseed()
  expect stripe.seed != filled.seed
  for key in keys { expect stripe.get(0, key, edit routes) == :done(key) }

  sizes = stripe.shard_sizes(0)
  expect sizes.sum() == keys.size
  expect if has_one_lane { sizes.all(size => size <= max_shard_size + 4) } else { sizes.size == 1 }
  expect stripe.array_bytes(0) <= 13 * (3 * keys.size + 16 * sizes.size)
}

test "a walk and a sweep pass each key once, however often the seed changes between steps" (
  has_one_lane: Bool,
  max_shard_size: Few,
  piece_size: Few,
  reseeds: List<Bool>,
  seed: Int,
) {
  (filled, keys) = filled_stripe(has_one_lane, max_shard_size, seed)
  var stripe = copy filled, routes = Routes.new(), seen = List<Int>()
  var walked: Place? = Place {}, swept: Place? = Place {}, step = 0
  while walked is not none or swept is not none {
    if walked is some(place) {
      reading = stripe.read_from(0, place, piece_size)
      seen.extend(reading.entries.map(entry => entry.key))
      walked = reading.stop.next
    }

    if swept is some(place) {
      swept = stripe.sweep_from(0, place, Rule { change: plus_one }).stop.next
    }

    if reseeds.first_items(12).get(step) == true { stripe.reseed() }
    step += 1
  }

  expect seen.sorted() == keys
  for key in keys { expect stripe.get(0, key, edit routes) == :done(key + 1) }
}
