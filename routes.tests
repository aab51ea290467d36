test "new routes give each lock one range, which starts at its number" {
  count = each(1..=lane_count)
  routes = Routes.new(count)
  ranges = List.filled_by(lane_count, lane => lane).chunks_by(lane => routes.lock_of(lane))
  expect ranges.size == count
  for lanes in ranges {
    expect routes.lock_of(lanes[0]) == lanes[0]
    expect lane_count / count <= lanes.size <= lane_count.ceil_div(count)
  }
}

test "keys with a regular stride are spread over the lanes" {
  stride = each(1, -1, 2, 10, 128, 4096, 1 << 32)
  var counts = [0; lane_count]
  for n in 0..100 * lane_count { counts[lane_of(n * stride)] += 1 }
  expect counts.all(count => 50 <= count <= 150)
}

test "routes learn only about the lanes that they sent to a lock" {
  var routes = Routes.new(2)
  routes.learn_from(64, Routes.new(4))
  expect [0, 32, 64, 96].map(lane => routes.lock_of(lane)) == [0, 0, 64, 96]
}

test "the locks of some keys are listed once each, in rising order" (
  keys: List<Int>,
  count: LockCount,
) {
  routes = Routes.new(count)
  var locks: List<Int> = [5]
  routes.list_locks(keys, edit locks)
  expect locks == Set.of(keys.map(key => Int(routes.lock_for(key)))).keys().sorted()
}
