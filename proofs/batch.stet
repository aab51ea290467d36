// Why a batch gives the answers that its calls would give one by one.

part of sharded_map

// Making one more operation doesn't change what any key is seen to have had before it.
proof fn history_is_kept(
  before: Stripe,
  after: Stripe,
  operations: [Operation],
  earlier_answers: [Int?],
  answers: [Int?],
  order: [Int],
  count: Int,
) {
  require are_distinct(order), 0 <= count < order.size
  require is_recorded(before, after, operations, earlier_answers, answers, order[count])
  claim every from in 0..count + 1 {
    every key: Int {
      after.value_before(key, operations, answers, order[from..count + 1])
        == before.value_before(key, operations, earlier_answers, order[from..count])
    }
  }
}

// Whether only one operation's key has changed, and its answer has what the key had.
spec fn is_recorded(
  before: Stripe,
  after: Stripe,
  operations: [Operation],
  earlier_answers: [Int?],
  answers: [Int?],
  made: Int,
) -> Bool {
  0 <= made < min(operations.size, earlier_answers.size)
    and answers == earlier_answers.with_item_at(made, before.value_of(operations[made].key()))
    and every key: Int {
      key == operations[made].key() or after.value_of(key) == before.value_of(key)
    }
}

// How many of the operations before `end` are in a lane.
spec fn count_in(lanes: [ShortLane], lane: Int, end: Int) -> Int {
  claim result >= 0

  if end <= 0 {
    0
  } else {
    count_in(lanes, lane, end - 1) + Int(lane_at(lanes, end - 1) == lane)
  }
}

// How many of the operations before `end` are in lower lanes.
spec fn count_below(lanes: [ShortLane], lane: Int, end: Int) -> Int {
  claim 0 <= result <= max(end, 0)
  claim if lane <= 0 { result == 0 }
  claim if lane >= lane_count { result == max(end, 0) }

  if end <= 0 {
    0
  } else {
    count_below(lanes, lane, end - 1) + Int(lane_at(lanes, end - 1) < lane)
  }
}

spec fn lane_start(lanes: [ShortLane], lane: Int) -> Int { count_below(lanes, lane, lanes.size) }

// Where an operation belongs in the sorted order.
spec fn rank(lanes: [ShortLane], at: Int) -> Int {
  lane_start(lanes, lane_at(lanes, at)) + count_in(lanes, lane_at(lanes, at), at)
}

proof fn next_lane_follows(lanes: [ShortLane], end: Int) {
  decreases end
  claim every lane in 0..lane_count + 1 {
    count_below(lanes, lane + 1, end) == count_below(lanes, lane, end) + count_in(lanes, lane, end)
  }

  if end > 0 { next_lane_follows(lanes, end - 1) }
}

proof fn counts_rise(lanes: [ShortLane], lane: Int, end: Int, later_end: Int) {
  require end <= later_end
  claim count_in(lanes, lane, end) <= count_in(lanes, lane, later_end)
}

proof fn rank_is_in_lane(lanes: [ShortLane], at: Int, lane: Int) {
  require 0 <= at < lanes.size
  claim (rank(lanes, at) < lane_start(lanes, lane)) == (lane_at(lanes, at) < lane)

  // Its lane has room for it, and for those before it.
  counts_rise(lanes, lane_at(lanes, at), at + 1, lanes.size)
}

proof fn ranks_are_in_order(lanes: [ShortLane], a: Int, b: Int) {
  require 0 <= a < lanes.size, 0 <= b < lanes.size
  claim if (lane_at(lanes, a), a) < (lane_at(lanes, b), b) { rank(lanes, a) < rank(lanes, b) }

  // If their lanes differ, the start of b's lies between them.
  rank_is_in_lane(lanes, a, lane_at(lanes, b))
}

// The operation that has a rank, which is among the first `end` of a lane or in a lower one.
spec fn with_rank(lanes: [ShortLane], step: Int, lane: Int, end: Int) -> Int {
  require 0 <= lane < lane_count, 0 <= end <= lanes.size
  require 0 <= step < lane_start(lanes, lane) + count_in(lanes, lane, end)
  decreases (lane, end)
  claim 0 <= result < lanes.size and rank(lanes, result) == step

  proof next_lane_follows(lanes, lanes.size)

  if end == 0 { return with_rank(lanes, step, lane - 1, lanes.size) }

  if step < lane_start(lanes, lane) + count_in(lanes, lane, end - 1) {
    return with_rank(lanes, step, lane, end - 1)
  }

  end - 1
}

proof fn ranks_give_lane_order(lanes: [ShortLane], order: [Int]) {
  require order.size == lanes.size
  require every at in 0..order.size { order.get(rank(lanes, at)) == at }
  claim is_lane_order(order, lanes)
  claim every lane in 0..lane_count + 1 {
    every step, at in order {
      (step < lane_start(lanes, lane)) == (lane_at(lanes, at) < lane)
    }
  } by {
    rank_is_in_lane(lanes, at, lane)
  }

  next_lane_follows(lanes, order.size)
  prove every step, at in order { 0 <= at < order.size and rank(lanes, at) == step } by {
    prove at == with_rank(lanes, step, lane_count - 1, order.size)
  }

  prove every at in 0..order.size { order.has(at) }

  prove every later in 0..order.size {
    every earlier in 0..later {
      (lane_at(lanes, order[earlier]), order[earlier])
        < (lane_at(lanes, order[later]), order[later])
    }
  } by {
    ranks_are_in_order(lanes, order[later], order[earlier])
  }
}

// Whether the items from `start` on have been picked by some steps from there, and no others moved.
spec fn is_rearranged(before: [Int], after: [Int], start: Int, steps: [Int]) -> Bool {
  after.size == before.size and every at in 0..after.size {
    before.get(if start <= at < start + steps.size { start + steps[at - start] } else { at })
      == after[at]
  }
}

// A stable sort of part of a safe order is safe, if operations that share a key share a group.
proof fn sorting_is_safe(
  operations: [Operation],
  before: [Int],
  after: [Int],
  start: Int,
  steps: [Int],
  groups: [ShortLane],
) {
  require is_safe_order(before, operations), 0 <= start <= before.size - steps.size
  require is_lane_order(steps, groups), is_rearranged(before, after, start, steps)
  require every first in 0..steps.size {
    every second in 0..steps.size {
      if share_key(operations[before[start + first]], operations[before[start + second]]) {
        lane_at(groups, first) == lane_at(groups, second)
      }
    }
  }

  claim is_safe_order(after, operations)

  prove every from in 0..before.size { after.has(before[from]) } by {
    if start <= from < start + steps.size { prove steps.has(from - start) }
  }
}
