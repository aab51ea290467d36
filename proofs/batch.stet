// Why a batch gives the answers that its calls would give one by one.

part of sharded_map

// Making one more operation doesn't change what any key is seen to have had before it.
proof fn history_is_kept(
  before: Stripe,
  after: Stripe,
  operations: [Operation],
  earlier_answers: [Int?],
  answers: [Int?],
  order: [Int],
  count: Int,
) {
  require are_distinct(order), 0 <= count < order.size
  require is_recorded(before, after, operations, earlier_answers, answers, order[count])
  claim every from in 0..count + 1 {
    every key: Int {
      after.value_before(key, operations, answers, order[from..count + 1])
        == before.value_before(key, operations, earlier_answers, order[from..count])
    }
  }
}

// Whether only one operation's key has changed, and its answer has what the key had.
spec fn is_recorded(
  before: Stripe,
  after: Stripe,
  operations: [Operation],
  earlier_answers: [Int?],
  answers: [Int?],
  made: Int,
) -> Bool {
  0 <= made < min(operations.size, earlier_answers.size)
    and answers == earlier_answers.with_item_at(made, before.value_of(operations[made].key()))
    and every key: Int {
      key == operations[made].key() or after.value_of(key) == before.value_of(key)
    }
}

// Whether the items from `start` on have been picked by some steps from there, and no others moved.
spec fn is_rearranged(before: [Int], after: [Int], start: Int, steps: [Int]) -> Bool {
  after.size == before.size and every at in 0..after.size {
    before.get(if start <= at < start + steps.size { start + steps[at - start] } else { at })
      == after[at]
  }
}

// A stable sort of part of a safe order is safe, if operations that share a key share a group.
proof fn sorting_is_safe(
  operations: [Operation],
  before: [Int],
  after: [Int],
  start: Int,
  steps: [Int],
  groups: [Bucket],
) {
  require is_safe_order(before, operations), 0 <= start <= before.size - steps.size
  require is_bucket_order(steps, groups), is_rearranged(before, after, start, steps)
  require every first in 0..steps.size {
    every second in 0..steps.size {
      if share_key(operations[before[start + first]], operations[before[start + second]]) {
        bucket_at(groups, first) == bucket_at(groups, second)
      }
    }
  }

  claim is_safe_order(after, operations)

  prove every from in 0..before.size { after.has(before[from]) } by {
    if start <= from < start + steps.size { prove steps.has(from - start) }
  }
}
