// Why a batch gives the answers that its calls would give one by one.

part of sharded_map

// Making one more operation doesn't change what any key is seen to have had before it.
proof fn history_is_kept(
  before: Stripe,
  after: Stripe,
  operations: [Operation],
  earlier_answers: [Int?],
  answers: [Int?],
  order: [Int],
  count: Int,
) {
  require are_distinct(order), 0 <= count < order.size
  require is_recorded(before, after, operations, earlier_answers, answers, order[count])
  claim every from in 0..count + 1 {
    every key: Int {
      after.value_before(key, operations, answers, order[from..count + 1])
        == before.value_before(key, operations, earlier_answers, order[from..count])
    }
  } by {
    prove order[from..count + 1] == order[from..count] + [order[count]]
    key_history_is_kept(
      before,
      after,
      key,
      operations,
      earlier_answers,
      answers,
      order[from..count],
      order[count],
    )
  }
}

proof fn key_history_is_kept(
  before: Stripe,
  after: Stripe,
  key: Int,
  operations: [Operation],
  earlier_answers: [Int?],
  answers: [Int?],
  order: [Int],
  made: Int,
) {
  require Int.min_value() <= key <= Int.max_value(), not order.has(made)
  require is_recorded(before, after, operations, earlier_answers, answers, made)
  decreases order.size
  claim after.value_before(key, operations, answers, order + [made])
    == before.value_before(key, operations, earlier_answers, order)

  if order.size > 0 {
    prove (order + [made])[1..] == order[1..] + [made]
    key_history_is_kept(before, after, key, operations, earlier_answers, answers, order[1..], made)
  }

  unfold after.value_before(key, operations, answers, order + [made]) 2
}

// Whether only one operation's key has changed, and its answer has what the key had.
spec fn is_recorded(
  before: Stripe,
  after: Stripe,
  operations: [Operation],
  earlier_answers: [Int?],
  answers: [Int?],
  made: Int,
) -> Bool {
  0 <= made < min(operations.size, earlier_answers.size)
    and answers == earlier_answers.with_item_at(made, before.value_of(operations[made].key()))
    and every key: Int {
      key == operations[made].key() or after.value_of(key) == before.value_of(key)
    }
}
