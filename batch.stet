// Batches. The operations are put in order of lane, so that each lock's are next to each other
// however the lanes are divided, even if a stripe splits partway through.

part of sharded_map

// Each of these does what the Handle's method of the same name does.
pub type Operation = get(Int) | put(Int, Int) | remove(Int) | update(Int, Change)

pub fn Operation.key(self) -> Int {
  match self {
    :get(key) | :put(key, _) | :remove(key) | :update(key, _) => key
  }
}

// What an operation leaves under its key, if that had `value`.
inline fn Operation.applied_to(self, value: Int?) -> Int? {
  match self {
    :get(_) => value
    :put(_, new_value) => new_value
    :remove(_) => none
    :update(_, change) => change(value)
  }
}

// What `applied_to` has to return. It's kept apart so that one slip can't change both.
spec fn value_left_by(operation: Operation, value: Int?) -> Int? {
  if operation is :put(_, new_value) { return new_value }
  if operation is :update(_, change) { return change(value) }
  if operation is :remove(_) { none } else { value }
}

// What a key had before the operations at some positions were made in turn. That's the answer to
// the first one on the key, or if there's none, what the stripe still has.
spec fn Stripe.value_before(
  self,
  key: Int,
  operations: [Operation],
  answers: [Int?],
  order: [Int],
) -> Int? {
  at = order.first() else return @value_of(key)
  if operations.get(at) is some(operation) and operation.key() == key { return try answers.get(at) }
  @value_before(key, operations, answers, order[1..])
}

// Makes each operation, and returns for each one the value that its key had just before it.
//
// Operations on one key are made in the order given. The batch isn't one step, so another thread
// may see some of it before the rest. It takes each lock once, and again only after a split.
pub fn Handle.submit(edit self, take operations: List<Operation>) -> ignorable List<Int?>
    uses Shards {
  batch = sort_by_lane(operations)
  var answers = List<Int?>.filled(operations.size, none), done = 0
  while done < operations.size {
    lane = lane_of(operations[batch.order[done]].key())
    lock = @routes.lock_of(lane)
    order = batch.order[done..batch.starts[@routes.next_boundary(lane)]]
    progress = Shards.run(lock, operations, order, edit answers, edit @routes)
    done += progress.count
    if progress.is_split_due { split_while_crowded(lock) }
  }

  answers
}

data SortedBatch {
  // The operations' positions in the caller's list, in the order to make them in.
  order: List<Int>,
  // Where each lane's operations begin in that order. The last item is where they all end.
  starts: [Int; lane_count + 1],
}

// A counting sort. It's stable, which is what keeps the operations on one key in order.
fn sort_by_lane(operations: [Operation]) -> SortedBatch {
  var starts = [0; lane_count + 1]
  for operation in operations { starts[lane_of(operation.key())] += 1 }
  for lane in 0..lane_count { starts[lane + 1] += starts[lane] }

  var order = List.filled(operations.size, 0)
  for at, operation in reverse operations {
    edit start = starts[lane_of(operation.key())]
    start -= 1
    order[start] = at
  }

  SortedBatch { order, starts }
}
