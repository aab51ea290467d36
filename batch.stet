// Batches. The operations are put in order of lane, so that each lock's are next to each other
// however the lanes are divided, even if a stripe splits partway through.

part of sharded_map

// Each of these does what the Handle's method of the same name does.
pub type Operation = get(Int) | put(Int, Int) | remove(Int) | update(Int, Change) | move(Int, Int)

// The key whose value is the operation's answer. For a move, that's the source.
pub fn Operation.key(self) -> Int {
  match self {
    :get(key) | :put(key, _) | :remove(key) | :update(key, _) | :move(key, _) => key
  }
}

// A move's target, or any other operation's only key.
fn Operation.target(self) -> Int {
  if self is :move(_, target) { target } else { @key() }
}

// What an operation leaves under its key, if that had `value`. For a move, that's only the first
// half, and `make_held` does the rest.
inline fn Operation.applied_to(self, value: Int?) -> Int? {
  match self {
    :get(_) => value
    :put(_, new_value) => new_value
    :remove(_) => none
    :update(_, change) => change(value)
    :move(source, target) => if source == target { value } else { none }
  }
}

// What `applied_to` has to return. It's kept apart so that one slip can't change both.
spec fn value_left_by(operation: Operation, value: Int?) -> Int? {
  if operation is :put(_, new_value) { return new_value }
  if operation is :update(_, change) { return change(value) }
  if operation is :move(source, target) and source != target { return none }
  if operation is :remove(_) { none } else { value }
}

// What a key had before the operations at some positions were made in turn. That's the answer to
// the first one on the key, or if there's none, what the stripe still has.
spec fn Stripe.value_before(
  self,
  key: Int,
  operations: [Operation],
  answers: [Int?],
  order: [Int],
) -> Int? {
  at = order.first() else return @value_of(key)
  if operations.get(at) is some(operation) and operation.key() == key { return try answers.get(at) }
  @value_before(key, operations, answers, order[1..])
}

// Makes each operation, and returns for each one the value that its key had just before it.
//
// Operations on one key are made in the order given, and a move counts for both of its keys. Each
// is one step, but the batch isn't, so another thread may see some of it before the rest. It takes
// each lock once, and again only after a split, or while the handle learns where its keys are.
pub fn Handle.submit(edit self, take operations: List<Operation>) -> ignorable List<Int?>
    uses Shards {
  claim Handle.submit_with_moves.calls.size + Handle.submit_by_lane.calls.size == 1
  claim (last Handle.submit_with_moves(_, given) returned made
      and identical(given, old operations)
      and made.answers == result)
    or (last Handle.submit_by_lane(_, given) returned answers
      and identical(given, old operations)
      and answers == result)
  claim never uses Shards except [Handle.submit_with_moves, Handle.submit_by_lane]

  Survey { lanes, has_move } = take survey(operations)
  if has_move {
    @submit_with_moves(operations, lanes).answers
  } else {
    @submit_by_lane(operations, lanes)
  }
}

// The lane of each operation's key, and whether any operation is a move.
data Survey { lanes: List<Bucket>, has_move: Bool }

spec fn are_lanes_of(lanes: [Bucket], operations: [Operation]) -> Bool {
  lanes.size == operations.size
    and every at, operation in operations { lanes[at] == lane_of(operation.key()) }
}

// It finds both in one pass, since another would slow down every batch.
fn survey(operations: [Operation]) -> Survey {
  claim are_lanes_of(result.lanes, operations)
  claim result.has_move == operations.any(operation => operation is :move(_, _))

  var lanes = List<Bucket>.filled(operations.size, 0), has_move = false
  for at, operation in operations {
    lanes[at] = Bucket(lane_of(operation.key()))
    if operation is :move(_, _) { has_move = true }
  }

  Survey { lanes, has_move }
}

// Makes a batch that has no move, with one lock held at a time.
fn Handle.submit_by_lane(
  edit self,
  take operations: List<Operation>,
  lanes: [Bucket],
) -> List<Int?> {
  // One stripe would only make half of a move, and its value would be lost.
  proved require not operations.any(operation => operation is :move(_, _))
  proved require are_lanes_of(lanes, operations)
  spec sorted = sort_by_bucket(lanes).order

  // Each call offers a stripe the operations that come next, starting with the first that none has
  // made, and the calls go on until all are made.
  claim before Shards.run(_, offered, order, _, _) {
    made = made_count(Shards.run.calls)
    identical(offered, operations)
      and 0 <= made < made + order.size <= sorted.size
      and order == sorted[made..made + order.size]
  }

  claim made_count(Shards.run.calls) >= operations.size
  claim never uses Shards except [Shards.run, split_while_crowded]
  claim after Shards.run(lock) returned progress {
    not progress.is_split_due or split_while_crowded(lock) called
  }

  // The answers are what the stripes wrote.
  claim before Shards.run(_, _, _, answers, _) {
    answers.size == operations.size
      and (not Shards.run called
        or (last Shards.run(_, _, _, left, _) returned _ and left == answers))
  }

  claim result.size == operations.size
  claim operations.is_empty() or (last Shards.run(_, _, _, left, _) returned _ and left == result)

  by_lane = sort_by_bucket(lanes)
  var answers = List<Int?>.filled(operations.size, none), done = 0
  while done < operations.size {
    invariant done == made_count(Shards.run.calls) and answers.size == operations.size
    invariant (done == 0 and not Shards.run called)
      or (last Shards.run(_, _, _, left, _) returned _ and left == answers)

    lane = lane_of(operations[by_lane.order[done]].key())
    lock = @routes.lock_of(lane)
    order = by_lane.order[done..by_lane.starts[@routes.next_boundary(lane)]]
    progress = Shards.run(lock, operations, order, edit answers, edit @routes)
    done += progress.count
    if progress.is_split_due { split_while_crowded(lock) }
  }

  answers
}

spec fn made_count(calls: [CallOf<Shards.run>]) -> Int {
  calls.sum(call => call.result?.count else 0)
}

// A batch asks for each key's slot this many operations early, so that its cache misses overlap.
const lookahead = 16

// How many of a batch's operations a stripe made.
internal data Progress { count: Int, is_split_due: Bool }

// Makes the operations whose positions are in `order`, and puts each answer at the same position.
// It stops at one whose key has moved, or after one that calls for a split. It would only make the
// source's half of a move.
internal fn Stripe.run(
  edit self,
  lock: Int,
  operations: [Operation],
  order: [Int],
  edit answers: [Int?],
  edit routes: Routes,
) -> Progress {
  claim 0 <= result.count <= order.size
  claim every at in order[..result.count] {
    0 <= at < min(operations.size, answers.size) and @holds(operations[at].key())
  }

  // Each key starts with what it had, and each operation leaves what it should for the next.
  claim if are_distinct(order) {
    every key: Int {
      @value_before(key, operations, answers, order[..result.count]) == (old self).value_of(key)
    }
  }

  claim if are_distinct(order) {
    every step, at in order[..result.count] {
      @value_before(operations[at].key(), operations, answers, order[step + 1..result.count])
        == value_left_by(operations[at], answers[at])
    }
  }

  claim answers.size == old answers.size
  claim every at in 0..answers.size {
    order[..result.count].has(at) or answers[at] == (old answers)[at]
  }

  // It only stops early for one of those two reasons.
  claim result.is_split_due == (result.count > 0 and @is_crowded())
  claim result.count == order.size
    or result.is_split_due
    or (operations.get(order[result.count]) is some(next) and not @holds(next.key()))

  @check_lock(lock)
  for at in order.first_items(lookahead) { @prefetch_for(operations[at]) }
  for count, at in order {
    invariant @lock == old @lock and @end == old @end and (count == 0 or not @is_crowded())
    invariant every made in order[..count] {
      0 <= made < min(operations.size, answers.size) and @holds(operations[made].key())
    }

    invariant if are_distinct(order) {
      every key: Int {
        @value_before(key, operations, answers, order[..count]) == (old self).value_of(key)
      }
    }

    invariant if are_distinct(order) {
      every step, made in order[..count] {
        @value_before(operations[made].key(), operations, answers, order[step + 1..count])
          == value_left_by(operations[made], answers[made])
      }
    }

    invariant every other in 0..answers.size {
      order[..count].has(other) or answers[other] == (old answers)[other]
    }

    if order.get(count + lookahead) is some(later) {
      @prefetch_for(operations[later])

      // In a very large batch, the operations and answers are out of the cache too.
      answers.prefetch(later)
      if order.get(count + 2 * lookahead) is some(latest) { operations.prefetch(latest) }
    }

    if not @holds(operations[at].key()) {
      _ = @redirect(edit routes)
      return Progress { count, is_split_due: false }
    }

    spec (earlier, earlier_answers) = (self, answers)
    answers[at] = @make_on_one_key(operations[at])
    proof if are_distinct(order) {
      history_is_kept(earlier, self, operations, earlier_answers, answers, order, count)
    }

    if @is_crowded() { return Progress { count: count + 1, is_split_due: true } }
  }

  Progress { count: order.size, is_split_due: false }
}

inline fn Stripe.prefetch_for(self, operation: Operation) {
  @storage.prefetch(operation.key(), is_for_change: operation is not :get(_))
}
