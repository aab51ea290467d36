// Moves. A move's two keys may have different locks, so no one stripe can make it. The handle holds
// both, has the source's stripe give up the value, and puts it under the target.

part of sharded_map

// Moves the source's value to the target in one step, replacing any value there, and returns it.
// Nothing changes if the source is absent, or is the target.
pub fn Handle.move(edit self, source: Int, target: Int) -> ignorable Int? uses Shards {
  claim every make_held returned made { identical(made.operation, :move(source, target)) }
  claim make_held.calls.size == 1
    and make_held.calls[0].result is some(made)
    and made.answer == result
  claim never uses Shards except [
    make_held,
    Shards.get,
    Shards.prefetch,
    Shards.end_process,
    Lineup.join,
    Lineup.count_turn,
    split_while_crowded,
  ]
  claim before make_held {
    last read_values(asked, _, _) returned true and asked == [source, target]
  }

  claim after make_held returned made {
    not made.is_split_due or every lock in @lineup.locks { split_while_crowded(lock) called }
  }

  claim before split_each(locks) {
    last Lineup.join(lineup, asked) returned _
      and asked == [source, target]
      and lineup.locks == locks
  }

  var moving = Moving { source, target }
  while not @try_holding([source, target], :behind_others, edit moving) {}
  moving.answer
}

// The work of `move`.
type Moving { source: Int, target: Int, answer: Int? = none }

Moving is HeldWork {
  inline fn run(edit self, _locks: [Int], edit _values: [Int?], edit routes: Routes) -> Bool {
    made = make_held(:move(@source, @target), edit routes)
    @answer = made.answer
    made.is_split_due
  }
}

// A batch's answers, and the positions of its operations in the order that they were made in.
data MadeBatch { answers: List<Int?>, order: List<Int> }

// Makes a batch that has a move. Locks that its moves connect form a group, and are held together
// while their operations are made.
fn Handle.submit_with_moves(edit self, operations: [Operation], lanes: [Bucket]) -> MadeBatch {
  proved require are_lanes_of(lanes, operations)
  claim is_safe_order(result.order, operations) and result.answers.size == operations.size
  claim are_made(make_held.calls, operations, result.order, result.answers)
  claim never uses Shards except [Handle.run_together]

  var order = List.filled_by(operations.size, at => at), ends = List<Int>()
  sort_by_group(operations, lanes, @routes, edit order, 0, order.size, edit ends)

  var answers = List<Int?>.filled(operations.size, none), keys = List<Int>(), done = 0
  while done < operations.size {
    invariant is_safe_order(order, operations)
    invariant are_made(make_held.calls, operations, order[..done], answers)

    end = ends.pop() else panic("the last group ends with the batch")
    list_key_per_lane(operations, order[done..end], edit keys)
    if @run_together(operations, order[done..end], keys, edit answers) {
      done = end
    } else {
      // The routes had missed a split, so this may really be many groups.
      sort_by_group(operations, lanes, @routes, edit order, done, end, edit ends)
    }
  }

  MadeBatch { answers, order }
}

// Whether an order has each operation's position once, and none overtakes another that uses one of
// its keys.
spec fn is_safe_order(order: [Int], operations: [Operation]) -> Bool {
  order.size == operations.size
    and are_distinct(order)
    and (every at in order { 0 <= at < operations.size })
    and (every at in 0..operations.size { order.has(at) })
    and every later in 0..order.size {
      every earlier in 0..later {
        order[earlier] < order[later]
          or not share_key(operations[order[earlier]], operations[order[later]])
      }
    }
}

// Sorts part of an order by group, and keeps its order within each. No key is used in two groups,
// so the order of the groups makes no difference. `ends` is a stack, to which it adds where each
// group that has any operations ends, with the first on top.
fn sort_by_group(
  operations: [Operation],
  lanes: [Bucket],
  routes: Routes,
  edit order: [Int],
  start: Int,
  end: Int,
  edit ends: List<Int>,
) {
  proved require are_lanes_of(lanes, operations) and is_safe_order(order, operations)
  proved require 0 <= start <= end <= order.size
  claim is_safe_order(order, operations) and order[..start] == (old order)[..start]

  part = copy order[start..end]
  groups = group_lanes(operations, part, routes)
  part_groups = part.map(at => groups[lanes[at]])
  prove every step, at in part {
    every key: Int {
      if uses_key(operations[at], key) { groups[lane_of(key)] == bucket_at(part_groups, step) }
    }
  }

  by_group = sort_by_bucket(part_groups)
  for step, from in by_group.order { order[start + step] = part[from] }

  proof sorting_is_safe(operations, old order, order, start, by_group.order, part_groups)
  for group in reverse 0..bucket_count {
    (group_start, group_end) = (by_group.starts[group], by_group.starts[group + 1])
    if group_start < group_end { ends.push(start + group_end) }
  }
}

spec fn uses_key(operation: Operation, key: Int) -> Bool {
  match operation {
    :get(own) | :put(own, _) | :remove(own) | :update(own, _) => key == own
    :move(source, target) => key == source or key == target
  }
}

spec fn share_key(first: Operation, second: Operation) -> Bool {
  any key: Int { uses_key(first, key) and uses_key(second, key) }
}

// Whether there's one call for each position in an order, which made the operation at that position
// and gave the answer there.
spec fn are_made(
  calls: [CallOf<make_held>],
  operations: [Operation],
  order: [Int],
  answers: [Int?],
) -> Bool {
  calls.size == order.size and every step, at in order {
    0 <= at < min(operations.size, answers.size)
      and calls[step].result is some(made)
      and identical(made.operation, operations[at])
      and made.answer == answers[at]
  }
}

// Gives each lane a group, named by the lowest lock that the moves at some positions connect its
// own lock to. Routes that have missed a split only make a group larger than it need be.
fn group_lanes(operations: [Operation], order: [Int], routes: Routes) -> [Bucket; lane_count] {
  claim every at in order {
    if operations.get(at) is some(:move(source, target)) {
      result[lane_of(source)] == result[lane_of(target)]
    }
  }

  // No lock is in two groups, which would take it twice.
  claim every lane in 0..lane_count {
    every other in 0..lane_count {
      if routes.lock_of(lane) == routes.lock_of(other) { result[lane] == result[other] }
    }
  }

  var groups = [Bucket(0); lane_count]
  for lane in 0..lane_count { groups[lane] = Bucket(routes.lock_of(lane)) }
  for at in order {
    :move(source, target) = operations[at] else continue
    (first, second) = (groups[lane_of(source)], groups[lane_of(target)])
    if first == second { continue }
    for edit group in groups {
      if group == max(first, second) { group = min(first, second) }
    }
  }

  groups
}

// Fills `keys` with one from each lane that the operations at some positions use.
fn list_key_per_lane(operations: [Operation], order: [Int], edit keys: List<Int>) {
  claim cover_lanes(keys, operations, order)

  var lanes = LaneSet {}
  keys.clear()
  for done, at in order {
    invariant cover_lanes(keys, operations, order[..done])
    invariant every lane in 0..lane_count {
      if lanes.has_lane[lane] {
        any found in keys { lane_of(found) == lane }
      }
    }

    (key, target) = (operations[at].key(), operations[at].target())
    if lanes.add_lane_of(key) { keys.push(key) }
    if lanes.add_lane_of(target) { keys.push(target) }
  }
}

// Whether each key that the operations at some positions use shares a lane with one of `keys`.
spec fn cover_lanes(keys: [Int], operations: [Operation], order: [Int]) -> Bool {
  every at in order {
    operations.get(at) is some(operation) and every used: Int {
      if uses_key(operation, used) {
        any key in keys { lane_of(key) == lane_of(used) }
      }
    }
  }
}

// Makes the operations whose positions are in `order`, and puts each answer at the same position.
// `keys` has a key from each lane that they use. It holds all of those keys' locks at once, and
// only lets go of them early for a split.
//
// If the routes named the wrong locks, it just corrects them, and returns false.
fn Handle.run_together(
  edit self,
  operations: [Operation],
  order: [Int],
  keys: [Int],
  edit answers: List<Int?>,
) -> Bool {
  proved require are_distinct(order) and cover_lanes(keys, operations, order)
  claim are_made(make_held.calls, operations, if result { order } else { [] }, answers)
  claim keeps_other_answers(answers, old answers, order)
  claim never uses Shards except [
    make_held,
    Shards.get,
    Shards.prefetch,
    Shards.end_process,
    Lineup.join,
    Lineup.count_turn,
    split_while_crowded,
  ]
  claim before run_held {
    last read_values(asked, _, _) returned true and asked == keys
  }

  claim after make_held returned made { not made.is_split_due or split_each called }
  claim before split_each(locks) {
    last Routes.list_locks(_, asked, listed) returned _ and asked == keys and listed == locks
  }

  // A record can't borrow a list to edit, so the group has the answers until it's finished.
  var group = Group { operations, order, answers: replace(edit answers, []) }
  while group.done < order.size {
    invariant are_made(make_held.calls, operations, order[..group.done], group.answers)

    if not @try_holding(keys, :at_once, edit group) and group.done == 0 { break }
  }

  answers = take group.answers
  group.done == order.size
}

// The work of a batch with moves, for one group of locks. It has made the first `done` of `order`.
type Group { operations: [Operation], order: [Int], answers: List<Int?>, done: Int = 0 }
  claim are_distinct(@order) and 0 <= @done <= @order.size

Group is HeldWork {
  inline fn run(edit self, _locks: [Int], edit _values: [Int?], edit routes: Routes) -> Bool {
    progress = run_held(@operations, @order[@done..], edit @answers, edit routes)
    @done += progress.count
    progress.is_split_due
  }
}

// Makes operations in turn, inside a block that holds the locks of all of their keys. It stops
// after one that calls for a split.
fn run_held(
  operations: [Operation],
  order: [Int],
  edit answers: [Int?],
  edit routes: Routes,
) -> Progress {
  proved require are_distinct(order)
  claim 0 <= result.count <= order.size
  claim are_made(make_held.calls, operations, order[..result.count], answers)
  claim keeps_other_answers(answers, old answers, order[..result.count])
  claim result.is_split_due == any make_held returned made { made.is_split_due }
  claim result.is_split_due or result.count == order.size

  for step in 1..min(lookahead, order.size) { prefetch_keys(operations[order[step]], routes) }
  for count, at in order {
    invariant are_made(make_held.calls, operations, order[..count], answers)

    if order.get(count + lookahead) is some(later) { prefetch_keys(operations[later], routes) }

    Made { answer, is_split_due, .. } = make_held(operations[at], edit routes)
    answers[at] = answer
    if is_split_due { return Progress { count: count + 1, is_split_due } }
  }

  Progress { count: order.size, is_split_due: false }
}

spec fn keeps_other_answers(answers: [Int?], before: [Int?], order: [Int]) -> Bool {
  answers.size == before.size
    and every at in 0..answers.size { order.has(at) or answers[at] == before[at] }
}

inline fn prefetch_keys(operation: Operation, routes: Routes) {
  Shards.prefetch(routes.lock_for(operation.key()), operation.key())
  if operation is :move(_, target) { Shards.prefetch(routes.lock_for(target), target) }
}

// A claim can only ask about an earlier call's result, so that names its operation too.
data Made { operation: ProofOnly<Operation>, answer: Int?, is_split_due: Bool }

// Makes one whole operation.
inline fn make_held(operation: Operation, edit routes: Routes) -> Made {
  spec answer_given = result.answer
  claim identical(result.operation, operation)

  // The operation goes to its key's stripe first, and that gives the answer.
  claim Shards.apply_to_one_key.calls.first() is some(call)
    and identical(call.args.operation, operation)
    and (call.result == some(:done(answer_given)) or call.result == some(:crowded(answer_given)))

  // A value that leaves its source is put under the target as it was, and nothing else is written.
  claim if operation is :move(source, target) and source != target and answer_given is some(value) {
    Shards.apply_to_one_key.calls.size == 2
      and stores(Shards.apply_to_one_key.calls[1].args.operation, target, value)
  } else {
    Shards.apply_to_one_key.calls.size == 1
  }

  claim every call in Shards.apply_to_one_key.calls { call.result is not some(:moved) }
  claim result.is_split_due == any Shards.apply_to_one_key returned reply { reply is :crowded(_) }
  claim never uses Shards except [Shards.apply_to_one_key]

  (answer, is_split_due) = apply_held(operation, edit routes)
  if operation is :move(source, target) and source != target and answer is some(value) {
    (_, is_target_crowded) = apply_held(:put(target, value), edit routes)
    return Made {
      operation: proof_only(operation),
      answer,
      is_split_due: is_split_due or is_target_crowded,
    }
  }

  Made { operation: proof_only(operation), answer, is_split_due }
}
