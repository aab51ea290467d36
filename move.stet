// Moves. A move's two keys may have different locks, so no one stripe can make it. The handle holds
// both, has the source's stripe give up the value, and puts it under the target.

part of sharded_map

// Moves the source's value to the target in one step, replacing any value there, and returns it.
// Nothing changes if the source is absent, or is the target.
pub fn Handle.move(edit self, source: Int, target: Int) -> ignorable Int? uses Shards {
  var answers: [Int?; 1] = [none]
  @run_together([:move(source, target)], [0], [source, target], edit answers)
  answers[0]
}

// Makes a batch that has a move. Locks that its moves connect form a group, and are held together
// while their operations are made in the caller's order. No key is used in two groups, so the order
// of the groups makes no difference.
fn Handle.submit_with_moves(edit self, operations: [Operation], lanes: [ShortLane]) -> List<Int?> {
  groups = group_lanes(operations, @routes)
  batch = sort_by_lane(lanes.map(lane => groups[lane]))
  var answers = List<Int?>.filled(operations.size, none), keys = List<Int>()
  for group in 0..lane_count {
    order = batch.order[batch.starts[group]..batch.starts[group + 1]]
    if order.is_empty() { continue }
    list_key_per_lane(operations, order, edit keys)
    @run_together(operations, order, keys, edit answers)
  }

  answers
}

// Gives each lane a group, named by the lowest lock that moves connect its own lock to. Routes that
// have missed a split only make a group larger than it need be.
fn group_lanes(operations: [Operation], routes: Routes) -> [ShortLane; lane_count] {
  var groups = [ShortLane(0); lane_count]
  for lane in 0..lane_count { groups[lane] = ShortLane(routes.lock_of(lane)) }
  for operation in operations {
    :move(source, target) = operation else continue
    (first, second) = (groups[lane_of(source)], groups[lane_of(target)])
    if first == second { continue }
    for edit group in groups {
      if group == max(first, second) { group = min(first, second) }
    }
  }

  groups
}

// Fills `keys` with one from each lane that the operations at some positions use.
fn list_key_per_lane(operations: [Operation], order: [Int], edit keys: List<Int>) {
  var is_found = [false; lane_count]
  keys.clear()
  for at in order {
    for key in [operations[at].key(), operations[at].target()] {
      if not replace(edit is_found[lane_of(key)], true) { keys.push(key) }
    }
  }
}

// Makes the operations whose positions are in `order`, and puts each answer at the same position.
// `keys` has a key from each lane that they use. It holds all of those keys' locks at once, and
// only lets go of them early for a split.
fn Handle.run_together(
  edit self,
  operations: [Operation],
  order: [Int],
  keys: [Int],
  edit answers: [Int?],
) {
  var done = 0
  while done < order.size {
    @routes.list_locks(keys, edit @locks)
    outcome: Progress? = atomic Shards[..@locks] {
      // Reading the keys checks their routes, so no move finds a lock missing when it's half made.
      if read_values(keys, edit @routes, edit @values) {
        some(run_held(operations, order[done..], edit answers, edit @routes))
      } else {
        none
      }
    }

    if outcome is some(progress) {
      done += progress.count
      if progress.is_split_due {
        for lock in @locks { split_while_crowded(lock) }
      }
    } else {
      @find_locks(keys)
    }
  }
}

// Makes operations in turn, inside a block that holds the locks of all of their keys. It stops
// after one that calls for a split.
fn run_held(
  operations: [Operation],
  order: [Int],
  edit answers: [Int?],
  edit routes: Routes,
) -> Progress {
  for step in 1..min(lookahead, order.size) { prefetch_keys(operations[order[step]], routes) }
  for count, at in order {
    if order.get(count + lookahead) is some(later) { prefetch_keys(operations[later], routes) }

    (answer, is_split_due) = make_held(operations[at], edit routes)
    answers[at] = answer
    if is_split_due { return Progress { count: count + 1, is_split_due } }
  }

  Progress { count: order.size, is_split_due: false }
}

inline fn prefetch_keys(operation: Operation, routes: Routes) {
  Shards.prefetch(routes.lock_for(operation.key()), operation.key())
  if operation is :move(_, target) { Shards.prefetch(routes.lock_for(target), target) }
}

// Makes one whole operation. Returns its answer, and whether a split is due.
inline fn make_held(operation: Operation, edit routes: Routes) -> (Int?, Bool) {
  (answer, is_split_due) = apply_held(operation, edit routes)
  if operation is :move(source, target) and source != target and answer is some(value) {
    (_, is_target_crowded) = apply_held(:put(target, value), edit routes)
    return (answer, is_split_due or is_target_crowded)
  }

  (answer, is_split_due)
}
