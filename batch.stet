// Batches. The operations are sorted by lane, so that each lock's are next to each other however
// the lanes are divided, even if a stripe splits partway through.

part of sharded_map

// Each of these does what the Handle's method of the same name does.
pub type Operation = get(Int) | put(Int, Int) | remove(Int) | update(Int, Change)

pub fn Operation.key(self) -> Int {
  match self {
    :get(key) | :put(key, _) | :remove(key) | :update(key, _) => key
  }
}

// What an operation leaves under its key, if that had `value`.
inline fn Operation.applied_to(self, value: Int?) -> Int? {
  match self {
    :get(_) => value
    :put(_, new_value) => new_value
    :remove(_) => none
    :update(_, change) => change(value)
  }
}

// Makes each operation, and returns for each one the value that its key had just before it.
//
// Operations on one key are made in the order given. The batch isn't one step, so another thread
// may see some of it before the rest. It takes each lock once, and again only after a split.
pub fn Handle.submit(edit self, take operations: List<Operation>) -> ignorable List<Int?>
    uses Shards {
  batch = sort_by_lane(operations)
  var answers = List<Int?>.filled(batch.places.size, none), done = 0
  while done < answers.size {
    lane = lane_of(batch.operations[done].key())
    lock = @routes.lock_of(lane)
    end = batch.starts[@routes.next_boundary(lane)]
    progress = Shards.run(lock, batch.operations[done..end], edit answers[done..end], edit @routes)
    done += progress.count
    if progress.is_split_due { split_while_crowded(lock) }
  }

  batch.places.map(place => answers[place])
}

data SortedBatch {
  operations: List<Operation>,
  // Where each of the caller's operations is in that list.
  places: List<Int>,
  // Where each lane's operations begin. The last item is where they all end.
  starts: [Int; lane_count + 1],
}

// A counting sort. It's stable, which is what keeps the operations on one key in order.
fn sort_by_lane(take operations: List<Operation>) -> SortedBatch {
  var starts = [0; lane_count + 1]
  for operation in operations { starts[lane_of(operation.key()) + 1] += 1 }
  for lane in 0..lane_count { starts[lane + 1] += starts[lane] }

  var next = copy starts
  var sorted = List<Operation>.filled(operations.size, :get(0))
  var places = List.filled(operations.size, 0)
  for at, operation in take operations {
    edit place = next[lane_of(operation.key())]
    sorted[place] = operation
    places[at] = place
    place += 1
  }

  SortedBatch { operations: sorted, places, starts }
}
