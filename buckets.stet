// Sorting a batch's positions into buckets. A batch with no move has a bucket for each lane, and
// one with moves has one for each group of locks.

part of sharded_map

const bucket_count = lane_count

type Bucket = u8 where it < bucket_count

data SortedPositions {
  // The positions in the list that was sorted, in order of bucket.
  order: List<Int>,
  // Where each bucket's positions begin in that order. The last item is where they all end.
  starts: [Int; bucket_count + 1],
}

// Whether an order has each position exactly once, sorted by bucket and then by position.
spec fn is_bucket_order(order: [Int], buckets: [Bucket]) -> Bool {
  order.size == buckets.size
    and (every at in order { 0 <= at < buckets.size })
    and (every at in 0..buckets.size { order.has(at) })
    and every later in 0..order.size {
      every earlier in 0..later {
        (bucket_at(buckets, order[earlier]), order[earlier])
          < (bucket_at(buckets, order[later]), order[later])
      }
    }
}

spec fn bucket_at(buckets: [Bucket], at: Int) -> Int {
  opaque

  claim 0 <= result < bucket_count

  if buckets.get(at) is some(bucket) { Int(bucket) } else { 0 }
}

// A counting sort of a list's positions. It's stable, which is what keeps the operations on one
// key in order. It's inlined because returning `starts` would slow a small batch by a tenth.
inline fn sort_by_bucket(buckets: [Bucket]) -> SortedPositions {
  claim is_bucket_order(result.order, buckets)
  claim every bucket in 0..bucket_count + 1 {
    0 <= result.starts[bucket] <= buckets.size and every step, at in result.order {
      (step < result.starts[bucket]) == (bucket_at(buckets, at) < bucket)
    }
  }

  spec size = buckets.size
  var starts = [0; bucket_count + 1]
  for done, own_bucket in buckets {
    invariant every bucket in 0..bucket_count + 1 {
      starts[bucket] == count_in(buckets, bucket, done)
    }

    starts[own_bucket] += 1
  }

  for bucket in 0..bucket_count {
    invariant every summed in 0..bucket + 1 { starts[summed] == bucket_start(buckets, summed + 1) }
    invariant every later in bucket + 1..bucket_count + 1 {
      starts[later] == count_in(buckets, later, size)
    }

    starts[bucket + 1] += starts[bucket]
  }

  var order = List.filled(buckets.size, 0)
  for at, own_bucket in reverse buckets {
    invariant every bucket in 0..bucket_count + 1 {
      starts[bucket] == bucket_start(buckets, bucket) + count_in(buckets, bucket, at)
    }

    // Each position that's been placed is where it belongs.
    invariant every placed in at..size { order.get(rank(buckets, placed)) == placed }

    prove own_bucket == bucket_at(buckets, at)
    edit start = starts[own_bucket]
    start -= 1
    prove start == rank(buckets, at)
    prove every placed in at + 1..size { rank(buckets, placed) != start } by {
      ranks_are_in_order(buckets, at, placed)
      ranks_are_in_order(buckets, placed, at)
    }

    order[start] = at
  }

  proof ranks_give_bucket_order(buckets, order)
  SortedPositions { order, starts }
}
