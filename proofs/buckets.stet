// Why the counting sort puts each position in its place.

part of sharded_map

// How many of the positions before `end` are in a bucket.
spec fn count_in(buckets: [Bucket], bucket: Int, end: Int) -> Int {
  claim result >= 0

  if end <= 0 {
    0
  } else {
    count_in(buckets, bucket, end - 1) + Int(bucket_at(buckets, end - 1) == bucket)
  }
}

// How many of the positions before `end` are in lower buckets.
spec fn count_below(buckets: [Bucket], bucket: Int, end: Int) -> Int {
  claim 0 <= result <= max(end, 0)
  claim if bucket <= 0 { result == 0 }
  claim if bucket >= bucket_count { result == max(end, 0) }

  if end <= 0 {
    0
  } else {
    count_below(buckets, bucket, end - 1) + Int(bucket_at(buckets, end - 1) < bucket)
  }
}

spec fn bucket_start(buckets: [Bucket], bucket: Int) -> Int {
  count_below(buckets, bucket, buckets.size)
}

// Where a position belongs in the sorted order.
spec fn rank(buckets: [Bucket], at: Int) -> Int {
  bucket_start(buckets, bucket_at(buckets, at)) + count_in(buckets, bucket_at(buckets, at), at)
}

proof fn next_bucket_follows(buckets: [Bucket], end: Int) {
  decreases end
  claim every bucket in 0..bucket_count + 1 {
    count_below(buckets, bucket + 1, end)
      == count_below(buckets, bucket, end) + count_in(buckets, bucket, end)
  }

  if end > 0 { next_bucket_follows(buckets, end - 1) }
}

proof fn counts_rise(buckets: [Bucket], bucket: Int, end: Int, later_end: Int) {
  require end <= later_end
  claim count_in(buckets, bucket, end) <= count_in(buckets, bucket, later_end)
}

proof fn rank_is_in_bucket(buckets: [Bucket], at: Int, bucket: Int) {
  require 0 <= at < buckets.size
  claim (rank(buckets, at) < bucket_start(buckets, bucket)) == (bucket_at(buckets, at) < bucket)

  // Its bucket has room for it, and for those before it.
  counts_rise(buckets, bucket_at(buckets, at), at + 1, buckets.size)
}

proof fn ranks_are_in_order(buckets: [Bucket], a: Int, b: Int) {
  require 0 <= a < buckets.size, 0 <= b < buckets.size
  claim if (bucket_at(buckets, a), a) < (bucket_at(buckets, b), b) {
    rank(buckets, a) < rank(buckets, b)
  }

  // If their buckets differ, the start of b's lies between them.
  rank_is_in_bucket(buckets, a, bucket_at(buckets, b))
}

// The position that has a rank, which is among the first `end` of a bucket or in a lower one.
spec fn with_rank(buckets: [Bucket], step: Int, bucket: Int, end: Int) -> Int {
  require 0 <= bucket < bucket_count, 0 <= end <= buckets.size
  require 0 <= step < bucket_start(buckets, bucket) + count_in(buckets, bucket, end)
  decreases (bucket, end)
  claim 0 <= result < buckets.size and rank(buckets, result) == step

  proof next_bucket_follows(buckets, buckets.size)

  if end == 0 { return with_rank(buckets, step, bucket - 1, buckets.size) }

  if step < bucket_start(buckets, bucket) + count_in(buckets, bucket, end - 1) {
    return with_rank(buckets, step, bucket, end - 1)
  }

  end - 1
}

proof fn ranks_give_bucket_order(buckets: [Bucket], order: [Int]) {
  require order.size == buckets.size
  require every at in 0..order.size { order.get(rank(buckets, at)) == at }
  claim is_bucket_order(order, buckets)
  claim every bucket in 0..bucket_count + 1 {
    every step, at in order {
      (step < bucket_start(buckets, bucket)) == (bucket_at(buckets, at) < bucket)
    }
  } by {
    rank_is_in_bucket(buckets, at, bucket)
  }

  next_bucket_follows(buckets, order.size)
  prove every step, at in order { 0 <= at < order.size and rank(buckets, at) == step } by {
    prove at == with_rank(buckets, step, bucket_count - 1, order.size)
  }

  prove every at in 0..order.size { order.has(at) }

  prove every later in 0..order.size {
    every earlier in 0..later {
      (bucket_at(buckets, order[earlier]), order[earlier])
        < (bucket_at(buckets, order[later]), order[later])
    }
  } by {
    ranks_are_in_order(buckets, order[later], order[earlier])
  }
}
