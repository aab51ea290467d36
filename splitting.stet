// Giving half of a crowded stripe to a spare lock.

part of sharded_map

fn split_each(locks: [Int]) {
  claim every lock in locks { split_while_crowded(lock) called }

  for lock in locks { split_while_crowded(lock) }
}

// Splits a stripe, and then its halves, until none of them is crowded. No lock may be held.
//
// Keys move with both locks held, so there's no moment at which they're in both stripes or neither.
fn split_while_crowded(first: Lock) {
  // Whatever a stripe gives up goes to the spare lock that it was split for, and nothing else does.
  claim before Shards.adopt(spare, half) {
    last Shards.split_off(_, asked) returned some(given)
      and asked == spare
      and identical(given, half)
  }

  claim Shards.adopt.calls.size
    == Shards.split_off.calls.count(call => call.result is some(some(_)))
  claim never uses Shards except [Shards.lock_for_split, Shards.split_off, Shards.adopt]

  // It goes on until the stripe, and each half that it makes, has said that it isn't crowded.
  claim Shards.lock_for_split(first) returned none
  claim after Shards.adopt(spare) returned _ { Shards.lock_for_split(spare) returned none }

  var pending: List<Lock> = [first]
  while pending.pop() is some(lock) {
    invariant pending.has(first) or Shards.lock_for_split(first) returned none
    invariant after Shards.adopt(adopter) returned _ {
      pending.has(adopter) or Shards.lock_for_split(adopter) returned none
    }

    spare = Shards.lock_for_split(lock) else continue
    atomic Shards[lock, spare] {
      if Shards.split_off(lock, spare) is some(half) { Shards.adopt(spare, half) }
    }

    pending.extend([lock, spare])
  }
}
