// Giving half of a crowded stripe to a spare lock.

part of sharded_map

fn split_each(locks: [Int]) {
  claim every lock in locks { split_while_crowded(lock) called }

  for lock in locks { split_while_crowded(lock) }
}

// Splits a stripe, and then its halves, until none of them is crowded. No lock may be held.
//
// Keys move with both locks held, so there's no moment at which they're in both stripes or neither.
fn split_while_crowded(first: Lock) {
  // Whatever a stripe gives up goes to the spare lock that it was split for, and nothing else does.
  claim before Shards.adopt(spare, half) {
    last Shards.split_off(_, asked) returned some(given)
      and asked == spare
      and identical(given, half)
  }

  claim Shards.adopt.calls.size
    == Shards.split_off.calls.count(call => call.result is some(some(_)))
  claim never uses Shards except [Shards.lock_for_split, Shards.split_off, Shards.adopt]

  // It goes on until the stripe, and each half that it makes, has said that it isn't crowded.
  claim Shards.lock_for_split(first) returned none
  claim after Shards.adopt(spare) returned _ { Shards.lock_for_split(spare) returned none }

  var pending: List<Lock> = [first]
  while pending.pop() is some(lock) {
    invariant pending.has(first) or Shards.lock_for_split(first) returned none
    invariant after Shards.adopt(adopter) returned _ {
      pending.has(adopter) or Shards.lock_for_split(adopter) returned none
    }

    spare = Shards.lock_for_split(lock) else continue
    atomic Shards[lock, spare] {
      if Shards.split_off(lock, spare) is some(half) { Shards.adopt(spare, half) }
    }

    pending.extend([lock, spare])
  }
}

// Returns the spare lock that half of this stripe should move to, if it's crowded.
internal fn Stripe.lock_for_split(self, _lock: Int) -> Lock? {
  claim (result is not none) == (@end - @lock > 1 and @storage.size() > @storage.max_shard_size)
  claim result is none or result == @middle()

  if @is_crowded() { @middle() } else { none }
}

// Gives up the lanes from `spare` on, as a new stripe. The caller has to hold both locks until the
// spare one has adopted it. Returns none if another thread has made the split or the need has gone.
internal fn Stripe.split_off(edit self, lock: Int, spare: Lock) -> Stripe? {
  claim (result is not none) == ((old self).is_crowded() and (old self).middle() == spare)

  // Each of this stripe's keys ends up in the care of exactly one half, and no other key does.
  claim if result is some(half) {
    every key: Int {
      Int(@holds(key)) + Int(half.holds(key)) == Int((old self).holds(key))
    }
  } else {
    identical(self, old self)
  }

  claim if result is some(half) {
    @lock == old @lock
      and @lock < half.lock
      and half.lock == spare
      and @end == spare
      and spare < half.end
      and half.end == old @end
      and @storage.seed == old @storage.seed
      and half.storage.seed == @storage.seed
      and @storage.max_shard_size == old @storage.max_shard_size
      and half.storage.max_shard_size == @storage.max_shard_size
  }

  // Each entry moves with its key.
  claim if result is some(half) {
    (every key: Int {
      (if @holds(key) { @value_of(key) } else { half.value_of(key) }) == (old self).value_of(key)
    }) and @storage.size() + half.storage.size() == old @storage.size()
  }

  @check_lock(lock)
  if not @is_crowded() or @middle() != spare { return none }
  @end_version()
  @routes.assign(spare, @end)
  var storage = @storage.split_off(spare)

  // A half that's down to one lane has no lock to spare.
  if spare - @lock == 1 { @storage.start_splitting_in_place() }
  if @end - spare == 1 { storage.start_splitting_in_place() }
  end = replace(edit @end, spare)
  Stripe { lock: spare, end, routes: @routes, storage }
}

internal fn Stripe.adopt(edit self, lock: Int, take half: Stripe) {
  claim identical(self, half)

  @check_lock(lock)
  self = half
}

fn Stripe.has_spare_lock(self) -> Bool { @end - @lock > 1 }

// Whether this stripe is due to give half of its lanes to a spare lock.
fn Stripe.is_crowded(self) -> Bool {
  @has_spare_lock() and @storage.directory.shard_at(0).size() > @storage.max_shard_size
}

fn Stripe.middle(self) -> Lock { (@lock + @end) / 2 }
