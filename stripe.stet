// A stripe is what one lock guards. Each of its methods runs with that lock held.
//
// The first argument of each method picks the stripe. A method that's asked about a key which the
// stripe doesn't hold does nothing with it, and corrects the caller's routes. So routes that are
// out of date can cost a second try, but can't give a wrong answer. wrong_list.stet says which
// methods have to check that argument, and how.
//
// The methods for one kind of call are beside the handle's code for it, as in batch.stet.

part of sharded_map

pub port type Stripe {
  // It holds the keys of the lanes from `lock` up to `end`. If there are none, its lock is spare.
  lock: Lock,
  end: Int,
  // These may be out of date about other stripes' lanes, but then they name a lock that knows more.
  routes: Routes,
  storage: Storage,
  version: Version = Version {},
  traffic: Traffic = Traffic {},
}
  claim @lock <= @end <= lane_count
  // No key is left behind in a stripe that doesn't answer for it.
  claim every key: Int {
    @lock <= lane_of(key) < @end or @storage.value_of(key) is none
  }
  // Shards only split in place once there's no lock to spare.
  claim @storage.splits_in_place == (@end - @lock <= 1)
  claim every method except [split_off, adopt, end_process] {
    @lock == old @lock
      and @end == old @end
      and @storage.max_shard_size == old @storage.max_shard_size
  }
  // A new method that edits has to check for a wrong list, or be listed here.
  claim every pub method except [start_version, check_in, count_turn, end_process] {
    Stripe.check_lock called
  }
  // A version is never used again, and no key's value changes while one is current.
  claim every method except [adopt, end_process] {
    @version.number > old @version.number
      or (@version.number == old @version.number
        and if @version.is_current {
          old @version.is_current and every key: Int { @value_of(key) == (old self).value_of(key) }
        })
  }

// What the stripe has under a key.
spec fn Stripe.value_of(self, key: Int) -> Int? {
  opaque
  @storage.value_of(key)
}

// Whether this stripe is what another becomes when one operation is made, and nothing else is.
spec fn Stripe.follows(self, before: Stripe, operation: Operation) -> Bool {
  key = operation.key()
  @value_of(key) == value_left_by(operation, before.value_of(key))
    and (every other: Int { other == key or @value_of(other) == before.value_of(other) })
    and @storage.size() - before.storage.size()
      == Int(@value_of(key) is not none) - Int(before.value_of(key) is not none)
}

// `done` has the value that the key had before the call. So does `crowded`, which also asks the
// caller to split the stripe. That takes a second lock, which a method can't do.
internal type Reply = done(Int?) | crowded(Int?) | moved

fn Stripe.new(lock: Lock, routes: Routes, options: Options) -> Stripe {
  claim every key: Int { result.value_of(key) is none }
  claim result.storage.size() == 0 and result.storage.seed == u64.wrap(options.seed)
  claim result.storage.max_shard_size == options.max_shard_size and result.lock == lock
  claim result.has_range_in(routes)

  end = if routes.lock_of(lock) == lock { routes.next_boundary(lock) } else { lock }
  Stripe { lock, end, routes, storage: Storage.new(options, splits_in_place: end - lock <= 1) }
}

internal fn Stripe.get(self, lock: Int, key: Int, edit routes: Routes) -> Reply fails WrongStripe {
  claim fails == (not @holds(key) and lock != @lock)
  claim if succeeds {
    result == if @holds(key) { :done(@value_of(key)) } else { :moved }
  }

  claim not @holds(key) or identical(routes, old routes)

  if @holds(key) { return :done(@storage.get(key)) }
  @check_shared_lock(lock)
  @redirect(edit routes)
}

// Starts to load a key's slots. That does no harm if the key has moved.
internal fn Stripe.prefetch(self, _lock: Int, key: Int) {
  @storage.prefetch(key, is_for_change: false)
}

// Makes an operation on its own key, if that's here. For a move, that only takes the value from the
// source, and the caller has to put it under the target, as `make_held` does.
internal fn Stripe.apply_to_one_key(
  edit self,
  lock: Int,
  operation: Operation,
  edit routes: Routes,
) -> Reply {
  claim (result is :moved) == not (old self).holds(operation.key())
  claim match result {
    :done(previous) | :crowded(previous) =>
      previous == (old self).value_of(operation.key()) and @follows(old self, operation)
    :moved => identical(self, old self)
  }

  // A move from an absent key, or from a key to itself, changes no value.
  claim if operation is :move(source, target)
      and (source == target or (old self).value_of(source) is none) {
    every key: Int { @value_of(key) == (old self).value_of(key) }
  }

  claim result is :moved or (result is :crowded(_)) == @is_crowded()
  claim result is :moved or identical(routes, old routes)

  @check_lock(lock)
  if not @holds(operation.key()) { return @redirect(edit routes) }
  previous = @make_on_one_key(operation)
  if @is_crowded() { :crowded(previous) } else { :done(previous) }
}

internal fn Stripe.shard_sizes(self, lock: Int) -> List<Int> {
  claim result.sum() == if @lock < @end { @storage.size() } else { 0 }

  @check_lock(lock)
  if @lock < @end { @storage.directory.shards.map(shard => shard.size()) } else { [] }
}

internal fn Stripe.array_bytes(self, lock: Int) -> Int {
  @check_lock(lock)
  if @lock < @end { @storage.directory.shards.sum(shard => shard.array_bytes()) } else { 0 }
}

internal fn Stripe.copy_entries(self, lock: Int, edit entries: List<Entry>) {
  @check_lock(lock)
  @storage.copy_entries(edit entries)
}

fn Stripe.holds(self, key: Int) -> Bool { @lock <= lane_of(key) < @end }

// Does what `apply_to_one_key` does, once the key is known to be here, and returns the value that
// it had.
inline fn Stripe.make_on_one_key(edit self, operation: Operation) -> Int? {
  proved require @holds(operation.key())
  claim result == (old self).value_of(operation.key()) and @follows(old self, operation)

  if operation is not :get(_) { @end_version() }
  @storage.apply_to_one_key(operation)
}

fn Stripe.redirect(self, edit routes: Routes) -> Reply {
  routes.learn_from(@lock, @routes)
  :moved
}
