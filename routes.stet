// Says which lock guards a key.
//
// Each key falls in one of 128 lanes. A lock guards a range of lanes, and its number is the first
// of them. No table of all the ranges is shared, since every call would have to lock it. Instead
// each caller keeps its own Routes, and a lock that's asked about another's lane corrects them.

part proofs/routes

// Stet gives a list of providers at most this many different locks.
internal const lane_count = 128

internal type Lane = Int where 0 <= it < lane_count
internal type Lock = Lane
internal type LockCount = Int where 1 <= it <= lane_count

// The lock that guarded each lane when these routes last heard of it.
internal type Routes { locks: [u8; lane_count] } where locks.all(lock => lock < lane_count)

// Fibonacci hashing, which takes one multiplication and spreads consecutive keys evenly.
internal fn lane_of(key: Int) -> Lane { Int((u64.wrap(key) *% 0x9e37_79b9_7f4a_7c15) >> 57) }

// Picks one key from each lane, which is enough to find or check the locks of any number of keys.
internal data LaneSet { has_lane: [Bool; lane_count] = [false; lane_count] }

// Returns whether the key is the first from its lane.
internal inline fn LaneSet.add_lane_of(edit self, key: Int) -> Bool {
  not replace(edit @has_lane[lane_of(key)], true)
}

// Divides the lanes among `count` locks, as evenly as it can.
internal fn Routes.new(count: LockCount = 1) -> Routes {
  claim result.is_in_ranges()

  var locks = [u8(0); lane_count]
  for lane in 0..lane_count {
    part = lane * count / lane_count
    locks[lane] = u8((part * lane_count).ceil_div(count))
  }

  Routes { locks }
}

// Whether each lock has one range of lanes, which starts at its number.
internal spec fn Routes.is_in_ranges(self) -> Bool {
  every lane in 0..lane_count {
    @locks[lane] == lane or (lane > 0 and @locks[lane] == @locks[lane - 1])
  }
}

internal fn Routes.lock_of(self, lane: Lane) -> Lock { Int(@locks[lane]) }

internal fn Routes.lock_for(self, key: Int) -> Lock { @lock_of(lane_of(key)) }

// Fills `locks` with the locks of some keys, each once and in rising order. That's the one order in
// which the map ever asks for locks.
internal fn Routes.list_locks(self, keys: [Int], edit locks: List<Int>) {
  claim every at in 1..locks.size { locks[at - 1] < locks[at] }
  claim every key in keys { locks.has(@lock_for(key)) }
  claim every lock in locks {
    any key in keys { @lock_for(key) == lock }
  }

  var wanted = [u64(0); lane_count / 64]
  for done, key in keys {
    invariant every lock in 0..lane_count {
      has_lock(wanted, lock) == keys[..done].any(earlier => @lock_for(earlier) == lock)
    }

    lock = @lock_for(key)
    wanted[lock / 64] |= u64(1) << (lock % 64)
  }

  spec all = wanted
  locks.clear()
  for word, edit bits in wanted {
    invariant every lock in locks { 0 <= lock < 64 * word and has_lock(all, lock) }
    invariant every lock in 0..64 * word {
      if has_lock(all, lock) { locks.has(lock) }
    }

    invariant every later in word..2 { wanted[later] == all[later] }
    invariant every at in 1..locks.size { locks[at - 1] < locks[at] }

    while bits != 0 {
      invariant every bit in 0..64 {
        if has_bit(bits, bit) { has_bit(all[word], bit) }
      }

      invariant every bit in 0..64 {
        if has_bit(all[word], bit) { has_bit(bits, bit) or locks.has(64 * word + bit) }
      }

      invariant bits == 0 or every lock in locks { lock < 64 * word + bits.trailing_zeros() }

      proof lowest_bit_is_cleared(bits)
      locks.push(64 * word + bits.trailing_zeros())
      bits &= bits - 1
    }
  }
}

// The first lane after this one that goes to another lock, or else `lane_count`.
internal fn Routes.next_boundary(self, lane: Lane) -> Int {
  claim lane < result <= lane_count
  claim every between in lane..result { @lock_of(between) == @lock_of(lane) }
  claim result == lane_count or @lock_of(result) != @lock_of(lane)

  var end = lane + 1
  while end < lane_count and @locks[end] == @locks[lane] { end += 1 }
  end
}

// Gives the lanes from `lock` up to `end` to that lock.
internal fn Routes.assign(edit self, lock: Lock, end: Int) {
  for lane in lock..end { @locks[lane] = u8(lock) }
}

// Takes a lock's own word for every lane that these routes send to it.
internal fn Routes.learn_from(edit self, lock: Lock, its_routes: Routes) {
  for lane in 0..lane_count {
    if @locks[lane] == lock { @locks[lane] = its_routes.locks[lane] }
  }
}
