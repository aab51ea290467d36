// How far a sweep or a walk has got.
//
// A cursor names no shard or slot, since those change while it holds no lock. It goes by a key's
// lane and hash, which never do. In each lane it only moves toward higher hashes, so it passes
// every key once, whether that's present or not.

import ./routes { Lane, Lock, lane_count }

internal type Cursor {
  // The first hash that's left in each lane, or none if the lane is finished. A stripe's lanes move
  // together, so if it splits, each half goes on from where the whole had got to.
  firsts: [u64?; lane_count] = [some(0); lane_count],
  // The lane after the last step's. Stripes split but never merge, so one still starts here.
  turn: Int = 0,
}
  claim 0 <= @turn <= lane_count

// Where one step starts: at a hash, in the stripe of a lock.
internal data Start { lock: Lock, first: u64 }

// Where it stopped. The stripe's lanes went up to `end`, and `next` is the first hash that it left.
internal data Stop { end: Int, next: u64? }

internal spec fn Cursor.has_passed(self, lane: Lane, hash: u64) -> Bool {
  if @firsts[lane] is some(first) { hash < first } else { true }
}

internal spec fn Cursor.has_ended(self) -> Bool {
  every first in @firsts { first is none }
}

// Whether a range of lanes have all got equally far, and the next turn doesn't start inside it.
internal spec fn Cursor.is_level(self, lock: Int, end: Int) -> Bool {
  every lane in 1..lane_count {
    if 0 <= lock < lane < end { @firsts[lane] == @firsts[lock] and @turn != lane }
  }
}

internal fn Cursor.new() -> Cursor {
  claim result.is_level(0, lane_count)
  claim every lane: Lane {
    every hash: u64 { not result.has_passed(lane, hash) }
  }

  Cursor {}
}

// Returns none once every lane is finished.
//
// The stripes take turns. A lock that's let go and taken straight back seldom reaches a thread
// that's waiting for it, which would then wait for all of the stripe's shards.
internal fn Cursor.next_start(self) -> Start? {
  claim (result is none) == @has_ended()
  claim if result is some(start) {
    @firsts[start.lock] == start.first
      and (start.lock == @turn or start.lock == 0 or @firsts[start.lock - 1] is none)
  }

  for step in 0..lane_count {
    invariant every lane in 0..lane_count {
      if @turn <= lane < @turn + step or lane + lane_count < @turn + step { @firsts[lane] is none }
    }

    lock = (@turn + step) % lane_count
    if @firsts[lock] is some(first) { return Start { lock, first } }
  }

  none
}

internal fn Cursor.advance(edit self, start: Start, stop: Stop) {
  // A spare lock has no lanes. Only a walk that's carried over to another map can meet one.
  @turn = max(stop.end, start.lock + 1)
  @firsts[start.lock..@turn].fill(stop.next)
}
