// How far a sweep or a walk has got.
//
// A cursor names no shard or slot, since those change while it holds no lock. It goes by a key's
// lane and hash, which never do. In each lane it only moves toward higher hashes, so it passes
// every key once, whether that's present or not.

import ./routes { Lock, lane_count }

internal type Cursor {
  // The first hash that's left in each lane, or none if the lane is finished. A stripe's lanes move
  // together, so if it splits, each half goes on from where the whole had got to.
  firsts: [u64?; lane_count] = [some(0); lane_count],
  // The lane after the last step's. Stripes split but never merge, so one still starts here.
  turn: Int = 0,
}

// Where one step starts: at a hash, in the stripe of a lock.
internal data Start { lock: Lock, first: u64 }

// Where it stopped. The stripe's lanes went up to `end`, and `next` is the first hash that it left.
internal data Stop { end: Int, next: u64? }

internal fn Cursor.new() -> Cursor { Cursor {} }

// Returns none once every lane is finished.
//
// The stripes take turns. A lock that's let go and taken straight back seldom reaches a thread
// that's waiting for it, which would then wait for all of the stripe's shards.
internal fn Cursor.next_start(self) -> Start? {
  for step in 0..lane_count {
    lock = (@turn + step) % lane_count
    if @firsts[lock] is some(first) { return Start { lock, first } }
  }

  none
}

internal fn Cursor.advance(edit self, start: Start, stop: Stop) {
  // A spare lock has no lanes. Only a walk that's carried over to another map can meet one.
  @turn = max(stop.end, start.lock + 1)
  @firsts[start.lock..@turn].fill(stop.next)
}
