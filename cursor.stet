// How far a sweep or a walk has got.
//
// A cursor names no shard or slot, since those change while it holds no lock. It goes by a key's
// lane and hash, which never do. It takes the stripes in order of lock, and each one's keys in
// order of hash. It only moves forward, so it passes every key once, whether that's present or not.

import ./routes { lane_count }

internal type Cursor {
  // Every lane before this one is finished. Stripes split but never merge, so a stripe starts here,
  // and the cursor needs no routes to find it.
  pub readonly lock: Int = 0,
  // The first hash that's left in each of the other lanes. A stripe's lanes move together, so if it
  // splits, each half goes on from where the whole had got to.
  firsts: [u64; lane_count] = [0; lane_count],
}

// Where one step stopped, in a stripe whose lanes went up to `end`. `next` is the first hash that
// it left, if it didn't finish the stripe.
internal data Stop { end: Int, next: u64? }

internal fn Cursor.new() -> Cursor { Cursor {} }

internal fn Cursor.has_ended(self) -> Bool { @lock == lane_count }

// The hash that the next step starts from.
internal fn Cursor.first(self) -> u64 { @firsts[@lock] }

internal fn Cursor.advance(edit self, stop: Stop) {
  // A spare lock has no lanes. Only a walk that's carried over to another map can meet one.
  end = max(stop.end, @lock + 1)
  if stop.next is some(next) { @firsts[@lock..end].fill(next) } else { @lock = end }
}
