// Why a sweep or a walk passes every key exactly once.

part of sharded_map

// Whether a cursor has got equally far in all of each stripe's lanes, and isn't partway along them.
spec fn suits(cursor: Cursor, stripes: [Stripe]) -> Bool {
  every stripe in stripes { cursor.is_level(stripe.lock, stripe.end) }
}

// Moves a cursor as one step of a sweep or a walk does, wherever that stops. It's only here for its
// claims, which are about the whole map. A new cursor suits any map, a split keeps it suited, and
// no other call changes a stripe's lanes.
internal fn step_with_all_locked(stripes: [Stripe], edit cursor: Cursor, next: Place?) -> Start? {
  proved require divide_lanes(stripes) and suits(cursor, stripes)
  claim suits(cursor, stripes)

  // Each key that the step passes is passed for the first time, and the cursor skips no other.
  claim if result is some(start) {
    stripe = stripes[start.lock]
    stop = Stop { end: stripe.end, next }
    not stop.is_beyond(start.place, stripe.storage.seed) or every key: Int {
      Int(cursor.has_passed(key)) - Int((old cursor).has_passed(key))
        == Int(stripe.passes(key, start.place, stop))
    }
  }

  // It only ends once it has passed every key.
  claim result is not none or every key: Int { cursor.has_passed(key) }

  start = try cursor.next_start()

  // The cursor only starts where a stripe does, so the lock isn't a spare one.
  prove every lock in 0..start.lock { stripes[lock].end <= start.lock }

  cursor.advance(start, Stop { end: stripes[start.lock].end, next })
  start
}
