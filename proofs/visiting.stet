// Why a sweep or a walk passes every key exactly once.

part of sharded_map

// Whether a cursor has got equally far in all of each stripe's lanes, and isn't partway along them.
spec fn suits(cursor: Cursor, stripes: [Stripe]) -> Bool {
  every stripe in stripes { cursor.is_level(stripe.lock, stripe.end) }
}

spec fn has_passed(cursor: Cursor, key: Int, seed: u64) -> Bool {
  cursor.has_passed(lane_of(key), hash_of(key, seed))
}

// Moves a cursor as one step of a sweep or a walk does, wherever that stops. It's only here for its
// claims, which are about the whole map. A new cursor suits any map, a split keeps it suited, and
// no other call changes a stripe's lanes.
internal fn step_with_all_locked(stripes: [Stripe], edit cursor: Cursor, next: u64?) -> Start? {
  proved require divide_lanes(stripes) and suits(cursor, stripes)
  claim suits(cursor, stripes)

  // Each key that the step passes is passed for the first time, and the cursor skips no other.
  claim if result is some(start) and is_before(start.first, next) {
    every key: Int {
      Int(has_passed(cursor, key, stripes[start.lock].seed))
          - Int(has_passed(old cursor, key, stripes[start.lock].seed))
        == Int(stripes[start.lock].passes(key, start.first, Stop {
          end: stripes[start.lock].end,
          next,
        }))
    }
  }

  // It only ends once it has passed every key.
  claim result is not none or every key: Int {
    every seed: u64 { has_passed(cursor, key, seed) }
  }

  start = try cursor.next_start()

  // The cursor only starts where a stripe does, so the lock isn't a spare one.
  prove every lock in 0..start.lock { stripes[lock].end <= start.lock }

  cursor.advance(start, Stop { end: stripes[start.lock].end, next })
  start
}
