// Why each key has exactly one stripe in a new map, and still does after any split.

part of sharded_map

// Makes the two calls that `split_while_crowded` does while it holds both locks. It's only here for
// its claims, which are about the whole map, since no claim can see behind the locks.
internal fn split_with_all_locked(edit stripes: [Stripe], lock: Lock, spare: Lock) {
  proved require divide_lanes(stripes)
  claim divide_lanes(stripes)

  // Every key keeps its value, so the stripe that's replaced had none.
  claim every key: Int {
    every before in old stripes {
      every after in stripes {
        if before.holds(key) and after.holds(key) { after.value_of(key) == before.value_of(key) }
      }
    }
  }

  // A sweep or a walk that's under way can go on.
  claim every cursor: Cursor {
    if suits(cursor, old stripes) { suits(cursor, stripes) }
  }

  if stripes[lock].split_off(lock, spare) is some(half) { stripes[spare].adopt(spare, half) }
}

// Whether a stripe holds just the lanes that some routes send to its lock.
spec fn Stripe.has_range_in(self, routes: Routes) -> Bool {
  if routes.lock_of(@lock) != @lock { return @end == @lock }
  @lock < @end
    and (every lane in @lock..@end { routes.lock_of(lane) == @lock })
    and (@end == lane_count or routes.lock_of(@end) != @lock)
}

proof fn ranges_divide_lanes(routes: Routes, stripes: [Stripe]) {
  require routes.is_in_ranges(), stripes.size == lane_count
  require every lock, stripe in stripes { stripe.lock == lock and stripe.has_range_in(routes) }
  claim divide_lanes(stripes)

  prove every lane in 0..lane_count {
    any lock in 0..lane + 1 { lane < stripes[lock].end }
  } by {
    // It's the lock that the routes name.
    prove lane < stripes[routes.lock_of(lane)].end
  }
}
