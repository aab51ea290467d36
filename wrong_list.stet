// Ending the process if the list from `new` was shortened or reordered. A stripe is then reached by
// another's lock, and could send its caller round in circles, be counted twice or be replaced.
//
// A method that changes entries or lanes, sends its caller elsewhere or answers for a whole stripe
// has to check the lock that it's given:
// - If it has `edit self`, or is only called inside `atomic`, it calls `check_lock`, which panics.
// - Otherwise a panic would only end a task. So it calls `check_shared_lock`, which fails, and its
//   caller catches that with `Shards.end_process`.
//
// The other methods take a `_lock`. They only give hints, or answer for a key that they hold, so
// they do no harm on any stripe.

part of sharded_map

internal data WrongStripe {}

inline fn Stripe.check_lock(self, lock: Int) {
  if lock != @lock { panic_at_wrong_list() }
}

inline fn Stripe.check_shared_lock(self, lock: Int) fails WrongStripe {
  if lock != @lock { fail WrongStripe {} }
}

// It has `edit` so that its panic ends the process. Inside `atomic`, pass a lock that's held.
internal fn Stripe.end_process(edit self, _lock: Int) -> never { panic_at_wrong_list() }

fn panic_at_wrong_list() -> never {
  panic("the list from sharded_map.new must be provided as it is, and not shortened or reordered")
}
