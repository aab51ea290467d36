// The map's first rule, in a user's words. The other claims say what each step does, and this one
// checks that the steps add up to it.

part of sharded_map

// Stores or removes a key, makes any operations on other keys, and then reads the first one. Those
// may move its entry, widen its slots, grow its array or split its shard.
internal fn store_then_read(
  edit stripe: Stripe,
  key: Int,
  value: Int?,
  others: [Operation],
  edit routes: Routes,
) -> Reply fails WrongStripe {
  proved require stripe.holds(key) and others.all(other => other.key() != key)
  claim succeeds and result == :done(value)

  operation: Operation = if value is some(stored) { :put(key, stored) } else { :remove(key) }
  _ = stripe.apply_to_one_key(stripe.lock, operation, edit routes)
  for other in others {
    invariant stripe.holds(key) and stripe.value_of(key) == value

    _ = stripe.apply_to_one_key(stripe.lock, other, edit routes)
  }

  stripe.get(stripe.lock, key, edit routes)
}
