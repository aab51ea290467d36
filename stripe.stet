// A stripe is what one lock guards. Each of its methods runs with that lock held.
//
// The first argument of each method picks the stripe. A method that's asked about a key which the
// stripe doesn't hold does nothing with it, and corrects the caller's routes. So routes that are
// out of date can cost a second try, but can't give a wrong answer.

part of sharded_map

pub port type Stripe {
  lock: Lock,
  shard: Shard,
  // These are exact about which lanes are this stripe's, and may be out of date about the rest.
  routes: Routes,
}

// `done` has the value that the key had before the call.
internal type Reply = done(Int?) | moved

fn Stripe.new(lock: Lock, routes: Routes, seed: u64) -> Stripe {
  Stripe { lock, shard: Shard.new(seed), routes }
}

internal fn Stripe.get(self, _lock: Int, key: Int, edit routes: Routes) -> Reply {
  if not @holds(key) { return @redirect(edit routes) }
  :done(@shard.get(key))
}

// Gives a key a value, or removes it if the value is none.
internal fn Stripe.store(
  edit self,
  _lock: Int,
  key: Int,
  value: Int?,
  edit routes: Routes,
) -> Reply {
  if not @holds(key) { return @redirect(edit routes) }
  :done(@shard.update(key, _ => value))
}

internal fn Stripe.update(
  edit self,
  _lock: Int,
  key: Int,
  take change: Change,
  edit routes: Routes,
) -> Reply {
  if not @holds(key) { return @redirect(edit routes) }
  :done(@shard.update(key, value => change(value)))
}

// A stripe that guards no lanes has no shards.
internal fn Stripe.shard_sizes(self, _lock: Int) -> List<Int> {
  if @routes.lock_of(@lock) == @lock { [@shard.size] } else { [] }
}

internal fn Stripe.copy_entries(self, _lock: Int, edit entries: List<Entry>) {
  @shard.each(entry => entries.push(entry))
}

fn Stripe.holds(self, key: Int) -> Bool { @routes.lock_for(key) == @lock }

fn Stripe.redirect(self, edit routes: Routes) -> Reply {
  hint.no_inline()
  routes.learn_from(@lock, @routes)
  :moved
}
