// Sweeps, which change or remove any of the map's entries while the other threads carry on.

part of sharded_map

// Works out an entry's new value from its key and its value, or returns none to remove the key.
// It's called once for each visit, and otherwise runs as a Change does.
pub type EntryChange = fn(Int, Int) -> Int?

// How many entries a sweep visited, how many it gave a different value, and how many it removed.
pub data SweepCounts { visited: Int, changed: Int, removed: Int }

// A stripe can only borrow a function inside a record. If it took one, whatever arguments that has
// filled in would be copied for each shard.
internal data Rule { change: EntryChange }

// What a visit leaves under a key that had `value`. A spec's numbers have no limit, so it has to
// say that these are Ints.
spec fn Rule.leaves(self, key: Int, value: Int?) -> Int? {
  opaque
  if value is some(present) and is_int(key) and is_int(present) {
    @change(key, present)
  } else {
    none
  }
}

spec fn is_int(number: Int) -> Bool { Int.min_value() <= number <= Int.max_value() }

// What a sweep did to one shard, which it began at the hash `first`.
internal data SweptShard {
  visited: Int,
  changed: Int,
  removed: List<Entry>,
  first: u64,
  stop: Stop,
}

// Replaces each entry's value by what `change` makes of it, and gives back the memory that the map
// no longer needs. Pass a named function, with a _ for the key and for the value if it has other
// arguments, as in `unless_expired(_, _, now)`.
//
// That's one step for each key, but the sweep isn't one step, so it may see part of a change to
// several keys. It visits a key that stays in the map exactly once, and one that's added or removed
// meanwhile at most once.
pub fn Handle.sweep(self, take change: EntryChange) -> ignorable SweepCounts uses Shards {
  var unwanted = List<Entry>()
  sweep_shards(Rule { change }, false, edit unwanted)
}

// Does the same, and adds the entries that it removes to a list, with the values that they had.
pub fn Handle.sweep_into(
  self,
  take change: EntryChange,
  edit removed: List<Entry>,
) -> ignorable SweepCounts uses Shards {
  sweep_shards(Rule { change }, true, edit removed)
}

fn sweep_shards(rule: Rule, hands_back: Bool, edit removed: List<Entry>) -> SweepCounts {
  // It reports and hands back all that its steps did, and nothing else.
  claim result.visited == Shards.sweep_from.calls.sum(call => call.result?.visited else 0)
  claim result.changed == Shards.sweep_from.calls.sum(call => call.result?.changed else 0)
  claim result.removed == Shards.sweep_from.calls.sum(call => call.result?.removed.size else 0)
  claim removed
    == old removed
      + if hands_back {
        Shards.sweep_from.calls.flat_map(call => call.result?.removed else [])
      } else {
        []
      }

  claim never uses Shards except [Shards.sweep_from, Shards.merge, Shards.check_spread, Shards.trim]
  claim before Shards.sweep_from(_, _, used) { identical(used, rule) }

  // Each step starts where the cursor says, and moves it to where the step stopped, until it ends.
  claim before Cursor.advance(moved, start, stop) {
    moved.next_start() == start
      and last Shards.sweep_from(lock, place, _) returned swept
      and lock == start.lock
      and place == start.place
      and swept.stop == stop
  }

  claim Cursor.advance.calls.size == Shards.sweep_from.calls.size
  claim last Cursor.next_start returned none

  var cursor = Cursor.new(), counts = SweepCounts { visited: 0, changed: 0, removed: 0 }
  var has_merged = [false; lane_count]
  while cursor.next_start() is some(start) {
    swept = Shards.sweep_from(start.lock, start.place, rule)
    counts.visited += swept.visited
    counts.changed += swept.changed
    counts.removed += swept.removed.size

    // The caller's list only grows once the lock is let go, since that may copy all of it.
    if hands_back { removed.extend(swept.removed) }

    // Each merge takes the lock anew. Whichever of two halves changes last is then tried with the
    // other, so one pass finds every merge.
    while Shards.merge(start.lock, swept.first) { has_merged[start.lock] = true }
    Shards.check_spread(start.lock, swept.first)

    if swept.stop.next is none and has_merged[start.lock] { Shards.trim(start.lock) }
    cursor.advance(start, swept.stop)
  }

  counts
}

// Sweeps one shard from a place on, and rebuilds it at the size that's left.
internal fn Stripe.sweep_from(edit self, lock: Int, place: Place, rule: Rule) -> SweptShard {
  claim result.stop.end == @end and result.stop.is_beyond(place, @storage.seed)

  // Each key that it passes gets what one call of the change makes of it, and no other is touched.
  claim every key: Int {
    @value_of(key)
      == if @passes(key, place, result.stop) {
        rule.leaves(key, (old self).value_of(key))
      } else {
        (old self).value_of(key)
      }
  }

  // It hands back exactly what it removed.
  claim every entry in result.removed {
    (old self).value_of(entry.key) == entry.value and @value_of(entry.key) is none
  }

  claim has_distinct_keys(result.removed)
  claim every key: Int {
    if (old self).value_of(key) is not none and @value_of(key) is none {
      has_key(result.removed, key)
    }
  }

  claim @storage.size() == old @storage.size() - result.removed.size

  @check_lock(lock)
  here = place.under(@storage.seed)
  first = here.mark.first
  proof {
    shard_answers_for_range(@storage.directory, first)
    keys_match_hashes(@storage.seed)
  }

  @end_version()
  shard = @storage.directory.shard_for(first)
  stop = Stop { end: @end, next: here.moved_to(shard.next_range(first)) }
  items = shard.items()
  Revision { kept, visited, changed, removed } = take revise(items, here, rule)
  prove every item in kept { value_in(items, item.hash) is not none }
  prove every hash: u64 { shard.covers(hash) or value_in(items, hash) is none }
  @storage.directory.refill(first, kept)
  SweptShard { visited, changed, removed, first, stop }
}

// Merges a hash's shard with its other half if they're small enough, and returns whether it did.
internal fn Stripe.merge(edit self, lock: Int, hash: u64) -> Bool {
  claim @storage.has_same_entries(old @storage)

  @check_lock(lock)
  @storage.directory.merge_if_small(hash, @storage.max_shard_size)
}

// Gives the stripe a new seed if its keys have bunched up, going by a hash's shard.
internal fn Stripe.check_spread(edit self, lock: Int, hash: u64) {
  claim @storage.has_same_entries(old @storage)

  @check_lock(lock)
  @storage.note_spread(hash)
}

internal fn Stripe.trim(edit self, lock: Int) {
  claim @storage.has_same_entries(old @storage)

  @check_lock(lock)
  @storage.directory.trim()
}

data Revision {
  kept: List<Item> = [],
  visited: Int = 0,
  changed: Int = 0,
  removed: List<Entry> = [],
}

// Works out what a sweep leaves of a shard's entries. It has already passed some of them.
fn revise(items: [Item], place: Place, rule: Rule) -> Revision {
  proved require are_rising(items)
  claim result.keeps_what_is_left(items, place, rule)
  claim result.lists_what_is_gone(items, place.mark.seed)
  claim result.visited
    == items.count(item => not place.has_passed(key_of(item.hash, place.mark.seed)))
  claim result.changed == result.kept.count(item => value_in(items, item.hash) != item.value)

  var revision = Revision {}
  revision.kept.reserve_exact(items.size)
  proof {
    keys_match_hashes(place.mark.seed)
    items_are_found(items)
  }

  for done, item in items {
    invariant revision.keeps_what_is_left(items[..done], place, rule)
    invariant revision.lists_what_is_gone(items[..done], place.mark.seed)
    invariant revision.visited
      == items[..done].count(each => not place.has_passed(key_of(each.hash, place.mark.seed)))
    invariant revision.changed
      == revision.kept.count(each => value_in(items, each.hash) != each.value)
    invariant every kept in revision.kept {
      every later in items[done..] { kept.hash < later.hash }
    }

    prove value_in(items[..done], item.hash) is none and value_in(revision.kept, item.hash) is none
    prove every hash: u64 {
      value_in(items[..done + 1], hash)
        == if hash == item.hash { some(item.value) } else { value_in(items[..done], hash) }
    }

    if not place.is_ahead(item.hash) {
      revision.kept.push(item)
      continue
    }

    key = key_of(item.hash, place.mark.seed)
    revision.visited += 1
    if rule.change(key, item.value) is some(value) {
      revision.changed += Int(value != item.value)
      revision.kept.push(Item { hash: item.hash, value })
    } else {
      revision.removed.push(Entry { key, value: item.value })
    }
  }

  revision
}

spec fn Revision.keeps_what_is_left(self, items: [Item], place: Place, rule: Rule) -> Bool {
  are_rising(@kept) and every hash: u64 {
    value_in(@kept, hash)
      == if not place.has_passed(key_of(hash, place.mark.seed)) {
        rule.leaves(key_of(hash, place.mark.seed), value_in(items, hash))
      } else {
        value_in(items, hash)
      }
  }
}

spec fn Revision.lists_what_is_gone(self, items: [Item], seed: u64) -> Bool {
  (every entry in @removed {
    value_in(items, hash_of(entry.key, seed)) == entry.value
      and value_in(@kept, hash_of(entry.key, seed)) is none
  })
    and (every hash: u64 {
      if value_in(items, hash) is not none and value_in(@kept, hash) is none {
        has_key(@removed, key_of(hash, seed))
      }
    })
    and has_distinct_keys(@removed)
    and @kept.size + @removed.size == items.size
}
