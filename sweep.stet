// Sweeps, which change or remove any of the map's entries while the other threads carry on.

part of sharded_map

// Works out an entry's new value from its key and its value, or returns none to remove the key.
// It's called once for each visit, and otherwise runs as a Change does.
pub type EntryChange = fn(Int, Int) -> Int?

// How many entries a sweep visited, how many it gave a different value, and how many it removed.
pub data SweepCounts { visited: Int, changed: Int, removed: Int }

// A stripe can only borrow a function inside a record. If it took one, whatever arguments that has
// filled in would be copied for each shard.
internal data Rule { change: EntryChange }

// What a sweep did to one shard.
internal data SweptShard { visited: Int, changed: Int, removed: List<Entry>, stop: Stop }

// Replaces each entry's value by what `change` makes of it, and gives back the memory that the map
// no longer needs. Pass a named function, with a _ for the key and for the value if it has other
// arguments, as in `unless_expired(_, _, now)`.
//
// That's one step for each key, but the sweep isn't one step, so it may see part of a change to
// several keys. It visits a key that stays in the map exactly once, and one that's added or removed
// meanwhile at most once.
pub fn Handle.sweep(self, take change: EntryChange) -> ignorable SweepCounts uses Shards {
  var unwanted = List<Entry>()
  sweep_shards(Rule { change }, false, edit unwanted)
}

// Does the same, and adds the entries that it removes to a list, with the values that they had.
pub fn Handle.sweep_into(
  self,
  take change: EntryChange,
  edit removed: List<Entry>,
) -> ignorable SweepCounts uses Shards {
  sweep_shards(Rule { change }, true, edit removed)
}

fn sweep_shards(rule: Rule, hands_back: Bool, edit removed: List<Entry>) -> SweepCounts {
  var cursor = Cursor.new(), counts = SweepCounts { visited: 0, changed: 0, removed: 0 }
  var has_merged = [false; lane_count]
  while cursor.next_start() is some(start) {
    swept = Shards.sweep_from(start.lock, start.first, rule)
    counts.visited += swept.visited
    counts.changed += swept.changed
    counts.removed += swept.removed.size

    // The caller's list only grows once the lock is let go, since that may copy all of it.
    if hands_back { removed.extend(swept.removed) }

    // Each merge takes the lock anew. Whichever of two halves changes last is then tried with the
    // other, so one pass finds every merge.
    while Shards.merge(start.lock, start.first) { has_merged[start.lock] = true }

    if swept.stop.next is none and has_merged[start.lock] { Shards.trim(start.lock) }
    cursor.advance(start, swept.stop)
  }

  counts
}

data Revision {
  kept: List<Item> = [],
  visited: Int = 0,
  changed: Int = 0,
  removed: List<Entry> = [],
}

// Works out what a sweep leaves of a shard's entries. It has already passed those before `first`.
fn revise(items: [Item], first: u64, seed: u64, rule: Rule) -> Revision {
  var revision = Revision {}
  revision.kept.reserve_exact(items.size)
  for item in items {
    if item.hash < first {
      revision.kept.push(item)
      continue
    }

    key = key_of(item.hash, seed)
    revision.visited += 1
    if rule.change(key, item.value) is some(value) {
      revision.changed += Int(value != item.value)
      revision.kept.push(Item { hash: item.hash, value })
    } else {
      revision.removed.push(Entry { key, value: item.value })
    }
  }

  revision
}
