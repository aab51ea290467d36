// Walks, which read the map in pieces while the other threads carry on.

part of sharded_map

// A place in the map. It holds no lock and no entries, so between pieces its caller may make any
// call on the map, or just drop it. Use it with one map only.
//
// It gives a key that stays in the map exactly once, and one that's added or removed meanwhile at
// most once. It may see part of a change to several keys.
pub type Walk { cursor: Cursor, credit: Credit = Credit {} }

pub type PieceSize = Int where it >= 1

// What a walk read from one shard of a stripe, and its waste, as reseeding.stet measures that.
internal data Reading { entries: List<Entry>, waste: Int, stop: Stop }

// Starts a walk over the whole map, in no particular order.
pub fn Handle.walk(self) -> Walk { Walk { cursor: Cursor.new() } }

// Returns up to `max_size` more entries, each with the value that it had as this call read it. The
// piece is empty only once the walk has ended, and so is every one after that.
pub fn Walk.next_piece(edit self, max_size: PieceSize) -> List<Entry> uses Shards {
  // A piece is all that was read. It's only short once the walk has ended, and then it reads no
  // more.
  claim result == Shards.read_from.calls.flat_map(call => call.result?.entries else [])
  claim result.size >= max_size or @cursor.has_ended()
  claim if (old @cursor).has_ended() { result.is_empty() and @cursor.has_ended() }
  claim if every Shards.read_from(_, _, max_count) returned reading {
    reading.entries.size <= max_count
  } {
    result.size <= max_size
  }

  claim never uses Shards except [Shards.read_from, Shards.report_gap, Shards.end_process]

  // Each step starts where the cursor says, and moves it to where the step stopped.
  claim before Cursor.advance(cursor, start, stop) {
    cursor.next_start() == start
      and last Shards.read_from(lock, place, _) returned reading
      and lock == start.lock
      and place == start.place
      and reading.stop == stop
  }

  claim Cursor.advance.calls.size == Shards.read_from.calls.size

  var piece = List<Entry>()
  while piece.size < max_size and @cursor.next_start() is some(start) {
    // The piece only grows once the lock is let go, since that may copy all of it.
    reading = Shards.read_from(start.lock, start.place, max_size - piece.size) catch _ {
      Shards.end_process(start.lock)
    }

    if @credit.charge(reading.waste) is some(gap) { Shards.report_gap(start.lock, gap) }
    piece.extend(reading.entries)
    @cursor.advance(start, reading.stop)
  }

  piece
}

// Copies up to `max_count` entries out of one shard, from a place on.
internal fn Stripe.read_from(self, lock: Int, place: Place, max_count: PieceSize) -> Reading
    fails WrongStripe {
  claim fails == (lock != @lock)
  claim if succeeds {
    result.stop.end == @end
      and result.stop.is_beyond(place, @storage.seed)
      and result.entries.size <= max_count
  }

  // It gives each key that it passes once, with its value, and no other.
  claim if succeeds {
    every entry in result.entries {
      @passes(entry.key, place, result.stop) and @value_of(entry.key) == entry.value
    }
  }

  claim if succeeds { has_distinct_keys(result.entries) }
  claim if succeeds {
    every key: Int {
      if @passes(key, place, result.stop) and @value_of(key) is not none {
        has_key(result.entries, key)
      }
    }
  }

  @check_shared_lock(lock)
  floor = @storage.floor
    else return Reading { entries: [], waste: 0, stop: Stop { end: @end, next: none } }
  seed = @storage.seed
  here = place.under(seed)
  first = max(here.mark.first, floor)
  proof {
    shard_answers_for_range(@storage.directory, first)
    keys_match_hashes(seed)
  }

  shard = @storage.directory.shard_for(first)
  page = shard.page_from(first, max_count)
  waste = page_waste(shard, first, page)
  Page { items, next } = take page
  proof items_are_found(items)
  spec found = items
  ahead = if here.earlier.is_empty() {
    items
  } else {
    items.filter(item => here.is_ahead(item.hash))
  }

  entries = ahead.map(item => Entry { key: key_of(item.hash, seed), value: item.value })
  prove every item in found {
    if not place.has_passed(key_of(item.hash, seed)) { has_key(entries, key_of(item.hash, seed)) }
  } by {
    prove here.has_passed(key_of(item.hash, seed)) or ahead.has(item)
  }

  Reading { entries, waste, stop: Stop { end: @end, next: here.moved_to(next) } }
}

// Spares later walks some of what one has wasted on vacant slots. They start past a gap that comes
// first, and gaps that are further on add up to a rebuild.
internal fn Stripe.report_gap(edit self, lock: Int, waste: Int) {
  claim @storage.has_same_entries(old @storage)

  @check_lock(lock)
  first = @storage.floor else return
  @storage.raise_floor()
  @storage.note_gap(first, waste)
}

// Whether a step of a sweep or a walk, from one place to its stop, goes past a key.
spec fn Stripe.passes(self, key: Int, place: Place, stop: Stop) -> Bool {
  @holds(key) and not place.has_passed(key) and is_behind(key, stop.next)
}

spec fn has_key(entries: [Entry], key: Int) -> Bool {
  any entry in entries { entry.key == key }
}

spec fn has_distinct_keys(entries: [Entry]) -> Bool {
  every later in 0..entries.size {
    every earlier in 0..later { entries[earlier].key != entries[later].key }
  }
}
