// Walks, which read the map in pieces while the other threads carry on.

part of sharded_map

// A place in the map. It holds no lock and no entries, so between pieces its caller may make any
// call on the map, or just drop it. Use it with one map only.
//
// It gives a key that stays in the map exactly once, and one that's added or removed meanwhile at
// most once. It may see part of a change to several keys.
pub type Walk {
  cursor: Cursor,
  // The slots that its entries so far didn't need. Gaps that these make up for are ordinary.
  spare_slots: Int = 0,
}

pub type PieceSize = Int where it >= 1

// What a walk read from one shard of a stripe, and how many more slots it went over than those
// entries should have taken. That's usually below 0.
internal data Reading { lock: Lock, entries: List<Entry>, waste: Int, stop: Stop }

// Starts a walk over the whole map, in no particular order.
pub fn Handle.walk(self) -> Walk { Walk { cursor: Cursor.new() } }

// Returns up to `max_size` more entries, each with the value that it had as this call read it. The
// piece is empty only once the walk has ended, and so is every one after that.
pub fn Walk.next_piece(edit self, max_size: PieceSize) -> List<Entry> uses Shards {
  // A piece is all that was read. It's only short once the walk has ended, and then it reads no
  // more.
  claim result == Shards.read_from.calls.flat_map(call => call.result?.entries else [])
  claim result.size >= max_size or @cursor.has_ended()
  claim if (old @cursor).has_ended() { result.is_empty() and @cursor.has_ended() }
  claim if every Shards.read_from(_, _, max_count) returned reading {
    reading.entries.size <= max_count
  } {
    result.size <= max_size
  }

  claim never uses Shards except [Shards.read_from, Shards.note_gap, Shards.confirm]

  // Each step starts where the cursor says, and moves it to where the step stopped.
  claim before Cursor.advance(cursor, start, stop) {
    cursor.next_start() == start
      and last Shards.read_from(lock, place, _) returned reading
      and lock == start.lock
      and place == start.place
      and reading.stop == stop
  }

  claim Cursor.advance.calls.size == Shards.read_from.calls.size

  var piece = List<Entry>()
  while piece.size < max_size and @cursor.next_start() is some(start) {
    // The piece only grows once the lock is let go, since that may copy all of it.
    reading = Shards.read_from(start.lock, start.place, max_size - piece.size)
    if reading.lock != start.lock { Shards.confirm(start.lock) }
    if reading.waste > @spare_slots { Shards.note_gap(start.lock, reading.waste - @spare_slots) }
    @spare_slots = max(@spare_slots - reading.waste, 0)
    piece.extend(reading.entries)
    @cursor.advance(start, reading.stop)
  }

  piece
}
