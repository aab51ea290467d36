// Fills and exports the map of the nearest `with`.
import sharded_map { Entry, Handle }

// Stores each key under itself.
pub fn fill(key_count: Int) {
  var map = Handle.new()
  for key in 0..key_count { map.put(key, key) }
}

// The entries that `fill` leaves, in order of key.
pub fn in_order(key_count: Int) -> List<Entry> {
  List.filled_by(key_count, key => Entry { key, value: key })
}

pub fn put_each(entries: [Entry]) {
  var map = Handle.new()
  for entry in entries { map.put(entry.key, entry.value) }
}

// Returns the entries in the order that a walk gives them.
pub fn walk_whole_map() -> List<Entry> {
  var walk = Handle.new().walk(), entries = List<Entry>()
  loop {
    piece = walk.next_piece(1000)
    if piece.is_empty() { return entries }
    entries.extend(piece)
  }
}
