import cores
import sharded_map { Entry, Handle, Options, PieceSize, ShardCount, Shards, Walk }
import /test/helpers/changes { keep_below }
import /test/helpers/inputs { Few, key_with_largest_hash, key_with_smallest_hash, lane_step }

// The rest of a walk, sorted by key.
fn finish(edit walk: Walk, piece_size: PieceSize) -> List<Entry> {
  var seen = List<Entry>()
  loop {
    piece = walk.next_piece(piece_size)
    expect piece.size <= piece_size
    if piece.is_empty() { return seen.sorted_by(entry => entry.key) }
    seen.extend(piece)
  }
}

// Whether the entries have each key from 0 up to `count`, and no key twice.
fn has_each_once(seen: [Entry], count: Int) -> Bool {
  keys = Set.of(seen.map(entry => entry.key))
  keys.size == seen.size and keys.count(key => 0 <= key < count) == count
}

test "a walk of an empty map ends at once, and stays ended" with Shards = sharded_map.new() {
  var map = Handle.new(), walk = map.walk()
  expect walk.next_piece(10).is_empty()
  map.put(each(0, 1, -1), 5)
  expect walk.next_piece(10).is_empty()
}

test "pieces of one give the smallest key and the largest" with Shards = sharded_map.new() {
  keys = [Int.min_value(), -1, 0, Int.max_value()]
  var map = Handle.new(), walk = map.walk()
  for key in keys { map.put(key, key) }
  pieces = List.filled_by(5, _ => walk.next_piece(1))
  expect pieces.map(piece => piece.size) == [1, 1, 1, 1, 0]
  expect pieces.flatten().map(entry => entry.key).sorted() == keys.list()
}

test "a walk gives what `entries` does, whatever the size of its pieces" (
  values: Map<Int, Int>,
  more: u8,
  initial_shards: ShardCount,
  max_shard_size: Few,
  seed: Int,
  piece_size: PieceSize,
) {
  with Shards = sharded_map.new(Options { initial_shards, max_shard_size, seed }) {
    var map = Handle.new(), walk = map.walk()
    for key in 0..3 * Int(more) { map.put(key, -key) }
    for key, value in values { map.put(key, value) }
    for key in [key_with_smallest_hash(seed), key_with_largest_hash(seed)] { map.put(key, 1) }
    expect finish(edit walk, piece_size) == map.entries()
  }
}

test "a walk reads nothing ahead, and gives no key again that's put back"
    with Shards = sharded_map.new(Options { initial_shards: 1 }) {
  var map = Handle.new(), walk = map.walk()
  for key in 0..50 { map.put(key, 0) }

  var seen = List<Entry>()
  for round in 0..50 {
    seen.extend(walk.next_piece(1))
    expect seen[round].value == round
    for entry in seen { map.remove(entry.key) }
    for key in 0..50 { map.put(key, round + 1) }
  }

  expect has_each_once(seen, 50) and walk.next_piece(1).is_empty()
}

test "a walk goes on from its place in each half of a shard that splits" (
  initial_shards: Few,
  piece_size: Few,
  added_each_time: Few,
  seed: Int,
) {
  with Shards = sharded_map.new(Options { initial_shards, max_shard_size: 8, seed }) {
    var map = Handle.new(), walk = map.walk(), seen = List<Entry>()
    for key in 0..30 { map.put(key, 0) }
    for round in 1..=30 {
      seen.extend(walk.next_piece(piece_size))
      for n in 0..added_each_time { map.put(100 * round + n, 0) }
    }

    expect has_each_once(seen + finish(edit walk, piece_size), 30)
  }
}

test "walks miss no key that another thread's split is moving" {
  with Shards = sharded_map.new(Options { initial_shards: 1, max_shard_size: 4 }) {
    var first = Handle.new()
    for key in 0..4 { first.put(key, 0) }
    simulate(only: [], () => cores.each(3, worker => {
      var map = Handle.new(), walk = map.walk()
      if worker == 0 {
        for key in 4..12 { map.put(key, 0) }
      } else {
        expect has_each_once(finish(edit walk, worker), 4)
      }
    }))
  }
}

test "a walk that's carried over to another map still ends" {
  var map = Handle.new(), walk = map.walk()
  with Shards = sharded_map.new() {
    for key in 0..100 { map.put(key, 0) }
    _ = walk.next_piece(50)
  }

  with Shards = sharded_map.new(Options { initial_shards: 1 }) {
    expect walk.next_piece(1).is_empty()
  }
}

test "a walk outlasts the map's growing fiftyfold and shrinking back" {
  with Shards = sharded_map.new(Options { initial_shards: 1, max_shard_size: 16 }) {
    var map = Handle.new(), walk = map.walk()
    for key in 0..1000 { map.put(key, 0) }
    var seen = walk.next_piece(7)
    for key in 1000..50_000 { map.put(key, 0) }
    for _ in 2..=20 { seen.extend(walk.next_piece(7)) }
    map.sweep(keep_below(_, _, 1000))
    expect has_each_once(seen + finish(edit walk, 7), 1000)
  }
}

test "a walk keeps its place while the shard there merges and splits between all of its pieces" (
  seed: Int,
  piece_size: Few,
) {
  keys = List.filled_by(100, n => n * lane_step)
  with Shards = sharded_map.new(Options { max_shard_size: 16, seed }) {
    var map = Handle.new(), walk = map.walk(), seen = List<Int>()
    for round in 0..=100 {
      if round % 2 == 0 {
        for key in keys { map.put(key, 0) }
      } else {
        map.sweep(keep_below(_, _, keys[20]))
      }

      piece = walk.next_piece(piece_size % 4 + 1)
      if piece.is_empty() { break }
      seen.extend(piece.map(entry => entry.key))
    }

    expect Set.of(seen).size == seen.size and keys[..20].all(key => seen.has(key))
  }
}

type Step = add(u8) | take_any(Few) | go_on(Few)

// The keys below 0 are never taken, so the slow walk has to give them all.
test "walks miss no key, wherever earlier ones have left gaps and whatever is put there" (
  steps: List<Step>,
  initial_shards: Few,
  limit: u8,
  seed: Int,
) {
  with Shards =
      sharded_map.new(Options { initial_shards, max_shard_size: 4 * Int(limit) + 4, seed }) {
    var map = Handle.new(), slow = map.walk(), seen = List<Entry>(), next = 600
    for key in -3..next { map.put(key, 0) }
    for step in steps.first_items(40) {
      match step {
        :add(count) => for _ in 0..count % 16 { map.put(replace(edit next, next + 1), 0) }
        :take_any(size) => for _ in 0..10 {
          var walk = map.walk()
          for entry in walk.next_piece(size) {
            if entry.key >= 0 { map.remove(entry.key) }
          }
        }
        :go_on(size) => seen.extend(slow.next_piece(size))
      }
    }

    var walk = map.walk()
    expect finish(edit walk, 7) == map.entries()
    keys = (seen + finish(edit slow, 7)).map(entry => entry.key)
    expect Set.of(keys).size == keys.size and keys.count(key => key < 0) == 3
  }
}

test "one walk of a nearly empty map leaves its arrays alone, and many shrink them" {
  with Shards = sharded_map.new(Options { initial_shards: 1 }) {
    var map = Handle.new()
    for key in 0..3000 { map.put(key, 0) }
    for key in 5..3000 { map.remove(key) }
    before = map.array_bytes()
    for round in 0..100 {
      var walk = map.walk()
      expect has_each_once(finish(edit walk, 2), 5)
      if round == 0 { expect map.array_bytes() == before }
    }

    expect map.array_bytes() < before / 10
  }
}

test "threads that take any entry, while another adds some, get each one once" {
  with Shards = sharded_map.new(Options { initial_shards: 1 }) {
    var first = Handle.new()
    for key in 0..200 { first.put(key, key) }
    for key in 3..200 { first.remove(key) }
    taken = simulate(only: [], () => cores.map([0, 1, 2], worker => {
      var map = Handle.new(), values = List<Int>()
      for n in 3..6 {
        var walk = map.walk()
        if worker == 0 {
          map.put(n, n)
        } else {
          values.extend(walk.next_piece(1).filter_map(entry => map.remove(entry.key)))
        }
      }

      values
    }))

    var walk = first.walk()
    left = finish(edit walk, 1).map(entry => entry.value)
    expect (taken.flatten() + left).sorted() == [0, 1, 2, 3, 4, 5]
  }
}

test "walks never rebuild a full map, though a tiny limit leaves many of its shards empty" {
  with Shards = sharded_map.new(Options { max_shard_size: each(1, 2) }) {
    var map = Handle.new()
    for key in 0..3000 { map.put(key, 0) }
    before = map.shard_sizes()
    for _ in 0..8 {
      var walk = map.walk()
      expect has_each_once(finish(edit walk, 100), 3000)
    }

    expect map.shard_sizes() == before
  }
}
