// How far a sweep or a walk has got.
//
// A cursor names no shard or slot, since those change while it holds no lock. It goes by a key's
// lane, which never changes, and its hash. In each lane it only moves toward higher hashes, so it
// passes every key once, whether that's present or not. If the lane gets a new seed, the cursor
// starts again from the lowest hash, and skips the keys that it passed under the old one.

import ./hash { hash_comes_back, hash_of, key_of }
import ./routes { Lane, Lock, lane_count, lane_of }

internal type Cursor {
  // The place in each lane, or none if the lane is finished. A stripe's lanes move together, so if
  // it splits, each half goes on from where the whole had got to.
  places: [Place?; lane_count] = [some(Place {}); lane_count],
  // The lane after the last step's. Stripes split but never merge, so one still starts here.
  turn: Int = 0,
}
  claim 0 <= @turn <= lane_count

// The first hash that's left in a lane under one seed.
internal data Mark { seed: u64 = 0, first: u64 = 0 }

// How far a lane has got under its latest seed, and under any earlier ones.
internal data Place { mark: Mark = Mark {}, earlier: List<Mark> = [] }

// Where one step starts: at a place, in the stripe of a lock.
internal data Start { lock: Lock, place: Place }

// Where it stopped. The stripe's lanes went up to `end`.
internal data Stop { end: Int, next: Place? }

internal spec fn Mark.has_passed(self, key: Int) -> Bool { hash_of(key, @seed) < @first }

internal spec fn Place.has_passed(self, key: Int) -> Bool {
  @mark.has_passed(key) or any mark in @earlier { mark.has_passed(key) }
}

// Every key is behind a lane that's finished.
internal spec fn is_behind(key: Int, place: Place?) -> Bool {
  if place is some(reached) { reached.has_passed(key) } else { true }
}

// Whether a stop has passed all that a place had, and has moved on under the stripe's seed.
internal spec fn Stop.is_beyond(self, place: Place, seed: u64) -> Bool {
  (every key: Int {
    if place.has_passed(key) { is_behind(key, @next) }
  })
    and if @next is some(next) {
      next.mark.seed == seed
        and next.mark.first > if place.mark.seed == seed { place.mark.first } else { 0 }
    }
}

// The same place, for a stripe that now has this seed.
internal inline fn Place.under(self, seed: u64) -> Place {
  claim result.mark == if @mark.seed == seed { @mark } else { Mark { seed } }
  claim every key: Int { result.has_passed(key) == @has_passed(key) }

  if @mark.seed == seed or @mark.first == 0 {
    return Place { ..self, mark: Mark { ..@mark, seed } }
  }

  Place { mark: Mark { seed }, earlier: @earlier + [@mark] }
}

// Whether the key with this hash is yet to be passed.
internal inline fn Place.is_ahead(self, hash: u64) -> Bool {
  claim result == not @has_passed(key_of(hash, @mark.seed))

  proof hash_comes_back(hash, @mark.seed)
  hash >= @mark.first
    and @earlier.all(mark => hash_of(key_of(hash, @mark.seed), mark.seed) >= mark.first)
}

// The place that's reached by going on to a hash, or to the end.
internal inline fn Place.moved_to(take self, next: u64?) -> Place? {
  Place { ..self, mark: Mark { ..@mark, first: try next } }
}

internal spec fn Cursor.has_passed(self, key: Int) -> Bool { is_behind(key, @places[lane_of(key)]) }

internal spec fn Cursor.has_ended(self) -> Bool {
  every place in @places { place is none }
}

// Whether a range of lanes have all got equally far, and the next turn doesn't start inside it.
internal spec fn Cursor.is_level(self, lock: Int, end: Int) -> Bool {
  every lane in 1..lane_count {
    if 0 <= lock < lane < end { @places[lane] == @places[lock] and @turn != lane }
  }
}

internal fn Cursor.new() -> Cursor {
  claim result.is_level(0, lane_count)
  claim every key: Int { not result.has_passed(key) }

  Cursor {}
}

// Returns none once every lane is finished.
//
// The stripes take turns. A lock that's let go and taken straight back seldom reaches a thread
// that's waiting for it, which would then wait for all of the stripe's shards.
internal fn Cursor.next_start(self) -> Start? {
  claim (result is none) == @has_ended()
  claim if result is some(start) {
    @places[start.lock] == start.place
      and (start.lock == @turn or start.lock == 0 or @places[start.lock - 1] is none)
  }

  for step in 0..lane_count {
    invariant every lane in 0..lane_count {
      if @turn <= lane < @turn + step or lane + lane_count < @turn + step { @places[lane] is none }
    }

    lock = (@turn + step) % lane_count
    if @places[lock] is some(place) { return Start { lock, place } }
  }

  none
}

internal fn Cursor.advance(edit self, start: Start, stop: Stop) {
  // A spare lock has no lanes. Only a walk that's carried over to another map can meet one.
  @turn = max(stop.end, start.lock + 1)
  @places[start.lock..@turn].fill(stop.next)
}
