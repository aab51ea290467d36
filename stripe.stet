// A stripe is what one lock guards. Each of its methods runs with that lock held.
//
// The first argument of each method picks the stripe. A method that's asked about a key which the
// stripe doesn't hold does nothing with it, and corrects the caller's routes. So routes that are
// out of date can cost a second try, but can't give a wrong answer.

part of sharded_map

// A batch asks for each key's slot this many operations early, so that its cache misses overlap.
const lookahead = 16

pub port type Stripe {
  // It holds the keys of the lanes from `lock` up to `end`. If there are none, its lock is spare.
  lock: Lock,
  end: Int,
  // It has just one shard for as long as the stripe has several lanes.
  directory: Directory,
  // It starts as the map's, and changes if the keys bunch up.
  seed: u64,
  // How much more time the keys have lately cost than they should, in sampled slots.
  waste: Int = 0,
  // No key has a lower hash, and none stands for no keys at all. Walks raise it past the slots that
  // they find vacant, so that the next needn't go over those again.
  floor: u64? = 0,
  max_shard_size: ShardSize,
  // These may be out of date about other stripes' lanes, but then they name a lock that knows more.
  routes: Routes,
  // Calls on several keys tell from these how busy the others are. Both wrap around.
  check_ins: u32 = 0,
  turns: u32 = 0,
  // While the stripe is watched, its version stands for its values. A write ends that, and only the
  // first one has to store anything, so writes don't take this out of other cores' caches.
  is_watched: Bool = false,
  version: Int = 0,
}
  claim @lock <= @end <= lane_count and (@end - @lock <= 1 or @directory.depth == 0)
  // No key is left behind in a stripe that doesn't answer for it.
  claim every key: Int {
    @lock <= lane_of(key) < @end or @directory.value_of(hash_of(key, @seed)) is none
  }
  claim every hash: u64 {
    if is_before(hash, @floor) { @directory.value_of(hash) is none }
  }
  // With no lock to spare, no call leaves a shard crowded that could be split.
  claim @end - @lock > 1 or @directory.is_settled(@max_shard_size)
  claim every method except [split_off, adopt] {
    @lock == old @lock and @end == old @end and @max_shard_size == old @max_shard_size
  }
  // A version is never used again, and no key's value changes while one is current.
  claim every method except [adopt] {
    @version > old @version
      or (@version == old @version
        and if @is_watched {
          old @is_watched and every key: Int { @value_of(key) == (old self).value_of(key) }
        })
  }

// What the stripe has under a key.
spec fn Stripe.value_of(self, key: Int) -> Int? {
  opaque
  @directory.value_of(hash_of(key, @seed))
}

// Whether this stripe is what another becomes when one operation is made, and nothing else is.
spec fn Stripe.follows(self, before: Stripe, operation: Operation) -> Bool {
  key = operation.key()
  @value_of(key) == value_left_by(operation, before.value_of(key))
    and (every other: Int { other == key or @value_of(other) == before.value_of(other) })
    and @directory.size() - before.directory.size()
      == Int(@value_of(key) is not none) - Int(before.value_of(key) is not none)
}

// Whether a step of a sweep or a walk, from one place to its stop, goes past a key.
spec fn Stripe.passes(self, key: Int, place: Place, stop: Stop) -> Bool {
  @holds(key) and not place.has_passed(key) and is_behind(key, stop.next)
}

spec fn has_key(entries: [Entry], key: Int) -> Bool {
  any entry in entries { entry.key == key }
}

spec fn has_distinct_keys(entries: [Entry]) -> Bool {
  every later in 0..entries.size {
    every earlier in 0..later { entries[earlier].key != entries[later].key }
  }
}

// `done` has the value that the key had before the call. So does `crowded`, which also asks the
// caller to split the stripe. That takes a second lock, which a method can't do.
internal type Reply = done(Int?) | crowded(Int?) | moved

internal type VersionReply = current(Int?) | ended

// How many of a batch's operations a stripe made.
internal data Progress { count: Int, is_split_due: Bool }

fn Stripe.new(lock: Lock, routes: Routes, options: Options) -> Stripe {
  claim every key: Int { result.value_of(key) is none }
  claim result.directory.size() == 0 and result.seed == u64.wrap(options.seed)
  claim result.max_shard_size == options.max_shard_size and result.lock == lock
  claim result.has_range_in(routes)

  Stripe {
    lock,
    end: if routes.lock_of(lock) == lock { routes.next_boundary(lock) } else { lock },
    directory: Directory.new(Shard.new()),
    seed: u64.wrap(options.seed),
    max_shard_size: options.max_shard_size,
    routes,
  }
}

internal fn Stripe.get(self, _lock: Int, key: Int, edit routes: Routes) -> Reply {
  claim (result is :moved) == not @holds(key)
  claim result is :moved or result == :done(@value_of(key))
  claim result is :moved or identical(routes, old routes)

  if not @holds(key) { return @redirect(edit routes) }
  :done(@directory.get(hash_of(key, @seed)))
}

// Starts to load a key's slots. That does no harm if the key has moved.
internal fn Stripe.prefetch(self, _lock: Int, key: Int) {
  hash = hash_of(key, @seed)
  @directory.shard_for(hash).prefetch(hash)
}

// Starts a new version, unless one is current.
internal fn Stripe.watch(edit self, _lock: Int) {
  claim identical(self, Stripe { ..old self, is_watched: true, version: @version })

  if not @is_watched { (@is_watched, @version) = (true, @version + 1) }
}

// Returns the current version, if there is one and the key is here. It also starts to load the key.
internal fn Stripe.version_for(self, lock: Int, key: Int) -> Int? {
  claim result == if @is_watched and @holds(key) { some(@version) } else { none }

  if not @is_watched or not @holds(key) { return none }
  @prefetch(lock, key)
  @version
}

// Reads a key, unless the version that was found for it has ended.
internal fn Stripe.get_at_version(self, _lock: Int, key: Int, version: Int) -> VersionReply {
  claim (result is :ended) == not (@is_watched and @version == version and @holds(key))
  claim result is :ended or result == :current(@value_of(key))

  if not @is_watched or @version != version or not @holds(key) { return :ended }
  :current(@directory.get(hash_of(key, @seed)))
}

// Checks the list for a call that only reads. It has `edit` so that its panic ends the process, and
// not just a task.
internal fn Stripe.confirm(edit self, lock: Int) {
  claim identical(self, old self)

  @check_lock(lock)
}

internal fn Stripe.check_in(edit self, _lock: Int) -> u32 {
  claim identical(self, Stripe { ..old self, check_ins: result })

  @check_ins = @check_ins +% 1
  @check_ins
}

internal fn Stripe.turn_count(self, _lock: Int) -> Int { @turns }

internal fn Stripe.count_turn(edit self, _lock: Int) {
  claim identical(self, Stripe { ..old self, turns: @turns })

  @turns = @turns +% 1
}

internal fn Stripe.apply(edit self, lock: Int, operation: Operation, edit routes: Routes) -> Reply {
  claim (result is :moved) == not (old self).holds(operation.key())
  claim match result {
    :done(previous) | :crowded(previous) =>
      previous == (old self).value_of(operation.key()) and @follows(old self, operation)
    :moved => identical(self, old self)
  }

  // A move from an absent key, or from a key to itself, changes no value.
  claim if operation is :move(source, target)
      and (source == target or (old self).value_of(source) is none) {
    every key: Int { @value_of(key) == (old self).value_of(key) }
  }

  claim result is :moved or (result is :crowded(_)) == @is_crowded()
  claim result is :moved or identical(routes, old routes)

  @check_lock(lock)
  if not @holds(operation.key()) { return @redirect(edit routes) }
  previous = @make(operation)
  if @is_crowded() { :crowded(previous) } else { :done(previous) }
}

// Makes the operations whose positions are in `order`, and puts each answer at the same position.
// It stops at one whose key has moved, or after one that calls for a split.
internal fn Stripe.run(
  edit self,
  lock: Int,
  operations: [Operation],
  order: [Int],
  edit answers: [Int?],
  edit routes: Routes,
) -> Progress {
  claim 0 <= result.count <= order.size
  claim every at in order[..result.count] {
    0 <= at < min(operations.size, answers.size) and @holds(operations[at].key())
  }

  // Each key starts with what it had, and each operation leaves what it should for the next.
  claim if are_distinct(order) {
    every key: Int {
      @value_before(key, operations, answers, order[..result.count]) == (old self).value_of(key)
    }
  }

  claim if are_distinct(order) {
    every step, at in order[..result.count] {
      @value_before(operations[at].key(), operations, answers, order[step + 1..result.count])
        == value_left_by(operations[at], answers[at])
    }
  }

  claim answers.size == old answers.size
  claim every at in 0..answers.size {
    order[..result.count].has(at) or answers[at] == (old answers)[at]
  }

  // It only stops early for one of those two reasons.
  claim result.is_split_due == (result.count > 0 and @is_crowded())
  claim result.count == order.size
    or result.is_split_due
    or (operations.get(order[result.count]) is some(next) and not @holds(next.key()))

  @check_lock(lock)
  for at in order.first_items(lookahead) { @prefetch_for(operations[at]) }
  for count, at in order {
    invariant @lock == old @lock and @end == old @end and (count == 0 or not @is_crowded())
    invariant every made in order[..count] {
      0 <= made < min(operations.size, answers.size) and @holds(operations[made].key())
    }

    invariant if are_distinct(order) {
      every key: Int {
        @value_before(key, operations, answers, order[..count]) == (old self).value_of(key)
      }
    }

    invariant if are_distinct(order) {
      every step, made in order[..count] {
        @value_before(operations[made].key(), operations, answers, order[step + 1..count])
          == value_left_by(operations[made], answers[made])
      }
    }

    invariant every other in 0..answers.size {
      order[..count].has(other) or answers[other] == (old answers)[other]
    }

    if order.get(count + lookahead) is some(later) {
      @prefetch_for(operations[later])

      // In a very large batch, the operations and answers are out of the cache too.
      answers.prefetch(later)
      if order.get(count + 2 * lookahead) is some(latest) { operations.prefetch(latest) }
    }

    if not @holds(operations[at].key()) {
      _ = @redirect(edit routes)
      return Progress { count, is_split_due: false }
    }

    spec (earlier, earlier_answers) = (self, answers)
    answers[at] = @make(operations[at])
    proof if are_distinct(order) {
      history_is_kept(earlier, self, operations, earlier_answers, answers, order, count)
    }

    if @is_crowded() { return Progress { count: count + 1, is_split_due: true } }
  }

  Progress { count: order.size, is_split_due: false }
}

// Returns the spare lock that half of this stripe should move to, if it's crowded.
internal fn Stripe.lock_for_split(self, _lock: Int) -> Lock? {
  claim (result is not none) == (@end - @lock > 1 and @directory.size() > @max_shard_size)
  claim result is none or result == @middle()

  if @is_crowded() { @middle() } else { none }
}

// Gives up the lanes from `spare` on, as a new stripe. The caller has to hold both locks until the
// spare one has adopted it. Returns none if another thread has made the split or the need has gone.
internal fn Stripe.split_off(edit self, _lock: Int, spare: Lock) -> Stripe? {
  claim (result is not none) == ((old self).is_crowded() and (old self).middle() == spare)

  // Each of this stripe's keys ends up in the care of exactly one half, and no other key does.
  claim if result is some(half) {
    every key: Int {
      Int(@holds(key)) + Int(half.holds(key)) == Int((old self).holds(key))
    }
  } else {
    identical(self, old self)
  }

  claim if result is some(half) {
    @lock == old @lock
      and @lock < half.lock
      and half.lock == spare
      and @end == spare
      and spare < half.end
      and half.end == old @end
      and @seed == old @seed
      and half.seed == @seed
      and @max_shard_size == old @max_shard_size
      and half.max_shard_size == @max_shard_size
  }

  // Each entry moves with its key.
  claim if result is some(half) {
    (every key: Int {
      (if @holds(key) { @value_of(key) } else { half.value_of(key) }) == (old self).value_of(key)
    }) and @directory.size() + half.directory.size() == old @directory.size()
  }

  if not @is_crowded() or @middle() != spare { return none }
  @end_version()
  @routes.assign(spare, @end)
  var leaving = @directory.split_off(hash => lane_of(key_of(hash, @seed)) >= spare)
  prove every key: Int { key_of(hash_of(key, @seed), @seed) == key } by {
    key_comes_back(key, @seed)
  }

  // A half that's down to one lane has no lock to spare, so it's split where it is.
  if spare - @lock == 1 { @directory.split_while_crowded(0, @max_shard_size) }
  if @end - spare == 1 { leaving.split_while_crowded(0, @max_shard_size) }
  Stripe {
    lock: spare,
    end: replace(edit @end, spare),
    directory: leaving,
    seed: @seed,
    max_shard_size: @max_shard_size,
    routes: @routes,
  }
}

internal fn Stripe.adopt(edit self, lock: Int, take half: Stripe) {
  claim identical(self, half)

  @check_lock(lock)
  self = half
}

internal fn Stripe.shard_sizes(self, lock: Int) -> List<Int> {
  claim result.sum() == if @lock < @end { @directory.size() } else { 0 }

  @check_lock(lock)
  if @lock < @end { @directory.shards.map(shard => shard.size()) } else { [] }
}

internal fn Stripe.array_bytes(self, lock: Int) -> Int {
  @check_lock(lock)
  if @lock < @end { @directory.shards.sum(shard => shard.array_bytes()) } else { 0 }
}

internal fn Stripe.copy_entries(self, lock: Int, edit entries: List<Entry>) {
  @check_lock(lock)
  for shard in @directory.shards {
    shard.each((hash, value) => entries.push(Entry { key: key_of(hash, @seed), value }))
  }
}

// Copies up to `max_count` entries out of one shard, from a place on.
internal fn Stripe.read_from(self, _lock: Int, place: Place, max_count: PieceSize) -> Reading {
  claim result.stop.end == @end and result.stop.is_beyond(place, @seed)
  claim result.entries.size <= max_count

  // It gives each key that it passes once, with its value, and no other.
  claim every entry in result.entries {
    @passes(entry.key, place, result.stop) and @value_of(entry.key) == entry.value
  }

  claim has_distinct_keys(result.entries)
  claim every key: Int {
    if @passes(key, place, result.stop) and @value_of(key) is not none {
      has_key(result.entries, key)
    }
  }

  floor = @floor
    else return Reading { lock: @lock, entries: [], waste: 0, stop: Stop { end: @end, next: none } }
  here = place.under(@seed)
  first = max(here.first, floor)
  proof {
    shard_answers_for_range(@directory, first)
    keys_match_hashes(@seed)
  }

  shard = @directory.shard_for(first)
  Page { items, next } = take shard.page_from(first, max_count)
  waste = shard.slots_between(first, next) - usual_slots * items.size
  proof items_are_found(items)
  spec found = items
  ahead = if here.earlier.is_empty() {
    items
  } else {
    items.filter(item => here.is_ahead(item.hash))
  }

  entries = ahead.map(item => Entry { key: key_of(item.hash, @seed), value: item.value })
  prove every item in found {
    if not place.has_passed(key_of(item.hash, @seed)) { has_key(entries, key_of(item.hash, @seed)) }
  } by {
    prove here.has_passed(key_of(item.hash, @seed)) or ahead.has(item)
  }

  Reading { lock: @lock, entries, waste, stop: Stop { end: @end, next: here.moved_to(next) } }
}

// Spares later walks some of what one has wasted on vacant slots. It raises the floor to the first
// key, or past a shard that has none. Gaps that are further on add up to a rebuild.
internal fn Stripe.note_gap(edit self, _lock: Int, slot_count: Int) {
  claim every key: Int { @value_of(key) == (old self).value_of(key) }
  claim @directory.size() == old @directory.size()

  floor = @floor else return
  proof shard_answers_for_range(@directory, floor)
  @floor = @directory.shard_for(floor).page_from(floor, 0).next
  @note_waste(floor, slot_count.ceil_div(sample_step))
}

// Sweeps one shard from a place on, and rebuilds it at the size that's left.
internal fn Stripe.sweep_from(edit self, lock: Int, place: Place, rule: Rule) -> SweptShard {
  claim result.stop.end == @end and result.stop.is_beyond(place, @seed)

  // Each key that it passes gets what one call of the change makes of it, and no other is touched.
  claim every key: Int {
    @value_of(key)
      == if @passes(key, place, result.stop) {
        rule.leaves(key, (old self).value_of(key))
      } else {
        (old self).value_of(key)
      }
  }

  // It hands back exactly what it removed.
  claim every entry in result.removed {
    (old self).value_of(entry.key) == entry.value and @value_of(entry.key) is none
  }

  claim has_distinct_keys(result.removed)
  claim every key: Int {
    if (old self).value_of(key) is not none and @value_of(key) is none {
      has_key(result.removed, key)
    }
  }

  claim @directory.size() == old @directory.size() - result.removed.size

  @check_lock(lock)
  here = place.under(@seed)
  first = here.first
  proof {
    shard_answers_for_range(@directory, first)
    keys_match_hashes(@seed)
  }

  @end_version()
  shard = @directory.shard_for(first)
  stop = Stop { end: @end, next: here.moved_to(shard.next_range(first)) }
  items = shard.items()
  Revision { kept, visited, changed, removed } = take revise(items, here, rule)
  prove every item in kept { value_in(items, item.hash) is not none }
  prove every hash: u64 { shard.covers(hash) or value_in(items, hash) is none }
  @directory.refill(first, kept)
  SweptShard { visited, changed, removed, first, stop }
}

// Merges a hash's shard with its other half if they're small enough, and returns whether it did.
internal fn Stripe.merge(edit self, _lock: Int, hash: u64) -> Bool {
  claim every key: Int { @value_of(key) == (old self).value_of(key) }
  claim @directory.size() == old @directory.size()

  @directory.merge_if_small(hash, @max_shard_size)
}

internal fn Stripe.trim(edit self, _lock: Int) {
  claim every key: Int { @value_of(key) == (old self).value_of(key) }
  claim @directory.size() == old @directory.size()

  @directory.trim()
}

// A stripe that's reached by another's number would send its caller round in circles, or be counted
// twice, or be replaced by a split.
inline fn Stripe.check_lock(self, lock: Int) {
  if lock != @lock {
    panic("the list from sharded_map.new must be provided as it is, and not shortened or reordered")
  }
}

fn Stripe.holds(self, key: Int) -> Bool { @lock <= lane_of(key) < @end }

fn Stripe.has_spare_lock(self) -> Bool { @end - @lock > 1 }

// Whether this stripe is due to give half of its lanes to a spare lock.
fn Stripe.is_crowded(self) -> Bool {
  @has_spare_lock() and @directory.shard_at(0).size() > @max_shard_size
}

inline fn Stripe.end_version(edit self) {
  if @is_watched { @is_watched = false }
}

fn Stripe.middle(self) -> Lock { (@lock + @end) / 2 }

// Makes an operation on a key that this stripe holds, and returns the value that the key had.
inline fn Stripe.make(edit self, operation: Operation) -> Int? {
  proved require @holds(operation.key())
  claim result == (old self).value_of(operation.key()) and @follows(old self, operation)

  hash = hash_of(operation.key(), @seed)
  prove every key: Int { key_of(hash_of(key, @seed), @seed) == key } by {
    key_comes_back(key, @seed)
  }

  if operation is :get(_) { return @directory.get(hash) }
  @end_version()
  if hash <= (@floor else hash) and operation is :put(_, _) | :update(_, _) { @floor = hash }
  is_split_here = not @has_spare_lock()
  previous = @directory.update(hash, value => operation.applied_to(value))
  position = @directory.position_of(hash)
  if @directory.shard_at(position).size() > @max_shard_size and is_split_here {
    @directory.split_while_crowded(position, @max_shard_size)
  }

  if previous is none { @note_added(hash) }
  previous
}

inline fn Stripe.prefetch_for(self, operation: Operation) {
  hash = hash_of(operation.key(), @seed)
  shard = @directory.shard_for(hash)
  shard.prefetch(hash)
  if operation is not :get(_) { shard.prefetch_for_change(hash) }
}

fn Stripe.redirect(self, edit routes: Routes) -> Reply {
  routes.learn_from(@lock, @routes)
  :moved
}
