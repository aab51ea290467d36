// How `get_many` reads. It first tries by versions, with one lock at a time, which readers can
// share. Where that meets writes, it holds the locks together as other calls on several keys do.

part of sharded_map

// Once a read of several keys has met a write, this many more go straight to holding their locks
// together. Where writes are common, trying without that every time would only cost more.
const locked_reads_after_miss = 15

// If the keys have no versions, or one ends meanwhile, this holds their locks together instead, and
// starts versions for the next read.
inline fn Handle.read_by_versions(edit self, keys: [Int], edit values: List<Int?>) {
  while not read_unchanged(keys, @routes, edit @versions, edit values) {
    if @try_held_read(keys, edit values, starts_versions: true) {
      @locked_reads_due = locked_reads_after_miss
      return
    }
  }
}

inline fn Handle.read_with_locks(edit self, keys: [Int], edit values: List<Int?>) {
  @locked_reads_due -= 1
  while not @try_held_read(keys, edit values, starts_versions: false) {}
}

// It reads straight into the caller's list, which saves a copy, and keeps the handle's list small.
inline fn Handle.try_held_read(
  edit self,
  keys: [Int],
  edit values: List<Int?>,
  starts_versions: Bool,
) -> Bool {
  var reading = HeldRead { starts_versions }
  swap(edit values, edit @values)
  is_read = @try_holding(keys, :in_turn, edit reading)
  swap(edit values, edit @values)
  is_read
}

// The work of `get_many`, whose values have already been read by the time that it runs.
type HeldRead { starts_versions: Bool }

HeldRead is HeldWork {
  inline fn run(edit self, locks: [Int], edit _values: [Int?], edit _routes: Routes) -> Bool {
    if @starts_versions {
      for lock in locks { Shards.start_version(lock) }
    }

    false
  }
}

// Reads each key's value with one lock at a time, which other readers can share. It finds a version
// for every key before it reads any, so these are the values that they all had between the passes.
// Returns false if some key has no version that lasts that long.
fn read_unchanged(
  keys: [Int],
  routes: Routes,
  edit versions: List<Int>,
  edit values: List<Int?>,
) -> Bool {
  claim before Shards.get_at_version(lock, key, version) {
    Shards.version_for.calls.size == keys.size
      and Shards.version_for.calls.get(Shards.get_at_version.calls.size) is some(call)
      and call.args._lock == lock
      and call.args.key == key
      and call.result == some(some(version))
  }

  claim if result {
    values.size == keys.size
      and Shards.get_at_version.calls.size == keys.size
      and every at, call in Shards.get_at_version.calls {
        call.args.key == keys[at] and call.result == some(:current(values[at]))
      }
  }

  claim never uses Shards except [Shards.version_for, Shards.get_at_version]

  versions.clear()
  for done, key in keys {
    invariant versions.size == done and Shards.version_for.calls.size == done
    invariant every at, call in Shards.version_for.calls {
      call.args._lock == routes.lock_for(keys[at])
        and call.args.key == keys[at]
        and call.result == some(some(versions[at]))
    }

    version = Shards.version_for(routes.lock_for(key), key) else return false
    versions.push(version)
  }

  values.clear()
  for at, key in keys {
    :current(value) =
      Shards.get_at_version(routes.lock_for(key), key, versions[at]) else return false
    values.push(value)
  }

  true
}

// While a stripe's version is current, its number stands for the stripe's values.
type Version { is_current: Bool = false, number: Int = 0 }

// Every write calls this. Only the first has to store anything, so writes don't take the version
// out of other cores' caches. As a method of Version, it's compiled to a store that's always made.
inline fn Stripe.end_version(edit self) {
  if @version.is_current { @version.is_current = false }
}

// Starts a new version, unless one is current.
internal fn Stripe.start_version(edit self, _lock: Int) {
  claim identical(self, Stripe { ..old self, version: @version }) and @version.is_current

  if not @version.is_current {
    @version = Version { is_current: true, number: @version.number + 1 }
  }
}

// Returns the current version, if there is one and the key is here. It also starts to load the key.
internal fn Stripe.version_for(self, _lock: Int, key: Int) -> Int? {
  claim result == if @version.is_current and @holds(key) { some(@version.number) } else { none }

  if not @version.is_current or not @holds(key) { return none }
  @storage.prefetch(key, is_for_change: false)
  @version.number
}

internal type VersionReply = current(Int?) | ended

// Reads a key, unless the version that was found for it has ended.
internal fn Stripe.get_at_version(self, _lock: Int, key: Int, version: Int) -> VersionReply {
  claim (result is :ended)
    == not (@version.is_current and @version.number == version and @holds(key))
  claim result is :ended or result == :current(@value_of(key))

  if not @version.is_current or @version.number != version or not @holds(key) { return :ended }
  :current(@storage.get(key))
}
