// Reading several keys without holding their locks together.

part of sharded_map

// Once a read of several keys has met a write, this many more go straight to holding their locks
// together. Where writes are common, trying without that every time would only cost more.
const locked_reads_after_miss = 15

// Reads each key's value with one lock at a time, which other readers can share. It finds a version
// for every key before it reads any, so these are the values that they all had between the passes.
// Returns false if some key has no version that lasts that long.
fn read_unchanged(
  keys: [Int],
  routes: Routes,
  edit versions: List<Int>,
  edit values: List<Int?>,
) -> Bool {
  claim before Shards.get_at_version(lock, key, version) {
    Shards.version_for.calls.size == keys.size
      and Shards.version_for.calls.get(Shards.get_at_version.calls.size) is some(call)
      and call.args.lock == lock
      and call.args.key == key
      and call.result == some(some(version))
  }

  claim if result {
    values.size == keys.size
      and Shards.get_at_version.calls.size == keys.size
      and every at, call in Shards.get_at_version.calls {
        call.args.key == keys[at] and call.result == some(:current(values[at]))
      }
  }

  claim never uses Shards except [Shards.version_for, Shards.get_at_version]

  versions.clear()
  for done, key in keys {
    invariant versions.size == done and Shards.version_for.calls.size == done
    invariant every at, call in Shards.version_for.calls {
      call.args.lock == routes.lock_for(keys[at])
        and call.args.key == keys[at]
        and call.result == some(some(versions[at]))
    }

    version = Shards.version_for(routes.lock_for(key), key) else return false
    versions.push(version)
  }

  values.clear()
  for at, key in keys {
    :current(value) =
      Shards.get_at_version(routes.lock_for(key), key, versions[at]) else return false
    values.push(value)
  }

  true
}
