# Notes

## Open questions
- **May the package ask to be trusted?** Stet only lets a trusted package hold several locks at once, so a program has to add this one as `trusted`. The alternative was locks built by hand, which would stay held if their task were stopped.
- **What is a value?** SPEC.md only says that keys are integers. Values are Ints too, because Stet can hold several locks at once only on a port that isn't generic. For the same reason, code reaches one map at a time: that of the nearest `with`.
- **What kind of function can a caller supply?** A named one, with any of its arguments filled in, and not a closure. Stet doesn't let a package run its user's closure under a lock. Such a function can't fail.
- **Does every shard have its own lock, however many there are?** Stet gives a list of providers at most 128 different locks, so "its own lock" and "splits any shard" can't both hold in a large map. Splitting wins. A shard gets its own lock while its part of the map has one to spare, and after that its halves share the lock that it had.
- **Does "splits any shard" allow an exception?** A shard whose keys' hashes are too alike to part within an index of 256 positions for each shard stays over its limit until its lock has enough other shards. That takes keys that were chosen to collide under the map's seed, or a `max_shard_size` of only a few keys. The alternative is a tree in place of the index, which would slow every call.
- **Should the seed be random by default?** It's 0, so that the package needs no Random port. Someone who knows the seed can choose keys whose cost grows with the square of their number. The seed doesn't affect which lock a key gets, so anyone can crowd one lock.
- **Should a panic in a supplied function end the process?** It does, even in `tasks.isolated`, because it runs under a lock. The alternative is to run it unlocked and try again if its keys have changed, but then it could run more than once.

## Rules that must always hold
1. I read back what was last stored under a key, whatever the key is and wherever it has moved.
2. No update of mine is ever lost or made twice, even while its shard is splitting.
3. A read of several keys sees my change to them whole or not at all.
4. My threads never deadlock on the map, because locks are always taken in one fixed order.
5. My batch gives the answers that its calls would give one by one, and takes each lock as seldom as it can.
6. A shard that grows too large is split.
7. If my keys are refused, the map is as it was.

## Other rules
- A shard is split before the call that crowded it returns. If another thread makes that split first, it also splits the new half. Shards never merge, and their arrays don't shrink when keys are removed or values get smaller.
- The map has no limit on its number of keys or shards.
- `get_many` accepts a key twice. A call on no keys, or an empty batch, changes nothing.
- A handle may be used with any map. One that has learned another map's layout takes a few more tries for each lane, and until then its batches may take a lock more than once.
- The list that `new` returns has to be provided as it is. If it's shortened or reordered, calls can retry forever.
