# Notes

## Open questions
- **May a batch with many moves hold up the other threads for as long as it runs?** Rule 5 has a batch take each lock as seldom as it can, and a move needs two locks at once. So locks that its moves connect are held together, until all of their operations are made. About a hundred moves between random keys connect most of the locks, and competing threads then do better with single moves (README.md has the figures). The alternative is to make such a batch in pieces, which takes each lock more than once. I kept rule 5, since a caller can send smaller batches.

## Rules that must always hold
1. I read back what was last stored under a key, whatever the key is and wherever it has moved.
2. No update of mine is ever lost or made twice, even while its shard is splitting, merging or being swept.
3. A read of several keys sees my change to them, such as a move, whole or not at all. A sweep or a walk isn't such a read.
4. My threads never deadlock on the map, because locks are always taken in one fixed order.
5. My batch gives the answers that its calls would give one by one, and takes each lock as seldom as it can.
6. A shard that grows too large is split.
7. If my keys are refused, the map is as it was.
8. My sweep or walk visits every key that stays in the map exactly once, and no key twice, even while shards split and merge.
9. My sweep hands back exactly what it removed.
10. Giving memory back changes no key's value.
11. My move carries the value over unchanged, and touches no third key.
12. My move from an absent key, or from a key to itself, leaves the map as it was.

## Other rules
- The package is trusted, since only such a package may hold several locks at once.
- Values are Ints, and code reaches one map at a time: that of the nearest `with`.
- A supplied function is a named one, with any of its arguments filled in, and can't fail. A panic in it ends the process, even in `tasks.isolated`.
- A shard gets its own lock while its part of the map has one of the 128 to spare. After that, its halves share the lock that it had.
- Colliding keys or a tiny limit may leave a shard over its limit. It stays so while a split would take its lock's index past 256 positions for each of the most shards that the lock has had at once.
- The default seed is 0. The seed doesn't affect which lock a key gets.
- The list that `new` returns has to be provided as it is. If it's shortened or reordered, calls can retry forever. Nothing checks that.
- A shard is split before the call that crowded it returns. If another thread makes that split first, it also splits the new half.
- The map has no limit on its number of keys or shards.
- `get_many` accepts a key twice. A call on no keys, or an empty batch, changes nothing.
- A move is one step, in a batch too. There it counts as an operation on both of its keys, so it keeps its order with the others on either. `Operation.key()` gives its source.
- A batch with a move lets go of its locks and takes them again if its handle has yet to learn where its keys are, as a call on several keys does. A new handle's first such batch holds all of its keys' locks at once.
- A handle may be used with any map. One that has learned another map's layout takes a few more tries for each lane, and until then its batches may take a lock more than once.
- A sweep is one step for each key, and a visit sees the value that its key has at that moment. Replacing a value by an equal one doesn't count as a change.
- A sweep or a walk holds one lock at a time, for a few shards' work at most. Neither needs more memory than a few shards' worth, beyond what it returns. The exception to both is that a sweep may update and shrink a lock's index in one go. README.md has the figures.
- A walk's piece is empty only once the walk has ended, and every later one is empty too.
- Only a sweep gives memory back. If nobody else wrote meanwhile, it leaves no two halves under one lock that together hold at most half the limit, and at most three slots for each key plus 16 for each shard, even if keys collide. Shards with separate locks never merge.
- A walk is for one map. If it's carried over to another, it still ends, but may miss keys.
