# Notes

## Open questions
- **Is it enough that changes to several keys take two to three times as long on many threads as on one?** The aim is about twice. They have to hold their locks together, and Stet wakes all of a lock's waiters at each release. From about 80 keys a call, 200 threads can still take ten times as long or more. README.md has the figures.
- **May walks give memory back?** Only a sweep used to. To keep "take any entry" quick whatever is added and removed meanwhile, a lock's shards are rebuilt once walks have crossed their gaps some dozens of times. I took that to be harmless.

## Rules that must always hold
1. I read back what was last stored under a key, whatever the key is and wherever it has moved.
2. No update of mine is ever lost or made twice, even while its shard is splitting, merging or being swept.
3. A read of several keys sees my change to them, such as a move, whole or not at all. A sweep or a walk isn't such a read.
4. My threads never deadlock on the map, because locks are always taken in one fixed order.
5. My batch gives the answers that its calls would give one by one, and takes each lock as seldom as it can.
6. A shard that grows too large is split.
7. If my keys are refused, the map is as it was.
8. My sweep or walk visits every key that stays in the map exactly once, and no key twice, even while shards split, merge or get a new seed.
9. My sweep hands back exactly what it removed.
10. Giving memory back changes no key's value.
11. My move carries the value over unchanged, and touches no third key.
12. My move from an absent key, or from a key to itself, leaves the map as it was.
13. Putting back what the map gave me takes about as long as putting it in at first.

## Other rules
- The package is trusted, since only such a package may hold several locks at once.
- Values are Ints, and code reaches one map at a time: that of the nearest `with`.
- A supplied function is a named one, with any of its arguments filled in, and can't fail. A panic in it ends the process, even in `tasks.isolated`.
- A shard gets its own lock while its part of the map has one of the 128 to spare. After that, its halves share the lock that it had.
- Colliding keys or a tiny limit may leave a shard over its limit. It stays so while a split would take its lock's index past 256 positions for each of the most shards that the lock has had at once.
- The default seed is 0. The seed doesn't affect which lock a key gets, so outsiders can crowd one lock.
- A lock starts with the map's seed, and derives another if its keys bunch up or walks keep crossing long gaps. That changes the order of later walks, and may change the shards' sizes.
- Taking any entry by a new walk costs about the same however many have been taken before.
- The list that `new` returns has to be provided as it is. If it's shortened or reordered, a call either gives the right answer or ends the process with a message that says so. An empty list is refused by Stet itself, at the `with`.
- A shard is split before the call that crowded it returns. If another thread makes that split first, it also splits the new half.
- The map has no limit on its number of keys or shards.
- `get_many` accepts a key twice. A call on no keys, or an empty batch, changes nothing.
- A move is one step, in a batch too. There it counts as an operation on both of its keys, so it keeps its order with the others on either. `Operation.key()` gives its source.
- A batch with many moves may hold up other threads while it runs, since locks that its moves connect are held together.
- A batch with a move lets go of its locks and takes them again if its handle has yet to learn where its keys are, as a call on several keys does. It then only holds together those that its moves connect, or that split while it's using them.
- Reads of several keys don't hold each other up while nobody writes. While many threads are at work, other calls on several keys may run one at a time, even if they share no lock.
- A handle may be used with any map. One that has learned another map's layout takes a few more tries for each lane, and until then its batches may take a lock more than once.
- A sweep is one step for each key, and a visit sees the value that its key has at that moment. Replacing a value by an equal one doesn't count as a change.
- A sweep or a walk holds one lock at a time, for a few shards' work at most. Neither needs more memory than a few shards' worth, beyond what it returns. The exceptions to both are that a sweep may update and shrink a lock's index in one go, and that either may rebuild a lock's shards under a new seed. README.md has the figures.
- A walk's piece is empty only once the walk has ended, and every later one is empty too.
- A removal gives no memory back, and nor does one walk by itself. A sweep does, and so does a new seed. If nobody else wrote meanwhile, a sweep leaves no two halves under one lock that together hold at most half the limit, and at most three slots for each key plus 16 for each shard, even if keys collide. Shards with separate locks never merge.
- A value that's moved during a sweep or a walk may be missed, or visited under both keys.
- A walk is for one map. If it's carried over to another, it still ends, but may miss keys.
