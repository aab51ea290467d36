# Notes

## Rules that must always hold
1. I read back what was last stored under a key, whatever the key is. Splitting, merging, a new seed and giving memory back change no key's value.
2. No update of mine is ever lost or made twice, even while its shard is splitting, merging or being swept.
3. A read of several keys sees my change to them, such as a move, whole or not at all. A sweep or a walk isn't such a read.
4. My threads never deadlock on the map, because locks are always taken in one fixed order.
5. My batch gives the answers that its calls would give one by one, and takes each lock as seldom as it can.
6. A shard that grows too large is split.
7. If my keys are refused, the map is as it was.
8. My sweep or walk visits every key that stays in the map exactly once, and no key twice, even while shards split, merge or get a new seed. My sweep hands back exactly what it removed.
9. My move carries the value over unchanged, and touches no third key. If it's from an absent key, or from a key to itself, the map is as it was.
10. Putting back what the map gave me takes about as long as putting it in at first.

## Other rules
- A shard gets its own lock while its part of the map has one of the 128 to spare. After that, its halves share the lock that it had.
- A shard is split before the call that crowded it returns. If another thread makes that split first, it also splits the new half.
- Colliding keys or a tiny limit may leave a shard over its limit. It stays so while a split would take its lock's index past 256 positions, or 1 KB, for each of the most shards that the lock has had at once.
- The map has no limit on its number of keys or shards.
- A lock starts with the map's seed, and derives another if its keys bunch up or walks keep crossing long gaps, which one walk by itself doesn't do. That gives memory back, changes the order of later walks, and may change the shards' sizes.
- An empty list in place of the one from `new` is refused by Stet itself, at the `with`.
- `get_many` accepts a key twice. A call on no keys, or an empty batch, changes nothing.
- `Operation.key()` gives a move's source.
- Reads of several keys don't hold each other up while nobody writes. While many threads are at work, other calls on several keys may run one at a time, even if they share no lock.
- A handle may be used with any map. One that has learned another map's layout takes a few more tries for each lane, and until then its batches may take a lock more than once.
- If a handle has yet to learn where its keys are, a call on several keys or a batch with a move lets go of its locks and takes them again. The batch then only holds together those that its moves connect, or that split while it's using them.
- A sweep or a walk holds one lock at a time, for a few shards' work at most, and needs no more memory than a few shards' worth beyond what it returns. The exceptions to both are that a sweep may update and shrink a lock's index in one go, and that either may rebuild a lock's shards under a new seed.
- If nobody else wrote meanwhile, a sweep leaves no two halves under one lock that together hold at most half the limit, and at most three slots for each key plus 16 for each shard, even if keys collide. Shards with separate locks never merge.
- A walk is for one map. If it's carried over to another, it still ends, but may miss keys.
