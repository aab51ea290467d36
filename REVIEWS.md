# Reviews

## 2027-01-07, at 8bf9fbb
One bug, which is about time. I saw no wrong answer, lost update or deadlock.

### Bug: putting back what a walk exported takes minutes, if the shard limit is raised
**Input.** On one thread, make a map with `Options { max_shard_size: 100_000 }` and put `key` under each key from 0 to 19,999,999. Export it as the README does, by `next_piece(1000)`. Then `put` those entries, in the order that they came in, into a new map with the same options. That's an ordinary copy, or a restore from a backup.

**Right answer.** It should take a few seconds, as the same entries do in order of key. These are ordinary keys and allowed options. README.md says that a walk's keys come in no particular order and that searches are short, and warns only of keys that were chosen to collide.

**What it did.** It ended with the right number of keys, but took 226 s and not 6.6 s. A higher limit makes it worse. The default limit only costs up to three times as long.

| Keys | `max_shard_size` | `initial_shards` | In order of key | In the walk's order | In that order, under another seed |
|-:|-:|-:|-:|-:|-:|
| 20,000,000 | 1,000,000 | 64 | 6.1 s | **310 s** | 5.1 s |
| 20,000,000 | 100,000 | 64 | 6.6 s | **226 s** | 4.9 s |
| 4,000,000 | 1,000,000 | 8 | 0.9 s | **96 s** | 0.9 s |
| 4,000,000 | 100,000 | 64 | 1.0 s | 15 s | 0.8 s |
| 4,000,000 | 3,000 (default) | 64 | 1.1 s | 1.6 s | 0.8 s |
| 1,000,000 | 3,000 (default) | 64 | 0.17 s | 0.47 s | 0.15 s |

It also happens within one map, where the caller can't pick another seed. With 4,000,000 keys and a limit of 100,000, removing them all by `sweep_into` and putting that list back takes 11 s. With the default options, the same number of keys in the reverse of the walk's order take 5.8 s.

### For the owner to decide
README.md or NOTES.md names each of these gaps. I tried them, and each could hurt a user.
1. **Should a sweep or a walk be able to miss a value that's being moved?** A session that gets a new id can be left out of an export, or outlive a sweep that signs everyone out. Of 1,000 values that were moved halfway through a walk, 11 were missing and 12 came twice. A sweep that removes every entry left 2,214 of 1,000,000 while another thread moved each once.
2. **Should one move make a large batch hold up every thread?** A new handle sent 4,000,000 puts, and another thread's reads waited at most 7 ms. With one of the puts changed to a move, they waited 1.06 s. They waited 21 ms if the handle had been used before, and about 1 s again with 300 moves. The open question in NOTES.md only asks about many moves.
3. **Should an overflow in a caller's function end the process?** The README's own `plus(_, 10)` does, on a key that holds the largest Int.
4. **Should outsiders be able to crowd one lock, even under a random seed?** Four threads that update multiples of 1,134,903,170 took four times as long as on consecutive keys.
5. **Should a shortened list of stripes hang without a message?** With the first 64 items of what `new` returns, ten puts hadn't ended after 5 s.

### What else I tried
- A minute of random calls against a plain Map: batches of up to 2,048 with any share of moves, single calls, calls on several keys, sweeps, and walks with writes between their pieces. It used 1 to 128 initial shards, limits from 1 to the largest Int, and handles carried over from other maps. Keys were consecutive, random, extreme, all in one lane, or colliding at either end of the hashes.
- A minute of such batches, single calls, sweeps and walks on eight real threads that shared a map, each with its own keys and model.
- Stopping a task by its CPU limit while it made moves, 60 times. No value was lost or doubled.
- Both of the README's examples from a separate program, both demos, and bench/main.stet with 1,000,000 keys. They ran as described, and the figures for moves matched.

## 2027-01-07, a second review, at 0446160
Two new bugs, and a case of the one above that needs no raised limit. All three are about time, and use ordinary keys and the default options. I saw no wrong answer, lost update or deadlock. The times are from a separate program that imports the package, on four cores.

### Bug 1: calls on several keys get slower as threads are added, even if they all only read
**Input.** Put `key` under each key from 0 to 999,999. Then share 200,000 calls of `get_many`, each on 60 random keys, among some threads. Nobody writes.

**Right answer.** It should take a second or two, and more threads shouldn't make it slower. SPEC.md's purpose is that threads don't spend their time waiting for a lock. README.md recommends calls on several keys for speed ("use those where you can"), and doesn't warn that they hold each other up.

**What it did.** The values were right, but four threads took over twice as long as one, and 200 took about a minute. An ordinary Map behind one lock, which also reads all 60 at one moment, took 0.3 s. A range is from two runs.

| Threads | `get_many` | 60 calls of `get` | A Map behind one lock |
|-:|-:|-:|-:|
| 1 | 2.0 to 2.7 s | 2.0 to 2.3 s | 1.3 to 1.4 s |
| 4 | **5.0 to 7.6 s** | 0.9 to 1.0 s | 0.3 s |
| 16 | **10 s** | 0.9 s | 0.3 s |
| 64 | **29 s** | 0.8 s | 0.3 s |
| 200 | **50 to 75 s** | 0.8 to 1.0 s | 0.3 to 0.4 s |

It shows with only 8 keys in a call too: with 20 million keys in the map, four threads took 3.1 s for a million such calls, and one thread 1.9 s. `update_many` does the same: with 100,000 keys in the map, 200,000 calls on 25 consecutive keys took 1.0 s on one thread, 2.3 s on four and 57 s on 200. Batches without moves held up well.

### Bug 2: taking entries out one at a time, each by a new walk, takes minutes
**Input.** On one thread, put `key` under each key from 0 to 499,999. Until the piece is empty, start a walk, call `next_piece(1)`, remove that key and drop the walk. That's the map's only way to ask for "any entry" without reading them all, as a set of pending jobs or a full cache would.

**Right answer.** It should take about a second at most. README.md says that a walk may be dropped, and gives its cost as about 60 ms for 4 million keys. It says that a removal frees no memory, but not that it makes later walks slow to start.

**What it did.** It emptied the map, but took 316 s. The time grows with the square of the number of keys.

| Keys | A new walk for each entry | One walk, also in pieces of 1 |
|-:|-:|-:|
| 100,000 | 9.6 s | 0.01 s |
| 300,000 | **80 s** | 0.03 s |
| 500,000 | **316 s** | 0.09 s |

A million keys in pieces of 100 took 10 s. A cache of 100,000 keys that evicts this way took 6.8 s for its first 100,000 evictions.

### The first review's bug also happens with the default options
**Input.** Export the keys from 0 to 19,999,999 by a walk, as above. Restore them to a new map in one step, by one `update_many` that names them in the walk's order.

**Right answer.** It should take about as long as the same call in order of key, which is 23 s.

**What it did.** It ended with the right number of keys, but took **519 s**. With 4 million keys it took 16 s against 3 s. So a cure has to cover `update_many` too, and capping `max_shard_size` wouldn't be one.

### For the owner to decide
README.md or NOTES.md names these gaps, and the first review didn't list them.
1. **Should the default seed be one that outsiders know?** Under seed 0, putting 300,000 keys that were chosen to collide in one lane took 96 s. Under another seed, the same keys took 0.26 s. Both of the README's examples use the default, and one of them stores sessions.
2. **Should a tiny limit be allowed to take so much memory?** A million consecutive keys with `max_shard_size: 1` took 1.4 GB, while `array_bytes` reported about 0.1 GB. With a limit of 2 they took 0.5 GB.
3. **Should a walk that's used under the wrong `with` end without a message?** One read 50,000 of 100,000 keys, and went on in another map that had the same keys in one shard. It returned none of the rest, which looks like a finished export.

### What else I tried
- Transfers between the same 60 accounts on 3, 16 and 200 real threads, among batches with moves, sweeps, walks and `entries`, with limits from 1 to 40 and handles replaced at random. Every total was right, and no walk gave a key twice.
- Stopping `update_many`, sweeps and `entries` by a limit on CPU time or memory, 60 times. The total held, and the map stayed usable.
- Calls on 2 million keys inside `tasks.isolated`, changes that return none or a Text, and a piece size of the largest Int.
- Nine loads against five kinds of call, on 4 and 32 threads. No call was starved.
- Up to 120 rounds of adding and expiring sessions, some with a sweep running throughout. Memory leveled off, or nearly so. After a sweep that removed 20 million keys, the process went from 379 MB to 3 MB within 6 s.
- Keys that are multiples of powers of 2, powers of 10 or units of time, the bits of floats, and packed pairs, under three seeds. None crowded a lane or a shard.
