# Reviews

## 2027-01-07, at 8bf9fbb
One bug, which is about time. I saw no wrong answer, lost update or deadlock.

### Bug: putting back what a walk exported takes minutes, if the shard limit is raised
**Input.** On one thread, make a map with `Options { max_shard_size: 100_000 }` and put `key` under each key from 0 to 19,999,999. Export it as the README does, by `next_piece(1000)`. Then `put` those entries, in the order that they came in, into a new map with the same options. That's an ordinary copy, or a restore from a backup.

**Right answer.** It should take a few seconds, as the same entries do in order of key. These are ordinary keys and allowed options. README.md says that a walk's keys come in no particular order and that searches are short, and warns only of keys that were chosen to collide.

**What it did.** It ended with the right number of keys, but took 226 s and not 6.6 s. A higher limit makes it worse. The default limit only costs up to three times as long.

| Keys | `max_shard_size` | `initial_shards` | In order of key | In the walk's order | In that order, under another seed |
|-:|-:|-:|-:|-:|-:|
| 20,000,000 | 1,000,000 | 64 | 6.1 s | **310 s** | 5.1 s |
| 20,000,000 | 100,000 | 64 | 6.6 s | **226 s** | 4.9 s |
| 4,000,000 | 1,000,000 | 8 | 0.9 s | **96 s** | 0.9 s |
| 4,000,000 | 100,000 | 64 | 1.0 s | 15 s | 0.8 s |
| 4,000,000 | 3,000 (default) | 64 | 1.1 s | 1.6 s | 0.8 s |
| 1,000,000 | 3,000 (default) | 64 | 0.17 s | 0.47 s | 0.15 s |

It also happens within one map, where the caller can't pick another seed. With 4,000,000 keys and a limit of 100,000, removing them all by `sweep_into` and putting that list back takes 11 s. With the default options, the same number of keys in the reverse of the walk's order take 5.8 s.

### For the owner to decide
README.md or NOTES.md names each of these gaps. I tried them, and each could hurt a user.
1. **Should a sweep or a walk be able to miss a value that's being moved?** A session that gets a new id can be left out of an export, or outlive a sweep that signs everyone out. Of 1,000 values that were moved halfway through a walk, 11 were missing and 12 came twice. A sweep that removes every entry left 2,214 of 1,000,000 while another thread moved each once.
2. **Should one move make a large batch hold up every thread?** A new handle sent 4,000,000 puts, and another thread's reads waited at most 7 ms. With one of the puts changed to a move, they waited 1.06 s. They waited 21 ms if the handle had been used before, and about 1 s again with 300 moves. The open question in NOTES.md only asks about many moves.
3. **Should an overflow in a caller's function end the process?** The README's own `plus(_, 10)` does, on a key that holds the largest Int.
4. **Should outsiders be able to crowd one lock, even under a random seed?** Four threads that update multiples of 1,134,903,170 took four times as long as on consecutive keys.
5. **Should a shortened list of stripes hang without a message?** With the first 64 items of what `new` returns, ten puts hadn't ended after 5 s.

### What else I tried
- A minute of random calls against a plain Map: batches of up to 2,048 with any share of moves, single calls, calls on several keys, sweeps, and walks with writes between their pieces. It used 1 to 128 initial shards, limits from 1 to the largest Int, and handles carried over from other maps. Keys were consecutive, random, extreme, all in one lane, or colliding at either end of the hashes.
- A minute of such batches, single calls, sweeps and walks on eight real threads that shared a map, each with its own keys and model.
- Stopping a task by its CPU limit while it made moves, 60 times. No value was lost or doubled.
- Both of the README's examples from a separate program, both demos, and bench/main.stet with 1,000,000 keys. They ran as described, and the figures for moves matched.
