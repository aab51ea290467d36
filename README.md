# sharded_map
A map from Ints to Ints that threads share without queuing for one lock. Its keys are divided among shards, each an open array of slots, and a shard that grows too large is split while the other threads carry on.

Add it to a program with `stet add PATH acme/sharded_map`, and then write `trusted` at the end of its line in package.stet. Stet only lets a trusted package hold several locks at once. This one uses no port but its own.

```stet
import cores
import acme/sharded_map { Handle, Shards }

fn plus(count: Int?, amount: Int) -> Int? { (count else 0) + amount }

fn swap_values(edit values: [Int?]) { values.swap(0, 1) }

fn main() {
  with Shards = sharded_map.new() {
    cores.each(4, worker => {
      var map = Handle.new()  // Each thread has its own handle.
      map.update(1, plus(_, 10))
      map.submit([:update(2, plus(_, 1)), :put(100 + worker, 0)])
    })

    var map = Handle.new()
    map.update_many([1, 2], swap_values)
    for value in map.get_many([1, 2]) { Console.print("{value else 0}") }  // 4, and then 40
  }
}
```

demo/main.stet is a larger example. Build it with `stet build demo/main.stet -o tmp/demo`.

## Calls
| A Handle's call | What it does |
|-|-|
| `get(key)` | Returns the key's value, or none. |
| `put(key, value)`, `remove(key)` | Stores or removes a value, and returns the old one. |
| `update(key, change)` | Stores what `change` makes of the key's value, and returns the old one. None stands for an absent key, so it can add and remove keys too. |
| `move(source, target)` | Stores the source's value under the target, replacing any there, and removes the source, all in one step. It returns that value, or none. Nothing changes if the source is absent or is the target. |
| `get_many(keys)` | Returns the values that the keys all had at one moment. |
| `update_many(keys, change)` | Lets `change` edit the keys' values in one step, and returns its result. It fails with `DuplicateKey` if a key is named twice. |
| `submit(operations)` | Makes a batch of `:get`, `:put`, `:remove`, `:update` and `:move`, and returns what each would have. It takes each lock once, and again only after a split, or to learn where its keys are. One key's operations keep their order, and a move counts for both of its keys. Each is one step, but the batch isn't. |
| `sweep(change)` | Stores what `change` makes of each entry's key and value, where none removes the key, and gives memory back. It returns how many entries it `visited`, `changed` to a different value and `removed`. |
| `sweep_into(change, edit removed)` | Does the same, and adds the entries that it removed to a list, with the values that they had. |
| `walk()` | Returns a Walk. Its `next_piece(max_size)` returns up to that many more entries, and none only once the walk has ended. |
| `size()`, `shard_sizes()`, `array_bytes()`, `entries()` | Look at the whole map at one moment, and hold up every other thread meanwhile. `array_bytes` is what the shards' arrays take. The entries are sorted by key. |

A `change` is a named function, with `_` for the value if it has other arguments. It runs exactly once, or in a sweep once for each visit, with its keys' locks held. **A panic in it, such as an overflow, ends the process,** so test for that and leave the value as it was.

`sharded_map.new` can take `Options { initial_shards: 64, max_shard_size: 3000, seed: 0 }`. If outsiders choose the keys, pass a random seed, as the demo does. Keys that were chosen to collide are then spread out, though they can still crowd one lock. The hash isn't a cryptographic one.

Provide the list that `new` returns as it is. If it's shortened or reordered, a call that would go wrong ends the process, with a message that says so.

## Sweeps and walks
These go over the whole map while the other threads carry on. This expires sessions, in a map from each one's id to the time when it ends, and then exports the rest.

```stet
import acme/sharded_map { Handle, Shards }

fn unless_expired(_id: Int, ends_at: Int, now: Int) -> Int? {
  if ends_at <= now { none } else { ends_at }
}

fn main() {
  with Shards = sharded_map.new() {
    var sessions = Handle.new()
    for id in 0..1000 { sessions.put(id, 1 + id % 100) }

    counts = sessions.sweep(unless_expired(_, _, 99))
    Console.print("{counts.removed} of {counts.visited} expired")  // 990 of 1000 expired

    var walk = sessions.walk()
    loop {
      piece = walk.next_piece(4)
      if piece.is_empty() { break }
      for entry in piece { Console.print("{entry.key} ends at {entry.value}") }
    }
  }
}
```

demo/expiry.stet does that while another thread renews sessions. Run it with `stet run demo/expiry.stet`.

- A key that's present from start to end is visited exactly once. One that's added or removed meanwhile is visited at most once, even if it's put back. The keys come in no particular order.
- A visit sees the value that its key has at that moment, and a sweep changes each key in one step, as `update` does.
- **Neither is a snapshot. They may see part of a change to several keys,** so a total over accounts can be wrong while money moves between them. For that, use `get_many` or `entries`. Likewise a value that's moved meanwhile may be visited under both of its keys, or under neither.
- Any number may run at once. A walk holds no lock between pieces, so you may make any call on the map there, or drop the walk. It takes about 6 KB, however large the map is.
- To take any one entry, start a walk, read a piece of 1 and remove its key. That takes about 2 µs, however many have been taken before.
- What a walk or a sweep gives can be put back in any order, into this map or another, about as fast as it went in.

## How it works
Each key falls in one of 128 *lanes*, and each lock guards a range of them. When a shard is crowded, half of its lanes move to a spare lock, with both locks held. Stet has only 128 locks to give, so a shard that's down to one lane splits into halves that share its lock. That still keeps every array small and quick to rebuild.

There's no shared directory to lock. A handle remembers which lock guards each lane, and a lock that's asked about a key that has moved says where to try next. A call on several keys asks for all of its locks at once, and if a key has moved, lets go of them all before it tries again.

`get_many` first tries with one lock at a time, which readers can share. It notes a version for each key's lock, and then reads each key if that version still stands. If it meets a write, it holds the locks together. When a handle sees that many threads are making such calls, it waits for its turn with no lock held, and calls with four or more locks run one at a time.

A move holds both of its keys' locks. In a batch, locks that moves connect form a group, which is taken at once and held while its operations are made in the caller's order. A handle that hasn't yet heard of a split counts both halves as one. It finds that out as it takes their group, and sorts that group again before it makes anything.

A shard stores each key as a hash that can be turned back into it, and keeps its entries in order of hash. So a search for an absent key ends early, and growing or splitting a shard reads and writes its slots in order.

A walk gives keys in that order too, so putting them back would bunch them up at one end of an array. Each lock measures a sample of its work, and once it has wasted as much as a rebuild would cost, it hashes its keys again under a new seed. It also remembers how far walks have found it empty, so that new ones start there.

A sweep or a walk only remembers the next hash in each lane, so splits and merges can't lose its place. After a new seed it starts that lane again, and skips the keys that it has passed. It takes a lock for one shard or one merge, and then goes on to the next lock. A sweep rebuilds each shard that it visits, and merges it with its other half if they're small enough.

## Speed
These are millions of keys a second, for four threads on four cores of a shared Xeon, with keys picked at random. To time your own machine, run `stet build bench/main.stet -o tmp/bench && tmp/bench 1000000 4`.

| Keys in the map | Call | A Map behind one lock | This map | This map, in batches of 1,024 |
|-:|-|-:|-:|-:|
| 1,000 | get | 93 | 83 | 114 |
| 1,000 | update | 10 | 22 | 71 |
| 1,000,000 | get | 14 | 29 | 68 |
| 1,000,000 | update | 3 | 20 | 47 |
| 20,000,000 | get | 8 | 10 | 36 |
| 20,000,000 | update | 2 | 9 | 29 |

In a large map, a single call spends most of its time waiting for its lock's cache line and then for its slot's. A batch or a call on several keys overlaps the waits for its slots, so use those where you can. On one thread, an ordinary Map is faster.

But **changes to several keys don't get faster with more threads,** since they hold their locks together, and reads of keys that are being written are the same. These are seconds for the same job, shared among more and more threads on four cores.

| Job | 1 thread | 4 | 64 | 200 |
|-|-:|-:|-:|-:|
| 200,000 reads of 60 keys in 1,000,000, with nobody writing | 0.9 | 0.4 | 0.5 | 1.2 |
| 1,000,000 changes to 2 keys in 100,000 | 0.25 | 0.2 | 0.5 | 0.7 |
| 200,000 changes to 25 keys in 100,000 | 0.8 | 1.9 | 1.9 | 1.9 |
| 6,400 changes to 200 keys in 1,000,000 | 0.45 | 0.9 | 2.3 | 4.7 |

Up to 60 keys a call, expect two to three times as long as on one thread, and now and then four. From about 80 keys, 200 threads can take ten times as long or more. So keep such calls to about one thread for each core, or use a batch if its keys needn't change together.

A batch with moves is slower, and **one with many holds up the other threads while it runs,** since about a hundred moves between random keys connect most of the locks. In the same test with 1,000,000 keys, batches of 1,024 updates go at half their speed if 1 to 30 are moves. With 100 they're down to 2.6 million operations a second, and with only moves to 1.8, where single moves reach 5.5. So where threads compete, keep to a few dozen moves in a batch. One batch of 100,000 moves takes about 35 ms, and one of 10 million about 7 s. With one move among 4 million puts, another thread's longest wait is about 5 ms, whether or not the handle is new.

bench/load.stet times a mixed load. Four threads add 4 million keys in about 0.4 s, and then work through 80 million more, by every kind of call on keys, in 5.5 to 6 s.

Sweeping 4 million keys takes about 60 ms, and so does walking them in pieces of 1,000. Another thread's longest wait meanwhile is about 0.1 ms, or 0.7 ms if all of the keys share one lock. After merges, a sweep also updates and shrinks the lock's index in one go, which takes longer the more shards there are. That only shows with a small limit and millions of keys under one lock: 4 million with a limit of 16 held it for up to 5 ms, and 2 million with a limit of 2 for 120 ms.

Restoring 4 million keys in a walk's order takes about 0.7 s, against 0.9 s in order of key. A new seed holds a lock while all of its keys are rebuilt. In a restore to an empty map that's a few hundred keys. It's about 3 ms in a full map of 4 million, but 0.4 s if 2 million keys share one lock and one shard. Evicting from such a shard by new walks also takes longer, about 7 µs a key.

## Memory
A slot is 9 to 16 bytes: eight for its key, and as many as the largest value that its shard has held since its last sweep needs. With the default options, a large map that has only grown has about 1.3 to 1.7 slots for each key. The mixed load peaks at 72 MB with values of around a million, and at 110 MB with values that take all eight bytes.

**A tiny limit costs memory.** A million keys took 1.4 GB with a limit of 1, and 0.5 GB with a limit of 2, most of which `array_bytes` doesn't count.

Removing a key frees nothing, but any sweep does, even one that keeps everything, and so does a new seed, which many walks over a nearly empty map will bring. After a sweep during which nobody else wrote:
- Two halves of a shard that share a lock have been merged if together they hold at most half the limit, and so on upward. Shards with separate locks stay separate.
- The arrays have at most three slots for each key, plus 16 for each shard.

Both hold for colliding keys too. Those can keep a lock's index from shrinking, which `array_bytes` doesn't count. It takes at most 1 KB for each of the most shards that the lock has had.

Expiring 99% of 4 million keys takes the arrays from 50 MB in 2,048 shards to 0.5 MB in 128, and the peak stays at 56 MB. With limits from 16 to 500, a sweep that keeps most keys raised the peak by up to 30%, though the arrays shrank. The allocator seems to be slow to reuse the memory of small arrays for ones of another size.

## What's proved
A proof can't see through a lock, so the proofs are in two parts: what happens under one lock, and what a handle asks of the locks. **That these add up to one map while threads run is only tested,** and so is that a move, a split or a call on several keys holds all of its locks throughout. The proofs are about calls that return, and none says how long a call takes. The claims are beside the code, and most of their lemmas are in proofs/.

**Under one lock**
- A read returns what was last stored under its key. A put, removal or update returns the old value, stores what it should and changes no other key, even if it widens, grows or splits the shard. A lock that doesn't answer for the key refuses, and changes nothing.
- The same goes for each operation of a batch. A lock makes them in the order that it's given them, and only stops early at a key that isn't its own, or for a split.
- In a move, the source's lock returns the source's value and removes it, and changes no other key. If the source is absent or is the target, it changes no value at all.
- A key comes back from its hash under any seed, and every lock of the map starts with the seed that you passed.
- A new seed changes no key's value.
- No key's value changes while its lock's version stands, and a version isn't used again. A read at a version gives the key's value, and is refused exactly if that version has ended or the key isn't that lock's.
- Every shard keeps its entries in order of hash, where a search will find them, and counts them correctly. No value is stored in a slot that's too narrow for it, and no array is more than 80% full, give or take a key.
- Each key is the job of exactly one lock in a new map. A split onto a spare lock keeps that true, and moves each entry with its key.
- A lock asks for a split exactly when it has more keys than the limit and a lock to spare. With none to spare, no call leaves one of its shards over the limit, unless the split would take its index past 256 positions for each of the most shards that it has had.
- A walk's step gives each key that it passes once, with its value, and no other. It gives no more than it was asked for.
- A sweep's step stores what `change` makes of each key that it passes, and touches no other. It returns exactly the entries that it removed, each once, with the values that they had.
- Rebuilding a shard, merging two and shrinking the index change no key's value.
- A step passes no key that its sweep or walk has passed before, and neither ends until it has passed every key. Splits, merges and new seeds between steps keep that true. That's proved of one step or one split at a time, with the whole map in view.

**In a handle**
- `get` returns the answer of a lock that answered for its key. `put`, `remove` and `update` are made by exactly one lock, however many refuse first, and return its answer.
- `move` has the source's lock do its part exactly once, and returns that lock's answer. If a value left the source, it then puts just that value under the target. It writes nothing else.
- `submit` has each operation made exactly once, those on one key in the order given, and returns the answers that the locks gave. A move counts for both of its keys, and is made as `move` makes it.
- When a batch sorts its locks into groups to hold together, a move's two locks are in one group, and no lock that the handle knows is in two.
- `get_many` returns the values that it read in one pass over its keys. If it read by versions, it found them all before it read any key.
- `update_many` has the values that it read changed once, and stores the new ones under the same keys. The one line that calls your `change` is only tested. The call is refused exactly when it names a key twice, and then reports such a key and writes nothing.
- The list of locks for several keys has the lock that the handle expects for each, in rising order, with none twice and no others. A call that waits its turn may then add lock 0, which keeps that order. Taking them in order is left to Stet's runtime.
- Those calls change no value in any other way, except to split. Whatever a split takes from one lock is handed to the spare one.
- A call that's asked for a split goes on until that lock, and each half that the call makes, has said that it needs none. `update_many`, `move` and a batch with moves do that for each lock in their list.
- Each step of a sweep or a walk starts at its saved place, and saves where it stopped. A piece is all that its steps read, and is only short once the walk has ended. After that, every piece is empty.
- A sweep goes on to the end, adds up what its steps report, and on request hands back just what they removed. That the short `sweep` and `sweep_into` pass their arguments on is only tested.

## What's only tested
- The whole map gives a plain Map's answers, on generated calls and options. For `size`, `shard_sizes`, `array_bytes` and `entries`, no proof says what they return. The counts of a sweep's visits and changes are only proved for a shard's entries once they're copied out.
- No update is lost, changes to several keys are seen whole, and nothing deadlocks, while shards split. Simulated threads run generated calls in many orders, and their answers have to fit some order of the same calls on a plain Map. test/stress.stet checks these rules on eight real threads, with up to three million keys.
- A move is seen whole, and of several threads that move one key, just one gets its value. That's checked on simulated threads. test/move.stet races moves on six real ones, and sends one batch of six million operations.
- Sweeps and walks visit each key once and lose no update while other threads write, split, merge and bring new seeds, and they end. That's checked on simulated threads, and by test/sweep.stet on up to six real ones.
- A sweep makes every merge that's due and no other, and leaves at most three slots for each key plus 16 for each shard. It and a walk take a lock anew for each shard.
- Unless a split comes meanwhile, a single call finds its key's lock within nine tries, and a call on several keys wastes at most one pass over them. A batch takes each lock once, in rising order. One with moves does so a group at a time, once its handle knows the locks, and only holds together locks that its moves connect, whatever its handle remembers.
- Ordinary keys leave every shard within its limit, if that's more than a few keys.
- Searches are short, and keys that were chosen to collide under one seed are spread out under another. Slots are no wider than the largest value that their shard has held needs, and a shard of 1,500 to 6,000 keys that has only grown has at most 1.7 slots for each.
- Keys in order of hash bring a new seed, and ordinary ones don't. test/speed.stet and slow/threads.stet time restores, taking any entry, a new handle's batch and calls on up to 200 threads, and allow each four times its usual time.
- With a shortened or reordered list, each kind of call answers rightly or ends the process. test/wrong_list.sh tries that.

The figures for time and peak memory were measured by hand.

Array indexes, and that a call on several keys holds the lock of each, are checked at run time wherever the compiler couldn't prove them. That no lock refuses a write partway through `update_many`, a move or a batch with moves isn't proved either. It's checked on every call, and a refusal would end the process.

## Where tests go
| Place | What belongs there |
|-|-|
| NAME.tests, beside NAME.stet | Tests of that file, which can see its private names and count the calls that reach the locks. |
| tests/ | Tests that import the package and see only what a user does. The model that it's compared with is here. |
| test/ | Scripts for what only a built program shows: real threads, large maps, times and exit codes. `stet test --scripts` runs them. The programs that the shell scripts start are in test/programs/. |
| slow/ | Scripts that take over a minute, which you run by hand. |
| test/helpers/ | Whatever several of those share, or share with bench/. |
