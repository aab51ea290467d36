# sharded_map
This package is a map from Ints to Ints that threads can share without queuing for one lock. It suits counters, balances or sessions that many threads update at once. Its keys are divided among shards under up to 128 locks, and a shard that grows too large is split while the other threads carry on. On one thread, an ordinary Map is faster.

## Using it
Add it to a program with `stet add PATH acme/sharded_map`, and then write `trusted` at the end of its line in package.stet, since Stet only lets a trusted package hold several locks at once. It uses no port but its own.

Provide a map around the call that starts your threads, and give each thread a Handle to keep. A handle always reaches the map of the nearest `with`.

```stet
import cores
import acme/sharded_map { Handle, Shards }

fn plus(count: Int?, amount: Int) -> Int? { (count else 0) + amount }

fn swap_values(edit values: [Int?]) { values.swap(0, 1) }

fn main() {
  with Shards = sharded_map.new() {
    cores.each(4, worker => {
      var map = Handle.new()  // Each thread has its own handle.
      map.update(1, plus(_, 10))
      map.submit([:update(2, plus(_, 1)), :put(100 + worker, 0)])
    })

    var map = Handle.new()
    map.update_many([1, 2], swap_values)
    for value in map.get_many([1, 2]) { Console.print("{value else 0}") }  // 4, and then 40
  }
}
```

| A Handle's call | What it does |
|-|-|
| `get(key)` | It returns the key's value, or none. |
| `put(key, value)`, `remove(key)` | These store or remove a value, and return the old one. |
| `update(key, change)` | It stores what `change` makes of the key's value, and returns the old one. None stands for an absent key, so it can add and remove keys too. |
| `move(source, target)` | It moves the source's value to the target in one step, replacing any there, and returns that value. It returns none if the source is absent. |
| `get_many(keys)` | It returns the values that the keys all had at one moment. |
| `update_many(keys, change)` | It lets `change` edit the keys' values in one step, and returns its result. It fails with `DuplicateKey` if a key is named twice. |
| `submit(operations)` | It makes a batch of `:get`, `:put`, `:remove`, `:update` and `:move`, and returns their answers. Each is one step, but the batch isn't. One key's operations keep their order, and a move counts for both of its keys. |
| `sweep(change)` | It stores what `change` makes of each entry's key and value, where none removes the key. It returns how many entries it `visited`, `changed` to a different value and `removed`. |
| `sweep_into(change, edit removed)` | It does the same, and adds the entries that it removed to a list, with the values that they had. |
| `walk()` | It returns a Walk, whose `next_piece(max_size)` gives up to that many more entries. Its pieces are empty once it has ended, and not before. |
| `size()`, `shard_sizes()`, `array_bytes()`, `entries()` | These look at the whole map at one moment, and hold up every other thread meanwhile. The entries are sorted by key. |

A `change` is a named function that can't fail, with `_` for the value if it has other arguments. It runs exactly once, or in a sweep once for each visit, with its keys' locks held.

`sharded_map.new` can take options, whose defaults are `Options { initial_shards: 64, max_shard_size: 3000, seed: 0 }`.

### Sweeps and walks
These go over the whole map while the other threads carry on. This example expires sessions, in a map from each one's id to the time when it ends, and then exports the rest.

```stet
import acme/sharded_map { Handle, Shards }

fn unless_expired(_id: Int, ends_at: Int, now: Int) -> Int? {
  if ends_at <= now { none } else { ends_at }
}

fn main() {
  with Shards = sharded_map.new() {
    var sessions = Handle.new()
    for id in 0..1000 { sessions.put(id, 1 + id % 100) }

    counts = sessions.sweep(unless_expired(_, _, 99))
    Console.print("{counts.removed} of {counts.visited} expired")  // 990 of 1000 expired

    var walk = sessions.walk()
    loop {
      piece = walk.next_piece(4)
      if piece.is_empty() { break }
      for entry in piece { Console.print("{entry.key} ends at {entry.value}") }
    }
  }
}
```

They visit keys in no particular order, and see the value that each has at that moment. A key that's present throughout is visited exactly once, and one that's added or removed meanwhile at most once. A sweep changes each key in one step, as `update` does. Any number may run at once. A walk holds no lock between pieces, so you may make any call there, or drop it.

There are larger examples in demo/. Run one with `stet run demo/main.stet` or `stet run demo/expiry.stet`.

## Warnings
- **A panic in a `change`, such as an overflow, ends the process,** even inside `tasks.isolated`. So test for that, and leave the value as it was.
- **A sweep or a walk isn't a snapshot.** It may see part of a change to several keys, so a total over accounts can be wrong, and a value that's being moved may be visited twice or missed. Use `get_many` or `entries` where that matters.
- **If outsiders choose the keys, pass a random seed,** as demo/main.stet does. Keys that were chosen to collide are then spread out, though they can still all fall under one lock. The hash isn't a cryptographic one.
- **`new` returns a list, which you have to provide as it is.** If it's shortened or reordered, a call that would go wrong ends the process, with a message that says so.

## Speed
All of these figures were measured by hand on four cores of a shared Xeon, where times vary by a third between runs. This table gives millions of random keys a second, on four threads. To time your own machine, run `stet build bench/main.stet -o tmp/bench && tmp/bench 1000000 4`.

| Keys in the map | Call | A Map behind one lock | This map | In batches of 1,024 |
|-:|-|-:|-:|-:|
| 1,000 | get | 85 to 100 | 65 to 85 | 75 to 115 |
| 1,000 | update | 9 to 10 | 18 to 22 | 50 to 70 |
| 1,000,000 | get | 14 to 19 | 25 to 40 | 55 to 70 |
| 1,000,000 | update | 3 to 4 | 17 to 20 | 35 to 45 |
| 20,000,000 | get | 8 to 14 | 10 to 18 | 35 to 40 |
| 20,000,000 | update | 2 to 4 | 9 to 12 | 28 to 35 |

So use batches where you can. But **a batch with many moves holds up the other threads,** since it holds together all of the locks that its moves connect. A few dozen moves halve the speed of a batch of 1,024, and from about a hundred it's slower than single moves. One batch of 100,000 moves takes 35 to 50 ms, and one of 10 million takes 6 to 7 s.

**Changes to several keys get slower with more threads,** and so do reads of several keys that are being written. Keep large ones to about one thread for each core, since from about 80 keys a call, 200 threads can take ten times as long as one, or more. This table gives the seconds for one job, shared among more and more threads.

| Job | 1 thread | 4 | 64 | 200 |
|-|-:|-:|-:|-:|
| 200,000 reads of 60 keys, with nobody writing | 0.8 to 1.0 | 0.4 to 0.5 | 0.5 | 1.1 to 1.4 |
| 1,000,000 changes to 2 keys | 0.2 to 0.3 | 0.2 | 0.4 to 0.5 | 0.4 to 0.7 |
| 200,000 changes to 25 keys | 0.7 to 0.9 | 1.6 to 1.9 | 1.7 to 2.0 | 1.7 to 4.3 |
| 6,400 changes to 200 keys | 0.3 to 0.5 | 0.7 to 0.9 | 2.3 to 2.6 | 4.7 to 5.3 |

Sweeping or walking 4 million keys takes 35 to 70 ms, and holds up another thread for under 1 ms. Taking any one entry, by a new walk with a piece of 1, takes 2 to 3 µs however many have been taken before. What a walk or a sweep gives can be put back in any order, about as fast as it went in.

Longer pauses come when a lock rebuilds its keys under a new seed, which it does if they bunch up. That takes about 3 ms in a map of 4 million keys, but 0.4 s if 2 million share one lock and one shard. With a limit of 2, a sweep of 2 million keys under one lock held it for 120 ms.

## Memory
A slot takes 9 to 16 bytes, depending on the largest value in its shard, and a large map that has only grown has about 1.3 to 1.7 slots for each key. With 4 million keys, bench/load.stet peaks at 72 MB, or at 110 MB with the largest values. A walk takes about 6 KB, however large the map is.

**Removing a key frees nothing, but any sweep does,** even one that keeps everything, and so may many walks over a nearly empty map. Expiring 99% of 4 million keys takes the arrays from 50 MB to 0.5 MB. With limits from 16 to 500, a sweep that kept most keys raised the process's peak by up to 30%.

**A tiny limit costs memory.** A million keys took 1.4 GB with a `max_shard_size` of 1, and 0.5 GB with one of 2. `array_bytes` only counts the shards' arrays, and so misses most of that.

## What's proved
A proof can't see through a lock, so the proofs cover what happens under one lock, and what a handle asks of the locks. **That these add up to one map while threads run is only tested.** The proofs are about calls that return, and none says how long a call takes.

Under one lock, these are proved:
- A read returns what was last stored under its key. A put, removal or update, alone or in a batch, returns the old value, stores what it should and changes no other key. A lock refuses a key that isn't its own.
- Each key belongs to exactly one lock, in a new map and after a split. Splitting, merging, rebuilding and a new seed change no key's value.
- A lock asks for a split exactly when it's over the limit and has a lock to spare. With none to spare, it splits its own shards, unless colliding keys or a tiny limit would make its index too large.
- A step of a walk gives each key that it passes once, with its value. A step of a sweep stores what `change` makes of each, touches no other key, and returns exactly what it removed.
- No step passes a key that its sweep or walk has passed before, and neither ends until it has passed every key, even if shards split, merge or get a new seed between steps.

In a handle, these are proved:
- `get` returns the answer of a lock that accepted its key. A put, a removal, an update and each operation of a batch are made exactly once, and a batch keeps their order on each key.
- A move takes the value from its source once, puts just that value under the target, and writes nothing else.
- `get_many` returns the values that it read in one pass over its keys. If it doesn't hold their locks together, it notes each lock's version first, and no value changes while a version stands.
- `update_many` has the values that it read changed once, and stores the new ones under the same keys. It's refused exactly when it names a key twice, and then writes nothing.
- A call on several keys lists their locks in rising order. Taking them in that order is left to Stet's runtime.
- A call that's asked for a split goes on until that lock, and each half that the call makes, needs none.
- Each step of a sweep or a walk starts where its saved place says. A piece is all that its steps read, and a sweep reports and hands back all that its steps did.

## What's only tested
- The whole map gives a plain Map's answers, on generated calls and options. That's the only check on what `size`, `shard_sizes`, `array_bytes` and `entries` return, on a sweep's counts of visits and changes for the whole map, and on the few lines that pass your `change` on in `update_many` and the sweeps.
- No update is lost, moves and changes to several keys are seen whole, sweeps and walks visit each key once, and nothing deadlocks. Simulated threads check these in many orders, and scripts check them on real threads, with up to 200 threads or 4 million keys.
- A call soon finds its keys' locks, and a batch then takes each lock once unless a shard splits.
- Ordinary keys leave every shard within its limit, searches stay short, and a sweep gives back the memory that it should.
- A wrong list or a panic in a `change` ends the process, as the warnings say.
- Restores, taking any entry and calls on many threads take at most four times their usual time.

Some array indexes are checked at run time, and so is that a call on several keys holds the lock of each, and that no lock refuses it partway through.

## Working on it
sharded_map.stet has the map and its main calls. Each other source file begins by saying what it's for, and stripe.stet and routes.stet are the ones to read next. The claims are beside the code, and most of their lemmas are in proofs/. NOTES.md has the rules that a change must keep. Check one with `stet prove --thorough` and `stet test --thorough --scripts`.

| Place | What belongs there |
|-|-|
| NAME.tests, beside NAME.stet | These test that file, and can see its private names and count the calls that reach the locks. |
| tests/ | These import the package and see only what a user does. The model that it's compared with is here. |
| test/ | These scripts check what only a built program shows, such as real threads, large maps, times and exit codes. `stet test --scripts` runs them. The programs that the shell scripts start are in test/programs/. |
| slow/ | These scripts take over a minute, so you run them by hand. |
| test/helpers/ | These are the helpers that several tests, scripts or benchmarks share. |
