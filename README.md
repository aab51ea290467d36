# sharded_map
A map from Ints to Ints that threads share without queuing for one lock. Its keys are divided among shards, each an open array of slots, and a shard that grows too large is split while the other threads carry on.

Add it to a program with `stet add PATH acme/sharded_map`, and then write `trusted` at the end of its line in package.stet. Stet only lets a trusted package hold several locks at once. This one uses no port but its own.

```stet
import cores
import acme/sharded_map { Handle, Shards }

fn plus(count: Int?, amount: Int) -> Int? { (count else 0) + amount }

fn swap_values(edit values: [Int?]) { values.swap(0, 1) }

fn main() {
  with Shards = sharded_map.new() {
    cores.each(4, worker => {
      var map = Handle.new()  // Each thread has its own handle.
      map.update(1, plus(_, 10))
      map.submit([:update(2, plus(_, 1)), :put(100 + worker, 0)])
    })

    var map = Handle.new()
    map.update_many([1, 2], swap_values)
    for value in map.get_many([1, 2]) { Console.print("{value else 0}") }  // 4, and then 40
  }
}
```

demo/main.stet is a larger example. Build it with `stet build demo/main.stet -o tmp/demo`.

## Calls
| A Handle's call | What it does |
|-|-|
| `get(key)` | Returns the key's value, or none. |
| `put(key, value)`, `remove(key)` | Stores or removes a value, and returns the old one. |
| `update(key, change)` | Stores what `change` makes of the key's value, and returns the old one. None stands for an absent key, so it can add and remove keys too. |
| `get_many(keys)` | Returns the values that the keys all had at one moment. |
| `update_many(keys, change)` | Lets `change` edit the keys' values in one step, and returns its result. It fails with `DuplicateKey` if a key is named twice. |
| `submit(operations)` | Makes a batch of `:get`, `:put`, `:remove` and `:update`, and returns what each would have. It takes each lock once, and again only after a split. One key's operations keep their order, but the batch isn't one step. |
| `size()`, `shard_sizes()`, `entries()` | Look at the whole map at one moment, and hold up every other thread meanwhile. The entries are sorted by key. |

A `change` is a named function, with `_` for the value if it has other arguments. It runs exactly once, with its keys' locks held. **A panic in it, such as an overflow, ends the process,** so test for that and leave the value as it was.

`sharded_map.new` can take `Options { initial_shards: 64, max_shard_size: 3000, seed: 0 }`. If outsiders choose the keys, pass a random seed, as the demo does. They can then still crowd one lock, but can't make its searches long.

## How it works
Each key falls in one of 128 *lanes*, and each lock guards a range of them. When a shard is crowded, half of its lanes move to a spare lock, with both locks held. Stet has only 128 locks to give, so a shard that's down to one lane splits into halves that share its lock. That still keeps every array small and quick to rebuild.

There's no shared directory to lock. A handle remembers which lock guards each lane, and a lock that's asked about a key that has moved says where to try next. A call on several keys asks for all of its locks at once, and if a key has moved, lets go of them all before it tries again.

A shard stores each key as a hash that can be turned back into it, and keeps its entries in order of hash. So a search for an absent key ends early, and growing or splitting a shard reads and writes its slots in order.

## Speed
These are millions of keys a second, for four threads on four cores of a shared Xeon, with keys picked at random. To time your own machine, run `stet build bench/main.stet -o tmp/bench && tmp/bench 1000000 4`.

| Keys in the map | Call | A Map behind one lock | This map | This map, in batches of 1,024 |
|-:|-|-:|-:|-:|
| 1,000 | get | 93 | 83 | 114 |
| 1,000 | update | 10 | 22 | 71 |
| 1,000,000 | get | 14 | 29 | 68 |
| 1,000,000 | update | 3 | 20 | 47 |
| 20,000,000 | get | 8 | 10 | 36 |
| 20,000,000 | update | 2 | 9 | 29 |

In a large map, a single call spends most of its time waiting for its lock's cache line and then for its slot's. A batch or a call on several keys overlaps the waits for its slots, so use those where you can. On one thread, an ordinary Map is faster.

bench/load.stet times a mixed load. Four threads add 4 million keys in about 0.4 s, and then work through 80 million more, by every kind of call on keys, in 5.5 to 6 s.

## Memory
A slot is 9 to 16 bytes: eight for its key, and as many as the largest value that its shard has held needs. With the default options, a large map that has only grown has about 1.3 to 1.7 slots for each key. The mixed load peaks at 72 MB with values of around a million, and at 110 MB with values that take all eight bytes.

## What's proved
- When a shard splits onto a new lock, each of its keys becomes the job of exactly one of the two locks. That the entries move with them is only tested.
- A single call reads or writes a key only under a lock that answers for it. Any other lock refuses, and changes nothing. For batches, that's only tested.
- A call on several keys lists its locks in rising order, with none twice. Taking them in order is left to Stet's runtime.
- `update_many` is refused exactly when it names a key twice, and then writes nothing. Otherwise it makes one write for each key. That it writes the right values is only tested.

## What's only tested
- The map gives a plain Map's answers, on generated calls and options. That includes getting each key back from its hash, and keeping values of every size as a shard's slots widen.
- No update is lost, changes to several keys are seen whole, and nothing deadlocks, while shards split. Simulated threads run generated calls in many orders, and their answers have to fit some order of the same calls on a plain Map. test/stress.stet checks these rules on eight real threads, with up to three million keys.
- A batch takes each lock once, in rising order, and crowded shards are split.

Array indexes, and that a call on several keys holds the lock of each, are checked at run time wherever the compiler couldn't prove them.
