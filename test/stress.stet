// Runs real threads against one map while its shards split, and checks that nothing is lost, that
// no change is seen half made and that nothing deadlocks. There are more threads than most machines
// have cores, so some are paused while they hold a lock.
import cores
import random
import sharded_map { Entry, Handle, Operation, Options, Shards }
import ./helpers/changes { add_one_to_all, plus, transfer }
import ./helpers/checks { ensure }

const thread_count = 8
const account_count = 12
const opening_balance = 1000

// Adds 1 to each counter, by single calls or by a batch, and moves money about in between. The
// counters' keys count up from 0, and the accounts' down from -1.
fn work(thread: Int, counter_count: Int, accounts: [Int]) {
  var map = Handle.new(), rng = random.new(thread)
  for start in 0..counter_count by 100 {
    if rng.below(2) == 0 {
      for key in start..start + 100 { map.update(key, plus(_, 1)) }
    } else {
      map.submit(List<Operation>.filled_by(100, n => :update(start + n, plus(_, 1))))
    }

    from = rng.below(account_count)
    to = (from + 1 + rng.below(account_count - 1)) % account_count
    map.update_many([accounts[from], accounts[to]], transfer(_, rng.below(50)))
    total = map.get_many(accounts).sum(balance => balance else 0)
    ensure(total == account_count * opening_balance, "a transfer is seen whole")
  }
}

fn check_one_map(counter_count: Int, options: Options) {
  accounts = List.filled_by(account_count, n => -1 - n)
  with Shards = sharded_map.new(options) {
    var map = Handle.new()
    for account in accounts { map.put(account, opening_balance) }
    cores.each(thread_count, thread => work(thread, counter_count, accounts))

    counters = map.entries().filter(entry => entry.key >= 0)
    ensure(counters.size == counter_count, "no key is lost")
    ensure(counters.all(counter => counter.value == thread_count), "no update is lost")
    ensure(map.shard_sizes().all(size => size <= options.max_shard_size), "crowded shards split")
  }
}

// Each of 64 threads keeps changing the same 150 keys together, and reading them.
fn check_wide_changes() {
  keys = List.filled_by(150, key => key)
  with Shards = sharded_map.new() {
    cores.each(64, _ => {
      var map = Handle.new()
      for _ in 0..100 {
        map.update_many(keys, add_one_to_all)
        seen = map.get_many(keys)
        ensure(seen[0] is not none and seen == List.filled(150, seen[0]), "a change is seen whole")
      }
    })

    ensure(Handle.new().entries() == keys.map(key => Entry { key, value: 6400 }), "none is lost")
  }
}

fn main() {
  // Only a young map has locks to spare, so it takes many to race those splits.
  for seed in 0..200 {
    check_one_map(3000, Options { initial_shards: 1, max_shard_size: 16, seed })
  }

  check_one_map(3_000_000, Options {})
  check_wide_changes()
}
