// Four tellers share one map of account balances. They open accounts in batches, pay a bonus into
// one account that they all use, and move money about. The map splits its shards as it fills.
import cores
import random
import sharded_map { Handle, Operation, Options, Shards }

const teller_count = 4
const accounts_per_teller = 5000
const account_count = teller_count * accounts_per_teller
const bonus_account = -1

// The map calls functions like these two with its locks held. None means that a key is absent.
fn deposit(balance: Int?, amount: Int) -> Int? { (balance else 0) + amount }

fn transfer(edit balances: [Int?], amount: Int) -> Bool {
  [some(from), some(to)] = balances else return false
  if from < amount { return false }
  (balances[0], balances[1]) = (from - amount, to + amount)
  true
}

fn work(teller: Int) {
  var accounts = Handle.new()  // Each thread has its own handle.

  first = teller * accounts_per_teller
  accounts.submit(List<Operation>.filled_by(accounts_per_teller, n => :put(first + n, 100)))

  var rng = random.new(teller)
  for _ in 0..1000 {
    accounts.update(bonus_account, deposit(_, 1))

    from = rng.below(account_count)
    to = rng.below(account_count)
    if from != to { _ = accounts.update_many([from, to], transfer(_, 30)) }
  }
}

fn main() {
  // A random seed keeps outsiders from choosing keys that collide.
  options = Options { initial_shards: 1, seed: Random.below(Int.max_value()) }
  with Shards = sharded_map.new(options) {
    cores.each(teller_count, work)

    var accounts = Handle.new()
    balances = accounts.entries().filter(entry => entry.key != bonus_account)
    Console.print("{balances.size} accounts hold {balances.sum(entry => entry.value)} in all")
    Console.print("the bonus account has {accounts.get(bonus_account) else 0}")
    Console.print("one shard has become {accounts.shard_sizes().size}")
  }
}
