// How a call on several keys waits for its locks. None of this affects an answer.
//
// A thread that waits for one lock while it holds others makes more threads wait, and they hold
// locks too. Stet wakes all of a lock's waiters at once, and all but one go back to sleep. With
// more threads than cores, nearly all of the time can go to that. So under such contention, a call
// first waits as a reader, with nothing held, until no other call is going for its locks.

part of sharded_map

// The first lock in the order. Its stripe also counts the handles that check in.
const gate = 0

// Calls with more locks than this would mostly wait for each other anyway. Under contention they
// all take the gate too, and so run one at a time.
const max_locks_without_gate = 3

// A call on more keys than this holds its locks for so long that their waiters all go to sleep
// anyway. Each look at a lock would then cost it another wait.
const max_keys_to_stand_back = 100

// A call stops standing back once it has seen others go first this many times.
const max_times_overtaken = 100

// A handle checks in each time that its calls have named this many keys. If many others have done
// so meanwhile, there are many threads or it was kept off its core. It then expects contention for
// a good while. Without it, standing back would only slow it down.
const keys_per_check_in = 256
const max_calm_check_ins = 32
const keys_to_stay_wary = 65_536

// What a handle knows of how many threads are making calls on several keys.
type Lookout {
  keys_to_check_in: Int = 0,
  last_check_in: u32 = 0,
  // It expects contention until its calls have named this many more keys.
  wary_keys_left: Int = 0,
}

// Notes a call on this many keys, and returns whether it should expect contention.
inline fn Lookout.expects_contention(edit self, key_count: Int) -> Bool {
  @keys_to_check_in -= key_count
  if @keys_to_check_in < 0 {
    check_in = Shards.check_in(gate)
    if check_in -% @last_check_in > max_calm_check_ins { @wary_keys_left = keys_to_stay_wary }
    (@keys_to_check_in, @last_check_in) = (keys_per_check_in, check_in)
  }

  if @wary_keys_left <= 0 { return false }
  @wary_keys_left -= key_count
  true
}

// How a call waits for its locks under contention.
table Waiting   | stands_back: Bool | counts_turn: Bool {
  // For `get_many` and `update_many`, which can hold many locks for a long time.
  in_turn       | true              | true
  // For a move, which is soon over. Having others stand back for it measured about 15% slower.
  behind_others | true              | false
  // For a batch, which would wait again for each of its groups. That measured slower too.
  at_once       | false             | false
}

// The locks that a handle's current call has to take, and its place in the line for them.
type Lineup {
  locks: List<Int> = [],
  // The call counts its turn at this many of them, from the first.
  counting: Int = 0,
  lookout: Lookout = Lookout {},
}

// Lists the locks of some keys, and under contention waits until the call is likely to get them. No
// lock may be held.
inline fn Lineup.join(edit self, keys: [Int], routes: Routes, waiting: Waiting) {
  claim every key in keys { @locks.has(routes.lock_for(key)) }
  claim every at in 1..@locks.size { @locks[at - 1] < @locks[at] }
  claim never uses Shards except [Shards.check_in, Shards.turn_count]

  routes.list_locks(keys, edit @locks)
  @counting = 0
  if not waiting.stands_back or keys.size > max_keys_to_stand_back { return }
  if not @lookout.expects_contention(keys.size) { return }

  is_gated = @locks.size > max_locks_without_gate
  if is_gated and @locks[0] != gate { @locks.insert(0, gate) }
  contested = if is_gated { 1 } else { @locks.size }
  stand_back(@locks[..contested])
  if waiting.counts_turn { @counting = contested }
}

// Tells those that are standing back that this call went first. It has to hold its locks.
inline fn Lineup.count_turn(self) {
  claim never uses Shards except [Shards.count_turn]

  for lock in @locks[..@counting] { Shards.count_turn(lock) }
}

// Waits until no call takes a turn at some locks between one look at them and the next.
fn stand_back(locks: [Int]) {
  var seen = locks.sum(lock => Shards.turn_count(lock))
  for _ in 0..max_times_overtaken {
    latest = locks.sum(lock => Shards.turn_count(lock))
    if latest == seen { break }
    seen = latest
  }
}

// A stripe's counters, from which calls tell how busy the others are. Both wrap around.
type Traffic { check_ins: u32 = 0, turns: u32 = 0 }

internal fn Stripe.check_in(edit self, _lock: Int) -> u32 {
  claim identical(self, Stripe { ..old self, traffic: @traffic })
  claim @traffic == Traffic { ..old @traffic, check_ins: result }

  @traffic.check_ins = @traffic.check_ins +% 1
  @traffic.check_ins
}

internal fn Stripe.turn_count(self, _lock: Int) -> Int { @traffic.turns }

internal fn Stripe.count_turn(edit self, _lock: Int) {
  claim identical(self, Stripe { ..old self, traffic: @traffic })
  claim @traffic.check_ins == old @traffic.check_ins

  @traffic.turns = @traffic.turns +% 1
}
