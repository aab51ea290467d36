// How a call on several keys waits for its locks. None of this affects an answer.
//
// A thread that waits for one lock while it holds others makes more threads wait, and they hold
// locks too. Stet wakes all of a lock's waiters at once, and all but one go back to sleep. With
// more threads than cores, nearly all of the time can go to that. So in a crowd, a call first waits
// as a reader, with nothing held, until no other call is going for its locks.

part of sharded_map

// The first lock in the order. Its stripe also counts the handles that check in.
const gate = 0

// Calls with more locks than this would mostly wait for each other anyway. In a crowd they all take
// the gate too, and so run one at a time.
const max_locks_without_gate = 3

// A call on more keys than this holds its locks for so long that their waiters all go to sleep
// anyway. Each look at a lock would then cost it another wait.
const max_keys_to_stand_back = 100

// A call stops standing back once it has seen others go first this many times.
const max_times_overtaken = 100

// A handle checks in each time that its calls have named this many keys. If many others have done
// so meanwhile, there are many threads or it was kept off its core. It then expects a crowd for a
// good while. Without one, standing back would only slow it down.
const keys_per_check_in = 256
const crowd_check_ins = 32
const crowd_keys = 65_536

// What a handle knows of how many threads are making calls on several keys.
type Lookout { keys_to_check_in: Int = 0, last_check_in: u32 = 0, crowded_keys: Int = 0 }

// Notes a call on this many keys, and returns whether it should expect a crowd.
inline fn Lookout.sees_crowd(edit self, key_count: Int) -> Bool {
  @keys_to_check_in -= key_count
  if @keys_to_check_in < 0 {
    check_in = Shards.check_in(gate)
    if check_in -% @last_check_in > crowd_check_ins { @crowded_keys = crowd_keys }
    (@keys_to_check_in, @last_check_in) = (keys_per_check_in, check_in)
  }

  if @crowded_keys <= 0 { return false }
  @crowded_keys -= key_count
  true
}

// Lists the locks that a call on some keys has to take, and in a crowd waits until it's likely to
// get them. No lock may be held. Returns how many of them, from the first, should count its turn.
inline fn Handle.line_up(edit self, keys: [Int]) -> Int {
  claim every key in keys { @locks.has(@routes.lock_for(key)) }
  claim every at in 1..@locks.size { @locks[at - 1] < @locks[at] }
  claim never uses Shards except [Shards.check_in, Shards.turn_count]

  @routes.list_locks(keys, edit @locks)
  if keys.size > max_keys_to_stand_back or not @lookout.sees_crowd(keys.size) { return 0 }

  is_gated = @locks.size > max_locks_without_gate
  if is_gated and @locks[0] != gate { @locks.insert(0, gate) }
  counting = if is_gated { 1 } else { @locks.size }
  stand_back(@locks[..counting])
  counting
}

// Waits until no call takes a turn at some locks between one look at them and the next.
fn stand_back(locks: [Int]) {
  var seen = locks.sum(lock => Shards.turn_count(lock))
  for _ in 0..max_times_overtaken {
    latest = locks.sum(lock => Shards.turn_count(lock))
    if latest == seen { break }
    seen = latest
  }
}

inline fn count_turn(locks: [Int]) {
  claim never uses Shards except [Shards.count_turn]

  for lock in locks { Shards.count_turn(lock) }
}
