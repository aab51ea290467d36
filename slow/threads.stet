// Checks that calls on several keys keep their speed on many threads, at every size of call. It's
// best run on a quiet machine, by `stet build slow/threads.stet -o tmp/threads && tmp/threads`.
import cores
import random
import sharded_map { Handle, Shards }
import /test/helpers/changes { add_one_to_all }
import /test/helpers/maps { fill }
import /test/helpers/timing { compare, time }

// Shares two million keys among the threads, in calls of one size.
fn time_mix(thread_count: Int, call_size: Int, percent_changed: Int) -> Duration {
  with Shards = sharded_map.new() {
    fill(100_000)
    time(() => cores.each(thread_count, thread => {
      var map = Handle.new(), rng = random.new(thread)
      for _ in 0..2_000_000 / call_size / thread_count {
        (first, step) = (rng.below(100_000), rng.between(1, 999))
        keys = List.filled_by(call_size, n => (first + n * step) % 100_000)
        if rng.below(100) < percent_changed {
          map.update_many(keys, add_one_to_all) catch _ { panic("they differ") }
        } else {
          _ = map.get_many(keys)
        }
      }
    }))
  }
}

fn main() {
  for call_size in [2, 3, 5, 8, 12, 60] {
    for percent_changed in [0, 10, 100] {
      for thread_count in [4, 200] {
        compare(
          "{call_size} keys a call, {percent_changed}% changed, on {thread_count} threads",
          () => time_mix(1, call_size, percent_changed),
          () => time_mix(thread_count, call_size, percent_changed),
        )
      }
    }
  }
}
