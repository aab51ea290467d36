// Provides a new map's list wrongly, and makes one kind of call on it, for test/wrong_list.sh. It
// exits with 1 at a wrong answer.
//
//     wrong_list MISTAKE CALL INITIAL_SHARDS
import sharded_map { Handle, Operation, Options, ShardCount, Shards, Stripe }
import tasks
import /test/helpers/changes { keep, set_all }

fn with_mistake(take stripes: List<Stripe>, mistake: Str) -> List<Stripe> {
  match mistake {
    "first_1" => stripes.truncate(1)
    "first_64" => stripes.truncate(64)
    "no_first" => stripes.remove_range(0, 1)
    "no_last" => stripes.truncate(127)
    "reversed" => stripes.reverse()
    "swapped" => stripes.swap(32, 64)
    else => panic("no such mistake")
  }

  stripes
}

// Returns whether the answers were right. A look at the whole map should find just one key.
fn is_right(call: Str, keys: [Int]) -> Bool {
  var map = Handle.new(), walk = map.walk()
  if call is "walk" | "sweep" | "size" | "entries" { map.put(0, 1) }
  match call {
    "get" => return keys.all(key => map.get(key) is none)
    "get_many" => return map.get_many(keys).all(value => value is none)
    "walk" => return walk.next_piece(9).size == 1
    "sweep" => return map.sweep(keep).visited == 1
    "size" => return map.size() == 1
    "entries" => return map.entries().size == 1
    "put" => for key in keys { map.put(key, 1) }
    "update_many" => map.update_many(keys, set_all(_, 1)) catch _ { return false }
    "submit" => _ = map.submit(keys.map(key => Operation.put(key, 1)))
    "move" => for key in keys {
      map.put(-1, 1)
      map.move(-1, key)
    }
    else => panic("no such call")
  }

  keys.all(key => map.get(key) == 1)
}

fn main() -> u8 {
  [mistake, call, count] = Env.args() else return 2
  initial_shards = ShardCount.of(count.to_int() else 0) else return 2
  stripes = sharded_map.new(Options { initial_shards, max_shard_size: 4 })
  with Shards = with_mistake(stripes, "{mistake}") {
    // A server would make its calls like this, and carry on after most panics.
    keys = List.filled_by(1000, key => key)
    if (tasks.isolated(() => is_right("{call}", keys)) catch _ { false }) { 0 } else { 1 }
  }
}
