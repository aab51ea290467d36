// Provides a new map's list wrongly, for test/wrong_list.sh. It exits with 1 at a wrong answer.
//
//     wrong_list MISTAKE
import sharded_map { Handle, Shards, Stripe }

fn with_mistake(take stripes: List<Stripe>, mistake: Str) -> List<Stripe> {
  match mistake {
    "first_64" => stripes.truncate(64)
    "reversed" => stripes.reverse()
    else => panic("no such mistake")
  }

  stripes
}

fn main() -> u8 {
  [mistake] = Env.args() else return 2
  with Shards = with_mistake(sharded_map.new(), "{mistake}") {
    var map = Handle.new()
    for key in 0..10 { map.put(key, key) }
    for key in 0..10 {
      if map.get(key) != key { return 1 }
    }

    0
  }
}
