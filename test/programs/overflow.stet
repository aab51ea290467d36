// Has an update overflow inside `tasks.isolated`, for test/overflow.sh.
import sharded_map { Handle, Shards }
import tasks
import /test/helpers/changes { plus }

fn main() {
  with Shards = sharded_map.new() {
    var first = Handle.new()
    first.put(1, Int.max_value())
    tasks.isolated(() => {
      var map = Handle.new()
      map.update(1, plus(_, 1))
      Log.line("carried on after the update")
    }) catch _ {
      Log.line("carried on in the catch")
    }

    Log.line("carried on after the task")
  }
}
