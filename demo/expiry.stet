// Expires sessions while another thread renews some, and then exports what's left in pieces. The
// map goes from a session's id to the time when it ends.
import cores
import sharded_map { Entry, Handle, Shards }

const session_count = 50_000

fn unless_expired(_id: Int, ends_at: Int, now: Int) -> Int? {
  if ends_at <= now { none } else { ends_at }
}

// A session that has already been swept away stays away.
fn renewed(ends_at: Int?, seconds: Int) -> Int? { (try ends_at) + seconds }

fn expire(now: Int) {
  var expired = List<Entry>()
  counts = Handle.new().sweep_into(unless_expired(_, _, now), edit expired)
  Console.print("{counts.removed} of {counts.visited} sessions expired")
  Console.print("the last of them ended at {expired.map(entry => entry.value).max() else 0}")
}

fn main() {
  with Shards = sharded_map.new() {
    var sessions = Handle.new()
    for id in 0..session_count { sessions.put(id, 1 + id % 100) }
    before = sessions.array_bytes()

    cores.each(2, thread => {
      if thread == 0 {
        expire(99)
      } else {
        var own = Handle.new()
        for id in 99..session_count by 100 { own.update(id, renewed(_, 10)) }
      }
    })

    Console.print("the arrays went from {before / 1000} KB to {sessions.array_bytes() / 1000} KB")

    var walk = sessions.walk()
    loop {
      piece = walk.next_piece(200)
      if piece.is_empty() { break }
      Console.print("exported {piece.size} sessions")
    }
  }
}
