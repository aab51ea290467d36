// The shards behind one lock. There's only one until the lock is down to a single lane, and so has
// no spare lock to give a new half to. From then on they split here, by extendible hashing. That
// keeps each shard small, so that no call holds the lock while a huge array is rebuilt.
import ./shard { Shard }

// Keys that were chosen to collide could otherwise double the index until memory ran out. A shard
// that can't be split within this grows instead.
const max_positions_per_shard = 256

internal type Directory {
  // Divides the hashes into equal ranges, and has each range's shard. The positions that lead to a
  // shard are next to each other, and their number is a power of two.
  index: List<u32> = [0],
  pub readonly shards: List<Shard>,
}

internal fn Directory.new(take shard: Shard) -> Directory { Directory { shards: [shard] } }

internal fn Directory.position_of(self, hash: u64) -> Int { Int(hash.mul_high(u64(@index.size))) }

internal fn Directory.shard_at(self, position: Int) -> edit Shard { @shards[@index[position]] }

internal fn Directory.shard_for(self, hash: u64) -> edit Shard { @shard_at(@position_of(hash)) }

// Splits the shard at a position, and then its halves, until none has more than `max_size` keys.
internal fn Directory.split_while_crowded(edit self, first: Int, max_size: Int) {
  var pending: List<Int> = [first]
  while pending.pop() is some(position) {
    if @shard_at(position).size() <= max_size { continue }
    (start, end) = @positions_around(position)
    if end - start > 1 {
      middle = (start + end) / 2
      @move_to_new_shard(middle, end)
      pending.extend([start, middle])
    } else if 2 * @index.size <= max_positions_per_shard * @shards.size {
      @index = List.filled_by(2 * @index.size, at => @index[at / 2])
      pending.push(position)
      for edit waiting in pending { waiting *= 2 }
    }
  }
}

// The range of positions that lead to the same shard as this one.
fn Directory.positions_around(self, position: Int) -> (Int, Int) {
  var start = position, end = position + 1
  while start > 0 and @index[start - 1] == @index[position] { start -= 1 }
  while end < @index.size and @index[end] == @index[position] { end += 1 }
  (start, end)
}

// Gives the last positions of a shard, from `middle` up to `end`, to a new one.
fn Directory.move_to_new_shard(edit self, middle: Int, end: Int) {
  half = @shards[@index[middle]].split_off_upper_half()
  @index[middle..end].fill(u32(@shards.size))
  @shards.push(half)
}
