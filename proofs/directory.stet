// How a hash's leading bits, a shard's range and the positions in an index relate to each other.

part of directory

// The first position whose hashes begin with a prefix, in an index that goes by more of their bits.
spec fn scaled(prefix: Int, depth: Depth, index_depth: Depth) -> Int {
  opaque
  prefix * (1 << max(index_depth - depth, 0))
}

proof fn product_is_prefix(hash: u64, depth: Depth) {
  claim hash * (1 << depth) / (1 << 64) == prefix_of(hash, depth)

  claim prefix_of(hash, depth) < 1 << depth
}

proof fn prefix_is_half_of_next(depth: Depth) {
  require depth < 63
  claim every hash: u64 { prefix_of(hash, depth + 1) / 2 == prefix_of(hash, depth) }
}

proof fn range_is_in_index(prefix: Int, depth: Depth, index_depth: Depth) {
  spec start = scaled(prefix, depth, index_depth)
  spec end = scaled(prefix + 1, depth, index_depth)

  require depth <= index_depth, 0 <= prefix < 1 << depth

  claim 0 <= start < end <= 1 << index_depth
  claim end - start > 1 or depth == index_depth
}

proof fn range_is_halved(prefix: Int, depth: Depth, index_depth: Depth) {
  spec start = scaled(prefix, depth, index_depth)
  spec end = scaled(prefix + 1, depth, index_depth)

  require end - start > 1

  claim depth < index_depth
  claim scaled(2 * prefix, depth + 1, index_depth) == start
  claim 2 * scaled(2 * prefix + 1, depth + 1, index_depth) == start + end
  claim scaled(2 * prefix + 2, depth + 1, index_depth) == end
}

proof fn ranges_are_doubled(index_depth: Depth) {
  require index_depth < 63
  claim every shard: Shard {
    if shard.depth <= index_depth {
      start_of(shard, index_depth + 1) == 2 * start_of(shard, index_depth)
        and end_of(shard, index_depth + 1) == 2 * end_of(shard, index_depth)
    }
  }
}

proof fn position_is_in_range(hash: u64, prefix: Int, depth: Depth, index_depth: Depth) {
  require depth <= index_depth
  decreases index_depth
  claim (prefix_of(hash, depth) == prefix)
    == (scaled(prefix, depth, index_depth)
      <= prefix_of(hash, index_depth)
      < scaled(prefix + 1, depth, index_depth))

  if depth < index_depth {
    position_is_in_range(hash, prefix, depth, index_depth - 1)
    prefix_is_half_of_next(index_depth - 1)
  }
}

// A hash's shard covers it, and answers for all that it covers.
internal proof fn shard_answers_for_range(directory: Directory, hash: u64) {
  spec shard = directory.shard_for(hash)

  claim shard.covers(hash)
  claim every other: u64 {
    if shard.covers(other) { directory.value_of(other) == shard.value_of(other) }
  } by {
    position_is_in_range(other, shard.prefix, shard.depth, directory.depth)
    product_is_prefix(other, directory.depth)
  }

  position_is_in_range(hash, shard.prefix, shard.depth, directory.depth)
}

proof fn shift_divides_index(depth: Depth, index_depth: Depth) {
  require depth <= index_depth
  claim (1 << index_depth) >> depth == 1 << (index_depth - depth)
}

// Two halves' ranges make up their whole's, and neither is empty.
proof fn halves_make_whole(prefix: Int, depth: Depth, index_depth: Depth) {
  require depth < index_depth
  claim scaled(2 * prefix, depth + 1, index_depth) == scaled(prefix, depth, index_depth)
  claim scaled(2 * prefix + 2, depth + 1, index_depth) == scaled(prefix + 1, depth, index_depth)
  claim scaled(2 * prefix, depth + 1, index_depth)
    < scaled(2 * prefix + 1, depth + 1, index_depth)
    < scaled(2 * prefix + 2, depth + 1, index_depth)
}

// A position in a smaller index leads where its first position in a larger one does.
proof fn range_is_shrunk(at: Int, prefix: Int, depth: Depth, small: Depth, large: Depth) {
  require depth <= small <= large
  decreases large
  claim (scaled(prefix, depth, small) <= at)
    == (scaled(prefix, depth, large) <= scaled(at, small, large))

  if small < large { range_is_shrunk(at, prefix, depth, small, large - 1) }
}
