// How slots are laid out in bytes, and why writing one leaves the others alone.

part of slots

spec fn encodes(bytes: [u8], width: Width, hashes: [u64], values: [Int]) -> Bool {
  opaque
  bytes.size == hashes.size * (hash_size + width)
    and values.size == hashes.size
    and every at in 0..hashes.size {
      has_slot(bytes, at * (hash_size + width), width, hashes[at], values[at])
    }
}

// Whether the slot that starts at this byte has this hash and this value.
spec fn has_slot(bytes: [u8], start: Int, width: Width, hash: u64, value: Int) -> Bool {
  opaque
  0 <= start <= bytes.size - hash_size - width
    and bytes.load_le64(start) == hash
    and top_of(bytes.load_le64(start + width), width) == value
}

// The signed number in the top bytes of a word.
spec fn top_of(word: u64, width: Width) -> Int { Int.wrap(word) >> (64 - 8 * width) }

proof fn shift_keeps_what_fits(value: Int, width: Width) {
  claim (top_of(u64.wrap(value) <<% (64 - 8 * width), width) == value) == fits(value, width)
}

proof fn top_bytes_decide(a: [u8], b: [u8], start: Int, width: Width) {
  require 0 <= start, start + 8 <= a.size, start + 8 <= b.size
  require every at in start + 8 - width..start + 8 { a[at] == b[at] }
  claim top_of(a.load_le64(start), width) == top_of(b.load_le64(start), width)
}

proof fn one_slot_is_written(
  before: [u8],
  after: [u8],
  width: Width,
  hashes: [u64],
  values: [Int],
  written: Int,
  hash: u64,
  value: Int,
) {
  spec stride = hash_size + width

  require encodes(before, width, hashes, values), 0 <= written < hashes.size
  require after.size == before.size, has_slot(after, written * stride, width, hash, value)
  require every at in 0..before.size {
    written * stride <= at < written * stride + stride or after[at] == before[at]
  }

  claim encodes(
    after,
    width,
    hashes.with_item_at(written, hash),
    values.with_item_at(written, value),
  )
}
