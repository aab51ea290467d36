// An array of slots, each a hash and a value. The values all take the same number of bytes, which
// can be fewer than eight, since most maps hold counts, amounts or ids.

part proofs/slots

// A slot with this hash is vacant. It's the largest, so a search in rising order stops there too.
internal const vacant = u64.max_value()

const hash_size = 8

// From about this size, Stet's allocator gives a list whole pages.
const paged_size = 16_000
const page_size = 4096

// How many bytes a value takes.
internal type Width = Int where 1 <= it <= 8

internal type Slots {
  bytes: List<u8>,
  pub readonly width: Width,
  // What each slot was last given. Claims are written in terms of these, and not of the bytes.
  pub readonly hashes: ProofOnly<List<u64>>,
  pub readonly values: ProofOnly<List<Int>>,
}
  claim @values.size == @hashes.size
  claim every value in @values { fits(value, @width) }
  claim encodes(@bytes, @width, @hashes, @values)

// Whether this many bytes hold a value, with its sign.
internal spec fn fits(value: Int, width: Width) -> Bool {
  -(1 << (8 * width - 1)) <= value < 1 << (8 * width - 1)
}

// The fewest bytes that hold a value, with its sign.
internal fn width_of(value: Int) -> Width {
  claim every width: Width { fits(value, width) == (width >= result) }

  u64.wrap(value ^ (value >> 63)).bit_width() / 8 + 1
}

internal fn Slots.new(count: Int, width: Width) -> Slots {
  claim result.width == width and result.hashes.size == count
  claim every hash in result.hashes { hash == vacant }

  Slots {
    bytes: List.filled(count * (hash_size + width), u8(0xff)),
    width,
    hashes: proof_only([vacant].repeat(count)),
    values: proof_only([-1].repeat(count)),
  }
}

// Returns `count` vacant slots, and as many more as the memory for those has room for.
internal fn Slots.at_least(count: Int, width: Width) -> Slots {
  claim result.width == width and result.hashes.size >= count
  claim every hash in result.hashes { hash == vacant }

  stride = hash_size + width
  if count * stride < paged_size { return Slots.new(count, width) }
  Slots.new((count * stride).round_up(page_size) / stride, width)
}

internal fn Slots.count(self) -> Int {
  claim result == @hashes.size

  @bytes.size / @stride()
}

internal fn Slots.byte_count(self) -> Int { @bytes.size }

internal fn Slots.is_last(self, at: Int) -> Bool {
  claim result == (at == @hashes.size - 1)

  (at + 1) * @stride() == @bytes.size
}

internal fn Slots.add_vacant(edit self, count: Int) {
  proved require count >= 0
  claim @width == old @width
  claim @hashes == old @hashes + [vacant].repeat(count)
  claim @values == old @values + [-1].repeat(count)

  size = count * @stride()
  @bytes.reserve_exact(size)
  @bytes.grow_by(size, 0xff)
  @hashes = proof_only(@hashes + [vacant].repeat(count))
  @values = proof_only(@values + [-1].repeat(count))
}

internal inline fn Slots.hash_at(self, at: Int) -> u64 {
  proved require 0 <= at < @hashes.size
  claim result == @hashes[at]

  @bytes.load_le64(at * @stride())
}

// The value is at the top of the slot's last eight bytes, so one shift extends its sign.
internal inline fn Slots.value_at(self, at: Int) -> Int {
  proved require 0 <= at < @hashes.size
  claim result == @values[at]

  Int.wrap(@bytes.load_le64(at * @stride() + @width)) >> @spare_bits()
}

internal inline fn Slots.can_hold(self, value: Int) -> Bool {
  claim result == fits(value, @width)

  Int.wrap(u64.wrap(value) <<% @spare_bits()) >> @spare_bits() == value
}

internal inline fn Slots.set(edit self, at: Int, hash: u64, value: Int) {
  proved require 0 <= at < @hashes.size and fits(value, @width)
  claim @width == old @width
  claim @hashes == (old @hashes).with_item_at(at, hash)
  claim @values == (old @values).with_item_at(at, value)

  spec before = @bytes
  start = at * @stride()
  word = u64.wrap(value) <<% @spare_bits()

  // The two words overlap, so the hash has to be written last.
  @bytes.store_le64(start + @width, word)
  spec between = @bytes
  @bytes.store_le64(start, hash)
  proof {
    shift_keeps_what_fits(value, @width)
    top_bytes_decide(between, @bytes, start + @width, @width)
    one_slot_is_written(before, @bytes, @width, @hashes, @values, at, hash, value)
  }

  @hashes = proof_only(@hashes.with_item_at(at, hash))
  @values = proof_only(@values.with_item_at(at, value))
}

// Starts to load the memory that's this many bytes past the start of a slot.
internal inline fn Slots.prefetch(self, at: Int, ahead: Int) {
  @bytes.prefetch(at * @stride() + ahead)
}

inline fn Slots.stride(self) -> Int { hash_size + @width }

inline fn Slots.spare_bits(self) -> Int { 64 - 8 * @width }
