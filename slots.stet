// An array of slots, each a hash and a value. The values all take the same number of bytes, which
// can be fewer than eight, since most maps hold counts, amounts or ids.

// A slot with this hash is vacant. It's the largest, so a search in rising order stops there too.
internal const vacant = u64.max_value()

const hash_size = 8

// From about this size, Stet's allocator gives a list whole pages.
const paged_size = 16_000
const page_size = 4096

// How many bytes a value takes.
internal type Width = Int where 1 <= it <= 8

internal type Slots { bytes: List<u8>, pub readonly width: Width }

// The fewest bytes that hold a value, with its sign.
internal fn width_of(value: Int) -> Width { u64.wrap(value ^ (value >> 63)).bit_width() / 8 + 1 }

internal fn Slots.new(count: Int, width: Width) -> Slots {
  Slots { bytes: List.filled(count * (hash_size + width), u8(0xff)), width }
}

// Returns `count` vacant slots, and as many more as the memory for those has room for.
internal fn Slots.at_least(count: Int, width: Width) -> Slots {
  stride = hash_size + width
  if count * stride < paged_size { return Slots.new(count, width) }
  Slots.new((count * stride).round_up(page_size) / stride, width)
}

internal fn Slots.count(self) -> Int { @bytes.size / @stride() }

internal fn Slots.is_last(self, at: Int) -> Bool { (at + 1) * @stride() == @bytes.size }

internal fn Slots.add_vacant(edit self, count: Int) {
  @bytes.reserve_exact(count * @stride())
  @bytes.grow_by(count * @stride(), 0xff)
}

internal inline fn Slots.hash_at(self, at: Int) -> u64 { @bytes.load_le64(at * @stride()) }

// The value is at the top of the slot's last eight bytes, so one shift extends its sign.
internal inline fn Slots.value_at(self, at: Int) -> Int {
  Int.wrap(@bytes.load_le64(at * @stride() + @width)) >> @spare_bits()
}

internal inline fn Slots.can_hold(self, value: Int) -> Bool {
  Int.wrap(u64.wrap(value) <<% @spare_bits()) >> @spare_bits() == value
}

// The slots have to be able to hold the value.
internal inline fn Slots.set(edit self, at: Int, hash: u64, value: Int) {
  start = at * @stride()

  // The two words overlap, so the hash has to be written last.
  @bytes.store_le64(start + @width, u64.wrap(value) <<% @spare_bits())
  @bytes.store_le64(start, hash)
}

// Starts to load the memory that's this many bytes past the start of a slot.
internal inline fn Slots.prefetch(self, at: Int, ahead: Int) {
  @bytes.prefetch(at * @stride() + ahead)
}

inline fn Slots.stride(self) -> Int { hash_size + @width }

inline fn Slots.spare_bits(self) -> Int { 64 - 8 * @width }
