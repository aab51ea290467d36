test "a width holds just the values that fit in that many bytes" {
  width = each(1..8)
  limit = 1 << (8 * width - 1)
  slots = Slots.new(1, width)
  for value in [limit - 1, -limit] { expect slots.can_hold(value) and width_of(value) == width }
  for value in [limit, -limit - 1] {
    expect not slots.can_hold(value) and width_of(value) == width + 1
  }
}

test "a slot keeps its hash and value, and leaves its neighbors alone" (
  hash: u64,
  value: Int,
  width: Width,
) {
  var slots = Slots.new(3, max(width, width_of(value)))
  slots.set(0, 1, -2)
  slots.set(1, hash, value)
  expect slots.can_hold(value)
  expect (slots.hash_at(0), slots.value_at(0)) == (1, -2)
  expect (slots.hash_at(1), slots.value_at(1)) == (hash, value)
  expect slots.hash_at(2) == vacant and slots.is_last(2)
}

test "a large array fills its last page" {
  slots = Slots.at_least(each(2000, 2048, 2049, 3000), each(1..=8))
  expect slots.bytes.size.round_up(page_size) - slots.bytes.size < slots.stride()
}

test "an array has at least the slots that were asked for" (count: u16, width: Width) {
  expect count <= Slots.at_least(count, width).count() < Int(count) + page_size / hash_size
}
