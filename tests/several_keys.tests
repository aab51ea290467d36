import sharded_map { DuplicateKey, Handle, Shards }
import /test/helpers/changes { set_all }

test "a change that names two keys twice is refused for the first repeat"
    with Shards = sharded_map.new() {
  var map = Handle.new(), message = ""
  map.update_many([1, 2, 2, 1], set_all(_, 1)) catch DuplicateKey(e) { message = "{e}" }
  expect message == "key 2 is named twice in one change"
  expect map.entries().is_empty()
}

test "a read that's been repeated many times sees another handle's write"
    with Shards = sharded_map.new() {
  var reader = Handle.new(), writer = Handle.new()
  writer.put(1, 10)
  for _ in 0..100 { expect reader.get_many([1, 2, 1]) == [10, none, 10] }
  writer.put(2, 20)
  expect reader.get_many([1, 2, 1]) == [10, 20, 10]
}
