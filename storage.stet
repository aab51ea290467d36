// The entries behind one lock. This hashes their keys and keeps their shards in shape, and knows
// nothing about locks or versions. reseeding.stet has the methods that change the seed.

part of sharded_map

type Storage {
  directory: Directory,
  // It starts as the map's, and changes if the keys bunch up.
  seed: u64,
  max_shard_size: ShardSize,
  // While the stripe has a lock to spare, there's just one shard, and half of it moves there if
  // it's crowded. After that, shards are split where they are.
  splits_in_place: Bool,
  // No key has a lower hash, and none stands for no keys at all. Walks raise it past the slots that
  // they find vacant, so that the next needn't go over those again.
  floor: u64? = 0,
  // How many more slots the keys have lately cost than they should.
  waste: Int = 0,
}
  // No call leaves a shard crowded that could be split where it is.
  claim if @splits_in_place {
    @directory.is_settled(@max_shard_size)
  } else {
    @directory.depth == 0
  }
  claim every hash: u64 {
    if is_before(hash, @floor) { @directory.value_of(hash) is none }
  }
  claim every method { @max_shard_size == old @max_shard_size }
  claim every method except [start_splitting_in_place] { @splits_in_place == old @splits_in_place }

spec fn Storage.value_of(self, key: Int) -> Int? { @directory.value_of(hash_of(key, @seed)) }

spec fn Storage.size(self) -> Int { @directory.size() }

spec fn Storage.has_same_entries(self, before: Storage) -> Bool {
  @size() == before.size() and every key: Int { @value_of(key) == before.value_of(key) }
}

fn Storage.new(options: Options, splits_in_place: Bool) -> Storage {
  Storage {
    directory: Directory.new(Shard.new()),
    seed: u64.wrap(options.seed),
    max_shard_size: options.max_shard_size,
    splits_in_place,
  }
}

inline fn Storage.get(self, key: Int) -> Int? { @directory.get(hash_of(key, @seed)) }

// Starts to load a key's slots, and what else it takes to change them if that's to come.
inline fn Storage.prefetch(self, key: Int, is_for_change: Bool) {
  hash = hash_of(key, @seed)
  shard = @directory.shard_for(hash)
  shard.prefetch(hash)
  if is_for_change { shard.prefetch_for_change(hash) }
}

// Stores what an operation leaves under its own key, which for a move is the source, and returns
// the value that the key had.
inline fn Storage.apply_to_one_key(edit self, operation: Operation) -> Int? {
  spec own = operation.key()
  claim result == (old self).value_of(own) and @value_of(own) == value_left_by(operation, result)
  claim every other: Int {
    other == own or @value_of(other) == (old self).value_of(other)
  }

  claim @size() - (old self).size() == Int(@value_of(own) is not none) - Int(result is not none)

  hash = hash_of(operation.key(), @seed)
  prove every key: Int { key_of(hash_of(key, @seed), @seed) == key } by {
    key_comes_back(key, @seed)
  }

  if operation is :get(_) { return @directory.get(hash) }
  if hash <= (@floor else hash) and operation is :put(_, _) | :update(_, _) { @floor = hash }
  previous = @directory.update(hash, value => operation.applied_to(value))
  position = @directory.position_of(hash)
  if @directory.shard_at(position).size() > @max_shard_size and @splits_in_place {
    @directory.split_while_crowded(position, @max_shard_size)
  }

  if previous is none { @note_added(hash) }
  previous
}

// Raises the floor to the first key, or past a shard that has none.
fn Storage.raise_floor(edit self) {
  floor = @floor else return
  proof shard_answers_for_range(@directory, floor)
  @floor = @directory.shard_for(floor).page_from(floor, 0).next
}

// Moves the keys of the lanes from `first_lane` on to a new Storage, and returns it.
fn Storage.split_off(edit self, first_lane: Lane) -> Storage {
  proved require not @splits_in_place
  claim every key: Int {
    (@value_of(key), result.value_of(key))
      == if lane_of(key) < first_lane {
        ((old self).value_of(key), none)
      } else {
        (none, (old self).value_of(key))
      }
  }

  claim @size() + result.size() == (old self).size()
  claim @seed == old @seed and result.seed == @seed
  claim result.max_shard_size == @max_shard_size and not result.splits_in_place

  leaving = @directory.split_off(hash => lane_of(key_of(hash, @seed)) >= first_lane)
  prove every key: Int { key_of(hash_of(key, @seed), @seed) == key } by {
    key_comes_back(key, @seed)
  }

  Storage {
    directory: leaving,
    seed: @seed,
    max_shard_size: @max_shard_size,
    splits_in_place: false,
  }
}

fn Storage.start_splitting_in_place(edit self) {
  proved require not @splits_in_place
  claim @has_same_entries(old self) and @seed == old @seed and @splits_in_place

  @directory.split_while_crowded(0, @max_shard_size)
  @splits_in_place = true
}

fn Storage.copy_entries(self, edit entries: List<Entry>) {
  for shard in @directory.shards {
    shard.each((hash, value) => entries.push(Entry { key: key_of(hash, @seed), value }))
  }
}
