// Has real threads move values between the same keys while shards split and a sweep merges them,
// and checks that no move is seen half made, that no value is lost and that nothing deadlocks.
import cores
import random
import sharded_map { Entry, Handle, Operation, Options, Shards }
import ./helpers/changes { keep, plus }
import ./helpers/checks { ensure }
import ./helpers/maps { fill }

const mover_count = 6

// Each token is a value that's only ever moved between its own few keys, which are negative.
const token_count = 16
const keys_per_token = 4

fn token_key(token: Int, place: Int) -> Int { -1 - token * keys_per_token - place }

fn check_tokens(edit map: Handle) {
  keys = List.filled_by(token_count * keys_per_token, n => -1 - n)
  for token, values in map.get_many(keys).chunks(keys_per_token).list() {
    ensure(values.filter_map(value => value) == [token], "a value is under exactly one key")
  }
}

// Each round moves tokens about. It also starts a session, gives it a new id and counts a visit.
fn move_about(thread: Int, round_count: Int) {
  var map = Handle.new(), rng = random.new(thread)
  for round in 0..round_count {
    moves = List<Operation>.filled_by(rng.below(8), _ => {
      token = rng.below(token_count)
      :move(
        token_key(token, rng.below(keys_per_token)),
        token_key(token, rng.below(keys_per_token)),
      )
    })

    id = 2 * (round * mover_count + thread)
    answers = map.submit([:put(id, id), :move(id, id + 1), :update(id + 1, plus(_, 1))] + moves)
    ensure(answers[..3] == [none, id, id], "a batch keeps its order on both keys of a move")

    token = rng.below(token_count)
    map.move(token_key(token, round % keys_per_token), token_key(token, rng.below(keys_per_token)))
    check_tokens(edit map)
    if thread == 0 and round % 50 == 0 { map.sweep(keep) }
  }
}

fn check_one_map(round_count: Int, options: Options) {
  with Shards = sharded_map.new(options) {
    var map = Handle.new()
    for token in 0..token_count { map.put(token_key(token, 0), token) }
    cores.each(mover_count, thread => move_about(thread, round_count))

    check_tokens(edit map)
    sessions = map.entries().filter(entry => entry.key >= 0)
    ensure(sessions.size == mover_count * round_count, "no session is lost or doubled")
    ensure(sessions.all(entry => entry.key % 2 == 1 and entry.value == entry.key), "each has moved")
    ensure(map.shard_sizes().all(size => size <= options.max_shard_size), "crowded shards split")
  }
}

// One batch fills a map of one shard, and passes each value along a chain of two moves.
fn check_large_batch(key_count: Int) {
  with Shards = sharded_map.new(Options { initial_shards: 1 }) {
    var map = Handle.new()
    answers = map.submit(List<Operation>.filled_by(3 * key_count, at => {
      if at < key_count { :put(at, at) } else { :move(at - key_count, at) }
    }))

    for at in key_count..answers.size { ensure(answers[at] == at % key_count, "a move answers") }
    entries = map.entries()
    ensure(entries.size == key_count, "no key is lost")
    ensure(entries.all(entry => entry.key == entry.value + 2 * key_count), "each value has moved")
    ensure(map.shard_sizes().all(size => size <= 3000), "crowded shards split")
  }
}

// Each of 200 threads keeps moving its own value to the key that's 200 higher.
fn check_many_threads() {
  with Shards = sharded_map.new() {
    fill(200)
    cores.each(200, thread => {
      var map = Handle.new()
      for round in 0..1000 {
        key = thread + 200 * round
        ensure(map.move(key, key + 200) == thread, "a move answers with its thread's value")
      }
    })

    moved = List.filled_by(200, n => Entry { key: 200_000 + n, value: n })
    ensure(Handle.new().entries() == moved, "each value is under its last key, and no other")
  }
}

fn main() {
  // Only a young map has locks to spare, so it takes many to race those splits.
  for seed in 0..100 {
    check_one_map(200, Options { initial_shards: 1, max_shard_size: 8, seed })
  }

  check_large_batch(2_000_000)
  check_many_threads()
}
