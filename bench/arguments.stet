// Reads a benchmark's arguments, which are all counts.

pub data BadArgument { usage: Text }

pub BadArgument is Shown {
  fn text(self) -> Text { "usage: {@usage}" }
}

// Returns none if there's no argument at that position.
pub fn count_argument(at: Int, least: Int, usage: Str) -> Int? {
  arguments = Env.args()
  argument = try arguments.get(at)
  if argument.to_int() is some(count) and count >= least { return count }
  fail BadArgument { usage }
}
