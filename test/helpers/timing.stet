// What the scripts that compare times have in common.
import ./checks { Broken }

pub fn time(job: fn() fails Broken) -> Duration {
  start = Clock.monotonic()
  job()
  Clock.monotonic() - start
}

// The aim is at most twice the usual time. The machine may be busy with other work, so this allows
// twice that again, and three tries. The mistakes that it looks for cost far more.
pub fn compare(
  name: Str,
  usual: fn() -> Duration fails Broken,
  other: fn() -> Duration fails Broken,
) {
  for _ in 0..3 {
    (expected, taken) = (usual(), other())
    Log.line("{name}: {taken.ms()} ms against {expected.ms()}")
    if taken <= expected * 4 + 50ms { return }
  }

  fail Broken { rule: "{name} takes about as long as usual" }
}
