// How the scripts time a rewrite. The gate runs them unoptimized and side by side, so their limits
// have to leave room for that, and for a slow machine.

import exits { OutsideLoop }
import ./bodies { Body }

pub type Stopwatch { started: MonotonicTime }

pub fn Stopwatch.new() -> Stopwatch { Stopwatch { started: Clock.monotonic() } }

pub fn Stopwatch.elapsed(self) -> Duration { Clock.monotonic() - @started }

// Prints the time so far, and panics unless it's under the limit.
pub fn Stopwatch.check(self, name: Str, limit: Duration) {
  took = @elapsed()
  Console.print("{name}: {took}")
  if took >= limit { panic("{name} took more than {limit}") }
}

pub fn remove_flags_in_time(name: Str, take body: Body, limit: Duration) -> Body {
  watch = Stopwatch()
  flat = exits.remove_flags(body)
  watch.check(name, limit)
  flat
}

// Says whether one long body takes about as long as 40 short ones that add up to its size, so the
// machine's speed doesn't matter. Time that grew with the square of the size would be up to 40
// times as long. A busy machine can spoil one measurement, so there are several tries.
pub fn is_linear(
  short: Int,
  tries: Int,
  rewrite_of_size: fn(Int) -> Body fails OutsideLoop,
) -> Bool {
  for _ in 0..tries {
    long_watch = Stopwatch()
    _ = rewrite_of_size(40 * short)
    one_long = long_watch.elapsed()

    short_watch = Stopwatch()
    for _ in 0..40 { _ = rewrite_of_size(short) }
    if one_long < short_watch.elapsed() * 6 { return true }
  }

  false
}
