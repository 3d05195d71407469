// How what's known of a flag flows through conditions and statements. values.stet follows the
// flag's `Values` in this way, and retries/needs.stet a `Reach`, which also says if they're mixed.

import ./passages { Passage }

// What's known of the flag at one place.
internal trait Flow: Plain {
  unreached() -> Self uses nothing  // As a constant, this made flag removal 6% slower.
  union(self, other: Self) -> Self
}

// What leaves a condition if it holds, and if it doesn't. A loop's header holds if it goes round.
internal data Split<F: Flow> { if_true: F, if_false: F }

internal inline fn Split.opposite(self) -> Split<F> {
  Split { if_true: @if_false, if_false: @if_true }
}

internal inline fn Split.on(self, answer: Bool) -> F {
  if answer { @if_true } else { @if_false }
}

// This is for the second part of an `and` or an `or`. It adds what skipped that part, because the
// first answered `stops_on`.
internal inline fn Split.rejoined(self, stops_on: Bool, skipping: F) -> Split<F> {
  if stops_on {
    Split { ..self, if_true: @if_true.union(skipping) }
  } else {
    Split { ..self, if_false: @if_false.union(skipping) }
  }
}

// What reaches the end of some code, breaks out of it, or continues.
internal data Outflow<F: Flow> {
  at_end: F = F.unreached(),
  at_break: F = F.unreached(),
  at_continue: F = F.unreached(),
}

// The same leaves by each way that the passage has.
internal inline fn Outflow.of(passage: Passage, leaving: F) -> Outflow<F> {
  Outflow {
    at_end: if passage.finishes { leaving } else { F.unreached() },
    at_break: if passage.breaks > 0 { leaving } else { F.unreached() },
    at_continue: if passage.continues > 0 { leaving } else { F.unreached() },
  }
}

internal inline fn Outflow.union(self, other: Outflow<F>) -> Outflow<F> {
  Outflow {
    at_end: @at_end.union(other.at_end),
    at_break: @at_break.union(other.at_break),
    at_continue: @at_continue.union(other.at_continue),
  }
}

// `next` is the outflow of the code that this one's end leads into.
internal inline fn Outflow.followed_by(self, next: Outflow<F>) -> Outflow<F> {
  Outflow { ..self, at_end: F.unreached() }.union(next)
}
