// Tries a flag's removal on its outline. It's all or nothing, so the body isn't touched until that
// has worked. A plan is the passes that had something to write, or none if the flag stays.

import ./jumps { Pass, Writes, room, write_jumps }
import ./outlines { Outline }
import ./reads { replace_reads }
import ./settings { has_read }
import ./tree { Flag }
import ./values { Values, either_value, only }

data Trial { outline: Outline, flag: Flag, passes: List<Pass> = [] }

internal fn plan_jumps(take outline: Outline, flag: Flag) -> List<Pass>? {
  var trial = Trial { outline, flag }

  // One jump may make another possible.
  while trial.write_jumps_for(either_value) {
    decreases room(trial.outline)
  }

  trial.into_plan()
}

// A jump can be in a statement's way. In `for i { ... if flag0 { break } } if flag0 { throw:e }`,
// the throw can take the break's place, but not once that has become two breaks further up. So each
// value's jumps are also tried last. A plan that only moves statements for true is taken first.
internal fn plan_moves(outline: Outline, flag: Flag) -> List<Pass>? {
  var fallback: List<Pass>? = none
  for early in [either_value, only(false), only(true)] {
    var trial = Trial { outline, flag }
    while trial.write_jumps_for(early)
        or trial.move_statements(true)
        or trial.move_statements(false)
        or (early != either_value and trial.write_jumps_for(either_value)) {
      decreases room(trial.outline)
    }

    passes = trial.into_plan() else continue
    if passes.all(pass => pass.value or pass.writes is not :statements_except(_)) { return passes }
    if fallback is none { fallback = passes }
  }

  fallback
}

fn Trial.into_plan(take self) -> List<Pass>? {
  Trial { outline, flag, passes } = take self
  if has_read(replace_reads(outline, flag), flag) { none } else { passes }
}

// These say whether they wrote anything.
fn Trial.write(edit self, take pass: Pass) -> Bool {
  var written = 0
  write_jumps(edit @outline, pass, edit written)
  if written > 0 { @passes.push(pass) }
  written > 0
}

fn Trial.write_jumps_for(edit self, values: Values) -> Bool {
  earlier = @passes.size

  // Where the jumps for either value would do, a break reads better than a continue.
  for may_continue in [false, true] {
    for value in [true, false] {
      writes: Writes = if may_continue { :continues_too } else { :returns_and_breaks }
      if values.has(value) { _ = @write(Pass { flag: @flag, value, writes }) }
    }
  }

  @passes.size > earlier
}

// Nothing may be duplicated. So all are written on a copy first, and a statement stays where it is
// if it could then run in more than one place.
fn Trial.move_statements(edit self, value: Bool) -> Bool {
  var all_moved = Trial { outline: @outline, flag: @flag }
  if not all_moved.write(Pass { flag: @flag, value, writes: :statements_except(Set()) }) {
    return false
  }

  var seen = Set<Int>(), staying = Set<Int>()
  find_repeats(replace_reads(take all_moved.outline, @flag), edit seen, edit staying)
  @write(Pass { flag: @flag, value, writes: :statements_except(staying) })
}

fn find_repeats(block: Outline, edit seen: Set<Int>, edit repeats: Set<Int>) {
  for statement in block {
    match statement {
      :branch(_, then, otherwise) => {
        // allow(deep-input): it goes only as deep as the caller's tree, and any limit would be made up.
        find_repeats(then, edit seen, edit repeats)
        find_repeats(otherwise, edit seen, edit repeats)
      }
      :repeat(_, body) => find_repeats(body, edit seen, edit repeats)
      :return_value(number) | :set_result(number) | :throw(number) => if seen.has(number) {
        repeats.add(number)
      } else {
        seen.add(number)
      }
      :action(_) | :jump(_) | :set_flag(_, _) => {}
    }
  }
}
