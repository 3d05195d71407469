// Takes out the flags that only stand for jumps, one flag at a time.

import ./jumps { Pass, room, write_jumps }
import ./meaning { keeps_up_with, unread_flag_may_go }
import ./measures { depth }
import ./numbering { Numbered, Shelf, numbered, restored }
import ./outlines { Outline, outlines_of }
import ./pieces { adds_nothing }
import ./reads { replace_reads }
import ./settings { drop_settings, has_read }
import ./tree { Block, Flag, Statement }

// `block` can take the place of `source`, and is no worse in any way that the package promises.
spec fn can_replace<A: Owned, T: Owned>(
  block: [Statement<A, T>],
  source: [Statement<A, T>],
) -> Bool {
  keeps_up_with(block, source) and adds_nothing(block, source) and depth(block) <= depth(source)
}

pub fn without_flags<A: Owned, T: Owned>(take body: Block<A, T>) -> Block<A, T> {
  claim can_replace(result, old body)

  var shelf: Shelf<A, T> = []
  with_flags = numbered(body, edit shelf)
  restored(take_out_flags(with_flags), edit shelf)
}

// One flag's going may free another, so they're tried round after round.
fn take_out_flags<T: Owned>(take body: Numbered<T>) -> Numbered<T> {
  claim can_replace(result, old body)

  var current = body, outlines = outlines_of(current), left = outlines.keys().sorted()
  loop {
    invariant can_replace(current, old body)
    decreases left.size

    var staying = List<Flag>()
    for flag in left {
      // With no outline, it either went with an arm or a loop, or was tried since the last change.
      outline = outlines.swap_remove(flag) else {
        staying.push(flag)
        continue
      }

      if plan_removal(outline, flag) is some(passes) {
        current = without_flag(current, flag, passes)
        outlines = outlines_of(current)
      } else {
        staying.push(flag)
      }
    }

    if staying.size == left.size { return current }
    left = staying
  }
}

// It's all or nothing, so the body isn't touched until this has been tried on its outline. It
// returns the passes that had jumps to write, or none if the flag stays.
fn plan_removal(take outline: Outline, flag: Flag) -> List<Pass>? {
  var trial = outline, passes = List<Pass>()
  loop {
    decreases room(trial)

    earlier = passes.size
    spec limit = room(trial) + earlier

    // Where the jumps for either value would do, a break reads better than a continue.
    for may_continue in [false, true] {
      invariant passes.size >= earlier, room(trial) + passes.size <= limit

      for value in [true, false] {
        pass = Pass { flag, value, may_continue }
        var written = 0
        write_jumps(edit trial, pass, edit written)
        if written > 0 { passes.push(pass) }
      }
    }

    // One jump may make another possible.
    if passes.size == earlier { break }
  }

  if has_read(replace_reads(trial, flag), flag) { none } else { passes }
}

fn without_flag<T: Owned>(take body: Numbered<T>, flag: Flag, passes: [Pass]) -> Numbered<T> {
  claim can_replace(result, old body)

  var jumping = body, written = 0
  for pass in passes {
    invariant can_replace(jumping, old body)

    write_jumps(edit jumping, pass, edit written)
  }

  unread = replace_reads(jumping, flag)
  if has_read(unread, flag) { panic("the flag's outline had no read left") }
  spec with_settings = unread
  unset = drop_settings(unread, flag)
  proof unread_flag_may_go(unset, with_settings, flag)
  unset
}
