// Takes out the flags that only stand for jumps, one flag at a time.

import ./outlines { Outline, outline_of }
import ./reads { replace_reads }
import ./settings { drop_settings, has_read }
import ./tree { Block, Flag, flags_in }
import ./values { either_value }

// One flag's going may free another, so they're tried round after round.
pub fn without_flags<A: Owned, T: Owned>(take body: Block<A, T>) -> Block<A, T> {
  var current = body, left = flags_in(current).keys().sorted()
  loop {
    var staying = List<Flag>()
    for flag in left {
      if can_go(outline_of(current), flag) {
        current = without_flag(current, flag)
      } else {
        staying.push(flag)
      }
    }

    if staying.size == left.size { return current }
    left = staying
  }
}

// It's all or nothing, so the body isn't touched until this has been tried on its outline.
fn can_go(take outline: Outline, flag: Flag) -> Bool {
  not has_read(replace_reads(outline, flag, either_value), flag)
}

fn without_flag<A: Owned, T: Owned>(take body: Block<A, T>, flag: Flag) -> Block<A, T> {
  drop_settings(replace_reads(body, flag, either_value), flag)
}
