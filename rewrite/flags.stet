// Takes out the flags that only stand for jumps, one flag at a time.

import ./settings { drop_settings, has_read }
import ./tree { Block, flags_in }

pub fn without_flags<A: Owned, T: Owned>(take body: Block<A, T>) -> Block<A, T> {
  var current = body
  for flag in flags_in(current).keys().sorted() {
    if not has_read(current, flag) { current = drop_settings(current, flag) }
  }

  current
}
