// Puts together the steps that make a body's single-exit form.
//
// They're `internal`, and so are called from here, because they have a `proved require`. On a `pub`
// function, that's proved again in each user's release, for types with which the search may fail.

import ../tree { Block }
import ./forecast { can_avoid_flag }
import ./loops { move_into_loops }
import ./returns { remove_returns, unused_flag }
import ./tidy { tidy }

pub fn without_returns<A: Owned, T: Owned>(take body: Block<A, T>) -> Block<A, T> {
  // The flag is chosen before dead code is dropped, since the caller may declare the flags in that.
  flag = unused_flag(body)
  tidied = tidy(body)
  may_reshape = can_avoid_flag(tidied)
  remove_returns(move_into_loops(tidied, :exit_function, may_reshape), flag)
}
