// What the claims mean by a body that has no unreachable statement.

import ./flatness { is_exit }
import ./tree { Statement }

// At any level, nothing follows a jump, a return, a throw, an endless loop with no break of its
// own, or a branch of which neither arm can reach its end.
pub spec fn is_reachable<A: Owned, T: Owned>(block: [Statement<A, T>]) -> Bool {
  if block.size == 0 { return true }
  is_reachable_inside(block[0])
    and (block.size == 1 or not is_exit(block[0]))
    and is_reachable(block[1..])
}

pub spec fn is_reachable_inside<A: Owned, T: Owned>(statement: Statement<A, T>) -> Bool {
  match statement {
    :branch(_, then, otherwise) => is_reachable(then) and is_reachable(otherwise)
    :repeat(_, body) => is_reachable(body)
    else => true
  }
}
