// What the claims mean by a body that has no unreachable statement.

import ../tree { Statement }
import ./flatness { ends_in_exit, is_exit, is_flat }

// At any level, nothing follows a jump, a return, a throw, an endless loop with no break of its
// own, or a branch of which neither arm can reach its end.
pub spec fn is_reachable<A: Owned, T: Owned>(block: [Statement<A, T>]) -> Bool {
  if block.size == 0 { return true }
  is_reachable_inside(block[0])
    and (block.size == 1 or not is_exit(block[0]))
    and is_reachable(block[1..])
}

pub spec fn is_reachable_inside<A: Owned, T: Owned>(statement: Statement<A, T>) -> Bool {
  match statement {
    :branch(_, then, otherwise) => is_reachable(then) and is_reachable(otherwise)
    :repeat(_, body) => is_reachable(body)
    else => true
  }
}

pub proof fn reachable_in_parts<A: Owned, T: Owned>(a: [Statement<A, T>], b: [Statement<A, T>]) {
  about is_reachable(a + b)
  claim is_reachable(a + b)
    == (is_reachable(a) and is_reachable(b) and (b.size == 0 or not ends_in_exit(a)))
}

pub proof fn flat_is_reachable<A: Owned, T: Owned>(block: [Statement<A, T>]) {
  require is_flat(block)
  claim is_reachable(block)

  if block.size > 0 { flat_is_reachable(block[1..]) }
}
