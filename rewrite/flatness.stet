// What the claims mean by a flat body.

import ./measures { jumps }
import ./tree { Statement }

// At any level, nothing follows an exit, no else is beside an exit or an empty arm, and no `if`
// holds just another one that it could be merged with.
pub spec fn is_flat<A: Owned, T: Owned>(block: [Statement<A, T>]) -> Bool {
  if block.size == 0 { return true }
  is_flat_statement(block[0]) and (block.size == 1 or not is_exit(block[0])) and is_flat(block[1..])
}

pub spec fn is_flat_statement<A: Owned, T: Owned>(statement: Statement<A, T>) -> Bool {
  match statement {
    :branch(_, then, []) => is_flat(then) and then is not [:branch(_, _, [])]
    :branch(_, then, otherwise) => is_flat(then)
      and is_flat(otherwise)
      and then.size > 0
      and not ends_in_exit(then)
      and not ends_in_exit(otherwise)
    :repeat(_, body) => is_flat(body)
    else => true
  }
}

pub spec fn ends_in_exit<A: Owned, T: Owned>(block: [Statement<A, T>]) -> Bool {
  block.size > 0 and is_exit(block[block.size - 1])
}

// An endless loop counts as an exit, since control never gets past it either.
pub spec fn is_exit<A: Owned, T: Owned>(statement: Statement<A, T>) -> Bool {
  match statement {
    :jump(_) | :return_value(_) => true
    :branch(_, then, otherwise) => ends_in_exit(then) and ends_in_exit(otherwise)
    :repeat(:forever, body) => jumps(body, :exit_loop) == 0
    else => false
  }
}

pub proof fn flat_in_parts<A: Owned, T: Owned>(a: [Statement<A, T>], b: [Statement<A, T>]) {
  about is_flat(a + b)
  claim is_flat(a + b) == (is_flat(a) and is_flat(b) and (b.size == 0 or not ends_in_exit(a)))
}
