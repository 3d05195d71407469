// What the claims mean by a flat body.

part flatness_laws

import ../tree { Jump, Statement }
import ./measures { depth, depth_of, jumps }

// At any level, nothing follows an exit, no else is beside an exit or an empty arm, and no `if`
// holds just another one that it could be merged with.
pub spec fn is_flat<A: Owned, T: Owned>(block: [Statement<A, T>]) -> Bool {
  if block.size == 0 { return true }
  is_flat_statement(block[0]) and (block.size == 1 or not is_exit(block[0])) and is_flat(block[1..])
}

pub spec fn is_flat_statement<A: Owned, T: Owned>(statement: Statement<A, T>) -> Bool {
  match statement {
    :branch(_, then, []) => is_flat(then) and then is not [:branch(_, _, [])]
    :branch(_, then, otherwise) => is_flat(then)
      and is_flat(otherwise)
      and then.size > 0
      and not ends_in_exit(then)
      and not ends_in_exit(otherwise)
    :repeat(_, body) => is_flat(body)
    else => true
  }
}

pub spec fn ends_in_exit<A: Owned, T: Owned>(block: [Statement<A, T>]) -> Bool {
  block.size > 0 and is_exit(block[block.size - 1])
}

// An endless loop counts as an exit, since control never gets past it either.
pub spec fn is_exit<A: Owned, T: Owned>(statement: Statement<A, T>) -> Bool {
  match statement {
    :jump(_) | :return_value(_) | :throw(_) => true
    :branch(_, then, otherwise) => ends_in_exit(then) and ends_in_exit(otherwise)
    :repeat(:forever, body) => jumps(body, :exit_loop) == 0
    else => false
  }
}

// The body of a function or a loop has nothing left to flatten. Its end amounts to the jump
// `ending`.
pub spec fn is_finished_body<A: Owned, T: Owned>(body: [Statement<A, T>], ending: Jump) -> Bool {
  is_flat(body) and has_its_guards(body, ending) and not ends_in_jump(body, ending)
}

pub spec fn is_finished<A: Owned, T: Owned>(block: [Statement<A, T>], ending: Jump?) -> Bool {
  is_flat(block) and has_its_guards(block, ending)
}

// Every branch that could be a guard is one, and has the shallower side in it where there's a
// choice.
pub spec fn has_its_guards<A: Owned, T: Owned>(block: [Statement<A, T>], ending: Jump?) -> Bool {
  if block.size == 0 { return true }
  is_settled(block[0], jump_at_start(block[1..], ending))
    and not could_swap(block[0], block[1..], ending)
    and has_its_guards(block[1..], ending)
}

// `next` is the jump that comes straight after the statement, if there is one.
pub spec fn is_settled<A: Owned, T: Owned>(statement: Statement<A, T>, next: Jump?) -> Bool {
  match statement {
    :branch(_, then, otherwise) => {
      is_slight = max(then.size, otherwise.size) <= 1 and max(depth(then), depth(otherwise)) == 0
      has_its_guards(then, next)
        and has_its_guards(otherwise, next)
        and (next is none or ends_in_exit(then) or is_slight)
    }
    :repeat(_, body) =>
      has_its_guards(body, :next_iteration) and not ends_in_jump(body, :next_iteration)
    :set_result(_) => next != :exit_function
    else => true
  }
}

pub spec fn could_swap<A: Owned, T: Owned>(
  statement: Statement<A, T>,
  rest: [Statement<A, T>],
  ending: Jump?,
) -> Bool {
  statement is :branch(_, then, [])
    and ends_in_exit(then)
    and depth(then) > depth(rest)
    and (ending is not none or ends_in_exit(rest))
}

pub spec fn jump_at_start<A: Owned, T: Owned>(block: [Statement<A, T>], ending: Jump?) -> Jump? {
  if block.size == 0 { return ending }
  if block[0] is :jump(jump) { jump } else { none }
}

spec fn ends_in_jump<A: Owned, T: Owned>(block: [Statement<A, T>], jump: Jump) -> Bool {
  block.size > 0 and block[block.size - 1] is :jump(last) and last == jump
}
