// Prepares a body for the removal of its returns, so that it needs no flag that it could do
// without.
//
// A statement that has a return in it needs a flag if there are two ways to reach what follows it.
// Merging tests can turn two ways into one. Moving an else out from after an exit then leaves each
// statement that has only one way in the form of a guard.

import ../definitions/meaning { same, same_loops }
import ../definitions/pieces { adds_nothing }
import ../definitions/reachability { is_reachable, is_reachable_inside }
import ../edits { Branch, Rest, prepend }
import ../tree { Block, Jump, Statement }

pub fn tidy<A: Owned, T: Owned>(take block: Block<A, T>) -> Block<A, T> {
  claim terminates
  claim same(result, old block)
  claim adds_nothing(result, old block)
  claim is_reachable(result)

  var left = block, rest = Rest<A, T>()
  while left.pop() is some(statement) {
    invariant same(left + rest.items(), old block)
    invariant adds_nothing(left + rest.items(), old block)
    invariant is_reachable(rest.items())

    prove same(left + ([statement] + rest.items()), old block)

    // allow(deep-input): it goes only as deep as the caller's tree, and any limit would be made up.
    prepend_tidied(edit rest, statement)
  }

  rest.into_list()
}

fn prepend_tidied<A: Owned, T: Owned>(edit rest: Rest<A, T>, take statement: Statement<A, T>) {
  proved require is_reachable(rest.items())
  claim same(rest.items(), [old statement] + old rest.items())
  claim adds_nothing(rest.items(), [old statement] + old rest.items())
  claim is_reachable(rest.items())

  // A statement that nothing jumps out of is no obstacle, so it stays as its author wrote it. But
  // dead code has to go, or an endless loop could seem to be a way on.
  jumps_out = statement.has_return() or statement.breaks_or_continues()
  if not jumps_out and not has_dead_code(statement) {
    // Without these steps, the search reaches its limit for some callers' types.
    prove is_reachable_inside(statement)
    prove is_reachable<A, T>([statement])
    return prepend(edit rest, statement)
  }

  match take statement {
    :branch(condition, then, otherwise) => {
      branch = Branch { condition, then: tidy(then), otherwise: tidy(otherwise) }
      (guard, moved) = branch.without_empty_then().merged().without_else_after_exit()
      prove is_reachable(guard.then), is_reachable(guard.otherwise)  // This is for the same reason.
      prepend_all_joined(edit rest, moved)
      prepend_joined(edit rest, guard.into_statement())
    }
    :repeat(header, body) => {
      spec written = body
      tidied = tidy(body)
      proof same_loops(header, tidied, written)
      prepend(edit rest, :repeat(header, tidied))
    }
    exit => prepend(edit rest, exit)
  }
}

// Says whether anything inside the statement follows an exit or an endless loop.
fn has_dead_code<A: Owned, T: Owned>(statement: Statement<A, T>) -> Bool {
  claim result or is_reachable_inside(statement)

  match statement {
    :branch(_, then, otherwise) => block_has_dead_code(then) or block_has_dead_code(otherwise)
    :repeat(_, body) => block_has_dead_code(body)
    :action(_) | :jump(_) | :return_value(_) | :set_result(_) | :set_flag(_, _) | :throw(_) => false
  }
}

fn block_has_dead_code<A: Owned, T: Owned>(block: Block<A, T>) -> Bool {
  claim result or is_reachable(block)

  for at, statement in block {
    if has_dead_code(statement) or (at < block.size - 1 and not statement.can_finish()) {
      return true
    }
  }

  false
}

fn prepend_all_joined<A: Owned, T: Owned>(edit rest: Rest<A, T>, take block: Block<A, T>) {
  proved require is_reachable(block), is_reachable(rest.items())
  claim same(rest.items(), old block + old rest.items())
  claim adds_nothing(rest.items(), old block + old rest.items())
  claim is_reachable(rest.items())

  var left = block
  while left.pop() is some(statement) {
    invariant adds_nothing(left + rest.items(), old block + old rest.items())
    invariant is_reachable(left), is_reachable(rest.items())

    prepend_joined(edit rest, statement)
  }
}

// Turns `if a { return } if b { return }` into `if a or b { return }`, and likewise for other
// jumps.
internal fn prepend_joined<A: Owned, T: Owned>(
  edit rest: Rest<A, T>,
  take statement: Statement<A, T>,
) {
  proved require is_reachable_inside(statement), is_reachable(rest.items())
  claim same(rest.items(), [old statement] + old rest.items())
  claim adds_nothing(rest.items(), [old statement] + old rest.items())
  claim is_reachable(rest.items())

  jump = bare_guard_jump(statement)
  if jump is none or not (rest.first() is some(next) and bare_guard_jump(next) == jump) {
    return prepend(edit rest, statement)
  }

  :branch(first, then, _) = take statement else panic("it was just seen to be a guard")
  some(:branch(second, _, _)) = rest.pop_front() else panic("it was just seen to be a guard")
  rest.push_front(:branch(:either(first, second), then, []))
}

// If the statement is a guard that does nothing but jump, this returns its jump.
fn bare_guard_jump<A: Owned, T: Owned>(statement: Statement<A, T>) -> Jump? {
  if statement is :branch(_, [:jump(jump)], []) { jump } else { none }
}
