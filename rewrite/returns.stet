// Removes every return from a body.

import ./edits { Branch, Rest, next_jump }
import ./measures { jumps, jumps_of }
import ./tree { Block, Flag, Statement, assigns, can_finish }

// One flag is always enough, since nothing of the user's runs once it's set.
pub fn remove_returns<A: Owned, T: Owned>(take body: Block<A, T>) -> Block<A, T> {
  claim jumps(result, :exit_function) == 0

  var flag = 0
  while assigns(body, :flag(flag)) { flag += 1 }

  var nested = nest(body, flag, false)
  if assigns(nested, :flag(flag)) { nested.insert(0, :set_flag(flag, false)) }
  nested
}

// Rewrites a block that's outside any loop, so that each return runs off its end instead.
// `must_signal` says that later code reads the flag to learn whether that happened.
fn nest<A: Owned, T: Owned>(take block: Block<A, T>, flag: Flag, must_signal: Bool) -> Block<A, T> {
  claim jumps(result, :exit_function) == 0

  var left = block, rest = Rest<A, T>()
  while left.pop() is some(statement) {
    invariant jumps(rest.items(), :exit_function) == 0

    if statement.count_jumps(:exit_function) == 0 {
      rest.push_front(statement)
      continue
    }

    if not statement.can_finish() { rest.clear() }
    skipped = replace(edit rest, Rest<A, T>()).into_list()
    rest = Deque.of(nest_statement(statement, skipped, flag, must_signal))
  }

  rest.into_list()
}

// Rewrites a statement that has a return in it, together with the statements that the return skips.
fn nest_statement<A: Owned, T: Owned>(
  take statement: Statement<A, T>,
  take skipped: Block<A, T>,
  flag: Flag,
  must_signal: Bool,
) -> Block<A, T> {
  proved require jumps(skipped, :exit_function) == 0
  claim jumps(result, :exit_function) == 0

  signals = must_signal or not skipped.is_empty()
  match take statement {
    :branch(condition, then, []) if not can_finish(then) => {
      branch = Branch { condition, then: nest(then, flag, must_signal), otherwise: skipped }
      [branch.positive().into_statement()]
    }
    :branch(condition, then, otherwise) => {
      branch = Branch {
        condition,
        then: nest(then, flag, signals),
        otherwise: nest(otherwise, flag, signals),
      }

      then_unless_set(branch.positive().into_statement(), flag, skipped)
    }
    :repeat(header, body) =>
      then_unless_set(:repeat(header, break_out(body, flag, signals)), flag, skipped)
    exit => in_place_of_return(exit, flag, must_signal)
  }
}

fn then_unless_set<A: Owned, T: Owned>(
  take first: Statement<A, T>,
  flag: Flag,
  take skipped: Block<A, T>,
) -> Block<A, T> {
  if skipped.is_empty() { [first] } else { [first, :branch(:negated(:flag(flag)), skipped, [])] }
}

// Rewrites a block that's inside a loop, so that each return breaks out of that loop instead.
fn break_out<A: Owned, T: Owned>(
  take block: Block<A, T>,
  flag: Flag,
  must_signal: Bool,
) -> Block<A, T> {
  claim jumps(result, :exit_function) == 0

  var left = block, rest = Rest<A, T>()
  while left.pop() is some(statement) {
    invariant jumps(rest.items(), :exit_function) == 0

    if statement.count_jumps(:exit_function) == 0 {
      rest.push_front(statement)
      continue
    }

    can_go_on = statement.can_finish()
    match take statement {
      :branch(condition, then, otherwise) => {
        rest.push_front(
          :branch(
            condition,
            break_out(then, flag, must_signal),
            break_out(otherwise, flag, must_signal),
          )
        )
      }

      // The flag is only needed if the outer loop might go on after the inner one.
      :repeat(header, body) if can_go_on and next_jump(rest, none) != :exit_loop => {
        rest.push_front(:branch(:flag(flag), [:jump(:exit_loop)], []))
        rest.push_front(:repeat(header, break_out(body, flag, true)))
      }
      :repeat(header, body) => {
        rest = Deque.of([:repeat(header, break_out(body, flag, must_signal)), :jump(:exit_loop)])
      }
      exit => {
        rest = Deque.of(in_place_of_return(exit, flag, must_signal))
        rest.push_back(:jump(:exit_loop))
      }
    }
  }

  rest.into_list()
}

// Returns what's left of a return once it no longer jumps.
fn in_place_of_return<A: Owned, T: Owned>(
  take exit: Statement<A, T>,
  flag: Flag,
  must_signal: Bool,
) -> Block<A, T> {
  var block: Block<A, T> = []
  if take exit is :return_value(value) { block.push(:set_result(value)) }
  if must_signal { block.push(:set_flag(flag, true)) }
  block
}
