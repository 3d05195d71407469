// Drops the settings of a flag that's never read.

import ./meaning {
  branch_forgets_flag, forgets_flag, loop_forgets_flag, simple_statement_forgets_flag,
}
import ./measures { depth, depth_of }
import ./pieces { adds_nothing, copies_in_condition, copies_in_header, has_flag }
import ./tree { Block, Condition, Flag, Statement }

internal fn drop_settings<A: Owned, T: Owned>(take block: Block<A, T>, flag: Flag) -> Block<A, T> {
  proved require not is_read(block, flag)
  claim terminates
  claim forgets_flag(result, old block, flag), not has_flag(result, flag)
  claim adds_nothing(result, old block), depth(result) <= depth(old block)

  var kept: Block<A, T> = []
  kept.reserve(block.size)
  for at, statement in take block {
    invariant forgets_flag(kept, (old block)[..at], flag), not has_flag(kept, flag)
    invariant adds_nothing(kept, (old block)[..at]), depth(kept) <= depth((old block)[..at])

    prove identical((old block)[..at + 1], (old block)[..at] + [statement])

    // allow(deep-input): it goes only as deep as the caller's tree, and any limit would be made up.
    if without_settings(statement, flag) is some(left) { kept.push(left) }
  }

  kept
}

fn without_settings<A: Owned, T: Owned>(
  take statement: Statement<A, T>,
  flag: Flag,
) -> Statement<A, T>? {
  proved require not is_read_in(statement, flag)
  claim forgets_flag<A, T>(as_block(result), [old statement], flag),
    not has_flag(as_block(result), flag)
  claim adds_nothing<A, T>(as_block(result), [old statement]),
    depth(as_block(result)) <= depth_of(old statement)

  proof simple_statement_forgets_flag(statement, flag)
  match take statement {
    :branch(condition, then, otherwise) => {
      spec written_then = then
      spec written_otherwise = otherwise
      (first, second) = (drop_settings(then, flag), drop_settings(otherwise, flag))
      proof branch_forgets_flag(condition, first, second, written_then, written_otherwise, flag)
      :branch(condition, first, second)
    }
    :repeat(header, body) => {
      spec written = body
      round = drop_settings(body, flag)
      proof loop_forgets_flag(header, round, written, flag)
      :repeat(header, round)
    }
    :set_flag(set, _) if set == flag => none
    other => other
  }
}

spec fn as_block<A: Owned, T: Owned>(statement: Statement<A, T>?) -> [Statement<A, T>] {
  if statement is some(only) { [only] } else { [] }
}

internal spec fn is_read<A: Owned, T: Owned>(block: [Statement<A, T>], flag: Flag) -> Bool {
  block.count(statement => is_read_in(statement, flag)) > 0
}

spec fn is_read_in<A: Owned, T: Owned>(statement: Statement<A, T>, flag: Flag) -> Bool {
  match statement {
    :branch(condition, then, otherwise) => copies_in_condition<A, T>(condition, :flag(flag)) > 0
      or is_read(then, flag)
      or is_read(otherwise, flag)
    :repeat(header, body) => copies_in_header<A, T>(header, :flag(flag)) > 0 or is_read(body, flag)
    else => false
  }
}

internal fn has_read<A: Owned, T: Owned>(block: [Statement<A, T>], flag: Flag) -> Bool {
  claim result == is_read(block, flag)

  block.any(statement => has_read_in(statement, flag))
}

fn has_read_in<A: Owned, T: Owned>(statement: Statement<A, T>, flag: Flag) -> Bool {
  claim result == is_read_in(statement, flag)

  match statement {
    :branch(condition, then, otherwise) =>
      reads<A, T>(condition, flag) or has_read(then, flag) or has_read(otherwise, flag)
    :repeat(header, body) =>
      (header is :as_long_as(condition) and reads<A, T>(condition, flag)) or has_read(body, flag)
    :action(_) | :jump(_) | :return_value(_) | :set_result(_) | :set_flag(_, _) | :throw(_) => false
  }
}

fn reads<A: Owned, T: Owned>(condition: Condition<T>, flag: Flag) -> Bool {
  claim result == (copies_in_condition<A, T>(condition, :flag(flag)) > 0)

  match condition {
    :test(_) => false
    :flag(other) => other == flag
    :negated(inner) => reads<A, T>(inner, flag)
    :both(first, second) | :either(first, second) =>
      reads<A, T>(first, flag) or reads<A, T>(second, flag)
  }
}
