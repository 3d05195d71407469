// A block that never reads or sets a flag does the same whether it's true or false, and leaves it
// as it was.

import ../definitions/meaning { Machine, decide, enter, iterate, run, start, step }
import ../definitions/pieces { copies_in_condition, copies_in_header, has_flag }
import ../tree { Condition, Flag, Header, Statement }

// With the flag false, `a` does what `b` does with either value.
pub spec fn forgets_flag<A: Owned, T: Owned>(
  a: [Statement<A, T>],
  b: [Statement<A, T>],
  flag: Flag,
) -> Bool {
  every machine: Machine<A, T> {
    identical(run(a, machine.without(flag)), run(b, machine).without(flag))
  }
}

pub proof fn unused_flag_is_left_alone<A: Owned, T: Owned>(block: [Statement<A, T>], flag: Flag) {
  require not has_flag(block, flag)
  claim forgets_flag(block, block, flag)
  claim every machine: Machine<A, T> {
    run(block, machine).raised.has(flag) == machine.raised.has(flag)
  }

  prove every machine: Machine<A, T> {
    ignores(run(block, machine), run(block, machine.without(flag)), machine, flag)
  } by {
    run_ignores_flag(block, machine, flag)
  }
}

pub proof fn run_ignores_flag<A: Owned, T: Owned>(
  block: [Statement<A, T>],
  machine: Machine<A, T>,
  flag: Flag,
) {
  require not has_flag(block, flag)
  claim ignores(run(block, machine), run(block, machine.without(flag)), machine, flag)

  if block.size > 0 {
    step_ignores_flag(block[0], machine, flag)
    run_ignores_flag(block[1..], step(block[0], machine), flag)
  }
}

// `end` was reached from `machine`, and `end_if_false` from the same but with the flag false.
pub spec fn ignores<A: Owned, T: Owned>(
  end: Machine<A, T>,
  end_if_false: Machine<A, T>,
  machine: Machine<A, T>,
  flag: Flag,
) -> Bool {
  identical(end.without(flag), end_if_false) and end.raised.has(flag) == machine.raised.has(flag)
}

pub proof fn step_ignores_flag<A: Owned, T: Owned>(
  statement: Statement<A, T>,
  machine: Machine<A, T>,
  flag: Flag,
) {
  require not has_flag([statement], flag)
  claim ignores(step(statement, machine), step(statement, machine.without(flag)), machine, flag)

  if statement is :branch(condition, then, otherwise) {
    condition_ignores_flag(condition, machine, flag)
    run_ignores_flag(then, decide(condition, machine).1, flag)
    run_ignores_flag(otherwise, decide(condition, machine).1, flag)
  }

  if statement is :repeat(header, body) {
    loop_ignores_flag(header, body, start(header, machine), machine.loop_limit, flag)
  }

  if statement is :set_flag(other, false) { clearing_commutes(machine.raised, flag, other) }
}

proof fn loop_ignores_flag<A: Owned, T: Owned>(
  header: Header<T>,
  body: [Statement<A, T>],
  machine: Machine<A, T>,
  rounds: Int,
  flag: Flag,
) {
  require copies_in_header<A, T>(header, :flag(flag)) == 0, not has_flag(body, flag)
  claim ignores(
    iterate(header, body, machine, rounds),
    iterate(header, body, machine.without(flag), rounds),
    machine,
    flag,
  )

  if rounds > 0 {
    if header is :as_long_as(condition) { condition_ignores_flag(condition, machine, flag) }
    tested = enter(header, machine).1
    run_ignores_flag(body, tested, flag)
    loop_ignores_flag(header, body, run(body, tested).now(:running), rounds - 1, flag)
  }
}

pub proof fn condition_ignores_flag<A: Owned, T: Owned>(
  condition: Condition<T>,
  machine: Machine<A, T>,
  flag: Flag,
) {
  require copies_in_condition<A, T>(condition, :flag(flag)) == 0
  claim decide(condition, machine).0 == decide(condition, machine.without(flag)).0
  claim identical(
    decide(condition, machine).1.without(flag),
    decide(condition, machine.without(flag)).1,
  )

  if condition is :negated(inner) { condition_ignores_flag(inner, machine, flag) }
  if condition is :both(first, second) | :either(first, second) {
    condition_ignores_flag(first, machine, flag)
    condition_ignores_flag(second, decide(first, machine).1, flag)
  }
}

proof fn clearing_commutes(raised: [Flag], a: Flag, b: Flag) {
  claim raised.filter(other => other != a).filter(other => other != b)
    == raised.filter(other => other != b).filter(other => other != a)
}
