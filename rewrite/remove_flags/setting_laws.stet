// How a block without a flag's settings stands for one that has them, and never reads the flag.
// Only the proofs use this.

part of settings

proof fn setting_is_forgotten<A: Owned, T: Owned>(flag: Flag, value: Bool) {
  claim forgets_flag<A, T>([], [:set_flag(flag, value)], flag)
}

proof fn branch_forgets_flag<A: Owned, T: Owned>(
  condition: Condition<T>,
  first: [Statement<A, T>],
  second: [Statement<A, T>],
  then: [Statement<A, T>],
  otherwise: [Statement<A, T>],
  flag: Flag,
) {
  require copies_in_condition<A, T>(condition, :flag(flag)) == 0
  require forgets_flag(first, then, flag), forgets_flag(second, otherwise, flag)
  claim forgets_flag<A, T>(
    [:branch(condition, first, second)],
    [:branch(condition, then, otherwise)],
    flag,
  )

  prove every machine: Machine<A, T> {
    identical(
      step(:branch(condition, first, second), machine.without(flag)),
      step(:branch(condition, then, otherwise), machine).without(flag),
    )
  } by {
    condition_ignores_flag(condition, machine, flag)
  }
}

proof fn loop_forgets_flag<A: Owned, T: Owned>(
  header: Header<T>,
  round: [Statement<A, T>],
  body: [Statement<A, T>],
  flag: Flag,
) {
  require copies_in_header<A, T>(header, :flag(flag)) == 0, forgets_flag(round, body, flag)
  claim forgets_flag<A, T>([:repeat(header, round)], [:repeat(header, body)], flag)

  prove every machine: Machine<A, T> {
    identical(
      step(:repeat(header, round), machine.without(flag)),
      step(:repeat(header, body), machine).without(flag),
    )
  } by {
    rounds_forget_flag(header, round, body, flag, start(header, machine), machine.loop_limit)
  }
}

proof fn rounds_forget_flag<A: Owned, T: Owned>(
  header: Header<T>,
  round: [Statement<A, T>],
  body: [Statement<A, T>],
  flag: Flag,
  machine: Machine<A, T>,
  rounds: Int,
) {
  require copies_in_header<A, T>(header, :flag(flag)) == 0, forgets_flag(round, body, flag)
  claim identical(
    iterate(header, round, machine.without(flag), rounds),
    iterate(header, body, machine, rounds).without(flag),
  )

  if rounds > 0 {
    if header is :as_long_as(condition) { condition_ignores_flag(condition, machine, flag) }
    next = run(body, enter(header, machine).1).now(:running)
    rounds_forget_flag(header, round, body, flag, next, rounds - 1)
  }
}

internal proof fn unread_flag_may_go<A: Owned, T: Owned>(
  a: [Statement<A, T>],
  b: [Statement<A, T>],
  flag: Flag,
) {
  require forgets_flag(a, b, flag), not has_flag(a, flag)
  claim behaves_alike(a, b)

  prove every machine: Machine<A, T> {
    identical(run(a, machine).without(flag), run(b, machine).without(flag))
  } by {
    run_ignores_flag(a, machine, flag)
  }
}

internal proof fn unused_flag_is_unread<T: Owned>(block: [Statement<Int, T>], flag: Flag) {
  require not has_flag(block, flag)
  claim not is_read(block, flag)

  if block.size > 0 {
    unused_flag_is_unread(block[1..], flag)
    if block[0] is :repeat(_, body) { unused_flag_is_unread(body, flag) }
    if block[0] is :branch(_, then, otherwise) {
      unused_flag_is_unread(then, flag)
      unused_flag_is_unread(otherwise, flag)
    }
  }
}
