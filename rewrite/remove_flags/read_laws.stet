// How a block with its reads replaced stands for the one that had them. Only the proofs use this.

part of reads

// The two blocks do just the same, if the flag starts with one of these values.
internal spec fn same_given<A: Owned, T: Owned>(
  a: [Statement<A, T>],
  b: [Statement<A, T>],
  flag: Flag,
  entry: Values,
) -> Bool {
  every machine: Machine<A, T> {
    not entry.admit(flag, machine) or identical(run(a, machine), run(b, machine))
  }
}

spec fn same_headers<A: Owned, T: Owned>(
  a: Header<T>,
  b: Header<T>,
  flag: Flag,
  values: Values,
) -> Bool {
  every machine: Machine<A, T> {
    identical(start(a, machine), start(b, machine))
      and (not values.admit(flag, machine) or identical(enter(a, machine), enter(b, machine)))
  }
}

proof fn same_loops_given<A: Owned, T: Owned>(
  plain: Header<T>,
  round: [Statement<A, T>],
  header: Header<T>,
  body: [Statement<A, T>],
  flag: Flag,
  inside: LoopValues,
) {
  require inside.hold_in(header, body, flag)
  require same_headers<A, T>(plain, header, flag, inside.at_header)
  require same_given(round, body, flag, inside.in_body)
  claim same_given<A, T>([:repeat(plain, round)], [:repeat(header, body)], flag, inside.at_header)

  prove every machine: Machine<A, T> {
    if inside.at_header.admit(flag, machine) {
      identical(
        iterate(plain, round, start(header, machine), machine.loop_limit),
        iterate(header, body, start(header, machine), machine.loop_limit),
      )
    }
  } by {
    same_rounds_given(
      plain,
      round,
      header,
      body,
      flag,
      inside,
      start(header, machine),
      machine.loop_limit,
    )
  }
}

proof fn same_rounds_given<A: Owned, T: Owned>(
  plain: Header<T>,
  round: [Statement<A, T>],
  header: Header<T>,
  body: [Statement<A, T>],
  flag: Flag,
  inside: LoopValues,
  machine: Machine<A, T>,
  rounds: Int,
) {
  require inside.hold_in(header, body, flag), inside.at_header.admit(flag, machine)
  require same_headers<A, T>(plain, header, flag, inside.at_header)
  require same_given(round, body, flag, inside.in_body)
  claim identical(iterate(plain, round, machine, rounds), iterate(header, body, machine, rounds))

  next = run(body, enter(header, machine).1).now(:running)
  if rounds > 0 and inside.at_header.admit(flag, next) {
    same_rounds_given(plain, round, header, body, flag, inside, next, rounds - 1)
  }
}
