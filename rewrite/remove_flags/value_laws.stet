// What it means for the values that were worked out to be right. Only the proofs use this.

part of values

// The machine's flag has one of these values. Runs that can't have even one round of a loop are
// left out, so that a loop that does nothing may be skipped.
internal spec fn Values.cover<A: Owned, T: Owned>(
  self,
  flag: Flag,
  machine: Machine<A, T>,
) -> Bool {
  machine.loop_limit > 0 and @has(machine.raised.has(flag))
}

// The machine is also about to run whatever comes next.
internal spec fn Values.admit<A: Owned, T: Owned>(
  self,
  flag: Flag,
  machine: Machine<A, T>,
) -> Bool {
  machine.status is :running and @cover(flag, machine)
}

internal spec fn Values.includes(self, other: Values) -> Bool { @union(other) == self }

// A run of the block that starts with `entry` can only reach its end with `exit`.
internal spec fn carries<A: Owned, T: Owned>(
  block: [Statement<A, T>],
  flag: Flag,
  entry: Values,
  exit: Values,
) -> Bool {
  every machine: Machine<A, T> {
    end = run(block, machine)
    not entry.admit(flag, machine) or end.status is not :running or exit.cover(flag, end)
  }
}

spec fn split_covers<A: Owned, T: Owned>(
  ways: Split<Values>,
  flag: Flag,
  decided: (Bool, Machine<A, T>),
) -> Bool {
  if decided.0 { ways.if_true.cover(flag, decided.1) } else { ways.if_false.cover(flag, decided.1) }
}

spec fn split_describes<A: Owned, T: Owned>(
  ways: Split<Values>,
  header: Header<T>,
  flag: Flag,
) -> Bool {
  every machine: Machine<A, T> {
    machine.loop_limit <= 0 or split_covers(ways, flag, enter(header, machine))
  }
}

spec fn outflow_covers<A: Owned, T: Owned>(
  outflow: Outflow<Values>,
  flag: Flag,
  end: Machine<A, T>,
) -> Bool {
  match end.status {
    :running => outflow.at_end.cover(flag, end)
    :jumping(:exit_loop) => outflow.at_break.cover(flag, end)
    :jumping(:next_iteration) => outflow.at_continue.cover(flag, end)
    :jumping(:exit_function) | :thrown | :cut_off => true
  }
}

internal spec fn Effect.describes<A: Owned, T: Owned>(
  self,
  block: [Statement<A, T>],
  flag: Flag,
) -> Bool {
  every machine: Machine<A, T> {
    outflow = if machine.raised.has(flag) { @from_true } else { @from_false }
    not either_value.admit(flag, machine) or outflow_covers(outflow, flag, run(block, machine))
  }
}

// A round that starts with these values keeps to them.
internal spec fn LoopValues.hold_in<A: Owned, T: Owned>(
  self,
  header: Header<T>,
  body: [Statement<A, T>],
  flag: Flag,
) -> Bool {
  every machine: Machine<A, T> {
    not @at_header.admit(flag, machine) or @cover_round(body, flag, enter(header, machine))
  }
}

internal spec fn LoopValues.cover_round<A: Owned, T: Owned>(
  self,
  body: [Statement<A, T>],
  flag: Flag,
  entered: (Bool, Machine<A, T>),
) -> Bool {
  if not entered.0 { return @past.admit(flag, entered.1) }

  outflow = Outflow { at_end: @at_header, at_break: @past, at_continue: @at_header }
  @in_body.admit(flag, entered.1) and outflow_covers(outflow, flag, run(body, entered.1))
}

proof fn rounds_end_past<A: Owned, T: Owned>(
  inside: LoopValues,
  header: Header<T>,
  body: [Statement<A, T>],
  flag: Flag,
  machine: Machine<A, T>,
  rounds: Int,
) {
  require inside.hold_in(header, body, flag), inside.at_header.admit(flag, machine)
  claim outflow_covers(
    Outflow { at_end: inside.past },
    flag,
    iterate(header, body, machine, rounds),
  )

  next = run(body, enter(header, machine).1).now(:running)
  if rounds > 0 and inside.at_header.admit(flag, next) {
    rounds_end_past(inside, header, body, flag, next, rounds - 1)
  }
}

proof fn loop_keeps_to_values<A: Owned, T: Owned>(
  header: Header<T>,
  body: [Statement<A, T>],
  flag: Flag,
  ways: Split<Values>,
  round: Effect,
  entry: Values,
) {
  spec inside = circulate(ways, round, entry)

  require split_describes<A, T>(ways, header, flag), round.describes(body, flag)

  claim inside.hold_in(header, body, flag)
  claim every machine: Machine<A, T> {
    if entry.admit(flag, machine) {
      outflow_covers(Outflow { at_end: inside.past }, flag, step(:repeat(header, body), machine))
    }
  } by {
    if entry.admit(flag, machine) {
      rounds_end_past(inside, header, body, flag, start(header, machine), machine.loop_limit)
    }
  }
}
