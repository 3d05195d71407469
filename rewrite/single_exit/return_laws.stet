// How a block without returns stands for one that has them. Only the proofs use this.

part of returns

// While the flag is false, `lowered` does what `block` and then `rest` would. But where `block`
// returns, it goes to the way out that its place calls for, having set the flag if it must.
spec fn stands_for<A: Owned, T: Owned>(
  lowered: [Statement<A, T>],
  block: [Statement<A, T>],
  rest: [Statement<A, T>],
  place: Place,
) -> Bool {
  every machine: Machine<A, T> {
    not runs_with_flag_false(machine, place.flag)
      or mirrors(run(lowered, machine), run(block, machine), rest, place)
  }
}

spec fn runs_with_flag_false<A: Owned, T: Owned>(machine: Machine<A, T>, flag: Flag) -> Bool {
  machine.status is :running and not machine.raised.has(flag)
}

spec fn mirrors<A: Owned, T: Owned>(
  actual: Machine<A, T>,
  wanted: Machine<A, T>,
  rest: [Statement<A, T>],
  place: Place,
) -> Bool {
  if wanted.status is not :jumping(:exit_function) {
    return identical(actual, run(rest, wanted)) and not wanted.raised.has(place.flag)
  }

  has_left = if place.is_in_loop {
    actual.status is :jumping(:exit_loop)
  } else {
    actual.status is :running
  }

  has_left
    and identical(actual.events, wanted.events)
    and (actual.raised.has(place.flag) or not place.must_signal)
}

proof fn stands_for_itself<A: Owned, T: Owned>(
  statement: Statement<A, T>,
  rest: [Statement<A, T>],
  place: Place,
) {
  require jumps_of(statement, :exit_function) == 0, not has_flag([statement], place.flag)
  claim stands_for([statement] + rest, [statement], rest, place)

  prove every machine: Machine<A, T> {
    if runs_with_flag_false(machine, place.flag) {
      step(statement, machine).status != :jumping(:exit_function)
        and not step(statement, machine).raised.has(place.flag)
    }
  } by {
    step_needs_jump(statement, machine, :exit_function)
    step_ignores_flag(statement, machine, place.flag)
  }
}

// The loop is left by a break where it used to return, and so it finishes.
proof fn loop_stands_for<A: Owned, T: Owned>(
  header: Header<T>,
  lowered: [Statement<A, T>],
  body: [Statement<A, T>],
  place: Place,
) {
  require place.is_in_loop, stands_for(lowered, body, [], place)
  claim stands_for<A, T>([:repeat(header, lowered)], [:repeat(header, body)], [], Place {
    ..place,
    is_in_loop: false,
  })

  prove every machine: Machine<A, T> {
    if runs_with_flag_false(machine, place.flag) {
      mirrors(
        iterate(header, lowered, start(header, machine), machine.loop_limit),
        iterate(header, body, start(header, machine), machine.loop_limit),
        [],
        Place { ..place, is_in_loop: false },
      )
    }
  } by {
    rounds_stand_for(header, lowered, body, place, start(header, machine), machine.loop_limit)
  }
}

proof fn rounds_stand_for<A: Owned, T: Owned>(
  header: Header<T>,
  lowered: [Statement<A, T>],
  body: [Statement<A, T>],
  place: Place,
  machine: Machine<A, T>,
  rounds: Int,
) {
  require place.is_in_loop,
    stands_for(lowered, body, [], place),
    runs_with_flag_false(machine, place.flag)
  claim mirrors(
    iterate(header, lowered, machine, rounds),
    iterate(header, body, machine, rounds),
    [],
    Place { ..place, is_in_loop: false },
  )

  next = run(body, enter(header, machine).1).now(:running)
  if rounds > 0 and runs_with_flag_false(next, place.flag) {
    rounds_stand_for(header, lowered, body, place, next, rounds - 1)
  }
}

// `lowered` is only known to stand for the body while the flag is false. But the body can't tell
// what the flag was, and nor can `whole`, which either clears it first or never uses it.
proof fn flag_may_start_raised<A: Owned, T: Owned>(
  whole: [Statement<A, T>],
  lowered: [Statement<A, T>],
  body: [Statement<A, T>],
  place: Place,
) {
  require stands_for(lowered, body, [], place), not place.is_in_loop, not has_flag(body, place.flag)
  require identical(
    whole,
    if has_flag(lowered, place.flag) { [:set_flag(place.flag, false)] + lowered } else { lowered },
  )
  claim behaves_alike(whole, body)

  prove every machine: Machine<A, T> {
    if machine.status is :running {
      mirrors(
        run(whole, machine).without(place.flag),
        run(body, machine).without(place.flag),
        [],
        Place { ..place, must_signal: false },
      )
    }
  } by {
    prove runs_with_flag_false(machine.without(place.flag), place.flag)
    run_ignores_flag(body, machine, place.flag)

    // Here nothing clears the flag, but nothing reads it either.
    if not has_flag(lowered, place.flag) { run_ignores_flag(lowered, machine, place.flag) }
  }
}
