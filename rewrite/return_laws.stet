// How a block without returns stands for one that has them.

part of meaning

// While the flag is false, `lowered` does what `block` and then `rest` would. But where `block`
// returns, it goes to the way out that its place calls for, having set the flag if it must.
pub spec fn stands_for<A: Owned, T: Owned>(
  lowered: [Statement<A, T>],
  block: [Statement<A, T>],
  rest: [Statement<A, T>],
  place: Place,
) -> Bool {
  every machine: Machine<A, T> {
    not is_ready(machine, place.flag)
      or mirrors(run(lowered, machine), run(block, machine), rest, place)
  }
}

spec fn is_ready<A: Owned, T: Owned>(machine: Machine<A, T>, flag: Flag) -> Bool {
  machine.status is :running and not machine.raised.has(flag)
}

spec fn mirrors<A: Owned, T: Owned>(
  actual: Machine<A, T>,
  wanted: Machine<A, T>,
  rest: [Statement<A, T>],
  place: Place,
) -> Bool {
  if wanted.status is not :jumping(:exit_function) {
    return identical(actual, run(rest, wanted)) and not wanted.raised.has(place.flag)
  }

  has_left = if place.is_in_loop {
    actual.status is :jumping(:exit_loop)
  } else {
    actual.status is :running
  }

  has_left
    and identical(actual.events, wanted.events)
    and (actual.raised.has(place.flag) or not place.must_signal)
}

pub proof fn stands_for_itself<A: Owned, T: Owned>(
  statement: Statement<A, T>,
  rest: [Statement<A, T>],
  place: Place,
) {
  require jumps_of(statement, :exit_function) == 0, not has_flag([statement], place.flag)
  claim stands_for([statement] + rest, [statement], rest, place)

  prove every machine: Machine<A, T> {
    if is_ready(machine, place.flag) {
      step(statement, machine).status != :jumping(:exit_function)
        and not step(statement, machine).raised.has(place.flag)
    }
  } by {
    step_needs_jump(statement, machine, :exit_function)
    step_keeps_flag(statement, machine, place.flag)
  }
}

// The loop is left by a break where it used to return, and so it finishes.
pub proof fn loop_stands_for<A: Owned, T: Owned>(
  header: Header<T>,
  lowered: [Statement<A, T>],
  body: [Statement<A, T>],
  place: Place,
) {
  require place.is_in_loop, stands_for(lowered, body, [], place)
  claim stands_for<A, T>([:repeat(header, lowered)], [:repeat(header, body)], [], Place {
    ..place,
    is_in_loop: false,
  })

  prove every machine: Machine<A, T> {
    if is_ready(machine, place.flag) {
      mirrors(
        iterate(header, lowered, start(header, machine), machine.loop_limit),
        iterate(header, body, start(header, machine), machine.loop_limit),
        [],
        Place { ..place, is_in_loop: false },
      )
    }
  } by {
    rounds_stand_for(header, lowered, body, place, start(header, machine), machine.loop_limit)
  }
}

proof fn rounds_stand_for<A: Owned, T: Owned>(
  header: Header<T>,
  lowered: [Statement<A, T>],
  body: [Statement<A, T>],
  place: Place,
  machine: Machine<A, T>,
  rounds: Int,
) {
  require place.is_in_loop, stands_for(lowered, body, [], place), is_ready(machine, place.flag)
  claim mirrors(
    iterate(header, lowered, machine, rounds),
    iterate(header, body, machine, rounds),
    [],
    Place { ..place, is_in_loop: false },
  )

  next = run(body, enter(header, machine).1).now(:running)
  if rounds > 0 and is_ready(next, place.flag) {
    rounds_stand_for(header, lowered, body, place, next, rounds - 1)
  }
}

// A flag that no statement sets stays false.
proof fn run_keeps_flag<A: Owned, T: Owned>(
  block: [Statement<A, T>],
  machine: Machine<A, T>,
  flag: Flag,
) {
  require not has_flag(block, flag), not machine.raised.has(flag)
  claim not run(block, machine).raised.has(flag)

  if block.size > 0 {
    step_keeps_flag(block[0], machine, flag)
    run_keeps_flag(block[1..], step(block[0], machine), flag)
  }
}

proof fn step_keeps_flag<A: Owned, T: Owned>(
  statement: Statement<A, T>,
  machine: Machine<A, T>,
  flag: Flag,
) {
  require not has_flag([statement], flag), not machine.raised.has(flag)
  claim not step(statement, machine).raised.has(flag)

  if statement is :branch(condition, then, otherwise) {
    run_keeps_flag(then, decide(condition, machine).1, flag)
    run_keeps_flag(otherwise, decide(condition, machine).1, flag)
  }

  if statement is :repeat(header, body) {
    loop_keeps_flag(header, body, start(header, machine), machine.loop_limit, flag)
  }
}

proof fn loop_keeps_flag<A: Owned, T: Owned>(
  header: Header<T>,
  body: [Statement<A, T>],
  machine: Machine<A, T>,
  rounds: Int,
  flag: Flag,
) {
  require not has_flag(body, flag), not machine.raised.has(flag)
  claim not iterate(header, body, machine, rounds).raised.has(flag)

  if rounds > 0 {
    tested = enter(header, machine).1
    run_keeps_flag(body, tested, flag)
    loop_keeps_flag(header, body, run(body, tested).now(:running), rounds - 1, flag)
  }
}
