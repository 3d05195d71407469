// Relations between blocks, and facts about them, that only the proofs use.

part of meaning

// The two blocks can stand in for each other anywhere.
pub spec fn same<A: Owned, T: Owned>(a: [Statement<A, T>], b: [Statement<A, T>]) -> Bool {
  every machine: Machine<A, T> { identical(run(a, machine), run(b, machine)) }
}

// They can stand in for each other where reaching their end amounts to the jump `ending`.
pub spec fn same_before<A: Owned, T: Owned>(
  a: [Statement<A, T>],
  b: [Statement<A, T>],
  ending: Jump?,
) -> Bool {
  every machine: Machine<A, T> {
    identical(run(a, machine).then(ending), run(b, machine).then(ending))
  }
}

pub spec fn Machine.then(self, ending: Jump?) -> Machine<A, T> {
  if ending is some(jump) and @status is :running { @now(:jumping(jump)) } else { self }
}

// Running `rest` and then making the jump `ending` amounts to making the jump `next`, if there is
// one.
pub spec fn leads_to<A: Owned, T: Owned>(
  rest: [Statement<A, T>],
  ending: Jump?,
  next: Jump?,
) -> Bool {
  next is none or every machine: Machine<A, T> {
    identical(run(rest, machine).then(ending), machine.then(next))
  }
}

pub spec fn never_finishes<A: Owned, T: Owned>(block: [Statement<A, T>]) -> Bool {
  every machine: Machine<A, T> { run(block, machine).status is not :running }
}

pub proof fn run_is_skipped<A: Owned, T: Owned>(block: [Statement<A, T>], machine: Machine<A, T>) {
  about run(block, machine)
  claim if machine.status is not :running { identical(run(block, machine), machine) }
}

pub proof fn run_in_parts<A: Owned, T: Owned>(
  a: [Statement<A, T>],
  b: [Statement<A, T>],
  machine: Machine<A, T>,
) {
  about run(a + b, machine)
  claim identical(run(a + b, machine), run(b, run(a, machine)))
}

pub proof fn run_of_one<A: Owned, T: Owned>(statement: Statement<A, T>, machine: Machine<A, T>) {
  about run([statement], machine)
  claim identical(run([statement], machine), step(statement, machine))
}

pub spec fn negation<T: Owned>(condition: Condition<T>) -> Condition<T> {
  match condition {
    :negated(inner) => inner
    :both(first, second) => :either(negation(first), negation(second))
    :either(first, second) => :both(negation(first), negation(second))
    else => :negated(condition)
  }
}

pub proof fn negation_is_opposite<A: Owned, T: Owned>(
  condition: Condition<T>,
  machine: Machine<A, T>,
) {
  about decide(negation(condition), machine)
  claim decide(negation(condition), machine).0 == not decide(condition, machine).0
  claim identical(decide(negation(condition), machine).1, decide(condition, machine).1)

  if condition is :both(first, second) | :either(first, second) {
    negation_is_opposite(first, machine)
    negation_is_opposite(second, decide(first, machine).1)
  }
}

pub proof fn last_never_finishes<A: Owned, T: Owned>(block: [Statement<A, T>]) {
  claim if block.size > 0 and never_finishes([block[block.size - 1]]) { never_finishes(block) }
}

// A block only makes the jumps that are written in it.
pub proof fn run_needs_jump<A: Owned, T: Owned>(
  block: [Statement<A, T>],
  machine: Machine<A, T>,
  kind: Jump,
) {
  require jumps(block, kind) == 0, machine.status != :jumping(kind)
  claim run(block, machine).status != :jumping(kind)

  if block.size > 0 {
    step_needs_jump(block[0], machine, kind)
    run_needs_jump(block[1..], step(block[0], machine), kind)
  }
}

pub proof fn step_needs_jump<A: Owned, T: Owned>(
  statement: Statement<A, T>,
  machine: Machine<A, T>,
  kind: Jump,
) {
  require jumps_of(statement, kind) == 0, machine.status != :jumping(kind)
  claim step(statement, machine).status != :jumping(kind)

  if statement is :branch(condition, then, otherwise) {
    run_needs_jump(then, decide(condition, machine).1, kind)
    run_needs_jump(otherwise, decide(condition, machine).1, kind)
  }

  if statement is :repeat(header, body) {
    loop_needs_jump(header, body, start(header, machine), machine.loop_limit, kind)
  }
}

proof fn loop_needs_jump<A: Owned, T: Owned>(
  header: Header<T>,
  body: [Statement<A, T>],
  machine: Machine<A, T>,
  rounds: Int,
  kind: Jump,
) {
  require kind != :exit_function or jumps(body, kind) == 0, machine.status != :jumping(kind)
  claim iterate(header, body, machine, rounds).status != :jumping(kind)

  if rounds > 0 {
    tested = enter(header, machine).1
    if kind == :exit_function { run_needs_jump(body, tested, kind) }
    loop_needs_jump(header, body, run(body, tested).now(:running), rounds - 1, kind)
  }
}

pub proof fn endless_loop<A: Owned, T: Owned>(body: [Statement<A, T>]) {
  claim if jumps(body, :exit_loop) == 0 { never_finishes<A, T>([:repeat(:forever, body)]) }

  prove every machine: Machine<A, T> {
    if jumps(body, :exit_loop) == 0 and machine.status is :running {
      iterate(:forever, body, machine, machine.loop_limit).status is not :running
    }
  } by {
    endless_rounds(body, machine, machine.loop_limit)
  }
}

proof fn endless_rounds<A: Owned, T: Owned>(
  body: [Statement<A, T>],
  machine: Machine<A, T>,
  rounds: Int,
) {
  require jumps(body, :exit_loop) == 0, machine.status is :running
  claim iterate(:forever, body, machine, rounds).status is not :running

  if rounds > 0 {
    run_needs_jump(body, machine, :exit_loop)
    endless_rounds(body, run(body, machine).now(:running), rounds - 1)
  }
}

pub proof fn same_loops<A: Owned, T: Owned>(
  header: Header<T>,
  a: [Statement<A, T>],
  b: [Statement<A, T>],
) {
  require same_before(a, b, :next_iteration)
  claim same<A, T>([:repeat(header, a)], [:repeat(header, b)])

  prove every machine: Machine<A, T> {
    identical(
      iterate(header, a, start(header, machine), machine.loop_limit),
      iterate(header, b, start(header, machine), machine.loop_limit),
    )
  } by {
    same_rounds(header, a, b, start(header, machine), machine.loop_limit)
  }
}

proof fn same_rounds<A: Owned, T: Owned>(
  header: Header<T>,
  a: [Statement<A, T>],
  b: [Statement<A, T>],
  machine: Machine<A, T>,
  rounds: Int,
) {
  require same_before(a, b, :next_iteration)
  claim identical(iterate(header, a, machine, rounds), iterate(header, b, machine, rounds))

  if rounds > 0 {
    same_rounds(header, a, b, run(a, enter(header, machine).1).now(:running), rounds - 1)
  }
}

pub proof fn loop_with_test_inside<A: Owned, T: Owned>(
  condition: Condition<T>,
  body: [Statement<A, T>],
  opened: [Statement<A, T>],
) {
  require same(opened, [:branch(negation(condition), [:jump(:exit_loop)], [])] + body)
  claim same<A, T>([:repeat(:forever, opened)], [:repeat(:as_long_as(condition), body)])

  prove every machine: Machine<A, T> {
    if machine.status is :running {
      identical(
        iterate(:forever, opened, machine, machine.loop_limit),
        iterate(:as_long_as(condition), body, machine, machine.loop_limit),
      )
    }
  } by {
    rounds_with_test_inside(condition, body, opened, machine, machine.loop_limit)
  }
}

proof fn rounds_with_test_inside<A: Owned, T: Owned>(
  condition: Condition<T>,
  body: [Statement<A, T>],
  opened: [Statement<A, T>],
  machine: Machine<A, T>,
  rounds: Int,
) {
  require same(opened, [:branch(negation(condition), [:jump(:exit_loop)], [])] + body),
    machine.status is :running
  claim identical(
    iterate(:forever, opened, machine, rounds),
    iterate(:as_long_as(condition), body, machine, rounds),
  )

  if rounds > 0 {
    rounds_with_test_inside(condition, body, opened, run(opened, machine).now(:running), rounds - 1)
  }
}

// `filled` does what `block` does, but goes on to `moved` where that would break.
pub spec fn replaces_break<A: Owned, T: Owned>(
  filled: [Statement<A, T>],
  block: [Statement<A, T>],
  moved: [Statement<A, T>],
) -> Bool {
  every machine: Machine<A, T> {
    end = run(block, machine)
    machine.status is not :running
      or identical(
        run(filled, machine),
        if end.status is :jumping(:exit_loop) { run(moved, end.now(:running)) } else { end },
      )
  }
}

pub proof fn loop_absorbs<A: Owned, T: Owned>(
  filled: [Statement<A, T>],
  body: [Statement<A, T>],
  moved: [Statement<A, T>],
) {
  require replaces_break(filled, body, moved), never_finishes(moved), is_closed(moved)
  claim same<A, T>([:repeat(:forever, filled)], [:repeat(:forever, body)] + moved)

  prove every machine: Machine<A, T> {
    if machine.status is :running {
      identical(
        iterate(:forever, filled, machine, machine.loop_limit),
        run(moved, iterate(:forever, body, machine, machine.loop_limit)),
      )
    }
  } by {
    rounds_absorb(filled, body, moved, machine, machine.loop_limit)
  }
}

proof fn rounds_absorb<A: Owned, T: Owned>(
  filled: [Statement<A, T>],
  body: [Statement<A, T>],
  moved: [Statement<A, T>],
  machine: Machine<A, T>,
  rounds: Int,
) {
  require replaces_break(filled, body, moved),
    never_finishes(moved),
    is_closed(moved),
    machine.status is :running
  claim identical(
    iterate(:forever, filled, machine, rounds),
    run(moved, iterate(:forever, body, machine, rounds)),
  )

  if rounds > 0 {
    end = run(body, machine).now(:running)
    run_needs_jump(moved, end, :exit_loop)
    run_needs_jump(moved, end, :next_iteration)
    rounds_absorb(filled, body, moved, end, rounds - 1)
  }
}

// If the function ends after a loop, then its breaks may as well be returns.
pub proof fn last_loop_may_return<A: Owned, T: Owned>(
  header: Header<T>,
  returning: [Statement<A, T>],
  body: [Statement<A, T>],
) {
  require replaces_break(returning, body, [:jump(:exit_function)])
  claim same_before<A, T>([:repeat(header, returning)], [:repeat(header, body)], :exit_function)

  prove every machine: Machine<A, T> {
    if machine.status is :running {
      identical(
        iterate(header, returning, start(header, machine), machine.loop_limit).then(:exit_function),
        iterate(header, body, start(header, machine), machine.loop_limit).then(:exit_function),
      )
    }
  } by {
    last_rounds_may_return(header, returning, body, start(header, machine), machine.loop_limit)
  }
}

proof fn last_rounds_may_return<A: Owned, T: Owned>(
  header: Header<T>,
  returning: [Statement<A, T>],
  body: [Statement<A, T>],
  machine: Machine<A, T>,
  rounds: Int,
) {
  require replaces_break(returning, body, [:jump(:exit_function)]), machine.status is :running
  claim identical(
    iterate(header, returning, machine, rounds).then(:exit_function),
    iterate(header, body, machine, rounds).then(:exit_function),
  )

  if rounds > 0 {
    next = run(body, enter(header, machine).1).now(:running)
    last_rounds_may_return(header, returning, body, next, rounds - 1)
  }
}

// The statements on either side have no break to replace.
pub proof fn break_in_middle<A: Owned, T: Owned>(
  before: [Statement<A, T>],
  filled: [Statement<A, T>],
  middle: [Statement<A, T>],
  after: [Statement<A, T>],
  moved: [Statement<A, T>],
) {
  require jumps(before, :exit_loop) == 0, jumps(after, :exit_loop) == 0
  require replaces_break(filled, middle, moved), never_finishes(moved)
  claim replaces_break(before + filled + after, before + middle + after, moved)

  no_break_to_replace(before, moved)
  no_break_to_replace(after, moved)
}

pub proof fn no_break_to_replace<A: Owned, T: Owned>(
  block: [Statement<A, T>],
  moved: [Statement<A, T>],
) {
  require jumps(block, :exit_loop) == 0
  claim replaces_break(block, block, moved)
  claim every machine: Machine<A, T> {
    if machine.status is :running { run(block, machine).status != :jumping(:exit_loop) }
  }

  prove every machine: Machine<A, T> {
    if machine.status is :running { run(block, machine).status != :jumping(:exit_loop) }
  } by {
    run_needs_jump(block, machine, :exit_loop)
  }
}
