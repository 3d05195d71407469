// Two facts for comparing runs that may be cut off. A run only ever adds events, so one that has
// got ahead of another stays ahead. And a condition leaves the limit on a loop's rounds as it was.

import ../definitions/meaning { Machine, begins_with, decide, enter, iterate, run, start, step }
import ../tree { Condition, Header, Statement }

pub proof fn run_adds_events<A: Owned, T: Owned>(block: [Statement<A, T>], machine: Machine<A, T>) {
  claim begins_with(run(block, machine).events, machine.events)

  if block.size > 0 {
    step_adds_events(block[0], machine)
    run_adds_events(block[1..], step(block[0], machine))
  }
}

proof fn step_adds_events<A: Owned, T: Owned>(statement: Statement<A, T>, machine: Machine<A, T>) {
  claim begins_with(step(statement, machine).events, machine.events)

  if statement is :branch(condition, then, otherwise) {
    condition_adds_events(condition, machine)
    run_adds_events(then, decide(condition, machine).1)
    run_adds_events(otherwise, decide(condition, machine).1)  // Either arm may be the one to run.
  }

  if statement is :repeat(header, body) {
    loop_adds_events(header, body, start(header, machine), machine.loop_limit)
  }
}

pub proof fn loop_adds_events<A: Owned, T: Owned>(
  header: Header<T>,
  body: [Statement<A, T>],
  machine: Machine<A, T>,
  rounds: Int,
) {
  claim begins_with(iterate(header, body, machine, rounds).events, machine.events)

  if rounds > 0 {
    if header is :as_long_as(condition) { condition_adds_events(condition, machine) }
    tested = enter(header, machine).1
    run_adds_events(body, tested)
    loop_adds_events(header, body, run(body, tested).now(:running), rounds - 1)
  }
}

proof fn condition_adds_events<A: Owned, T: Owned>(
  condition: Condition<T>,
  machine: Machine<A, T>,
) {
  claim begins_with(decide(condition, machine).1.events, machine.events)

  if condition is :negated(inner) { condition_adds_events(inner, machine) }
  if condition is :both(first, second) | :either(first, second) {
    condition_adds_events(first, machine)
    condition_adds_events(second, decide(first, machine).1)
  }
}

pub proof fn condition_keeps_limit<A: Owned, T: Owned>(
  condition: Condition<T>,
  machine: Machine<A, T>,
) {
  claim decide(condition, machine).1.loop_limit == machine.loop_limit

  if condition is :negated(inner) { condition_keeps_limit(inner, machine) }
  if condition is :both(first, second) | :either(first, second) {
    condition_keeps_limit(first, machine)
    condition_keeps_limit(second, decide(first, machine).1)
  }
}

pub proof fn condition_always_keeps_limit<A: Owned, T: Owned>(condition: Condition<T>) {
  claim every machine: Machine<A, T> {
    decide(condition, machine).1.loop_limit == machine.loop_limit
  }
}
