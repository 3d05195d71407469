// What a tree does when it runs. The claims that a rewrite changes nothing are in these terms.

part distinctions, meaning_laws

import ../tree { Condition, Flag, Header, Jump, Statement }
import ./measures { is_closed, jumps, jumps_of }

pub spec type Event<A: Owned, T: Owned> =
  | ran(A)
  | gave_result(A)
  | tested(T)
  | started(T)   // An `over` loop was reached, and so went to the start of its items.
  | advanced(T)  // It asked for its next item.

pub spec type Status = running | jumping(Jump) | thrown | cut_off

pub spec data Machine<A: Owned, T: Owned> {
  outcomes: List<Bool>,  // What the tests will answer, in turn. After these, they answer false.
  loop_limit: Int,       // The run is cut off if a loop goes round this many times.
  raised: List<Flag>,    // The flags that are true. Any of them may be, before it's first set.
  events: List<Event<A, T>> = [],
  status: Status = :running,
}

// Everything of the user's that runs in one call, and how the call ends. Reaching the end of the
// body counts as a return. Each finite part of an endless run is seen with some `outcomes` and
// `loop_limit`.
pub spec fn trace<A: Owned, T: Owned>(
  body: [Statement<A, T>],
  outcomes: [Bool],
  loop_limit: Int,
  raised: [Flag],
) -> ([Event<A, T>], Status) {
  end = run(body, Machine<A, T> { outcomes, loop_limit, raised })
  (end.events, if end.status is :running { :jumping(:exit_function) } else { end.status })
}

pub spec fn behaves_alike<A: Owned, T: Owned>(a: [Statement<A, T>], b: [Statement<A, T>]) -> Bool {
  every outcomes: List<Bool> {
    every loop_limit: Int {
      every raised: List<Flag> {
        identical(trace(a, outcomes, loop_limit, raised), trace(b, outcomes, loop_limit, raised))
      }
    }
  }
}

// The same, except that `a` may get further in a run of `b` that's cut off. That's needed where a
// jump saves a loop from starting one last round, only to read a flag and stop.
pub spec fn keeps_up_with<A: Owned, T: Owned>(a: [Statement<A, T>], b: [Statement<A, T>]) -> Bool {
  every outcomes: List<Bool> {
    every loop_limit: Int {
      every raised: List<Flag> {
        loop_limit <= 0
          or goes_as_far(
            trace(a, outcomes, loop_limit, raised),
            trace(b, outcomes, loop_limit, raised),
          )
      }
    }
  }
}

pub spec fn goes_as_far<A: Owned, T: Owned>(
  a: ([Event<A, T>], Status),
  b: ([Event<A, T>], Status),
) -> Bool {
  if b.1 is :cut_off { begins_with(a.0, b.0) } else { identical(a, b) }
}

pub spec fn begins_with<A: Owned, T: Owned>(events: [Event<A, T>], first: [Event<A, T>]) -> Bool {
  first.size <= events.size and every at in 0..first.size { identical(events[at], first[at]) }
}

pub spec fn run<A: Owned, T: Owned>(
  block: [Statement<A, T>],
  machine: Machine<A, T>,
) -> Machine<A, T> {
  if block.size == 0 { machine } else { run(block[1..], step(block[0], machine)) }
}

// A statement is skipped while a jump or a throw is under way.
pub spec fn step<A: Owned, T: Owned>(
  statement: Statement<A, T>,
  machine: Machine<A, T>,
) -> Machine<A, T> {
  if machine.status is not :running { return machine }

  match statement {
    :action(action) => machine.after(:ran(action))
    :branch(condition, then, otherwise) => {
      (holds, tested) = decide(condition, machine)
      if holds { run(then, tested) } else { run(otherwise, tested) }
    }
    :repeat(header, body) => iterate(header, body, start(header, machine), machine.loop_limit)
    :jump(jump) => machine.now(:jumping(jump))
    :return_value(value) => machine.after(:gave_result(value)).now(:jumping(:exit_function))
    :set_result(value) => machine.after(:gave_result(value))
    :set_flag(flag, true) => Machine { ..machine, raised: machine.raised + [flag] }
    :set_flag(flag, false) => machine.without(flag)
    :throw(action) => machine.after(:ran(action)).now(:thrown)
  }
}

pub spec fn iterate<A: Owned, T: Owned>(
  header: Header<T>,
  body: [Statement<A, T>],
  machine: Machine<A, T>,
  rounds_left: Int,
) -> Machine<A, T> {
  if rounds_left <= 0 { return machine.now(:cut_off) }

  (goes_round, tested) = enter(header, machine)
  if not goes_round { return tested }

  end = run(body, tested)
  match end.status {
    :running | :jumping(:next_iteration) =>
      iterate(header, body, end.now(:running), rounds_left - 1)
    :jumping(:exit_loop) => end.now(:running)
    :jumping(:exit_function) | :thrown | :cut_off => end
  }
}

// What a header does once, before the loop's first round.
pub spec fn start<A: Owned, T: Owned>(header: Header<T>, machine: Machine<A, T>) -> Machine<A, T> {
  if header is :over(items) { machine.after(:started(items)) } else { machine }
}

// What it does before each round, and whether the round takes place.
pub spec fn enter<A: Owned, T: Owned>(
  header: Header<T>,
  machine: Machine<A, T>,
) -> (Bool, Machine<A, T>) {
  match header {
    :forever => (true, machine)
    :as_long_as(condition) => decide(condition, machine)
    :over(items) => machine.ask(:advanced(items))
  }
}

pub spec fn decide<A: Owned, T: Owned>(
  condition: Condition<T>,
  machine: Machine<A, T>,
) -> (Bool, Machine<A, T>) {
  claim result.1.status == machine.status, result.1.raised == machine.raised

  match condition {
    :test(test) => machine.ask(:tested(test))
    :flag(flag) => (machine.raised.has(flag), machine)
    :negated(inner) => {
      (holds, tested) = decide(inner, machine)
      (not holds, tested)
    }
    :both(first, second) => {
      (holds, tested) = decide(first, machine)
      if holds { decide(second, tested) } else { (false, tested) }
    }
    :either(first, second) => {
      (holds, tested) = decide(first, machine)
      if holds { (true, tested) } else { decide(second, tested) }
    }
  }
}

spec fn Machine.ask(self, question: Event<A, T>) -> (Bool, Machine<A, T>) {
  asked = @after(question)
  if @outcomes.size == 0 { return (false, asked) }
  (@outcomes[0], Machine { ..asked, outcomes: @outcomes[1..] })
}

spec fn Machine.after(self, event: Event<A, T>) -> Machine<A, T> {
  Machine { ..self, events: @events + [event] }
}

pub spec fn Machine.now(self, status: Status) -> Machine<A, T> { Machine { ..self, status } }

pub spec fn Machine.without(self, flag: Flag) -> Machine<A, T> {
  Machine { ..self, raised: @raised.filter(other => other != flag) }
}
