// Lets each settled read of a flag give way to its value, and drops what can then no longer run.
//
// A read is left if it can see either value, or if a test's answer would be ignored without it.

part read_laws

import ./meaning { Machine, decide, enter, iterate, run, start, step }
import ./measures { depth, depth_of }
import ./pieces { Piece, adds_nothing, copies_in_condition, copies_in_header }
import ./tree { Block, Condition, Flag, Header, Statement }
import ./values {
  LoopValues, Values, carries, either_value, known_answer, split, values_after, values_in_loop,
}

internal fn replace_reads<A: Owned, T: Owned>(take body: Block<A, T>, flag: Flag) -> Block<A, T> {
  claim same_given(result, old body, flag, either_value)
  claim adds_nothing(result, old body), depth(result) <= depth(old body)

  replaced(body, flag, either_value).0
}

// `entry` has the values that the flag can have at the start of the block. This also returns those
// at its end.
fn replaced<A: Owned, T: Owned>(
  take block: Block<A, T>,
  flag: Flag,
  entry: Values,
) -> (Block<A, T>, Values) {
  claim terminates
  claim same_given(result.0, old block, flag, entry), carries(old block, flag, entry, result.1)
  claim adds_nothing(result.0, old block), depth(result.0) <= depth(old block)

  var kept: Block<A, T> = [], values = entry
  kept.reserve(block.size)
  for at, statement in take block {
    invariant same_given(kept, (old block)[..at], flag, entry),
      carries((old block)[..at], flag, entry, values)
    invariant adds_nothing(kept, (old block)[..at]), depth(kept) <= depth((old block)[..at])

    prove identical((old block)[..at + 1], (old block)[..at] + [statement])

    // allow(deep-input): it goes only as deep as the caller's tree, and any limit would be made up.
    values = append_replaced(edit kept, statement, flag, values)
  }

  (kept, values)
}

// Returns the values after the statement.
fn append_replaced<A: Owned, T: Owned>(
  edit kept: Block<A, T>,
  take statement: Statement<A, T>,
  flag: Flag,
  values: Values,
) -> Values {
  claim goes_on_with(kept, old kept, old statement, flag, values)
  claim carries<A, T>([old statement], flag, values, result)
  claim adds_nothing(kept, old kept + [old statement])
  claim depth(kept) <= max(depth(old kept), depth_of(old statement))

  if values.is_empty() { return values }

  match take statement {
    :branch(condition, then, otherwise) => {
      if settled_answer<A, T>(condition, flag, values) is some(holds) {
        (arm, after) = replaced(if holds { then } else { otherwise }, flag, values)
        kept.append(arm)
        return after
      }

      ways = split<A, T>(condition, flag).given(values)
      (first, after_first) = replaced(then, flag, ways.if_true)
      (second, after_second) = replaced(otherwise, flag, ways.if_false)
      kept.push(:branch(with_values<A, T>(condition, flag, values), first, second))
      after_first.union(after_second)
    }
    :repeat(header, body) => {
      inside = values_in_loop(header, body, flag, values)
      spec written_header = header
      spec written = body
      if header_with_values<A, T>(header, flag, inside.at_header) is some(plain) {
        (round, _) = replaced(body, flag, inside.in_body)
        proof same_loops_given(plain, round, written_header, written, flag, inside)
        kept.push(:repeat(plain, round))
      }

      inside.past
    }
    simple => {
      after = values_after(simple, flag, values)
      kept.push(simple)
      after
    }
  }
}

// Returns none if the loop can no longer run.
fn header_with_values<A: Owned, T: Owned>(
  take header: Header<T>,
  flag: Flag,
  values: Values,
) -> Header<T>? {
  claim match result {
    some(plain) => same_headers<A, T>(plain, old header, flag, values)
    none => old header is :as_long_as(_) and every machine: Machine<A, T> {
      not values.admit(flag, machine) or identical(enter(old header, machine), (false, machine))
    }
  }

  claim every piece: Piece<A, T> {
    if result is some(plain) {
      copies_in_header(plain, piece) <= copies_in_header(old header, piece)
    }
  }

  match take header {
    :as_long_as(condition) => match settled_answer<A, T>(condition, flag, values) {
      some(true) => :forever
      some(false) => none
      none => :as_long_as(with_values<A, T>(condition, flag, values))
    }
    other => other
  }
}

fn settled_answer<A: Owned, T: Owned>(
  condition: Condition<T>,
  flag: Flag,
  values: Values,
) -> Bool? {
  known_answer<A, T>(condition, flag, try values.single())
}

fn with_values<A: Owned, T: Owned>(
  take condition: Condition<T>,
  flag: Flag,
  values: Values,
) -> Condition<T> {
  value = values.single() else return condition
  with_value<A, T>(condition, flag, value)
}

// Drops each part of the condition that only passes on the answer of the part beside it. A part
// that overrules that answer has to stay, as in `a and flag0` where the flag is false.
fn with_value<A: Owned, T: Owned>(
  take condition: Condition<T>,
  flag: Flag,
  value: Bool,
) -> Condition<T> {
  claim terminates
  claim every machine: Machine<A, T> {
    if machine.raised.has(flag) == value {
      identical(decide(result, machine), decide(old condition, machine))
    }
  }

  claim every piece: Piece<A, T> {
    copies_in_condition(result, piece) <= copies_in_condition(old condition, piece)
  }

  match take condition {
    :negated(inner) => :negated(with_value<A, T>(inner, flag, value))
    :both(first, second) => {
      if known_answer<A, T>(first, flag, value) == true {
        return with_value<A, T>(second, flag, value)
      }

      if known_answer<A, T>(second, flag, value) == true {
        return with_value<A, T>(first, flag, value)
      }

      :both(with_value<A, T>(first, flag, value), with_value<A, T>(second, flag, value))
    }
    :either(first, second) => {
      if known_answer<A, T>(first, flag, value) == false {
        return with_value<A, T>(second, flag, value)
      }

      if known_answer<A, T>(second, flag, value) == false {
        return with_value<A, T>(first, flag, value)
      }

      :either(with_value<A, T>(first, flag, value), with_value<A, T>(second, flag, value))
    }
    single => single
  }
}
