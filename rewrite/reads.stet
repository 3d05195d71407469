// Lets each settled read of a flag give way to its value, and drops what can then no longer run.
//
// A read is left if it can see either value, or if a test's answer would be ignored without it.

import ./tree { Block, Condition, Flag, Header, Statement }
import ./values { Values, known_answer, split, values_along, values_in_loop }

// `entry` has the values that the flag can have at the start of the block.
internal fn replace_reads<A: Owned, T: Owned>(
  take block: Block<A, T>,
  flag: Flag,
  entry: Values,
) -> Block<A, T> {
  along = values_along(block, flag, entry)
  var kept: Block<A, T> = []
  for at, statement in take block {
    // allow(deep-input): it goes only as deep as the caller's tree, and any limit would be made up.
    append_replaced(edit kept, statement, flag, along[at])
  }

  kept
}

fn append_replaced<A: Owned, T: Owned>(
  edit kept: Block<A, T>,
  take statement: Statement<A, T>,
  flag: Flag,
  values: Values,
) {
  if values.is_empty() { return }

  match take statement {
    :branch(condition, then, otherwise) => {
      if settled_answer(condition, flag, values) is some(holds) {
        return kept.append(replace_reads(if holds { then } else { otherwise }, flag, values))
      }

      ways = split(condition, flag, values)
      kept.push(
        :branch(
          with_values(condition, flag, values),
          replace_reads(then, flag, ways.if_true),
          replace_reads(otherwise, flag, ways.if_false),
        )
      )
    }
    :repeat(header, body) => {
      inside = values_in_loop(header, body, flag, values)
      plain = header_with_values(header, flag, inside.at_header) else return
      kept.push(:repeat(plain, replace_reads(body, flag, inside.in_body)))
    }
    simple => kept.push(simple)
  }
}

// Returns none if the loop can no longer run.
fn header_with_values<T: Owned>(take header: Header<T>, flag: Flag, values: Values) -> Header<T>? {
  match take header {
    :as_long_as(condition) => match settled_answer(condition, flag, values) {
      some(true) => :forever
      some(false) => none
      none => :as_long_as(with_values(condition, flag, values))
    }
    other => other
  }
}

fn settled_answer<T: Owned>(condition: Condition<T>, flag: Flag, values: Values) -> Bool? {
  known_answer(condition, flag, try values.single())
}

fn with_values<T: Owned>(take condition: Condition<T>, flag: Flag, values: Values) -> Condition<T> {
  value = values.single() else return condition
  with_value(condition, flag, value)
}

// Drops each part of the condition that only passes on the answer of the part beside it. A part
// that overrules that answer has to stay, as in `a and flag0` where the flag is false.
fn with_value<T: Owned>(take condition: Condition<T>, flag: Flag, value: Bool) -> Condition<T> {
  match take condition {
    :negated(inner) => :negated(with_value(inner, flag, value))
    :both(first, second) => {
      if known_answer(first, flag, value) == true { return with_value(second, flag, value) }
      if known_answer(second, flag, value) == true { return with_value(first, flag, value) }
      :both(with_value(first, flag, value), with_value(second, flag, value))
    }
    :either(first, second) => {
      if known_answer(first, flag, value) == false { return with_value(second, flag, value) }
      if known_answer(second, flag, value) == false { return with_value(first, flag, value) }
      :either(with_value(first, flag, value), with_value(second, flag, value))
    }
    single => single
  }
}
