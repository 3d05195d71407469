// Lets each settled read of a flag give way to its value, and drops what can then no longer run.
//
// A read is left if it can see either value, or if a test's answer would be ignored without it.

part read_laws

import ./meaning { Machine, decide, enter, iterate, run, start, step }
import ./measures { depth, depth_of }
import ./nodes { Node, Shape }
import ./pieces { Piece, adds_nothing, copies_in_condition, copies_in_header }
import ./tree { Condition, Flag, Header, Statement }
import ./values {
  LoopValues, Values, carries, either_value, known_answer, split, values_after, values_in_loop,
  values_past,
}

internal fn replace_reads<T: Owned>(edit body: Node<T>, flag: Flag) {
  claim same_given(body.block(), (old body).block(), flag, either_value)
  claim adds_nothing(body.block(), (old body).block())
  claim depth(body.block()) <= depth((old body).block())

  _ = replace_in(edit body, flag, either_value)
}

// `entry` has the values that the flag can have at the start of the node. This returns those at its
// end.
fn replace_in<T: Owned>(edit node: Node<T>, flag: Flag, entry: Values) -> Values {
  if entry.is_empty() {
    node.put_shape(:nothing)
    return entry
  }

  if not node.flags.has(flag) { return values_past(node, flag, entry) }

  var shape = node.take_shape()

  // allow(deep-input): it goes only as deep as the caller's tree, and any limit would be made up.
  after = replace_in_shape(edit shape, flag, entry)
  node.put_shape(shape)
  after
}

fn replace_in_shape<T: Owned>(edit shape: Shape<T>, flag: Flag, entry: Values) -> Values {
  match edit shape {
    :sequence(first, second) => {
      between = replace_in(edit first, flag, entry)
      replace_in(edit second, flag, between)
    }
    :branch(condition, then, otherwise) => {
      ways = split<Int, T>(condition, flag).given(entry)
      first = replace_in(edit then, flag, ways.if_true)
      second = replace_in(edit otherwise, flag, ways.if_false)
      match settled_answer<Int, T>(condition, flag, entry) {
        some(true) => shape = then.take_shape()
        some(false) => shape = otherwise.take_shape()
        none => condition = with_values<Int, T>(replace(edit condition, :flag(flag)), flag, entry)
      }

      first.union(second)
    }
    :repeat(header, body) => {
      inside = values_in_loop(header, body, flag, entry)
      spec written_header = header
      spec written = body.block()
      _ = replace_in(edit body, flag, inside.in_body)
      if header_with_values<Int, T>(replace(edit header, :forever), flag, inside.at_header)
          is some(plain) {
        proof same_loops_given(plain, body.block(), written_header, written, flag, inside)
        header = plain
      } else {
        shape = :nothing
      }

      inside.past
    }
    simple => values_after(simple, flag, entry)
  }
}

// Returns none if the loop can no longer run.
fn header_with_values<A: Owned, T: Owned>(
  take header: Header<T>,
  flag: Flag,
  values: Values,
) -> Header<T>? {
  claim match result {
    some(plain) => same_headers<A, T>(plain, old header, flag, values)
    none => old header is :as_long_as(_) and every machine: Machine<A, T> {
      not values.admit(flag, machine) or identical(enter(old header, machine), (false, machine))
    }
  }

  claim every piece: Piece<A, T> {
    if result is some(plain) {
      copies_in_header(plain, piece) <= copies_in_header(old header, piece)
    }
  }

  match take header {
    :as_long_as(condition) => match settled_answer<A, T>(condition, flag, values) {
      some(true) => :forever
      some(false) => none
      none => :as_long_as(with_values<A, T>(condition, flag, values))
    }
    other => other
  }
}

fn settled_answer<A: Owned, T: Owned>(
  condition: Condition<T>,
  flag: Flag,
  values: Values,
) -> Bool? {
  known_answer<A, T>(condition, flag, try values.single())
}

fn with_values<A: Owned, T: Owned>(
  take condition: Condition<T>,
  flag: Flag,
  values: Values,
) -> Condition<T> {
  value = values.single() else return condition
  with_value<A, T>(condition, flag, value)
}

// Drops each part of the condition that only passes on the answer of the part beside it. A part
// that overrules that answer has to stay, as in `a and flag0` where the flag is false.
fn with_value<A: Owned, T: Owned>(
  take condition: Condition<T>,
  flag: Flag,
  value: Bool,
) -> Condition<T> {
  claim terminates
  claim every machine: Machine<A, T> {
    if machine.raised.has(flag) == value {
      identical(decide(result, machine), decide(old condition, machine))
    }
  }

  claim every piece: Piece<A, T> {
    copies_in_condition(result, piece) <= copies_in_condition(old condition, piece)
  }

  match take condition {
    :negated(inner) => :negated(with_value<A, T>(inner, flag, value))
    :both(first, second) => {
      if known_answer<A, T>(first, flag, value) == true {
        return with_value<A, T>(second, flag, value)
      }

      if known_answer<A, T>(second, flag, value) == true {
        return with_value<A, T>(first, flag, value)
      }

      :both(with_value<A, T>(first, flag, value), with_value<A, T>(second, flag, value))
    }
    :either(first, second) => {
      if known_answer<A, T>(first, flag, value) == false {
        return with_value<A, T>(second, flag, value)
      }

      if known_answer<A, T>(second, flag, value) == false {
        return with_value<A, T>(first, flag, value)
      }

      :either(with_value<A, T>(first, flag, value), with_value<A, T>(second, flag, value))
    }
    single => single
  }
}
