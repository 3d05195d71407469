// Works out which values one flag can have at each place. Tests may answer either way, and so may
// the other flags.

part value_laws

import ../definitions/meaning { Machine, decide, enter, iterate, run, start, step }
import ../lemmas/cut_offs { condition_always_keeps_limit }
import ../lemmas/unused_flags { unused_flag_is_left_alone }
import ../tree { Flag, Header, Statement }
import ./clauses { Clause, Head }
import ./flows { Flow, Outflow, Split }
import ./nodes { Node, Shape }
import ./passages { Passage }

// A place that no path reaches has neither value.
internal data Values { can_be_false: Bool = false, can_be_true: Bool = false }

internal const either_value = Values { can_be_false: true, can_be_true: true }

internal fn only(value: Bool) -> Values { Values { can_be_false: not value, can_be_true: value } }

internal fn Values.has(self, value: Bool) -> Bool {
  if value { @can_be_true } else { @can_be_false }
}

// Returns the value, if there's exactly one.
internal fn Values.single(self) -> Bool? {
  if @can_be_false != @can_be_true { @can_be_true } else { none }
}

internal fn Values.is_empty(self) -> Bool { not @can_be_false and not @can_be_true }

pub Values is Flow {
  inline fn unreached() -> Values { Values {} }

  // This doesn't short-circuit, since a branch would cost more than it saved. Nor does the next.
  inline fn union(self, other: Values) -> Values {
    Values {
      can_be_false: @can_be_false | other.can_be_false,
      can_be_true: @can_be_true | other.can_be_true,
    }
  }
}

internal fn Values.intersection(self, other: Values) -> Values {
  Values {
    can_be_false: @can_be_false & other.can_be_false,
    can_be_true: @can_be_true & other.can_be_true,
  }
}

// Returns where these values go, at a condition that splits both values like this.
internal fn Values.through(self, ways: Split<Values>) -> Split<Values> {
  Split { if_true: ways.if_true.intersection(self), if_false: ways.if_false.intersection(self) }
}

const either_way = Split { if_true: either_value, if_false: either_value }

internal fn split<T: Owned>(condition: Clause<T>, flag: Flag) -> Split<Values> {
  claim every machine: Machine<Int, T> {
    if machine.loop_limit > 0 {
      split_covers(result, flag, decide(condition.condition(), machine))
    }
  }

  match condition {
    :flag(read) if read == flag => Split { if_true: only(true), if_false: only(false) }
    :test(_) | :flag(_) => either_way
    :negated(inner) => split(inner, flag).opposite()
    :pair(pair) => {
      proof condition_always_keeps_limit<Int, T>(pair.second.condition())
      early = split(pair.first, flag)
      second = if pair.done.has(flag) { either_way } else { split(pair.second, flag) }
      late = early.on(not pair.stops_on).through(second)
      late.rejoined(pair.stops_on, early.on(pair.stops_on))
    }
  }
}

fn split_at_header<T: Owned>(header: Head<T>, flag: Flag) -> Split<Values> {
  claim split_describes<Int, T>(result, header.header(), flag)

  match header {
    :forever => Split { if_true: either_value, if_false: Values {} }
    :as_long_as(condition) => split(condition, flag)
    :over(_) => either_way
  }
}

// What some code does with each value that it might start with. Having both means that a loop's
// body is only read once. Reading it for each would double the time with every level.
internal data Effect { from_false: Outflow<Values>, from_true: Outflow<Values> }

inline fn Effect.of(outflow: fn(Values) -> Outflow<Values>) -> Effect {
  Effect { from_false: outflow(only(false)), from_true: outflow(only(true)) }
}

inline fn Effect.on(self, values: Values) -> Outflow<Values> {
  if_false = if values.can_be_false { @from_false } else { Outflow<Values> {} }
  if values.can_be_true { if_false.union(@from_true) } else { if_false }
}

fn effect_of<T: Owned>(node: Node<T>, flag: Flag) -> Effect {
  claim result.describes(node.block(), flag)

  if not node.flags.has(flag) {
    proof unused_flag_is_left_alone(node.block(), flag)
    return effect_of_passage(node.passage)
  }

  // allow(deep-input): it goes only as deep as the caller's tree, and any limit would be made up.
  node.effect else effect_of_shape(node.shape, flag)
}

// This is for a flag that the statements don't use.
inline fn effect_of_passage(passage: Passage) -> Effect {
  Effect.of(values => Outflow.of(passage, values))
}

internal inline fn effect_of_shape<T: Owned>(shape: Shape<T>, flag: Flag) -> Effect {
  claim result.describes(shape.block(), flag)

  match shape {
    :sequence(first, second) => {
      (early, late) = (effect_of(first, flag), effect_of(second, flag))
      Effect {
        from_false: early.from_false.followed_by(late.on(early.from_false.at_end)),
        from_true: early.from_true.followed_by(late.on(early.from_true.at_end)),
      }
    }
    :branch(condition, then, otherwise) => {
      ways = split(condition, flag)
      (first, second) = (effect_of(then, flag), effect_of(otherwise, flag))
      Effect.of(values => {
        first.on(values.through(ways).if_true).union(second.on(values.through(ways).if_false))
      })
    }
    :repeat(header, body) => {
      (ways, round) = (split_at_header(header, flag), effect_of(body, flag))
      proof loop_keeps_to_values(header.header(), body.block(), flag, ways, round, only(false))
      proof loop_keeps_to_values(header.header(), body.block(), flag, ways, round, only(true))
      Effect.of(values => Outflow { at_end: circulate(ways, round, values).past })
    }
    :set_flag(set, value) if set == flag => Effect.of(_ => Outflow { at_end: only(value) })
    :nothing | :action(_) | :set_result(_) | :set_flag(_, _) =>
      Effect.of(values => Outflow { at_end: values })
    :jump(:exit_loop) => Effect.of(values => Outflow { at_break: values })
    :jump(:next_iteration) => Effect.of(values => Outflow { at_continue: values })
    :jump(:exit_function) | :return_value(_) | :throw(_) => Effect.of(_ => Outflow {})
  }
}

// The values before a loop's header, at the start of its body, and just past it.
internal data LoopValues {
  at_header: Values = Values {},
  in_body: Values = Values {},
  past: Values = Values {},
}

internal fn values_in_loop<T: Owned>(
  header: Head<T>,
  body: Node<T>,
  flag: Flag,
  entry: Values,
) -> LoopValues {
  claim result.hold_in(header.header(), body.block(), flag), result.at_header.includes(entry)
  claim carries<Int, T>([:repeat(header.header(), body.block())], flag, entry, result.past)

  (ways, round) = (split_at_header(header, flag), effect_of(body, flag))
  proof loop_keeps_to_values(header.header(), body.block(), flag, ways, round, entry)
  circulate(ways, round, entry)
}

// There are only two values, so the first round brings any that later ones could.
fn circulate(header: Split<Values>, round: Effect, entry: Values) -> LoopValues {
  first = round.on(entry.through(header).if_true)
  at_header = entry.union(first.at_end).union(first.at_continue)
  ways = at_header.through(header)
  LoopValues {
    at_header,
    in_body: ways.if_true,
    past: ways.if_false.union(round.on(ways.if_true).at_break),
  }
}

internal fn values_after<T: Owned>(shape: Shape<T>, flag: Flag, entry: Values) -> Values {
  claim carries(shape.block(), flag, entry, result)

  effect_of_shape(shape, flag).on(entry).at_end
}

// Does the same for a node that doesn't use the flag.
internal fn values_past<T: Owned>(node: Node<T>, flag: Flag, entry: Values) -> Values {
  proved require not node.flags.has(flag)
  claim carries(node.block(), flag, entry, result)

  effect_of(node, flag).on(entry).at_end
}

// Returns the condition's answer, if it's reached by nothing but reads of the flag.
internal fn known_answer<T: Owned>(condition: Clause<T>, flag: Flag, value: Bool) -> Bool? {
  claim every machine: Machine<Int, T> {
    if result is some(answer) and machine.raised.has(flag) == value {
      identical(decide(condition.condition(), machine), (answer, machine))
    }
  }

  match condition {
    :flag(read) if read == flag => value
    :test(_) | :flag(_) => none
    :negated(inner) => not try known_answer(inner, flag, value)
    :pair(pair) => {
      early = try known_answer(pair.first, flag, value)
      if early == pair.stops_on { early } else { known_answer(pair.second, flag, value) }
    }
  }
}
