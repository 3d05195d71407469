// Works out which values one flag can have at each place. Tests may answer either way, and so may
// the other flags.

import ./tree { Condition, Flag, Header, Statement }

// A place that no path reaches has neither value.
internal data Values { can_be_false: Bool = false, can_be_true: Bool = false }

internal const either_value = Values { can_be_false: true, can_be_true: true }

internal fn only(value: Bool) -> Values { Values { can_be_false: not value, can_be_true: value } }

internal fn Values.has(self, value: Bool) -> Bool {
  if value { @can_be_true } else { @can_be_false }
}

// Returns the value, if there's exactly one.
internal fn Values.single(self) -> Bool? {
  if @can_be_false != @can_be_true { @can_be_true } else { none }
}

internal fn Values.is_empty(self) -> Bool { not @can_be_false and not @can_be_true }

// These two don't short-circuit, since a branch would cost more than it saved.
internal fn Values.union(self, other: Values) -> Values {
  Values {
    can_be_false: @can_be_false | other.can_be_false,
    can_be_true: @can_be_true | other.can_be_true,
  }
}

fn Values.intersection(self, other: Values) -> Values {
  Values {
    can_be_false: @can_be_false & other.can_be_false,
    can_be_true: @can_be_true & other.can_be_true,
  }
}

// The values with which a condition can hold, and those with which it can fail to.
internal data Split { if_true: Values, if_false: Values }

internal fn split<T: Owned>(condition: Condition<T>, flag: Flag, values: Values) -> Split {
  match condition {
    :flag(read) if read == flag => Split {
      if_true: values.intersection(only(true)),
      if_false: values.intersection(only(false)),
    }
    :test(_) | :flag(_) => Split { if_true: values, if_false: values }
    :negated(inner) => {
      opposite = split(inner, flag, values)
      Split { if_true: opposite.if_false, if_false: opposite.if_true }
    }
    :both(first, second) => {
      early = split(first, flag, values)
      late = split(second, flag, early.if_true)
      Split { ..late, if_false: early.if_false.union(late.if_false) }
    }
    :either(first, second) => {
      early = split(first, flag, values)
      late = split(second, flag, early.if_false)
      Split { ..late, if_true: early.if_true.union(late.if_true) }
    }
  }
}

fn split_at_header<T: Owned>(header: Header<T>, flag: Flag, values: Values) -> Split {
  match header {
    :forever => Split { if_true: values, if_false: Values {} }
    :as_long_as(condition) => split(condition, flag, values)
    :over(_) => Split { if_true: values, if_false: values }
  }
}

// The values with which control can reach the end of some code, break out of it, or continue.
data Outflow {
  at_end: Values = Values {},
  at_break: Values = Values {},
  at_continue: Values = Values {},
}

inline fn Outflow.union(self, other: Outflow) -> Outflow {
  Outflow {
    at_end: @at_end.union(other.at_end),
    at_break: @at_break.union(other.at_break),
    at_continue: @at_continue.union(other.at_continue),
  }
}

inline fn Outflow.followed_by(self, effect: Effect) -> Outflow {
  Outflow { ..self, at_end: Values {} }.union(effect.on(@at_end))
}

// What some code does with each value that it might start with. Having both means that a loop's
// body is only read once. Reading it for each would double the time with every level.
data Effect { from_false: Outflow, from_true: Outflow }

inline fn Effect.of(outflow: fn(Values) -> Outflow) -> Effect {
  Effect { from_false: outflow(only(false)), from_true: outflow(only(true)) }
}

inline fn Effect.on(self, values: Values) -> Outflow {
  if_false = if values.can_be_false { @from_false } else { Outflow {} }
  if values.can_be_true { if_false.union(@from_true) } else { if_false }
}

fn effect_of<A: Owned, T: Owned>(block: [Statement<A, T>], flag: Flag) -> Effect {
  var so_far = Effect.of(values => Outflow { at_end: values })
  for statement in block {
    // This only saves time.
    if statement is :action(_) { continue }

    // allow(deep-input): it goes only as deep as the caller's tree, and any limit would be made up.
    next = effect_of_statement(statement, flag)
    so_far = Effect {
      from_false: so_far.from_false.followed_by(next),
      from_true: so_far.from_true.followed_by(next),
    }
  }

  so_far
}

inline fn effect_of_statement<A: Owned, T: Owned>(
  statement: Statement<A, T>,
  flag: Flag,
) -> Effect {
  match statement {
    :branch(condition, then, otherwise) => {
      ways = split(condition, flag, either_value)
      (first, second) = (effect_of(then, flag), effect_of(otherwise, flag))
      Effect.of(values => {
        first.on(values.intersection(ways.if_true))
          .union(second.on(values.intersection(ways.if_false)))
      })
    }
    :repeat(header, body) => {
      round = effect_of(body, flag)
      Effect.of(values => Outflow { at_end: circulate(header, round, flag, values).past })
    }
    :set_flag(set, value) if set == flag => Effect.of(_ => Outflow { at_end: only(value) })
    :action(_) | :set_result(_) | :set_flag(_, _) => Effect.of(values => Outflow { at_end: values })
    :jump(:exit_loop) => Effect.of(values => Outflow { at_break: values })
    :jump(:next_iteration) => Effect.of(values => Outflow { at_continue: values })
    :jump(:exit_function) | :return_value(_) | :throw(_) => Effect.of(_ => Outflow {})
  }
}

// The values before a loop's header, at the start of its body, and just past it.
internal data LoopValues {
  at_header: Values = Values {},
  in_body: Values = Values {},
  past: Values = Values {},
}

internal fn values_in_loop<A: Owned, T: Owned>(
  header: Header<T>,
  body: [Statement<A, T>],
  flag: Flag,
  entry: Values,
) -> LoopValues {
  circulate(header, effect_of(body, flag), flag, entry)
}

// There are only two values, so the first round brings any that later ones could.
fn circulate<T: Owned>(header: Header<T>, round: Effect, flag: Flag, entry: Values) -> LoopValues {
  first = round.on(split_at_header(header, flag, entry).if_true)
  at_header = entry.union(first.at_end).union(first.at_continue)
  ways = split_at_header(header, flag, at_header)
  LoopValues {
    at_header,
    in_body: ways.if_true,
    past: ways.if_false.union(round.on(ways.if_true).at_break),
  }
}

internal fn values_after<A: Owned, T: Owned>(
  statement: Statement<A, T>,
  flag: Flag,
  entry: Values,
) -> Values {
  effect_of_statement(statement, flag).on(entry).at_end
}

// Returns the condition's answer, if it's reached by nothing but reads of the flag.
internal fn known_answer<T: Owned>(condition: Condition<T>, flag: Flag, value: Bool) -> Bool? {
  match condition {
    :flag(read) if read == flag => value
    :test(_) | :flag(_) => none
    :negated(inner) => not try known_answer(inner, flag, value)
    :both(first, second) => if try known_answer(first, flag, value) {
      known_answer(second, flag, value)
    } else {
      false
    }
    :either(first, second) => if try known_answer(first, flag, value) {
      true
    } else {
      known_answer(second, flag, value)
    }
  }
}
