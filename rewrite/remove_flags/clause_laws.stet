// How a clause stands for a condition. Only the proofs use this.

part of clauses

// A row is taken as it's kept, and not as it was written.
internal spec fn Clause.condition(self) -> Condition<T> {
  match self {
    :test(test) => :test(test)
    :flag(flag) => :flag(flag)
    :negated(inner) => :negated(inner.condition())
    :pair(pair) => row(pair.first.condition(), pair.stops_on, pair.second.condition())
  }
}

spec fn row<T: Owned>(first: Condition<T>, stops_on: Bool, second: Condition<T>) -> Condition<T> {
  if stops_on { :either(first, second) } else { :both(first, second) }
}

internal spec fn Head.header(self) -> Header<T> {
  match self {
    :forever => :forever
    :as_long_as(clause) => :as_long_as(clause.condition())
    :over(items) => :over(items)
  }
}

internal spec fn reads_flag<T: Owned>(condition: Condition<T>, flag: Flag) -> Bool {
  copies_in_condition<Int, T>(condition, :flag(flag)) > 0
}

spec fn has_its_flags<T: Owned>(clause: Clause<T>, flags: Set<Flag>) -> Bool {
  every flag: Flag { flags.has(flag) or not reads_flag(clause.condition(), flag) }
}

// The two differ at most in their parentheses.
internal spec fn same_conditions<T: Owned>(a: Condition<T>, b: Condition<T>) -> Bool {
  (every machine: Machine<Int, T> { identical(decide(a, machine), decide(b, machine)) })
    and every piece: Piece<Int, T> {
      copies_in_condition(a, piece) == copies_in_condition(b, piece)
    }
}

internal spec fn headers_match<T: Owned>(a: Header<T>, b: Header<T>) -> Bool {
  if a is :as_long_as(one) and b is :as_long_as(other) {
    same_conditions(one, other)
  } else {
    identical(a, b)
  }
}

// With this value, `plain` does what `source` does, and the outcome is true of it.
internal spec fn has_value<T: Owned>(
  plain: Condition<T>,
  outcome: Outcome,
  source: Condition<T>,
  flag: Flag,
  value: Bool,
) -> Bool {
  outcome.has_read == reads_flag(plain, flag)
    and (every piece: Piece<Int, T> {
      copies_in_condition(plain, piece) <= copies_in_condition(source, piece)
    })
    and every machine: Machine<Int, T> {
      machine.raised.has(flag) != value
        or (identical(decide(plain, machine), decide(source, machine))
          and (outcome.answer is none
            or identical(decide(source, machine), (outcome.answer == true, machine))))
    }
}
