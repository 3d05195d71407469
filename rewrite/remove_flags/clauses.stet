// A condition in the form that flags are removed from.
//
// A guard may read many flags, which mostly go from its front. So a row of `and` or of `or` leans
// to the right here, however it was written, and each pair knows which flags are done with after
// its first part. Then the work for a flag at the front doesn't grow with the row.

part clause_laws

import ../definitions/meaning { Machine, decide }
import ../definitions/pieces { Piece, copies_in_condition }
import ../tree { Condition, Flag, Header }
import ./flag_sets { FlagSet, flag_set_of }

internal type Clause<T: Owned> = test(T) | flag(Flag) | negated(Clause<T>) | pair(Pair<T>)

// An `and`, or else an `or`.
internal type Pair<T: Owned> {
  pub readonly first: Clause<T>,
  pub readonly second: Clause<T>,
  pub readonly stops_on: Bool,  // The answer of the first part that skips the second.
  pub readonly done: FlagSet,   // Some flags that the second part doesn't read.

  // `(a and b) and c` is kept as `a and (b and c)`. This marks the inner pair of that, so that the
  // row can be given back as it was written.
  is_turned: Bool,
}
  claim every flag: Flag {
    not (@done.has(flag) and reads_flag(@second.condition(), flag))
  }

// A loop's header.
internal type Head<T: Owned> = forever | as_long_as(Clause<T>) | over(T)

// These two also return the flags that are read.
internal fn clause_of<T: Owned>(take condition: Condition<T>) -> (Clause<T>, Set<Flag>) {
  claim terminates
  claim same_conditions(result.0.condition(), old condition), has_its_flags(result.0, result.1)

  match take condition {
    :test(test) => (:test(test), Set())
    :flag(flag) => (:flag(flag), Set.of([flag]))
    :negated(inner) => {
      // allow(deep-input): it goes only as deep as the caller's tree, so any limit is made up.
      (clause, flags) = clause_of(inner)
      (:negated(clause), flags)
    }
    :both(first, second) => row_of(first, false, clause_of(second))
    :either(first, second) => row_of(first, true, clause_of(second))
  }
}

internal fn head_of<T: Owned>(take header: Header<T>) -> (Head<T>, Set<Flag>) {
  claim headers_match(result.0.header(), old header)
  claim if result.0 is :as_long_as(clause) { has_its_flags(clause, result.1) }

  match take header {
    :forever => (:forever, Set())
    :as_long_as(condition) => {
      (clause, flags) = clause_of(condition)
      (:as_long_as(clause), flags)
    }
    :over(items) => (:over(items), Set())
  }
}

// Puts a condition in front of the rest of its row.
fn row_of<T: Owned>(
  take front: Condition<T>,
  stops_on: Bool,
  take rest: (Clause<T>, Set<Flag>),
) -> (Clause<T>, Set<Flag>) {
  proved require has_its_flags(rest.0, rest.1)
  claim same_conditions(result.0.condition(), row(old front, stops_on, (old rest).0.condition()))
  claim has_its_flags(result.0, result.1)

  match take front {
    :both(first, second) if not stops_on =>
      row_of(first, stops_on, paired(clause_of(second), stops_on, rest, is_turned: true))
    :either(first, second) if stops_on =>
      row_of(first, stops_on, paired(clause_of(second), stops_on, rest, is_turned: true))
    other => paired(clause_of(other), stops_on, rest, is_turned: false)
  }
}

fn paired<T: Owned>(
  take front: (Clause<T>, Set<Flag>),
  stops_on: Bool,
  take rest: (Clause<T>, Set<Flag>),
  is_turned: Bool,
) -> (Clause<T>, Set<Flag>) {
  proved require has_its_flags(front.0, front.1), has_its_flags(rest.0, rest.1)
  claim same_conditions(
    result.0.condition(),
    row((old front).0.condition(), stops_on, (old rest).0.condition()),
  )
  claim has_its_flags(result.0, result.1)

  (first, early) = take front
  (second, late) = take rest

  // Only the smaller set is read, or a long row would take the square of its length.
  is_small = early.size <= late.size + 1
  done: FlagSet = if is_small { flag_set_of(early.difference(late)) } else { :empty }
  flags = if is_small { late.union(early) } else { early.union(late) }
  (:pair(Pair { first, second, stops_on, done, is_turned }), flags)
}

internal fn Clause.into_condition(take self) -> Condition<T> {
  claim terminates
  claim same_conditions(result, (old self).condition())

  match take self {
    :test(test) => :test(test)
    :flag(flag) => :flag(flag)

    // allow(deep-input): it goes only as deep as the caller's tree, and any limit would be made up.
    :negated(inner) => :negated(inner.into_condition())
    :pair(pair) => {
      Pair { first, second, stops_on, .. } = take pair
      turned_back(first.into_condition(), stops_on, second)
    }
  }
}

fn turned_back<T: Owned>(
  take front: Condition<T>,
  stops_on: Bool,
  take rest: Clause<T>,
) -> Condition<T> {
  claim same_conditions(result, row(old front, stops_on, (old rest).condition()))

  match take rest {
    :pair(pair) if pair.is_turned and pair.stops_on == stops_on => {
      Pair { first, second, .. } = take pair
      turned_back(joined(front, stops_on, first.into_condition()), stops_on, second)
    }
    last => joined(front, stops_on, last.into_condition())
  }
}

internal fn joined<T: Owned>(
  take first: Condition<T>,
  stops_on: Bool,
  take second: Condition<T>,
) -> Condition<T> {
  if stops_on { :either(first, second) } else { :both(first, second) }
}

internal fn Head.into_header(take self) -> Header<T> {
  claim headers_match(result, (old self).header())

  match take self {
    :forever => :forever
    :as_long_as(clause) => :as_long_as(clause.into_condition())
    :over(items) => :over(items)
  }
}

internal fn Clause.starts_with_test(self) -> Bool {
  match self {
    :test(_) => true
    :flag(_) => false
    :negated(inner) => inner.starts_with_test()
    :pair(pair) => pair.first.starts_with_test()
  }
}

internal fn Clause.reads(self, flag: Flag) -> Bool {
  claim result == reads_flag(@condition(), flag)

  match self {
    :test(_) => false
    :flag(other) => other == flag
    :negated(inner) => inner.reads(flag)
    :pair(pair) => pair.first.reads(flag) or pair.second.reads(flag)
  }
}

// A clause's answer, if it's reached by nothing but reads of the flag, and whether one is left.
internal data Outcome { answer: Bool? = none, has_read: Bool = false }

// Drops each part that only passes on the answer of the part beside it, if the flag has this value.
// A part that overrules that answer has to stay, as in `a and flag0` where the flag is false.
internal fn Clause.with_value(take self, flag: Flag, value: Bool) -> (Clause<T>, Outcome) {
  claim terminates
  claim has_value(result.0.condition(), result.1, (old self).condition(), flag, value)

  match take self {
    :flag(read) if read == flag => (:flag(read), Outcome { answer: value, has_read: true })
    :negated(inner) => {
      // allow(deep-input): it goes only as deep as the caller's tree, so any limit is made up.
      (plain, outcome) = inner.with_value(flag, value)
      (:negated(plain), Outcome { ..outcome, answer: outcome.answer.map(answer => not answer) })
    }
    :pair(pair) => pair.with_value(flag, value)
    other => (other, Outcome {})
  }
}

fn Pair.with_value(take self, flag: Flag, value: Bool) -> (Clause<T>, Outcome) {
  spec source =
    row((old self).first.condition(), (old self).stops_on, (old self).second.condition())

  claim has_value(result.0.condition(), result.1, source, flag, value)

  Pair { first, second, stops_on, done, is_turned } = take self
  (front, early) = first.with_value(flag, value)
  (rest, late) = if done.has(flag) { (second, Outcome {}) } else { second.with_value(flag, value) }
  if early.answer == not stops_on {
    return (if is_turned { rest } else { rest.as_written() }, late)
  }

  if late.answer == not stops_on { return (front, early) }

  pair = Pair { first: front, second: rest, stops_on, done, is_turned }
  (:pair(pair), Outcome { answer: early.answer, has_read: early.has_read or late.has_read })
}

// This is for the rest of a row whose front has gone.
fn Clause.as_written(take self) -> Clause<T> {
  match take self {
    :pair(pair) => :pair(Pair { ..pair, is_turned: false })
    other => other
  }
}
