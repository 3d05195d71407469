// How a numbered block stands for the user's. Only the proofs use this.

part of numbering

spec fn holds<A: Owned, T: Owned>(
  shelf: [Statement<A, T>?],
  number: Int,
  statement: Statement<A, T>,
) -> Bool {
  0 <= number < shelf.size and shelf[number] is some(held) and identical(held, statement)
}

// Whatever is on `shelf` is on `whole` too, at the same number.
internal spec fn is_part_of<A: Owned, T: Owned>(
  shelf: [Statement<A, T>?],
  whole: [Statement<A, T>?],
) -> Bool {
  shelf.size <= whole.size
    and every at in 0..shelf.size { shelf[at] is none or identical(shelf[at], whole[at]) }
}

// The two are the same, except that `numbers` has each statement's place on the shelf.
internal spec fn spells<A: Owned, T: Owned>(
  numbers: [Statement<Int, T>],
  block: [Statement<A, T>],
  shelf: [Statement<A, T>?],
) -> Bool {
  numbers.size == block.size
    and every at in 0..numbers.size { spells_statement(numbers[at], block[at], shelf) }
}

spec fn spells_statement<A: Owned, T: Owned>(
  numbers: Statement<Int, T>,
  statement: Statement<A, T>,
  shelf: [Statement<A, T>?],
) -> Bool {
  match numbers {
    :branch(condition, first, second) => statement is :branch(same, then, otherwise)
      and identical(condition, same)
      and spells(first, then, shelf)
      and spells(second, otherwise, shelf)
    :repeat(header, round) =>
      statement is :repeat(same, body) and identical(header, same) and spells(round, body, shelf)
    :jump(jump) => statement is :jump(same) and jump == same
    :set_flag(flag, value) => statement is :set_flag(set, to) and flag == set and value == to
    :action(number) => statement is :action(_) and holds(shelf, number, statement)
    :throw(number) => statement is :throw(_) and holds(shelf, number, statement)
    :set_result(number) => statement is :set_result(_) and holds(shelf, number, statement)
    :return_value(number) =>
      statement is :return_value(value) and holds(shelf, number, :set_result(value))
  }
}

// That stays so if more is put on the shelf.
internal spec fn always_spells<A: Owned, T: Owned>(
  numbers: [Statement<Int, T>],
  block: [Statement<A, T>],
  shelf: [Statement<A, T>?],
) -> Bool {
  every whole: List<Statement<A, T>?> {
    not is_part_of(shelf, whole) or spells(numbers, block, whole)
  }
}

internal spec fn is_statement<A: Owned, T: Owned>(piece: Piece<A, T>) -> Bool {
  piece is :action(_) | :throw(_) | :value(_)
}

internal spec fn shelved<A: Owned, T: Owned>(shelf: [Statement<A, T>?], piece: Piece<A, T>) -> Int {
  claim result >= 0

  shelf.sum(place => if place is some(statement) { copies_in(statement, piece) } else { 0 })
}

// `fuller` has the statements of `emptier` and those of the block, and no others.
internal spec fn has_moved<A: Owned, T: Owned>(
  block: [Statement<A, T>],
  emptier: [Statement<A, T>?],
  fuller: [Statement<A, T>?],
) -> Bool {
  every piece: Piece<A, T> {
    not is_statement(piece)
      or shelved(fuller, piece) == shelved(emptier, piece) + copies(block, piece)
  }
}

proof fn conditions_have_no_statements<A: Owned, T: Owned>(
  condition: Condition<T>,
  piece: Piece<A, T>,
) {
  about is_statement(piece), copies_in_condition(condition, piece)
  claim if is_statement(piece) { copies_in_condition(condition, piece) == 0 }
}

// What was shown of two numbered blocks holds of the user's too.
internal proof fn numbers_carry_over<A: Owned, T: Owned>(
  numbers: [Statement<Int, T>],
  source_numbers: [Statement<Int, T>],
  block: [Statement<A, T>],
  source: [Statement<A, T>],
  shelf: [Statement<A, T>?],
) {
  require spells(numbers, block, shelf), spells(source_numbers, source, shelf)
  require keeps_up_with(numbers, source_numbers), only_copies_exits(numbers, source_numbers)
  require adds_no_stray_jump(numbers, source_numbers, none), depth(numbers) <= depth(source_numbers)
  claim keeps_up_with(block, source)
  claim adds_no_stray_jump(block, source, none), depth(block) <= depth(source)
  claim every piece: Piece<A, T> {
    is_statement(piece) or copies(block, piece) <= copies(source, piece)
  } by {
    same_pieces(numbers, block, shelf, piece)
    same_pieces(source_numbers, source, shelf, piece)  // Both sides are counted in numbers.
  }

  same_shape(numbers, block, shelf)
  same_shape(source_numbers, source, shelf)
  prove every outcomes: List<Bool> {
    every loop_limit: Int {
      every raised: List<Int> {
        loop_limit <= 0
          or goes_as_far(
            trace(block, outcomes, loop_limit, raised),
            trace(source, outcomes, loop_limit, raised),
          )
      }
    }
  } by {
    one = Machine<Int, T> { outcomes, loop_limit, raised }
    other = Machine<A, T> { outcomes, loop_limit, raised }
    runs_in_step(numbers, block, shelf, one, other)
    runs_in_step(source_numbers, source, shelf, one, other)
    events_carry_over(
      run(numbers, one).events,
      run(source_numbers, one).events,
      run(block, other).events,
      run(source, other).events,
      shelf,
    )
  }
}

// A piece that isn't a statement is the same in a numbered block.
spec fn in_numbers<A: Owned, T: Owned>(piece: Piece<A, T>) -> Piece<Int, T> {
  match piece {
    :test(test) => :test(test)
    :items(items) => :items(items)
    :flag(flag) => :flag(flag)
    else => :repeat
  }
}

proof fn same_pieces<A: Owned, T: Owned>(
  numbers: [Statement<Int, T>],
  block: [Statement<A, T>],
  shelf: [Statement<A, T>?],
  piece: Piece<A, T>,
) {
  require spells(numbers, block, shelf)
  claim is_statement(piece) or copies(block, piece) == copies(numbers, in_numbers(piece))

  if numbers.size > 0 {
    prove spells_statement(numbers[0], block[0], shelf)
    same_pieces(numbers[1..], block[1..], shelf, piece)
    if numbers[0] is :branch(condition, first, second) and block[0] is :branch(_, then, otherwise) {
      same_pieces_in_condition(condition, piece)
      same_pieces(first, then, shelf, piece)
      same_pieces(second, otherwise, shelf, piece)
    }

    if numbers[0] is :repeat(header, round) and block[0] is :repeat(_, body) {
      if header is :as_long_as(condition) { same_pieces_in_condition(condition, piece) }
      same_pieces(round, body, shelf, piece)
    }
  }
}

proof fn same_pieces_in_condition<A: Owned, T: Owned>(condition: Condition<T>, piece: Piece<A, T>) {
  claim is_statement(piece)
    or copies_in_condition(condition, piece) == copies_in_condition(condition, in_numbers(piece))
}

proof fn same_shape<A: Owned, T: Owned>(
  numbers: [Statement<Int, T>],
  block: [Statement<A, T>],
  shelf: [Statement<A, T>?],
) {
  require spells(numbers, block, shelf)
  claim depth(block) == depth(numbers)
  claim jumps(block, :exit_loop) == jumps(numbers, :exit_loop)
  claim jumps(block, :next_iteration) == jumps(numbers, :next_iteration)

  if numbers.size > 0 {
    prove spells_statement(numbers[0], block[0], shelf)
    same_shape(numbers[1..], block[1..], shelf)
    if numbers[0] is :branch(_, first, second) and block[0] is :branch(_, then, otherwise) {
      same_shape(first, then, shelf)
      same_shape(second, otherwise, shelf)
    }

    if numbers[0] is :repeat(_, round) and block[0] is :repeat(_, body) {
      same_shape(round, body, shelf)
    }
  }
}

spec fn spells_event<A: Owned, T: Owned>(
  numbers: Event<Int, T>,
  event: Event<A, T>,
  shelf: [Statement<A, T>?],
) -> Bool {
  match numbers {
    :ran(number) => event is :ran(action)
      and (holds(shelf, number, :action(action)) or holds(shelf, number, :throw(action)))
    :gave_result(number) =>
      event is :gave_result(value) and holds(shelf, number, :set_result(value))
    :tested(test) => identical(event, :tested(test))
    :started(items) => identical(event, :started(items))
    :advanced(items) => identical(event, :advanced(items))
  }
}

spec fn spells_events<A: Owned, T: Owned>(
  numbers: [Event<Int, T>],
  events: [Event<A, T>],
  shelf: [Statement<A, T>?],
) -> Bool {
  numbers.size == events.size
    and every at in 0..numbers.size { spells_event(numbers[at], events[at], shelf) }
}

proof fn events_carry_over<A: Owned, T: Owned>(
  numbers: [Event<Int, T>],
  source_numbers: [Event<Int, T>],
  events: [Event<A, T>],
  source: [Event<A, T>],
  shelf: [Statement<A, T>?],
) {
  require spells_events(numbers, events, shelf), spells_events(source_numbers, source, shelf)
  claim if begins_with(numbers, source_numbers) { begins_with(events, source) }
  claim if identical(numbers, source_numbers) { identical(events, source) }
}

spec fn is_in_step<A: Owned, T: Owned>(
  one: Machine<Int, T>,
  other: Machine<A, T>,
  shelf: [Statement<A, T>?],
) -> Bool {
  one.outcomes == other.outcomes
    and one.loop_limit == other.loop_limit
    and one.raised == other.raised
    and one.status == other.status
    and spells_events(one.events, other.events, shelf)
}

proof fn runs_in_step<A: Owned, T: Owned>(
  numbers: [Statement<Int, T>],
  block: [Statement<A, T>],
  shelf: [Statement<A, T>?],
  one: Machine<Int, T>,
  other: Machine<A, T>,
) {
  require spells(numbers, block, shelf), is_in_step(one, other, shelf)
  claim is_in_step(run(numbers, one), run(block, other), shelf)

  if numbers.size > 0 {
    steps_in_step(numbers[0], block[0], shelf, one, other)
    runs_in_step(numbers[1..], block[1..], shelf, step(numbers[0], one), step(block[0], other))
  }
}

proof fn steps_in_step<A: Owned, T: Owned>(
  numbers: Statement<Int, T>,
  statement: Statement<A, T>,
  shelf: [Statement<A, T>?],
  one: Machine<Int, T>,
  other: Machine<A, T>,
) {
  require spells_statement(numbers, statement, shelf), is_in_step(one, other, shelf)
  claim is_in_step(step(numbers, one), step(statement, other), shelf)

  if numbers is :branch(condition, first, second) and statement is :branch(_, then, otherwise) {
    decides_in_step(condition, shelf, one, other)

    // Either arm may be the one to run.
    runs_in_step(first, then, shelf, decide(condition, one).1, decide(condition, other).1)
    runs_in_step(second, otherwise, shelf, decide(condition, one).1, decide(condition, other).1)
  }

  if numbers is :repeat(header, round) and statement is :repeat(_, body) {
    loops_in_step(
      header,
      round,
      body,
      shelf,
      start(header, one),
      start(header, other),
      one.loop_limit,
    )
  }
}

proof fn loops_in_step<A: Owned, T: Owned>(
  header: Header<T>,
  round: [Statement<Int, T>],
  body: [Statement<A, T>],
  shelf: [Statement<A, T>?],
  one: Machine<Int, T>,
  other: Machine<A, T>,
  rounds: Int,
) {
  require spells(round, body, shelf), is_in_step(one, other, shelf)
  claim is_in_step(iterate(header, round, one, rounds), iterate(header, body, other, rounds), shelf)

  if rounds > 0 {
    if header is :as_long_as(condition) { decides_in_step(condition, shelf, one, other) }
    (tested, other_tested) = (enter(header, one).1, enter(header, other).1)
    runs_in_step(round, body, shelf, tested, other_tested)
    next = run(round, tested).now(:running)
    other_next = run(body, other_tested).now(:running)
    loops_in_step(header, round, body, shelf, next, other_next, rounds - 1)
  }
}

proof fn decides_in_step<A: Owned, T: Owned>(
  condition: Condition<T>,
  shelf: [Statement<A, T>?],
  one: Machine<Int, T>,
  other: Machine<A, T>,
) {
  require is_in_step(one, other, shelf)
  claim decide(condition, one).0 == decide(condition, other).0
  claim is_in_step(decide(condition, one).1, decide(condition, other).1, shelf)

  if condition is :negated(inner) { decides_in_step(inner, shelf, one, other) }
  if condition is :both(first, second) | :either(first, second) {
    decides_in_step(first, shelf, one, other)
    decides_in_step(second, shelf, decide(first, one).1, decide(first, other).1)
  }
}
