// What the claims mean by adding nothing to a body.

import ../tree { Condition, Flag, Header, Jump, Statement }
import ./meaning { negation }
import ./measures { jumps }

// Everything in a tree but its branches and jumps.
pub spec type Piece<A: Owned, T: Owned> =
  | action(A)
  | throw(A)
  | value(A)  // What's returned, or set as the result.
  | test(T)
  | items(T)  // The header of an `over` loop.
  | flag(Flag)
  | repeat

pub spec fn adds_nothing<A: Owned, T: Owned>(
  block: [Statement<A, T>],
  source: [Statement<A, T>],
) -> Bool {
  adds_no_piece(block, source) and adds_no_stray_jump(block, source, none)
}

// A break or a continue only leads out of `block` if one leads out of `source`, or if reaching the
// end amounts to that jump anyway.
pub spec fn adds_no_stray_jump<A: Owned, T: Owned>(
  block: [Statement<A, T>],
  source: [Statement<A, T>],
  ending: Jump?,
) -> Bool {
  may_break = jumps(source, :exit_loop) > 0 or ending == :exit_loop
  may_continue = jumps(source, :next_iteration) > 0 or ending == :next_iteration
  (may_break or jumps(block, :exit_loop) == 0)
    and (may_continue or jumps(block, :next_iteration) == 0)
}

// No piece is written more often in `block` than in `source`.
pub spec fn adds_no_piece<A: Owned, T: Owned>(
  block: [Statement<A, T>],
  source: [Statement<A, T>],
) -> Bool {
  every piece: Piece<A, T> { copies(block, piece) <= copies(source, piece) }
}

// The same, but for throws and values. It's what holds while one of those is being moved.
pub spec fn only_copies_exits<A: Owned, T: Owned>(
  block: [Statement<A, T>],
  source: [Statement<A, T>],
) -> Bool {
  every piece: Piece<A, T> {
    piece is :throw(_) | :value(_) or copies(block, piece) <= copies(source, piece)
  }
}

// No piece is added, but the block may have one flag that `source` never reads or sets. If so, the
// very first thing that it does is to set that flag.
pub spec fn adds_one_flag_at_most<A: Owned, T: Owned>(
  block: [Statement<A, T>],
  source: [Statement<A, T>],
) -> Bool {
  if adds_no_piece(block, source) { return true }

  block.first() is some(:set_flag(flag, false))
    and not has_flag(source, flag)
    and adds_only(block, source, flag)
}

pub spec fn adds_only<A: Owned, T: Owned>(
  block: [Statement<A, T>],
  source: [Statement<A, T>],
  flag: Flag,
) -> Bool {
  every piece: Piece<A, T> {
    identical(piece, :flag(flag)) or copies(block, piece) <= copies(source, piece)
  }
}

pub spec fn has_flag<A: Owned, T: Owned>(block: [Statement<A, T>], flag: Flag) -> Bool {
  copies(block, :flag(flag)) > 0
}

// How many times the piece is written in the block. A flag counts wherever it's read or set.
pub spec fn copies<A: Owned, T: Owned>(block: [Statement<A, T>], piece: Piece<A, T>) -> Int {
  claim result >= 0

  block.sum(statement => copies_in(statement, piece))
}

pub spec fn copies_in<A: Owned, T: Owned>(statement: Statement<A, T>, piece: Piece<A, T>) -> Int {
  claim result >= 0

  match statement {
    :action(action) => one_if_same(piece, :action(action))
    :branch(condition, then, otherwise) =>
      copies_in_condition(condition, piece) + copies(then, piece) + copies(otherwise, piece)
    :repeat(header, body) =>
      one_if_same(piece, :repeat) + copies_in_header(header, piece) + copies(body, piece)
    :jump(_) => 0
    :return_value(value) | :set_result(value) => one_if_same(piece, :value(value))
    :set_flag(flag, _) => one_if_same(piece, :flag(flag))
    :throw(action) => one_if_same(piece, :throw(action))
  }
}

pub spec fn copies_in_header<A: Owned, T: Owned>(header: Header<T>, piece: Piece<A, T>) -> Int {
  match header {
    :forever => 0
    :as_long_as(condition) => copies_in_condition(condition, piece)
    :over(items) => one_if_same(piece, :items(items))
  }
}

pub spec fn copies_in_condition<A: Owned, T: Owned>(
  condition: Condition<T>,
  piece: Piece<A, T>,
) -> Int {
  claim result >= 0, if piece is :repeat { result == 0 }

  match condition {
    :test(test) => one_if_same(piece, :test(test))
    :flag(flag) => one_if_same(piece, :flag(flag))
    :negated(inner) => copies_in_condition(inner, piece)
    :both(first, second) | :either(first, second) =>
      copies_in_condition(first, piece) + copies_in_condition(second, piece)
  }
}

spec fn one_if_same<A: Owned, T: Owned>(a: Piece<A, T>, b: Piece<A, T>) -> Int {
  if identical(a, b) { 1 } else { 0 }
}

pub proof fn negation_has_same_pieces<A: Owned, T: Owned>(
  condition: Condition<T>,
  piece: Piece<A, T>,
) {
  about copies_in_condition(negation(condition), piece)
  claim copies_in_condition(negation(condition), piece) == copies_in_condition(condition, piece)
}

pub proof fn copies_in_parts<A: Owned, T: Owned>(
  a: [Statement<A, T>],
  b: [Statement<A, T>],
  piece: Piece<A, T>,
) {
  about copies(a + b, piece)
  claim copies(a + b, piece) == copies(a, piece) + copies(b, piece)
}
