// Facts about flat blocks that only the proofs use.

part of flatness

pub proof fn flat_in_parts<A: Owned, T: Owned>(a: [Statement<A, T>], b: [Statement<A, T>]) {
  about is_flat(a + b)
  claim is_flat(a + b) == (is_flat(a) and is_flat(b) and (b.size == 0 or not ends_in_exit(a)))
}

pub proof fn exit_hides_ending<A: Owned, T: Owned>(block: [Statement<A, T>], a: Jump?, b: Jump?) {
  claim if is_finished(block, a) and ends_in_exit(block) { has_its_guards(block, b) }

  if block.size > 1 { exit_hides_ending(block[1..], a, b) }
}

pub proof fn ending_may_be_written<A: Owned, T: Owned>(
  block: [Statement<A, T>],
  jump: Jump,
  ending: Jump?,
) {
  claim has_its_guards(block + [:jump(jump)], ending) == has_its_guards(block, jump)

  if block.size > 0 { ending_may_be_written(block[1..], jump, ending) }
}

// An arm that goes on to statements with no exit is no better off for being put in front of them.
pub proof fn no_exit_is_gained<A: Owned, T: Owned>(
  arm: [Statement<A, T>],
  rest: [Statement<A, T>],
) {
  claim if has_its_guards(arm, none) and is_finished(rest, none) and not ends_in_exit(rest) {
    has_its_guards(arm + rest, none)
  }

  if arm.size > 0 { no_exit_is_gained(arm[1..], rest) }
}

pub proof fn guards_in_parts<A: Owned, T: Owned>(
  a: [Statement<A, T>],
  b: [Statement<A, T>],
  ending: Jump?,
) {
  claim if has_its_guards(a + b, ending) { has_its_guards(b, ending) }

  if a.size > 0 { guards_in_parts(a[1..], b, ending) }
}

pub proof fn all_are_settled<A: Owned, T: Owned>(block: [Statement<A, T>]) {
  require is_finished(block, none), not ends_in_exit(block)
  claim every statement in block { is_settled(statement, none) and not is_exit(statement) }

  if block.size > 0 { all_are_settled(block[1..]) }
}

pub proof fn deepest_statement<A: Owned, T: Owned>(block: [Statement<A, T>]) {
  claim every statement in block { depth_of(statement) <= depth(block) }
}
