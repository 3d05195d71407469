// What the claims mean by nesting, by the jumps in a block and by an early return.

import ../tree { Jump, Statement }

// The most branches and loops that enclose any point of the block.
pub spec fn depth<A: Owned, T: Owned>(block: [Statement<A, T>]) -> Int {
  claim result >= 0

  if block.size == 0 { 0 } else { max(depth_of(block[0]), depth(block[1..])) }
}

pub spec fn depth_of<A: Owned, T: Owned>(statement: Statement<A, T>) -> Int {
  claim result >= 0

  match statement {
    :branch(_, then, otherwise) => 1 + max(depth(then), depth(otherwise))
    :repeat(_, body) => 1 + depth(body)
    else => 0
  }
}

pub proof fn depth_of_parts<A: Owned, T: Owned>(a: [Statement<A, T>], b: [Statement<A, T>]) {
  about depth(a + b)
  claim depth(a + b) == max(depth(a), depth(b))
}

pub proof fn depth_is_below<A: Owned, T: Owned>(block: [Statement<A, T>], limit: Int) {
  require limit > 0, every statement in block { depth_of(statement) < limit }
  claim depth(block) < limit
}

// How many jumps of this kind lead out of the block.
pub spec fn jumps<A: Owned, T: Owned>(block: [Statement<A, T>], kind: Jump) -> Int {
  claim result >= 0

  block.sum(statement => jumps_of(statement, kind))
}

pub spec fn jumps_of<A: Owned, T: Owned>(statement: Statement<A, T>, kind: Jump) -> Int {
  claim result >= 0

  match (statement, kind) {
    (:branch(_, then, otherwise), _) => jumps(then, kind) + jumps(otherwise, kind)
    (:repeat(_, body), :exit_function) => jumps(body, kind)
    (:return_value(_), :exit_function) => 1
    (:jump(jump), _) if jump == kind => 1
    else => 0
  }
}

pub proof fn jumps_of_parts<A: Owned, T: Owned>(
  a: [Statement<A, T>],
  b: [Statement<A, T>],
  kind: Jump,
) {
  about jumps(a + b, kind)
  claim jumps(a + b, kind) == jumps(a, kind) + jumps(b, kind)
}

// Every break and continue is inside one of the block's loops.
pub spec fn is_closed<A: Owned, T: Owned>(block: [Statement<A, T>]) -> Bool {
  jumps(block, :exit_loop) == 0 and jumps(block, :next_iteration) == 0
}

// The only place where the body may have a return is as its last statement.
pub spec fn has_one_exit<A: Owned, T: Owned>(body: [Statement<A, T>]) -> Bool {
  every at, statement in body {
    is_last = at == body.size - 1
    jumps_of(statement, :exit_function) == 0
      or (is_last and statement is :jump(_) | :return_value(_))
  }
}

// The block has a `set_result`.
pub spec fn writes_result<A: Owned, T: Owned>(block: [Statement<A, T>]) -> Bool {
  block.count(statement => writes_result_in(statement)) > 0
}

pub spec fn writes_result_in<A: Owned, T: Owned>(statement: Statement<A, T>) -> Bool {
  match statement {
    :branch(_, then, otherwise) => writes_result(then) or writes_result(otherwise)
    :repeat(_, body) => writes_result(body)
    :set_result(_) => true
    else => false
  }
}
