// The statement tree. A is the user's type of statement and T their type of test. Nothing in this
// package looks inside either one, and neither needs to be copyable.

import ./definitions/flatness { ends_in_exit, is_exit }
import ./definitions/meaning { endless_loop, last_never_finishes, negation, never_finishes }
import ./definitions/measures {
  depth, depth_of, has_one_exit, jumps, jumps_of, writes_result, writes_result_in,
}
import ./definitions/pieces { copies_in, copies_in_condition, has_flag }

pub type Block<A: Owned, T: Owned> = List<Statement<A, T>>

pub type Statement<A: Owned, T: Owned> =
  | action(A)  // One of the user's statements. It mustn't hide a return, a break or a continue.
  | branch(Condition<T>, Block<A, T>, Block<A, T>)  // if, then and else
  | repeat(Header<T>, Block<A, T>)
  | jump(Jump)
  | return_value(A)  // The same as `set_result` and then `exit_function`.
  | set_result(A)    // Works out a value, which the function gives back when it ends.
  | set_flag(Flag, Bool)
  | throw(A)  // One of the user's statements that always throws. The function ends, with no result.

// These are return, break and continue. The last two apply to the innermost loop.
pub type Jump = exit_function | exit_loop | next_iteration

// What decides whether a loop goes round again.
pub type Header<T: Owned> =
  | forever
  | as_long_as(Condition<T>)
  | over(T)  // A header that must stay as it is, such as `for item in items`.

// `both` and `either` skip their second part if the first decides the answer.
pub type Condition<T: Owned> =
  | test(T)
  | flag(Flag)
  | negated(Condition<T>)
  | both(Condition<T>, Condition<T>)
  | either(Condition<T>, Condition<T>)

// The number of a local Boolean variable.
pub type Flag = Int

// Returns the most branches and loops that enclose any point of the block. An `else if` is a branch
// inside an else, so it counts as a level.
pub fn nesting<A: Owned, T: Owned>(block: [Statement<A, T>]) -> Int {
  claim result == depth(block)

  var deepest = 0
  for statement in block { deepest = max(deepest, statement.nesting()) }
  deepest
}

internal fn Statement.nesting(self) -> Int {
  claim result == depth_of(self)

  match self {
    :branch(_, then, otherwise) => 1 + max(nesting(then), nesting(otherwise))
    :repeat(_, body) => 1 + nesting(body)
    :action(_) | :jump(_) | :return_value(_) | :set_result(_) | :set_flag(_, _) | :throw(_) => 0
  }
}

// Counts the jumps of one kind that lead out of the block. A loop keeps its own breaks and
// continues, and a return with a value counts as `exit_function`.
pub fn count_jumps<A: Owned, T: Owned>(block: [Statement<A, T>], kind: Jump) -> Int {
  claim result == jumps(block, kind)

  var count = 0
  for statement in block { count += statement.count_jumps(kind) }
  count
}

internal fn Statement.count_jumps(self, kind: Jump) -> Int {
  claim result == jumps_of(self, kind)

  match self {
    :branch(_, then, otherwise) => count_jumps(then, kind) + count_jumps(otherwise, kind)
    :repeat(_, body) => if kind is :exit_function { count_jumps(body, kind) } else { 0 }
    :jump(jump) => if jump == kind { 1 } else { 0 }
    :return_value(_) => if kind is :exit_function { 1 } else { 0 }
    :action(_) | :set_result(_) | :set_flag(_, _) | :throw(_) => 0
  }
}

internal fn Statement.has_return(self) -> Bool { @count_jumps(:exit_function) > 0 }

// Says whether a break or a continue leads out of the statement.
pub fn Statement.breaks_or_continues(self) -> Bool {
  @count_jumps(:exit_loop) > 0 or @count_jumps(:next_iteration) > 0
}

// Returns false if control never reaches the end of the block. It only looks at the last statement,
// which is enough once those that follow an exit have been dropped.
internal fn can_finish<A: Owned, T: Owned>(block: [Statement<A, T>]) -> Bool {
  claim result or never_finishes(block)
  claim result == not ends_in_exit(block)

  proof last_never_finishes(block)
  block.is_empty() or block[block.size - 1].can_finish()
}

internal fn Statement.can_finish(self) -> Bool {
  claim result or never_finishes([self])
  claim result == not is_exit(self)

  proof if self is :repeat(_, body) { endless_loop(body) }
  match self {
    :branch(_, then, otherwise) => can_finish(then) or can_finish(otherwise)
    :repeat(header, body) => header is not :forever or count_jumps(body, :exit_loop) > 0
    :jump(_) | :return_value(_) | :throw(_) => false
    :action(_) | :set_result(_) | :set_flag(_, _) => true
  }
}

// Returns the opposite condition, by De Morgan's laws, so that a `not` only lands on a single test.
internal fn Condition.opposite(take self) -> Condition<T> {
  claim identical(result, negation(old self))

  match take self {
    :negated(inner) => inner
    :both(first, second) => :either(first.opposite(), second.opposite())
    :either(first, second) => :both(first.opposite(), second.opposite())
    :test(test) => :negated(:test(test))
    :flag(flag) => :negated(:flag(flag))
  }
}

// Says whether any return is somewhere other than the very end of the body.
pub fn has_early_return<A: Owned, T: Owned>(body: [Statement<A, T>]) -> Bool {
  claim result == not has_one_exit(body)

  ends_in_return = body.last() is some(:jump(:exit_function) | :return_value(_))
  count_jumps(body, :exit_function) > if ends_in_return { 1 } else { 0 }
}

pub fn sets_result<A: Owned, T: Owned>(block: [Statement<A, T>]) -> Bool {
  claim result == writes_result(block)

  block.any(statement => statement.sets_result())
}

fn Statement.sets_result(self) -> Bool {
  claim result == writes_result_in(self)

  match self {
    :branch(_, then, otherwise) => sets_result(then) or sets_result(otherwise)
    :repeat(_, body) => sets_result(body)
    :set_result(_) => true
    :action(_) | :jump(_) | :return_value(_) | :set_flag(_, _) | :throw(_) => false
  }
}

// Returns the flags that the block reads or sets.
pub fn flags_in<A: Owned, T: Owned>(block: [Statement<A, T>]) -> Set<Flag> {
  claim every flag: Flag { result.has(flag) == has_flag(block, flag) }

  var flags = Set<Flag>()
  collect_flags(block, edit flags)
  flags
}

fn collect_flags<A: Owned, T: Owned>(block: [Statement<A, T>], edit flags: Set<Flag>) {
  claim every flag: Flag {
    flags.has(flag) == ((old flags).has(flag) or has_flag(block, flag))
  }

  for statement in block { statement.collect_flags(edit flags) }
}

fn Statement.collect_flags(self, edit flags: Set<Flag>) {
  claim every flag: Flag {
    flags.has(flag) == ((old flags).has(flag) or copies_in(self, :flag(flag)) > 0)
  }

  match self {
    :branch(condition, then, otherwise) => {
      collect_flags_read<A, T>(condition, edit flags)
      collect_flags(then, edit flags)
      collect_flags(otherwise, edit flags)
    }
    :repeat(header, body) => {
      if header is :as_long_as(condition) { collect_flags_read<A, T>(condition, edit flags) }
      collect_flags(body, edit flags)
    }
    :set_flag(flag, _) => flags.add(flag)
    :action(_) | :jump(_) | :return_value(_) | :set_result(_) | :throw(_) => {}
  }
}

fn collect_flags_read<A: Owned, T: Owned>(condition: Condition<T>, edit flags: Set<Flag>) {
  claim every flag: Flag {
    flags.has(flag)
      == ((old flags).has(flag) or copies_in_condition<A, T>(condition, :flag(flag)) > 0)
  }

  match condition {
    :test(_) => {}
    :flag(flag) => flags.add(flag)
    :negated(inner) => collect_flags_read<A, T>(inner, edit flags)
    :both(first, second) | :either(first, second) => {
      collect_flags_read<A, T>(first, edit flags)
      collect_flags_read<A, T>(second, edit flags)
    }
  }
}
