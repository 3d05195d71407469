// The statement tree. A is the user's type of statement and T their type of test. Nothing in this
// package looks inside either one, and neither needs to be copyable.

pub type Block<A: Owned, T: Owned> = List<Statement<A, T>>

pub type Statement<A: Owned, T: Owned> =
  | action(A)  // One of the user's statements. It mustn't hide a return, a break or a continue.
  | branch(Condition<T>, Block<A, T>, Block<A, T>)  // if, then and else
  | repeat(Header<T>, Block<A, T>)
  | jump(Jump)
  | return_value(A)  // The same as `set_result` and then `exit_function`.
  | set_result(A)    // Works out a value, which the function gives back when it ends.
  | set_flag(Flag, Bool)

// These are return, break and continue. The last two apply to the innermost loop.
pub type Jump = exit_function | exit_loop | next_iteration

// What decides whether a loop goes round again.
pub type Header<T: Owned> =
  | forever
  | as_long_as(Condition<T>)
  | over(T)  // A header that must stay as it is, such as `for item in items`.

// `both` and `either` skip their second part if the first decides the answer.
pub type Condition<T: Owned> =
  | test(T)
  | flag(Flag)
  | negated(Condition<T>)
  | both(Condition<T>, Condition<T>)
  | either(Condition<T>, Condition<T>)

// The number of a local Boolean variable.
pub type Flag = Int

// Returns the most branches and loops that enclose any point of the block. An `else if` is a branch
// inside an else, so it counts as a level.
pub fn nesting<A: Owned, T: Owned>(block: [Statement<A, T>]) -> Int {
  var deepest = 0
  for statement in block { deepest = max(deepest, statement.nesting()) }
  deepest
}

pub fn Statement.nesting(self) -> Int {
  match self {
    :branch(_, then, otherwise) => 1 + max(nesting(then), nesting(otherwise))
    :repeat(_, body) => 1 + nesting(body)
    :action(_) | :jump(_) | :return_value(_) | :set_result(_) | :set_flag(_, _) => 0
  }
}
