// Rewrites a function's statements between nested conditions and flat guard clauses.

pub module

import ./rewrite/guards
import ./rewrite/tree

pub type Block<A: Owned, T: Owned> = tree.Block<A, T>
pub type Statement<A: Owned, T: Owned> = tree.Statement<A, T>
pub type Condition<T: Owned> = tree.Condition<T>
pub type Header<T: Owned> = tree.Header<T>
pub type Jump = tree.Jump
pub type Flag = tree.Flag

// The body has a break or a continue that isn't inside any loop, and so has no meaning.
pub data OutsideLoop {}

OutsideLoop is Shown {
  fn text(self) -> Text { "a break or a continue is outside any loop" }
}

// Rewrites a function's body so that it deals with special cases first, and leaves early.
pub fn flatten<A: Owned, T: Owned>(take body: Block<A, T>) -> Block<A, T> fails OutsideLoop {
  check_jumps(body)
  guards.flatten_body(body, :exit_function)
}

// Returns the most branches and loops that enclose any point of the body.
pub fn nesting<A: Owned, T: Owned>(body: Block<A, T>) -> Int { tree.nesting(body) }

fn check_jumps<A: Owned, T: Owned>(body: Block<A, T>) fails OutsideLoop {
  if tree.count_jumps(body, :exit_loop) > 0 or tree.count_jumps(body, :next_iteration) > 0 {
    fail OutsideLoop {}
  }
}
