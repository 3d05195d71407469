// Rewrites a function's statements between nested conditions and flat guard clauses.

pub module

import ./rewrite/tree

pub type Block<A: Owned, T: Owned> = tree.Block<A, T>
pub type Statement<A: Owned, T: Owned> = tree.Statement<A, T>
pub type Condition<T: Owned> = tree.Condition<T>
pub type Header<T: Owned> = tree.Header<T>
pub type Jump = tree.Jump
pub type Flag = tree.Flag

// Returns the most branches and loops that enclose any point of the body.
pub fn nesting<A: Owned, T: Owned>(body: Block<A, T>) -> Int { tree.nesting(body) }
