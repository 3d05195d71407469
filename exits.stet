// Rewrites a function's statements between nested conditions and flat guard clauses.

pub module

import ./rewrite/definitions/flatness { is_finished_body }
import ./rewrite/definitions/meaning { behaves_alike, keeps_up_with }
import ./rewrite/definitions/measures { depth, has_one_exit, is_closed, writes_result }
import ./rewrite/definitions/pieces { adds_no_piece, adds_one_flag_at_most, has_flag }
import ./rewrite/definitions/reachability { flat_is_reachable, is_reachable }
import ./rewrite/flatten/guards
import ./rewrite/remove_flags/flags { sweep_until_done }
import ./rewrite/single_exit/one_exit { without_returns }
import ./rewrite/single_exit/returns
import ./rewrite/tree

pub type Block<A: Owned, T: Owned> = tree.Block<A, T>
pub type Statement<A: Owned, T: Owned> = tree.Statement<A, T>
pub type Condition<T: Owned> = tree.Condition<T>
pub type Header<T: Owned> = tree.Header<T>
pub type Jump = tree.Jump
pub type Flag = tree.Flag

// The body has a break or a continue that isn't inside any loop, and so has no meaning.
pub data OutsideLoop {}

OutsideLoop is Shown {
  fn text(self) -> Text { "a break or a continue is outside any loop" }
}

// Rewrites a function's body so that it deals with special cases first, and leaves early.
pub fn flatten<A: Owned, T: Owned>(take body: Block<A, T>) -> Block<A, T> fails OutsideLoop {
  claim if succeeds { behaves_alike(result, old body) }
  claim if succeeds { adds_no_piece(result, old body) }
  claim if succeeds { is_finished_body(result, :exit_function) }
  claim if succeeds and is_finished_body(old body, :exit_function) { identical(result, old body) }
  claim if succeeds { is_reachable(result) }
  claim if succeeds { depth(result) <= depth(old body) }
  claim fails == not is_closed(old body)
  claim if succeeds { is_closed(result) }
  claim terminates

  // The functions listed only count, and it would take 2^63 statements to overflow them.
  claim never panics except [
    "deep recursion",
    tree.count_jumps,
    tree.Statement.count_jumps,
    tree.Statement.nesting,
  ]

  check_jumps(body)
  flat = guards.flatten_body(body, :exit_function)
  proof flat_is_reachable(flat)
  flat
}

// Rewrites a function's body so that its only exit is at the end. A body that's already like that
// comes back unchanged. If a flag is needed, the first statement sets it to false, and no loop is
// reshaped.
pub fn single_exit<A: Owned, T: Owned>(take body: Block<A, T>) -> Block<A, T> fails OutsideLoop {
  claim if succeeds { behaves_alike(result, old body) }
  claim if succeeds { adds_one_flag_at_most(result, old body) }
  claim fails == not is_closed(old body)
  claim if succeeds { is_closed(result) }
  claim if succeeds { has_one_exit(result) }
  claim if succeeds and has_one_exit(old body) { identical(result, old body) }
  claim if succeeds and (is_reachable(old body) or not has_one_exit(old body)) {
    is_reachable(result)
  }

  claim terminates

  // The functions listed only count, and it would take 2^63 statements to overflow them.
  claim never panics except [
    "deep recursion",
    tree.count_jumps,
    tree.Statement.count_jumps,
    returns.unused_flag,
  ]

  check_jumps(body)
  if not tree.has_early_return(body) { return body }

  without_returns(body)
}

// Takes out of a function's body the flags that only stand for jumps, or only put off a throw or a
// returned value, and flattens what's left. A second call changes nothing.
pub fn remove_flags<A: Owned, T: Owned>(take body: Block<A, T>) -> Block<A, T> fails OutsideLoop {
  claim if succeeds { keeps_up_with(result, old body) }
  claim if succeeds { adds_no_piece(result, old body) }
  claim if succeeds { is_finished_body(result, :exit_function) }
  claim if succeeds { is_reachable(result) }
  claim if succeeds { depth(result) <= depth(old body) }
  claim fails == not is_closed(old body)
  claim if succeeds { is_closed(result) }
  claim terminates

  // This comes first, since a stray jump may be in an arm that's about to be dropped.
  check_jumps(body)
  flat = sweep_until_done(body)
  proof flat_is_reachable(flat)
  flat
}

// Says whether any return is somewhere other than the very end of the body.
pub fn has_early_return<A: Owned, T: Owned>(body: Block<A, T>) -> Bool {
  claim result == not has_one_exit(body)

  tree.has_early_return(body)
}

// Says whether the body has a `set_result`. If so, its function needs a variable for the result,
// and gives that back at its end and at each `exit_function`.
pub fn sets_result<A: Owned, T: Owned>(body: Block<A, T>) -> Bool {
  claim result == writes_result(body)

  tree.sets_result(body)
}

// Returns the flags that the body reads or sets, each once and in rising order.
pub fn flags<A: Owned, T: Owned>(body: Block<A, T>) -> List<Flag> {
  claim every flag: Flag { result.has(flag) == has_flag(body, flag) }
  claim every at in 1..result.size { result[at - 1] < result[at] }

  tree.flags_in(body).keys().sorted()
}

// Returns the most branches and loops that enclose any point of the body.
pub fn nesting<A: Owned, T: Owned>(body: Block<A, T>) -> Int {
  claim result == depth(body)

  tree.nesting(body)
}

fn check_jumps<A: Owned, T: Owned>(body: Block<A, T>) fails OutsideLoop {
  if body.any(statement => statement.breaks_or_continues()) { fail OutsideLoop {} }
}
