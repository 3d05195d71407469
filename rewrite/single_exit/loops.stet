// Avoids the flag after a loop that has a return in it, if its other ways out can be made
// into one.
//
// Such a return will become a break, so what follows the loop would need a flag to tell the two
// ways apart. Instead, it moves into the branch that takes the other way:
//
//   while a { if b { return } } x   becomes   loop { if not a { x return } if b { return } }

import ../definitions/flatness { ends_in_exit, is_exit }
import ../definitions/meaning {
  break_in_middle, last_loop_may_return, no_break_to_replace, loop_absorbs, loop_with_test_inside,
  never_finishes, replaces_break, same, same_before, same_loops,
}
import ../definitions/measures { depth, depth_of, is_closed, jumps, jumps_of }
import ../definitions/pieces { adds_nothing, copies, copies_in }
import ../definitions/reachability { is_reachable, is_reachable_inside }
import ../edits { Rest, next_jump, prepend }
import ../tree { Block, Header, Jump, Statement, count_jumps }
import ./breaks { can_drop_breaks, fuse_breaks }
import ./tidy { prepend_joined }

// `ending` is the jump that reaching the end of the block amounts to, if there is one. Without
// `may_reshape`, nothing moves, and this only writes a return where a loop leads straight to one.
internal fn move_into_loops<A: Owned, T: Owned>(
  take block: Block<A, T>,
  ending: Jump?,
  may_reshape: Bool,
) -> Block<A, T> {
  proved require is_reachable(block)
  claim terminates
  claim same_before(result, old block, ending)
  claim adds_nothing(result, old block)
  claim is_reachable(result)
  decreases (depth(block), 1)

  var left = block, rest = Rest<A, T>(), may_move = may_reshape
  while left.pop() is some(statement) {
    invariant same_before(left + rest.items(), old block, ending)
    invariant adds_nothing(left + rest.items(), old block)
    invariant if may_move { is_closed(rest.items()) }
    invariant is_reachable(left + rest.items())

    prove same_before(left + ([statement] + rest.items()), old block, ending)
    may_move = may_move and not statement.breaks_or_continues()

    // allow(deep-input): it goes only as deep as the caller's tree, and any limit would be made up.
    prepend_moving(edit rest, statement, ending, may_reshape, may_move)
  }

  rest.into_list()
}

fn prepend_moving<A: Owned, T: Owned>(
  edit rest: Rest<A, T>,
  take statement: Statement<A, T>,
  ending: Jump?,
  may_reshape: Bool,
  may_move: Bool,
) {
  proved require if may_move { is_closed(rest.items()) }
  proved require is_reachable([statement] + rest.items())
  claim same_before(rest.items(), [old statement] + old rest.items(), ending)
  claim adds_nothing(rest.items(), [old statement] + old rest.items())
  claim is_reachable(rest.items())
  decreases (depth_of(statement), 0)

  if not statement.has_return() { return rest.push_front(statement) }

  next = next_jump(rest, ending)
  match take statement {
    :branch(condition, then, otherwise) => {
      prepend(
        edit rest,
        :branch(
          condition,
          move_into_loops(then, next, may_reshape),
          move_into_loops(otherwise, next, may_reshape),
        ),
      )
    }
    :repeat(header, body) => {
      if ending == :exit_function and rest.can_finish() { rest.push_back(:jump(:exit_function)) }

      // Where a break ends the function, writing it as a return lets the inner loops see that.
      spec original = body
      plain = if next == :exit_function { breaks_to_returns(body) } else { body }
      proof if next == :exit_function { last_loop_may_return(header, plain, original) }

      spec written = plain
      inner = move_into_loops(plain, none, may_reshape)
      proof same_loops(header, inner, written)
      prepend_loop(edit rest, header, inner, may_move)
    }
    exit => rest.push_front(exit)
  }
}

fn breaks_to_returns<A: Owned, T: Owned>(take block: Block<A, T>) -> Block<A, T> {
  proved require is_reachable(block)
  claim terminates
  claim replaces_break(result, old block, [:jump(:exit_function)])
  claim adds_nothing(result, old block), depth(result) <= depth(old block)
  claim is_reachable(result), ends_in_exit(result) == ends_in_exit(old block)

  var left = block, rest = Rest<A, T>()
  spec var done: [Statement<A, T>] = []
  while left.pop() is some(statement) {
    invariant identical(left + done, old block)
    invariant replaces_break(rest.items(), done, [:jump(:exit_function)])
    invariant adds_nothing(rest.items(), done), depth(rest.items()) <= depth(done)
    invariant is_reachable(rest.items()), ends_in_exit(rest.items()) == ends_in_exit(done)

    spec done = [statement] + done

    // allow(deep-input): it goes only as deep as the caller's tree, and any limit would be made up.
    rest.push_front(break_to_return(statement))
  }

  rest.into_list()
}

fn break_to_return<A: Owned, T: Owned>(take statement: Statement<A, T>) -> Statement<A, T> {
  proved require is_reachable_inside(statement)
  claim replaces_break<A, T>([result], [old statement], [:jump(:exit_function)])
  claim adds_nothing<A, T>([result], [old statement]), depth_of(result) <= depth_of(old statement)
  claim is_reachable_inside(result), is_exit(result) == is_exit(old statement)

  proof if jumps_of(statement, :exit_loop) == 0 {
    no_break_to_replace<A, T>([statement], [:jump(:exit_function)])
  }

  match take statement {
    :branch(condition, then, otherwise) =>
      :branch(condition, breaks_to_returns(then), breaks_to_returns(otherwise))
    :jump(:exit_loop) => :jump(:exit_function)
    other => other
  }
}

// `may_move` is false if the rest has a break or a continue, which would mean something else inside
// the loop. Callers keep track of it, since reading the rest for each loop would take too long.
fn prepend_loop<A: Owned, T: Owned>(
  edit rest: Rest<A, T>,
  take header: Header<T>,
  take body: Block<A, T>,
  may_move: Bool,
) {
  proved require if may_move { is_closed(rest.items()) }
  proved require is_reachable(body), is_reachable(rest.items())
  claim terminates
  claim same(rest.items(), [:repeat(old header, old body)] + old rest.items())
  claim adds_nothing(rest.items(), [:repeat(old header, old body)] + old rest.items())
  claim is_reachable(rest.items())
  claim rest.items().size > 0
  claim if ends_in_exit(rest.items()) {
    ends_in_exit(old rest.items()) or is_exit<A, T>(:repeat(old header, old body))
  }

  decreases (copies(body, :repeat), 1, 0, 0)

  // A bare jump after the loop needs no flag, so there's nothing to gain by moving it.
  is_worth_moving = may_move and next_jump(rest, none) is none and not rest.can_finish()
  if not is_worth_moving or not can_open(header, body) {
    return prepend(edit rest, :repeat(header, body))
  }

  opened = with_test_inside(header, body)
  spec written = opened
  fused = fuse_breaks(opened, :next_iteration)
  proof same_loops(:forever, fused, written)
  if count_jumps(fused, :exit_loop) != 1 { return prepend(edit rest, :repeat(:forever, fused)) }

  moved = replace(edit rest, Rest<A, T>()).into_list()
  spec before = fused
  spec after = moved

  // allow(deep-input): it goes only as deep as the caller's tree, and any limit would be made up.
  filled = replace_break(fused, moved)
  proof loop_absorbs(filled, before, after)
  rest.push_front(:repeat(:forever, filled))
}

// A loop's test only moves into its body if the break that it makes can be fused with the others.
internal fn can_open<A: Owned, T: Owned>(header: Header<T>, body: Block<A, T>) -> Bool {
  match header {
    :forever => true
    :as_long_as(_) => can_drop_breaks(body, :next_iteration)
    :over(_) => false
  }
}

// Returns the body of an endless loop that does the same as this one.
fn with_test_inside<A: Owned, T: Owned>(
  take header: Header<T>,
  take body: Block<A, T>,
) -> Block<A, T> {
  proved require header is not :over(_)
  proved require is_reachable(body)
  claim same<A, T>([:repeat(:forever, result)], [:repeat(old header, old body)])
  claim adds_nothing<A, T>([:repeat(:forever, result)], [:repeat(old header, old body)])
  claim is_reachable(result)

  :as_long_as(condition) = take header else return body
  spec test = condition
  var rest = Rest.new(body)
  prepend_joined(edit rest, :branch(condition.opposite(), [:jump(:exit_loop)], []))
  proof loop_with_test_inside(test, old body, rest.items())
  rest.into_list()
}

// Puts `moved` in place of the block's only break.
fn replace_break<A: Owned, T: Owned>(
  take block: Block<A, T>,
  take moved: Block<A, T>,
) -> Block<A, T> {
  proved require jumps(block, :exit_loop) == 1, never_finishes(moved)
  proved require is_reachable(block), is_reachable(moved)
  claim replaces_break(result, old block, old moved)
  claim adds_nothing(result, old block + old moved)
  claim is_reachable(result), if ends_in_exit(result) { ends_in_exit(old block) }
  decreases (copies(block, :repeat), 0, depth(block), 1)

  at = block.find_where(statement => statement.count_jumps(:exit_loop) > 0)
    else panic("the block has a break")
  var before = block
  after = before.split_off(at + 1)
  statement = before.remove(at)
  prove identical(old block, before + ([statement] + after))
  var filled = replace_break_in(statement, moved)
  proof break_in_middle(before, filled, [(old block)[at]], after, old moved)

  filled.append(after)
  with_loops_retried(before, filled)
}

// Joins two parts of a block. A break in `after` has just been replaced, so it may now be able to
// move into a loop in `before`.
fn with_loops_retried<A: Owned, T: Owned>(
  take before: Block<A, T>,
  take after: Block<A, T>,
) -> Block<A, T> {
  proved require is_reachable(before + after)
  claim same(result, old before + old after)
  claim adds_nothing(result, old before + old after)
  claim is_reachable(result), if ends_in_exit(result) { ends_in_exit(old before + old after) }
  decreases (copies(before, :repeat), 0, 0, 0)

  var may_move = not after.any(statement => statement.breaks_or_continues())
  var left = before, rest = Rest.new(after)
  while left.pop() is some(statement) {
    invariant same(left + rest.items(), old before + old after)
    invariant adds_nothing(left + rest.items(), old before + old after)
    invariant copies(left, :repeat) <= copies(old before, :repeat)
    invariant if may_move { is_closed(rest.items()) }
    invariant is_reachable(left + rest.items())  // This spares each caller's proof a search for it.
    invariant if ends_in_exit(left + rest.items()) { ends_in_exit(old before + old after) }

    prove same(left + ([statement] + rest.items()), old before + old after)

    // Without this step, the search reaches its limit for some callers' types.
    prove is_reachable(left + ([statement] + rest.items()))
    may_move = may_move and not statement.breaks_or_continues()
    has_return = statement.has_return()
    match take statement {
      :repeat(header, body) if has_return => prepend_loop(edit rest, header, body, may_move)
      other => rest.push_front(other)
    }
  }

  rest.into_list()
}

fn replace_break_in<A: Owned, T: Owned>(
  take statement: Statement<A, T>,
  take moved: Block<A, T>,
) -> Block<A, T> {
  proved require jumps_of(statement, :exit_loop) == 1, never_finishes(moved)
  proved require is_reachable_inside(statement), is_reachable(moved)
  claim replaces_break(result, [old statement], old moved)
  claim adds_nothing(result, [old statement] + old moved)
  claim is_reachable(result), if ends_in_exit(result) { is_exit(old statement) }
  decreases (copies_in(statement, :repeat), 0, depth_of(statement), 0)

  :branch(condition, then, otherwise) = take statement else return moved
  if count_jumps(then, :exit_loop) > 0 {
    proof no_break_to_replace(otherwise, moved)
    [:branch(condition, replace_break(then, moved), otherwise)]
  } else {
    proof no_break_to_replace(then, moved)
    [:branch(condition, then, replace_break(otherwise, moved))]
  }
}
