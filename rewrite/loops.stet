// Avoids the flag after a loop that has a return in it, and only one other way out.
//
// Such a return will become a break, so what follows the loop would need a flag to tell the two
// ways apart. Instead, it moves into the branch that takes the other way:
//
//   while a { if b { return } } x   becomes   loop { if not a { x return } if b { return } }

import ./edits { Rest, can_finish_rest, next_jump }
import ./tidy { bare_guard_jump, prepend_joined }
import ./tree { Block, Header, Jump, count_jumps }

// `ending` is the jump that reaching the end of the block amounts to, if there is one.
pub fn move_into_loops<A: Owned, T: Owned>(take block: Block<A, T>, ending: Jump?) -> Block<A, T> {
  var left = block, rest = Rest<A, T>()
  while left.pop() is some(statement) {
    if statement.count_jumps(:exit_function) == 0 {
      rest.push_front(statement)
      continue
    }

    next = next_jump(rest, ending)
    match take statement {
      :branch(condition, then, otherwise) => {
        rest.push_front(
          :branch(condition, move_into_loops(then, next), move_into_loops(otherwise, next))
        )
      }
      :repeat(header, body) => {
        if ending == :exit_function and can_finish_rest(rest) {
          rest.push_back(:jump(:exit_function))
        }

        prepend_loop(edit rest, header, move_into_loops(body, none))
      }
      exit => rest.push_front(exit)
    }
  }

  rest.into_list()
}

fn prepend_loop<A: Owned, T: Owned>(
  edit rest: Rest<A, T>,
  take header: Header<T>,
  take body: Block<A, T>,
) {
  // A bare jump after the loop needs no flag, so there's nothing to gain by moving it.
  if next_jump(rest, none) is none and has_one_way_on(header, body) and always_returns(rest) {
    moved = replace(edit rest, Rest<A, T>()).into_list()
    rest.push_front(:repeat(:forever, replace_break(with_test_inside(header, body), moved)))
  } else {
    rest.push_front(:repeat(header, body))
  }
}

// Says whether the loop would have exactly one break if its test were moved into its body.
fn has_one_way_on<A: Owned, T: Owned>(header: Header<T>, body: Block<A, T>) -> Bool {
  breaks = count_jumps(body, :exit_loop)
  match header {
    :forever => breaks == 1
    :as_long_as(_) => {
      joins_test = body.first() is some(first) and bare_guard_jump(first) == :exit_loop
      breaks == if joins_test { 1 } else { 0 }
    }
    :over(_) => false
  }
}

// A break or a continue can't move into another loop, where it would mean something else.
fn always_returns<A: Owned, T: Owned>(rest: Rest<A, T>) -> Bool {
  not can_finish_rest(rest) and rest.all(statement => not statement.breaks_or_continues())
}

// Returns the body of an endless loop that does the same as this one.
fn with_test_inside<A: Owned, T: Owned>(
  take header: Header<T>,
  take body: Block<A, T>,
) -> Block<A, T> {
  :as_long_as(condition) = take header else return body
  var rest = Deque.of(body)
  prepend_joined(edit rest, :branch(condition.opposite(), [:jump(:exit_loop)], []))
  rest.into_list()
}

// Puts `moved` in place of the block's only break.
fn replace_break<A: Owned, T: Owned>(
  take block: Block<A, T>,
  take moved: Block<A, T>,
) -> Block<A, T> {
  at = block.find_where(statement => statement.count_jumps(:exit_loop) > 0)
    else panic("the block has a break")
  var before = block
  after = before.split_off(at + 1)
  match before.remove(at) {
    :branch(condition, then, otherwise) if count_jumps(then, :exit_loop) > 0 =>
      before.push(:branch(condition, replace_break(then, moved), otherwise))
    :branch(condition, then, otherwise) =>
      before.push(:branch(condition, then, replace_break(otherwise, moved)))
    else => before.append(moved)
  }

  before.append(after)
  before
}
