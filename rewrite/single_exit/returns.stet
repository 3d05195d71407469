// Removes every return from a body.

part return_laws

import ../definitions/flatness { ends_in_exit, is_exit }
import ../definitions/meaning {
  Machine, behaves_alike, enter, iterate, run, start, step, step_needs_jump,
}
import ../definitions/measures { jumps, jumps_of }
import ../definitions/pieces { adds_no_stray_jump, adds_only, has_flag }
import ../definitions/reachability { is_reachable, is_reachable_inside }
import ../edits { Branch, Rest, next_jump, prepend }
import ../lemmas/unused_flags { run_ignores_flag, step_ignores_flag }
import ../tree { Block, Flag, Header, Statement, can_finish, flags_in }

// What a return has to become. Inside a loop it breaks out of that loop, and elsewhere it runs off
// the end of its block. `must_signal` says that later code reads the flag to learn of it.
data Place { flag: Flag, is_in_loop: Bool, must_signal: Bool }

// There's a way out of the block for what used to be a return.
spec fn has_way_out<A: Owned, T: Owned>(block: [Statement<A, T>], place: Place) -> Bool {
  if place.is_in_loop { jumps(block, :exit_loop) > 0 } else { not ends_in_exit(block) }
}

// Returns the lowest number, from 0, that the body neither reads nor sets.
pub fn unused_flag<A: Owned, T: Owned>(body: Block<A, T>) -> Flag {
  claim not has_flag(body, result)
  claim result >= 0, every earlier in 0..result { has_flag(body, earlier) }

  taken = flags_in(body)
  var flag = 0
  while taken.has(flag) {
    decreases Int.max_value() - flag

    flag += 1
  }

  flag
}

// One flag is always enough, since nothing of the user's runs once it's set.
internal fn remove_returns<A: Owned, T: Owned>(take body: Block<A, T>, flag: Flag) -> Block<A, T> {
  proved require not has_flag(body, flag)
  proved require is_reachable(body)
  claim jumps(result, :exit_function) == 0
  claim behaves_alike(result, old body)
  claim adds_only(result, old body, flag), adds_no_stray_jump(result, old body, none)
  claim if has_flag(result, flag) {
    result.size > 0 and identical(result[0], :set_flag(flag, false))
  }

  claim is_reachable(result)

  top = Place { flag, is_in_loop: false, must_signal: false }
  var lowered = lower(body, top)
  spec unset = lowered
  if flags_in(lowered).has(flag) { lowered.insert(0, :set_flag(flag, false)) }
  proof flag_may_start_raised(lowered, unset, old body, top)
  lowered
}

fn lower<A: Owned, T: Owned>(take block: Block<A, T>, place: Place) -> Block<A, T> {
  proved require not has_flag(block, place.flag)
  proved require is_reachable(block)
  claim jumps(result, :exit_function) == 0
  claim stands_for(result, old block, [], place)
  claim adds_only(result, old block, place.flag)
  claim place.is_in_loop or adds_no_stray_jump(result, old block, none)
  claim terminates
  claim is_reachable(result), jumps(old block, :exit_function) == 0 or has_way_out(result, place)

  var left = block, rest = Rest<A, T>()
  spec var done: [Statement<A, T>] = []
  while left.pop() is some(statement) {
    invariant identical(left + done, old block), stands_for(rest.items(), done, [], place)
    invariant adds_only(rest.items(), done, place.flag)
    invariant place.is_in_loop or adds_no_stray_jump(rest.items(), done, none)
    invariant is_reachable(left + rest.items())
    invariant jumps(done, :exit_function) == 0 or has_way_out(rest.items(), place)

    prove is_reachable(left + ([statement] + rest.items()))
    spec written = statement
    if not statement.has_return() {
      proof stands_for_itself(statement, rest.items(), place)
      rest.push_front(statement)
    } else if place.is_in_loop {
      // allow(deep-input): it goes only as deep as the caller's tree, so any limit is made up.
      lower_in_loop(statement, edit rest, place)
    } else {
      rest = Rest.new(lower_outside_loops(statement, rest.into_list(), place))
    }

    spec done = [written] + done
  }

  rest.into_list()
}

// Rewrites a statement that has a return in it, together with the statements that the return skips.
fn lower_outside_loops<A: Owned, T: Owned>(
  take statement: Statement<A, T>,
  take rest: Block<A, T>,
  place: Place,
) -> Block<A, T> {
  proved require jumps_of(statement, :exit_function) > 0, not has_flag([statement], place.flag)
  proved require not place.is_in_loop, jumps(rest, :exit_function) == 0
  proved require is_reachable_inside(statement), is_reachable(rest)
  claim jumps(result, :exit_function) == 0
  claim stands_for(result, [old statement], old rest, place)
  claim adds_only(result, [old statement] + old rest, place.flag)
  claim adds_no_stray_jump(result, [old statement] + old rest, none)
  claim is_reachable(result), has_way_out(result, place)

  skipped: Block<A, T> = if statement.can_finish() { rest } else { [] }
  inner = Place { ..place, must_signal: place.must_signal or not skipped.is_empty() }
  match take statement {
    :branch(condition, then, []) if not can_finish(then) => {
      branch = Branch { condition, then: lower(then, place), otherwise: skipped }
      [branch.positive().into_statement()]
    }
    :branch(condition, then, otherwise) => {
      branch = Branch { condition, then: lower(then, inner), otherwise: lower(otherwise, inner) }
      then_unless_set(branch.positive().into_statement(), place.flag, skipped)
    }
    :repeat(header, body) => then_unless_set(lower_loop(header, body, inner), place.flag, skipped)
    exit => in_place_of_return(exit, place)
  }
}

fn then_unless_set<A: Owned, T: Owned>(
  take first: Statement<A, T>,
  flag: Flag,
  take skipped: Block<A, T>,
) -> Block<A, T> {
  if skipped.is_empty() { [first] } else { [first, :branch(:negated(:flag(flag)), skipped, [])] }
}

// Rewrites a statement that has a return in it, and puts it in front of the rest.
fn lower_in_loop<A: Owned, T: Owned>(
  take statement: Statement<A, T>,
  edit rest: Rest<A, T>,
  place: Place,
) {
  proved require jumps_of(statement, :exit_function) > 0, not has_flag([statement], place.flag)
  proved require place.is_in_loop, jumps(rest.items(), :exit_function) == 0
  proved require is_reachable_inside(statement), is_reachable(rest.items())
  claim jumps(rest.items(), :exit_function) == 0
  claim stands_for(rest.items(), [old statement], old rest.items(), place)
  claim adds_only(rest.items(), [old statement] + old rest.items(), place.flag)
  claim is_reachable(rest.items()), has_way_out(rest.items(), place)

  can_go_on = statement.can_finish()
  match take statement {
    :branch(condition, then, otherwise) => {
      prepend(edit rest, :branch(condition, lower(then, place), lower(otherwise, place)))
    }

    // The flag is only needed if the outer loop might go on after the inner one.
    :repeat(header, body) if can_go_on and next_jump(rest, none) != :exit_loop => {
      rest.push_front(:branch(:flag(place.flag), [:jump(:exit_loop)], []))
      rest.push_front(lower_loop(header, body, Place { ..place, must_signal: true }))
    }
    :repeat(header, body) => rest = Rest.new([lower_loop(header, body, place), :jump(:exit_loop)])
    exit => rest = Rest.new(in_place_of_return(exit, place))
  }
}

fn lower_loop<A: Owned, T: Owned>(
  take header: Header<T>,
  take body: Block<A, T>,
  place: Place,
) -> Statement<A, T> {
  proved require not has_flag(body, place.flag)
  proved require is_reachable(body), jumps(body, :exit_function) > 0
  claim jumps_of(result, :exit_function) == 0
  claim stands_for<A, T>([result], [:repeat(old header, old body)], [], Place {
    ..place,
    is_in_loop: false,
  })

  claim is_reachable_inside(result), not is_exit(result)

  claim adds_only<A, T>([result], [:repeat(old header, old body)], place.flag)

  inside = Place { ..place, is_in_loop: true }
  lowered = lower(body, inside)
  proof loop_stands_for(header, lowered, old body, inside)
  :repeat(header, lowered)
}

fn in_place_of_return<A: Owned, T: Owned>(take exit: Statement<A, T>, place: Place) -> Block<A, T> {
  proved require exit is :jump(:exit_function) | :return_value(_)
  claim jumps(result, :exit_function) == 0
  claim stands_for(result, [old exit], [], place)
  claim adds_only(result, [old exit], place.flag)
  claim is_reachable(result), has_way_out(result, place)

  var block: Block<A, T> = []
  if take exit is :return_value(value) { block.push(:set_result(value)) }
  if place.must_signal { block.push(:set_flag(place.flag, true)) }
  if place.is_in_loop { block.push(:jump(:exit_loop)) }
  block
}
