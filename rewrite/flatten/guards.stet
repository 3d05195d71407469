// Rewrites a body toward guard clauses.

import ../definitions/flatness {
  all_are_settled, deepest_statement, ending_may_be_written, ends_in_exit, exit_hides_ending,
  guards_in_parts, is_exit, is_finished, is_finished_body, is_flat, is_settled, jump_at_start,
  no_exit_is_gained,
}
import ../definitions/meaning { same_before, same_loops }
import ../definitions/measures { depth, depth_is_below }
import ../definitions/pieces { adds_no_piece, adds_no_stray_jump }
import ../edits { Branch, Rest, next_jump, prepend, prepend_all }
import ../tree { Block, Jump, Statement, can_finish, nesting }

// `block` can take the place of `source`, and is no worse in any way that the package promises.
spec fn refines<A: Owned, T: Owned>(
  block: [Statement<A, T>],
  source: [Statement<A, T>],
  ending: Jump?,
) -> Bool {
  same_before(block, source, ending)
    and adds_no_piece(block, source)
    and adds_no_stray_jump(block, source, ending)
    and depth(block) <= depth(source)
}

// It also has nothing left to flatten, and only differs from `source` if that had.
spec fn is_flattening<A: Owned, T: Owned>(
  block: [Statement<A, T>],
  source: [Statement<A, T>],
  ending: Jump?,
) -> Bool {
  refines(block, source, ending)
    and is_finished(block, ending)
    and (not is_finished(source, ending) or identical(block, source))
}

// All that may be left to do is to swap the branch with what follows it.
spec fn is_done_but_for_swap<A: Owned, T: Owned>(branch: Branch<A, T>, next: Jump?) -> Bool {
  is_flat(branch.block()) and is_settled(branch.block()[0], next)
}

// Its `then` isn't empty beside an else, and isn't just another test to merge with.
spec fn is_merged<A: Owned, T: Owned>(branch: Branch<A, T>) -> Bool {
  if branch.otherwise.size == 0 {
    branch.then is not [:branch(_, _, [])]
  } else {
    branch.then.size > 0
  }
}

// Flattens the body of a function or a loop. Reaching its end is the same as making `ending`.
pub fn flatten_body<A: Owned, T: Owned>(take body: Block<A, T>, ending: Jump) -> Block<A, T> {
  claim refines(result, old body, ending), is_finished_body(result, ending)
  claim if is_finished_body(old body, ending) { identical(result, old body) }

  // allow(deep-input): it goes only as deep as the caller's tree, and any limit would be made up.
  var flat = flatten_block(body, ending)
  if flat.last() is some(:jump(jump)) and jump == ending {
    spec whole = flat
    _ = flat.pop()
    prove identical(whole, flat + [:jump(ending)])
    proof ending_may_be_written(flat, ending, ending)
  }

  flat
}

// `ending` is none if other statements follow the block, so that no jump can stand for its end.
fn flatten_block<A: Owned, T: Owned>(take block: Block<A, T>, ending: Jump?) -> Block<A, T> {
  claim terminates
  claim is_flattening(result, old block, ending)

  var left = block, rest = Rest<A, T>()
  while left.pop() is some(statement) {
    invariant refines(left + rest.items(), old block, ending), is_finished(rest.items(), ending)
    invariant if is_finished(old block, ending) { identical(left + rest.items(), old block) }

    prove if is_finished(old block, ending) {
      identical(left + ([statement] + rest.items()), old block)
    }

    proof guards_in_parts(left, [statement] + rest.items(), ending)
    prove refines(left + ([statement] + rest.items()), old block, ending)
    prepend_flattened(edit rest, statement, ending)
  }

  rest.into_list()
}

fn prepend_flattened<A: Owned, T: Owned>(
  edit rest: Rest<A, T>,
  take statement: Statement<A, T>,
  ending: Jump?,
) {
  proved require is_finished(rest.items(), ending)
  claim is_flattening(rest.items(), [old statement] + old rest.items(), ending)

  next = next_jump(rest, ending)
  match take statement {
    :branch(condition, then, otherwise) => {
      branch = Branch {
        condition,
        then: flatten_block(then, next),
        otherwise: flatten_block(otherwise, next),
      }

      prepend_as_guard(edit rest, branch, ending)
    }
    :repeat(header, body) => {
      spec written = body
      flat = flatten_body(body, :next_iteration)
      proof same_loops(header, flat, written)
      prepend(edit rest, :repeat(header, flat))
    }
    :set_result(value) if next == :exit_function => prepend(edit rest, :return_value(value))
    simple => prepend(edit rest, simple)
  }
}

fn prepend_as_guard<A: Owned, T: Owned>(
  edit rest: Rest<A, T>,
  take branch: Branch<A, T>,
  ending: Jump?,
) {
  proved require is_finished(branch.then, jump_at_start(rest.items(), ending))
  proved require is_finished(branch.otherwise, jump_at_start(rest.items(), ending))
  proved require is_finished(rest.items(), ending)
  claim is_flattening(rest.items(), (old branch).block() + old rest.items(), ending)

  next = next_jump(rest, ending)
  (guard, moved) = as_guard(branch, next)
  prove refines(guard.block() + (moved + rest.items()), (old branch).block() + rest.items(), ending)
  prepend_lifted(edit rest, moved, ending)
  prove refines(guard.block() + rest.items(), (old branch).block() + old rest.items(), ending)
  proof exit_hides_ending(guard.then, next, jump_at_start(rest.items(), ending))
  prepend_branch(edit rest, guard, ending)
}

// Makes a guard of a branch whose arms are flattened, if it can be one. This also returns the arm
// that then belongs after it.
fn as_guard<A: Owned, T: Owned>(
  take branch: Branch<A, T>,
  next: Jump?,
) -> (Branch<A, T>, Block<A, T>) {
  proved require is_finished(branch.then, next), is_finished(branch.otherwise, next)
  claim refines(result.0.block() + result.1, (old branch).block(), next)
  claim is_done_but_for_swap(result.0, next), is_finished(result.1, next)
  claim result.1.is_empty() or ends_in_exit(result.0.then)
  claim if is_done_but_for_swap(old branch, next) {
    identical(result.0, old branch) and result.1.is_empty()
  }

  merged = branch.without_empty_then().merged()

  // These steps only make the proof quicker.
  prove is_finished(merged.then, next), is_finished(merged.otherwise, next)
  prove is_merged(merged)
  prove if is_done_but_for_swap(old branch, next) { identical(merged, old branch) }
  with_exit(merged, next).without_else_after_exit()
}

// Puts a flattened arm in front of the statements that used to follow its branch.
fn prepend_lifted<A: Owned, T: Owned>(edit rest: Rest<A, T>, take arm: Block<A, T>, ending: Jump?) {
  proved require is_finished(arm, jump_at_start(rest.items(), ending))
  proved require is_finished(rest.items(), ending)
  claim refines(rest.items(), old arm + old rest.items(), ending), is_finished(rest.items(), ending)
  claim if (old arm).is_empty() { identical(rest.items(), old rest.items()) }

  // A guard can only change places with what follows it if that leads to an exit. So the arm's
  // guards get a second look if they've just gained one, which happens to each at most once.
  had_exit = arm.is_empty() or not can_finish(arm) or next_jump(rest, ending) is not none
  if had_exit or (ending is none and rest.can_finish()) {
    proof exit_hides_ending(arm, jump_at_start(rest.items(), ending), ending)
    proof if jump_at_start(rest.items(), ending) is some(jump) {
      ending_may_be_written(arm, jump, ending)
    }

    proof no_exit_is_gained(arm, rest.items())
    return prepend_all(edit rest, arm)
  }

  proof all_are_settled(arm)

  var left = arm
  while left.pop() is some(statement) {
    invariant every earlier in left { is_settled(earlier, none) and not is_exit(earlier) }
    invariant jump_at_start(rest.items(), ending) is none
    invariant is_flat(left), is_finished(rest.items(), ending)
    invariant refines(left + rest.items(), old arm + old rest.items(), ending)

    prove refines(left + ([statement] + rest.items()), old arm + old rest.items(), ending)
    match take statement {
      :branch(condition, then, otherwise) =>
        prepend_branch(edit rest, Branch { condition, then, otherwise }, ending)
      other => prepend(edit rest, other)
    }
  }
}

fn prepend_branch<A: Owned, T: Owned>(
  edit rest: Rest<A, T>,
  take branch: Branch<A, T>,
  ending: Jump?,
) {
  proved require is_done_but_for_swap(branch, jump_at_start(rest.items(), ending))
  proved require is_finished(rest.items(), ending)
  claim is_flattening(rest.items(), (old branch).block() + old rest.items(), ending)
  claim jump_at_start(rest.items(), ending) is none

  shallow = with_shallower_side(branch, edit rest, ending)
  rest.push_front(shallow.into_statement())
}

// Chooses the arm that will be the guard, which is the lighter one if either could be. If neither
// arm exits but both lead straight to the jump `next`, the lighter one makes that jump itself.
fn with_exit<A: Owned, T: Owned>(take branch: Branch<A, T>, next: Jump?) -> Branch<A, T> {
  proved require is_finished(branch.then, next), is_finished(branch.otherwise, next)
  proved require is_merged(branch)
  claim refines(result.block(), (old branch).block(), next)
  claim is_finished(result.then, next), is_finished(result.otherwise, next)
  claim ends_in_exit(result.then)
    or ends_in_exit(result.otherwise)
    or is_done_but_for_swap(result, next)
  claim if is_done_but_for_swap(old branch, next) { identical(result, old branch) }

  if not can_finish(branch.then) and not can_finish(branch.otherwise) {
    return lighter_first(branch)
  }

  if not can_finish(branch.then) or not can_finish(branch.otherwise) { return branch }

  // A guard in front of one simple statement would only make the code longer.
  if is_slight(branch.then) and is_slight(branch.otherwise) { return branch }

  jump = next else return branch
  var guard = lighter_first(branch)
  proof ending_may_be_written(guard.then, jump, next)
  guard.then.push(:jump(jump))
  guard
}

// Turns `if a { deep; return } rest` into `if not a { rest; return } deep; return`. A guard that's
// no deeper than the rest is left as its author wrote it.
fn with_shallower_side<A: Owned, T: Owned>(
  take guard: Branch<A, T>,
  edit rest: Rest<A, T>,
  ending: Jump?,
) -> Branch<A, T> {
  proved require is_done_but_for_swap(guard, jump_at_start(rest.items(), ending))
  proved require is_finished(rest.items(), ending)
  claim is_flattening(result.block() + rest.items(), (old guard).block() + old rest.items(), ending)

  if can_finish(guard.then) or not guard.otherwise.is_empty() { return guard }

  levels = nesting(guard.then)
  proof deepest_statement(rest.items())
  if levels == 0 or rest.any(statement => statement.nesting() >= levels) { return guard }

  proof depth_is_below(rest.items(), levels)
  if rest.can_finish() {
    jump = ending else return guard
    proof ending_may_be_written(rest.items(), jump, ending)
    rest.push_back(:jump(jump))
  }

  prove adds_no_piece(rest.items(), old rest.items())
  proof exit_hides_ending(guard.then, jump_at_start(old rest.items(), ending), ending)
  proof exit_hides_ending(rest.items(), ending, jump_at_start(guard.then, ending))
  Branch { condition, then, .. } = take guard
  shallow = replace(edit rest, Rest.new(then))
  Branch { condition: condition.opposite(), then: shallow.into_list(), otherwise: [] }
}

fn lighter_first<A: Owned, T: Owned>(take branch: Branch<A, T>) -> Branch<A, T> {
  if weight(branch.otherwise) < weight(branch.then) { branch.inverted() } else { branch }
}

fn weight<A: Owned, T: Owned>(block: Block<A, T>) -> (Int, Int) { (nesting(block), block.size) }

fn is_slight<A: Owned, T: Owned>(block: Block<A, T>) -> Bool {
  block.size <= 1 and nesting(block) == 0
}
