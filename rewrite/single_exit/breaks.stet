// Makes one break out of a loop's several, so that what follows the loop has one place to move to.
//
// The break goes at the end of the smallest block that has them all. Each old break then runs off
// that block's end, and each path that used to run off it makes a jump instead:
//
//   loop { if a { x break } if b { break } }
//   loop { if a { x } else { if not b { continue } } break }

import ../definitions/meaning { same_before }
import ../definitions/pieces { adds_no_piece }
import ../definitions/reachability { is_reachable, is_reachable_inside }
import ../edits { Branch, Rest, jump_after, next_jump, prepend }
import ../tree { Block, Jump, Statement, can_finish, count_jumps }

// Leaves the breaks as they are if fusing them would take a flag. `ending` is the jump that
// reaching the end of the block amounts to, if there is one.
internal fn fuse_breaks<A: Owned, T: Owned>(take block: Block<A, T>, ending: Jump?) -> Block<A, T> {
  proved require is_reachable(block)
  claim terminates
  claim same_before(result, old block, ending)
  claim adds_no_piece(result, old block)
  claim is_reachable(result)

  if breaks_meet_in(block) { return with_break_at_end(block, ending) }

  var left = block, rest = Rest<A, T>()
  while left.pop() is some(statement) {
    invariant same_before(left + rest.items(), old block, ending)
    invariant adds_no_piece(left + rest.items(), old block)
    invariant is_reachable(left + rest.items())

    prove same_before(left + ([statement] + rest.items()), old block, ending)

    // allow(deep-input): it goes only as deep as the caller's tree, and any limit would be made up.
    prepend_fused(edit rest, statement, ending)
  }

  rest.into_list()
}

fn prepend_fused<A: Owned, T: Owned>(
  edit rest: Rest<A, T>,
  take statement: Statement<A, T>,
  ending: Jump?,
) {
  proved require is_reachable([statement] + rest.items())
  claim same_before(rest.items(), [old statement] + old rest.items(), ending)
  claim adds_no_piece(rest.items(), [old statement] + old rest.items())
  claim is_reachable(rest.items())

  if not has_break(statement) { return rest.push_front(statement) }

  next = next_jump(rest, ending)
  match take statement {
    :branch(condition, then, otherwise) =>
      prepend(edit rest, :branch(condition, fuse_breaks(then, next), fuse_breaks(otherwise, next)))
    other => rest.push_front(other)
  }
}

// Says whether the block has several breaks, and no smaller block has them all.
fn breaks_meet_in<A: Owned, T: Owned>(block: Block<A, T>) -> Bool {
  ways = block.sum(statement => match statement {
    :branch(_, then, otherwise) =>
      min(count_jumps(then, :exit_loop), 1) + min(count_jumps(otherwise, :exit_loop), 1)
    else => statement.count_jumps(:exit_loop)
  })

  ways > 1
}

fn with_break_at_end<A: Owned, T: Owned>(take block: Block<A, T>, ending: Jump?) -> Block<A, T> {
  proved require is_reachable(block)
  claim same_before(result, old block, ending)
  claim adds_no_piece(result, old block)
  claim is_reachable(result)

  jump = fusing_jump(block, ending) else return block
  var fused = drop_breaks(block, jump)
  if can_finish(fused) { fused.push(:jump(:exit_loop)) }
  fused
}

// Returns the jump for the paths that run off the block's end, or none if a break can't go there.
fn fusing_jump<A: Owned, T: Owned>(block: Block<A, T>, ending: Jump?) -> Jump? {
  if ending is none and can_finish(block) { return none }

  // If nothing reaches the block's end, any jump can stand for it.
  jump = ending else :exit_loop
  if can_drop_breaks(block, jump) { jump } else { none }
}

// Says whether `fuse_breaks` would leave one at most.
pub fn can_fuse_breaks<A: Owned, T: Owned>(block: Block<A, T>, ending: Jump?) -> Bool {
  if breaks_meet_in(block) { return fusing_jump(block, ending) is not none }

  at = block.find_where(statement => has_break(statement)) else return true
  :branch(_, then, otherwise) = block[at] else return true
  next = jump_after(block, at, ending)
  can_fuse_breaks(then, next) and can_fuse_breaks(otherwise, next)
}

// Says whether `drop_breaks` would leave none. Skipping what follows a break takes a flag, unless
// that's a bare jump or can move into the else of a guard.
pub fn can_drop_breaks<A: Owned, T: Owned>(block: Block<A, T>, ending: Jump) -> Bool {
  var next: Jump? = ending
  for _, statement in reverse block {
    // allow(deep-input): it goes only as deep as the caller's tree, and any limit would be made up.
    if has_break(statement) and not can_drop_breaks_in(statement, next) { return false }
    next = if statement is :jump(jump) { jump } else { none }
  }

  true
}

fn can_drop_breaks_in<A: Owned, T: Owned>(statement: Statement<A, T>, next: Jump?) -> Bool {
  match statement {
    :branch(_, then, []) if not can_finish(then) => can_drop_breaks(then, :exit_loop)
    :branch(_, then, otherwise) =>
      next is some(jump) and can_drop_breaks(then, jump) and can_drop_breaks(otherwise, jump)
    else => true
  }
}

// Rewrites the block, followed by the jump `ending`, for a place where reaching its end amounts to
// a break.
fn drop_breaks<A: Owned, T: Owned>(take block: Block<A, T>, ending: Jump) -> Block<A, T> {
  proved require is_reachable(block)
  claim terminates
  claim same_before(result, old block + [:jump(ending)], :exit_loop)
  claim adds_no_piece(result, old block)
  claim is_reachable(result)

  var left = block, rest = Rest<A, T>()
  if ending is not :exit_loop { rest.push_front(:jump(ending)) }
  while left.pop() is some(statement) {
    invariant same_before(left + rest.items(), old block + [:jump(ending)], :exit_loop)
    invariant adds_no_piece(left + rest.items(), old block)
    invariant is_reachable(left), is_reachable(rest.items())

    prove same_before(left + ([statement] + rest.items()), old block + [:jump(ending)], :exit_loop)

    // allow(deep-input): it goes only as deep as the caller's tree, and any limit would be made up.
    prepend_without_breaks(edit rest, statement)
  }

  rest.into_list()
}

fn prepend_without_breaks<A: Owned, T: Owned>(
  edit rest: Rest<A, T>,
  take statement: Statement<A, T>,
) {
  proved require is_reachable_inside(statement), is_reachable(rest.items())
  claim same_before(rest.items(), [old statement] + old rest.items(), :exit_loop)
  claim adds_no_piece(rest.items(), [old statement] + old rest.items())
  claim is_reachable(rest.items())

  if not has_break(statement) { return prepend(edit rest, statement) }

  next = next_jump(rest, :exit_loop)
  match take statement {
    :branch(condition, then, []) if not can_finish(then) => {
      otherwise = replace(edit rest, Rest<A, T>()).into_list()
      branch = Branch { condition, then: drop_breaks(then, :exit_loop), otherwise }
      rest.push_front(branch.positive().into_statement())
    }
    :branch(condition, then, otherwise) if next is some(jump) => {
      branch = Branch {
        condition,
        then: drop_breaks(then, jump),
        otherwise: drop_breaks(otherwise, jump),
      }

      rest.clear()
      rest.push_front(branch.positive().into_statement())
    }
    :jump(:exit_loop) => rest.clear()
    other => prepend(edit rest, other)
  }
}

internal fn has_break<A: Owned, T: Owned>(statement: Statement<A, T>) -> Bool {
  statement.count_jumps(:exit_loop) > 0
}
