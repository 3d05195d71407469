// Works out whether moving code into loops would leave a body with no flag at all, since only that
// is worth a harder loop.
//
// It has to be known beforehand, because the user's statements can't be copied for a trial. A trial
// on an outline of the body would be slow, as a long row of loops nests as deeply as it's long.
//
// So this has to agree with loops.stet and returns.stet. If it's too hopeful, kept_loops.tests
// fails, and if it's too cautious, fewest_flags.tests does.

import ../edits { jump_after }
import ../tree { Block, Header, Jump, can_finish, count_jumps }
import ./breaks { can_fuse_breaks, has_break }
import ./loops { can_open }

// Where a block is, and what will become of the breaks that lead out of it.
type Context =
  | outside_loops
  | in_last_loop      // The function ends after the loop, so a break is as good as a return.
  | with_every_break  // What follows the loop will move into this block, and has no other way in.
  | with_other_ways   // The loop can also be left by its header, or by a break somewhere else.

// The body has to be tidied first.
pub fn can_avoid_flag<A: Owned, T: Owned>(body: Block<A, T>) -> Bool {
  block_avoids_flag(body, :exit_function, :outside_loops)
}

// `ending` is the jump that reaching the end of the block amounts to, if there is one.
fn block_avoids_flag<A: Owned, T: Owned>(
  block: Block<A, T>,
  ending: Jump?,
  start: Context,
) -> Bool {
  claim terminates

  never_goes_on = ending == :exit_function or not can_finish(block)
  last_break = last_with_jump(block, :exit_loop, start)
  last_continue = last_with_jump(block, :next_iteration, start)

  var context = start
  for at, statement in block {
    next = context.effect_of(jump_after(block, at, ending))
    match statement {
      :branch(_, then, otherwise) if statement.has_return() => {
        // allow(deep-input): it goes only as deep as the caller's tree, so any limit is made up.
        if not branch_avoids_flag(then, otherwise, next, context.beside(() => last_break > at)) {
          return false
        }
      }
      :repeat(header, body) if statement.has_return() => {
        has_shared_break = last_break > at and context is :with_other_ways
        rest_may_move = never_goes_on and last_continue < at and not has_shared_break
        is_last = next == :exit_function
        if not is_last and not (rest_may_move and has_one_way_on(header, body)) { return false }
        if not block_avoids_flag(body, none, context_inside(header, is_last)) { return false }

        // Whatever follows will be inside this loop.
        if context is :outside_loops { context = :in_last_loop }
      }
      else => {}
    }

    context = context.beside(() => has_break(statement))
  }

  true
}

fn branch_avoids_flag<A: Owned, T: Owned>(
  then: Block<A, T>,
  otherwise: Block<A, T>,
  next: Jump?,
  context: Context,
) -> Bool {
  // Outside loops, only a guard has a place for what its return skips.
  is_guard = otherwise.is_empty() and not can_finish(then)
  if context is :outside_loops and not is_guard and next != :exit_function { return false }

  block_avoids_flag(then, next, context.beside(() => count_jumps(otherwise, :exit_loop) > 0))
    and block_avoids_flag(otherwise, next, context.beside(() => count_jumps(then, :exit_loop) > 0))
}

// Returns the position of the last statement that a break or a continue leads out of, or else -1.
fn last_with_jump<A: Owned, T: Owned>(block: Block<A, T>, kind: Jump, context: Context) -> Int {
  if context is :outside_loops { return -1 }
  block.find_last_where(statement => statement.count_jumps(kind) > 0) else -1
}

// Says whether the loop's ways out, other than its returns, can be made into a single break.
fn has_one_way_on<A: Owned, T: Owned>(header: Header<T>, body: Block<A, T>) -> Bool {
  if header is :forever { can_fuse_breaks(body, :next_iteration) } else { can_open(header, body) }
}

fn context_inside<T: Owned>(header: Header<T>, is_last: Bool) -> Context {
  if is_last {
    :in_last_loop
  } else if header is :forever {
    :with_every_break
  } else {
    :with_other_ways
  }
}

// Returns the context of one part of a block, given whether another part has a break. That's only
// asked if it matters, since it reads the whole part.
fn Context.beside(self, has_other_break: fn() -> Bool) -> Context {
  if self is :with_every_break and has_other_break() { :with_other_ways } else { self }
}

fn Context.effect_of(self, jump: Jump?) -> Jump? {
  if self is :in_last_loop and jump == :exit_loop { :exit_function } else { jump }
}
