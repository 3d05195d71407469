// Takes out the flags that only stand for jumps, throws and returned values, one flag at a time.

import ./jumps { Pass, write_jumps }
import ./meaning { keeps_up_with, unread_flag_may_go }
import ./measures { depth }
import ./nodes { Node, node_of }
import ./numbering { Numbered, Shelf, numbered, numbers_carry_over, restored }
import ./outlines { outline_of }
import ./pieces { adds_no_stray_jump, adds_nothing, only_copies_exits }
import ./plans { Planner }
import ./reads { replace_reads }
import ./settings { drop_settings, has_read }
import ./tree { Block, Flag, Statement }

// `block` can take the place of `source`, and is no worse in any way that the package promises,
// once it's known that no statement is in it twice.
spec fn can_replace<T: Owned>(block: [Statement<Int, T>], source: [Statement<Int, T>]) -> Bool {
  keeps_up_with(block, source)
    and only_copies_exits(block, source)
    and adds_no_stray_jump(block, source, none)
    and depth(block) <= depth(source)
}

pub fn without_flags<A: Owned, T: Owned>(take body: Block<A, T>) -> Block<A, T> {
  claim keeps_up_with(result, old body)
  claim adds_nothing(result, old body), depth(result) <= depth(old body)

  var shelf: Shelf<A, T> = []
  with_flags = numbered(body, edit shelf)
  spec whole = shelf
  spec before = with_flags
  fewer = take_out_flags(with_flags)
  spec after = fewer
  done = restored(fewer, edit shelf)
  proof numbers_carry_over(after, before, done, old body, whole)
  done
}

// A statement only moves when no more flags can go without that.
fn take_out_flags<T: Owned>(take body: Numbered<T>) -> Numbered<T> {
  claim can_replace(result, old body)

  var current = node_of(body), left = current.flags.to_set().keys().sorted()
  var planner = Planner()

  // One flag's going may free another, so they're tried round after round.
  loop {
    decreases left.size

    var staying = List<Flag>()
    for flag in left {
      if planner.plan_jumps(outline_of(current, flag), flag) is some(passes) {
        take_out_flag(edit current, flag, passes)
      } else {
        staying.push(flag)
      }
    }

    if staying.size == left.size {
      (at, passes) = first_freed_by_moves(edit planner, staying) else return current.into_block()
      take_out_flag(edit current, staying.remove(at), passes)
    }

    left = staying
  }
}

// Returns the position of the first flag that can go if statements move, and its plan.
fn first_freed_by_moves(edit planner: Planner, flags: [Flag]) -> (Int, List<Pass>)? {
  for at, flag in flags {
    if planner.plan_moves(flag) is some(passes) { return (at, passes) }
  }

  none
}

fn take_out_flag<T: Owned>(edit body: Node<T>, flag: Flag, passes: [Pass]) {
  claim can_replace(body.block(), (old body).block())

  var written = 0
  for pass in passes {
    invariant can_replace(body.block(), (old body).block())

    write_jumps(edit body, pass, edit written)
  }

  replace_reads(edit body, flag)
  if has_read(body, flag) { panic("the flag's outline had no read left") }
  spec with_settings = body.block()
  drop_settings(edit body, flag)
  proof unread_flag_may_go(body.block(), with_settings, flag)
}
