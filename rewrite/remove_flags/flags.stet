// Takes out the flags that only stand for jumps, throws and returned values, one flag at a time.

import ../definitions/meaning { keeps_up_with }
import ../definitions/measures { depth }
import ../definitions/pieces { adds_no_stray_jump, adds_nothing, only_copies_exits }
import ../tree { Block, Flag, Statement, flags_in }
import ./agenda { Agenda }
import ./flag_sets { FlagSet }
import ./jumps { Pass, write_jumps }
import ./nodes { Node, node_of }
import ./numbering { Numbered, Shelf, numbered, numbers_carry_over, restored }
import ./reads { replace_reads }
import ./settings { drop_settings, unread_flag_may_go }
import ./snapshots { Snapshot, snapshot_of }

// `block` can take the place of `source`, and is no worse in any way that the package promises,
// once it's known that no statement is in it twice.
spec fn can_replace<T: Owned>(block: [Statement<Int, T>], source: [Statement<Int, T>]) -> Bool {
  keeps_up_with(block, source)
    and only_copies_exits(block, source)
    and adds_no_stray_jump(block, source, none)
    and depth(block) <= depth(source)
}

pub fn without_flags<A: Owned, T: Owned>(take body: Block<A, T>) -> Block<A, T> {
  claim keeps_up_with(result, old body)
  claim adds_nothing(result, old body), depth(result) <= depth(old body)

  if flags_in(body).is_empty() { return body }  // This only saves time.

  var shelf: Shelf<A, T> = []
  with_flags = numbered(body, edit shelf)
  spec whole = shelf
  spec before = with_flags
  fewer = take_out_flags(with_flags)
  spec after = fewer
  done = restored(fewer, edit shelf)
  proof numbers_carry_over(after, before, done, old body, whole)
  done
}

fn take_out_flags<T: Owned>(take body: Numbered<T>) -> Numbered<T> {
  claim can_replace(result, old body)

  var current = node_of(body)
  flags = current.flags.to_set()
  var agenda = Agenda(flags)

  // Each flag goes once at most.
  for _ in 0..flags.size {
    invariant can_replace(current.block(), old body)

    (flag, passes) = agenda.next(edit current) else break
    before: Snapshot? = if agenda.has_resting() { snapshot_of(current, flag) } else { none }
    take_out_flag(edit current, flag, passes)

    var changed = List<FlagSet>()
    if before is some(snapshot) { snapshot.find_changes(current, edit changed) }
    for nearby in changed { agenda.wake(nearby) }
  }

  current.into_block()
}

fn take_out_flag<T: Owned>(edit body: Node<T>, flag: Flag, passes: [Pass]) {
  claim can_replace(body.block(), (old body).block())

  var written = 0
  for pass in passes {
    invariant can_replace(body.block(), (old body).block())

    write_jumps(edit body, pass, edit written)
  }

  if replace_reads(edit body, flag) { panic("the flag's outline had no read left") }
  spec with_settings = body.block()
  drop_settings(edit body, flag)
  proof unread_flag_may_go(body.block(), with_settings, flag)
}
