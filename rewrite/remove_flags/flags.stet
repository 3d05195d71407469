// Takes out the flags that only stand for jumps, throws and returned values, one flag at a time.
//
// A sweep takes out each flag that can go from the body as it stands, and each that those free.
// Flattening may free more, so it takes turns with the sweeps.

import ../definitions/flatness { is_finished_body }
import ../definitions/meaning { keeps_up_with }
import ../definitions/measures { depth }
import ../definitions/pieces { adds_no_stray_jump, adds_nothing, only_copies_exits }
import ../flatten/guards { flatten_body }
import ../tree { Block, Flag, Statement, flags_in }
import ./agenda { Agenda }
import ./jumps { write_jumps }
import ./nodes { Node, node_of }
import ./numbering { Numbered, Shelf, numbered, numbers_carry_over, restored }
import ./plans { Plan, plan_jumps, plan_moves }
import ./reads { replace_reads }
import ./retries/retries { Retries }
import ./settings { drop_settings, unread_flag_may_go }

// `block` can take the place of `source`, and is no worse in any way that the package promises,
// once it's known that no statement is in it twice.
spec fn can_replace<T: Owned>(block: [Statement<Int, T>], source: [Statement<Int, T>]) -> Bool {
  keeps_up_with(block, source)
    and only_copies_exits(block, source)
    and adds_no_stray_jump(block, source, none)
    and depth(block) <= depth(source)
}

// `block` can take the place of `source`, with no statement in it twice, and is flat.
pub spec fn is_flat_form<A: Owned, T: Owned>(
  block: [Statement<A, T>],
  source: [Statement<A, T>],
) -> Bool {
  keeps_up_with(block, source)
    and adds_nothing(block, source)
    and depth(block) <= depth(source)
    and is_finished_body(block, :exit_function)
}

pub fn sweep_until_done<A: Owned, T: Owned>(take body: Block<A, T>) -> Block<A, T> {
  claim is_flat_form(result, old body)

  // Flattening can't come first, since it may also get in a flag's way.
  var flat = sweep_and_flatten(body), left = flags_in(flat).size
  while left > 0 {
    decreases left

    flat = sweep_and_flatten(flat)
    staying = flags_in(flat).size
    if staying >= left { break }
    left = staying
  }

  flat
}

fn sweep_and_flatten<A: Owned, T: Owned>(take body: Block<A, T>) -> Block<A, T> {
  claim is_flat_form(result, old body)

  flatten_body(sweep(body), :exit_function)
}

fn sweep<A: Owned, T: Owned>(take body: Block<A, T>) -> Block<A, T> {
  claim keeps_up_with(result, old body)
  claim adds_nothing(result, old body), depth(result) <= depth(old body)

  if flags_in(body).is_empty() { return body }  // This only saves time.

  var shelf: Shelf<A, T> = []
  with_flags = numbered(body, edit shelf)
  spec whole = shelf
  spec before = with_flags
  fewer = sweep_numbered(with_flags)
  spec after = fewer
  done = restored(fewer, edit shelf)
  proof numbers_carry_over(after, before, done, old body, whole)
  done
}

fn sweep_numbered<T: Owned>(take body: Numbered<T>) -> Numbered<T> {
  claim can_replace(result, old body)

  var current = node_of(body)
  flags = current.flags.to_set()
  var agenda = Agenda(flags), retries = Retries()

  // Each flag goes once at most.
  for _ in 0..flags.size {
    invariant can_replace(current.block(), old body)

    plan = next_plan(edit current, edit agenda, edit retries) else break
    before = retries.watch(current, plan.flag)
    carry_out(edit current, plan)
    for flag in retries.wake(before, current) { agenda.queue_jumps(flag) }
  }

  current.into_block()
}

// Returns none if all the flags that are left stay.
fn next_plan<T: Owned>(edit body: Node<T>, edit agenda: Agenda, edit retries: Retries) -> Plan? {
  claim identical(body.block(), (old body).block())

  loop {
    decreases agenda.attempts_left()

    plan = match try agenda.next() {
      :by_jumps(flag) => try_jumps(edit body, flag, edit agenda, edit retries)
      :by_moves(stuck) => plan_moves(stuck)
    }

    if plan is not none { return plan }
  }
}

// If jumps aren't enough, the flag waits for its turn to move statements.
fn try_jumps<T: Owned>(
  edit body: Node<T>,
  flag: Flag,
  edit agenda: Agenda,
  edit retries: Retries,
) -> Plan? {
  claim identical(body.block(), (old body).block())
  claim agenda.attempts_left() <= (old agenda).attempts_left() + 1

  outlook = retries.look_at(edit body, flag)

  // Any moves that are waiting would carry on from the flag's last outline.
  if outlook is not :unchanged { agenda.cancel_moves(flag) }
  :worth_trying(outline) = outlook else return none

  match plan_jumps(outline, flag) {
    :goes(plan) => plan
    :stuck(stuck) => {
      retries.rest(flag, stuck.outline)
      agenda.queue_moves(flag, stuck)
      none
    }
  }
}

fn carry_out<T: Owned>(edit body: Node<T>, plan: Plan) {
  claim can_replace(body.block(), (old body).block())

  var written = 0
  for pass in plan.passes {
    invariant can_replace(body.block(), (old body).block())

    write_jumps(edit body, pass, edit written)
  }

  if replace_reads(edit body, plan.flag) { panic("the flag's outline had no read left") }
  spec with_settings = body.block()
  drop_settings(edit body, plan.flag)
  proof unread_flag_may_go(body.block(), with_settings, plan.flag)
}
