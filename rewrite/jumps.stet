// Writes the jumps that one value of a flag stands for.
//
// A read only sees both values after their paths have met, which is after a branch, at a loop's
// header or past a loop. So a jump is written at the last place before that, which is the end of a
// block, a break or a continue. The next read on its way is then one that isn't settled yet.

import ./shortcuts { Shortcut, shortcut_out_of_loop, shortcut_through }
import ./tree { Block, Flag, Jump, Statement }
import ./values { LoopValues, Values, either_value, only, split, values_after, values_in_loop }

// The jumps to write in one pass over a body.
internal data Pass { flag: Flag, value: Bool, may_continue: Bool }

// The jump that going on from some place amounts to, with the pass's value.
data Lead { jump: Jump, skips_read: Bool }

// What a block's end, its breaks and its continues lead to.
data Leads { on_end: Lead? = none, on_break: Lead? = none, on_continue: Lead? = none }

// `written` counts the jumps.
internal fn write_jumps<A: Owned, T: Owned>(edit body: Block<A, T>, pass: Pass, edit written: Int) {
  leads = Leads { on_end: Lead { jump: :exit_function, skips_read: false } }
  _ = write_in_block(edit body, pass, either_value, leads, LoopValues {}, edit written)
}

// `entry` has the values that the flag can have at the start of the block, and `around` those of
// the innermost loop. This returns the values at the block's end.
fn write_in_block<A: Owned, T: Owned>(
  edit block: Block<A, T>,
  pass: Pass,
  entry: Values,
  leads: Leads,
  around: LoopValues,
  edit written: Int,
) -> Values {
  along = leads_along(block, pass, leads)
  var values = entry
  for at, edit statement in block {
    onward = Leads { ..leads, on_end: along[at] }

    // allow(deep-input): it goes only as deep as the caller's tree, and any limit would be made up.
    values = write_in_statement(edit statement, pass, values, onward, around, edit written)
  }

  values
}

fn write_in_statement<A: Owned, T: Owned>(
  edit statement: Statement<A, T>,
  pass: Pass,
  entry: Values,
  leads: Leads,
  around: LoopValues,
  edit written: Int,
) -> Values {
  match edit statement {
    :branch(condition, then, otherwise) => {
      ways = split<A, T>(condition, pass.flag).given(entry)
      first = write_in_block(edit then, pass, ways.if_true, leads, around, edit written)
      second = write_in_block(edit otherwise, pass, ways.if_false, leads, around, edit written)
      write_at_end(edit then, pass.jump_at(first, leads.on_end, second), edit written)
      write_at_end(edit otherwise, pass.jump_at(second, leads.on_end, first), edit written)
      first.union(second)
    }
    :repeat(header, body) => {
      inside = values_in_loop(header, body, pass.flag, entry)
      within =
        leads_in_loop(leads.on_end, shortcut_out_of_loop(header, body, pass.flag, pass.value))
      last = write_in_block(edit body, pass, inside.in_body, within, inside, edit written)
      write_at_end(edit body, pass.jump_at(last, within.on_end, inside.at_header), edit written)
      inside.past
    }
    :jump(jump) => {
      further = match jump {
        :exit_function => none
        :exit_loop => pass.jump_at(entry, leads.on_break, around.past)
        :next_iteration => pass.jump_at(entry, leads.on_continue, around.at_header)
      }

      if further is some(chosen) {
        jump = chosen
        written += 1
      }

      Values {}
    }
    simple => values_after(simple, pass.flag, entry)
  }
}

fn write_at_end<A: Owned, T: Owned>(edit block: Block<A, T>, jump: Jump?, edit written: Int) {
  block.push(:jump(jump else return))
  written += 1
}

// Returns the jump to write at a place with these values, whose path is about to meet others that
// bring `joining`.
fn Pass.jump_at(self, values: Values, onward: Lead?, joining: Values) -> Jump? {
  lead = try onward
  skips_unsettled_read = lead.skips_read and joining.has(not @value)
  is_allowed = @may_continue or lead.jump is not :next_iteration
  if values == only(@value) and skips_unsettled_read and is_allowed { lead.jump } else { none }
}

// Returns what the place after each statement leads to.
fn leads_along<A: Owned, T: Owned>(block: Block<A, T>, pass: Pass, leads: Leads) -> List<Lead?> {
  var along: List<Lead?> = List.filled(block.size, leads.on_end)
  for at in reverse 1..block.size {
    onward = Leads { ..leads, on_end: along[at] }
    along[at - 1] = onward.lead_by(shortcut_through(block[at], pass.flag, pass.value))
  }

  along
}

// The first jump that fits is taken, of a return, a break and a continue. `past` is the lead from
// just past the loop, and `way_out` starts at its header.
fn leads_in_loop(past: Lead?, way_out: Shortcut?) -> Leads {
  on_break = if past?.jump == :exit_function {
    past
  } else {
    Lead { jump: :exit_loop, skips_read: false }
  }

  next_round = Leads { on_break }.lead_by(way_out)
    else Lead { jump: :next_iteration, skips_read: false }
  Leads { on_end: next_round, on_break, on_continue: next_round }
}

// Returns the lead at the start of a shortcut that ends at one of these.
fn Leads.lead_by(self, shortcut: Shortcut?) -> Lead? {
  way = try shortcut
  onward = match way.jump {
    none => try @on_end
    some(:exit_function) => Lead { jump: :exit_function, skips_read: false }
    some(:exit_loop) => try @on_break
    some(:next_iteration) => try @on_continue
  }

  Lead { ..onward, skips_read: way.has_read or onward.skips_read }
}
