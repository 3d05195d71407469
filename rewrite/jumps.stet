// Writes the jumps that one value of a flag stands for. A throw or a returned value counts as one
// here, and is left in its old place too.
//
// A read only sees both values after their paths have met, which is after a branch, at a loop's
// header or past a loop. So a jump is written at the last place before that, which is the end of a
// block, a break or a continue. The next read on its way is then one that isn't settled yet.

part jump_laws

import ./meaning {
  Machine, Status, begins_with, enter, iterate, keeps_up_with, loop_adds_events, run, start, step,
  step_adds_events,
}
import ./measures { depth, depth_of }
import ./numbering { Numbered }
import ./pieces { adds_no_stray_jump, only_copies_exits }
import ./shortcuts { Lone, Shortcut, shortcut_out_of_loop, shortcut_through }
import ./tree { Flag, Header, Jump, Statement }
import ./values {
  LoopValues, Values, carries, either_value, only, split, values_after, values_in_loop,
}

// The jumps to write in one pass over a body.
internal data Pass { flag: Flag, value: Bool, writes: Writes }

internal type Writes =
  | returns_and_breaks
  | continues_too
  | statements_except(Set<Int>)  // Throws and returned values, other than those with these numbers.

internal fn Pass.moves_statements(self) -> Bool { @writes is :statements_except(_) }

// The jump that going on from some place amounts to, with the pass's value. If there's a `lone`
// statement on the way, that's written in place of the jump.
data Lead { jump: Jump, skips_read: Bool, lone: Lone? = none }

// What a block's end, its breaks and its continues lead to.
data Leads { on_end: Lead? = none, on_break: Lead? = none, on_continue: Lead? = none }

// `written` counts the jumps.
internal fn write_jumps<T: Owned>(edit body: Numbered<T>, pass: Pass, edit written: Int) {
  claim keeps_up_with(body, old body)
  claim only_copies_exits(body, old body), adds_no_stray_jump(body, old body, none)
  claim depth(body) <= depth(old body)
  claim written >= old written, room(body) + written <= room(old body) + old written

  leads = Leads { on_end: Lead { jump: :exit_function, skips_read: false } }
  _ = write_in_block(edit body, pass, either_value, leads, LoopValues {}, edit written)
}

// `entry` has the values that the flag can have at the start of the block, and `around` those of
// the innermost loop. This returns the values at the block's end.
fn write_in_block<T: Owned>(
  edit block: Numbered<T>,
  pass: Pass,
  entry: Values,
  leads: Leads,
  around: LoopValues,
  edit written: Int,
) -> Values {
  proved require leads.only_skip_by_going_further()
  claim terminates
  claim jumps_ahead(block, old block, pass, entry, leads),
    carries(old block, pass.flag, entry, result)
  claim only_adds_jumps(block, old block, leads)
  claim written >= old written, room(block) + written <= room(old block) + old written
  claim ends_in_jump(block) == ends_in_jump(old block), result.is_empty() or not ends_in_jump(block)
  decreases (depth(block), 1)

  if block.is_empty() { return entry }  // This only saves time.

  along = leads_along(block, pass, leads)
  var values = entry
  for at in 0..block.size {
    // The statements so far may already be making the jump that the rest of the block amounts to.
    invariant jumps_ahead(block[..at], (old block)[..at], pass, entry, leads.ending_in(along[at]))
    invariant carries((old block)[..at], pass.flag, entry, values)
    invariant only_adds_jumps(block[..at], (old block)[..at], leads)
    invariant ends_in_jump(block[..at]) == ends_in_jump((old block)[..at]),
      values.is_empty() or not ends_in_jump(block[..at])

    spec done = block[..at]
    spec between = values
    onward = leads.ending_in(along[at + 1])

    // allow(deep-input): it goes only as deep as the caller's tree, and any limit would be made up.
    values = write_in_statement(edit block[at], pass, values, onward, around, edit written)
    prove identical(block[..at + 1], done + [block[at]])
    prove identical((old block)[..at + 1], (old block)[..at] + [(old block)[at]])
    proof ahead_in_sequence(
      done,
      block[at],
      (old block)[..at],
      (old block)[at],
      pass,
      entry,
      between,
      along[at],
      onward,
    )
  }

  values
}

fn write_in_statement<T: Owned>(
  edit statement: Statement<Int, T>,
  pass: Pass,
  entry: Values,
  leads: Leads,
  around: LoopValues,
  edit written: Int,
) -> Values {
  proved require leads.only_skip_by_going_further()
  claim jumps_ahead<T>([statement], [old statement], pass, entry, leads)
  claim carries<Int, T>([old statement], pass.flag, entry, result)
  claim only_adds_jumps<T>([statement], [old statement], leads)
  claim written >= old written, room_in(statement) + written <= room_in(old statement) + old written
  claim is_jump(statement) == is_jump(old statement), result.is_empty() or not is_jump(statement)
  decreases (depth_of(statement), 0)

  match edit statement {
    :branch(condition, then, otherwise) => {
      ways = split<Int, T>(condition, pass.flag).given(entry)
      first = write_in_block(edit then, pass, ways.if_true, leads, around, edit written)
      second = write_in_block(edit otherwise, pass, ways.if_false, leads, around, edit written)
      write_at_end(edit then, pass.jump_at(first, leads.on_end, second), edit written)
      write_at_end(edit otherwise, pass.jump_at(second, leads.on_end, first), edit written)
      first.union(second)
    }
    :repeat(header, body) => {
      inside = values_in_loop(header, body, pass.flag, entry)
      way_out = pass.may_take(shortcut_out_of_loop(header, body, pass.flag, pass.value))
      within = leads_in_loop(leads.on_end, way_out)
      spec original = body
      last = write_in_block(edit body, pass, inside.in_body, within, inside, edit written)
      write_at_end(edit body, pass.jump_at(last, within.on_end, inside.at_header), edit written)
      proof loop_jumps_ahead(header, body, original, pass, inside, leads, way_out)
      inside.past
    }
    :jump(jump) => {
      further = match jump {
        :exit_function => none
        :exit_loop => pass.jump_at(entry, leads.on_break, around.past)
        :next_iteration => pass.jump_at(entry, leads.on_continue, around.at_header)
      }

      if further is some(chosen) {
        statement = chosen.statement()
        written += 1
      }

      Values {}
    }
    simple => values_after(simple, pass.flag, entry)
  }
}

fn write_at_end<T: Owned>(edit block: Numbered<T>, lead: Lead?, edit written: Int) {
  block.push((lead else return).statement())
  written += 1
}

fn Lead.statement<T: Owned>(self) -> Statement<Int, T> {
  if @lone is some(lone) { lone.statement() } else { :jump(@jump) }
}

// Returns the jump to write at a place with these values, whose path is about to meet others that
// bring `joining`.
fn Pass.jump_at(self, values: Values, onward: Lead?, joining: Values) -> Lead? {
  lead = try onward
  skips_unsettled_read = lead.skips_read and joining.has(not @value)
  if values == only(@value) and skips_unsettled_read and @may_write(lead) { lead } else { none }
}

fn Pass.may_write(self, lead: Lead) -> Bool {
  match @writes {
    :returns_and_breaks => lead.jump is not :next_iteration
    :continues_too => true
    :statements_except(staying) => lead.lone is some(lone) and not staying.has(lone.number())
  }
}

// Unless statements are moving, a way that has one is no shortcut.
fn Pass.may_take(self, shortcut: Shortcut?) -> Shortcut? {
  way = try shortcut
  if way.lone is none or @moves_statements() { way } else { none }
}

// Returns the lead from before each statement of the block, and then the one from its end.
fn leads_along<T: Owned>(block: Numbered<T>, pass: Pass, leads: Leads) -> List<Lead?> {
  claim result.size == block.size + 1, result[block.size] == leads.on_end
  claim every at in 0..block.size {
    is_lead(result[at], block[at], pass, leads.ending_in(result[at + 1]))
  }

  claim if leads.only_return() {
    every lead in result { is_return_or_none(lead) }
  }

  var along: List<Lead?> = List.filled(block.size + 1, leads.on_end)
  for at in reverse 0..block.size {
    invariant every later in at..block.size {
      is_lead(along[later], block[later], pass, leads.ending_in(along[later + 1]))
    }

    way = pass.may_take(shortcut_through(block[at], pass.flag, pass.value))
    along[at] = leads.ending_in(along[at + 1]).lead_by(way)
  }

  along
}

fn Leads.ending_in(self, on_end: Lead?) -> Leads { Leads { ..self, on_end } }

// The first jump that fits is taken, of a return, a break and a continue. `past` is the lead from
// just past the loop, and `way_out` starts at its header.
fn leads_in_loop(past: Lead?, way_out: Shortcut?) -> Leads {
  on_break = if past?.jump == :exit_function {
    past
  } else {
    Lead { jump: :exit_loop, skips_read: false }
  }

  next_round = Leads { on_break }.lead_by(way_out)
    else Lead { jump: :next_iteration, skips_read: false }
  Leads { on_end: next_round, on_break, on_continue: next_round }
}

// Returns the lead at the start of a shortcut that ends at one of these.
fn Leads.lead_by(self, shortcut: Shortcut?) -> Lead? {
  way = try shortcut
  onward = match way.jump {
    none => try @on_end
    some(:exit_function) => Lead { jump: :exit_function, skips_read: false }
    some(:exit_loop) => try @on_break
    some(:next_iteration) => try @on_continue
  }

  // A setting of the result is only a returned value if the function does nothing more.
  ends_there = onward.jump is :exit_function and onward.lone is none
  if way.lone is not none and not ends_there { return none }

  skips_read = way.has_read or onward.skips_read
  Lead { jump: onward.jump, skips_read, lone: way.lone else onward.lone }
}
