// Writes the jumps that one value of a flag stands for. A throw or a returned value counts as one
// here, and is left in its old place too.
//
// A read only sees both values after their paths have met, which is after a branch, at a loop's
// header or past a loop. So a jump is written at the last place before that, which is the end of a
// block, a break or a continue. The next read on its way is then one that isn't settled yet.

part jump_laws

import ../definitions/meaning {
  Machine, Status, begins_with, enter, iterate, keeps_up_with, run, start, step,
}
import ../definitions/measures { depth }
import ../definitions/pieces { adds_no_stray_jump, only_copies_exits }
import ../lemmas/cut_offs { loop_adds_events, run_adds_events }
import ../tree { Flag, Header, Jump, Statement }
import ./nodes { Node, Shape }
import ./passages { Passage }
import ./shortcuts { Lone, Shortcut, shortcut_out_of_loop, shortcut_through }
import ./values {
  LoopValues, Values, carries, either_value, only, split, values_after, values_in_loop, values_past,
}

// The jumps to write in one pass over a body.
internal data Pass { flag: Flag, value: Bool, writes: Writes }

internal type Writes =
  | returns_and_breaks
  | continues_too
  | statements_except(Set<Int>)  // Throws and returned values, other than those with these numbers.

internal fn Pass.moves_statements(self) -> Bool { @writes is :statements_except(_) }

// The jump that going on from some place amounts to, with the pass's value. If there's a `lone`
// statement on the way, that's written in place of the jump.
data Lead { jump: Jump, skips_read: Bool, lone: Lone? = none }

// What a block's end, its breaks and its continues lead to.
data Leads { on_end: Lead? = none, on_break: Lead? = none, on_continue: Lead? = none }

// `written` counts the jumps.
internal fn write_jumps<T: Owned>(edit body: Node<T>, pass: Pass, edit written: Int) {
  claim keeps_up_with(body.block(), (old body).block())
  claim only_copies_exits(body.block(), (old body).block())
  claim adds_no_stray_jump(body.block(), (old body).block(), none)
  claim depth(body.block()) <= depth((old body).block())
  claim written >= old written,
    room(body.block()) + written <= room((old body).block()) + old written

  leads = Leads { on_end: Lead { jump: :exit_function, skips_read: false } }
  _ = write_in_node(edit body, pass, either_value, leads, LoopValues {}, edit written)
}

// `entry` has the values that the flag can have at the start of the node, and `around` those of the
// innermost loop. This returns the values at the node's end.
fn write_in_node<T: Owned>(
  edit node: Node<T>,
  pass: Pass,
  entry: Values,
  leads: Leads,
  around: LoopValues,
  edit written: Int,
) -> Values {
  proved require leads.only_skip_by_going_further()
  claim terminates
  claim jumps_ahead(node.block(), (old node).block(), pass, entry, leads),
    carries((old node).block(), pass.flag, entry, result)
  claim only_adds_jumps(node.block(), (old node).block(), leads)
  claim written >= old written,
    room(node.block()) + written <= room((old node).block()) + old written
  claim node.block().size == (old node).block().size,
    ends_in_simple_exit(node.block()) == ends_in_simple_exit((old node).block())
  claim result.is_empty() or not ends_in_simple_exit(node.block())
  decreases (node.shape.weight(), 1)

  if entry.is_empty() { return entry }

  // Where the flag isn't used, no paths with different values meet. So only a jump could change.
  if not node.flags.has(pass.flag) and not pass.changes_jumps(node.passage, entry, leads, around) {
    return values_past(node, pass.flag, entry)
  }

  var shape = node.take_shape()

  // allow(deep-input): it goes only as deep as the caller's tree, and any limit would be made up.
  values = write_in_shape(edit shape, pass, entry, leads, around, edit written)
  node.put_shape(shape)
  values
}

fn write_in_shape<T: Owned>(
  edit shape: Shape<T>,
  pass: Pass,
  entry: Values,
  leads: Leads,
  around: LoopValues,
  edit written: Int,
) -> Values {
  proved require leads.only_skip_by_going_further()
  claim jumps_ahead(shape.block(), (old shape).block(), pass, entry, leads),
    carries((old shape).block(), pass.flag, entry, result)
  claim only_adds_jumps(shape.block(), (old shape).block(), leads)
  claim written >= old written,
    room(shape.block()) + written <= room((old shape).block()) + old written
  claim shape.block().size == (old shape).block().size,
    ends_in_simple_exit(shape.block()) == ends_in_simple_exit((old shape).block())
  claim result.is_empty() or not ends_in_simple_exit(shape.block())
  decreases (shape.weight(), 0)

  match edit shape {
    :sequence(first, second) => {
      lead = leads.lead_by(pass.may_take(shortcut_through(second, pass.flag, pass.value)))
      spec early = first.block()
      spec late = second.block()
      prove is_lead(lead, late, pass, leads)

      // The first may already be making the jump that the second amounts to.
      between = write_in_node(edit first, pass, entry, leads.ending_in(lead), around, edit written)
      after = write_in_node(edit second, pass, between, leads, around, edit written)
      proof ahead_in_sequence(
        first.block(),
        second.block(),
        early,
        late,
        pass,
        entry,
        between,
        lead,
        leads,
      )
      after
    }
    :branch(condition, then, otherwise) => {
      spec written_then = then.block()
      spec written_otherwise = otherwise.block()
      ways = entry.through(split(condition, pass.flag))
      first = write_in_node(edit then, pass, ways.if_true, leads, around, edit written)
      second = write_in_node(edit otherwise, pass, ways.if_false, leads, around, edit written)
      write_at_end(edit then, pass.jump_at(first, leads.on_end, second), edit written)
      write_at_end(edit otherwise, pass.jump_at(second, leads.on_end, first), edit written)
      prove jumps_ahead(then.block(), written_then, pass, ways.if_true, leads)
      prove jumps_ahead(otherwise.block(), written_otherwise, pass, ways.if_false, leads)
      prove only_adds_jumps(then.block(), written_then, leads)
      prove only_adds_jumps(otherwise.block(), written_otherwise, leads)
      prove room_with_end(then.block()) + room_with_end(otherwise.block()) + written
        <= room_with_end(written_then) + room_with_end(written_otherwise) + old written
      first.union(second)
    }
    :repeat(header, body) => {
      inside = values_in_loop(header, body, pass.flag, entry)
      way_out = pass.may_take(shortcut_out_of_loop(header, body, pass.flag, pass.value))
      within = leads_in_loop(leads.on_end, way_out)
      spec original = body.block()
      last = write_in_node(edit body, pass, inside.in_body, within, inside, edit written)
      write_at_end(edit body, pass.jump_at(last, within.on_end, inside.at_header), edit written)
      proof loop_jumps_ahead(header.header(), body.block(), original, pass, inside, leads, way_out)
      inside.past
    }
    :jump(jump) => {
      if pass.in_place_of(jump, entry, leads, around) is some(further) {
        shape = further.shape()
        written += 1
      }

      Values {}
    }
    simple => values_after(simple, pass.flag, entry)
  }
}

fn write_at_end<T: Owned>(edit node: Node<T>, lead: Lead?, edit written: Int) {
  claim match lead {
    some(chosen) => identical(node.block(), (old node).block() + [chosen.statement<T>()])
      and written == old written + 1
    none => identical(node.block(), (old node).block()) and written == old written
  }

  node.push((lead else return).shape())
  written += 1
}

fn Lead.shape<T: Owned>(self) -> Shape<T> {
  if @lone is some(lone) { lone.shape() } else { :jump(@jump) }
}

// Returns what to write in place of a jump that's reached with these values.
fn Pass.in_place_of(self, jump: Jump, values: Values, leads: Leads, around: LoopValues) -> Lead? {
  match jump {
    :exit_function => none
    :exit_loop => @jump_at(values, leads.on_break, around.past)
    :next_iteration => @jump_at(values, leads.on_continue, around.at_header)
  }
}

fn Pass.changes_jumps(
  self,
  way: Passage,
  values: Values,
  leads: Leads,
  around: LoopValues,
) -> Bool {
  (way.breaks > 0 and @in_place_of(:exit_loop, values, leads, around) is not none)
    or (way.continues > 0 and @in_place_of(:next_iteration, values, leads, around) is not none)
}

// Returns the jump to write at a place with these values, whose path is about to meet others that
// bring `joining`.
fn Pass.jump_at(self, values: Values, onward: Lead?, joining: Values) -> Lead? {
  lead = try onward
  skips_unsettled_read = lead.skips_read and joining.has(not @value)
  if values == only(@value) and skips_unsettled_read and @may_write(lead) { lead } else { none }
}

fn Pass.may_write(self, lead: Lead) -> Bool {
  match @writes {
    :returns_and_breaks => lead.jump is not :next_iteration
    :continues_too => true
    :statements_except(staying) => lead.lone is some(lone) and not staying.has(lone.number())
  }
}

// Unless statements are moving, a way that has one is no shortcut.
fn Pass.may_take(self, shortcut: Shortcut?) -> Shortcut? {
  way = try shortcut
  if way.lone is none or @moves_statements() { way } else { none }
}

fn Leads.ending_in(self, on_end: Lead?) -> Leads { Leads { ..self, on_end } }

// The first jump that fits is taken, of a return, a break and a continue. `past` is the lead from
// just past the loop, and `way_out` starts at its header.
fn leads_in_loop(past: Lead?, way_out: Shortcut?) -> Leads {
  on_break = if past?.jump == :exit_function {
    past
  } else {
    Lead { jump: :exit_loop, skips_read: false }
  }

  next_round = Leads { on_break }.lead_by(way_out)
    else Lead { jump: :next_iteration, skips_read: false }
  Leads { on_end: next_round, on_break, on_continue: next_round }
}

// Returns the lead at the start of a shortcut that ends at one of these.
fn Leads.lead_by(self, shortcut: Shortcut?) -> Lead? {
  way = try shortcut
  onward = match way.jump {
    none => try @on_end
    some(:exit_function) => Lead { jump: :exit_function, skips_read: false }
    some(:exit_loop) => try @on_break
    some(:next_iteration) => try @on_continue
  }

  // A setting of the result is only a returned value if the function does nothing more.
  ends_there = onward.jump is :exit_function and onward.lone is none
  if way.lone is not none and not ends_there { return none }

  skips_read = way.has_read or onward.skips_read
  Lead { jump: onward.jump, skips_read, lone: way.lone else onward.lone }
}
