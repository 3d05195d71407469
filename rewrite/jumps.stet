// Writes the jumps that one value of a flag stands for.
//
// A read only sees both values after their paths have met, which is after a branch, at a loop's
// header or past a loop. So a jump is written at the last place before that, which is the end of a
// block, a break or a continue. The next read on its way is then one that isn't settled yet.

import ./edits { Rest }
import ./shortcuts { Shortcut, shortcut_out_of_loop, shortcut_through }
import ./tree { Block, Flag, Jump, Statement }
import ./values { Values, either_value, only, split, values_along, values_in_loop }

// The jumps to write in one pass over a body.
internal data Pass { flag: Flag, value: Bool, may_continue: Bool }

// The jump that going on from some place amounts to, with the pass's value.
data Lead { jump: Jump, skips_read: Bool }

// A place where paths meet, and the values that they bring to it.
data Junction { lead: Lead? = none, values: Values = Values {} }

// Where a block's end, its breaks and its continues go.
data Junctions { on_end: Junction, on_break: Junction, on_continue: Junction }

// `written` counts the jumps.
internal fn write_jumps<A: Owned, T: Owned>(
  take body: Block<A, T>,
  pass: Pass,
  edit written: Int,
) -> Block<A, T> {
  on_end = Junction { lead: Lead { jump: :exit_function, skips_read: false } }
  junctions = Junctions { on_end, on_break: Junction {}, on_continue: Junction {} }
  with_jumps(body, pass, either_value, junctions, edit written)
}

// `entry` has the values that the flag can have at the start of the block.
fn with_jumps<A: Owned, T: Owned>(
  take block: Block<A, T>,
  pass: Pass,
  entry: Values,
  junctions: Junctions,
  edit written: Int,
) -> Block<A, T> {
  along = values_along(block, pass.flag, entry)
  var left = block, rest = Rest<A, T>(), lead = junctions.on_end.lead
  if pass.jump_before(junctions.on_end, along[left.size]) is some(jump) {
    rest.push_front(:jump(jump))
    written += 1
  }

  while left.pop() is some(statement) {
    around = Junctions { ..junctions, on_end: Junction { lead, values: along[left.size + 1] } }
    lead = around.lead_by(shortcut_through(statement, pass.flag, pass.value))

    // allow(deep-input): it goes only as deep as the caller's tree, and any limit would be made up.
    rest.push_front(with_jumps_in(statement, pass, along[left.size], around, edit written))
  }

  rest.into_list()
}

fn with_jumps_in<A: Owned, T: Owned>(
  take statement: Statement<A, T>,
  pass: Pass,
  values: Values,
  junctions: Junctions,
  edit written: Int,
) -> Statement<A, T> {
  match take statement {
    :branch(condition, then, otherwise) => {
      ways = split(condition, pass.flag, values)
      :branch(
        condition,
        with_jumps(then, pass, ways.if_true, junctions, edit written),
        with_jumps(otherwise, pass, ways.if_false, junctions, edit written),
      )
    }
    :repeat(header, body) => {
      inside = values_in_loop(header, body, pass.flag, values)
      way_out = shortcut_out_of_loop(header, body, pass.flag, pass.value)
      within = junctions_in_loop(junctions.on_end, inside.at_header, way_out)
      :repeat(header, with_jumps(body, pass, inside.in_body, within, edit written))
    }
    :jump(jump) if jump is not :exit_function => {
      junction = if jump is :exit_loop { junctions.on_break } else { junctions.on_continue }
      further = pass.jump_before(junction, values) else return :jump(jump)
      written += 1
      :jump(further)
    }
    simple => simple
  }
}

// Returns the jump to write at a place that has these values and leads straight to the junction.
fn Pass.jump_before(self, junction: Junction, values: Values) -> Jump? {
  lead = try junction.lead
  skips_unsettled_read = lead.skips_read and junction.values.has(not @value)
  is_allowed = @may_continue or lead.jump is not :next_iteration
  if values == only(@value) and skips_unsettled_read and is_allowed { lead.jump } else { none }
}

// The first jump that fits is taken, of a return, a break and a continue. `way_out` starts at the
// loop's header.
fn junctions_in_loop(past: Junction, at_header: Values, way_out: Shortcut?) -> Junctions {
  on_break = if past.lead is some(lead) and lead.jump is :exit_function {
    past
  } else {
    Junction { ..past, lead: Lead { jump: :exit_loop, skips_read: false } }
  }

  leaving = Junctions { on_end: Junction {}, on_break, on_continue: Junction {} }
  next_round = Junction {
    lead: leaving.lead_by(way_out) else Lead { jump: :next_iteration, skips_read: false },
    values: at_header,
  }

  Junctions { on_end: next_round, on_break, on_continue: next_round }
}

// Returns the lead at the start of a shortcut that ends at one of these.
fn Junctions.lead_by(self, shortcut: Shortcut?) -> Lead? {
  way = try shortcut
  onward = match way.jump {
    none => try @on_end.lead
    some(:exit_function) => Lead { jump: :exit_function, skips_read: false }
    some(:exit_loop) => try @on_break.lead
    some(:next_iteration) => try @on_continue.lead
  }

  Lead { ..onward, skips_read: way.has_read or onward.skips_read }
}
