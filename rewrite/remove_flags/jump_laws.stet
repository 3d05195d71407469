// How a block with jumps written in it stands for the one without. Only the proofs use this.

part of jumps

// `actual` has done what `wanted` has, except that with the pass's value, it may already be making
// the jump that `wanted` leads to.
spec fn is_ahead<T: Owned>(
  actual: Machine<Int, T>,
  wanted: Machine<Int, T>,
  pass: Pass,
  leads: Leads,
) -> Bool {
  if wanted.status is :cut_off { return begins_with(actual.events, wanted.events) }

  identical(actual, wanted)
    or (only(pass.value).cover(pass.flag, wanted)
      and leads.after(wanted.status) is some(lead)
      and identical(actual, step(lead.statement<T>(), wanted.now(:running))))
}

spec fn Lead.statement<T: Owned>(self) -> Statement<Int, T> {
  match @lone {
    none => :jump(@jump)
    some(:throw(number)) => :throw(number)
    some(:value(number)) => :return_value(number)
  }
}

spec fn Leads.after(self, status: Status) -> Lead? {
  match status {
    :running => @on_end
    :jumping(:exit_loop) => @on_break
    :jumping(:next_iteration) => @on_continue
    :jumping(:exit_function) | :thrown | :cut_off => none
  }
}

spec fn jumps_ahead<T: Owned>(
  block: [Statement<Int, T>],
  source: [Statement<Int, T>],
  pass: Pass,
  entry: Values,
  leads: Leads,
) -> Bool {
  every machine: Machine<Int, T> {
    not entry.admit(pass.flag, machine)
      or is_ahead(run(block, machine), run(source, machine), pass, leads)
  }
}

// With the pass's value, the lead's jump could take the place of the block.
spec fn is_lead<T: Owned>(
  before: Lead?,
  block: [Statement<Int, T>],
  pass: Pass,
  leads: Leads,
) -> Bool {
  some(lead) = before else return true
  every machine: Machine<Int, T> {
    not only(pass.value).admit(pass.flag, machine)
      or is_ahead(step(lead.statement<T>(), machine), run(block, machine), pass, leads)
  }
}

// Outside loops, no lead is a break or a continue, and so none is written.
spec fn only_adds_jumps<T: Owned>(
  block: [Statement<Int, T>],
  source: [Statement<Int, T>],
  leads: Leads,
) -> Bool {
  only_copies_exits(block, source)
    and depth(block) <= depth(source)
    and (not leads.only_return() or adds_no_stray_jump(block, source, none))
}

spec fn Leads.only_return(self) -> Bool {
  is_return_or_none(@on_end) and @on_break is none and @on_continue is none
}

spec fn is_return_or_none(lead: Lead?) -> Bool { lead is none or lead?.jump == :exit_function }

// How many more jumps could be written in the block. An inner block's end can gain a continue,
// which can become a break, which can become a return.
internal spec fn room<T: Owned>(block: [Statement<Int, T>]) -> Int {
  claim result >= 0

  block.sum(statement => room_in(statement))
}

spec fn room_in<T: Owned>(statement: Statement<Int, T>) -> Int {
  claim result >= 0

  match statement {
    :branch(_, then, otherwise) => room_with_end(then) + room_with_end(otherwise)
    :repeat(_, body) => room_with_end(body)
    :jump(:next_iteration) => 2
    :jump(:exit_loop) => 1
    else => 0
  }
}

spec fn room_with_end<T: Owned>(block: [Statement<Int, T>]) -> Int {
  room(block) + if ends_in_simple_exit(block) { 0 } else { 3 }
}

internal spec fn ends_in_simple_exit<T: Owned>(block: [Statement<Int, T>]) -> Bool {
  block.size > 0 and is_simple_exit(block[block.size - 1])
}

spec fn is_simple_exit<T: Owned>(statement: Statement<Int, T>) -> Bool {
  statement is :jump(_) | :return_value(_) | :throw(_)
}

spec fn Leads.only_skip_by_going_further(self) -> Bool {
  not (@on_break is some(lead) and lead.skips_read and lead.jump is not :exit_function)
    and not (@on_continue is some(next) and next.skips_read and next.jump is :next_iteration)
}

proof fn ahead_in_sequence<T: Owned>(
  block: [Statement<Int, T>],
  last: [Statement<Int, T>],
  source: [Statement<Int, T>],
  source_last: [Statement<Int, T>],
  pass: Pass,
  entry: Values,
  between: Values,
  lead: Lead?,
  leads: Leads,
) {
  require jumps_ahead(block, source, pass, entry, leads.ending_in(lead))
  require carries(source, pass.flag, entry, between)
  require jumps_ahead(last, source_last, pass, between, leads)
  require is_lead(lead, source_last, pass, leads)
  claim jumps_ahead(block + last, source + source_last, pass, entry, leads)

  prove every machine: Machine<Int, T> {
    if entry.admit(pass.flag, machine) {
      is_ahead(run(last, run(block, machine)), run(source_last, run(source, machine)), pass, leads)
    }
  } by {
    run_adds_events(last, run(block, machine))
  }
}

proof fn loop_jumps_ahead<T: Owned>(
  header: Header<T>,
  body: [Statement<Int, T>],
  source: [Statement<Int, T>],
  pass: Pass,
  inside: LoopValues,
  leads: Leads,
  way_out: Shortcut?,
) {
  require inside.hold_in(header, source, pass.flag)
  require if way_out is some(way) { way.leaves(header, source, pass.flag, pass.value) }
  require jumps_ahead(body, source, pass, inside.in_body, leads_in_loop(leads.on_end, way_out))
  claim jumps_ahead<T>(
    [:repeat(header, body)],
    [:repeat(header, source)],
    pass,
    inside.at_header,
    leads,
  )

  prove every machine: Machine<Int, T> {
    if inside.at_header.admit(pass.flag, machine) {
      is_ahead(
        iterate(header, body, start(header, machine), machine.loop_limit),
        iterate(header, source, start(header, machine), machine.loop_limit),
        pass,
        leads,
      )
    }
  } by {
    rounds_jump_ahead(
      header,
      body,
      source,
      pass,
      inside,
      leads,
      way_out,
      start(header, machine),
      machine.loop_limit,
    )
  }
}

proof fn rounds_jump_ahead<T: Owned>(
  header: Header<T>,
  body: [Statement<Int, T>],
  source: [Statement<Int, T>],
  pass: Pass,
  inside: LoopValues,
  leads: Leads,
  way_out: Shortcut?,
  machine: Machine<Int, T>,
  rounds: Int,
) {
  require inside.hold_in(header, source, pass.flag), inside.at_header.admit(pass.flag, machine)
  require if way_out is some(way) { way.leaves(header, source, pass.flag, pass.value) }
  require jumps_ahead(body, source, pass, inside.in_body, leads_in_loop(leads.on_end, way_out))
  claim is_ahead(
    iterate(header, body, machine, rounds),
    iterate(header, source, machine, rounds),
    pass,
    leads,
  )

  (goes_round, tested) = enter(header, machine)
  if rounds > 0 and goes_round {
    (actual, wanted) = (run(body, tested), run(source, tested))
    prove is_ahead(actual, wanted, pass, leads_in_loop(leads.on_end, way_out))
    if wanted.status is :cut_off {
      loop_adds_events(header, body, actual.now(:running), rounds - 1)
    } else if wanted.status is :running | :jumping(:next_iteration) {
      rounds_jump_ahead(
        header,
        body,
        source,
        pass,
        inside,
        leads,
        way_out,
        wanted.now(:running),
        rounds - 1,
      )
    }
  }
}
