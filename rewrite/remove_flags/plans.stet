// Tries a flag's removal on its outline. It's all or nothing, so the body isn't touched until that
// has worked. Nothing is kept from one try to the next.

import ../tree { Flag }
import ./jumps { Pass, Writes, room, write_jumps }
import ./nodes { Node, node_of }
import ./outlines { Outline }
import ./reads { replace_reads }
import ./values { Values, either_value, only }

// How a flag goes. It has the passes that had something to write.
internal data Plan { flag: Flag, passes: List<Pass> }

// An outline, with what these passes wrote in it. `refused` has the values for which a statement
// couldn't move.
data Trial { outline: Node<Int>, flag: Flag, passes: List<Pass> = [], refused: Values = Values {} }

// An outline for which jumps weren't enough, and their trial, which moves can carry on from.
internal type Stuck { pub readonly outline: Frozen<Outline>, trial: Trial }

internal type ByJumps = goes(Plan) | stuck(Stuck)

internal fn plan_jumps(take outline: Outline, flag: Flag) -> ByJumps {
  var trial = Trial { outline: node_of(outline), flag }

  // One jump may make another possible.
  while trial.write_jumps_for(either_value) {
    decreases room(trial.outline.block())
  }

  if trial.settle_reads() { return :goes(Plan { flag, passes: trial.passes }) }
  :stuck(Stuck { outline: Frozen.of(outline), trial })
}

// Returns none if the flag stays.
//
// A jump can be in a statement's way. In `for i { ... if flag0 { break } } if flag0 { throw:e }`,
// the throw can take the break's place, but not once that has become two breaks further up. So such
// jumps are also tried last. A plan that only moves statements for true is taken first.
internal fn plan_moves(take stuck: Stuck) -> Plan? {
  flag = stuck.trial.flag
  var first = take stuck.trial, plans = List<Plan>()

  // Its jumps are all written, so nothing more can be unless something moves.
  if first.move_statements(true) or first.move_statements(false) {
    first.write_all(either_value)
    if first.settle_reads() { plans.push(Plan { flag, passes: first.passes }) }
  }

  for value in [true, false] {
    has_jumps = first.passes.any(pass => pass.value == value and not pass.moves_statements())
    if not (has_jumps and first.refused.has(value)) { continue }

    var trial = Trial { outline: node_of(stuck.outline.value), flag }
    trial.write_all(only(not value))
    if trial.settle_reads() { plans.push(Plan { flag, passes: trial.passes }) }
  }

  plans.first_where(plan => plan.passes.all(pass => pass.value or not pass.moves_statements()))
    else plans.first()
}

// Says whether the flag can go.
fn Trial.settle_reads(edit self) -> Bool { not replace_reads(edit @outline, @flag) }

// The jumps for the `early` values come before any move, and the others after.
fn Trial.write_all(edit self, early: Values) {
  while @write_jumps_for(early)
      or @move_statements(true)
      or @move_statements(false)
      or (early != either_value and @write_jumps_for(either_value)) {
    decreases room(@outline.block())
  }
}

// There's only so much that can be written, which is why a trial comes to an end.
spec fn Trial.used_room(self, before: Trial, has_written: Bool) -> Bool {
  room(@outline.block()) + (if has_written { 1 } else { 0 }) <= room(before.outline.block())
}

// These say whether they wrote anything.
fn Trial.write(edit self, take pass: Pass) -> Bool {
  claim @used_room(old self, result)

  var written = 0
  write_jumps(edit @outline, pass, edit written)
  if written > 0 { @passes.push(pass) }
  written > 0
}

fn Trial.write_jumps_for(edit self, values: Values) -> Bool {
  claim @used_room(old self, result)

  var has_written = false

  // Where the jumps for either value would do, a break reads better than a continue.
  for may_continue in [false, true] {
    for value in [true, false] {
      writes: Writes = if may_continue { :continues_too } else { :returns_and_breaks }
      if values.has(value) and @write(Pass { flag: @flag, value, writes }) { has_written = true }
    }
  }

  has_written
}

// Nothing may be duplicated. So all are written on a copy first, and a statement stays where it is
// if it could then run in more than one place.
fn Trial.move_statements(edit self, value: Bool) -> Bool {
  claim @used_room(old self, result)

  var copied = Trial { outline: @outline, flag: @flag }
  if not copied.write(Pass { flag: @flag, value, writes: :statements_except(Set()) }) {
    return false
  }

  var seen = Set<Int>(), staying = Set<Int>()
  _ = copied.settle_reads()
  find_repeats((take copied.outline).into_block(), edit seen, edit staying)
  if not staying.is_empty() { @refused = @refused.union(only(value)) }
  @write(Pass { flag: @flag, value, writes: :statements_except(staying) })
}

fn find_repeats(block: Outline, edit seen: Set<Int>, edit repeats: Set<Int>) {
  claim terminates

  for statement in block {
    match statement {
      :branch(_, then, otherwise) => {
        // allow(deep-input): it goes only as deep as the caller's tree, and any limit would be made up.
        find_repeats(then, edit seen, edit repeats)
        find_repeats(otherwise, edit seen, edit repeats)
      }
      :repeat(_, body) => find_repeats(body, edit seen, edit repeats)
      :return_value(number) | :set_result(number) | :throw(number) => if seen.has(number) {
        repeats.add(number)
      } else {
        seen.add(number)
      }
      :action(_) | :jump(_) | :set_flag(_, _) => {}
    }
  }
}
