// Chooses the next flag to go. Flags are tried in rising order, round after round, since one's
// going may free another. A statement only moves when no more flags can go without that.
//
// A flag that fails would fail again, so it rests until the body changes near it.

import ../tree { Flag }
import ./flag_sets { FlagSet }
import ./jumps { Pass }
import ./needs { is_needed }
import ./nodes { Node }
import ./outlines { outline_of }
import ./plans { Planner }

internal type Agenda {
  planner: Planner = Planner(),
  for_jumps: Heap<Turn> = Heap(),
  for_moves: Heap<Flag> = Heap(),
  resting: Set<Flag> = Set(),
  latest: Turn? = none,  // It's none if the rounds are to start again.
}

data Turn { round: Int, flag: Flag, is_retry: Bool }

fn is_sooner(a: Turn, b: Turn) -> Bool { (a.round, a.flag) < (b.round, b.flag) }

fn is_lower(a: Flag, b: Flag) -> Bool { a < b }

internal fn Agenda.new(flags: Set<Flag>) -> Agenda {
  var agenda = Agenda {}
  for flag in flags {
    agenda.for_jumps.push(Turn { round: 0, flag, is_retry: false }, is_sooner)
  }

  agenda
}

// Returns the flag with its plan, or none if all that are left stay.
internal fn Agenda.next<T: Owned>(edit self, edit body: Node<T>) -> (Flag, List<Pass>)? {
  claim identical(body.block(), (old body).block())

  while @for_jumps.pop(is_sooner) is some(turn) {
    flag = turn.flag
    @latest = turn

    // Most flags go at their first try, and then the search would be wasted.
    if turn.is_retry and is_needed(edit body, flag) {
      @planner.forget(flag)
    } else if @planner.plan_jumps(outline_of(body, flag), flag) is some(passes) {
      return (flag, passes)
    } else {
      @for_moves.push(flag, is_lower)
    }

    @resting.add(flag)
  }

  @latest = none
  while @for_moves.pop(is_lower) is some(flag) {
    if @planner.plan_moves(flag) is some(passes) {
      @resting.swap_remove(flag)
      return (flag, passes)
    }
  }

  none
}

internal fn Agenda.has_resting(self) -> Bool { not @resting.is_empty() }

internal fn Agenda.wake(edit self, flags: FlagSet) {
  for flag in flags.shared_with(@resting) {
    @resting.swap_remove(flag)
    round = match @latest {
      some(turn) => if flag > turn.flag { turn.round } else { turn.round + 1 }
      none => 0
    }

    @for_jumps.push(Turn { round, flag, is_retry: true }, is_sooner)
  }
}
