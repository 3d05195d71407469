// Says which flag is tried next, and how. Flags are tried by jumps in rising order, round after
// round, since one's going may free another. A statement only moves when no more flags can go
// without that, and after a move, the rounds start again from the lowest.

import ../tree { Flag }
import ./plans { Stuck }

internal type Attempt = by_jumps(Flag) | by_moves(Stuck)

internal type Agenda {
  for_jumps: Heap<Turn> = Heap(),
  latest: Turn? = none,  // It's none if the rounds are to start again.
  for_moves: Heap<Flag> = Heap(),

  // Where each flag's moves would carry on from. One that isn't here has had them canceled.
  stuck: Map<Flag, Stuck> = Map(),
}

data Turn { round: Int, flag: Flag }

fn is_sooner(a: Turn, b: Turn) -> Bool { (a.round, a.flag) < (b.round, b.flag) }

fn is_lower(a: Flag, b: Flag) -> Bool { a < b }

internal fn Agenda.new(flags: Set<Flag>) -> Agenda {
  var agenda = Agenda {}
  for flag in flags { agenda.queue_jumps(flag) }
  agenda
}

// An attempt by jumps counts twice, since it may lead to one by moves.
internal spec fn Agenda.attempts_left(self) -> Int { 2 * @for_jumps.size + @for_moves.size }

internal fn Agenda.next(edit self) -> Attempt? {
  claim if result is some(attempt) {
    @attempts_left() + (if attempt is :by_jumps(_) { 2 } else { 1 }) <= (old self).attempts_left()
  }

  @latest = @for_jumps.pop(is_sooner)
  if @latest is some(turn) { return :by_jumps(turn.flag) }

  while @for_moves.pop(is_lower) is some(flag) {
    if @stuck.swap_remove(flag) is some(stuck) { return :by_moves(stuck) }
  }

  none
}

// The flag has its turn in this round, or in the next if this one has passed it.
internal fn Agenda.queue_jumps(edit self, flag: Flag) {
  round = match @latest {
    some(turn) => if flag > turn.flag { turn.round } else { turn.round + 1 }
    none => 0
  }

  @for_jumps.push(Turn { round, flag }, is_sooner)
}

internal fn Agenda.queue_moves(edit self, flag: Flag, take stuck: Stuck) {
  @for_moves.push(flag, is_lower)
  @stuck[flag] = stuck
}

internal fn Agenda.cancel_moves(edit self, flag: Flag) { _ = @stuck.swap_remove(flag) }
