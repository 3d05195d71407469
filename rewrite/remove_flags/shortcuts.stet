// Follows control from a place where a flag has a known value, for as long as it goes by nothing
// but jumps and reads of that flag, and at most one statement that could move.

import ../definitions/meaning { Machine, enter, run, step }
import ../tree { Flag, Header, Jump, Statement }
import ./clauses { Head }
import ./nodes { Node, Shape }
import ./values { known_answer, only }

// A statement that could move, by its number. A value is either returned or set as the result.
internal type Lone = throw(Int) | value(Int)

internal fn Lone.number(self) -> Int {
  match self {
    :throw(number) | :value(number) => number
  }
}

internal fn Lone.shape<T: Owned>(self) -> Shape<T> {
  match self {
    :throw(number) => :throw(number)
    :value(number) => :return_value(number)
  }
}

// Such a way through some code. It leaves by `jump`, or else at the code's end. A throw counts as
// leaving the function.
internal data Shortcut { jump: Jump? = none, has_read: Bool = false, lone: Lone? = none }

internal spec fn Shortcut.taken_by<T: Owned>(self, machine: Machine<Int, T>) -> Machine<Int, T> {
  match @lone {
    none => machine.then(@jump)
    some(:throw(number)) => step(:throw(number), machine)
    some(:value(number)) => step(:set_result(number), machine).then(@jump)
  }
}

internal spec fn Shortcut.crosses<T: Owned>(
  self,
  block: [Statement<Int, T>],
  flag: Flag,
  value: Bool,
) -> Bool {
  every machine: Machine<Int, T> {
    not only(value).admit(flag, machine) or identical(run(block, machine), @taken_by(machine))
  }
}

internal spec fn Shortcut.leaves<T: Owned>(
  self,
  header: Header<T>,
  body: [Statement<Int, T>],
  flag: Flag,
  value: Bool,
) -> Bool {
  @jump is some(:exit_loop | :exit_function) and every machine: Machine<Int, T> {
    (goes_round, tested) = enter(header, machine)
    end = if goes_round { run(body, tested) } else { tested.then(:exit_loop) }
    not only(value).admit(flag, machine) or identical(end, @taken_by(machine))
  }
}

fn Shortcut.after_read(self, has_read: Bool) -> Shortcut {
  Shortcut { ..self, has_read: has_read or @has_read }
}

fn Shortcut.followed_by(self, next: Shortcut) -> Shortcut? {
  if @lone is not none and next.lone is not none { return none }
  Shortcut { ..next.after_read(@has_read), lone: @lone else next.lone }
}

// These return none if anything else is on the way, or if the way never ends.
internal fn shortcut_through<T: Owned>(node: Node<T>, flag: Flag, value: Bool) -> Shortcut? {
  claim if result is some(way) { way.crosses(node.block(), flag, value) }

  if node.bars_the_way { return none }  // This only saves time.

  match node.shape {
    :nothing => Shortcut {}
    :sequence(first, second) => {
      // allow(deep-input): it goes only as deep as the caller's tree, and any limit would be made up.
      way = try shortcut_through(first, flag, value)
      if way.jump is none {
        way.followed_by(try shortcut_through(second, flag, value))
      } else {
        way
      }
    }
    :branch(condition, then, otherwise) => {
      arm = if try known_answer(condition, flag, value) { then } else { otherwise }
      (try shortcut_through(arm, flag, value)).after_read(true)
    }
    :repeat(header, body) => {
      round = try shortcut_out_of_loop(header, body, flag, value)
      if round.jump == :exit_loop { Shortcut { ..round, jump: none } } else { round }
    }
    :jump(jump) => Shortcut { jump }
    :throw(number) => Shortcut { jump: :exit_function, lone: :throw(number) }
    :return_value(number) => Shortcut { jump: :exit_function, lone: :value(number) }
    :set_result(number) => Shortcut { lone: :value(number) }
    :action(_) | :set_flag(_, _) => none
  }
}

// This starts at a round's header, and ends in a break or a return. A header that ends the loop
// counts as a break.
internal fn shortcut_out_of_loop<T: Owned>(
  header: Head<T>,
  body: Node<T>,
  flag: Flag,
  value: Bool,
) -> Shortcut? {
  claim if result is some(way) {
    header is not :over(_) and way.leaves(header.header(), body.block(), flag, value)
  }

  goes_round = match header {
    :forever => true
    :as_long_as(condition) => try known_answer(condition, flag, value)
    :over(_) => return none
  }

  round = if goes_round {
    try shortcut_through(body, flag, value)
  } else {
    Shortcut { jump: :exit_loop }
  }

  // The flag hasn't changed by the next round, so that one would be the same.
  if round.jump is none or round.jump == :next_iteration { return none }
  round.after_read(header is not :forever)
}
