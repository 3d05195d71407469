// How a node stands for a block. Only the proofs use this.

part of nodes

internal spec fn Node.block(self) -> [Statement<Int, T>] {
  claim result.size == @size

  @shape.block()
}

internal spec fn Shape.block(self) -> [Statement<Int, T>] {
  claim result.size == @size()

  match self {
    :nothing => []
    :sequence(first, second) => first.shape.block() + second.shape.block()
    :action(number) => [:action(number)]
    :branch(condition, then, otherwise) => [
      :branch(condition.condition(), then.shape.block(), otherwise.shape.block()),
    ]
    :repeat(header, body) => [:repeat(header.header(), body.shape.block())]
    :jump(jump) => [:jump(jump)]
    :return_value(number) => [:return_value(number)]
    :set_result(number) => [:set_result(number)]
    :set_flag(flag, value) => [:set_flag(flag, value)]
    :throw(number) => [:throw(number)]
  }
}

// How many nodes are inside it, which is why a walk of them comes to an end.
internal spec fn Shape.weight(self) -> Int {
  claim result >= 0

  match self {
    :sequence(first, second) | :branch(_, first, second) =>
      2 + first.shape.weight() + second.shape.weight()
    :repeat(_, body) => 1 + body.shape.weight()
    else => 0
  }
}

spec fn has_its_flags<T: Owned>(block: [Statement<Int, T>], flags: FlagSet) -> Bool {
  every flag: Flag { flags.has(flag) or not has_flag(block, flag) }
}

// A run of the block only comes out of it in a way that the passage has.
internal spec fn keeps_to<T: Owned>(block: [Statement<Int, T>], passage: Passage) -> Bool {
  every machine: Machine<Int, T> {
    machine.status is not :running or ends_by(run(block, machine), machine, passage)
  }
}

spec fn ends_by<T: Owned>(
  end: Machine<Int, T>,
  machine: Machine<Int, T>,
  passage: Passage,
) -> Bool {
  end.loop_limit == machine.loop_limit and match end.status {
    :running => passage.finishes
    :jumping(:exit_loop) => passage.breaks > 0
    :jumping(:next_iteration) => passage.continues > 0
    :jumping(:exit_function) | :thrown | :cut_off => true
  }
}

proof fn loop_keeps_to<T: Owned>(header: Header<T>, body: [Statement<Int, T>], round: Passage) {
  spec passage = round.repeated(is_endless: header is :forever)

  require keeps_to(body, round)

  claim keeps_to<T>([:repeat(header, body)], passage)

  prove every machine: Machine<Int, T> {
    if machine.status is :running {
      ends_by(iterate(header, body, start(header, machine), machine.loop_limit), machine, passage)
    }
  } by {
    rounds_keep_to(header, body, round, start(header, machine), machine.loop_limit)
  }
}

proof fn rounds_keep_to<T: Owned>(
  header: Header<T>,
  body: [Statement<Int, T>],
  round: Passage,
  machine: Machine<Int, T>,
  rounds: Int,
) {
  require keeps_to(body, round), machine.status is :running
  claim ends_by(
    iterate(header, body, machine, rounds),
    machine,
    round.repeated(is_endless: header is :forever),
  )

  if rounds > 0 {
    if header is :as_long_as(condition) { condition_keeps_limit(condition, machine) }
    next = run(body, enter(header, machine).1).now(:running)
    rounds_keep_to(header, body, round, next, rounds - 1)
  }
}

// The two differ at most in the parentheses of their conditions.
internal spec fn stands_in<T: Owned>(
  block: [Statement<Int, T>],
  source: [Statement<Int, T>],
) -> Bool {
  same(block, source) and adds_nothing(block, source) and depth(block) <= depth(source)
}

proof fn loop_stands_in<T: Owned>(
  plain: Header<T>,
  round: [Statement<Int, T>],
  header: Header<T>,
  body: [Statement<Int, T>],
) {
  require headers_match(plain, header), stands_in(round, body)
  claim stands_in<T>([:repeat(plain, round)], [:repeat(header, body)])

  prove every machine: Machine<Int, T> {
    identical(
      iterate(plain, round, start(header, machine), machine.loop_limit),
      iterate(header, body, start(header, machine), machine.loop_limit),
    )
  } by {
    rounds_stand_in(plain, round, header, body, start(header, machine), machine.loop_limit)
  }
}

proof fn rounds_stand_in<T: Owned>(
  plain: Header<T>,
  round: [Statement<Int, T>],
  header: Header<T>,
  body: [Statement<Int, T>],
  machine: Machine<Int, T>,
  rounds: Int,
) {
  require headers_match(plain, header), same(round, body)
  claim identical(iterate(plain, round, machine, rounds), iterate(header, body, machine, rounds))

  if rounds > 0 {
    next = run(body, enter(header, machine).1).now(:running)
    rounds_stand_in(plain, round, header, body, next, rounds - 1)
  }
}
