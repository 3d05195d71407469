// Times the removal of flags from bodies of 100,000 statements, a few levels deep, with 100 flags.

import exits { Flag }

type Body = exits.Block<Int, Int>
type Statement = exits.Statement<Int, Int>
type Condition = exits.Condition<Int>

const flag_count = 100
const statements_per_flag = 1000

// What most of the body is made of. Each piece has four statements.
type Filler = plain | loops | guards | settings | reads | flags_that_stay

// The order in which the flags can go.
type Order = one_loop_each | falling | shuffled

fn when(take condition: Condition, take then: Body) -> Statement { :branch(condition, then, []) }

fn Filler.piece(self, flag: Flag) -> Body {
  match self {
    :plain => [:action(0), :branch(:test(0), [:action(0)], [:action(0)])]
    :loops => [:repeat(:over(0), [:repeat(:over(0), [:repeat(:over(0), [:action(0)])])])]
    :guards => [:action(0), when(:test(0), [:action(0), :jump(:next_iteration)])]
    :settings => [when(:test(0), [:action(0), :set_flag(flag, true), :jump(:next_iteration)])]
    :reads => [when(:negated(:flag(flag)), [:action(0)]), when(:flag(flag), [:action(0)])]
    :flags_that_stay => [
      when(:test(0), [:set_flag(-1 - flag % 2, true)]),
      when(:flag(-1 - flag % 2), [:action(0)]),
    ]
  }
}

// while not flag0 and not flag1 ... { if t { if t { ... } } if t { flag0=true continue } ... }
//
// A flag can only go once those before it in the header have gone.
fn search(flags: [Flag], filler: Filler) -> Body {
  var header: Condition = :test(0), round: Body = []
  for _, flag in reverse flags { header = :both(:negated(:flag(flag)), header) }
  for at in 0..flags.size * statements_per_flag / 4 {
    round.append(filler.piece(flags[at % flags.size]))
  }

  round = [when(:test(0), [:action(0), when(:test(0), round)])]
  for flag in flags {
    round.push(when(:test(0), [:set_flag(flag, true), :jump(:next_iteration)]))
  }

  var body: Body = flags.map(flag => :set_flag(flag, false))
  body.push(:repeat(:as_long_as(header), round))
  body.push(:action(0))
  body
}

fn body_of(order: Order, filler: Filler) -> Body {
  flags = List.filled_by(flag_count, at => match order {
    :one_loop_each => at
    :falling => flag_count - 1 - at
    :shuffled => at * 37 % flag_count
  })

  if order is :one_loop_each {
    flags.flat_map(flag => search([flag], filler))
  } else {
    search(flags, filler)
  }
}

fn main() {
  for order in Order.all {
    for filler in Filler.all {
      body = body_of(order, filler)
      start = Clock.monotonic()
      flat = exits.remove_flags(body)
      took = Clock.monotonic() - start
      Console.print("{order}, {filler}: {took}")

      wanted: List<Flag> = if filler is :flags_that_stay { [-2, -1] } else { [] }
      if exits.flags(flat) != wanted { panic("the wrong flags are left") }

      // The slowest takes 1 s, or 2 s in the unoptimized build that scripts get. The limit leaves
      // room for a slow machine.
      if took > 30s { panic("that took too long") }
    }
  }
}
