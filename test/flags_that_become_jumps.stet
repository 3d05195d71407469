// Times the removal of 100 flags that stand for jumps, from bodies of 100,000 statements that are a
// few levels deep.

import exits { Flag }
import ./support/bodies { Body, Condition, Order, when }
import ./support/timing { remove_flags_in_time }

const flag_count = 100
const statements_per_flag = 1000

// The slowest takes 2 s, or 3 to 6 s unoptimized.
const limit = 15s

// What most of the body is made of. Each piece has four statements.
type Filler = plain | loops | guards | settings | reads | flags_that_stay

// The flags have a loop each, or else share one, and can then only go in this order.
type Loops = one_each | one_for_all(Order)

fn Filler.piece(self, flag: Flag) -> Body {
  match self {
    :plain => [:action(0), :branch(:test(0), [:action(0)], [:action(0)])]
    :loops => [:repeat(:over(0), [:repeat(:over(0), [:repeat(:over(0), [:action(0)])])])]
    :guards => [:action(0), when(:test(0), [:action(0), :jump(:next_iteration)])]
    :settings => [when(:test(0), [:action(0), :set_flag(flag, true), :jump(:next_iteration)])]
    :reads => [when(:negated(:flag(flag)), [:action(0)]), when(:flag(flag), [:action(0)])]
    :flags_that_stay => [
      when(:test(0), [:set_flag(-1 - flag % 2, true)]),
      when(:flag(-1 - flag % 2), [:action(0)]),
    ]
  }
}

// while not flag0 and not flag1 ... { if t { if t { ... } } if t { flag0=true continue } ... }
//
// A flag can only go once those before it in the header have gone.
fn search(flags: [Flag], filler: Filler) -> Body {
  var header: Condition = :test(0), round: Body = []
  for _, flag in reverse flags { header = :both(:negated(:flag(flag)), header) }
  for at in 0..flags.size * statements_per_flag / 4 {
    round.append(filler.piece(flags[at % flags.size]))
  }

  round = [when(:test(0), [:action(0), when(:test(0), round)])]
  for flag in flags {
    round.push(when(:test(0), [:set_flag(flag, true), :jump(:next_iteration)]))
  }

  var body: Body = flags.map(flag => :set_flag(flag, false))
  body.push(:repeat(:as_long_as(header), round))
  body.push(:action(0))
  body
}

fn Loops.body(self, filler: Filler) -> Body {
  match self {
    :one_each => Order.rising.flags(flag_count).flat_map(flag => search([flag], filler))
    :one_for_all(order) => search(order.flags(flag_count), filler)
  }
}

fn main() {
  for loops in [Loops.one_each, :one_for_all(:falling), :one_for_all(:shuffled)] {
    for filler in Filler.all {
      flat = remove_flags_in_time("{loops}, {filler}", loops.body(filler), limit)
      wanted: List<Flag> = if filler is :flags_that_stay { [-2, -1] } else { [] }
      if exits.flags(flat) != wanted { panic("the wrong flags are left") }
    }
  }
}
