// Times the removal of flags that put off a throw, from bodies of 100,000 statements.

import exits { Flag }
import ./support/bodies { Body, Order, Statement, found, repeated, when }
import ./support/timing { remove_flags_in_time }

const size = 100_000
const flag_count = 100

// The slowest takes 2 s, or 3 to 6 s unoptimized.
const limit = 15s

type Shape =
  | one_flag_reused
  | one_loop_each
  | each_frees_the_next
  | beside_a_flag_that_stays
  | beside_a_throw_that_stays
  | among_a_flag_that_stays

// flag0=false ... for t { filler if t { flag0=true break } ... } if flag0 { throw } ...
//
// A flag can only go once those that are read before it have gone.
fn search(flags: [Flag], filler: Body) -> Body {
  var body: Body = flags.map(flag => :set_flag(flag, false))
  body.push(:repeat(:over(0), filler + flags.map(flag => found(flag))))
  body + flags.map(flag => when(:flag(flag), [:throw(0)]))
}

fn Shape.body(self) -> Body {
  falling = Order.falling.flags(flag_count)
  plain: Body = [:action(0), :branch(:test(0), [:action(0)], [:action(0)])]
  stays: Body = [when(:test(0), [:set_flag(-1, true)]), when(:flag(-1), [:action(0)])]
  body: Body = match self {
    :one_flag_reused => repeated(search([0], []), size / 7)
    :one_loop_each =>
      falling.flat_map(flag => search([flag], repeated(plain, size / flag_count / 4)))
    :each_frees_the_next => search(falling, repeated(plain, size / 4))
    :beside_a_flag_that_stays => search(falling, repeated(stays, size / 4))

    // Each flag that goes changes how control leaves the statements of the one that stays.
    :among_a_flag_that_stays =>
      falling.flat_map(flag => search([flag], repeated(stays, size / flag_count / 4)))

    // Only the first throw keeps flag -1, since it would have to be in two places.
    :beside_a_throw_that_stays =>
      search([-1], [found(-1)]) + search(falling, repeated(search([-1], []), size / 7))
  }

  body + [Statement.action(0)]
}

fn main() {
  for shape in Shape.all {
    flat = remove_flags_in_time("{shape}", shape.body(), limit)
    all_go = shape is :one_flag_reused | :one_loop_each | :each_frees_the_next
    wanted: List<Flag> = if all_go { [] } else { [-1] }
    if exits.flags(flat) != wanted { panic("the wrong flags are left") }
  }
}
