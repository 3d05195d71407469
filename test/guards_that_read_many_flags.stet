// Times the removal of 100 flags from bodies whose guards each read many of them.

import exits { Flag }
import ./support/bodies { Body, Condition, Order, repeated, when }
import ./support/timing { remove_flags_in_time }

const flag_count = 100

// Where a guard's parentheses are.
pub type Nesting = to_the_right | to_the_left | in_halves

// The flags are in groups, each of which has this many steps. A guard reads its group in `order`.
pub data Shape {
  group: Int,
  steps: Int,
  nesting: Nesting = :to_the_right,
  order: Order = :rising,
  uses_or: Bool = false,
}

// not flag0 and not flag1 and ..., or else flag0 or flag1 or ...
fn Shape.chain(self, flags: [Flag]) -> Condition {
  claim terminates

  if flags.size <= 1 {
    return if @uses_or { :flag(flags[0]) } else { :negated(:flag(flags[0])) }
  }

  cut = match @nesting {
    :to_the_right => 1
    :to_the_left => flags.size - 1
    :in_halves => flags.size / 2
  }

  // allow(deep-input): it goes only as deep as a group is long.
  (first, second) = (@chain(flags[..cut]), @chain(flags[cut..]))
  if @uses_or { :either(first, second) } else { :both(first, second) }
}

// flag0=false ... if not flag0 and ... { x if a { flag0=true } } ... if flag0 { return } ...
fn Shape.body(self) -> Body {
  all = @order.flags(flag_count)
  var body: Body = []
  for flags in all.chunks(@group) {
    for flag in flags { body.push(:set_flag(flag, false)) }
    for step in 0..@steps {
      guard: Condition = if @uses_or { :negated(@chain(flags)) } else { @chain(flags) }
      raise = when(:test(0), [:set_flag(flags[step % @group], true)])
      body.push(when(guard, [:action(0), raise]))
    }

    for flag in flags { body.push(when(:flag(flag), [:jump(:exit_function)])) }
  }

  body
}

// x if a { return } ...
fn Shape.wanted(self) -> Body {
  step: Body = [:action(0), when(:test(0), [:jump(:exit_function)])]
  repeated(step, flag_count / @group * @steps)
}

pub fn check(shape: Shape, limit: Duration) {
  flat = remove_flags_in_time("{shape}", shape.body(), limit)
  if flat != shape.wanted() { panic("the result is wrong") }
}

fn main() {
  for nesting in Nesting.all {
    for at, order in Order.all {
      check(Shape { group: 100, steps: 2500, nesting, order, uses_or: at == Int(nesting) }, 10s)
    }
  }

  check(Shape { group: 10, steps: 2500 }, 10s)
  check(Shape { group: 25, steps: 6250 }, 10s)
  check(Shape { group: 100, steps: 2500 }, 10s)

  // This takes 6 to 11 s, and twice that in the unoptimized build that scripts get. So the limit is
  // twice the half minute that's promised.
  check(Shape { group: 100, steps: 25_000 }, 60s)
}
