// Times the removal of 100 flags from bodies whose guards each read many of them.

import exits { Flag }

type Body = exits.Block<Int, Int>
type Statement = exits.Statement<Int, Int>
type Condition = exits.Condition<Int>

const flag_count = 100

// The flags are in groups, each of which has this many steps.
data Shape { group: Int, steps: Int }

fn when(take condition: Condition, take then: Body) -> Statement { :branch(condition, then, []) }

// not flag0 and not flag1 and ...
fn none_of(flags: [Flag]) -> Condition {
  claim terminates

  first: Condition = :negated(:flag(flags[0]))
  if flags.size == 1 { first } else { :both(first, none_of(flags[1..])) }
}

// flag0=false ... if not flag0 and ... { x if a { flag0=true } } ... if flag0 { return } ...
fn Shape.body(self) -> Body {
  var body: Body = []
  for flags in List.filled_by(flag_count, flag => flag).chunks(@group) {
    for flag in flags { body.push(:set_flag(flag, false)) }
    for step in 0..@steps {
      raise = when(:test(0), [:set_flag(flags[step % @group], true)])
      body.push(when(none_of(flags), [:action(0), raise]))
    }

    for flag in flags { body.push(when(:flag(flag), [:jump(:exit_function)])) }
  }

  body
}

// x if a { return } ...
fn Shape.wanted(self) -> Body {
  step: Body = [:action(0), when(:test(0), [:jump(:exit_function)])]
  List.filled(flag_count / @group * @steps, step).flat_map(each => each)
}

fn Shape.time(self) -> Duration {
  body = @body()
  start = Clock.monotonic()
  flat = exits.remove_flags(body)
  took = Clock.monotonic() - start
  if flat != @wanted() { panic("the result is wrong") }
  took
}

fn check(shape: Shape, limit: Duration) {
  took = shape.time()
  Console.print("{shape.steps} steps for each {shape.group} flags: {took}")
  if took > limit { panic("that took too long") }
}

fn main() {
  check(Shape { group: 10, steps: 2500 }, 10s)
  check(Shape { group: 25, steps: 6250 }, 10s)
  check(Shape { group: 100, steps: 2500 }, 10s)
  check(Shape { group: 100, steps: 25_000 }, 30s)
}
