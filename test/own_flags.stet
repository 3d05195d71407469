// Times the removal of flags from long bodies in which each search has a flag of its own.

import exits { Flag }

type Body = exits.Block<Int, Int>
type Statement = exits.Statement<Int, Int>
type Condition = exits.Condition<Int>

fn when(take condition: Condition, take then: Body) -> Statement { :branch(condition, then, []) }

// for i { if a { flag0=true break } }
fn search(flag: Flag) -> Statement {
  :repeat(:over(0), [when(:test(0), [:set_flag(flag, true), :jump(:exit_loop)])])
}

fn check_many_searches() {
  var body: Body = [], wanted: Body = []
  for flag in 0..14_000 {
    body.extend([:set_flag(flag, false), search(flag), when(:flag(flag), [:throw(flag)])])
    wanted.push(:repeat(:over(0), [when(:test(0), [:throw(flag)])]))
  }

  body.push(:action(0))
  wanted.push(:action(0))

  start = Clock.monotonic()
  flat = exits.remove_flags(body)
  took = Clock.monotonic() - start
  Console.print("14,000 searches: {took}")
  if flat != wanted { panic("the result is wrong") }
  if took > 10s { panic("that took too long") }
}

fn main() { check_many_searches() }
