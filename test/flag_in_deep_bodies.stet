// Checks that removing a flag from a deep body takes the kind of time that the other rewrites do.
//
// It's timed against making the single-exit form and flattening that, so the machine's speed
// doesn't matter.

import exits
import ./support/bodies { Body }
import ./support/timing { Stopwatch }

type Level = while_loop | for_loop | endless_loop | loop_in_branch | branch

fn Level.around(self, take body: Body) -> Body {
  match self {
    :while_loop => [:repeat(:as_long_as(:test(0)), body)]
    :for_loop => [:repeat(:over(0), body), :action(0)]
    :endless_loop => [:repeat(:forever, body), :branch(:test(0), [:jump(:exit_loop)], [])]
    :loop_in_branch => [:branch(:test(0), [:repeat(:over(0), body)], [:action(0)])]
    :branch => [:branch(:test(0), body, []), :action(0)]
  }
}

// A guard that returns is inside 2,000 of these, and has a statement to skip after them.
fn Level.body(self) -> Body {
  var body: Body = [:branch(:test(0), [:action(0), :jump(:exit_function)], [])]
  if self is :endless_loop { body.push(:branch(:test(0), [:jump(:exit_loop)], [])) }
  for _ in 0..2000 { body = @around(body) }
  [
    :branch(:test(0), if self is :endless_loop { [:repeat(:forever, body)] } else { body }, []),
    :action(0),
  ]
}

// A busy machine can spoil one measurement, so there are several tries.
fn Level.is_quick(self) -> Bool {
  for _ in 0..5 {
    others_watch = Stopwatch()
    nested = exits.single_exit(@body())
    had_flag = not exits.flags(exits.flatten(nested)).is_empty()
    others = others_watch.elapsed()

    removal_watch = Stopwatch()
    left = exits.flags(exits.remove_flags(nested))
    removal = removal_watch.elapsed()
    if not had_flag or not left.is_empty() { panic("no flag went") }

    Console.print("{self}: {removal} against {others}")
    if removal < others * 4 { return true }
  }

  false
}

fn main() {
  too_slow = Level.all.filter(level => not level.is_quick())
  if not too_slow.is_empty() { panic("removing the flag is slow for {too_slow}") }
}
