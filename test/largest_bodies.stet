// Runs the rewrites on very long and very deep bodies, with statements and tests that can't be
// copied.

import exits
import ./support/timing { Stopwatch }

unique type Token { id: Int }
type Body = exits.Block<Token, Token>

fn action(id: Int) -> exits.Statement<Token, Token> { :action(Token { id }) }

fn condition(id: Int) -> exits.Condition<Token> { :test(Token { id }) }

// if t0 { s0 } if t1 { s1 } ..., with one guard at the start.
fn long_body(size: Int) -> Body {
  var body: Body = [:branch(condition(-1), [:jump(:exit_function)], [])]
  for id in 0..size { body.push(:branch(condition(id), [action(id)], [])) }
  body
}

// if t0 { return v0 } if t1 { return v1 } ...
fn guards(count: Int) -> Body {
  List.filled_by(count, id => :branch(condition(id), [:return_value(Token { id })], []))
}

// while t0 { if t1 { return v1 } } while t2 { if t3 { return v3 } } ...
fn searches(count: Int) -> Body {
  List.filled_by(count, id => {
    :repeat(:as_long_as(condition(2 * id)), [
      :branch(condition(2 * id + 1), [:return_value(Token { id })], []),
    ])
  })
}

// if t0 { return } else { if t1 { for t2 { s } return } if t3 { return } else { ... } s } s
fn else_chain(levels: Int) -> Body {
  var body: Body = []
  for id in 0..levels {
    var arm: Body = [
      :branch(
        condition(id),
        [:repeat(:over(Token { id }), [action(id)]), :jump(:exit_function)],
        [],
      ),
    ]
    arm.append(body)
    body = [:branch(condition(id), [:jump(:exit_function)], arm), action(id)]
  }

  body
}

// if t { if t0 { return } else { s0 } ... loop { s0 ... break } } s
fn guards_before_long_loop(count: Int) -> Body {
  var rounds: Body = List.filled_by(count, id => action(id))
  rounds.push(:jump(:exit_loop))
  var arm: Body =
    List.filled_by(count, id => :branch(condition(id), [:jump(:exit_function)], [action(id)]))
  arm.push(:repeat(:forever, rounds))
  [:branch(condition(-1), arm, []), action(-1)]
}

// for t { while t0 { if t1 { return v1 } } ... if t { continue } return }
fn searches_before_continue(count: Int) -> Body {
  var round = searches(count)
  round.push(:branch(condition(-1), [:jump(:next_iteration)], []))
  round.push(:jump(:exit_function))
  [:repeat(:over(Token { id: -1 }), round)]
}

// for t { while t0 { if t1 { return v1 } } ... throw } s, which needs a flag and so stays shallow.
fn searches_that_need_a_flag(count: Int) -> Body {
  var round = searches(count)
  round.push(:throw(Token { id: -1 }))
  [:repeat(:over(Token { id: -1 }), round), action(-1)]
}

// flag0=false flag1=false ... for t { return } s
fn settings_before_a_return(count: Int) -> Body {
  var body: Body = List.filled_by(count, flag => :set_flag(flag, false))
  body.push(:repeat(:over(Token { id: -1 }), [:jump(:exit_function)]))
  body.push(action(-1))
  body
}

// flag0=false if t { flag0=true } if not flag0 { s0 } if not flag0 { s1 } ...
fn reads_of_one_flag(count: Int) -> Body {
  var body: Body = [:set_flag(0, false), :branch(condition(-1), [:set_flag(0, true)], [])]
  for id in 0..count { body.push(:branch(:negated(:flag(0)), [action(id)], [])) }
  body
}

// for t0 { for t1 { ... if t { return } ... s1 } s0 }
fn return_from_loops(levels: Int) -> Body {
  var body: Body = [:branch(condition(-1), [:jump(:exit_function)], [])]
  for id in 0..levels { body = [:repeat(:over(Token { id }), body), action(id)] }
  body
}

// while t0 { while t1 { ... if t { return } } } s
fn return_from_while_loops(levels: Int) -> Body {
  var body: Body = [:branch(condition(-1), [:jump(:exit_function)], [])]
  for id in 0..levels { body = [:repeat(:as_long_as(condition(id)), body)] }
  body.push(action(-1))
  body
}

fn without_flags(take body: Body) -> Body {
  flat = exits.remove_flags(body)
  if not exits.flags(flat).is_empty() { panic("a flag is left") }
  flat
}

// Each of these takes a second or less.
fn check_time(name: Str, rewrite: fn() -> Body fails exits.OutsideLoop) {
  watch = Stopwatch()
  _ = rewrite()
  watch.check(name, 5s)
}

fn check_depths(name: Str, take body: Body, nested_depth: Int, flat_depth: Int) {
  watch = Stopwatch()
  nested = exits.single_exit(body)
  to_nest = watch.elapsed()
  if exits.has_early_return(nested) or exits.nesting(nested) != nested_depth {
    panic("{name}: the single-exit form is wrong")
  }

  flat = exits.flatten(nested)
  if exits.nesting(flat) != flat_depth { panic("{name}: the flat form is wrong") }
  Console.print("{name}: single_exit {to_nest}, flatten {watch.elapsed() - to_nest}")
}

fn main() {
  check_depths("a million branches", long_body(1_000_000), 2, 1)
  check_depths("5,000 guards", guards(5000), 5000, 1)

  // Each loop moves into a branch of the one before, and flattening then lifts it out of that
  // branch.
  check_depths("1,000 searches", searches(1000), 2000, 1001)

  // Each guard is lifted out of all the else arms around it, and the last one then changes places.
  watch = Stopwatch()
  if exits.nesting(exits.flatten(else_chain(3000))) != 2 { panic("the else chain isn't flat") }
  Console.print("3,000 else arms: flatten {watch.elapsed()}")

  check_time("guards before a long loop", () => exits.flatten(guards_before_long_loop(200_000)))
  check_time(
    "searches before a continue",
    () => exits.single_exit(searches_before_continue(200_000)),
  )
  check_time(
    "searches that need a flag",
    () => exits.single_exit(searches_that_need_a_flag(200_000)),
  )
  check_time("settings before a return", () => exits.single_exit(settings_before_a_return(200_000)))
  check_time("reads of one flag", () => without_flags(reads_of_one_flag(200_000)))
  check_time(
    "a flag for many searches",
    () => without_flags(exits.single_exit(searches_that_need_a_flag(30_000))),
  )
  check_time(
    "a flag in 1,000 loops",
    () => without_flags(exits.single_exit(return_from_loops(1000))),
  )
  check_time(
    "a flag in 5,000 loops",
    () => without_flags(exits.single_exit(return_from_while_loops(5000))),
  )
}
