// Checks that time grows only with a body's size, as long as the body and its result stay shallow.
//
// Each body is a long row of one kind of statement and then an ending, in one of several places.
// It's timed against many short bodies of the same shape, so the machine's speed doesn't matter.

import exits { Jump }
import ./support/bodies { Body, Statement }
import ./support/timing { is_linear }

type Row =
  | guard(Jump)
  | guard_with_else(Jump)
  | deep_guard(Jump)
  | throwing_guard
  | search(exits.Header<Int>)
  | search_that_needs_flag
  | flag

type Ending = nothing | long_loop | endless_loop | long_guard | plain_return | continue_or_return
type Place = function | arm | loop_body | arm_in_loop | search_body
type Rewrite = flatten | single_exit
data Shape { row: Row, ending: Ending, place: Place, rewrite: Rewrite }

const short = 400

fn guard(jump: Jump) -> Statement { :branch(:test(0), [:jump(jump)], []) }

fn Row.statement(self, id: Int) -> Statement {
  match self {
    :guard(jump) => guard(jump)
    :guard_with_else(jump) => :branch(:test(id), [:jump(jump)], [:action(id)])
    :deep_guard(jump) => :branch(:test(id), [:repeat(:over(id), []), :jump(jump)], [])
    :throwing_guard => :branch(:test(id), [:action(id)], [:throw(id)])
    :search(header) => :repeat(header, [guard(:exit_loop), guard(:exit_function)])
    :search_that_needs_flag => :repeat(:forever, [
      :branch(:test(id), [:action(id), guard(:exit_loop)], []),
      guard(:exit_function),
      guard(:exit_loop),
    ])
    :flag => :set_flag(id, false)
  }
}

fn Ending.block(self, size: Int) -> Body {
  actions: Body = List.filled_by(size, id => :action(id))
  match self {
    :nothing => []
    :long_loop => [:repeat(:forever, actions + [guard(:exit_loop)])]
    :endless_loop => [:repeat(:forever, actions)]
    :long_guard => [:branch(:test(0), actions + [:jump(:exit_function)], [])]
    :plain_return => [:jump(:exit_function)]
    :continue_or_return => [guard(:next_iteration), :jump(:exit_function)]
  }
}

// The first statement is an early return, or `single_exit` might have nothing to do.
fn Shape.body(self, size: Int) -> Body {
  block = List.filled_by(size, id => @row.statement(id)) + @ending.block(size)
  placed: Body = match @place {
    :function => block
    :arm => [:branch(:test(0), block, []), :action(0)]
    :loop_body => [:repeat(:over(0), block)]
    :arm_in_loop => [:repeat(:over(0), [:branch(:test(0), block, []), :action(0)])]
    :search_body => [:repeat(:as_long_as(:test(0)), [guard(:exit_function)] + block), :action(0)]
  }

  [guard(:exit_function)] + placed
}

fn Shape.result(self, size: Int) -> Body {
  body = @body(size)
  if @rewrite is :flatten { exits.flatten(body) } else { exits.single_exit(body) }
}

fn shapes() -> List<Shape> {
  var rows: List<Row> = [
    :throwing_guard,
    :search(:forever),
    :search(:as_long_as(:test(0))),
    :search(:over(0)),
    :search_that_needs_flag,
    :flag,
  ]
  for jump in Jump.all {
    rows.extend([:guard(jump), :guard_with_else(jump), :deep_guard(jump)])
  }

  var all = List<Shape>()
  for row in rows {
    for ending in Ending.all {
      for place in Place.all {
        for rewrite in Rewrite.all { all.push(Shape { row, ending, place, rewrite }) }
      }
    }
  }

  all
}

fn main() {
  var tried = 0, too_slow = 0
  for shape in shapes() {
    sample = shape.result(short) catch exits.OutsideLoop(_) { continue }
    if exits.nesting(sample) > 10 { continue }

    tried += 1
    if not is_linear(short, tries: 5, size => shape.result(size)) {
      Console.print("too slow: {shape}")
      too_slow += 1
    }
  }

  if tried < 400 { panic("only {tried} shapes were timed") }
  if too_slow > 0 {
    panic("time grows faster than size for {too_slow} of {tried} shapes")
  }

  Console.print("{tried} shapes")
}
