// A plain interpreter, which says what a tree does. It calls nothing in the package.

import exits { Condition, Header, Jump, Statement }
import ./notation { Tree, parse }

// A run is cut off after this many events, or this many iterations in a row without one.
const patience = 40

type Run {
  answers: Deque<Bool>,
  events: List<Text> = [],
  flags: Map<Int, Bool> = Map(),
  idle_iterations: Int = 0,
}

type Halt = needs_answer | cut_off | thrown

fn Run.record(edit self, event: Text) {
  if @events.size == patience { fail Halt.cut_off }
  @events.push(event)
  @idle_iterations = 0
}

fn Run.holds(edit self, condition: Condition<Text>) -> Bool {
  match condition {
    :test(name) => {
      @record("{name}?")
      @answers.pop_front() else fail Halt.needs_answer
    }
    :flag(flag) => @flags.get(flag) else panic("flag {flag} is read before it's set")
    :negated(inner) => not @holds(inner)
    :both(a, b) => @holds(a) and @holds(b)
    :either(a, b) => @holds(a) or @holds(b)
  }
}

fn Run.goes_round(edit self, header: Header<Text>) -> Bool {
  @idle_iterations += 1
  if @idle_iterations > patience { fail Halt.cut_off }

  match header {
    :forever => true
    :as_long_as(condition) => @holds(condition)
    :over(items) => @holds(:test("next of {items}"))
  }
}

// These two return the jump that's under way, if there is one.
fn Run.block(edit self, block: Tree) -> Jump? {
  for statement in block {
    if @statement(statement) is some(jump) { return jump }
  }

  none
}

fn Run.statement(edit self, statement: Statement<Text, Text>) -> Jump? {
  match statement {
    :action(name) => @record(name)
    :set_result(value) => @record("result:{value}")
    :set_flag(flag, value) => @flags[flag] = value
    :jump(jump) => return jump
    :return_value(value) => {
      @record("result:{value}")
      return :exit_function
    }
    :throw(name) => {
      @record(name)
      fail Halt.thrown
    }
    :branch(condition, then, otherwise) => {
      return if @holds(condition) { @block(then) } else { @block(otherwise) }
    }
    :repeat(header, body) => {
      if header is :over(items) { @record("start of {items}") }
      while @goes_round(header) {
        jump = @block(body)
        if jump == :exit_function { return jump }
        if jump == :exit_loop { break }
      }
    }
  }

  none
}

// Returns what happens for each sequence of up to `most_answers` test outcomes. `flags` has those
// that are set before the body starts, and reading any other before it's set is a panic.
pub fn behavior(tree: Tree, most_answers: Int = 8, flags: Map<Int, Bool> = Map()) -> List<Text> {
  var lines = List<Text>(), waiting: List<List<Bool>> = [[]]
  while waiting.pop() is some(answers) {
    var run = Run { answers: Deque.of(answers), flags }
    ending = ending_of(edit run, tree)
    if ending == "..." and answers.size < most_answers {
      waiting.push(answers + [false])
      waiting.push(answers + [true])
    } else {
      lines.push((run.events + [ending]).join(" "))
    }
  }

  lines
}

fn ending_of(edit run: Run, tree: Tree) -> Text {
  jump = run.block(tree) catch halt {
    return match halt {
      :needs_answer => "..."
      :cut_off => "spins"
      :thrown => "thrown"
    }
  }

  if jump is some(:exit_loop | :next_iteration) { panic("a jump is outside any loop") }
  "end"
}

fn paths(text: Text) -> Text { behavior(parse(text), 2).join(", ") }

test paths {
  `if a and b { return:v } x`          => "a? b? result:v end, a? b? x end, a? x end"
  `if not a or b { x } else { y }`     => "a? b? x end, a? b? y end, a? x end"
  `while a { continue x } y`           => "a? a? a? ..., a? a? y end, a? y end"
  `for a { loop { break } return } y`  => "start of a next of a? end, start of a next of a? y end"
  `flag0=true if flag0 { x } loop { }` => "x spins"
  `while a { throw:e x } y`            => "a? e thrown, a? y end"
}
