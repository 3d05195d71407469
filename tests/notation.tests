// A one-line notation for trees, so that tests can be read as code. Words are separated by spaces.
//
//   if a and not ( b or c ) { x return:v } else { result:w }    while a { break }
//   for items { continue }    loop { return }    flag0=true    if flag0 { x }    throw:e

import exits { Block, Condition, Statement }

pub type Tree = Block<Text, Text>

type Words { left: Deque<Text> }

fn Words.next(edit self) -> Text { @left.pop_front() else panic("the text ends too soon") }

fn Words.eat(edit self, word: Str) -> Bool {
  if @left.first() != word { return false }
  _ = @next()
  true
}

pub fn parse(text: Text) -> Tree {
  var words = Words { left: Deque.of("\{ {text} }".words().map(word => copy word)) }
  tree = words.block()
  if not words.left.is_empty() { panic("there's a brace too many") }
  tree
}

fn Words.block(edit self) -> Tree {
  if not @eat("\{") { panic("expected a block") }
  var block: Tree = []
  while not @eat("}") { block.push(@statement()) }
  block
}

fn Words.statement(edit self) -> Statement<Text, Text> {
  word = @next()
  if word.strip_prefix("return:") is some(value) { return :return_value(value) }
  if word.strip_prefix("result:") is some(value) { return :set_result(value) }
  if word.strip_prefix("throw:") is some(name) { return :throw(name) }
  (name, setting) = word.cut('=')
  if flag_named(name) is some(flag) { return :set_flag(flag, setting == "true") }

  match word {
    "if" => :branch(@condition(), @block(), if @eat("else") { @block() } else { [] })
    "while" => :repeat(:as_long_as(@condition()), @block())
    "for" => :repeat(:over(@next()), @block())
    "loop" => :repeat(:forever, @block())
    "return" => :jump(:exit_function)
    "break" => :jump(:exit_loop)
    "continue" => :jump(:next_iteration)
    else => :action(word)
  }
}

fn Words.condition(edit self) -> Condition<Text> {
  first = @conjunction()
  if @eat("or") { :either(first, @condition()) } else { first }
}

fn Words.conjunction(edit self) -> Condition<Text> {
  first = @operand()
  if @eat("and") { :both(first, @conjunction()) } else { first }
}

fn Words.operand(edit self) -> Condition<Text> {
  word = @next()
  if word == "not" { return :negated(@operand()) }
  if flag_named(word) is some(flag) { return :flag(flag) }
  if word != "(" { return :test(word) }

  inner = @condition()
  if not @eat(")") { panic("expected a closing parenthesis") }
  inner
}

fn flag_named(word: Str) -> Int? { (try word.strip_prefix("flag")).to_int() }

pub fn show(block: Tree) -> Text { block.map(statement => show_statement(statement)).join(" ") }

fn braced(block: Tree) -> Text {
  if block.is_empty() { "\{ }" } else { "\{ {show(block)} }" }
}

fn show_statement(statement: Statement<Text, Text>) -> Text {
  match statement {
    :action(name) => name
    :branch(condition, then, []) => "if {show_condition(condition)} {braced(then)}"
    :branch(condition, then, otherwise) =>
      "if {show_condition(condition)} {braced(then)} else {braced(otherwise)}"
    :repeat(:forever, body) => "loop {braced(body)}"
    :repeat(:as_long_as(condition), body) => "while {show_condition(condition)} {braced(body)}"
    :repeat(:over(items), body) => "for {items} {braced(body)}"
    :jump(:exit_function) => "return"
    :jump(:exit_loop) => "break"
    :jump(:next_iteration) => "continue"
    :return_value(value) => "return:{value}"
    :set_result(value) => "result:{value}"
    :set_flag(flag, value) => "flag{flag}={value}"
    :throw(name) => "throw:{name}"
  }
}

// A level of 1 is inside an `and`, and 2 is inside a `not`.
fn show_condition(condition: Condition<Text>, level: Int = 0) -> Text {
  match condition {
    :test(name) => name
    :flag(flag) => "flag{flag}"
    :negated(inner) => "not {show_condition(inner, 2)}"
    :both(a, b) if level <= 1 => "{show_condition(a, 1)} and {show_condition(b, 1)}"
    :either(a, b) if level == 0 => "{show_condition(a)} or {show_condition(b)}"
    else => "( {show_condition(condition)} )"
  }
}

test "the notation reads back" {
  text = each(
    "if a and not ( b or c ) \{ x return:v } else \{ result:w }",
    "while a \{ break } for items \{ continue } loop \{ return }",
    "flag0=true if flag0 or a and b \{ } throw:e",
  )
  expect show(parse(text)) == text
}
