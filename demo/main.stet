// Prints a function in both styles. Its statements and tests are plain texts here, but they could
// be the nodes of your own syntax tree.

import exits

type Block = exits.Block<Text, Text>

fn main() {
  shipping: Block = [
    :branch(
      :test("order.is_paid"),
      [
        :action("parcel = pack(order)"),
        :branch(
          :test("parcel.is_heavy"),
          [
            :branch(:test("order.is_abroad"), [:return_value("TOO_HEAVY")], []),
            :action("add_surcharge(order)"),
          ],
          [],
        ),
        :action("send(parcel)"),
        :return_value("SENT"),
      ],
      [:return_value("UNPAID")],
    ),
  ]

  print_function("as_written", shipping)
  print_function("flat", exits.flatten(shipping))
  print_function("single_exit", exits.single_exit(shipping))
}

fn print_function(name: Str, body: Block) {
  has_result = exits.sets_result(body)
  Console.print("function {name}(order) \{")
  if has_result { Console.print("  let result") }
  for flag in exits.flags(body) { Console.print("  let done{flag}") }
  print_block(body, "  ", if has_result { "return result" } else { "return" })
  if has_result and reaches_end(body) { Console.print("  return result") }
  Console.print("}")
}

// Some targets refuse a statement that can't be reached.
fn reaches_end(block: Block) -> Bool {
  block.all(statement => match statement {
    :branch(_, then, otherwise) => reaches_end(then) or reaches_end(otherwise)
    :repeat(header, body) => header is not :forever or has_break(body)
    :jump(_) | :return_value(_) | :throw(_) => false
    :action(_) | :set_result(_) | :set_flag(_, _) => true
  })
}

fn has_break(block: Block) -> Bool {
  block.any(statement => match statement {
    :branch(_, then, otherwise) => has_break(then) or has_break(otherwise)
    else => statement is :jump(:exit_loop)
  })
}

fn print_block(block: Block, indent: Str, plain_return: Str) {
  deeper = "{indent}  "
  for statement in block {
    Console.print("{indent}{first_line(statement, plain_return)}")
    match statement {
      :branch(_, then, otherwise) => {
        print_block(then, deeper, plain_return)
        if not otherwise.is_empty() {
          Console.print("{indent}} else \{")
          print_block(otherwise, deeper, plain_return)
        }
      }
      :repeat(_, body) => print_block(body, deeper, plain_return)
      else => continue
    }

    Console.print("{indent}}")
  }
}

fn first_line(statement: exits.Statement<Text, Text>, plain_return: Str) -> Text {
  match statement {
    :action(code) | :throw(code) => code
    :branch(condition, _, _) => "if ({expression(condition)}) \{"
    :repeat(:forever, _) => "while (true) \{"
    :repeat(:as_long_as(condition), _) => "while ({expression(condition)}) \{"
    :repeat(:over(header), _) => "for ({header}) \{"
    :jump(:exit_function) => plain_return
    :jump(:exit_loop) => "break"
    :jump(:next_iteration) => "continue"
    :return_value(value) => "return {value}"
    :set_result(value) => "result = {value}"
    :set_flag(flag, value) => "done{flag} = {value}"
  }
}

fn expression(condition: exits.Condition<Text>) -> Text {
  match condition {
    :test(code) => code
    :flag(flag) => "done{flag}"
    :negated(inner) => "!{operand(inner)}"
    :both(first, second) => "{operand(first)} && {operand(second)}"
    :either(first, second) => "{operand(first)} || {operand(second)}"
  }
}

// A test may be any expression, such as `a < b`, so it gets parentheses too.
fn operand(condition: exits.Condition<Text>) -> Text {
  match condition {
    :flag(_) | :negated(_) => expression(condition)
    :test(_) | :both(_, _) | :either(_, _) => "({expression(condition)})"
  }
}
