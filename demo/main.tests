import ../tests/unreachable { stops }

fn printed(body: Block) -> List<Text> {
  print_function("f", body)
  Console.print.calls.map(call => call.args.t)
}

test "a test keeps its meaning when it's negated" {
  expect expression(:negated(:test("a < b"))) == "!(a < b)"
}

test "clearing a flag inside a branch doesn't declare another" {
  expect printed([:set_flag(0, true), :branch(:test("a"), [:set_flag(0, false)], [])]) == [
    "function f(order) \{",
    "  let done0",
    "  done0 = true",
    "  if (a) \{",
    "    done0 = false",
    "  }",
    "}",
  ]
}

fn tests_in(condition: exits.Condition<Text>) -> List<Text> {
  match condition {
    :test(code) => [code]
    :flag(_) => []
    :negated(inner) => tests_in(inner)
    :both(first, second) | :either(first, second) => tests_in(first) + tests_in(second)
  }
}

test "no operator can reach into a test" (condition: exits.Condition<Text>) {
  for code in tests_in(condition) { expect "({expression(condition)})".contains("({code})") }
}

// Gives the user's statements and tests a text that can't be mistaken for a flag.
fn without_text(block: Block) -> Block {
  block.map(statement => match statement {
    :branch(_, then, otherwise) => :branch(:test("t"), without_text(then), without_text(otherwise))
    :repeat(_, body) => :repeat(:forever, without_text(body))
    :action(_) | :return_value(_) | :set_result(_) => :action("s")
    :throw(_) => :throw("s")
    :jump(_) | :set_flag(_, _) => statement
  })
}

test "each flag that's set is declared once, for the whole function" (body: Block) {
  var declared = Set<Text>()
  for line in printed(without_text(body)) {
    (name, value) = line.trim().cut_text(" = ")
    if name.strip_prefix("let ") is some(flag) {
      expect line.starts_with("  let ") and not declared.has(flag)
      declared.add(flag)
    } else if value is not none {
      expect declared.has(name)
    }
  }
}

test "the result isn't returned after a throw" {
  expect printed([:set_result("v"), :throw("throw e")])
    == ["function f(order) \{", "  let result", "  result = v", "  throw e", "}"]
}

test "the result is returned at the end exactly if the body can get there" (body: Block) {
  whole = [:set_result("v")] + without_text(body)
  lines = printed(whole + [:action("last")])
  expect (lines[lines.size - 2] == "  return result")
    == not whole.any(statement => stops(statement))
}
