fn printed(body: Block) -> List<Text> {
  print_function("f", body)
  Console.print.calls.map(call => call.args.t)
}

test "a test keeps its meaning when it's negated" {
  expect expression(:negated(:test("a < b"))) == "!(a < b)"
}

test "clearing a flag inside a branch doesn't declare another" {
  expect printed([:set_flag(0, true), :branch(:test("a"), [:set_flag(0, false)], [])]) == [
    "function f(order) \{",
    "  let done0",
    "  done0 = true",
    "  if (a) \{",
    "    done0 = false",
    "  }",
    "}",
  ]
}
