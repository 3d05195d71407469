import exits
import ./notation { parse, show }
import ./rewrites { removed }

// A flag that's never read goes, and the outcome is flattened.
test removed {
  ""                                      => ""
  `flag0=true x for i { flag0=false y }`  => `x for i { y }`
  `if a { flag0=true } x`                 => `if a { } x`
  `if a { x flag0=true y } else { result:v }` => `if not a { return:v } x y`
  `flag1=true if flag0 { flag1=false } x` => `if flag0 { } x`
}

// A flag's number may be negative.
test removed {
  `flag-1=false for i { if a { flag-1=true break } } if flag-1 { throw:e } x` => `for i { if a { throw:e } } x`
}

// Each settled read gives way to its value.
test removed {
  `flag0=true if a { x } if not flag0 { y } z flag1=true`           => `if a { x } z`
  `flag0=true if flag0 { x } else { y } flag0=false if flag0 { z }` => `x`
  `flag0=true if a and flag0 and not ( b or not flag0 ) { x }`      => `if a and not b { x }`
  `flag0=false if flag0 and a or b { x }`                           => `if b { x }`
  `flag0=true while flag0 { x if a { break } } y`                   => `loop { x if a { break } } y`
  `flag0=true while flag0 { x } y`                                  => `loop { x }`
  `flag0=false while flag0 { x flag0=true } y`                      => `y`
  `x return if a and flag0 { y }`                                   => `x`
}

// A return is written where the rest of the function would be skipped.
test removed {
  `flag0=false for i { if a { result:v flag0=true break } } if not flag0 { result:w }`               => `for i { if a { return:v } } return:w`
  `flag0=false while not flag0 and a { x if b { flag0=true result:v } } if not flag0 { y result:w }` => `while a { x if b { return:v } } y return:w`
  `flag0=true if a { result:u flag0=false } if flag0 { x if b { throw:e } flag0=false if c { y flag0=true } } if flag0 { z result:w }` => `if a { return:u } x if b { throw:e } if not c { return } y z return:w`
}

// The first that fits is taken, of a return, a break and a continue.
test removed {
  `flag0=false while not flag0 { x if a { flag0=true } }`                      => `loop { x if a { return } }`
  `flag0=false loop { if flag0 { break } x if a { flag0=true continue } y } z` => `loop { x if a { break } y } z`
  `flag0=false while not flag0 { flag1=false x if a { flag1=true } if not flag1 { y if b { flag0=true } } } z` => `loop { x if a { continue } y if b { break } } z`
}

// A jump is only written if it skips a read that isn't settled yet.
test removed {
  `flag0=false for i { if a { flag0=true break } }`    => `for i { if a { break } }`
  `for i { if a { x flag0=true if flag0 { break } } }` => `for i { if a { x break } }`
}

// Once the break is a return, the flag can only be false past the inner loop.
test removed {
  `for i { if a { flag0=false while b { if c { flag0=true break } } } else { x flag0=true } if flag0 { return } } y` => `for i { if not a { x return } while b { if c { return } } } y`
}

// A break is written sooner than a continue, and arms that meet with one value share a jump.
test removed {
  `loop { flag0=true x if a { flag0=false } if not flag0 { break } } y`                           => `loop { x if a { break } } y`
  `loop { flag0=false x if a { flag0=true } if flag0 { break } } y`                               => `loop { x if a { break } } y`
  `flag0=false if a { if b { x flag0=true } else { y flag0=true } } if not flag0 { for i { z } }` => `if a { if b { x } else { y } return } for i { z }`
}

test "one flag can go while another stays" {
  body = parse(
    `flag2=false flag1=false for i { if a { flag2=true } if b { result:v flag1=true break } } if not flag1 { if flag2 { x } y }`
  )
  flat = exits.remove_flags(body)
  expect show(flat)
    == `flag2=false for i { if a { flag2=true } if b { return:v } } if flag2 { x } y`
  expect exits.flags(body) == [1, 2] and exits.flags(flat) == [2]
}

// One flag's going frees another, whichever has the lower number.
test removed {
  `flag0=false flag1=false while not flag1 and not flag0 { x if a { flag0=true } else { if b { flag1=true } } } y` => `loop { x if a { break } if b { break } } y`
  `flag1=false flag0=false while not flag0 and not flag1 { x if a { flag1=true } else { if b { flag0=true } } } y` => `loop { x if a { break } if b { break } } y`
  `flag0=false flag1=false if flag0 { flag1=true } x if flag1 { y }` => `x`
  `flag1=false flag0=false if flag1 { flag0=true } x if flag0 { y }` => `x`
  `flag0=false flag1=true if flag1 and flag0 { x } y`                => `y`
}

// What's left of a condition has its parentheses where they were.
test "a flag goes from anywhere in a row of tests" {
  (before, after) = each(
    (`( ( flag0 and a ) and b ) and c`, `( a and b ) and c`),
    (`( ( a and flag0 ) and b ) and c`, `( a and b ) and c`),
    (`( a and ( b and c ) ) and flag0`, `a and ( b and c )`),
    (`a and ( ( flag0 and b ) and c )`, `a and ( b and c )`),
    (`( a or ( b and flag0 ) ) or ( ( not flag0 or c ) or d )`, `( a or b ) or ( c or d )`),
  )
  expect exits.remove_flags(parse("flag0=true if {before} \{ x }")) == parse("if {after} \{ x }")
}

test "parentheses stay where they were beside a flag that stays" {
  expect exits.remove_flags(parse(`flag1=true if ( ( a and flag0 ) and flag1 ) and b { x } y`))
    == parse(`if ( a and flag0 ) and b { x } y`)
}

// Only one of these can go, or the answer of `a` would be ignored.
test removed {
  `flag0=false flag1=false if a and ( flag0 or flag1 ) { x }` => `flag1=false if a and flag1 { x }`
}

// Flattening frees a flag here, by making one guard of two nested tests.
test removed {
  `flag0=false if a { if b { flag0=true } } if not flag0 { throw:e } x` => `if not a or not b { throw:e } x`
  `flag0=false flag1=false if c { flag1=true } if a { if b { flag0=true } } if not flag0 { throw:e } if flag1 { x } y` => `flag1=false if c { flag1=true } if not a or not b { throw:e } if flag1 { x } y`
}

// It frees one flag, and only then another.
test removed {
  `flag0=false flag1=false if a { if b { flag0=true } } if not flag0 { throw:e } if c { if not flag0 { y } if d { flag1=true } } if not flag1 { throw:f } x` => `if not a or not b { throw:e } if not c or not d { throw:f } x`
}

// But it mustn't come first, since `a and flag0` would keep this flag.
test removed {
  `flag0=false if a { if flag0 { return } }` => `if a { }`
}

test "two flags that each stand in the other's way both stay" {
  body = parse(
    `flag0=false flag1=false while not flag0 and not flag1 { if a { flag0=true } else { if b { flag1=true } } if not flag1 and not flag0 { x } } y`
  )
  expect exits.remove_flags(body) == body
}

// They both go if the guard reads them in the header's order.
test removed {
  `flag0=false flag1=false while not flag0 and not flag1 { if a { flag0=true } else { if b { flag1=true } } if not flag0 and not flag1 { x } } y` => `loop { if a { break } if b { break } x } y`
}

test "a flag that stays is left just as flattening leaves it" {
  body = parse(
    each(
      `flag0=false while a and not flag0 { x if b { flag0=true } } y`,
      `flag0=false for i { if not flag0 { x if a { flag0=true } } }`,
      `flag0=false for i { for j { if a { flag0=true break } } if flag0 { break } } x`,
      `flag0=false if a { flag0=true } if not flag0 { x if b { flag0=true } y if flag0 { z } }`,
      `if flag0 { x } flag0=true`,
      `flag0=false if a and flag0 { x } y`,
      `flag0=true while a or flag0 { x }`,
      `flag0=false if flag1 and flag0 { x } y`,
      `flag0=true if flag0 { x } if a { flag0=false } y if flag0 { z }`,
    )
  )
  expect exits.remove_flags(body) == exits.flatten(body)
}

test "removing flags refuses a jump outside any loop, even if it could never run" {
  text = each(`break`, `if a { continue }`, `flag0=false if flag0 { break }`, `return break`)
  expect exits.remove_flags(parse(text)) fails exits.OutsideLoop {}
}

test "the refusal of a jump outside any loop says what's wrong" {
  shown = removed(`break`) catch refusal { "{refusal}" }
  expect shown == "a break or a continue is outside any loop"
}
