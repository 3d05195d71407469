import exits
import ./notation { parse, show }

fn removed(text: Text) -> Text { show(exits.remove_flags(parse(text))) }

// A flag that's never read goes, and the outcome is flattened.
test removed {
  `flag0=true x for i { flag0=false y }`      => `x for i { y }`
  `if a { flag0=true } x`                     => `if a { } x`
  `if a { x flag0=true y } else { result:v }` => `if not a { return:v } x y`
  `flag1=true if flag0 { flag1=false } x`     => `if flag0 { } x`
}

// Each settled read gives way to its value.
test removed {
  `flag0=true if a { x } if not flag0 { y } z flag1=true`           => `if a { x } z`
  `flag0=true if flag0 { x } else { y } flag0=false if flag0 { z }` => `x`
  `flag0=true if a and flag0 and not ( b or not flag0 ) { x }`      => `if a and not b { x }`
  `flag0=false if flag0 and a or b { x }`                           => `if b { x }`
  `flag0=true while flag0 { x if a { break } } y`                   => `loop { x if a { break } } y`
  `flag0=true while flag0 { x } y`                                  => `loop { x }`
  `flag0=false while flag0 { x flag0=true } y`                      => `y`
  `x return if a and flag0 { y }`                                   => `x`
}

// One flag's going frees another, whichever has the lower number.
test removed {
  `flag0=false flag1=false if flag0 { flag1=true } x if flag1 { y }` => `x`
  `flag1=false flag0=false if flag1 { flag0=true } x if flag0 { y }` => `x`
  `flag0=false flag1=true if flag1 and flag0 { x } y`                => `y`
}

// Only one of these can go, or the answer of `a` would be ignored.
test removed {
  `flag0=false flag1=false if a and ( flag0 or flag1 ) { x }` => `flag1=false if a and flag1 { x }`
}

test "a flag that stays is left just as flattening leaves it" {
  body = parse(
    each(
      `if flag0 { x } flag0=true`,
      `flag0=false if a and flag0 { x } y`,
      `flag0=true while a or flag0 { x }`,
      `flag0=false if flag1 and flag0 { x } y`,
      `flag0=true if flag0 { x } if a { flag0=false } y if flag0 { z }`,
    )
  )
  expect exits.remove_flags(body) == exits.flatten(body)
}

test "a jump outside any loop is refused, even if it could never run" {
  text = each(`break`, `if a { continue }`, `flag0=false if flag0 { break }`, `return break`)
  expect exits.remove_flags(parse(text)) fails exits.OutsideLoop {}
}
