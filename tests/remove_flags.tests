import exits
import ./notation { parse, show }

fn removed(text: Text) -> Text { show(exits.remove_flags(parse(text))) }

// A flag that's never read goes, and the outcome is flattened.
test removed {
  `flag0=true x for i { flag0=false y }`      => `x for i { y }`
  `if a { flag0=true } x`                     => `if a { } x`
  `if a { x flag0=true y } else { result:v }` => `if not a { return:v } x y`
  `flag1=true if flag0 { flag1=false } x`     => `if flag0 { } x`
}

test "a jump outside any loop is refused, even if it could never run" {
  text = each(`break`, `if a { continue }`, `flag0=false if flag0 { break }`, `return break`)
  expect exits.remove_flags(parse(text)) fails exits.OutsideLoop {}
}
