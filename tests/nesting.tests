import exits
import ./notation { parse }

fn nesting_of(text: Text) -> Int { exits.nesting(parse(text)) }

test nesting_of {
  ""                                   => 0
  `x return`                           => 0
  `if a { } if b { x }`                => 1
  `if a { x } else { if b { y } } z`   => 2
  `x while a { for b { loop { y } } }` => 3
}
