// What the rewrites do with a statement that always throws.

import exits
import ./notation { parse, show }
import ./rewrites { flat, single }
import ./samples { sample_trees }

// A throw can end a guard, an else beside it is removed, and what follows it is dropped.
test flat {
  `if a { for b { x } return:v } else { throw:e }` => `if not a { throw:e } for b { x } return:v`
  `for i { if a { x y } else { throw:e } }`        => `for i { if not a { throw:e } x y }`
  `if a { throw:e } else { x } y`                  => `if a { throw:e } x y`
  `x throw:e y`                                    => `x throw:e`
  `result:v throw:e`                               => `result:v throw:e`
}

test "flattening treats a throw as it does a return with a value" {
  for tree in sample_trees(3000) {
    as_returns = show(tree).replace("throw:", "return:")
    expect show(exits.flatten(tree)).replace("throw:", "return:") == flat(as_returns)
  }
}

test "a throw isn't a return" {
  body = parse(`if a { throw:e } for i { if b { throw:f } x } return:v`)
  expect not exits.has_early_return(body)
  expect not exits.sets_result(body)
  expect exits.single_exit(body) == body
}

// A path that a throw has ended needs no flag.
test single {
  `if a { if b { return:v } throw:e } x return:w` => `if a { if b { result:v } else { throw:e } } else { x result:w }`
  `while a { if b { return:v } y } throw:e`       => `loop { if not a { throw:e } if b { result:v break } y }`
  `for a { while b { if c { return } } throw:e }` => `for a { loop { if not b { throw:e } if c { break } } break }`
}

// It stays a throw and sets no flag, though a return may need one to skip it.
test single {
  `for a { if b { throw:e } if c { return:v } } throw:f` => `flag0=false for a { if b { throw:e } if c { result:v flag0=true break } } if not flag0 { throw:f }`
}
