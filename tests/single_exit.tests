import exits { OutsideLoop }
import ./interpreter { behavior }
import ./notation { parse, show }
import ./rewrites { single }
import ./samples { names_in, sample_trees }

// What follows a guard moves into its other arm.
test single {
  `if a { return } x`                     => `if not a { x }`
  `if a { x return } y if b { return } z` => `if a { x } else { y if not b { z } }`
  `if not a { return:v } x return:w`      => `if a { x result:w } else { result:v }`
  `x if a { return }`                     => `x if a { }`
}

// A body with no early return is left alone.
test single {
  ""                                      => ""
  `if a { } else { if b { x } } return:v` => `if a { } else { if b { x } } return:v`
  `while a { if b { break } else { continue } }` => `while a { if b { break } else { continue } }`
}

// A flag is used where what follows would be duplicated, and only the returns that skip it set it.
test single {
  `if a { if b { return } x } y`                       => `flag0=false if a { if b { flag0=true } else { x } } if not flag0 { y }`
  `if a { x } else { y if b { return:v } } z return:w` => `flag0=false if a { x } else { y if b { result:v flag0=true } } if not flag0 { z result:w }`
  `flag0=true for a { return } if flag0 { x }`         => `flag1=false flag0=true for a { flag1=true break } if not flag1 { if flag0 { x } }`
}

// The flag is one that the body doesn't use, even just to read it or in code that can never run.
test single {
  `if flag0 { x } for a { if b { return } } y`            => `flag1=false if flag0 { x } for a { if b { flag1=true break } } if not flag1 { y }`
  `while a or not flag0 and flag1 { } for b { return } y` => `flag2=false while a or not flag0 and flag1 { } for b { flag2=true break } if not flag2 { y }`
  `for a { return flag0=true } y`                         => `flag1=false for a { flag1=true break } if not flag1 { y }`
  `flag1=true for a { return } y`                         => `flag0=false flag1=true for a { flag0=true break } if not flag0 { y }`
  `flag-1=true for a { return } y`                        => `flag0=false flag-1=true for a { flag0=true break } if not flag0 { y }`
}

// No flag is needed if nothing follows.
test single {
  `if a { if b { return } x }`        => `if a { if not b { x } }`
  `if a { if b { return } x } return` => `if a { if not b { x } }`
}

// Nor is one needed if only one way leads on, or merging tests makes it so.
test single {
  `if a { x if b { return } y } else { return } z`                      => `if a { x if not b { y z } }`
  `if a { if b { x return } } y`                                        => `if a and b { x } else { y }`
  `if a { if b { return } if c { return } } x`                          => `if not a or not b and not c { x }`
  `if a { if b { if c { return } } else { return } } x`                 => `if not a or b and not c { x }`
  `if a { if b { if c { return } } else { return } if d { return } } x` => `if not a or b and not c and not d { x }`
}

// Statements that nothing jumps out of keep their shape.
test single {
  `if a { return } if b { } else { if c { x } }` => `if not a { if b { } else { if c { x } } }`
}

// But they lose any dead code, which could hide that they never finish.
test single {
  `if a { x if b { return } loop { continue break } } y` => `if a { x if not b { loop { continue } } } else { y }`
  `if a { return } if b { loop { } x } y`                => `if not a { if b { loop { } } y }`
}

// In a loop, a return becomes a break.
test single {
  `for a { if b { return:v } x }`                 => `for a { if b { result:v break } x }`
  `loop { if a { return } x } y`                  => `loop { if a { break } x }`
  `for a { for b { if c { return } } x }`         => `flag0=false for a { for b { if c { flag0=true break } } if flag0 { break } x }`
  `for a { for b { if c { return } } return }`    => `for a { for b { if c { break } } break }`
  `for a { if b { loop { if c { return } } } x }` => `for a { if b { loop { if c { break } } break } x }`
}

// What follows a loop moves to the loop's other way out, if there's only one.
test single {
  `while a { if b { return:v } x } return:w`                        => `loop { if not a { result:w break } if b { result:v break } x }`
  `loop { if a { return } if b { x break } } y`                     => `loop { if a { break } if b { x y break } }`
  `loop { if a { x } else { y if b { break } } if c { return } } z` => `loop { if a { x } else { y if b { z break } } if c { break } }`
  `while a { if b { break } if c { return } } x`                    => `loop { if not a or b { x break } if c { break } }`
  `while a { return } while b { return } x`                         => `loop { if not a { loop { if not b { x break } break } break } break }`
  `for a { if b { while c { if d { return } } x return } }`         => `for a { if b { loop { if not c { x break } if d { break } } break } }`
}

// Several ways out count as one if their breaks can be made into one.
test single {
  `loop { x if not a { break } y if b { return } break } z`                   => `loop { x if a { y if b { break } } z break }`
  `while a { if b { x if c { continue } return } break } y`                   => `loop { if a { if b { x if c { continue } break } } y break }`
  `while a { if b { return } if c { break } } x`                              => `loop { if a { if b { break } if not c { continue } } x break }`
  `loop { if a { return } if b { x if c { y if d { break } z break } } w } u` => `loop { if a { break } if b { x if c { y if not d { z } u break } } w }`
}

// The same goes for an inner loop that leads to the outer one's break, if the function ends there
// or what follows has moved there.
test single {
  `for a { while b { if c { return } } x break }`        => `for a { loop { if not b { x break } if c { break } } break }`
  `for a { if b { for c { if d { return } } } break }`   => `for a { if b { for c { if d { break } } break } break }`
  `loop { while a { if b { return } } break } x`         => `loop { loop { if not a { x break } if b { break } } break }`
  `loop { loop { while a { return } break } x break } y` => `loop { loop { loop { if not a { x y break } break } break } break }`
}

// The loop stays as it is if nothing follows, its breaks can't be fused, or its header can't move.
test single {
  `while a { if b { return } }`                             => `while a { if b { break } }`
  `while a { if b { x if c { break } } if d { return } } y` => `flag0=false while a { if b { x if c { break } } if d { flag0=true break } } if not flag0 { y }`
  `for a { if b { return } } x`                             => `flag0=false for a { if b { flag0=true break } } if not flag0 { x }`
  `for a { while b { return } if c { continue } return }`   => `flag0=false for a { while b { flag0=true break } if flag0 { break } if c { continue } break }`
}

// No loop is reshaped if the body gets a flag anyway.
test single {
  `for a { if b { break } if c { break } if d { return } } x` => `flag0=false for a { if b or c { break } if d { flag0=true break } } if not flag0 { x }`
  `while a { while b { if c { return:v } } } x`               => `flag0=false while a { while b { if c { result:v flag0=true break } } if flag0 { break } } if not flag0 { x }`
  `while a { if b { return:v } if c { break } y } x for i { if d { return:w } } z return:u` => `flag0=false while a { if b { result:v flag0=true break } if c { break } y } if not flag0 { x for i { if d { result:w flag0=true break } } if not flag0 { z result:u } }`
}

test "`single_exit` refuses a jump outside any loop" {
  expect single(each(`break`, `if a { return } continue`)) fails OutsideLoop {}
}

fn is_early(text: Text) -> Bool { exits.has_early_return(parse(text)) }

test is_early {
  ""                        => false
  `x return`                => false
  `loop { break } return:v` => false
  `return x`                => true
  `if a { return:v }`       => true
  `loop { return } return`  => true
}

expect exits.sets_result(parse(`for a { if b { } else { result:v } }`))
expect not exits.sets_result(parse(`flag0=true return:v`))

test "the single-exit form keeps the behavior, copies nothing and has no early return" {
  for tree in sample_trees(3000) {
    nested = exits.single_exit(tree)
    expect behavior(nested) == behavior(tree)
    expect Set.of(names_in(nested)).size == names_in(nested).size

    // Only the last word may be a return, and so it isn't inside any braces.
    (before_last, _) = " {show(nested)}".cut_last(' ')
    expect not before_last.contains("return")
  }
}
