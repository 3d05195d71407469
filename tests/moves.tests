// Examples of a throw or a returned value that moves, so that a flag can go.

import exits
import ./notation { parse }
import ./rewrites { removed }

// It stands where the jump would.
test removed {
  `flag0=false for i { if a { flag0=true break } } if flag0 { throw:e } x`                                 => `for i { if a { throw:e } } x`
  `flag0=false for i { for j { if a { x flag0=true break } } if flag0 { break } } if flag0 { return:v } y` => `for i { for j { if a { x return:v } } } y`
  `flag0=true while flag0 and a { x if b { flag0=false y } } if not flag0 { throw:e } z`                   => `while a { x if b { y throw:e } } z`
}

// A setting of the result is a returned value if only jumps and reads of the flag follow it.
test removed {
  `flag0=false for i { if a { flag0=true break } } if flag0 { result:v } else { result:w }`              => `for i { if a { return:v } } return:w`
  `flag0=false for i { if a { flag0=true break } } if flag0 { result:v } if not flag0 { x }`             => `for i { if a { return:v } } x`
  `flag0=false loop { if flag0 { result:v break } x if a { flag0=true } }`                               => `loop { x if a { return:v } }`
  `flag0=false while not flag0 { for j { if a { flag0=true break } } if flag0 { result:v } else { x } }` => `loop { for j { if a { return:v } } x }`
}

// It may come out of a loop, or from the top of one.
test removed {
  `flag0=false if a { x flag0=true } loop { if flag0 { throw:e } y }`               => `if a { x throw:e } loop { y }`
  `flag0=false for i { if a { flag0=true break } } if flag0 { loop { throw:e } } x` => `for i { if a { throw:e } } x`
  `flag0=false loop { if flag0 { return:v } x if a { flag0=true } }`                => `loop { x if a { return:v } }`
}

// It's written as late as it can be, so arms that meet with one value share it.
test removed {
  `flag0=false if a { if b { x flag0=true } else { y flag0=true } } if flag0 { throw:e } for i { z }` => `if a { if b { x } else { y } throw:e } for i { z }`
}

// The one for true moves if either would do, and otherwise the one that can.
test removed {
  `flag0=false if a { x flag0=true } else { y } if flag0 { return:v } return:w` => `if a { x return:v } y return:w`
  `flag0=true if a { x flag0=false } else { y } if flag0 { return:v } return:w` => `if not a { y return:v } x return:w`
  `flag0=false loop { if a { flag0=true break } if b { flag0=true break } if c { break } } if flag0 { throw:e } return:w` => `loop { if a { break } if b { break } if c { return:w } } throw:e`
}

// One flag may need several statements moved, and jumps too.
test removed {
  `flag0=false for i { if a { flag0=true break } } if flag0 { throw:e } flag0=true for j { if b { flag0=false break } } if not flag0 { return:v } x` => `for i { if a { throw:e } } for j { if b { return:v } } x`
  `flag0=false for i { if a { flag0=true break } } if flag0 { throw:e } for j { if b { flag0=true break } } if not flag0 { x }`                      => `for i { if a { throw:e } } for j { if b { return } } x`
}

// The jumps for true would make two breaks of the one, so those for false are written instead.
test removed {
  `flag0=false for i { if a { x flag0=true } else { if b { flag0=true } } if flag0 { break } } if flag0 { throw:e } y`          => `for i { if a { x } else { if not b { continue } } throw:e } y`
  `flag0=true for i { if a { x flag0=false } else { if b { flag0=false } } if not flag0 { break } } if not flag0 { throw:e } y` => `for i { if a { x } else { if not b { continue } } throw:e } y`
}

// With those two breaks, the statement for false could move. But the one for true will do.
test removed {
  `flag0=false loop { if c { break } if a { x flag0=true } else { if b { flag0=true } } if flag0 { break } } if flag0 { throw:e } return:w` => `loop { if c { break } if a { x } else { if not b { continue } } throw:e } return:w`
}

test "a reused flag stays if its uses need different orders, though two flags would go" {
  first = `flag0=false for i { if a { x flag0=true } else { if b { flag0=true } } if flag0 { break } } if flag0 { throw:e }`
  second = `flag0=true for j { if c { y flag0=false } else { if d { flag0=false } } if not flag0 { break } } if not flag0 { throw:f } z`
  reused = parse("{first} {second}")
  expect exits.remove_flags(reused) == reused
  expect removed("{first} {second.replace("flag0", "flag1")}")
    == `for i { if a { x } else { if not b { continue } } throw:e } for j { if c { y } else { if not d { continue } } throw:f } z`
}

// One flag frees another.
test removed {
  `flag0=false flag1=false for i { if a { flag1=true break } if b { flag0=true break } } if flag1 { throw:e } if not flag0 { x }`      => `for i { if a { throw:e } if b { return } } x`
  `flag0=false flag1=false for i { if a { flag1=true break } if b { flag0=true break } } if flag1 { throw:e } if flag0 { return:v } x` => `for i { if a { throw:e } if b { return:v } } x`
}

// Nothing moves if a jump is enough, even one that has to wait for another flag's.
test removed {
  `flag0=false for i { if a { flag0=true break } } if not flag0 { throw:e }`                     => `for i { if a { return } } throw:e`
  `flag0=false flag1=false if a { x flag0=true } else { y } if flag0 { throw:e } if flag1 { z }` => `if not a { y return } x throw:e`
}

test "a flag stays if more than a lone throw or returned value has to run" {
  body = parse(
    each(
      `flag0=false for i { if a { flag0=true break } } if flag0 { x throw:e } y`,
      `flag0=false for i { if a { flag0=true } } if flag0 { throw:e } x`,
      `flag0=false for i { if a { flag0=true break } } if flag0 { result:v } x`,
    )
  )
  expect exits.remove_flags(body) == body
}

test "a flag stays, and nothing moves, unless lone statements settle all of its reads" {
  body = parse(
    each(
      `flag0=false for i { if a { flag0=true break } } if flag0 { flag0=false throw:e } x`,
      `flag0=false for i { if a { flag0=true break } } if flag0 { loop { } } x`,
      `flag0=false for i { if a { flag0=true break } } if flag0 { loop { result:v } } x`,
      `flag0=false for i { if a { flag0=true break } } if flag0 { result:v throw:e } x`,
      `flag0=false for i { if a { flag0=true break } } if flag0 { result:v } return:w`,
      `flag0=false for i { if a { flag0=true break } } if flag0 { result:v } if flag0 { result:w } else { x }`,
      `for j { flag0=false for i { if a { flag0=true break } } if flag0 { result:v } else { x } }`,
      `flag0=false for i { if a { flag0=true break } } if flag0 { throw:e } if b { flag0=true } x if flag0 { y }`,
    )
  )
  expect exits.remove_flags(body) == exits.flatten(body)
}

test "a flag stays if a throw or a returned value would have to be in two places" {
  body = parse(
    each(
      `flag0=false for i { if a { flag0=true break } if b { flag0=true break } } if flag0 { throw:e } x`,
      `flag0=false for i { flag0=true if a { break } x if b { break } flag0=false } if flag0 { throw:e } y`,
      `flag0=false loop { if flag0 { throw:e } flag0=true if a { continue } if b { continue } flag0=false }`,
      `flag0=false for i { if a { flag0=true break } } if flag0 or b { throw:e } x`,
      `flag0=false for i { if a { flag0=true break } } if not flag0 { x } return:v`,
    )
  )
  expect exits.remove_flags(body) == exits.flatten(body)
}
