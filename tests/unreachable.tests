// Checks that no rewrite writes a statement that can't be reached, which some targets refuse.

import exits
import ./notation { parse, show }

fn single(text: Text) -> Text { show(exits.single_exit(parse(text))) }

// Each arm gains a break, so the last return doesn't become one.
test single {
  `while a { if c { while d { return } } else { while e { return } } return }` => `while a { if c { while d { break } break } else { while e { break } break } }`
}
