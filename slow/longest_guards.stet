// Times 25,000 guards that each read 100 flags, in the forms that the gate has no time for. Make it
// with `stet build`, since the limits are for an optimized build.

import ../test/guards_that_read_many_flags { Shape, check }

fn main() {
  check(Shape { group: 100, steps: 25_000, nesting: :to_the_left }, 30s)
  check(Shape { group: 100, steps: 25_000, order: :falling }, 30s)
}
