// Times 25,000 guards that each read 100 flags, in the forms that test/many_reads.stet has no time
// for. Make it with `stet build`, since the limits are for an optimized build.

import ../test/many_reads { Shape, check }

fn main() {
  check(Shape { group: 100, steps: 25_000, nesting: :to_the_left }, 30s)
  check(Shape { group: 100, steps: 25_000, order: :falling }, 30s)
}
