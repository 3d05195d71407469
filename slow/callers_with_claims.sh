#!/bin/sh
# Releases programs whose own claims rest on the package's, which are then proved again for their
# types. Run it from the package's folder. It takes some minutes, so the gate doesn't.
set -eu

. test/support/caller.sh

# The first arguments are the program's declarations and its two types.
try() {
  release <<END
import you/exits

$1

fn rewritten(take body: exits.Block<$2>) -> exits.Block<$2> {
  claim if succeeds { not exits.has_early_return(result) }

  exits.single_exit(exits.remove_flags(exits.flatten(body)))
}

fn main() { Console.print("{rewritten([]).size}") }
END
  echo "Released with $2."
}

for_common_types try
