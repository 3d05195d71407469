#!/bin/sh
# Releases programs that add the package as README.md says, and use it with types of their own.
set -eu

. test/support/caller.sh

# Prints a program. Its arguments are its declarations, its two types, a statement, a test, and
# what to print.
program() {
  cat <<END
import you/exits

$1

fn main() {
  body: exits.Block<$2> = [
    :branch(:test($4), [:return_value($3)], []),
    :action($3),
  ]
  Console.print("$5")
}
END
}

# Releases the program on standard input, which has to print the argument.
expect_output() {
  release
  [ "$(out/main)" = "$1" ] || refuse "It didn't print $1."

  # A proof is searched for again with the caller's types, and any search may reach its limit. So
  # a program that claims nothing must be released without one.
  grep -q 'has no proved claims' out/main.report || refuse "It had to prove the package's claims."
}

one_call='{exits.nesting(exits.single_exit(body))}'
all_calls="$one_call {exits.flatten(body).size} {exits.remove_flags(body).size}"
all_calls="$all_calls {exits.has_early_return(body)} {exits.sets_result(body)} {exits.flags(body)}"

try() {
  program "$@" "$one_call" | expect_output '1'
  program "$@" "$all_calls" | expect_output '1 2 2 true false []'
}

for_common_types try
try '' 'Text?, (u32, F32)' '"x"' '(1, 2.5)'
try '' 'Map<Text, List<F64>>, Set<Int>' 'Map()' 'Set()'
try '' 'Box<Text>, Frozen<Int>' 'Box.of("x")' 'Frozen.of(1)'
