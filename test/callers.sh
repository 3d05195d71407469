#!/bin/sh
# Releases programs that add the package as README.md says, and use it with types of their own.
set -eu

package=$PWD
project=$(mktemp -d)
trap 'rm -rf "$project"' EXIT
cd "$project"
stet new . tool empty > /dev/null
stet add "$package" you/exits > /dev/null

# Prints a program. Its arguments are its declarations, its two types, a statement, a test, and
# what to print.
program() {
  cat <<END
import you/exits

$1

fn main() {
  body: exits.Block<$2> = [
    :branch(:test($4), [:return_value($3)], []),
    :action($3),
  ]
  Console.print("$5")
}
END
}

refuse() {
  cat src/main.stet release.log
  echo "$1"
  exit 1
}

# Releases the program on standard input, which has to print the argument.
release() {
  cat > src/main.stet
  stet release > release.log 2>&1 || refuse "It wasn't released."
  [ "$(out/main)" = "$1" ] || refuse "It didn't print $1."

  # A proof is searched for again with the caller's types, and any search may reach its limit. So
  # a program that claims nothing must be released without one.
  grep -q 'has no proved claims' out/main.report || refuse "It had to prove the package's claims."
}

one_call='{exits.nesting(exits.single_exit(body))}'
all_calls="$one_call {exits.flatten(body).size} {exits.remove_flags(body).size}"
all_calls="$all_calls {exits.has_early_return(body)} {exits.sets_result(body)} {exits.flags(body)}"

try() {
  program "$@" "$one_call" | release '1'
  program "$@" "$all_calls" | release '1 2 2 true false []'
}

try '' 'Int, Int' 1 2
try '' 'Text?, (u32, F32)' '"x"' '(1, 2.5)'
try '' 'Map<Text, List<F64>>, Set<Int>' 'Map()' 'Set()'
try '' 'Box<Text>, Frozen<Int>' 'Box.of("x")' 'Frozen.of(1)'

expr='type Expr = name(Text) | call(Text, List<Expr>)'
stmt='data Stmt { line: Int, expr: Expr }'
line='Stmt { line: 1, expr: :name("x") }'
try "$expr
$stmt" 'Stmt, Expr' "$line" ':name("a")'
try "$expr | number(F64)
$stmt" 'Stmt, Expr' "$line" ':name("a")'
try 'type Expr = name(Text) | number(F64)' 'Expr, Expr' ':name("x")' ':name("a")'
