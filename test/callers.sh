#!/bin/sh
# Releases programs that add the package as README.md says, and use it with types of their own.
set -eu

package=$PWD
project=$(mktemp -d)
trap 'rm -rf "$project"' EXIT
cd "$project"
stet new . tool empty > /dev/null
stet add "$package" you/exits > /dev/null

# Prints a program. Its arguments are its declarations, its two types, a statement, a test, and
# what to print.
program() {
  cat <<END
import you/exits

$1

fn main() {
  body: exits.Block<$2> = [
    :branch(:test($4), [:return_value($3)], []),
    :action($3),
  ]
  Console.print("$5")
}
END
}

# Releases the program on standard input, which has to print the argument.
release() {
  cat > src/main.stet
  if ! stet release > release.log 2>&1 || [ "$(out/main)" != "$1" ]; then
    cat src/main.stet release.log
    exit 1
  fi
}

one_call='{exits.nesting(exits.single_exit(body))}'
all_calls="$one_call {exits.flatten(body).size} {exits.remove_flags(body).size}"
all_calls="$all_calls {exits.has_early_return(body)} {exits.sets_result(body)} {exits.flags(body)}"

try() {
  program "$@" "$one_call" | release '1'
  program "$@" "$all_calls" | release '1 2 2 true false []'
}

expr='type Expr = name(Text) | call(Text, List<Expr>)'
stmt='data Stmt { line: Int, expr: Expr }'
line='Stmt { line: 1, expr: :name("x") }'
try "$expr
$stmt" 'Stmt, Expr' "$line" ':name("a")'
try "$expr | number(F64)
$stmt" 'Stmt, Expr' "$line" ':name("a")'
try 'type Expr = name(Text) | number(F64)' 'Expr, Expr' ':name("x")' ':name("a")'
