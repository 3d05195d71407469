#!/bin/sh
# Releases programs whose own claims rest on the package's, which are then proved again for their
# types. Run it from the package's folder. It takes some minutes, so the gate doesn't.
set -eu

package=$PWD
project=$(mktemp -d)
trap 'rm -rf "$project"' EXIT
cd "$project"
stet new . tool empty > /dev/null
stet add "$package" you/exits > /dev/null

# The arguments are the program's declarations and its two types.
release() {
  cat > src/main.stet <<END
import you/exits

$1

fn rewritten(take body: exits.Block<$2>) -> exits.Block<$2> {
  claim if succeeds { not exits.has_early_return(result) }

  exits.single_exit(exits.remove_flags(exits.flatten(body)))
}

fn main() { Console.print("{rewritten([]).size}") }
END
  stet release > release.log 2>&1 || { cat src/main.stet release.log; exit 1; }
  echo "Released with $2."
}

expr='type Expr = name(Text) | call(Text, List<Expr>)'
stmt='data Stmt { line: Int, expr: Expr }'
release '' 'Int, Int'
release "$expr
$stmt" 'Stmt, Expr'
release "$expr | number(F64)
$stmt" 'Stmt, Expr'
release 'type Expr = name(Text) | number(F64)' 'Expr, Expr'
