# For a script to source, from the package's folder. It leaves the script in a new project that has
# added the package as README.md says.

package=$PWD
project=$(mktemp -d)
trap 'rm -rf "$project"' EXIT
cd "$project"
stet new . tool empty > /dev/null
stet add "$package" you/exits > /dev/null

refuse() {
  cat src/main.stet release.log
  echo "$1"
  exit 1
}

# Releases the program on standard input, as out/main.
release() {
  cat > src/main.stet
  stet release > release.log 2>&1 || refuse "It wasn't released."
}

# Calls a function with Int, and then with each syntax tree for which a release once failed. Its
# arguments are the declarations, the two types, a statement and a test.
for_common_types() {
  expr='type Expr = name(Text) | call(Text, List<Expr>)'
  stmt='data Stmt { line: Int, expr: Expr }'
  line='Stmt { line: 1, expr: :name("x") }'

  "$1" '' 'Int, Int' 1 2
  "$1" "$expr
$stmt" 'Stmt, Expr' "$line" ':name("a")'
  "$1" "$expr | number(F64)
$stmt" 'Stmt, Expr' "$line" ':name("a")'
  "$1" 'type Expr = name(Text) | number(F64)' 'Expr, Expr' ':name("x")' ':name("a")'
}
