#!/bin/sh
# Runs README.md's first program in a new project, and compares what it prints with the page.
set -eu

. test/support/caller.sh

# Prints the page's first block of code that's marked with this language.
block() {
  awk -v fence='```'"$1" '$0 == fence { inside = 1; next } inside && $0 == "```" { exit } inside' \
    "$package/README.md"
}

block stet > src/main.stet
block text > wanted.txt
stet test > test.log 2>&1 || { cat test.log; exit 1; }
stet run > printed.txt
diff wanted.txt printed.txt
