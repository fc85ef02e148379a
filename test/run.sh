#!/bin/sh
# Runs the built program, $PROGRAM, on the example files, and checks its output and exit codes.
set -eu
examples=$(dirname "$0")/../examples

# Runs a command, saves what it prints in the files out and err, and checks its exit code.
expect_exit() {
  expected_code=$1
  shift
  code=0
  "$@" > out 2> err || code=$?
  if [ "$code" != "$expected_code" ]; then
    echo "$*: expected exit code $expected_code, but got $code: $(cat err)"
    exit 1
  fi
}

expect_text() {
  grep -qF -- "$2" "$1" || { echo "expected '$2' in $1, but got: $(cat "$1")"; exit 1; }
}

expect_exit 0 "$PROGRAM" "$examples/units.txt" "$examples/prices.txt" "$examples/recipes.txt"
expect_text out 'onion soup: 2.09 per portion'
expect_text out 'brown stock: 31.80 per batch of 10 l'
mv out good

# Recipes that can't be costed change nothing that's said of the others.
expect_exit 1 "$PROGRAM" "$examples"/*.txt
head -n "$(wc -l < good)" out | diff good -
expect_text out 'consumes as much as it makes, or more: "glaze", "jus"'

expect_exit 2 "$PROGRAM" missing
expect_text err 'no such file or folder'

expect_exit 3 sh -c '"$0" "$@" > /dev/full' "$PROGRAM" "$examples"/*.txt
expect_text err 'the report is incomplete'

expect_exit 0 "$PROGRAM" --plan "$examples/saturday.plan" "$examples"/*.txt
expect_text out 'onion soup: 24 l (10 x the recipe)'

expect_exit 3 sh -c '"$0" "$@" > /dev/full' "$PROGRAM" --plan "$examples/saturday.plan" "$examples"/*.txt
expect_text err 'the report is incomplete'
