#!/bin/sh
# Runs each example in README.md as it's shown, and compares what it prints with the log below it.
. "$(dirname "$0")/helpers.sh"

project=$(dirname "$0")/..
cp -R "$project/example" .
mkdir tmp
ln -s "$PROGRAM" tmp/main

# Prints README.md's block number $2 of those that are marked $1.
block() {
  awk -v mark="$1" -v wanted="$2" '
    /^```/ { is_inside = $0 == "```" mark && ++seen == wanted; next }
    is_inside' "$project/README.md"
}

run_example() {
  block sh "$1" > commands
  block text "$1" > shown
  [ -s commands ] && [ -s shown ] || fail "expected README.md to have example $1"
  timeout 60 sh commands > log 2> err || fail "expected example $1 to succeed"
}

# Plain files may go in any order within a round. Here that changes no line.
run_example 1
[ "$(sort log)" = "$(sort shown)" ] || fail "expected the first run's log"

run_example 2
cmp -s log shown || fail "expected the live run's log"
