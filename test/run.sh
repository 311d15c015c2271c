#!/bin/sh
# Tests the output and exit codes of the built program, $PROGRAM. It runs in an empty folder.
set -eu

# Runs a command, saves what it prints in the files out and err, and checks its exit code.
expect_exit() {
  expected_code=$1
  shift
  code=0
  "$@" > out 2> err || code=$?
  if [ "$code" != "$expected_code" ]; then
    echo "$*: expected exit code $expected_code, but got $code: $(cat err)"
    exit 1
  fi
}

expect_text() {
  grep -qF -- "$2" "$1" || { echo "expected '$2' in $1, but got: $(cat "$1")"; exit 1; }
}

expect_exit 0 "$PROGRAM" --help
expect_text out usage
expect_exit 2 "$PROGRAM" cup show

printf 'Ann\nBo\nCy\nDi\n' | expect_exit 0 "$PROGRAM" cup new
expect_exit 0 "$PROGRAM" cup show
expect_text out 'Ann v Bo'

expect_exit 0 "$PROGRAM" cup result Ann Bo 6-4 6-3
expect_exit 1 "$PROGRAM" cup result Ann Cy
expect_text err 'Cy is in the semifinals'
printf 'savepoint injury\nwithdraw Cy\nrollback to injury\nwithdraw Di\ncommit\n' |
  expect_exit 0 "$PROGRAM" cup session
expect_exit 0 "$PROGRAM" cup show
expect_text out 'Ann v Cy'

echo junk >> cup/pages
expect_exit 3 "$PROGRAM" cup show
expect_text err 'the draw is damaged'
