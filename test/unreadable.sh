#!/bin/sh
# Input that can't be read is an error, and isn't taken for the player leaving.
set -eu

expect_error() {
  code=0
  "$PROGRAM" --melons 3 --seed 1 > out 2> errors || code=$?
  test "$code" -eq 1
  grep -q '^thump: .*standard input' errors
  # Nothing is printed after the welcome.
  test "$(grep . out | tail -n 1)" = '  quit      leave without a melon'
}

expect_error < .             # a folder
expect_error 0> write-only   # a file that's open only for writing
