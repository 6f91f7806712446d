#!/bin/sh
# A game whose output was lost doesn't exit as if all were well.
set -eu

code=0
echo 'pick a' | "$PROGRAM" > /dev/full 2> errors || code=$?
test "$code" -eq 101
grep -q "couldn't write its standard output" errors

# These charts are far more than a pipe holds, so the reader has left before they end.
yes chart | head -n 10000 > moves
{ "$PROGRAM" < moves 2> errors || echo $? > code; } | head -n 1 > out
test "$(cat code)" -eq 141
test ! -s errors
