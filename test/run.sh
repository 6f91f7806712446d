#!/bin/sh
# Runs the built program, $PROGRAM.
set -eu

"$PROGRAM" --seed 1 < /dev/null | grep -q 'Pile 1 has 7 melons'
