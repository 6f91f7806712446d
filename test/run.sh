#!/bin/sh
# Plays the built program, $PROGRAM. It runs in an empty folder.
set -eu

# Each reply has to arrive while the input is still open, or nobody could play through a pipe.
mkfifo typed printed
timeout 60 "$PROGRAM" --melons 3 --seed 1 < typed > printed &
exec 3> typed 4< printed

wait_for() {
  while read -r line <&4; do
    case $line in *"$1"*) return ;; esac
  done
  echo "the game never printed '$1'"
  exit 1
}

wait_for 'There are 3 melons'
echo 'b c' >&3
wait_for 'B is higher than C'
echo 'pick a' >&3
wait_for 'LUCKY after 1 thump'
wait $!
