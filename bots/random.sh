#!/bin/sh
# Plays any legal move. It's the shortest bot here, and a good one to copy.
seed=$$
while read -r _ turn _clock board; do
  while :; do
    seed=$(((seed * 1103515245 + 12345) % 2147483648))
    pit=$((seed / 65536 % 6 + 1))
    set -- $board
    shift $((pit - 1))
    [ "$1" -gt 0 ] && break
  done
  echo "move $turn $pit"
done
