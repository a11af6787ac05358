#!/bin/sh
# Takes an extra turn if it can, and otherwise the move that scores the most right now.

# Sets $seeds to the count in a hole: 1 to 6 are our pits, 7 is our store, and 8 to 13 are theirs.
look() {
  hole=$1
  set -- $board
  shift $((hole - 1))
  seeds=$1
}

# Sets $score for a pit, or to -1 if it's empty. It overlooks captures that take a whole lap.
rate() {
  look "$1"
  last=$(($1 + seeds))
  if [ "$seeds" -eq 0 ]; then
    score=-1
  elif [ "$last" -eq 7 ]; then
    score=100
  elif [ "$last" -gt 7 ]; then
    score=1
  else
    score=0
    look "$last"
    if [ "$seeds" -eq 0 ]; then
      look $((14 - last))
      [ "$seeds" -gt 0 ] && score=$((seeds + 1))
    fi
  fi
}

while read -r _ turn _clock board; do
  best_score=-1
  for pit in 6 5 4 3 2 1; do
    rate "$pit"
    if [ "$score" -gt "$best_score" ]; then best=$pit best_score=$score; fi
  done
  echo "move $turn $best"
done
