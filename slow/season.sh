#!/bin/sh
# The load that the program is tuned on. It prints a season's replays, as $PROGRAM plays them:
#
#   stet profile OLD NEW --command 'sh slow/season.sh'
set -eu
cd "$(dirname "$0")/.."

play() { "$PROGRAM" play tables/classic.txt scripts/beginner.txt "$@"; }

for level in easy medium hard; do
  for seed in $(seq 50); do
    if [ $((seed % 5)) = 0 ]; then
      play --level "$level" --seed "$seed" --ticks
    else
      play --level "$level" --seed "$seed"
    fi
  done
done

play --level hard --seed 51 --length 1h
