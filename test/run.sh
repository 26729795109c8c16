#!/bin/sh
# Tries the built program, $PROGRAM, on the files that come with it.
set -eu
project=$(dirname "$0")/..

"$PROGRAM" map "$project/tables/classic.txt" > out
grep -q '^Nobody can reach' out

# README.md's first game prints just what it shows.
"$PROGRAM" play "$project/tables/classic.txt" "$project/scripts/beginner.txt" --length 30s --seed 6 > out
sed -n '/^    +---/,/^    Final score/s/^\(    \)\{0,1\}//p' "$project/README.md" | diff - out

code=0
"$PROGRAM" map missing 2> err || code=$?
[ "$code" = 2 ]
grep -q 'no such file or folder' err

"$PROGRAM" --help | grep -q usage
