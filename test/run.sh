#!/bin/sh
# Tries the built program, $PROGRAM, on the files that come with it.
set -eu
project=$(dirname "$0")/..

"$PROGRAM" map "$project/tables/classic.txt" > out
grep -q '^Nobody can reach' out

code=0
"$PROGRAM" map missing 2> err || code=$?
[ "$code" = 2 ]
grep -q 'no such file or folder' err

"$PROGRAM" --help | grep -q usage
