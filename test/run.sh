#!/bin/sh
set -e
# Tests the output and exit codes of the built program, $PROGRAM. It runs in an empty folder.

"$PROGRAM" --help | grep -q usage

"$PROGRAM" --humans 0 --seed 1 > out
test "$(grep -c 'must bell the cat' out)" = 6
