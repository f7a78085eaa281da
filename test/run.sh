#!/bin/sh
# Runs the built program, $PROGRAM, in an empty folder.
set -eu

"$PROGRAM" --help | grep -q usage
"$PROGRAM" puzzle --seed 5 > first.svg
"$PROGRAM" puzzle --seed 5 > second.svg
grep -q '<circle' first.svg
cmp first.svg second.svg
