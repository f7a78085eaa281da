#!/bin/sh
# Runs the built program, $PROGRAM, in an empty folder.
set -eu

"$PROGRAM" --help | grep -q usage
"$PROGRAM" puzzle --seed 5 > first.svg
"$PROGRAM" puzzle --seed 5 > second.svg
grep -q '<circle' first.svg
cmp first.svg second.svg

# Full-page puzzles of each grade, and a long thin one.
"$PROGRAM" save book --seed 1 --grade easy --width 40
"$PROGRAM" save book --seed 1 --grade medium --width 25
"$PROGRAM" save book --seed 1 --grade hard --width 20
"$PROGRAM" save book --seed 1 --grade hard --width 3 --height 60
set -- book/*.svg
[ $# = 8 ]
for picture in "$@"; do
  [ "$(tail -n 1 "$picture")" = '</svg>' ]
done

# Each command warns once of 403 squares, which is the least above 400, and none warns of 400.
for command in puzzle necklace steps 'save large --count 2'; do
  "$PROGRAM" $command --seed 1 --grade easy --width 13 --height 31 > printed 2> said
  [ -s printed ]
  [ "$(cat said)" = 'pearls: a grid this large may take minutes or much longer' ]
  "$PROGRAM" $command --seed 1 --grade easy --width 20 > printed 2> said
  [ ! -s said ]
done
