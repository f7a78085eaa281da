#!/bin/sh
# Saves batches that meet a seed with no puzzle. Such a seed costs 2,000 loops, which is too slow
# for the tests in src/, so this runs the built program.
set -eu

options="--grade hard --width 3 --height 5"

# Seed 3 has no puzzle.
"$PROGRAM" save book $options --seed 3 --count 1 > printed 2>&1
[ "$(cat printed)" = 'hard-3x5-4: 4 pearls' ]
[ "$(echo book/*)" = 'book/hard-3x5-4-necklace.svg book/hard-3x5-4-puzzle.svg' ]
for kind in puzzle necklace; do
  "$PROGRAM" $kind $options --seed 4 | cmp - book/hard-3x5-4-$kind.svg
done
