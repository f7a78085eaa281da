#!/bin/sh
# Saves batches that meet a seed with no puzzle. Such a seed costs 2,000 loops, which is too slow
# for the tests in src/, so this runs the built program.
set -eu

options="--grade hard --width 3 --height 5"

# Seed 3 has no puzzle.
"$PROGRAM" save book $options --seed 3 --count 1 > printed 2>&1
[ "$(cat printed)" = 'hard-3x5-4: 4 pearls' ]
[ "$(echo book/*)" = 'book/hard-3x5-4-necklace.svg book/hard-3x5-4-puzzle.svg' ]
for kind in puzzle necklace; do
  "$PROGRAM" $kind $options --seed 4 | cmp - book/hard-3x5-4-$kind.svg
done

# The other commands never skip.
for kind in puzzle necklace steps; do
  status=0
  "$PROGRAM" $kind $options --seed 3 > printed 2> said || status=$?
  [ $status = 1 ]
  [ ! -s printed ]
  grep -q 'found no hard puzzle' said
done

# Both kinds of skip count toward the same ten. Seeds 33 to 43 all have one puzzle, apart from 38,
# which has none, and 44 has a new one. The two batches run at once, to save time.
"$PROGRAM" save nine $options --seed 34 --count 2 &
nine=$!
status=0
"$PROGRAM" save ten $options --seed 33 --count 2 2> said || status=$?
wait $nine
[ "$(echo nine/*-puzzle.svg)" = 'nine/hard-3x5-34-puzzle.svg nine/hard-3x5-44-puzzle.svg' ]
[ $status = 1 ]
[ "$(echo ten/*)" = 'ten/hard-3x5-33-necklace.svg ten/hard-3x5-33-puzzle.svg' ]
grep -q 'saved 1 of 2.*larger grid' said
