#!/bin/sh
# Checks that captions still remake their puzzles and answers, through the built program. It reads
# the record in captions.txt, or the one that it's given.
set -eu

record=${1:-$(dirname "$0")/captions.txt}

# Lists the squares of a necklace's pearls and of its string's bends, which fix the whole loop. If
# the picture is restyled, change this to match, and not the record.
read_necklace() {
  awk -F '"' -v cell=48 '
    function list(kind, x, y) { print kind, int(x / cell), int(y / cell) }
    /^<circle .*url\(#white-/ { list("white", $2, $4) }
    /^<circle .*url\(#black-/ { list("black", $2, $4) }
    /<path id="string-/ {
      count = split($4, curves, "Q")
      for (at = 2; at <= count; at++) {
        split(curves[at], point, " ")
        list("bend", point[1], point[2])
      }
    }' | LC_ALL=C sort
}

# Takes a grade, a width, a height, the first seed and a count of seeds.
fingerprint() {
  for offset in $(seq 0 $(($5 - 1))); do
    "$PROGRAM" necklace --grade $1 --width $2 --height $3 --seed $(($4 + offset)) | read_necklace
  done | sha256sum | cut -c 1-16
}

# The grades run side by side, to save time.
for grade in easy medium hard; do
  grep "^$grade " "$record" | while read -r _ width height first count recorded; do
    found=$(fingerprint $grade $width $height $first $count)
    if [ "$found" = "$recorded" ]; then verdict=kept; else verdict=CHANGED; fi
    echo "$verdict: $grade $width $height $first $count $found"
  done > $grade.checked &
done
wait

if grep -h CHANGED ./*.checked; then exit 1; fi
[ "$(cat ./*.checked | wc -l)" -eq "$(grep -c '^[a-z]' "$record")" ]
