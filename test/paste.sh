#!/bin/sh
# Has a real browser show a saved necklace among other pictures, and compares it with how it looks
# alone, pixel for pixel.
set -eu

. "$(dirname "$0")/browser.sh"

"$PROGRAM" save others --grade easy --width 6 --seed 1
"$PROGRAM" save others --grade medium --width 6 --seed 2
"$PROGRAM" save others --grade easy --width 6 --height 7 --seed 2
"$PROGRAM" save own --grade easy --width 6 --seed 2

# Takes a name, a style, and the pictures that come first, out of sight, in an element of that style.
shoot() {
  name=$1 style=$2
  shift 2
  {
    echo "<!doctype html><meta charset='utf-8'><div style='$style'>"
    cat /dev/null "$@"
    echo '</div>'
    cat own/*-necklace.svg
  } > $name.html

  browse --window-size=600,700 --screenshot=$name.png $name.html
}

shoot alone ''
shoot among 'position: absolute; left: -9999px' others/*.svg own/*.svg
cmp alone.png among.png
shoot hidden 'display: none' others/*.svg
cmp alone.png hidden.png
