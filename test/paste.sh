#!/bin/sh
# Has a real browser show a saved necklace among other pictures, and compares it with how it looks
# alone, pixel for pixel.
set -eu

if ! command -v chromium > /dev/null; then
  echo "chromium isn't installed" > "$SKIP_FILE"
  exit 0
fi

"$PROGRAM" save others --grade easy --width 6 --seed 1
"$PROGRAM" save others --grade medium --width 6 --seed 2
"$PROGRAM" save others --grade easy --width 6 --height 7 --seed 2
"$PROGRAM" save own --grade easy --width 6 --seed 2

# Takes a name, a style, and the pictures that come first, out of sight, in an element of that style.
shoot() {
  name=$1 style=$2
  shift 2
  {
    echo "<!doctype html><meta charset='utf-8'><div style='$style'>"
    cat /dev/null "$@"
    echo '</div>'
    cat own/*-necklace.svg
  } > $name.html

  # The browser only opens our own file, and its sandbox doesn't start in a container.
  timeout 120 chromium --headless --no-sandbox --disable-gpu --disable-background-networking \
    --user-data-dir="$PWD/profile" --window-size=600,700 --screenshot=$name.png $name.html \
    > browser.log 2>&1
}

shoot alone ''
shoot among 'position: absolute; left: -9999px' others/*.svg own/*.svg
cmp alone.png among.png
shoot hidden 'display: none' others/*.svg
cmp alone.png hidden.png
