#!/bin/sh
# Makes the books that are too slow for the tests in src/.
set -eu

# The most puzzles and the most pages, with the largest grid at each end and one warning for both.
"$PROGRAM" book long.html easy:25x32:1 easy:4x16:498 easy:25x32:1 --seed 1 > printed 2> said
[ "$(cat said)" = 'pearls: a grid this large may take minutes or much longer' ]
[ "$(head -n 1 printed)" = '1. easy-25x32-1: page 2, answer on page 503' ]
[ "$(tail -n 2 printed)" = '500. easy-25x32-500: page 501, answer on page 627
627 pages' ]
[ "$(grep -c '<svg' long.html)" = 627 ]
[ "$(tail -n 1 long.html)" = '</html>' ]

# The same book, without its "Answers" page.
"$PROGRAM" book short.html easy:25x32:1 easy:4x16:498 easy:25x32:1 --seed 1 --save-paper \
  > printed 2> said
[ "$(cat said)" = 'pearls: a grid this large may take minutes or much longer' ]
[ "$(head -n 1 printed)" = '1. easy-25x32-1: page 2, answer on page 502' ]
[ "$(tail -n 2 printed)" = '500. easy-25x32-500: page 501, answer on page 626
626 pages' ]
[ "$(grep -c '<svg' short.html)" = 626 ]

# 400 squares get no warning.
"$PROGRAM" book quiet.html easy:25x16:1 --seed 1 > printed 2> said
[ ! -s said ]

# Seed 3 has no hard puzzle of 3 by 5. The next section doesn't go back for it.
"$PROGRAM" book skip.html hard:3x5:1 easy:5x5:1 --seed 3 > printed
[ "$(cat printed)" = '1. hard-3x5-4: page 2, answer on page 5
2. easy-5x5-5: page 3, answer on page 5
5 pages' ]

# A file that can't be saved is found before the work, which would take 20 minutes.
mkdir booklets
echo old > booklets/old.html
for file in nodir/x.html booklets; do
  code=0
  timeout 60 "$PROGRAM" book $file hard:25x32:10 --seed 1 > printed 2> said || code=$?
  [ $code = 1 ]
  [ ! -s printed ]
  [ "$(cut -d '"' -f 2 said)" = $file ]
done
[ ! -e nodir ]

# A book that's killed while it looks for puzzles leaves nothing, not even a hidden file.
for file in booklets/old.html booklets/new.html; do
  : > said
  "$PROGRAM" book $file hard:25x32:1 --seed 1 2> said &
  while [ ! -s said ] && kill -0 $!; do sleep 0.1; done
  kill -KILL $!
  wait $! || true
  [ "$(ls -A booklets)" = old.html ]
  [ "$(cat booklets/old.html)" = old ]
done

# A book can still go to a stream, which isn't saved as a file is.
"$PROGRAM" book plain.html easy:5x5:1 --seed 1 > printed
"$PROGRAM" book /dev/null easy:5x5:1 --seed 1 | cmp - printed
cat plain.html printed > both
"$PROGRAM" book /dev/stdout easy:5x5:1 --seed 1 | cmp - both
