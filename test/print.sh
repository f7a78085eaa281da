#!/bin/sh
# Has a real browser print books with every layout, and checks the number and size of the pages.
set -eu

. "$(dirname "$0")/browser.sh"

# The size is a pattern for the width and height in points.
check() {
  paper=$1 size=$2
  shift 2
  pages=$("$PROGRAM" book book.html "$@" --seed 1 --paper "$paper" | sed -n 's/ pages$//p')
  rm -f book.pdf
  browse --print-to-pdf=book.pdf book.html
  [ "$(grep -ac '/MediaBox' book.pdf)" = "$pages" ]
  [ "$(grep -acE "/MediaBox \[0 0 $size\]" book.pdf)" = "$pages" ]
}

for sections in 'easy:7x7:7 easy:5x15:4 easy:15x4:2' 'easy:3x32:2 easy:25x3:3' \
  'easy:7x7:13 --save-paper'; do
  check a4 '59[45][.0-9]* 84[12][.0-9]*' $sections
  check letter '612 792' $sections
done
