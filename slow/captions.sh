#!/bin/sh
# Checks the captions of the largest grids, which takes about five minutes. Run it after any edit to
# the maker or the solver: stet build && slow/captions.sh
set -eu

project=$(cd "$(dirname "$0")/.." && pwd)
export PROGRAM="${PROGRAM:-$project/tmp/main}"
folder=$(mktemp -d)
trap 'rm -r "$folder"' EXIT
cd "$folder"
"$project/test/captions.sh" "$project/slow/captions.txt"
