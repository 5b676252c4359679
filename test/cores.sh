#!/bin/sh
# The optimized demos play their games alike on any number of cores, and print what README.md shows.
set -e
work=$(mktemp -d)
trap 'rm -r "$work"' EXIT

# Takes a program, and which of README.md's outputs it prints.
check() {
  stet build "$1" -o "$work/demo"
  awk -v n="$2" '/^```/ { shown = /text/ && ++seen == n; next } shown' README.md > "$work/expected"
  for cores in 1 3; do
    STET_CORES=$cores "$work/demo" > "$work/printed"
    diff "$work/expected" "$work/printed"
  done
}

check demo/main.stet 1
check demo/styles.stet 2
