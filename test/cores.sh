#!/bin/sh
# The optimized demo plays its seven million games alike on any number of cores, and prints what
# README.md shows.
set -e
work=$(mktemp -d)
trap 'rm -r "$work"' EXIT

stet build demo/main.stet -o "$work/demo"
sed -n '/^opening  *games/,/^The referee agrees/p' README.md > "$work/expected"
for cores in 1 3; do
  STET_CORES=$cores "$work/demo" > "$work/printed"
  diff "$work/expected" "$work/printed"
done
