#!/bin/sh
# Games on the largest boards are only quick enough when they're optimized.
set -e
work=$(mktemp -d)
trap 'rm -r "$work"' EXIT

stet build bench/large.stet -o "$work/large"
"$work/large"
