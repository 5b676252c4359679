#!/bin/sh
# Millions of careful games are only quick enough when they're optimized.
set -e
work=$(mktemp -d)
trap 'rm -r "$work"' EXIT

stet build bench/odds.stet -o "$work/odds"
"$work/odds"
