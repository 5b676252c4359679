#!/bin/sh
# Only optimized surveys are worth timing.
set -e
work=$(mktemp -d)
trap 'rm -r "$work"' EXIT

stet build bench/blocks.stet -o "$work/blocks"
"$work/blocks"
