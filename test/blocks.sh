#!/bin/sh
# Only optimized surveys are worth timing.
set -e
work=$(mktemp -d)
trap 'rm -r "$work"' EXIT

stet build bench/blocks.stet -o "$work/blocks"

# On one core, the other scripts disturb the times less.
STET_CORES=1 "$work/blocks"
