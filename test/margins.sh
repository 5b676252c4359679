#!/bin/sh
# Thousands of surveys are only quick enough when they're optimized.
set -e
work=$(mktemp -d)
trap 'rm -r "$work"' EXIT

stet build bench/margins.stet -o "$work/margins"
"$work/margins"
