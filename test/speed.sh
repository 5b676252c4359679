#!/bin/sh
# Only optimized surveys are worth timing. On one core, the other scripts disturb the times less.
. optimized_tests/build.sh
STET_CORES=1 "$work/tests" blocks
