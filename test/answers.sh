#!/bin/sh
# The largest boards and millions of games are only quick enough when they're optimized.
. optimized_tests/build.sh
"$work/tests" large odds margins
