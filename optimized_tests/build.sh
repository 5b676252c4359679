# A script sources this to build the tests in this folder, as the program "$work/tests".
set -e
work=$(mktemp -d)
trap 'rm -r "$work"' EXIT

stet build optimized_tests/main.stet -o "$work/tests"
