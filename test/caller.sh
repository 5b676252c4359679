#!/bin/sh
# README.md's example works in a project of its own. That project isn't warned of a loop that may not
# end, and doesn't have to prove this package's claims, which would take it minutes. A `must` line
# here, or a `proved require` on a `pub` function, could make it.
set -e
package=$PWD
work=$(mktemp -d)
trap 'rm -r "$work"' EXIT

cd "$work"
stet new . tool empty
rm -f src/*.tests
sed -n '/^```stet/,/^```$/p' "$package/README.md" | grep -v '```' > src/main.stet
{ stet add "$package" games/sixtyfour && stet prove; } > printed 2>&1 || { cat printed; exit 1; }
if grep -E 'may not terminate|^Proved' printed; then exit 1; fi
