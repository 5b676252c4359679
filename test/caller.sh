#!/bin/sh
# README.md's examples work in a project of their own. That project isn't warned of a loop that may
# not end, and doesn't have to prove this package's claims, which would take it minutes. A `must`
# line here, or a `proved require` on a `pub` function, could make it.
set -e
package=$PWD
work=$(mktemp -d)
trap 'rm -r "$work"' EXIT

# Prints one of README.md's blocks, by its language and its number among those.
block() {
  awk -v kind="$1" -v n="$2" '/^```/ { shown = $0 ~ kind && ++seen == n; next } shown' "$package/README.md"
}

cd "$work"
stet new . tool empty
rm -f src/*.tests
block stet 1 > src/main.stet
stet add "$package" games/sixtyfour > printed 2>&1 || { cat printed; exit 1; }
for number in 1 2; do
  block stet $number > src/main.stet
  stet prove >> printed 2>&1 || { cat printed; exit 1; }
done
if grep -E 'may not terminate|^Proved' printed; then exit 1; fi

# Naming both players as random changes nothing that the first example prints.
block stet 1 |
  sed 's/seed: 1 }/seed: 1, styles: sixtyfour.Styles { first: :random, second: :random } }/' > src/main.stet
grep -q ':random' src/main.stet
stet build -o named
./named > printed
block text 1 | diff - printed

# Nor does a supply that's too large to run out.
for stones in 21 1_000_000; do
  block stet 1 |
    sed "s/gravity(),/gravity(), supply: sixtyfour.Supply { first: $stones, second: $stones },/" > src/main.stet
  grep -q 'Supply' src/main.stet
  stet build -o supplied
  ./supplied > printed
  block text 1 | diff - printed
done
