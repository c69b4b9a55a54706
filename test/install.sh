#!/bin/sh
# Adds the package to a new program, as a caller would, and runs README.md's examples there. Adding
# proves the package again, without proofs/found, and reports whatever could panic or hang.
set -eu

package=$PWD
scratch=$(mktemp -d)
trap 'rm -rf "$scratch"' EXIT

stet new "$scratch/caller" tool empty > /dev/null
cd "$scratch/caller"

stet add "$package" local/coarse > ../report 2>&1 || { cat ../report; exit 1; }
if grep -E 'panic|guard|terminate' ../report; then exit 1; fi

for example in 1 2 3 4; do
  awk -v wanted=$example '/^```/ { fences++; next } fences == 2 * wanted - 1' "$package/README.md" \
    > src/main.stet
  stet run src/main.stet >> ../printed
done

diff - ../printed <<'END'
a, i, e, c, g, b, d, f, h
After three picks, the worst distance is 2.
[4, 3] leaves 2
[2, 1] leaves 0
2 leaves 5
lowest: [17, 15, 8, 8]
balanced: [12, 12, 12, 12]
[5, 4, 0, 8, 2, 1, 3, 6, 7]
END
