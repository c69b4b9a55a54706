#!/bin/sh
# Adds the package to a new program, as a caller would, and runs README.md's example there. Adding
# proves the package again, without proofs/found, and reports whatever could panic or hang.
set -eu

package=$PWD
scratch=$(mktemp -d)
trap 'rm -rf "$scratch"' EXIT

stet new "$scratch/caller" tool empty > /dev/null
cd "$scratch/caller"

stet add "$package" local/coarse > ../report 2>&1 || { cat ../report; exit 1; }
if grep -E 'panic|guard|terminate' ../report; then exit 1; fi

sed -n '/^```stet$/,/^```$/p' "$package/README.md" | grep -v '^```' > src/main.stet
stet run src/main.stet > ../printed
diff - ../printed <<'END'
a, i, e, c, g, b, d, f, h
[4, 3] leaves 2
[2, 1] leaves 0
2 leaves 5
END
