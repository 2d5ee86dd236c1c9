#!/bin/sh
# Adds the package to a new project, and releases and runs README.md's example there. An importer
# proves some of the package again, for its own value types and without our saved proofs, so its
# release can fail even though all of our own checks pass.
set -e
package=$(cd "$(dirname "$0")/.." && pwd)
project=$(mktemp -d)
trap 'rm -rf "$project"' EXIT
cd "$project"

# Prints the lines of README.md's block in this language.
block() { sed -n '/^```'"$1"'$/,/^```$/p' "$package/README.md" | grep -v '^```'; }

stet new . tool empty
stet add "$package" lab/tolerantmap > added.txt 2>&1 || { cat added.txt; exit 1; }
if grep 'unproved guard' added.txt; then exit 1; fi

block stet > src/main.stet
stet release
block text > expected.txt
out/main | diff expected.txt -
