#!/bin/sh
# Adds the package to a new project, and runs README.md's examples there. It releases the first and
# the last, because an importer proves some of the package again, for its own value types and without
# our saved proofs. So its release can fail even though all of our own checks pass.
set -e
package=$(cd "$(dirname "$0")/.." && pwd)
project=$(mktemp -d)
trap 'rm -rf "$project"' EXIT
cd "$project"

# Prints the lines of README.md's nth block in this language.
block() {
  awk -v start='```'"$1" -v n="$2" '/^```/ { on = $0 == start && ++seen == n; next } on' \
    "$package/README.md"
}

stet new . tool empty
stet add "$package" lab/tolerantmap > added.txt 2>&1 || { cat added.txt; exit 1; }
if grep 'unproved guard' added.txt; then exit 1; fi

block stet 1 > src/main.stet
stet release
block text 1 > expected.txt
out/main | diff expected.txt -

block stet 2 > src/main.stet
block text 2 > expected.txt
stet run > printed.txt
diff expected.txt printed.txt

block stet 3 > src/main.stet
stet release
block text 3 > expected.txt
out/main | diff expected.txt -
