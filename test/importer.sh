#!/bin/sh
# Adds the package to a new project, and runs README.md's examples there. It releases the first and
# the last, because an importer proves some of the package again, for its own value types and without
# our saved proofs. So its release can fail even though all of our own checks pass.
set -e
package=$(cd "$(dirname "$0")/.." && pwd)
project=$(mktemp -d)
trap 'rm -rf "$project"' EXIT
cd "$project"

# Prints the lines of README.md's nth block in this language.
block() {
  awk -v start='```'"$1" -v n="$2" '/^```/ { on = $0 == start && ++seen == n; next } on' \
    "$package/README.md"
}

release_and_run() {
  stet release >&2
  out/main
}

# Runs README.md's nth example by the command that follows, and compares what it prints.
check_example() {
  n=$1
  shift
  block stet "$n" > src/main.stet
  "$@" > printed.txt
  block text "$n" | diff - printed.txt
}

stet new . tool empty
stet add "$package" lab/tolerantmap > added.txt 2>&1 || { cat added.txt; exit 1; }
if grep 'unproved guard' added.txt; then exit 1; fi

check_example 1 release_and_run
check_example 2 stet run
check_example 3 release_and_run
