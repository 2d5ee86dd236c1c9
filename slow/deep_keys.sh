#!/bin/sh
# Checks that the deepest tree fits on Wasm's stack, which is far smaller than a native program's.
# These keys overflowed it before the tree's height had a limit. It takes about a minute.
#
# The test is written to a file of its own so that the gate doesn't run it.
set -e
cd "$(dirname "$0")/.."
file=tests/deep_keys.tests
trap 'rm -f "$file"' EXIT

cat > "$file" <<'END'
import tolerantmap { TolerantMap }

test "keys that each stand out in a different component don't overflow the stack" {
  set_time_limit(500s)
  size = 4200
  keys = List.filled_by(size, i => List.filled_by(size, axis => if axis == i { 1.0 } else { 0.0 }))
  var map = TolerantMap<Int>.new(List.filled(size, 0.25))
  for n, key in keys { _ = map.insert(key, n) }
  expect map.entry_count() == size and map.find(List.filled(size, 0.0)) is none
  for id in map.reading_ids() { _ = map.withdraw(id) }
  expect map.entry_count() == 0
}
END

stet test "$file" --wasm
