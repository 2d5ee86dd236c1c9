# tolerantmap

This Stet package is a map for measured numeric keys, such as coordinates and instrument readings, that ought to be equal but differ in their last digits. You set a tolerance for each component of a key. A reading joins the entry whose *representative* is the nearest within tolerance, or else begins an entry and becomes its representative. Representatives never move, so a chain of close values can't drift into one entry.

## Using it
Add it to your project with `stet add PATH lab/tolerantmap`, where PATH is this folder and `lab` is any scope that you like.

```stet
import lab/tolerantmap { TolerantMap }

fn main() {
  // A key is a temperature, give or take 0.5, and a pressure, give or take 2.
  var map = TolerantMap<Text>.new([0.5, 2.0])
  first = map.insert([20.0, 1013.0], "08:00")
  _ = map.insert([20.75, 1013.0], "09:00")  // This is too warm, so it begins a second entry.

  third = map.insert([20.25, 1014.0], "10:00")  // Both are in reach, and the first is nearer.
  if third.outcome is :ambiguous(ids) { Console.print("{ids.size} entries were eligible") }
  for reading in map.readings_of(first.entry) { Console.print("{reading.value} {reading.key}") }

  _ = map.withdraw(third.reading)
  _ = map.regroup([1.0, 2.0])
  Console.print("{map.reading_count()} readings in {map.entry_count()} entry")
}
```
```text
2 entries were eligible
08:00 [20, 1013]
10:00 [20.25, 1014]
2 readings in 1 entry
```
`stet run demo/main.stet` runs a longer example.

| Call | What it does |
|-|-|
| `TolerantMap<V>.new(limits)`, `new_with_kinds(kinds)` | Make an empty map, with a plain limit or a `Kind` for each of one or more components. |
| `insert(key, value)` | Adds a reading, and returns its id, its entry's id and an outcome. That's `:created`, `:joined`, or `:ambiguous(ids)` with every eligible entry, nearest first. |
| `find(key)` | Returns the entry that the key would join, if any. |
| `eligible(key)` | Returns every entry whose representative is within tolerance, nearest first. |
| `withdraw(id)` | Takes a reading out and returns it. The representative stays until the entry's last reading goes. |
| `move(reading, entry)` | Moves a reading, and returns the entry that it came from. |
| `regroup(limits)`, `regroup_with_kinds(kinds)` | Group all the readings again under a new tolerance, and return where each went, oldest first. |
| `reading(id)`, `readings_of(entry)` | Return one reading, or an entry's readings oldest first. Each has its `entry`, and its `key` and `value` exactly as you gave them. |
| `entry(id)` | Returns an entry, with its `representative`, its `size()` and the ids of its `readings()`. |
| `entry_ids()`, `reading_ids()`, `entry_count()`, `reading_count()` | List the ids oldest first, or count them. |
| `tolerance()` | Returns each component's `Kind`. |

A key that has the wrong size, isn't finite or has too large a count fails with a `KeyError`. A bad tolerance fails with a `ToleranceError`, which names the first bad component. A refused `insert` doesn't hand its value back, so if the value can't be copied, check the key with `find` first.

**An id means something only in its own map.** Ids are plain counts, so withdrawing or moving another map's id acts on whichever reading has that number. **A copy is another map,** so if you go back to a saved copy, throw away the ids that you got since. It will give them to other readings.

## Kinds of tolerance
Each kind gives two numbers a *gap* and an *allowance*. Two keys are within tolerance if no component's gap is more than its allowance.

| Kind | Gap | Allowance |
|-|-|-|
| `:plain(limit)` | Their difference. | The limit. |
| `:relative(fraction, floor)` | Their difference. | The fraction times the smaller absolute value, or the floor if that's larger. |
| `:circular(period, limit)` | The shorter way round. Each number is first moved by whole periods, exactly, to be at least minus half the period and less than half of it. | The limit. |
| `:stepped(step, steps)` | The difference between their counts. A count is the number divided by the step, rounded to a whole number, with halves away from zero. | The whole number `steps`. |

Every setting must be finite and not negative. A period and a step must be above 0, and a fraction at most 1.

```stet
import lab/tolerantmap { Kind, TolerantMap }

// Prints the entries that some keys of one component make.
fn show(kind: Kind, keys: [F64]) {
  var map = TolerantMap<Int>.new_with_kinds([kind])
  for at, key in keys { _ = map.insert([key], at) }
  groups = map.entry_ids().map(id => map.readings_of(id).map(reading => reading.key[0]))
  Console.print("{kind.name}: {groups}")
}

fn main() {
  show(:plain(limit: 0.5), [20.0, 20.5, 21.0])
  show(:relative(fraction: 0.01, floor: 0.0), [100.0, 101.0, 1_000_000.0, 1_009_000.0])
  show(:circular(period: 360.0, limit: 2.0), [180.0, -180.0, 359.0, 1.0, 721.0])
  show(:stepped(step: 0.1, steps: 1), [1.0, 1.1, 1.14, 1.16])

  // Kinds can be mixed. A key here is a resistance and an hour of the day.
  var map = TolerantMap<Text>.new([1.0, 1.0])
  _ = map.insert([4700.0, 23.5], "late")
  _ = map.insert([4730.0, 0.25], "early")
  _ = map.regroup_with_kinds([:relative(0.01, 0.0), :circular(24.0, 1.0)])
  Console.print("{map.entry_count()} entry under {map.tolerance()}")
}
```
```text
plain: [[20, 20.5], [21]]
relative: [[100, 101], [1000000, 1009000]]
circular: [[180, -180], [359, 1, 721]]
stepped: [[1, 1.1, 1.14], [1.16]]
1 entry under [relative(0.01, 0), circular(24, 1)]
```

A component's *share* is its gap divided by its allowance, or 0 where the allowance is 0. To find the nearer of two representatives, the map compares their largest shares, then their second largest, and so on, whichever components those came from. The first difference decides, and if there's none, the older representative wins.

- **Gaps and shares are worked out in F64.** So 1.1 isn't within a plain 0.1 of 1.0, gaps that tie as decimals may not tie as floats, and gaps that differ only in their last digit may tie. Leave a little room in a limit, or use a stepped component, whose counts are subtracted exactly.
- **A circular component can't be stepped too.** With period 360 and limit 0.1, 0 and 359.9 make two entries. Use a limit of 0.1001, or round your keys to whole tenths, with period 3600 and limit 1.
- **A decimal halfway between steps may round either way.** With a step of 0.1, 0.15 counts as 1 and 0.25 as 3. A decimal that's a whole number of steps is counted as that number, if the step is at least 1e-300.
- **A count can be at most 2^50 in absolute value.** A key with a larger one is refused, in lookups too. So is a regrouping that would give a reading one, and it names the oldest such reading and its component. Put larger whole numbers, such as timestamps in microseconds, in a plain component, which holds them exactly up to 2^53.
- **A floor of 0 lets only zero match zero.** Give a floor if readings may be near 0.

## Regrouping
An insert reports only the entries that are there at the time, and never moves an earlier reading. With limit 2, insert 0, 1.9 and 2.1, and the 1.9 stays with 0. Regrouping under the same tolerance, by `map.regroup_with_kinds(map.tolerance())`, puts it with 2.1 and reports it as ambiguous. A regrouping has two steps:
1. Taken oldest first, a reading begins an entry if no representative so far is within tolerance.
2. Every other reading joins the nearest of all those representatives, even one that a later reading began.

Readings keep their ids, and entries get new ones. Any component's kind may change, and `regroup` makes them all plain. **Every regrouping forgets moves,** and representatives whose readings were withdrawn.

## Moving a reading
You can move a reading to any entry whose representative is within tolerance, though inserts and lookups still go by the nearest.

```stet
import lab/tolerantmap { TolerantMap }

fn main() {
  // A key is a part's weight, give or take 2.
  var map = TolerantMap<Text>.new([2.0])
  _ = map.insert([100.0], "Monday")
  _ = map.insert([103.0], "Tuesday")
  unsure = map.insert([101.0], "Wednesday")
  far = map.insert([110.0], "Thursday")

  // The logbook says that Wednesday's part was the second of the two that were eligible.
  if unsure.outcome is :ambiguous(ids) {
    from = map.move(unsure.reading, ids[1])
    Console.print("moved from entry {from} to entry {ids[1]}")
  }

  for id in map.entry_ids() {
    Console.print("entry {id}: {map.readings_of(id).map(reading => reading.value).join(", ")}")
  }

  _ = map.move(unsure.reading, far.entry) catch e { Console.print("refused: {e}") }
}
```
```text
moved from entry 0 to entry 1
entry 0: Monday
entry 1: Tuesday, Wednesday
entry 2: Thursday
refused: reading 2 isn't within tolerance of entry 2's representative
```
A refused move fails with a `MoveError`, which is the first that applies of `:no_such_reading`, `:no_such_entry` and `:out_of_tolerance`. The reading that began an entry can't move to another, since no two representatives are that close. An entry goes when its last reading moves out, and moving a reading to its own entry changes nothing.

## Speed and memory
With up to a million readings of 1 to 16 components, an insert usually takes a few microseconds at most, and a lookup less. A move or a withdrawal takes no longer in a crowded entry. A regrouping takes up to about twice as long as inserting the same readings. Inserts can take tens of microseconds with many circular components whose readings lie where the circle closes, or with circular numbers that are hundreds of powers of ten above their period.

**A million entries of three components take about 410 MB,** and eight million take 3.1 GB. A regrouping nearly doubles that while it runs. Now and then one insert or withdrawal rebuilds the map's search tree, which **pauses for about 0.4 s at a million entries,** and 5 s at eight million.

Two kinds of key are much slower, though their answers are still right:
- **Many components, each spread evenly over only a few tolerances,** make a lookup compare much of the map. Filling it can then take time that grows with the square of its size.
- **Keys that each stand out in a different component** take about 3 ms to insert among 1,000 of them. Beyond that, a lookup may compare them one by one.

**With slow keys, a regrouping can take far more than twice as long as inserting did,** since it looks every reading up again, even those that came while the map was small. With 16 components, 120,000 readings that went in within a second took a minute to regroup.

## What's proved
These hold for any mix of kinds, after any inserts, withdrawals, moves and regroupings.
- Every reading is in exactly one entry, within tolerance of its representative. No entry is empty, and no two representatives are within tolerance of each other.
- Inserts, lookups, moves and regroupings choose, rank and report entries as this page says. Right after a regrouping, `find` and `eligible` agree with what it reported.
- Neither an insert nor a regrouping passes over an eligible representative that has a smaller share in one component and a larger share in none.
- Readings keep their ids, keys and values. An insert, a withdrawal or a move changes no other reading, and no remaining representative. A reading can be moved straight back if its old entry is still there.
- A map never uses an id twice, and its lists and counts agree with what it holds.
- A call is refused exactly when it breaks a rule above, or is a regrouping that would change the number of components. A refused call leaves the map as it was.
- How two keys compare doesn't change if you swap them, reorder their components along with the tolerance's, or replace a number by one with the same count or the same place on its circle.
- Every call ends, and none panics unless it runs out of memory, stack or its 2^63 ids. `stet add` reports five calls of `panic`, but only the one for ids can be reached. The search tree is at most 1,024 levels deep, and your program has to leave enough stack for that.

The proofs are about F64 arithmetic, and maps whose values are Texts. They start from a circular number's place on its circle, and don't cover finding it.

## What's only tested
- Other types of value work too, including records that own memory and a type that can't be copied. The tests compare the map with a slow model.
- A circular number's place on its circle is found exactly, so numbers that are whole periods apart are treated alike.
- A decimal that's a whole number of steps is counted as that number, or refused.
- A whole map, and not just a pair of keys, gives the same answers when its components are reordered, or its numbers are whole periods apart or have the same counts.
- A refused key or tolerance gives the right error and names the right component and reading, and every error has the right message.
- The search tree stays shallow for ordinary keys, and a lookup reads little of it. No speed is proved.
- The deepest tree fits in Wasm's small stack.
- A new project can add the package, run the three examples above, and release the first and the last.

## Running the checks
Run these in this folder. They take a few minutes in all.
```sh
stet prove --thorough           # This runs the proofs.
stet test --thorough --scripts  # This runs the tests, the benchmarks and the examples above.
sh slow/deep_keys.sh            # This runs the slow test of Wasm's stack.
```
To see a benchmark's times, run `stet build test/benchmark.stet -o tmp/benchmark && tmp/benchmark`. The other two are beside it.
