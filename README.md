# tolerantmap

A Stet package: a map for measured numeric keys, which treats nearby readings as one entry. You set a tolerance for each component of a key. A reading joins the nearest *representative* within tolerance, or becomes a new one. Representatives never move, so a chain of close values can't drift into one entry.

Add it to your project with `stet add PATH lab/tolerantmap`, where PATH is this folder and `lab` is any scope that you like.

```stet
import lab/tolerantmap { TolerantMap }

fn main() {
  // A key is a temperature, give or take 0.5, and a pressure, give or take 2.
  var map = TolerantMap<Text>.new([0.5, 2.0])
  first = map.insert([20.0, 1013.0], "08:00")
  _ = map.insert([20.75, 1013.0], "09:00")  // This is too warm, so it begins a second entry.

  third = map.insert([20.25, 1014.0], "10:00")  // Both are in reach, and the first is nearer.
  if third.outcome is :ambiguous(ids) { Console.print("{ids.size} entries were eligible") }
  for reading in map.readings_of(first.entry) { Console.print("{reading.value} {reading.key}") }

  _ = map.withdraw(third.reading)
  _ = map.regroup([1.0, 2.0])
  Console.print("{map.reading_count()} readings in {map.entry_count()} entry")
}
```
```text
2 entries were eligible
08:00 [20, 1013]
10:00 [20.25, 1014]
2 readings in 1 entry
```
demo/main.stet is a longer example, which you can try with `stet run demo/main.stet`.

| Call | What it does |
|-|-|
| `TolerantMap<V>.new(limits)` | Makes an empty map, with a plain limit for each of one or more components. |
| `TolerantMap<V>.new_with_kinds(kinds)` | The same, with a `Kind` for each component, in any mix. |
| `insert(key, value)` | Adds a reading. Returns its id, its entry's id and an outcome: `:created`, `:joined`, or `:ambiguous(ids)` with every entry that's eligible at the time, nearest first. |
| `find(key)` | Returns the entry that the key would join, if any. |
| `eligible(key)` | Returns every entry whose representative is within tolerance, nearest first. |
| `withdraw(id)` | Takes a reading out and returns it. The representative stays until the entry's last reading goes. |
| `move(reading, entry)` | Moves a reading to any entry whose representative is within tolerance, nearest or not. Returns the entry that it came from. |
| `regroup(limits)`, `regroup_with_kinds(kinds)` | Groups all the readings again (see below), and returns each one's id, entry and outcome, oldest first. Readings keep their ids, entries get new ones, and moves are forgotten. Any component's kind may change, and a list of numbers makes them all plain. |
| `reading(id)`, `readings_of(entry)` | Return one reading, or an entry's readings oldest first, each with its original `key`, its `value` and its `entry`. |
| `entry(id)` | Returns an entry, with its `representative`, its `size()` and the ids of its `readings()`. |
| `entry_ids()`, `reading_ids()` | Return the ids, oldest first. |
| `entry_count()`, `reading_count()` | Count them. |
| `tolerance()` | Returns each component's `Kind`, as `new_with_kinds` and `regroup_with_kinds` take them. |

A key that has the wrong number of components, isn't finite, or has too large a count (see below) fails with a `KeyError`. A bad tolerance fails with a `ToleranceError`, which names the first bad component.

**An id means something only in its own map.** Ids are plain counts and aren't tagged, so withdrawing another map's id removes whichever reading has that number.

**A copy is another map,** which shares only the ids that were given out before it was made. So if you go back to a saved copy, throw away the ids that you got since. With limit 2, insert 0, save a copy, and insert 50. Restore the copy and insert 90, and it gets the id that 50 had. Withdrawing by that id now removes 90.

## Kinds of tolerance
Each kind gives two numbers a *gap* and an *allowance*.

| Kind | Gap | Allowance |
|-|-|-|
| `:plain(limit)` | Their difference. | The limit. |
| `:relative(fraction, floor)` | Their difference. | The fraction times the smaller absolute value, or the floor if that's larger. |
| `:circular(period, limit)` | The shorter way round. Each number is first moved by whole periods, exactly, to be at least minus half the period and less than half of it. | The limit. |
| `:stepped(step, steps)` | The difference between their counts. A count is the number divided by the step, rounded to a whole number, with halves away from zero. | The whole number `steps`. |

```stet
import lab/tolerantmap { Kind, TolerantMap }

// Prints the entries that some keys of one component make.
fn show(kind: Kind, keys: [F64]) {
  var map = TolerantMap<Int>.new_with_kinds([kind])
  for at, key in keys { _ = map.insert([key], at) }
  groups = map.entry_ids().map(id => map.readings_of(id).map(reading => reading.key[0]))
  Console.print("{kind.name}: {groups}")
}

fn main() {
  show(:plain(limit: 0.5), [20.0, 20.5, 21.0])
  show(:relative(fraction: 0.01, floor: 0.0), [100.0, 101.0, 1_000_000.0, 1_009_000.0])
  show(:circular(period: 360.0, limit: 2.0), [180.0, -180.0, 359.0, 1.0, 721.0])
  show(:stepped(step: 0.1, steps: 1), [1.0, 1.1, 1.14, 1.16])

  // Kinds can be mixed. A key here is a resistance and an hour of the day.
  var map = TolerantMap<Text>.new([1.0, 1.0])
  _ = map.insert([4700.0, 23.5], "late")
  _ = map.insert([4730.0, 0.25], "early")
  _ = map.regroup_with_kinds([:relative(0.01, 0.0), :circular(24.0, 1.0)])
  Console.print("{map.entry_count()} entry under {map.tolerance()}")
}
```
```text
plain: [[20, 20.5], [21]]
relative: [[100, 101], [1000000, 1009000]]
circular: [[180, -180], [359, 1, 721]]
stepped: [[1, 1.1, 1.14], [1.16]]
1 entry under [relative(0.01, 0), circular(24, 1)]
```
Readings and representatives come back exactly as you gave them, never moved or rounded.

- Every setting must be finite and not negative. A period and a step must be above 0, and a fraction at most 1.
- **A floor of 0 lets only zero match zero.** Give a floor if readings may be near 0.
- **A decimal halfway between steps may round either way,** since the division is in F64. With a step of 0.1, 0.15 counts as 1 and 0.25 as 3.
- **A count can be at most 2^50 (1,125,899,906,842,624) in absolute value.** Up to there, a decimal that's a whole number of steps is counted as that number, if the step is at least 1e-300. A key with a larger count is refused, in lookups too. A regrouping that would give one of the map's readings such a count is refused, and names the oldest of them and its component.
- Larger whole numbers, such as timestamps in microseconds, can go in a plain component. An F64 holds them exactly up to 2^53.

## Close and nearest
- Two keys are **within tolerance** if no component's gap is more than its allowance. A plain limit of 0 asks for equal numbers.
- Each component has a **share**, which is its gap divided by its allowance, or 0 where the allowance is 0. So components may have different units, and different kinds.
- To tell which of two representatives is **nearer**, compare their largest shares, then their second largest, and so on, whichever components those came from. The first difference decides, and the smaller is nearer. With a tolerance of [2, 2], the key [2, 2] is nearer to [4, 2] (shares 1 and 0) than to [0, 0] (1 and 1). If all the shares are equal, the older representative wins.
- Gaps and shares are worked out in F64, as `is_near` is. So 1.1 is not within a plain 0.1 of 1.0, since those floats differ by 0.10000000000000009. Leave a little room if a gap may equal the allowance.
- Nor is a tie in decimals always a tie in F64. With a limit of 0.25, a key of 0.3 is nearer to 0.1 than to 0.5, whichever is older.
- A stepped component cures both the missed neighbors and the ties, since counts are subtracted exactly. With a step of 0.1, 1.0 and 1.1 count as 10 and 11, which are 1 step apart. And 0.3 counts as 3, which is equally near to 1 and 5, so it joins the older.
- **A circular component can't be stepped too.** With period 360 and limit 0.1, 0 and 359.9 make two entries. Leave a little room, as with a limit of 0.1001, or round your keys to whole units, such as tenths with period 3600 and limit 1.

## Inserting and regrouping
**An insert reports only the entries that are there at the time,** and never moves an earlier reading. With limit 2, insert 0, 1.9 and 2.1. The 1.9 joins 0 and isn't ambiguous, and it stays there when 2.1 begins a nearer entry.

Regrouping under the same tolerance, by `map.regroup_with_kinds(map.tolerance())`, catches the rest. Here it puts 1.9 with 2.1, and reports it as ambiguous with both. A regrouping has two steps:
1. Taken oldest first, a reading begins an entry if no representative so far is within tolerance. Its outcome is `:created`.
2. Every other reading joins the nearest of all those representatives that are within tolerance, even one that a later reading began. It's `:ambiguous` exactly when there are several.

So an entry's oldest reading needn't be the one that began it. Even under the same tolerance, regrouping forgets moves, and representatives whose readings were withdrawn.

## Moving a reading
When several entries were eligible, you may learn later that the reading belongs to another of them.

```stet
import lab/tolerantmap { TolerantMap }

fn main() {
  // A key is a part's weight, give or take 2.
  var map = TolerantMap<Text>.new([2.0])
  _ = map.insert([100.0], "Monday")
  _ = map.insert([103.0], "Tuesday")
  unsure = map.insert([101.0], "Wednesday")
  far = map.insert([110.0], "Thursday")

  // The logbook says that Wednesday's part was the second of the two that were eligible.
  if unsure.outcome is :ambiguous(ids) {
    from = map.move(unsure.reading, ids[1])
    Console.print("moved from entry {from} to entry {ids[1]}")
  }

  for id in map.entry_ids() {
    Console.print("entry {id}: {map.readings_of(id).map(reading => reading.value).join(", ")}")
  }

  _ = map.move(unsure.reading, far.entry) catch e { Console.print("refused: {e}") }
}
```
```text
moved from entry 0 to entry 1
entry 0: Monday
entry 1: Tuesday, Wednesday
entry 2: Thursday
refused: reading 2 isn't within tolerance of entry 2's representative
```
- A refused move fails with a `MoveError`, which is the first of these that applies: `:no_such_reading`, `:no_such_entry` and `:out_of_tolerance`.
- **A reading has to be within tolerance of its new representative.** So the reading that began an entry can't move to another, since no two representatives are that close.
- An entry goes when its last reading moves out, as after a withdrawal. Moving a reading to its own entry changes nothing.
- Inserts and lookups still go by the nearest representative, and **regrouping forgets every move.**

## What's proved
All of this holds for any mix of kinds, and what's said of `regroup` goes for `regroup_with_kinds` too.

After any inserts, withdrawals, moves and regroupings:
- Every reading lies within tolerance of its representative, and no two representatives lie within tolerance of each other.
- Each reading in the map belongs to exactly one entry, and no entry is empty.
- One map never uses an id twice, and a later reading or entry has a larger id. Once a reading or an entry has gone, its id never finds anything in that map again. A copy is another map.
- `entry_ids` and `reading_ids` list each id once, oldest first, and the counts agree with them. `readings_of` and an entry's `readings()` list exactly that entry's readings, oldest first, and its `size()` counts them.

Where a reading goes:
- An inserted reading joins the nearest representative within tolerance, or the older of two as near. It becomes a new one only if there's none. `find` and `eligible` rank entries in the same way.
- An insert's outcome is `:ambiguous` exactly when several entries were eligible, and lists them all, nearest first.
- `regroup` starts with no entries, and follows the two steps above. It returns every reading once, oldest first, with its new entry and any ambiguity.
- Right after a regrouping, every reading is in the entry that `find` gives for its key. It was reported as ambiguous exactly when `eligible` lists several entries, and with that list.
- Every component counts toward nearest. Neither `insert` nor `regroup` passes over an eligible representative that has a smaller share in one component and a larger share in none. Age decides only when all the shares, taken largest first, are equal.

When two keys are compared, none of these changes whether they're within tolerance, or how near they are:
- Which of them is the representative.
- Listing the components in another order, in the tolerance and both keys alike.
- Replacing a stepped number by one with the same count, or a circular number by one at the same place on the circle.

What each call keeps:
- `insert` keeps the key and value as given, and `withdraw` hands them back. `regroup` keeps every reading's id, key and value.
- `move` puts the reading in the chosen entry, with the same id, key and value, and returns the entry that it came from. It uses up no id.
- `insert`, `withdraw` and `move` change no other reading, and no remaining entry's representative.
- Moving a reading to its own entry changes nothing. A reading can always be moved straight back, if its old entry is still there.

What's refused:
- A key is refused exactly when it has the wrong size, isn't finite or has a count above 2^50 in absolute value.
- A tolerance is refused exactly when it's empty or has a bad setting. `regroup` also refuses one that has the wrong size, or that would refuse one of the map's readings.
- A move is refused exactly when the reading isn't in the map, the entry isn't, or the reading isn't within tolerance of the entry's representative. Its error is the first of those.
- A refused call leaves the map as it was, and so does withdrawing a reading that isn't there. But a refused `insert` doesn't hand its value back. If the value can't be copied, check the key with `find` first.

Every call in the table ends, and none panics, unless it runs out of memory or stack, or uses up its 2^63 ids, which it never skips.

### Where the proofs stop
- They're checked for maps whose values are Texts. Other types of value use the same code, and are tested.
- "Within tolerance" and "nearest" mean the F64 arithmetic above, and not exact arithmetic. So two gaps that differ only in their last digit may give equal shares, and then tie.
- The rules for a circular component are proved from each number's place on the circle. Finding that place is only tested, and so is the rule that numbers whole periods apart are treated alike.
- No recursion goes through more than 1,024 levels of the map's search tree, whatever the keys, but your program has to leave enough stack for those. That they fit in Wasm's small stack is only tested, by slow/deep_keys.sh, which the gate doesn't run.
- `stet add` reports five calls of `panic`. One is for running out of ids, and the other four are proved never to be reached.

### What's only tested
- Other types of value: records that own memory, and a type that can't be copied. The tests compare the map with a slow model (tests/model.tests).
- That a circular number's place on the circle is found exactly (kinds.tests).
- That a decimal that's a whole number of steps is counted as that number, or refused (tolerance.tests).
- That a whole map gives the same groups and rankings when its components are listed in another order, or its numbers are whole periods apart or have the same counts (tests/nearest.tests). The proofs are about one pair of keys.
- Which error a refused key or tolerance gives, which component and reading it names, and every error's message.
- That the tree stays shallow for ordinary keys, and that a lookup reads little of it where groups of keys lie more than a tolerance apart. No speed is proved.
- That a new project can add the package, release the first and last examples above, and run all three (test/importer.sh).

## Speed and memory
Representatives are kept in a k-d tree that rebalances itself. In test/benchmark.stet, with up to a million readings of 1 to 16 components, an insert takes about 0.1 to 10 µs on average and a lookup up to about 1.5 µs.

**A million entries of three components take about 410 MB,** with one reading each and Ints as values, and eight million take 3.1 GB. A regrouping nearly doubles that while it runs.

**The longest pause grows with the map.** Now and then one insert or withdrawal rebuilds the whole tree. The slowest insert took about 0.4 s on the way to a million entries, and 5 s on the way to eight million.

In test/benchmark_kinds.stet, a million relative, circular or stepped readings go in within about 1 to 2.5 s, also when they crowd the place where a circle closes or span twenty powers of ten. Two things cost more:
- Many circular components, each with some readings at that place and some elsewhere. An insert takes about 5 µs with 8 of them, and 25 µs with 16.
- Circular numbers that are hundreds of powers of ten above their period. An insert takes about 3 µs for 1e300 with a period of 360, and 40 µs with a period of 1e-300.

In test/benchmark_moves.stet, a move takes about 0.3 µs and a withdrawal about 0.2 µs, with a million readings in the two entries. A move doesn't search the tree, but does compare the key with one representative, so it costs more for very wide keys and for the huge circular numbers above.

In these benchmarks, a regrouping takes up to about twice as long as inserting the same readings, since each reading that doesn't begin an entry is looked up again among all the representatives.

When two eligible representatives tie in their largest share, the shares of all the eligible ones are sorted. With two or three components that costs little. Otherwise it adds about 0.2 µs for each eligible entry with 16 components, and 3 µs with 256.

Two kinds of key are much slower:
- **Many components, each spread evenly over only a few tolerances.** A lookup then compares much of the map, so filling it can take time that grows with the square of its size. With 16 components that span 4 tolerances, a lookup among 170,000 entries takes about 200 µs. With 32 that span 2, one among 14,000 takes about 450 µs. A regrouping pays that even for readings that were quick to insert, because they came while the map was small. With 16 components, 100,000 in the middle and then 20,000 spread over 4 tolerances took a minute.
- **Keys that each stand out in a different component.** An insert takes about 3 ms among 1,000 of them. Beyond that the tree stops growing deeper, and a lookup may compare the rest one by one.
