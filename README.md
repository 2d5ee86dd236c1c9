# tolerantmap

A Stet package: a map for measured numeric keys, which treats nearby readings as one entry. You set a tolerance for each component of a key. A reading joins the nearest *representative* within tolerance, or becomes a new one. Representatives never move, so a chain of close values can't drift into one entry.

Add it to your project with `stet add PATH lab/tolerantmap`, where PATH is this folder and `lab` is any scope that you like.

```stet
import lab/tolerantmap { TolerantMap }

fn main() {
  // A key is a temperature, give or take 0.5, and a pressure, give or take 2.
  var map = TolerantMap<Text>.new([0.5, 2.0])
  first = map.insert([20.0, 1013.0], "08:00")
  _ = map.insert([20.75, 1013.0], "09:00")  // This is too warm, so it begins a second entry.

  third = map.insert([20.25, 1014.0], "10:00")  // Both are in reach, and the first is nearer.
  if third.outcome is :ambiguous(ids) { Console.print("{ids.size} entries were eligible") }
  for reading in map.readings_of(first.entry) { Console.print("{reading.value} {reading.key}") }

  _ = map.withdraw(third.reading)
  _ = map.regroup([1.0, 2.0])
  Console.print("{map.reading_count()} readings in {map.entry_count()} entry")
}
```
```text
2 entries were eligible
08:00 [20, 1013]
10:00 [20.25, 1014]
2 readings in 1 entry
```
demo/main.stet is a longer example, which you can try with `stet run demo/main.stet`.

| Call | What it does |
|-|-|
| `TolerantMap<V>.new(tolerance)` | Makes an empty map. A tolerance has one or more components, each finite and not negative. |
| `insert(key, value)` | Adds a reading. Returns its id, its entry's id and an outcome: `:created`, `:joined`, or `:ambiguous(ids)` with every eligible entry, nearest first. |
| `find(key)` | Returns the entry that the key would join, if any. |
| `eligible(key)` | Returns every entry whose representative is within tolerance, nearest first. |
| `withdraw(id)` | Takes a reading out and returns it. The representative stays until the entry's last reading goes. |
| `regroup(tolerance)` | Places all the readings again, oldest first, and returns where each went, as `insert` does. Readings keep their ids, and entries get new ones. |
| `reading(id)`, `readings_of(entry)` | Return one reading, or an entry's readings oldest first, each with its original `key`, its `value` and its `entry`. |
| `entry(id)` | Returns an entry, with its `representative`, its `size()` and the ids of its `readings()`. |
| `entry_ids()`, `reading_ids()` | Return the ids, oldest first. |
| `entry_count()`, `reading_count()`, `tolerance()` | Describe the map. |

A key that isn't finite, or has the wrong number of components, fails with a `KeyError`, and a bad tolerance fails with a `ToleranceError`.

**An id means something only in its own map.** Ids are plain counts and aren't tagged, so withdrawing another map's id removes whichever reading has that number.

## Close and nearest
- Two keys are **within tolerance** if no component differs by more than its tolerance. A tolerance of 0 asks for equal numbers.
- Each component has a **share**, which is its gap divided by its tolerance, or 0 where the tolerance is 0. So components may have different units.
- To tell which of two representatives is **nearer**, compare their largest shares, then their second largest, and so on, whichever components those came from. The first difference decides, and the smaller is nearer. With a tolerance of [2, 2], the key [2, 2] is nearer to [4, 2] (shares 1 and 0) than to [0, 0] (1 and 1). If all the shares are equal, the older representative wins.
- Gaps and shares are worked out in F64, as `is_near` is. So 1.1 is not within 0.1 of 1.0, since those floats differ by 0.10000000000000009. Leave a little room if a gap may equal the tolerance.
- Nor is a tie in decimals always a tie in F64. A key of 0.3 is nearer to 0.1 than to 0.5, whichever is older.
- Keys in whole units cure both the missed neighbors and the ties, since F64 subtracts whole numbers exactly, up to 2^53. For tenths, give each component as `(x * 10.0).round()`, and the tolerance in tenths too. Then 1.0 and 1.1 become 10 and 11, which are within a tolerance of 1. And 0.3 becomes 3, which is equally near to 1 and 5, so it joins the older.

## What's proved
- Every reading lies within tolerance of its representative, and no two representatives lie within tolerance of each other. That holds after any inserts, withdrawals and regroupings.
- Each reading in the map belongs to exactly one entry, and no entry is empty.
- An inserted reading joins the nearest representative within tolerance, or the older of two as near, and becomes a new one only if there's none. The outcome is `:ambiguous` exactly when several were eligible, and lists them all. `find` and `eligible` rank entries in the same way.
- `regroup` places the readings oldest first, each by that same rule, among the entries that the readings before it began. The list that it returns has every reading once, with the entry that it's now in and every ambiguity.
- Every component counts toward nearest, and age decides only between representatives whose shares, taken largest first, are all equal. Neither `insert` nor `regroup` puts a reading with a representative when another eligible one is as near in every component and nearer in one, by their shares.
- Listing the components in another order, in the tolerance and both keys alike, changes neither whether two keys are within tolerance nor their shares, taken largest first.
- `insert` keeps the key and value as given, and `withdraw` hands them back. Neither moves a representative or changes another reading. `regroup` keeps every reading's id, key and value.
- No id is used twice. A later reading or entry has a larger id, and the id of a withdrawn reading or a dissolved entry never finds anything again, whatever calls follow.
- `entry_ids` and `reading_ids` list each id once, oldest first, and the counts agree with them. `readings_of` and an entry's `readings()` list exactly that entry's readings, oldest first, and its `size()` counts them.
- A key is refused exactly when it isn't finite or has the wrong size, and a refused key or tolerance changes nothing. Nor does withdrawing a reading that isn't there.
- Every call in the table ends, and none panics, unless it runs out of memory or uses up its 2^63 ids, which it never skips. No recursion goes through more than 1,024 levels of the tree, whatever the keys.

### Where the proofs stop
- They're checked for maps whose values are Ints or Texts. The laws about several calls in proved.stet, which include that calls end and don't panic, are checked for Texts.
- "Within tolerance" and "nearest" mean the F64 arithmetic above, and not exact arithmetic.
- `stet add` reports three calls of `panic`. One is for running out of ids, and the other two are proved never to be reached.
- Your program has to leave enough stack for those 1,024 levels. That they fit in Wasm's small stack is only tested, by slow/deep_keys.sh, which the gate doesn't run.

### What's only tested
- Other types of value: records that own memory, and a type that can't be copied. The tests compare the map with a slow model (tests/model.tests).
- That a whole map gives the same groups and rankings when its components are listed in another order (tests/nearest.tests). The proof is about one pair of keys.
- Which error a refusal gives, and its message.
- That the tree stays shallow for ordinary keys, and that a lookup reads little of it where groups of keys lie more than a tolerance apart. No speed is proved.
- That a new project can add the package, and release and run the example above (test/importer.sh).

## Speed
Representatives are kept in a k-d tree that rebalances itself. In test/benchmark.stet, with up to a million readings of 1 to 16 components, an insert takes about 0.1 to 10 µs on average and a lookup up to about 1.5 µs. Now and then one insert or withdrawal rebuilds the whole tree, which takes about 0.3 s for a million entries.

When two eligible representatives tie in their largest share, the shares of all the eligible ones are sorted. With two or three components that costs little. Otherwise it adds about 0.2 µs for each eligible entry with 16 components, and 3 µs with 256.

Two kinds of key are much slower:
- **Many components, each spread evenly over only a few tolerances.** A lookup then compares much of the map, so filling it can take time that grows with the square of its size. With 16 components that span 4 tolerances, a lookup among 170,000 entries takes about 200 µs. With 32 that span 2, one among 14,000 takes about 450 µs.
- **Keys that each stand out in a different component.** An insert takes about 3 ms among 1,000 of them. Beyond that the tree stops growing deeper, and a lookup may compare the rest one by one.
