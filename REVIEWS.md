# Reviews

## 2027-01-07, at ac66553
**No bug found in the program.** One example in README.md said too much (see the end).

### What I tried
All of it was from new projects that added the package.
- 1,500 random runs of 900 inserts, lookups, withdrawals, moves and regroupings, against a separate model in Python that wraps circular numbers in exact fractions. They mixed all four kinds in 1 to 6 components, with many ties, gaps one float either side of the allowance, subnormal, huge and non-finite numbers, counts around 2^52, and missing ids. Every answer and error message agreed.
- 38 shapes of 50,000 to 200,000 keys, each inserted, regrouped, replaced one by one and withdrawn: sorted, zigzag, grids, spirals, sparse, heavy-tailed, all equal, and up to 32 angles at and away from a circle's seam. No phase took over 9 s, and most took under 3 s.
- Moving readings to and fro between entries of 1,000 to a million readings each. A move took under 0.4 µs at every size.
- Releasing README.md's second example, and a caller whose values are floats, records, optionals, other maps and a type that can't be copied. Both releases passed and ran correctly.

### For the owner to decide
These follow the rules as written, but could hurt a user. The worst is first.
1. **Regrouping undoes moves without saying so,** even under the same tolerance. With limit 2, insert 0, 3 and 1, move reading 2 to entry 1, and regroup with limit 2. Reading 2 is back with 0. It's reported as ambiguous, but nothing records which readings had been moved, so a caller who wants to keep a logbook's corrections has to store them elsewhere. The ticket asks for this.
2. **Another map's ids move the wrong reading.** Map A holds 0, 3 and 1, and map B holds 50, 90 and 90, both with limit 2. Moving B's reading 2 to B's entry 1, but calling it on A, succeeds and moves A's reading 2. README.md warns of this for `withdraw`, which likewise removes A's reading.
3. **A refused insert loses a value that can't be copied.** `insert([NaN], value)` takes the value, and the `KeyError` doesn't hand it back. Calling `find(key)` first avoids that, since it refuses the same keys.
4. **A reading can't be moved to an entry that's out of tolerance,** so the reading that began an entry can't be moved at all. With limit 2, insert 0 and 3: moving reading 1 to entry 0 is refused. This is NOTES.md's open question. I think that refusing is right, given SPEC.md.
5. **A decimal gap that equals the allowance may be missed, and circular components have no cure,** since one can't be stepped as well. With period 360 and limit 0.1, 0 and 359.9 make two entries. With limit 0, so do 0.1 and 360.1. So do 1.0 and 1.1, with a plain limit or a relative fraction of 0.1.
6. **Wide keys that span few tolerances take minutes.** With 32 components, each uniform in 0 to 2, and limits of 1, inserting 20,000 readings took 6 s, 40,000 took 24 s and 80,000 took 109 s. README.md names this case.

README.md's other gaps were as it says, and look harmless: halfway decimals in a stepped component, keys that each stand out in one component (2,000 in 3 s), and moving huge circular numbers (4 µs for 1e300 with a period of 360).

### A slip in README.md
It said that a key of 0.3 is nearer to 0.1 than to 0.5, "whichever is older". With limit 0.36, insert 0.5, 0.1 and 0.3, and the last joins 0.5. The two shares round to the same float, so the program is following README.md's rule for nearest. I corrected the example.

## 2027-01-07, second review, at c2a87e9
**No bug found.** I looked where the review above didn't, and left README.md's list of what's proved alone.

### What I tried
All but the last were from new projects that added the package.
- **Other targets.** 1,000 random runs of 600 inserts, withdrawals, moves and regroupings, with all four kinds and extreme numbers, gave the same output natively, in JavaScript and in Wasm. 2,100 keys that each stand out in one component, which is past the tree's depth limit, were inserted, copied, searched and partly withdrawn on all three, natively inside a task.
- **Importers.** A release passed and ran correctly with 14 types of value, through a generic caller. They included `()`, functions, a recursive variant, and types with a `where` or a claim. A caller with `must only panic explicitly` released too, and `stet prove deps` passed.
- **A map's own data.** I passed its keys, values, representatives and tolerance back into it, and changed a map and its copy separately. Nothing was lost or shared. Values of 10 MB slowed no call.
- **Long use.** Ten million readings went through a window of 10,000, with refusals and regroupings, in under 14 MB. Entries whose readings' ids lie a power of two apart were no slower than others.
- **1,600 random mixes** of 2 to 12 components and 60,000 readings, with tolerances that ignore a component, sentinel values, sensors that take turns, and streams that change halfway. Lookups used keys unlike the stored ones. No mix took over 1.1 s in all.
- **Noisy spectra** of 64 to 512 components, with one or two peaks. Inserting 30,000 to 50,000 took 1 to 21 s.
- The demo, slow/deep_keys.sh and the three benchmarks all ran cleanly, at about the speeds that README.md gives.

### For the owner to decide
These follow the rules as written, but could hurt a user. The worst is first.
1. **An ambiguity goes unreported if the second representative comes later, even by `regroup`.** With limit 2, insert 0, 1.9 and 2.1, and regroup with limit 2. No outcome is ambiguous, and 1.9 stays with 0, though 2.1 is far nearer. So a user who checks only the ambiguous readings against a logbook misses this one. Calling `eligible` on each reading's key finds it. NOTES.md's "reports every ambiguity" could be read as promising more.
2. **Going back to a copy of a map uses ids again.** With limit 2, insert 0, save a copy, and insert 50, which is reading 1. Restore the copy and insert 90, which is reading 1 too. Withdrawing by the id that was kept for 50 now removes 90. README.md warns of another map's ids, but a caller who undoes changes this way may think of it as the same map.
3. **A withdrawn reading's key goes on deciding the groups.** With limit 2, insert 0 and 2, withdraw the 0 as a mistake, and insert -2 and 2.5. The entries hold [2, -2] and [2.5]. Regrouping is the only cure while the entry has readings. It forgets moves, and can change every group: with limit 1.5 and the keys 0 to 999 in order, withdrawing 0 and regrouping left none of the 500 groups as it was.
4. **Near the limit of 2^52, a whole number of steps may be miscounted.** With a step of 0.01 and 0 steps allowed, 40000000000000.02 and 40000000000000.03 share an entry, though they're different floats and both are accepted. README.md warns only of decimals halfway between steps. I found such pairs only with counts above 2^51.
5. **A large map takes much memory, and its pauses grow with it.** A million entries of three components took 390 MB. Eight million took 3 GB, and one insert then took 4.4 s. README.md gives the pause for a million, and says nothing of memory.

Two more look harmless. With period 360 and limit 0, 180 and 179.99999999999997 share an entry, since their gap rounds to 0. And a map that has shrunk from two million readings to three still takes about 1 ms to copy.
