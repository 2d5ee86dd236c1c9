# Reviews

## 2027-01-07, at ac66553
**No bug found in the program.** One example in README.md said too much (see the end).

### What I tried
All of it was from new projects that added the package.
- 1,500 random runs of 900 inserts, lookups, withdrawals, moves and regroupings, against a separate model in Python that wraps circular numbers in exact fractions. They mixed all four kinds in 1 to 6 components, with many ties, gaps one float either side of the allowance, subnormal, huge and non-finite numbers, counts around 2^52, and missing ids. Every answer and error message agreed.
- 38 shapes of 50,000 to 200,000 keys, each inserted, regrouped, replaced one by one and withdrawn: sorted, zigzag, grids, spirals, sparse, heavy-tailed, all equal, and up to 32 angles at and away from a circle's seam. No phase took over 9 s, and most took under 3 s.
- Moving readings to and fro between entries of 1,000 to a million readings each. A move took under 0.4 µs at every size.
- Releasing README.md's second example, and a caller whose values are floats, records, optionals, other maps and a type that can't be copied. Both releases passed and ran correctly.

### For the owner to decide
These follow the rules as written, but could hurt a user. The worst is first.
1. **Regrouping undoes moves without saying so,** even under the same tolerance. With limit 2, insert 0, 3 and 1, move reading 2 to entry 1, and regroup with limit 2. Reading 2 is back with 0. It's reported as ambiguous, but nothing records which readings had been moved, so a caller who wants to keep a logbook's corrections has to store them elsewhere. The ticket asks for this.
2. **Another map's ids move the wrong reading.** Map A holds 0, 3 and 1, and map B holds 50, 90 and 90, both with limit 2. Moving B's reading 2 to B's entry 1, but calling it on A, succeeds and moves A's reading 2. README.md warns of this for `withdraw`, which likewise removes A's reading.
3. **A refused insert loses a value that can't be copied.** `insert([NaN], value)` takes the value, and the `KeyError` doesn't hand it back. Calling `find(key)` first avoids that, since it refuses the same keys.
4. **A reading can't be moved to an entry that's out of tolerance,** so the reading that began an entry can't be moved at all. With limit 2, insert 0 and 3: moving reading 1 to entry 0 is refused. This is NOTES.md's open question. I think that refusing is right, given SPEC.md.
5. **A decimal gap that equals the allowance may be missed, and circular components have no cure,** since one can't be stepped as well. With period 360 and limit 0.1, 0 and 359.9 make two entries. With limit 0, so do 0.1 and 360.1. So do 1.0 and 1.1, with a plain limit or a relative fraction of 0.1.
6. **Wide keys that span few tolerances take minutes.** With 32 components, each uniform in 0 to 2, and limits of 1, inserting 20,000 readings took 6 s, 40,000 took 24 s and 80,000 took 109 s. README.md names this case.

README.md's other gaps were as it says, and look harmless: halfway decimals in a stepped component, keys that each stand out in one component (2,000 in 3 s), and moving huge circular numbers (4 µs for 1e300 with a period of 360).

### A slip in README.md
It said that a key of 0.3 is nearer to 0.1 than to 0.5, "whichever is older". With limit 0.36, insert 0.5, 0.1 and 0.3, and the last joins 0.5. The two shares round to the same float, so the program is following README.md's rule for nearest. I corrected the example.
