# Notes

## Rules that must always hold
1. Every reading lies within tolerance of its representative.
2. No two representatives lie within tolerance of each other.
3. A reading joins the nearest representative within tolerance, equal distances go to the older one, and I'm told when several were eligible. Each component has a share: its gap divided by its tolerance, or 0 where the tolerance is 0. Two representatives' shares are compared from largest to smallest, whichever components they came from, and the first difference decides. `insert`, `find`, `eligible`, `regroup` and an ambiguous outcome's list all go by this.
4. Each accepted reading belongs to exactly one entry, with the key and value that I gave it, until I withdraw it.
5. A representative never moves, and a reading never changes entry, unless I regroup. A representative outlives the reading that it came from, and an entry goes only with its last reading.
6. A non-finite key is refused, and a refused call changes nothing.
7. Regrouping places the readings oldest first, each by rule 3, and reports every ambiguity.
8. An id is never reused, and the smaller of two ids is the older.
9. No keys, and no order of calls, can make the map panic, short of running out of memory or ids.
10. A reading never joins a representative when another eligible one is as near in every component and nearer in one, by their shares.
11. Age decides only between representatives whose shares, taken largest first, are all equal.
12. Listing the components in another order, in the tolerance and in every key alike, changes no grouping and no ranking.

## Other rules
- Ids count up from 0, and the id of a withdrawn reading or a dissolved entry finds nothing.
- An id means something only in the map that it came from, and isn't tagged. So withdrawing another map's id removes whichever reading has that number.
- Gaps are compared as floats, with no slack, since a float can't say whether it was written as a decimal or worked out.
- The two slow kinds of key that README.md names need only be correct.
- Inserting the same key and value twice makes two readings.
- A reading stays in its entry even if a nearer representative appears later, so `find` of its key may then give another entry.
- Regrouping can't change the number of components, even in an empty map. Under the same tolerance it can still change the groups, since it forgets representatives whose readings were withdrawn.
- 0.0 and -0.0 are equal as components, and each is kept as it was given.
