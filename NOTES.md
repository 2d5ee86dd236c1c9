# Notes

## Open question
**Does "about twice as long" have to hold for the slow keys too?** A regrouping has to look each reading up among all the representatives. With many components spread over few tolerances, that's far slower than inserting was, if most readings came while the map was small. README.md's example takes a minute, where inserting takes about half a second. I took the rule that such keys need only be correct to cover this.

## Rules that must always hold
These hold for any mix of plain, relative, circular and stepped components. Each kind gives two numbers a gap and an allowance, and they're within tolerance if the gap is at most the allowance.

1. Every reading lies within tolerance of its representative.
2. No two representatives lie within tolerance of each other.
3. An inserted reading joins the nearest representative within tolerance, equal distances go to the older one, and I'm told when several were eligible. Each component has a share: its gap divided by its allowance, or 0 where the allowance is 0. Two representatives' shares are compared from largest to smallest, whichever components they came from, and the first difference decides. `insert`, `find`, `eligible`, `regroup` and an ambiguous outcome's list all go by this.
4. Each accepted reading belongs to exactly one entry, with the key and value that I gave it, until I withdraw it.
5. A representative never moves unless I regroup, and a reading never changes entry unless I move it or regroup. A representative outlives the reading that it came from, and an entry goes only with its last reading, whether that's withdrawn or moved.
6. A key is refused if it isn't finite, or if a stepped component's count is above 2^50 in absolute value. A regrouping is refused if its tolerance would refuse a reading that the map holds. A move is refused if the reading or the entry isn't in the map, or if it would break rule 1. A refused call changes nothing.
7. Regrouping forgets moves. Taken oldest first, a reading begins an entry if no representative so far is within tolerance, and every other reading joins the nearest of all those representatives, by rule 3. So right after it, every reading is in the entry that looking up its key finds, and was reported as ambiguous exactly when several entries are eligible for it.
8. A map never reuses an id, and the smaller of two ids is the older.
9. No keys, and no order of calls, can make the map panic, short of running out of memory or ids.
10. Unless I move it there, a reading never joins a representative when another eligible one is as near in every component and nearer in one, by their shares.
11. Age decides only between representatives whose shares, taken largest first, are all equal.
12. Listing the components in another order, in the tolerance and in every key alike, changes no grouping and no ranking.
13. Whether two keys are within tolerance, and their shares, don't depend on which is the representative.
14. Circular numbers that are exactly whole periods apart are grouped and ranked alike. So are stepped numbers with the same count.
15. A moved reading keeps its id, its key and its value.
16. A move changes no other reading, and no remaining entry's representative.
17. With a step of at least 1e-300, a decimal that's a whole number of steps is counted as that number, or refused.

## Other rules
- Ids count up from 0, and the id of a withdrawn reading or a dissolved entry finds nothing.
- An id means something only in the map that it came from, and isn't tagged. So withdrawing another map's id removes whichever reading has that number.
- Gaps are compared as floats, with no slack, since a float can't say whether it was written as a decimal or worked out.
- A component with several faults is refused for the first of these: a setting that isn't finite, a negative one, and then a period or step of 0 or a fraction above 1.
- A key is checked for its size, then for a component that isn't finite, and then for a count that's too large.
- Regrouping checks the tolerance's settings, then its size, and then the readings. A representative whose reading was withdrawn can't cause a refusal.
- A move checks the reading, then the entry, and then the tolerance. It goes by the entries that are there now, so the entry needn't have been eligible, or have existed, when the reading was inserted.
- A move should cost about what a withdrawal does, however many readings the two entries hold.
- A regrouping may take up to about twice as long as inserting the same readings, except with the slow keys below.
- The two slow kinds of key that README.md names need only be correct.
- Inserting the same key and value twice makes two readings.
- Regrouping can't change the number of components, even in an empty map.
- 0.0 and -0.0 are equal as components, and each is kept as it was given.
