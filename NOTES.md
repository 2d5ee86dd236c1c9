# Notes

## Rules that must always hold
These hold for any mix of kinds. README.md defines a gap, an allowance, a share and a count.

1. Every reading lies within tolerance of its representative.
2. No two representatives lie within tolerance of each other.
3. An inserted reading joins the nearest representative within tolerance, and I'm told when several were eligible. Shares are compared from largest to smallest, the first difference decides, and age decides only if they're all equal. So unless I move it there, a reading never joins a representative when another eligible one is as near in every component and nearer in one. Lookups, regrouping and an ambiguous outcome's list rank entries in the same way.
4. Each accepted reading belongs to exactly one entry, and keeps its id, key and value until I withdraw it. Unless I regroup, a reading changes entry only when I move that reading, a representative never moves, and an entry goes only with its last reading. So a representative outlives the reading that it came from.
5. A key is refused if it isn't finite, or if a stepped component's count is above 2^50 in absolute value. A regrouping is refused if its tolerance would refuse a reading that the map holds. A move is refused if the reading or the entry isn't in the map, or if it would break rule 1. A refused call changes nothing.
6. Regrouping forgets moves. Taken oldest first, a reading begins an entry if no representative so far is within tolerance, and every other reading joins the nearest of all those representatives. So right after it, every reading is in the entry that looking up its key finds, and was reported as ambiguous exactly when several entries are eligible for it.
7. A map never reuses an id, so one that has gone finds nothing. Ids count up from 0, and the smaller of two is the older.
8. No keys, and no order of calls, can make the map panic, short of running out of memory or ids.
9. Whether two keys are within tolerance, and their shares, don't depend on which is the representative. No grouping or ranking changes if the components are listed in another order, in the tolerance and every key alike, or if a number is replaced by one that's exactly whole periods away or has the same count.
10. With a step of at least 1e-300, a decimal that's a whole number of steps is counted as that number, or refused.

## Other rules
- A component with several faults is refused for the first of these: a setting that isn't finite, a negative one, and then a period or step of 0 or a fraction above 1.
- A key is checked for its size, then for a component that isn't finite, and then for a count that's too large.
- Regrouping checks the tolerance's settings, then its size, and then the readings. It can't change the number of components, even in an empty map. A representative whose reading was withdrawn can't cause a refusal.
- A move goes by the entries that are there now, so the entry needn't have been eligible, or have existed, when the reading was inserted.
- A move should cost about what a withdrawal does, however many readings the two entries hold.
- The two slow kinds of key that README.md names need only be correct, in a regrouping as well. With other keys, a regrouping may take up to about twice as long as inserting the same readings.
- Inserting the same key and value twice makes two readings.
- 0.0 and -0.0 are equal as components, and each is kept as it was given.
