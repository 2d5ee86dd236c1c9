# Notes

## Open questions about the spec
1. **What is "nearest" when a key has several components?** The spec names no distance, and the components may have different units. Here each component's gap is divided by its tolerance, and the distance is the largest of those shares. So the other components don't break a tie: with a tolerance of [1, 1], the key [0, 0] joins an older [0.9, 0.9] and not a newer [0.9, -0.2]. A Euclidean distance would choose the second, and wouldn't change which are eligible.
2. **Does a representative outlive the reading that it came from?** Here it does, since the spec calls representatives fixed. An entry goes only with its last reading.
3. **In what order does regrouping take the readings?** The groups depend on it. Here it's the order in which they were inserted.
4. **Should gaps be compared as floats, or as the decimals that people write?** Here it's as floats. So with a tolerance of 0.1, 55% of the neighboring tenths from 0 to 100 aren't within tolerance of each other. And of about 9,000 ties between tenths, a quarter went to the newer representative, as 0.3 does between an older 0.5 and a newer 0.1. Exact arithmetic on the floats wouldn't help. Comparing decimals would, but it's slower, and so would a little slack, but a reading could then lie just outside its tolerance.
5. **Should a map refuse another map's ids?** Here it can't tell them apart, so `withdraw` with another map's id removes whichever reading has that number. Refusing them would need a tag for each map, which its user would have to supply.
6. **Do the two slow kinds of key in README.md need to be fast?** The spec gives no sizes, so here they're only correct. They'd need another kind of index.

## Rules that must always hold
1. Every reading lies within tolerance of its representative.
2. No two representatives lie within tolerance of each other.
3. A reading joins the nearest representative within tolerance, equal distances go to the older one, and I'm told when several were eligible.
4. Each accepted reading belongs to exactly one entry, with the key and value that I gave it, until I withdraw it.
5. A representative never moves, and a reading never changes entry, unless I regroup.
6. A non-finite key is refused, and a refused call changes nothing.
7. Regrouping places the readings oldest first, each by rule 3, and reports every ambiguity.
8. An id is never reused, and the smaller of two ids is the older.
9. No keys, and no order of calls, can make the map panic, short of running out of memory or ids.

## Other rules
- Ids count up from 0, and the id of a withdrawn reading or a dissolved entry finds nothing. An id means something only in the map that it came from.
- Inserting the same key and value twice makes two readings.
- A reading stays in its entry even if a nearer representative appears later, so `find` of its key may then give another entry.
- Regrouping can't change the number of components, even in an empty map. Under the same tolerance it can still change the groups, since it forgets representatives whose readings were withdrawn.
- 0.0 and -0.0 are equal as components, and each is kept as it was given.
