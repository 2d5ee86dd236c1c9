# Notes

## Open questions about the spec
1. **What is "nearest" when a key has several components?** The spec names no distance, and the components may have different units. Here each component's gap is divided by its tolerance, and the distance is the largest of those shares. A Euclidean distance would sometimes choose another of the eligible representatives, but wouldn't change which are eligible.
2. **Does a representative outlive the reading that it came from?** Here it does, since the spec calls representatives fixed. An entry goes only with its last reading.
3. **In what order does regrouping take the readings?** The groups depend on it. Here it's the order in which they were inserted.

## Rules that must always hold
1. Every reading lies within tolerance of its representative.
2. No two representatives lie within tolerance of each other.
3. A reading joins the nearest representative within tolerance, equal distances go to the older one, and I'm told when several were eligible.
4. Each accepted reading belongs to exactly one entry, with the key and value that I gave it, until I withdraw it.
5. A representative never moves, and a reading never changes entry, unless I regroup.
6. A non-finite key is refused, and a refused call changes nothing.
7. Regrouping places the readings oldest first, each by rule 3, and reports every ambiguity.
8. An id is never reused, and the smaller of two ids is the older.
9. No keys, and no order of calls, can make the map panic, short of running out of memory or ids.

## Other rules
- Ids count up from 0, and the id of a withdrawn reading or a dissolved entry finds nothing. An id means something only in the map that it came from.
- Inserting the same key and value twice makes two readings.
- A reading stays in its entry even if a nearer representative appears later, so `find` of its key may then give another entry.
- Regrouping can't change the number of components, even in an empty map. Under the same tolerance it can still change the groups, since it forgets representatives whose readings were withdrawn.
- 0.0 and -0.0 are equal as components, and each is kept as it was given.
