// The lemmas that the proofs about groupings use.

part of grouping

// Whether or not the next key begins an entry, the earlier keys' turns stay right, since they
// couldn't have seen it.
pub proof fn one_more_may_begin(
  was: Grouping,
  now: Grouping,
  keys: [List<F64>],
  begun: [EntryId?],
  first_id: EntryId,
  reading: ReadingId,
  entry_begun: EntryId?,
) {
  require begun.size < keys.size

  spec done = begun.size

  require was.is_begun_by(keys[..done], begun, first_id)
  require (entry_begun is not none) == was.is_apart(keys[done])
  require if entry_begun is some(entry) {
    now.has_begun(was, entry, reading, keys[done])
  } else {
    identical(now, was)
  }

  claim now.is_begun_by(keys[..done + 1], begun + [entry_begun], first_id)

  prove every at in 0..=done {
    now.was_apart(keys[at], id_after(begun[..at], first_id))
      == was.was_apart(keys[at], id_after(begun[..at], first_id))
  } by {
    still_apart(was, now, keys[at], id_after(begun[..at], first_id))
  }
}

// A key that began no entry has one to join, so placing it changes no representative.
pub proof fn one_more_placed(
  was: Grouping,
  now: Grouping,
  keys: [List<F64>],
  begun: [EntryId?],
  first_id: EntryId,
  placements: [Placement],
  placement: Placement,
) {
  require placements.size < keys.size
  require was.is_begun_by(keys, begun, first_id), was.has_placed(keys, begun, placements)

  spec done = placements.size

  require if begun[done] is some(entry) {
    identical(now, was) and placement.entry == entry and placement.outcome is :created
  } else {
    was.calls_for(placement, keys[done])
      and now.keeps_entries(was)
      and if placement.outcome is not :created { now.next_id == was.next_id }
  }

  claim placement.entry_begun() == begun[done]
  claim now.is_begun_by(keys, begun, first_id)
  claim now.has_placed(keys, begun, placements + [placement])
  claim now.is_eligible(placement.entry, keys[done])

  prove every at, key in keys {
    now.was_apart(key, id_after(begun[..at], first_id))
      == was.was_apart(key, id_after(begun[..at], first_id))
  } by {
    still_apart(was, now, key, id_after(begun[..at], first_id))
  }

  prove every at, each in placements + [placement] {
    if each.outcome is not :created { now.calls_for(each, keys[at]) }
  } by {
    still_called_for(was, now, each, keys[at])
  }

  if begun[done] is some(entry) { within_itself(now.tolerance.kinds, keys[done]) }
}

proof fn still_apart(was: Grouping, now: Grouping, key: [F64], next_id: Int) {
  require now.keeps_entries(was), next_id <= Int(was.next_id)

  claim now.was_apart(key, next_id) == was.was_apart(key, next_id)
}

proof fn still_called_for(was: Grouping, now: Grouping, placement: Placement, key: [F64]) {
  require was.calls_for(placement, key)
  require now.keeps_entries(was), now.next_id == was.next_id

  claim now.calls_for(placement, key)
}

// A regrouped key's placement says what its ranking among all the entries does.
pub proof fn placed_as_ranked(
  grouping: Grouping,
  keys: [List<F64>],
  placements: [Placement],
  first_id: EntryId,
  at: Size,
  ranked: [EntryId],
) {
  require at < keys.size, grouping.comes_from(keys, placements, first_id)
  require grouping.is_ranking(ranked, keys[at])

  claim placements[at].reports(ranked)

  spec placement = placements[at]
  if placement.outcome is :ambiguous(ids) {
    only_one_ranking(grouping, ids, ranked, keys[at])
  } else {
    if placement.outcome is :created {
      prove identical(grouping.representative(placement.entry), some(keys[at]))
      within_itself(grouping.tolerance.kinds, keys[at])
    }

    only_one_ranking(grouping, [placement.entry], ranked, keys[at])
  }
}

// Of two entries, only one beats the other, so some entries can be ranked in only one way.
proof fn only_one_ranking(grouping: Grouping, a: [EntryId], b: [EntryId], key: [F64]) {
  require is_permutation(a, b)
  require every j in 0..a.size {
    every i in 0..j { grouping.beats(a[i], a[j], key) }
  }

  require every j in 0..b.size {
    every i in 0..j { grouping.beats(b[i], b[j], key) }
  }

  claim a == b

  if a.size > 0 {
    prove not (grouping.beats(a[0], b[0], key) and grouping.beats(b[0], a[0], key))

    // If their first entries differed, each would come later in the other list, and be beaten.
    prove a[0] == b[0]
    only_one_ranking(grouping, a[1..], b[1..], key)
  }
}

// A search of the tree gives an id once if its entry is eligible, and otherwise not at all.
proof fn found_once(grouping: Grouping, key: [F64], id: EntryId) {
  spec points = grouping.tree.points()
  spec kinds = grouping.tolerance.kinds

  require is_key(kinds, key)

  spec position = positions_of(kinds, key)

  claim points
      .filter(point => are_all_close(kinds, position, point.position))
      .map(point => point.id)
      .count_of(id)
    == Int(grouping.is_eligible(id, key))

  prove every point in points {
    grouping.entries.get(point.id) is some(entry)
      and identical(positions_of(kinds, entry.representative), point.position)
  }

  prove points
      .filter(point => are_all_close(kinds, position, point.position))
      .map(point => point.id)
      .count_of(id)
    == points.count(point => point.id == id and are_all_close(kinds, position, point.position))
  if grouping.is_eligible(id, key) {
    own = Point { id, position: positions_of(kinds, grouping.entries[id].representative) }
    prove points.count_of(own) == 1
  }
}

proof fn rising_shares_are_best_first(grouping: Grouping, pairs: [(F64, EntryId)], key: [F64]) {
  spec tolerance = grouping.tolerance

  require every (largest, id) in pairs {
    grouping.is_eligible(id, key)
      and largest == tolerance.largest_share(key, grouping.entries[id].representative)
  }

  require every i in 1..pairs.size { pairs[i - 1].0 < pairs[i].0 }

  claim every j in 0..pairs.size {
    every i in 0..j { grouping.beats(pairs[i].1, pairs[j].1, key) }
  } by {
    prove pairs[i].0 < pairs[j].0
    largest_share_decides(
      tolerance,
      key,
      grouping.entries[pairs[i].1].representative,
      grouping.entries[pairs[j].1].representative,
    )
  }
}

// No share is a NaN, so `<` orders the distances.
proof fn pairs_can_be_sorted(pairs: [(List<F64>, EntryId)]) {
  require every pair in pairs { is_largest_first(pair.0) }

  claim is_strict_weak_order(pairs, (a, b) => a < b)
}

proof fn pairs_are_best_first(grouping: Grouping, pairs: [(List<F64>, EntryId)], key: [F64]) {
  require every (distance, id) in pairs {
    grouping.is_eligible(id, key)
      and identical(distance, grouping.tolerance.distance(key, grouping.entries[id].representative))
  }

  require pairs.sorted((a, b) => a < b)

  claim every j in 0..pairs.size {
    every i in 0..j {
      pairs[i].1 == pairs[j].1 or grouping.beats(pairs[i].1, pairs[j].1, key)
    }
  } by {
    prove not (pairs[j] < pairs[i])
  }
}
