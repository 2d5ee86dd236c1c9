// The lemmas that the proofs about groupings use.

part of grouping

// Placing one more key leaves the earlier placements right, since they don't see a newer entry.
pub proof fn one_more_placed(
  was: Grouping,
  now: Grouping,
  keys: [List<F64>],
  placements: [Placement],
  first_id: EntryId,
  placement: Placement,
) {
  require placements.size < keys.size

  spec done = placements.size
  spec key = keys[done]

  require was.comes_from(keys[..done], placements, first_id)
  require was.calls_for(placement, key, Int(was.next_id))
  require identical(now.tolerance, was.tolerance)
  require Int(now.next_id) == Int(was.next_id) + Int(placement.outcome is :created)
  require if placement.outcome is :created {
    identical(now.representative(placement.entry), some(key))
  }

  require every id: EntryId {
    (id == placement.entry and placement.outcome is :created)
      or identical(now.representative(id), was.representative(id))
  }

  claim now.comes_from(keys[..done + 1], placements + [placement], first_id)

  still_called_for(was, now, placement, key, Int(was.next_id))

  // No entry that an earlier key could see has changed.
  prove every at, earlier in placements {
    now.calls_for(earlier, keys[at], id_after(placements[..at], first_id))
  } by {
    // Such a key only sees ids below the one that was next at its turn.
    still_called_for(was, now, earlier, keys[at], id_after(placements[..at], first_id))
  }
}

proof fn still_called_for(
  was: Grouping,
  now: Grouping,
  placement: Placement,
  key: [F64],
  next_id: Int,
) {
  require was.calls_for(placement, key, next_id), identical(now.tolerance, was.tolerance)
  require every id: EntryId {
    if Int(id) < next_id { identical(now.representative(id), was.representative(id)) }
  }

  claim now.calls_for(placement, key, next_id)
}

// A search of the tree gives an id once if its entry is eligible, and otherwise not at all.
proof fn found_once(grouping: Grouping, key: [F64], id: EntryId) {
  spec points = grouping.tree.points()
  spec kinds = grouping.tolerance.kinds

  require is_key(kinds, key)

  spec position = positions_of(kinds, key)

  claim points
      .filter(point => are_all_close(kinds, position, point.key))
      .map(point => point.id)
      .count_of(id)
    == Int(grouping.is_eligible(id, key))

  prove every point in points {
    grouping.entries.get(point.id) is some(entry)
      and identical(positions_of(kinds, entry.representative), point.key)
  }

  prove points
      .filter(point => are_all_close(kinds, position, point.key))
      .map(point => point.id)
      .count_of(id)
    == points.count(point => point.id == id and are_all_close(kinds, position, point.key))
  if grouping.is_eligible(id, key) {
    own = Point { id, key: positions_of(kinds, grouping.entries[id].representative) }
    prove points.count_of(own) == 1
  }
}

proof fn rising_shares_are_best_first(grouping: Grouping, pairs: [(F64, EntryId)], key: [F64]) {
  spec tolerance = grouping.tolerance

  require every (largest, id) in pairs {
    grouping.is_eligible(id, key)
      and largest == tolerance.largest_share(key, grouping.entries[id].representative)
  }

  require every i in 1..pairs.size { pairs[i - 1].0 < pairs[i].0 }

  claim every j in 0..pairs.size {
    every i in 0..j { grouping.beats(pairs[i].1, pairs[j].1, key) }
  } by {
    prove pairs[i].0 < pairs[j].0
    largest_share_decides(
      tolerance,
      key,
      grouping.entries[pairs[i].1].representative,
      grouping.entries[pairs[j].1].representative,
    )
  }
}

// No share is a NaN, so `<` orders the distances.
proof fn pairs_can_be_sorted(pairs: [(List<F64>, EntryId)]) {
  require every pair in pairs { is_largest_first(pair.0) }

  claim is_strict_weak_order(pairs, (a, b) => a < b)
}

proof fn pairs_are_best_first(grouping: Grouping, pairs: [(List<F64>, EntryId)], key: [F64]) {
  require every (distance, id) in pairs {
    grouping.is_eligible(id, key)
      and identical(distance, grouping.tolerance.distance(key, grouping.entries[id].representative))
  }

  require pairs.sorted((a, b) => a < b)

  claim every j in 0..pairs.size {
    every i in 0..j {
      pairs[i].1 == pairs[j].1 or grouping.beats(pairs[i].1, pairs[j].1, key)
    }
  } by {
    prove not (pairs[j] < pairs[i])
  }
}
