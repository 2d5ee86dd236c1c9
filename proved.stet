// This file is only here for its proofs, and the package's users can't import it. A law about
// several calls is a function that makes them. These use Text values, so that the package's claims
// are also proved for values that own memory.

import ./grouping { placed_as_ranked }
import ./id_counter { next_number }
import ./tolerantmap { EntryId, Kind, Placement, ReadingId, TolerantMap }

pub type Change =
  | insert(List<F64>, Text)
  | withdraw(ReadingId)
  | move(ReadingId, EntryId)
  | regroup(List<F64>)
  | regroup_with_kinds(List<Kind>)

// A withdrawn reading's id never finds anything again.
pub fn withdraw_then_change(edit map: TolerantMap<Text>, id: ReadingId, changes: [Change]) {
  claim if (old map).reading(id) is not none { map.reading(id) is none }

  if map.withdraw(id) is not none { apply(edit map, changes) }
}

// Nor does the id of an entry that has gone, whether by withdrawals, moves or regrouping.
pub fn dissolve_then_change(
  edit map: TolerantMap<Text>,
  id: EntryId,
  first: [Change],
  later: [Change],
) -> Bool {
  claim result

  if map.entry(id) is none { return true }
  apply(edit map, first)
  if map.entry(id) is not none { return true }
  apply(edit map, later)
  map.entry(id) is none
}

// A later reading has a larger id, and so does a later entry, whatever happens in between. The rule
// for equal distances rests on that.
pub fn insert_change_insert(
  edit map: TolerantMap<Text>,
  first_key: [F64],
  changes: [Change],
  later_key: [F64],
) -> (Placement, Placement) {
  claim if succeeds and result is (first, later) {
    first.reading < later.reading and if later.outcome is :created { first.entry < later.entry }
  }

  first = map.insert(first_key, "first")
  apply(edit map, changes)
  (first, map.insert(later_key, "later"))
}

// A wrong move can be undone, unless it took its entry's last reading.
pub fn move_and_move_back(edit map: TolerantMap<Text>, id: ReadingId, to_entry: EntryId) {
  claim succeeds
  claim if (old map).reading(id) is some(was) and map.entry(was.entry) is not none {
    every other: ReadingId { identical(map.reading(other), (old map).reading(other)) }
  }

  from_entry = map.move(id, to_entry) catch _ { return }
  if map.entry(from_entry) is not none { _ = map.move(id, from_entry) }
}

// Right after a regrouping, every reading is in the entry that a lookup of its key finds. It was
// reported as ambiguous exactly when several entries are eligible, and with all of them.
pub fn regroup_then_look_up(
  edit map: TolerantMap<Text>,
  limits: [F64],
  kinds: [Kind]?,
  id: ReadingId,
) -> Bool {
  claim result

  placements = (if kinds is some(tolerance) {
    map.regroup_with_kinds(tolerance)
  } else {
    map.regroup(limits)
  }) catch _ {
    return true
  }

  reading = map.reading(id) else return true
  at = placements.find_where(placement => placement.reading == id) else return false
  (found, eligible) = (map.find(reading.key), map.eligible(reading.key)) catch _ { return false }
  spec keys = (old map).keys_oldest_first()
  prove identical(keys[at], reading.key)
  proof placed_as_ranked(
    map.current_grouping(),
    keys,
    placements,
    (old map).current_grouping().next_id,
    at,
    eligible,
  )
  found == reading.entry
    and if placements[at].outcome is :ambiguous(ids) {
      eligible.size > 1 and ids == eligible
    } else {
      eligible.size == 1
    }
}

// Every call ends, and none panics, even in std, unless the ids run out. This kind of claim can't
// cover a recursion's stack, which kdtree.stet's `must not panic` does.
pub fn make_every_call(
  limits: [F64],
  kinds: [Kind]?,
  changes: [Change],
  key: [F64],
  entry_id: EntryId,
  reading_id: ReadingId,
) {
  claim never panics except [next_number, "deep recursion"]
  claim terminates

  var map = if kinds is some(tolerance) {
    TolerantMap<Text>.new_with_kinds(tolerance)
  } else {
    TolerantMap<Text>.new(limits)
  }

  apply(edit map, changes)
  _ = (map.tolerance(), map.entry_count(), map.reading_count())
  _ = (map.entry_ids(), map.reading_ids(), map.reading(reading_id), map.readings_of(entry_id))
  if map.entry(entry_id) is some(entry) { _ = (entry.size(), entry.readings()) }
  _ = (map.find(key), map.eligible(key))
}

// The claim above allows any panic in `next_number`. This says that only the last id causes one.
pub fn count_past(id: Int) -> Int {
  require id < Int.max_value()

  claim never panics
  claim result == id + 1

  next_number(id)
}

fn apply(edit map: TolerantMap<Text>, changes: [Change]) {
  claim reuses_no_id(old map, map)

  for change in changes {
    invariant reuses_no_id(old map, map)

    match change {
      :insert(key, value) => _ = map.insert(key, value) catch _ { continue }
      :withdraw(id) => _ = map.withdraw(id)
      :move(id, entry) => _ = map.move(id, entry) catch _ { continue }
      :regroup(tolerance) => _ = map.regroup(tolerance) catch _ { continue }
      :regroup_with_kinds(kinds) => _ = map.regroup_with_kinds(kinds) catch _ { continue }
    }
  }
}

spec fn reuses_no_id(was: TolerantMap<Text>, now: TolerantMap<Text>) -> Bool {
  now.next_reading_id() >= was.next_reading_id()
    and now.current_grouping().next_id >= was.current_grouping().next_id
    and (every id: ReadingId {
      if now.reading(id) is not none { was.reading(id) is not none or id >= was.next_reading_id() }
    })
    and every id: EntryId {
      if now.entry(id) is not none {
        was.entry(id) is not none or id >= was.current_grouping().next_id
      }
    }
}
