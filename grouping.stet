// Decides which entry each reading belongs to. It knows readings only by their ids.

part proofs/grouping

import ./id_counter { next_number }
import ./ids { EntryId, ReadingId }
import ./kdtree { Point, Tree, max_height }
import ./tolerance {
  Tolerance, are_all_close, are_smaller, every_component_counts, is_key, is_largest_first,
  is_within, largest_share_decides, positions_of, shares_of, swapping_keys_changes_nothing,
  within_itself,
}

// A fixed representative, and the readings that have joined it.
pub type Entry { pub readonly representative: List<F64>, members: Set<ReadingId> }

// Returns the number of readings.
pub fn Entry.size(self) -> Size {
  claim result == @readings().size

  @members.size
}

// Returns the readings' ids, oldest first.
pub fn Entry.readings(self) -> List<ReadingId> {
  claim every id: ReadingId { result.has(id) == @members.has(id) }
  claim result.size == @members.size
  claim every j in 0..result.size {
    every i in 0..j { result[i] < result[j] }
  }

  @members.keys().sorted()
}

// Where a reading went, and why.
pub data Placement { reading: ReadingId, entry: EntryId, outcome: Outcome }

pub type Outcome =
  // No representative was within tolerance, so the reading became one.
  | created
  // Exactly one was.
  | joined
  // Several were. They're all listed, nearest first, and the reading joined the first.
  | ambiguous(List<EntryId>)

pub type Grouping {
  pub readonly tolerance: Tolerance,
  pub readonly entries: Map<EntryId, Entry>,
  pub readonly next_id: EntryId,
  // Has the position of each representative.
  tree: Tree,
}
  // The tree has each representative once, and nothing else.
  claim @tree.is_ordered() and @tree.height() <= max_height
  claim @tree.has_components(@tolerance.kinds.size)
  claim every _, entry in @entries { is_key(@tolerance.kinds, entry.representative) }
  claim every point: Point {
    @tree.points().count_of(point) == Int(
      @entries.get(point.id) is some(entry)
        and identical(positions_of(@tolerance.kinds, entry.representative), point.position)
    )
  }
  claim every id, entry in @entries { id < @next_id and not entry.members.is_empty() }
  // No two representatives lie within tolerance of each other.
  claim every id, entry in @entries {
    every other: EntryId { other == id or not @is_eligible(other, entry.representative) }
  }

pub fn Grouping.new(take tolerance: Tolerance, first_id: EntryId = 0) -> Grouping {
  claim identical(result.tolerance, old tolerance) and result.next_id == first_id
  claim result.entries.is_empty()

  Grouping { tolerance, entries: Map(), next_id: first_id, tree: Tree.new() }
}

// Returns the entries whose representatives are within tolerance of a key, nearest first. Of two
// that are equally near, the older comes first.
pub fn Grouping.eligible(self, key: [F64]) -> List<EntryId> {
  proved require is_key(@tolerance.kinds, key)

  claim @is_ranking(result, key)

  var ids = @within_tolerance(key)
  @sort_best_first(edit ids, key)
  ids
}

// Returns the same entries, in no particular order.
fn Grouping.within_tolerance(self, key: [F64]) -> List<EntryId> {
  proved require is_key(@tolerance.kinds, key)

  claim every id: EntryId { result.count_of(id) == Int(@is_eligible(id, key)) }

  var ids = List<EntryId>()

  // One search of `position else key` would do, but makes a small lookup about 4% slower.
  if @tolerance.position_if_needed(key) is some(position) {
    @tree.search(position, @tolerance, edit ids)
  } else {
    @tree.search(key, @tolerance, edit ids)
  }

  prove every id: EntryId { ids.count_of(id) == Int(@is_eligible(id, key)) } by {
    found_once(self, key, id)
  }

  ids
}

fn Grouping.sort_best_first(self, edit ids: List<EntryId>, key: [F64]) {
  proved require every id in ids { @is_eligible(id, key) }

  claim @is_best_first(ids, old ids, key)

  // A whole distance costs up to ten times what its largest share does, and only a tie needs it.
  if ids.size > 1 {
    ids = @by_largest_share(ids, key) else @by_distance(ids, key)
  }
}

// Returns none if two entries have the same largest share.
fn Grouping.by_largest_share(self, ids: [EntryId], key: [F64]) -> List<EntryId>? {
  proved require every id in ids { @is_eligible(id, key) }

  claim if result is some(ranked) { @is_best_first(ranked, ids, key) }

  var pairs = ids.map(id => (@tolerance.largest_share(key, @entries[id].representative), id))
  pairs.sort()
  if not every i in 1..pairs.size { pairs[i - 1].0 < pairs[i].0 } { return none }

  proof rising_shares_are_best_first(self, pairs, key)
  pairs.map(pair => pair.1)
}

fn Grouping.by_distance(self, ids: [EntryId], key: [F64]) -> List<EntryId> {
  proved require every id in ids { @is_eligible(id, key) }

  claim @is_best_first(result, ids, key)

  var pairs = ids.map(id => (@tolerance.distance(key, @entries[id].representative), id))
  proof pairs_can_be_sorted(pairs)

  // The prover doesn't know what order a plain `sort` gives to lists of floats.
  pairs.sort_with((a, b) => a < b)
  proof pairs_are_best_first(self, pairs, key)
  pairs.map(pair => pair.1)
}

// Puts a new reading in the nearest eligible entry, or else in a new one.
pub fn Grouping.place(edit self, reading: ReadingId, key: [F64]) -> Placement {
  proved require is_key(@tolerance.kinds, key)

  claim result.reading == reading and (old self).calls_for(result, key)
  claim @is_eligible(result.entry, key)
  claim if result.outcome is :created { identical(@representative(result.entry), some(key)) }
  claim @keeps_entries(old self)
  claim every id: EntryId {
    every member: ReadingId {
      @holds(id, member)
        == ((old self).holds(id, member) or (id == result.entry and member == reading))
    }
  }

  claim Int(@next_id) == Int(old @next_id) + Int(result.outcome is :created)

  eligible = @eligible(key)
  if eligible.first() is some(nearest) {
    @entries[nearest].members.add(reading)
    outcome: Outcome = if eligible.size == 1 { :joined } else { :ambiguous(eligible) }
    return Placement { reading, entry: nearest, outcome }
  }

  Placement { reading, entry: @begin(reading, key), outcome: :created }
}

// Puts a new reading in a new entry if none is eligible, and otherwise leaves it out.
pub fn Grouping.begin_if_apart(edit self, reading: ReadingId, key: [F64]) -> EntryId? {
  proved require is_key(@tolerance.kinds, key)

  claim (result is not none) == (old self).is_apart(key)
  claim if result is some(entry) {
    @has_begun(old self, entry, reading, key)
  } else {
    identical(self, old self)
  }

  if @within_tolerance(key).is_empty() { @begin(reading, key) } else { none }
}

fn Grouping.begin(edit self, reading: ReadingId, key: [F64]) -> EntryId {
  proved require is_key(@tolerance.kinds, key) and @is_apart(key)

  claim @has_begun(old self, result, reading, key)

  proof within_itself(@tolerance.kinds, key)
  prove every _, other in @entries {
    not is_within(@tolerance.kinds, other.representative, key)
  } by {
    swapping_keys_changes_nothing(@tolerance.kinds, key, other.representative)
  }

  entry = @next_id
  @next_id = EntryId(next_number(Int(entry)))
  @entries[entry] = Entry { representative: key, members: Set.of([reading]) }
  @tree.add(Point { id: entry, position: @tolerance.position(key) }, @tolerance)
  entry
}

// Takes a reading out of its entry, and removes the entry if that was its last.
pub fn Grouping.remove(edit self, reading: ReadingId, from_entry: EntryId) {
  proved require @holds(from_entry, reading)

  claim every id: EntryId {
    every member: ReadingId {
      @holds(id, member)
        == ((old self).holds(id, member) and not (id == from_entry and member == reading))
    }
  }

  claim @keeps_representatives(old self)
  claim identical(@tolerance, old @tolerance) and @next_id == old @next_id

  edit entry = @entries[from_entry]
  entry.members.swap_remove(reading)
  if entry.members.is_empty() {
    @tree.remove(from_entry, @tolerance.position(entry.representative), @tolerance)
    @entries.swap_remove(from_entry)
  }
}

// Moves a reading between entries, and removes the first if that was its last.
pub fn Grouping.move(edit self, reading: ReadingId, from_entry: EntryId, to_entry: EntryId) {
  proved require @holds(from_entry, reading) and @entries.has(to_entry) and from_entry != to_entry

  claim every id: EntryId {
    every member: ReadingId {
      @holds(id, member)
        == if member == reading and (id == from_entry or id == to_entry) {
          id == to_entry
        } else {
          (old self).holds(id, member)
        }
    }
  }

  claim @keeps_representatives(old self)
  claim identical(@tolerance, old @tolerance) and @next_id == old @next_id

  @entries[to_entry].members.add(reading)
  @remove(reading, from_entry)
}

// The package's claims are written in terms of these definitions.

pub spec fn Grouping.representative(self, id: EntryId) -> [F64]? {
  if @entries.get(id) is some(entry) { some(entry.representative) } else { none }
}

pub spec fn Grouping.holds(self, id: EntryId, reading: ReadingId) -> Bool {
  @entries.get(id) is some(entry) and entry.members.has(reading)
}

// Whether there's such an entry, and its representative is within tolerance of a key.
pub spec fn Grouping.is_eligible(self, id: EntryId, key: [F64]) -> Bool {
  @entries.get(id) is some(entry) and is_within(@tolerance.kinds, key, entry.representative)
}

// Whether two entries are both eligible, and the first is nearer, or else as near and older.
pub spec fn Grouping.beats(self, a: EntryId, b: EntryId, key: [F64]) -> Bool {
  if not @is_eligible(a, key) or not @is_eligible(b, key) { return false }
  to_a = @tolerance.distance(key, @entries[a].representative)
  to_b = @tolerance.distance(key, @entries[b].representative)
  to_a < to_b or (to_a == to_b and a < b)
}

// Whether two entries are both eligible, and the first is as near in every component and nearer in
// one. This doesn't depend on how distances are compared.
pub spec fn Grouping.dominates(self, a: EntryId, b: EntryId, key: [F64]) -> Bool {
  @is_eligible(a, key)
    and @is_eligible(b, key)
    and are_smaller(
      shares_of(@tolerance.kinds, key, @entries[a].representative),
      shares_of(@tolerance.kinds, key, @entries[b].representative),
    )
}

// Whether one list has the same entries as another, with the best first.
spec fn Grouping.is_best_first(self, ranked: [EntryId], ids: [EntryId], key: [F64]) -> Bool {
  (every id: EntryId { ranked.count_of(id) == ids.count_of(id) }) and every j in 0..ranked.size {
    every i in 0..j { ranked[i] == ranked[j] or @beats(ranked[i], ranked[j], key) }
  }
}

// Whether no entry is eligible.
pub spec fn Grouping.is_apart(self, key: [F64]) -> Bool {
  every id: EntryId { not @is_eligible(id, key) }
}

// Whether no representative has moved. Entries may have gone, and any new one has a new id.
pub spec fn Grouping.keeps_representatives(self, was: Grouping) -> Bool {
  @next_id >= was.next_id and every id, _ in @entries {
    id >= was.next_id or identical(@representative(id), was.representative(id))
  }
}

// Whether, besides that, no entry has gone and the tolerance is as it was.
pub spec fn Grouping.keeps_entries(self, was: Grouping) -> Bool {
  @keeps_representatives(was)
    and identical(@tolerance, was.tolerance)
    and every id, _ in was.entries { @entries.has(id) }
}

// Whether the only change to a grouping is a new entry, which this reading began.
pub spec fn Grouping.has_begun(
  self,
  was: Grouping,
  entry: EntryId,
  reading: ReadingId,
  key: [F64],
) -> Bool {
  @keeps_entries(was)
    and entry == was.next_id
    and Int(@next_id) == Int(entry) + 1
    and identical(@representative(entry), some(key))
    and @is_eligible(entry, key)
    and every id: EntryId {
      every member: ReadingId {
        @holds(id, member) == (was.holds(id, member) or (id == entry and member == reading))
      }
    }
}

// Whether a list has each eligible entry once, and no other, with the best first.
pub spec fn Grouping.is_ranking(self, ids: [EntryId], key: [F64]) -> Bool {
  (every id: EntryId { ids.count_of(id) == Int(@is_eligible(id, key)) })
    and every j in 0..ids.size {
      every i in 0..j { @beats(ids[i], ids[j], key) }
    }
}

// Whether the spec calls for this placement of a key among this grouping's entries.
pub spec fn Grouping.calls_for(self, placement: Placement, key: [F64]) -> Bool {
  match placement.outcome {
    :created => placement.entry == @next_id and @is_apart(key)
    :joined => every id: EntryId { @is_eligible(id, key) == (id == placement.entry) }
    :ambiguous(ids) => ids.size > 1 and ids[0] == placement.entry and @is_ranking(ids, key)
  }
}

// Whether this grouping's representatives are those that some keys call for, starting with no
// entries. Taken in order, a key begins an entry exactly when none so far is eligible, and `begun`
// has the entry that each key began.
pub spec fn Grouping.is_begun_by(
  self,
  keys: [List<F64>],
  begun: [EntryId?],
  first_id: EntryId,
) -> Bool {
  begun.size == keys.size
    and Int(@next_id) == id_after(begun, first_id)
    and (every id, _ in @entries { id >= first_id })
    and every at, entry_begun in begun {
      next_id = id_after(begun[..at], first_id)
      @was_apart(keys[at], next_id) == (entry_begun is not none)
        and if entry_begun is some(entry) {
          Int(entry) == next_id and identical(@representative(entry), some(keys[at]))
        }
    }
}

// Whether no entry was eligible back when `next_id` was the next entry's id.
spec fn Grouping.was_apart(self, key: [F64], next_id: Int) -> Bool {
  every id: EntryId { not (Int(id) < next_id and @is_eligible(id, key)) }
}

spec fn id_after(begun: [EntryId?], first_id: EntryId) -> Int {
  Int(first_id) + begun.count(entry_begun => entry_begun is not none)
}

// Whether this grouping and these placements are what comes of regrouping some keys. A key that
// doesn't begin an entry sees all of the entries, even those that later keys began.
pub spec fn Grouping.comes_from(
  self,
  keys: [List<F64>],
  placements: [Placement],
  first_id: EntryId,
) -> Bool {
  begun = placements.map(placement => placement.entry_begun())
  @is_begun_by(keys, begun, first_id) and every at, placement in placements {
    placement.outcome is :created or @calls_for(placement, keys[at])
  }
}

pub spec fn Placement.entry_begun(self) -> EntryId? {
  if @outcome is :created { some(@entry) } else { none }
}

// Whether each of some readings is in just the entry that it began, if any, and no other is placed.
pub spec fn Grouping.holds_only(self, readings: [ReadingId], begun: [EntryId?]) -> Bool {
  readings.size == begun.size and every entry: EntryId {
    (every at, reading in readings { @holds(entry, reading) == (begun[at] == entry) })
      and every reading: ReadingId {
        if @holds(entry, reading) { readings.has(reading) }
      }
  }
}

// Whether the first keys have been placed as a regrouping should place them.
pub spec fn Grouping.has_placed(
  self,
  keys: [List<F64>],
  begun: [EntryId?],
  placements: [Placement],
) -> Bool {
  placements.size <= keys.size
    and placements.size <= begun.size
    and every at, placement in placements {
      placement.entry_begun() == begun[at]
        and (placement.outcome is :created or @calls_for(placement, keys[at]))
    }
}

// Whether a placement is in the first of some entries, and is ambiguous with them if they're
// several.
pub spec fn Placement.reports(self, ranked: [EntryId]) -> Bool {
  ranked.first() == @entry
    and if @outcome is :ambiguous(ids) {
      ranked.size > 1 and ids == ranked
    } else {
      ranked.size == 1
    }
}

// If any other representative is within a regrouped key's reach, it ranks lower, and it's reported.
pub proof fn no_entry_is_passed_over(
  grouping: Grouping,
  keys: [List<F64>],
  placements: [Placement],
  first_id: EntryId,
) {
  require grouping.comes_from(keys, placements, first_id)

  claim every at, placement in placements {
    every other: EntryId {
      if other != placement.entry and grouping.is_eligible(other, keys[at]) {
        grouping.beats(placement.entry, other, keys[at])
          and placement.outcome is :ambiguous(ids)
          and ids.has(other)
      }
    }
  }
}

// No entry that a key could have joined dominates the one that it did. `insert` claims that its
// placement is called for, and so does `regroup` of each reading that joins an entry. A regrouped
// reading that begins one has no other within reach, by the law above.
pub proof fn no_dominating_entry_is_passed_over(
  grouping: Grouping,
  placement: Placement,
  key: [F64],
) {
  require grouping.calls_for(placement, key)

  claim every other: EntryId { not grouping.dominates(other, placement.entry, key) } by {
    if grouping.dominates(other, placement.entry, key) {
      every_component_counts(
        grouping.tolerance,
        key,
        grouping.entries[other].representative,
        grouping.entries[placement.entry].representative,
      )
      prove not grouping.beats(placement.entry, other, key)
    }
  }
}
