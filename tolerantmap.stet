// A map for measured numeric keys, which treats nearby readings as one entry.
//
// Each entry has a representative, which is the key of the reading that began it. Readings are only
// ever compared with representatives, and those never move, so a chain of close values can't drift
// into one entry.

pub module

// This file's lookups have an `else panic`, which proved.stet shows is never reached. A plain
// `@readings[id]` would pass here and fail an importer's release, which doesn't use a package's
// claims for the guards in its generic code.
must only panic explicitly

import ./grouping { Grouping, one_more_may_begin, one_more_placed }
import ./id_counter { next_number }
import ./ids
import ./kinds { all_plain, is_setting }
import ./tolerance { Tolerance, are_plain, is_first_uncountable, is_key, is_tolerance }

pub type EntryId = ids.EntryId
pub type ReadingId = ids.ReadingId
pub type Kind = kinds.Kind
pub type Entry = grouping.Entry
pub type Placement = grouping.Placement
pub type Outcome = grouping.Outcome
pub type KeyError = tolerance.KeyError
pub type ToleranceError = tolerance.ToleranceError
pub type Sizes = tolerance.Sizes

// A key and a value as they were inserted, and the entry that they belong to.
pub data Reading<V: Owned> { key: List<F64>, value: V, entry: EntryId }

// Why a move was refused.
pub type MoveError =
  | no_such_reading(ReadingId)
  | no_such_entry(EntryId)
  // The reading's key isn't within tolerance of the entry's representative.
  | out_of_tolerance(reading: ReadingId, entry: EntryId)

MoveError is Shown {
  fn text(self) -> Text {
    match self {
      :no_such_reading(id) => "reading {id} isn't in the map"
      :no_such_entry(id) => "entry {id} isn't in the map"
      :out_of_tolerance(reading, entry) => {
        "reading {reading} isn't within tolerance of entry {entry}'s representative"
      }
    }
  }
}

pub type TolerantMap<V: Owned> {
  grouping: Grouping,
  readings: Map<ReadingId, Reading<V>>,
  next_id: ReadingId,
}
  // Every reading has an acceptable key, which lies within tolerance of its representative.
  claim every _, reading in @readings {
    is_key(@grouping.tolerance.kinds, reading.key)
      and @grouping.is_eligible(reading.entry, reading.key)
  }
  // Each reading is in its own entry and in no other, and entries hold nothing else.
  claim every entry: EntryId {
    every id: ReadingId {
      @grouping.holds(entry, id) == (@readings.get(id) is some(reading) and reading.entry == entry)
    }
  }
  claim every id, _ in @readings { id < @next_id }
  // No id is used twice. The counters never go back, and an id that they've passed either still
  // means what it did, or finds nothing.
  claim every method {
    @next_id >= old @next_id and every id, now in @readings {
      id >= old @next_id
        or ((old @readings).get(id) is some(was)
          and identical(now.key, was.key)
          and identical(now.value, was.value))
    }
  }
  claim every method { @grouping.keeps_representatives(old @grouping) }

// Makes an empty map whose components are all plain. `tolerance` has the largest gap that's allowed
// in each component of a key, where 0 asks for equal numbers.
pub fn TolerantMap.new(tolerance: [F64]) -> TolerantMap<V> fails ToleranceError {
  claim succeeds == are_limits(tolerance)
  claim if succeeds {
    are_plain(result.tolerance(), tolerance)
      and result.reading_count() == 0
      and result.entry_count() == 0
  }

  claim if succeeds { result.next_id == 0 and result.grouping.next_id == 0 }

  TolerantMap<V>.new_with_kinds(all_plain(tolerance))
}

// Makes an empty map, with a kind of tolerance for each component of a key.
pub fn TolerantMap.new_with_kinds(tolerance: [Kind]) -> TolerantMap<V> fails ToleranceError {
  claim succeeds == is_tolerance(tolerance)
  claim if succeeds {
    identical(result.tolerance(), tolerance)
      and result.reading_count() == 0
      and result.entry_count() == 0
  }

  claim if succeeds { result.next_id == 0 and result.grouping.next_id == 0 }

  TolerantMap { grouping: Grouping.new(Tolerance.new(tolerance)), readings: Map(), next_id: 0 }
}

// Adds a reading to the entry whose representative is nearest, of those within tolerance. If there
// is none, the key becomes the representative of a new entry.
pub fn TolerantMap.insert(edit self, key: [F64], take value: V) -> Placement fails KeyError {
  claim succeeds == is_key((old self).tolerance(), key)
  claim if fails { identical(self, old self) }
  claim if succeeds { (old @grouping).calls_for(result, key) }

  // Only a new entry uses up an entry's id.
  claim if succeeds {
    Int(@grouping.next_id) == Int(old @grouping.next_id) + Int(result.outcome is :created)
  }

  // A reading never passes over a nearer representative, or an older one that's as near.
  claim if succeeds {
    every other: EntryId {
      if other != result.entry and (old @grouping).is_eligible(other, key) {
        (old @grouping).beats(result.entry, other, key)
      }
    }
  }

  // The reading is kept as it was given, under a new id, and the others are left alone.
  claim if succeeds {
    result.reading == old @next_id
      and @next_id == old @next_id + 1
      and @reading(result.reading) is some(kept)
      and identical(kept.key, key)
      and identical(kept.value, old value)
      and kept.entry == result.entry
  }

  claim if succeeds {
    every other: ReadingId {
      other == result.reading or identical(@reading(other), (old self).reading(other))
    }
  }

  // No representative moves, and a new one is the key itself.
  claim @grouping.keeps_entries(old @grouping)
  claim if succeeds and result.outcome is :created {
    identical(@grouping.representative(result.entry), some(key))
  }

  claim identical(@tolerance(), (old self).tolerance())

  @grouping.tolerance.check_key(key)
  id = @next_id
  @next_id = ReadingId(next_number(Int(id)))
  placement = @grouping.place(id, key)
  @readings[id] = Reading { key, value, entry: placement.entry }
  placement
}

// Takes a reading out and returns it, or returns none if it isn't in the map. The other readings
// stay where they are, and so does the representative, even if it came from this reading. An entry
// goes with its last reading.
pub fn TolerantMap.withdraw(edit self, id: ReadingId) -> Reading<V>? {
  claim identical(result, (old @readings).get(id)) and @reading(id) is none
  claim if result is none { identical(self, old self) }
  claim every other: ReadingId {
    other == id or identical(@reading(other), (old self).reading(other))
  }

  claim @grouping.keeps_representatives(old @grouping)
  claim identical(@tolerance(), (old self).tolerance())
  claim @next_id == old @next_id and @grouping.next_id == old @grouping.next_id

  reading = try @readings.swap_remove(id)
  @grouping.remove(id, reading.entry)

  // The other readings' entries are still there, since each still holds that reading.
  prove every other, kept in @readings {
    @grouping.holds(kept.entry, other)
      and identical(
        @grouping.representative(kept.entry),
        (old @grouping).representative(kept.entry),
      )
  }

  reading
}

// Moves a reading to any entry whose representative is within tolerance of it, and returns the
// entry that it came from. That entry goes if this was its last reading.
pub fn TolerantMap.move(edit self, id: ReadingId, to_entry: EntryId) -> EntryId fails MoveError {
  claim if (old self).reading(id) is some(was) {
    if (old self).entry(to_entry) is none {
      fails :no_such_entry(to_entry)
    } else if not (old @grouping).is_eligible(to_entry, was.key) {
      fails :out_of_tolerance(id, to_entry)
    } else {
      succeeds and result == was.entry
    }
  } else {
    fails :no_such_reading(id)
  }

  claim if fails or result == to_entry { identical(self, old self) }

  // The reading keeps its id, its key and its value, and the others are left alone.
  claim if succeeds { @reading(id)?.entry == to_entry }
  claim have_same_contents(@readings, old @readings)
  claim every other: ReadingId {
    other == id or identical(@reading(other), (old self).reading(other))
  }

  claim @grouping.keeps_representatives(old @grouping)
  claim identical(@tolerance(), (old self).tolerance())
  claim @next_id == old @next_id and @grouping.next_id == old @grouping.next_id

  edit reading = @readings.get(id) else fail :no_such_reading(id)
  entry = @grouping.entries.get(to_entry) else fail :no_such_entry(to_entry)
  if not @grouping.tolerance.covers_keys(reading.key, entry.representative) {
    fail :out_of_tolerance(id, to_entry)
  }

  from_entry = reading.entry
  if from_entry != to_entry {
    @grouping.move(id, from_entry, to_entry)
    reading.entry = to_entry
  }

  from_entry
}

// Regroups the readings with every component plain, as `regroup_with_kinds` does.
pub fn TolerantMap.regroup(edit self, tolerance: [F64]) -> List<Placement> fails ToleranceError {
  claim succeeds == (are_limits(tolerance) and tolerance.size == (old self).tolerance().size)
  claim if fails { identical(self, old self) } else { are_plain(@tolerance(), tolerance) }
  claim have_same_contents(@readings, old @readings) and @next_id == old @next_id
  claim if succeeds { @is_regrouping_of(old self, result) }

  @regroup_with_kinds(all_plain(tolerance))
}

// Dissolves every entry, and groups the readings again under a new tolerance. Taken oldest first, a
// reading begins an entry if no representative so far is within tolerance. Then each of the others
// joins the nearest of all the representatives, even one that a later reading began.
//
// It returns where each went, oldest first. Readings keep their ids, and the entries get new ones.
pub fn TolerantMap.regroup_with_kinds(edit self, tolerance: [Kind]) -> List<Placement>
    fails ToleranceError {
  claim succeeds
    == (is_tolerance(tolerance)
      and tolerance.size == (old self).tolerance().size
      and every _, reading in old @readings { is_key(tolerance, reading.key) })
  claim if fails { identical(self, old self) } else { identical(@tolerance(), tolerance) }
  claim have_same_contents(@readings, old @readings) and @next_id == old @next_id
  claim if succeeds { @is_regrouping_of(old self, result) }

  checked = Tolerance.new(tolerance)
  expected = @tolerance().size
  if tolerance.size != expected { fail :wrong_size(Sizes { expected, found: tolerance.size }) }

  if @oldest_uncountable(checked) is some((id, axis)) { fail :count_too_large(id, axis) }

  ids = @reading_ids()
  (regrouped, begun) = @begin_entries(checked, ids)
  @join_entries(regrouped, ids, begun)
}

// Returns the oldest reading that a tolerance would refuse, and the component that's at fault.
fn TolerantMap.oldest_uncountable(self, tolerance: Tolerance) -> (ReadingId, Int)? {
  proved require tolerance.kinds.size == @tolerance().size

  claim if result is some((id, axis)) {
    @readings.get(id) is some(reading) and is_first_uncountable(tolerance.kinds, reading.key, axis)
  }

  claim every other, reading in @readings {
    is_key(tolerance.kinds, reading.key) or (result is some((id, _)) and id <= other)
  }

  // A withdrawal changes the order that the readings are stored in.
  var oldest: (ReadingId, Int)? = none
  for id, reading in @readings {
    axis = tolerance.find_uncountable(reading.key) else continue
    if not (oldest is some((other, _)) and other < id) { oldest = (id, axis) }
  }

  oldest
}

// The first step of a regrouping. It returns a new grouping that has only the readings which begin
// entries, and the entry that each reading began, if any.
fn TolerantMap.begin_entries(
  self,
  take tolerance: Tolerance,
  ids: [ReadingId],
) -> (Grouping, List<EntryId?>) {
  spec keys = @keys_oldest_first()

  proved require ids == @reading_ids()
  proved require every _, reading in @readings { is_key(tolerance.kinds, reading.key) }

  claim identical(result.0.tolerance, old tolerance)
  claim result.0.is_begun_by(keys, result.1, @grouping.next_id)
  claim result.0.holds_only(ids, result.1)

  // The ids carry on, so that one from before can't find an unrelated entry.
  var regrouped = Grouping.new(tolerance, @grouping.next_id), begun = List<EntryId?>()
  for at, id in ids {
    invariant begun.size == at and regrouped.is_begun_by(keys[..at], begun, @grouping.next_id)
    invariant regrouped.holds_only(ids[..at], begun)

    reading = @readings.get(id) else panic("a listed reading is in the map")
    spec before = regrouped
    entry_begun = regrouped.begin_if_apart(id, reading.key)
    prove identical(reading.key, keys[at])
    prove not ids[..at].has(id)
    proof one_more_may_begin(before, regrouped, keys, begun, @grouping.next_id, id, entry_begun)
    begun.push(entry_begun)
  }

  (regrouped, begun)
}

// The second step. Each reading that began no entry joins the nearest, and the new grouping then
// replaces the map's. It returns where every reading went.
fn TolerantMap.join_entries(
  edit self,
  take regrouped: Grouping,
  ids: [ReadingId],
  begun: [EntryId?],
) -> List<Placement> {
  spec keys = (old self).keys_oldest_first()

  proved require ids == @reading_ids()
  proved require every _, reading in @readings { is_key(regrouped.tolerance.kinds, reading.key) }
  proved require regrouped.is_begun_by(@keys_oldest_first(), begun, @grouping.next_id)
  proved require regrouped.holds_only(ids, begun)

  claim identical(@grouping.tolerance, old regrouped.tolerance)
  claim have_same_contents(@readings, old @readings) and @next_id == old @next_id
  claim @is_regrouping_of(old self, result)

  var placements = List<Placement>()
  for at, id in ids {
    invariant have_same_contents(@readings, old @readings)
    invariant identical(regrouped.tolerance, old regrouped.tolerance)
      and regrouped.is_begun_by(keys, begun, @grouping.next_id)
    invariant placements.size == at and regrouped.has_placed(keys, begun, placements)
    invariant lists_entries(placements, ids, @readings)
    invariant holds_as_named(regrouped, old regrouped, ids[..at], @readings)
    invariant every other, reading in @readings {
      if ids[..at].has(other) { regrouped.is_eligible(reading.entry, reading.key) }
    }

    edit reading = @readings.get(id) else panic("a listed reading is in the map")
    entry_begun = begun.get(at) else panic("every reading had its turn to begin an entry")
    spec before = regrouped
    prove identical(reading.key, keys[at])
    prove not ids[..at].has(id)
    placement = if entry_begun is some(entry) {
      Placement { reading: id, entry, outcome: :created }
    } else {
      regrouped.place(id, reading.key)
    }

    proof one_more_placed(before, regrouped, keys, begun, @grouping.next_id, placements, placement)
    reading.entry = placement.entry
    placements.push(placement)
  }

  prove placements.map(placement => placement.entry_begun()) == begun
  @grouping = regrouped
  placements
}

// Returns the entry that a reading with this key would join, or none if it would begin a new one.
pub fn TolerantMap.find(self, key: [F64]) -> EntryId? fails KeyError {
  claim succeeds == is_key(@tolerance(), key)
  claim if succeeds and result is some(id) { @grouping.is_eligible(id, key) }
  claim if succeeds {
    every other: EntryId {
      if @grouping.is_eligible(other, key) {
        result is some(id) and (id == other or @grouping.beats(id, other, key))
      }
    }
  }

  @eligible(key).first()
}

// Returns the entries whose representatives are within tolerance of a key, nearest first. Of two
// that are equally near, the older comes first.
pub fn TolerantMap.eligible(self, key: [F64]) -> List<EntryId> fails KeyError {
  claim succeeds == is_key(@tolerance(), key)
  claim if succeeds { @grouping.is_ranking(result, key) }

  @grouping.tolerance.check_key(key)
  @grouping.eligible(key)
}

pub fn TolerantMap.entry(self, id: EntryId) -> read Entry? {
  // This is the representative that the other claims are about.
  claim if result is some(entry) {
    identical(@grouping.representative(id), some(entry.representative))
  } else {
    @grouping.representative(id) is none
  }

  // It lists the readings that name it as their entry, and no others.
  claim if result is some(entry) {
    every member: ReadingId {
      entry.readings().has(member) == (@reading(member)?.entry == id)
    }
  }

  @grouping.entries.get(id)
}

pub fn TolerantMap.reading(self, id: ReadingId) -> read Reading<V>? { @readings.get(id) }

// Returns the id of every entry, oldest first.
pub fn TolerantMap.entry_ids(self) -> List<EntryId> {
  claim every id: EntryId { result.has(id) == (@entry(id) is not none) }
  claim result.size == @entry_count()
  claim every j in 0..result.size {
    every i in 0..j { result[i] < result[j] }
  }

  @grouping.entries.keys().sorted()
}

// Returns the id of every reading, oldest first.
pub fn TolerantMap.reading_ids(self) -> List<ReadingId> {
  claim every id: ReadingId { result.has(id) == @readings.has(id) }
  claim result.size == @reading_count()
  claim every j in 0..result.size {
    every i in 0..j { result[i] < result[j] }
  }

  @readings.keys().sorted()
}

// Returns an entry's readings, oldest first. The list is empty only if there's no such entry.
pub fn TolerantMap.readings_of(self, id: EntryId) -> List<read Reading<V>> {
  claim result.is_empty() == (@entry(id) is none)
  claim if @entry(id) is some(entry) {
    result.size == entry.size()
      and every at, member in entry.readings() { identical(some(result[at]), @reading(member)) }
  }

  var found = List<read Reading<V>>()
  if @entry(id) is some(entry) {
    for member in entry.readings() {
      found.push(
        @readings.get(member) else panic("an entry only holds readings that are in the map")
      )
    }
  }

  found
}

pub fn TolerantMap.entry_count(self) -> Size { @grouping.entries.size }

pub fn TolerantMap.reading_count(self) -> Size { @readings.size }

// Returns each component's kind, which `new_with_kinds` and `regroup_with_kinds` both take. It's a
// copy, so that it can be passed to a regrouping of the same map.
pub fn TolerantMap.tolerance(self) -> List<Kind> { @grouping.tolerance.kinds }

// The package's claims are written in terms of these definitions. The `internal` ones let the laws
// in proved.stet see a map's private fields.

internal spec fn TolerantMap.current_grouping(self) -> Grouping { @grouping }

internal spec fn TolerantMap.next_reading_id(self) -> ReadingId { @next_id }

internal spec fn TolerantMap.keys_oldest_first(self) -> [List<F64>] {
  @reading_ids().map(id => @readings[id].key)
}

spec fn are_limits(limits: [F64]) -> Bool {
  limits.size > 0 and every limit in limits { is_setting(limit) }
}

spec fn TolerantMap.is_regrouping_of(self, was: TolerantMap<V>, placements: [Placement]) -> Bool {
  // The readings begin entries oldest first, and each of the rest joins the nearest of them all.
  @grouping.comes_from(was.keys_oldest_first(), placements, was.grouping.next_id)
    and lists_entries(placements, was.reading_ids(), @readings)
    // No entry's id from before finds anything.
    and every id, _ in @grouping.entries { id >= was.grouping.next_id }
}

// Whether some placements are those of the first of these readings, and say where each now is.
spec fn lists_entries<V: Owned>(
  placements: [Placement],
  ids: [ReadingId],
  readings: Map<ReadingId, Reading<V>>,
) -> Bool {
  placements.size <= ids.size and every at, placement in placements {
    placement.reading == ids[at] and readings.get(ids[at])?.entry == placement.entry
  }
}

// Whether a grouping has each of some readings in just the entry that the reading names, and has
// the others where they were.
spec fn holds_as_named<V: Owned>(
  now: Grouping,
  was: Grouping,
  ids: [ReadingId],
  readings: Map<ReadingId, Reading<V>>,
) -> Bool {
  every entry: EntryId {
    every id: ReadingId {
      now.holds(entry, id)
        == if ids.has(id) {
          readings.get(id) is some(reading) and reading.entry == entry
        } else {
          was.holds(entry, id)
        }
    }
  }
}

// Whether two maps have the same readings, whichever entries those are in.
spec fn have_same_contents<V: Owned>(
  a: Map<ReadingId, Reading<V>>,
  b: Map<ReadingId, Reading<V>>,
) -> Bool {
  every id: ReadingId {
    if a.get(id) is some(x) {
      b.get(id) is some(y) and identical(x.key, y.key) and identical(x.value, y.value)
    } else {
      not b.has(id)
    }
  }
}
