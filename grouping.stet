// Decides which entry each reading belongs to. It knows readings only by their ids.

import ./kdtree { Point, Tree }
import ./tolerance { Tolerance, is_key, is_within }

// Ids count up from 0 and are never reused, so the smaller of two is the older.
pub type EntryId = distinct Int
pub type ReadingId = distinct Int

// A fixed representative, and the readings that have joined it.
pub type Entry { pub readonly representative: List<F64>, members: Set<ReadingId> }

// Returns the number of readings.
pub fn Entry.size(self) -> Size { @members.size }

// Returns the readings' ids, oldest first.
pub fn Entry.readings(self) -> List<ReadingId> { @members.keys().sorted() }

// Where a reading went, and why.
pub data Placement { reading: ReadingId, entry: EntryId, outcome: Outcome }

pub type Outcome =
  // No representative was within tolerance, so the reading became one.
  | created
  // Exactly one was.
  | joined
  // Several were. They're all listed, nearest first, and the reading joined the first.
  | ambiguous(List<EntryId>)

pub type Grouping {
  pub readonly tolerance: Tolerance,
  pub readonly entries: Map<EntryId, Entry>,
  pub readonly next_id: EntryId,
  // Has a copy of each representative.
  tree: Tree,
}
  // The tree has each representative once, and nothing else.
  claim @tree.is_ordered()
  claim every point: Point {
    @tree.points().count_of(point)
      == Int(@entries.get(point.id) is some(entry) and identical(entry.representative, point.key))
  }
  claim every id, _ in @entries { id < @next_id }

pub fn Grouping.new(take tolerance: Tolerance, first_id: EntryId = 0) -> Grouping {
  Grouping { tolerance, entries: Map(), next_id: first_id, tree: Tree.new() }
}

// Returns the entries whose representatives are within tolerance of a key, nearest first. Of two
// that are equally near, the older comes first.
pub fn Grouping.eligible(self, key: [F64]) -> List<EntryId> {
  var ids = List<EntryId>()
  @tree.search(key, @tolerance, edit ids)
  ids.sort_by(id => (@tolerance.distance(key, @entries[id].representative), id))
  ids
}

// Puts a new reading in the nearest eligible entry, or else in a new one.
pub fn Grouping.place(edit self, reading: ReadingId, key: [F64]) -> Placement {
  eligible = @eligible(key)
  if eligible.first() is some(nearest) {
    @entries[nearest].members.add(reading)
    outcome: Outcome = if eligible.size == 1 { :joined } else { :ambiguous(eligible) }
    return Placement { reading, entry: nearest, outcome }
  }

  entry = @next_id
  @next_id += 1
  @entries[entry] = Entry { representative: key, members: Set.of([reading]) }
  @tree.add(Point { id: entry, key }, @tolerance)
  Placement { reading, entry, outcome: :created }
}

// Takes a reading out of its entry, and removes the entry if that was its last.
pub fn Grouping.remove(edit self, reading: ReadingId, from_entry: EntryId) {
  edit entry = @entries[from_entry]
  entry.members.swap_remove(reading)
  if entry.members.is_empty() {
    @tree.remove(from_entry, entry.representative, @tolerance)
    @entries.swap_remove(from_entry)
  }
}
