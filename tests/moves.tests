// Examples of moving a reading. Readings and entries are numbered from 0, oldest first.

import tolerantmap { EntryId, MoveError, Placement, Reading, ReadingId, TolerantMap }
import ./helpers { map_of }

// Returns each entry's id, representative and readings.
fn groups(map: TolerantMap<Int>) -> List<(EntryId, F64, List<ReadingId>)> {
  map.entry_ids().map(id => {
    entry = map.entry(id) else panic("a listed entry is missing")
    (id, entry.representative[0], entry.readings())
  })
}

test "an ambiguous reading moves to the farther entry, and keys still go to the nearer" {
  var map = map_of(:plain(2.0), [0.0, 3.0])
  expect map.insert([1.0], 2) == Placement { reading: 2, entry: 0, outcome: :ambiguous([0, 1]) }
  expect map.move(2, 1) == 0
  expect groups(map) == [(0, 0.0, [0]), (1, 3.0, [1, 2])]
  expect map.reading(2) == Reading { key: [1.0], value: 2, entry: 1 }
  expect map.find([1.0]) == EntryId(0)
  expect map.insert([1.0], 3) == Placement { reading: 3, entry: 0, outcome: :ambiguous([0, 1]) }
}

test "a moved reading is listed by its age, and can move back" {
  var map = map_of(:plain(2.0), [0.0, 1.25, 3.0, 3.5])
  expect groups(map) == [(0, 0.0, [0, 1]), (1, 3.0, [2, 3])]
  expect map.move(1, 1) == 0
  expect groups(map) == [(0, 0.0, [0]), (1, 3.0, [1, 2, 3])]
  expect map.readings_of(1).map(reading => reading.value) == [1, 2, 3]
  expect map.move(1, 0) == 1
  expect map == map_of(:plain(2.0), [0.0, 1.25, 3.0, 3.5])
}

test "an entry goes when its last reading moves" {
  var map = map_of(:plain(2.0), [0.0, 3.0, 2.0])
  _ = map.withdraw(1)
  expect groups(map) == [(0, 0.0, [0]), (1, 3.0, [2])]
  expect map.move(2, 0) == 1
  expect map.entry(1) is none and map.entry_count() == 1 and map.reading_count() == 2
  expect map.find([3.0]) is none
  expect map.insert([3.0], 3) == Placement { reading: 3, entry: 2, outcome: :created }
}

test "moving a reading to its own entry changes nothing, even if it's the only one" {
  var map = map_of(:plain(2.0), [5.0])
  expect map.move(0, 0) == 0
  expect groups(map) == [(0, 5.0, [0])] and map == map_of(:plain(2.0), [5.0])
}

test "a move is refused for a missing reading, and then for a missing entry" {
  var map = map_of(:plain(2.0), [0.0, 3.0, 1.0])
  expect map.move(9, 0) fails :no_such_reading(9)
  expect map.move(9, 9) fails :no_such_reading(9)
  expect map.move(2, -1) fails :no_such_entry(-1)
  expect map == map_of(:plain(2.0), [0.0, 3.0, 1.0])

  _ = map.withdraw(1)
  expect map.move(1, 0) fails :no_such_reading(1)
  expect map.move(2, 1) fails :no_such_entry(1)
  expect groups(map) == [(0, 0.0, [0, 2])]
}

test "regrouping forgets a move, and later moves go by the new ids" {
  var map = map_of(:plain(2.0), [0.0, 3.0, 1.0])
  _ = map.move(2, 1)
  _ = map.regroup([2.0])
  expect groups(map) == [(2, 0.0, [0, 2]), (3, 3.0, [1])]
  expect map.move(2, 1) fails :no_such_entry(1)
  expect map.move(2, 3) == 2
}

test "a circular reading moves round the circle, and keeps its key" {
  var map = map_of(:circular(period: 360.0, limit: 2.0), [359.0, 2.0])
  expect map.insert([720.0], 2) == Placement { reading: 2, entry: 0, outcome: :ambiguous([0, 1]) }
  expect map.move(2, 1) == 0
  expect map.reading(2) == Reading { key: [720.0], value: 2, entry: 1 }
}

test "a stepped reading can move as far as its count allows" {
  var map = map_of(:stepped(step: 0.1, steps: 1), [1.0, 1.2])
  expect map.insert([1.06], 2) == Placement { reading: 2, entry: 0, outcome: :ambiguous([0, 1]) }
  expect map.insert([1.04], 3) == Placement { reading: 3, entry: 0, outcome: :joined }
  expect map.move(2, 1) == 0
  expect map.move(3, 1) fails :out_of_tolerance(3, 1)
}

test "a move is refused if the entry's representative is out of tolerance, however slightly" {
  keys = [0.0, 3.0, 1.0, 0.999_999_999]
  var map = map_of(:plain(2.0), keys)
  expect map.move(3, 1) fails :out_of_tolerance(3, 1)
  expect map == map_of(:plain(2.0), keys)

  // It doesn't help to be close to one of the entry's other readings.
  expect map.move(2, 1) == 0
  expect map.move(3, 1) fails :out_of_tolerance(3, 1)
}

test "the reading that began an entry can't move, since representatives are never that close" {
  var map = map_of(:plain(2.0), [0.0, 3.0])
  expect map.move(1, 0) fails :out_of_tolerance(1, 0)
  expect map == map_of(:plain(2.0), [0.0, 3.0])
}

test "a refused move says why" {
  expect "{MoveError.no_such_reading(9)}" == "reading 9 isn't in the map"
  expect "{MoveError.no_such_entry(-1)}" == "entry -1 isn't in the map"
  expect "{MoveError.out_of_tolerance(3, 1)}"
    == "reading 3 isn't within tolerance of entry 1's representative"
}
