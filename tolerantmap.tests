// Inserting, looking up and withdrawing, and the keys and values that a map keeps. Each other
// subject has a file in tests/.

import ./tests/helpers { map_of, representatives }

test "readings that differ in their last digits share an entry, and are kept as they were given" {
  var map = TolerantMap<Text>.new([1e-9])
  first = map.insert([0.1 + 0.2], "summed")
  second = map.insert([0.3], "typed")
  expect first.outcome == :created and second.outcome == :joined and first.entry == second.entry
  expect map.entry_count() == 1 and map.reading_count() == 2
  expect representatives(map) == [[0.1 + 0.2]]
  expect map.readings_of(first.entry).map(reading => reading.key[0]) == [0.1 + 0.2, 0.3]
  expect map.reading(second.reading)?.value == "typed"
}

test "a chain of close values doesn't drift into one entry" {
  map = map_of(:plain(1.0), [0.0, 0.75, 1.5, 2.25, 3.0])
  expect representatives(map) == [[0.0], [1.5], [3.0]]
}

test "a lookup finds an entry only within tolerance, and adds nothing" {
  map = map_of(:plain(1.0), [0.0])
  expect map.find([-1.0]) == EntryId(0) and map.find([1.5]) is none
  expect map.entry(1) is none and map.reading(1) is none and map.readings_of(1).is_empty()
}

test "a withdrawn reading is handed back once" {
  var map = map_of(:plain(1.0), [0.0, 0.5, 0.25, 0.75])
  expect map.withdraw(1) == Reading { key: [0.5], value: 1, entry: 0 }
  expect map.withdraw(1) is none and map.withdraw(-1) is none and map.reading(1) is none
  expect map.readings_of(0).map(reading => reading.value) == [0, 2, 3]
}

test "the same key and value twice make two readings, which are withdrawn separately" {
  var map = TolerantMap<Text>.new([0.0])
  expect map.insert([7.0], "same") == Placement { reading: 0, entry: 0, outcome: :created }
  expect map.insert([7.0], "same") == Placement { reading: 1, entry: 0, outcome: :joined }
  _ = map.withdraw(0)
  expect map.entry(0)?.readings() == [1] and map.entry_count() == 1 and map.reading_count() == 1
}

test "withdrawing another map's id removes whichever reading has that number" {
  var map = map_of(:plain(1.0), [0.0]), other = map_of(:plain(1.0))
  expect map.withdraw(other.insert([9.0], 9).reading) == Reading { key: [0.0], value: 0, entry: 0 }
}

test "a copy is another map, which shares only the ids from before it was made" {
  var map = map_of(:plain(2.0), [0.0])
  saved = copy map
  kept = map.insert([50.0], 1).reading
  map = saved
  expect map.insert([90.0], 2).reading == kept
  expect map.withdraw(kept)?.key == [90.0] and map.reading(0)?.key == [0.0]
}

test "a representative stays put when the reading that it came from is withdrawn" {
  var map = map_of(:plain(1.0), [0.0, -1.0, 1.0])
  _ = map.withdraw(0)
  expect representatives(map) == [[0.0]] and map.entry(0)?.size() == 2
  expect map.insert([1.5], 3).outcome == :created
}

test "an entry goes with its last reading, and neither id is used again" {
  var map = map_of(:plain(1.0), [0.0])
  _ = map.withdraw(0)
  expect map.entry_count() == 0 and map.find([0.0]) is none
  expect map.insert([0.5], 1) == Placement { reading: 1, entry: 1, outcome: :created }
}

// This can't be copied, so the test below only compiles if the map never copies a value.
unique type Specimen { label: Text }

test "a value that can't be copied is kept through regrouping, and handed back" {
  var map = TolerantMap<Specimen>.new([0.25])
  for n in 0..3 { _ = map.insert([F64(n)], Specimen { label: "jar {n}" }) }
  expect map.withdraw(0)?.value.label == "jar 0"
  _ = map.regroup([1.0])
  expect map.readings_of(3).map(reading => copy reading.value.label) == ["jar 1", "jar 2"]
  expect map.withdraw(2)?.value.label == "jar 2" and map.reading(1)?.value.label == "jar 1"
}

test "a value that can't be copied is kept through a move" {
  var map = TolerantMap<Specimen>.new([2.0])
  for key in [0.0, 3.0, 1.0] { _ = map.insert([key], Specimen { label: "jar {key}" }) }
  expect map.move(2, 1) == 0
  expect map.readings_of(1).map(reading => copy reading.value.label) == ["jar 3", "jar 1"]
}

test "0.0 and -0.0 share an entry, and each keeps its sign" {
  var map = map_of(:plain(0.0), [-0.0, 0.0])
  _ = map.regroup([0.0])
  expect representatives(map).map(key => key[0].bits()) == [F64(-0.0).bits()]
  expect map.readings_of(1).map(reading => reading.key[0].bits()) == [F64(-0.0).bits(), 0]
}
