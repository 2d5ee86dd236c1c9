import ./tests/helpers { map_of, map_with_entries, representatives }

test "readings that differ in their last digits share an entry, and are kept as they were given" {
  var map = TolerantMap<Text>.new([1e-9])
  first = map.insert([0.1 + 0.2], "summed")
  second = map.insert([0.3], "typed")
  expect first.outcome == :created and second.outcome == :joined and first.entry == second.entry
  expect map.entry_count() == 1 and map.reading_count() == 2
  expect representatives(map) == [[0.1 + 0.2]]
  expect map.readings_of(first.entry).map(reading => reading.key[0]) == [0.1 + 0.2, 0.3]
  expect map.reading(second.reading)?.value == "typed"
}

test "a chain of close values doesn't drift into one entry" {
  map = map_of(:plain(1.0), [0.0, 0.75, 1.5, 2.25, 3.0])
  expect representatives(map) == [[0.0], [1.5], [3.0]]
}

test "a reading joins the nearest of several, and they're all reported" {
  var map = map_of(:plain(1.0), [0.0, 1.5])
  placement = map.insert([1.0], 2)
  expect placement.entry == 1 and placement.outcome == :ambiguous([1, 0])
}

test "equal distances go to the older representative, on whichever side it lies" {
  side = each(-1.0, 1.0)
  var map = map_of(:plain(1.0), [side, -side])
  placement = map.insert([0.0], 2)
  expect placement.entry == 0 and placement.outcome == :ambiguous([0, 1])
}

test "a reading stays in its entry when a nearer representative appears" {
  map = map_of(:plain(1.0), [0.0, 1.0, 1.25])
  expect map.reading(1)?.entry == EntryId(0) and map.find([1.0]) == EntryId(1)
}

test "gaps are weighed by each component's tolerance" {
  var map = TolerantMap<Int>.new([1.0, 100.0])
  by_length = map.insert([-0.75, 0.0], 0)
  by_share = map.insert([0.5, 50.0], 1)
  expect map.eligible([0.0, 0.0]) == [by_share.entry, by_length.entry]
}

test "where the largest shares tie, the second largest decide" {
  var map = map_with_entries([2.0, 2.0], [[0.0, 0.0], [4.0, 2.0]])
  expect map.find([2.0, 2.0]) == EntryId(1)
  expect map.insert([2.0, 2.0], 2)
    == Placement { reading: 2, entry: 1, outcome: :ambiguous([1, 0]) }

  map = map_with_entries([1.0, 1.0], [[0.9, 0.9], [0.9, -0.2]])
  expect map.insert([0.0, 0.0], 2)
    == Placement { reading: 2, entry: 1, outcome: :ambiguous([1, 0]) }
}

test "equal shares go to the older representative, whichever components they came from" {
  keys: List<List<F64>> = [[2.0, 10.0], [-1.0, -20.0]]
  var map = map_with_entries([2.0, 20.0], if each(false, true) { keys.reversed() } else { keys })
  expect map.insert([0.0, 0.0], 2)
    == Placement { reading: 2, entry: 0, outcome: :ambiguous([0, 1]) }
}

test "the last share can decide" {
  map = map_with_entries([4.0, 4.0, 4.0], [[4.0, 2.0, 1.0], [0.0, -4.0, 2.0]])
  expect map.find([0.0, 0.0, 0.0]) == EntryId(1)
}

test "the first difference decides, and not the sum of the shares" {
  by_second = map_with_entries([10.0, 10.0, 10.0], [[10.0, 7.0, 0.0], [-10.0, 6.0, 6.0]])
  expect by_second.find([0.0, 0.0, 0.0]) == EntryId(1)

  by_largest = map_with_entries([10.0, 10.0], [[9.0, 0.0], [-8.0, 8.0]])
  expect by_largest.find([0.0, 0.0]) == EntryId(1)
}

test "every eligible entry is ranked by its shares, even where a tolerance is 0" {
  map = map_with_entries(
    [2.0, 2.0, 0.0],
    [[2.0, 2.0, 5.0], [-2.0, 1.0, 5.0], [0.0, -2.0, 5.0], [0.0, 0.0, 6.0]],
  )

  expect map.eligible([0.0, 0.0, 5.0]) == [2, 1, 0]
}

test "regrouping goes by every share too" {
  var map = map_with_entries([0.0, 0.0], [[0.0, 0.0], [4.0, 2.0], [2.0, 2.0]])
  expect map.regroup([2.0, 2.0]) == [
    Placement { reading: 0, entry: 3, outcome: :created },
    Placement { reading: 1, entry: 4, outcome: :created },
    Placement { reading: 2, entry: 4, outcome: :ambiguous([4, 3]) },
  ]
}

test "keys in whole tenths cure the neighbors and the ties that decimals miss" {
  expect map_of(:plain(0.1), [1.0]).find([1.1]) is none
  expect map_of(:plain(0.25), [0.5, 0.1]).eligible([0.3]) == [1, 0]

  for n in 0..1000 {
    tenths = List.filled_by(5, i => (F64(n + i) / 10.0 * 10.0).round())
    expect map_of(:plain(1.0), [tenths[0]]).find([tenths[1]]) == EntryId(0)
    expect map_of(:plain(2.0), [tenths[0], tenths[4]]).eligible([tenths[2]]) == [0, 1]
    expect map_of(:plain(2.0), [tenths[4], tenths[0]]).eligible([tenths[2]]) == [0, 1]
  }
}

test "a lookup finds an entry only within tolerance, and adds nothing" {
  map = map_of(:plain(1.0), [0.0])
  expect map.find([-1.0]) == EntryId(0) and map.find([1.5]) is none
  expect map.entry(1) is none and map.reading(1) is none and map.readings_of(1).is_empty()
}

test "a bad key is refused, and changes nothing" {
  var map = map_of(:plain(1.0), [0.0])
  bad = each(F64.nan(), F64.infinity(), -F64.infinity())
  expect map.insert([bad], 1) fails :not_finite(0)
  expect map.find([bad]) fails :not_finite(0)
  expect map.insert([0.0, 0.0], 1) fails :wrong_size(Sizes { expected: 1, found: 2 })
  expect map.eligible([]) fails :wrong_size(Sizes { expected: 1, found: 0 })
  expect map == map_of(:plain(1.0), [0.0])
}

test "a withdrawn reading is handed back once" {
  var map = map_of(:plain(1.0), [0.0, 0.5, 0.25, 0.75])
  expect map.withdraw(1) == Reading { key: [0.5], value: 1, entry: 0 }
  expect map.withdraw(1) is none and map.withdraw(-1) is none and map.reading(1) is none
  expect map.readings_of(0).map(reading => reading.value) == [0, 2, 3]
}

test "the same key and value twice make two readings, which are withdrawn separately" {
  var map = TolerantMap<Text>.new([0.0])
  expect map.insert([7.0], "same") == Placement { reading: 0, entry: 0, outcome: :created }
  expect map.insert([7.0], "same") == Placement { reading: 1, entry: 0, outcome: :joined }
  _ = map.withdraw(0)
  expect map.entry(0)?.readings() == [1] and map.entry_count() == 1 and map.reading_count() == 1
}

test "withdrawing another map's id removes whichever reading has that number" {
  var map = map_of(:plain(1.0), [0.0]), other = map_of(:plain(1.0))
  expect map.withdraw(other.insert([9.0], 9).reading) == Reading { key: [0.0], value: 0, entry: 0 }
}

test "a copy is another map, which shares only the ids from before it was made" {
  var map = map_of(:plain(2.0), [0.0])
  saved = copy map
  kept = map.insert([50.0], 1).reading
  map = saved
  expect map.insert([90.0], 2).reading == kept
  expect map.withdraw(kept)?.key == [90.0] and map.reading(0)?.key == [0.0]
}

test "a representative stays put when the reading that it came from is withdrawn" {
  var map = map_of(:plain(1.0), [0.0, -1.0, 1.0])
  _ = map.withdraw(0)
  expect representatives(map) == [[0.0]] and map.entry(0)?.size() == 2
  expect map.insert([1.5], 3).outcome == :created
}

test "an entry goes with its last reading, and neither id is used again" {
  var map = map_of(:plain(1.0), [0.0])
  _ = map.withdraw(0)
  expect map.entry_count() == 0 and map.find([0.0]) is none
  expect map.insert([0.5], 1) == Placement { reading: 1, entry: 1, outcome: :created }
}

test "withdrawing doesn't change which representative is the older" {
  var map = map_of(:plain(1.0), [9.0, 1.0, -1.0])
  _ = map.withdraw(0)
  expect map.entry_ids() == [1, 2] and map.find([0.0]) == EntryId(1)
}

test "regrouping merges and splits entries, and keeps the readings" {
  var map = map_of(:plain(0.25), [0.0, 2.0, 1.0])
  expect map.regroup([1.0]) == [
    Placement { reading: 0, entry: 3, outcome: :created },
    Placement { reading: 1, entry: 4, outcome: :created },
    Placement { reading: 2, entry: 3, outcome: :ambiguous([3, 4]) },
  ]
  expect map.tolerance() == [:plain(1.0)] and representatives(map) == [[0.0], [2.0]]
  expect map.reading(2) == Reading { key: [1.0], value: 2, entry: 3 }
  expect map.entry(0) is none

  _ = map.regroup([0.0])
  expect representatives(map) == [[0.0], [2.0], [1.0]]
}

test "regrouping takes the remaining readings oldest first, and forgets withdrawn ones" {
  var map = map_of(:plain(1.0), [0.0, 0.5, 0.75, 1.0])
  _ = map.withdraw(0)
  expect map.regroup([1.0]).map(placement => placement.reading) == [1, 2, 3]
  expect representatives(map) == [[0.5]]
}

// This can't be copied, so the test below only compiles if the map never copies a value.
unique type Specimen { label: Text }

test "a value that can't be copied is kept through regrouping, and handed back" {
  var map = TolerantMap<Specimen>.new([0.25])
  for n in 0..3 { _ = map.insert([F64(n)], Specimen { label: "jar {n}" }) }
  expect map.withdraw(0)?.value.label == "jar 0"
  _ = map.regroup([1.0])
  expect map.readings_of(3).map(reading => copy reading.value.label) == ["jar 1", "jar 2"]
  expect map.withdraw(2)?.value.label == "jar 2" and map.reading(1)?.value.label == "jar 1"
}

test "a value that can't be copied is kept through a move" {
  var map = TolerantMap<Specimen>.new([2.0])
  for key in [0.0, 3.0, 1.0] { _ = map.insert([key], Specimen { label: "jar {key}" }) }
  expect map.move(2, 1) == 0
  expect map.readings_of(1).map(reading => copy reading.value.label) == ["jar 3", "jar 1"]
}

test "0.0 and -0.0 share an entry, and each keeps its sign" {
  var map = map_of(:plain(0.0), [-0.0, 0.0])
  _ = map.regroup([0.0])
  expect representatives(map).map(key => key[0].bits()) == [F64(-0.0).bits()]
  expect map.readings_of(1).map(reading => reading.key[0].bits()) == [F64(-0.0).bits(), 0]
}

test "a bad tolerance is refused, and changes nothing" {
  expect TolerantMap<Int>.new([-1.0]) fails :negative(0)
  var map = map_of(:plain(1.0), [0.0, 0.5])
  expect map.regroup([F64.nan()]) fails :not_finite(0)
  expect map.regroup([1.0, 1.0]) fails :wrong_size(Sizes { expected: 1, found: 2 })
  expect map == map_of(:plain(1.0), [0.0, 0.5])
}

test "an empty map can't change its number of components" {
  var map = map_of(:plain(1.0))
  expect map.regroup([1.0, 1.0]) fails :wrong_size(Sizes { expected: 1, found: 2 })
  expect map.regroup([]) fails :empty
  expect map.regroup([2.0]) == [] and map.tolerance() == [:plain(2.0)]
}
