// Examples of each kind of tolerance. Entries are numbered from 0, oldest first.

import tolerantmap { EntryId, TolerantMap }
import ./helpers { map_of, put }

test "a list of numbers means all plain" {
  var map = TolerantMap<Int>.new([0.5, 2.0])
  expect map.tolerance() == [:plain(0.5), :plain(2.0)]
  expect map == TolerantMap<Int>.new_with_kinds([:plain(0.5), :plain(2.0)])

  _ = map.regroup_with_kinds([:relative(0.5, 1.0), :plain(2.0)])
  expect map.tolerance() == [:relative(0.5, 1.0), :plain(2.0)]
  _ = map.regroup([1.0, 0.0])
  expect map.tolerance() == [:plain(1.0), :plain(0.0)]
}

test "keys in whole tenths cure the neighbors and the ties that decimals miss" {
  expect map_of(:plain(0.1), [1.0]).find([1.1]) is none
  expect map_of(:plain(0.25), [0.5, 0.1]).eligible([0.3]) == [1, 0]

  for n in 0..1000 {
    tenths = List.filled_by(5, i => (F64(n + i) / 10.0 * 10.0).round())
    expect map_of(:plain(1.0), [tenths[0]]).find([tenths[1]]) == EntryId(0)
    expect map_of(:plain(2.0), [tenths[0], tenths[4]]).eligible([tenths[2]]) == [0, 1]
    expect map_of(:plain(2.0), [tenths[4], tenths[0]]).eligible([tenths[2]]) == [0, 1]
  }
}

test "a relative allowance is a fraction of the smaller value" {
  var map = map_of(:relative(fraction: 0.01, floor: 0.0))
  expect put(edit map, 100.0) == (0, :created)
  expect put(edit map, 101.0) == (0, :joined)
  expect put(edit map, 99.0) == (1, :created)
  expect put(edit map, 1_000_000.0) == (2, :created)
  expect put(edit map, 1_009_000.0) == (2, :joined)
}

test "a relative allowance has a floor, and decides the shares" {
  var map = map_of(:relative(fraction: 0.25, floor: 0.5))
  expect put(edit map, 0.0) == (0, :created)
  expect put(edit map, -0.5) == (0, :joined)
  expect put(edit map, 0.75) == (1, :created)
  expect put(edit map, 8.0) == (2, :created)
  expect put(edit map, 12.0) == (3, :created)
  expect put(edit map, 10.0) == (3, :ambiguous([3, 2]))
}

test "a floor of 0 lets only zero match zero" {
  var map = map_of(:relative(fraction: 1.0, floor: 0.0))
  expect put(edit map, 0.0) == (0, :created)
  expect put(edit map, -0.0) == (0, :joined)
  expect put(edit map, 5e-324) == (1, :created)
  expect put(edit map, -5e-324) == (2, :created)
}

test "circular numbers meet across the place where the circle closes, and are kept as given" {
  var map = map_of(:circular(period: 360.0, limit: 2.0))
  expect put(edit map, 359.0) == (0, :created)
  for key in [1.0, -1.0, 721.0] { expect put(edit map, key) == (0, :joined) }
  expect put(edit map, 1.5) == (1, :created)
  expect put(edit map, 0.25) == (0, :ambiguous([0, 1]))
  expect map.entry(0)?.representative == [359.0]
  expect map.readings_of(0).map(reading => reading.key[0]) == [359.0, 1.0, -1.0, 721.0, 0.25]

  expect put(edit map, 180.0) == (2, :created)
  for key in [-180.0, 178.0, -178.0] { expect put(edit map, key) == (2, :joined) }
  expect put(edit map, 177.5) == (3, :created)
}

test "a circular limit may be half the period" {
  var map = TolerantMap<Int>.new_with_kinds([:plain(1.0), :circular(360.0, 180.0)])
  expect map.insert([0.0, 0.0], 0).outcome == :created
  expect map.insert([0.0, 180.0], 0).outcome == :joined
}

test "a decimal gap that's missed on a circle is met with a little room, or in whole units" {
  var map = map_of(:circular(period: 360.0, limit: 0.1))
  expect put(edit map, 0.0) == (0, :created)
  expect put(edit map, 359.9) == (1, :created)

  map = map_of(:circular(period: 360.0, limit: 0.1001))
  expect put(edit map, 0.0) == (0, :created)
  expect put(edit map, 359.9) == (0, :joined)

  map = map_of(:circular(period: 3600.0, limit: 1.0))
  expect put(edit map, 0.0) == (0, :created)
  expect put(edit map, 3599.0) == (0, :joined)
}

test "stepped numbers are compared by their counts" {
  var map = map_of(:stepped(step: 0.1, steps: 1))
  expect put(edit map, 1.0) == (0, :created)
  expect put(edit map, 1.1) == (0, :joined)
  expect put(edit map, 1.14) == (0, :joined)
  expect put(edit map, 1.16) == (1, :created)
  expect map.entry(1)?.representative == [1.16]
  expect map.readings_of(0).map(reading => reading.key[0]) == [1.0, 1.1, 1.14]

  map = map_of(:stepped(step: 0.1, steps: 2))
  expect put(edit map, 0.1) == (0, :created)
  expect put(edit map, 0.5) == (1, :created)
  expect put(edit map, 0.3) == (0, :ambiguous([0, 1]))
}

test "half a step is counted away from zero" {
  var map = map_of(:stepped(step: 0.5, steps: 0))
  expect put(edit map, 0.25) == (0, :created)
  expect put(edit map, 0.5) == (0, :joined)
  expect put(edit map, 0.0) == (1, :created)
  expect put(edit map, -0.25) == (2, :created)
  expect put(edit map, F64(0.25).nextafter(0.0)) == (1, :joined)
}

test "neighboring tenths always meet, though a decimal halfway between may round either way" {
  for n in -1000..1000 {
    var map = map_of(:stepped(step: 0.1, steps: 1))
    _ = put(edit map, F64(n) / 10.0)
    expect map.find([F64(n + 1) / 10.0]) == EntryId(0) and map.find([F64(n + 2) / 10.0]) is none
  }

  var map = map_of(:stepped(step: 0.1, steps: 0))
  for key in [0.1, 0.2, 0.3] { _ = put(edit map, key) }
  expect map.find([0.15]) == EntryId(0) and map.find([0.25]) == EntryId(2)
}

test "timestamps in microseconds fit a plain component, and can't be regrouped as stepped" {
  var map = map_of(:plain(1.0))
  expect put(edit map, 5.0) == (0, :created)
  expect put(edit map, 1_799_000_000_000_000.0) == (1, :created)
  expect put(edit map, 1_799_000_000_000_001.0) == (1, :joined)
  expect put(edit map, 1_799_000_000_000_002.0) == (2, :created)
  before = copy map
  expect map.regroup_with_kinds([:stepped(1.0, 1)]) fails :count_too_large(1, 0)
  expect map == before
}
