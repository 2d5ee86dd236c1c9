// Examples of each kind of tolerance. Entries are numbered from 0, oldest first.

import tolerantmap { Kind, Outcome, ToleranceError, TolerantMap }

fn map_of(kind: Kind) -> TolerantMap<Int> { TolerantMap<Int>.new_with_kinds([kind]) }

// Inserts a key of one component, and returns its entry and how it got there.
fn put(edit map: TolerantMap<Int>, key: F64) -> (Int, Outcome) {
  placement = map.insert([key], 0)
  (Int(placement.entry), placement.outcome)
}

test "a relative allowance is a fraction of the smaller value" {
  var map = map_of(:relative(fraction: 0.01, floor: 0.0))
  expect put(edit map, 100.0) == (0, :created)
  expect put(edit map, 101.0) == (0, :joined)
  expect put(edit map, 99.0) == (1, :created)
  expect put(edit map, 1_000_000.0) == (2, :created)
  expect put(edit map, 1_009_000.0) == (2, :joined)
}

test "a relative allowance has a floor, and decides the shares" {
  var map = map_of(:relative(fraction: 0.25, floor: 0.5))
  expect put(edit map, 0.0) == (0, :created)
  expect put(edit map, -0.5) == (0, :joined)
  expect put(edit map, 0.75) == (1, :created)
  expect put(edit map, 8.0) == (2, :created)
  expect put(edit map, 12.0) == (3, :created)
  expect put(edit map, 10.0) == (3, :ambiguous([3, 2]))
}

test "a floor of 0 lets only zero match zero" {
  var map = map_of(:relative(fraction: 1.0, floor: 0.0))
  expect put(edit map, 0.0) == (0, :created)
  expect put(edit map, -0.0) == (0, :joined)
  expect put(edit map, 5e-324) == (1, :created)
  expect put(edit map, -5e-324) == (2, :created)
}

test "circular numbers meet across the place where the circle closes, and are kept as given" {
  var map = map_of(:circular(period: 360.0, limit: 2.0))
  expect put(edit map, 359.0) == (0, :created)
  for key in [1.0, -1.0, 721.0] { expect put(edit map, key) == (0, :joined) }
  expect put(edit map, 1.5) == (1, :created)
  expect put(edit map, 0.25) == (0, :ambiguous([0, 1]))
  expect map.entry(0)?.representative == [359.0]
  expect map.readings_of(0).map(reading => reading.key[0]) == [359.0, 1.0, -1.0, 721.0, 0.25]

  expect put(edit map, 180.0) == (2, :created)
  for key in [-180.0, 178.0, -178.0] { expect put(edit map, key) == (2, :joined) }
  expect put(edit map, 177.5) == (3, :created)
}

test "a circular limit may be half the period" {
  var map = TolerantMap<Int>.new_with_kinds([:plain(1.0), :circular(360.0, 180.0)])
  expect map.insert([0.0, 0.0], 0).outcome == :created
  expect map.insert([0.0, 180.0], 0).outcome == :joined
}

test "a list of numbers means all plain" {
  var map = TolerantMap<Int>.new([0.5, 2.0])
  expect map.tolerance() == [:plain(0.5), :plain(2.0)]
  expect map == TolerantMap<Int>.new_with_kinds([:plain(0.5), :plain(2.0)])

  _ = map.regroup_with_kinds([:relative(0.5, 1.0), :plain(2.0)])
  expect map.tolerance() == [:relative(0.5, 1.0), :plain(2.0)]
  _ = map.regroup([1.0, 0.0])
  expect map.tolerance() == [:plain(1.0), :plain(0.0)]
}

fn refusal(call: fn() fails ToleranceError) -> ToleranceError? {
  call() catch e { return e }
  none
}

// Expects a second component to be refused, in a new map and in a regrouping, before a bad third.
fn expect_refusal(kind: Kind, error: ToleranceError) {
  kinds: List<Kind> = [:plain(1.0), kind, :plain(F64.nan())]
  expect refusal(() => _ = TolerantMap<Int>.new_with_kinds(kinds)) == error

  var map = TolerantMap<Int>.new([1.0, 1.0, 1.0])
  _ = map.insert([1.0, 2.0, 3.0], 0)
  before = copy map
  expect refusal(() => _ = map.regroup_with_kinds(kinds)) == error
  expect map == before
}

test "a fraction is from 0 to 1, and a floor is finite and not negative" {
  expect_refusal(:relative(1.5, 0.0), :fraction_above_one(1))
  expect_refusal(:relative(0.5, -1.0), :negative(1))
  expect_refusal(:relative(-0.5, 1.0), :negative(1))
  expect_refusal(:relative(1.5, -1.0), :negative(1))
  bad = each(F64.nan(), F64.infinity(), -F64.infinity())
  expect_refusal(:relative(bad, 0.0), :not_finite(1))
  expect_refusal(:relative(-0.5, bad), :not_finite(1))
}

test "a period is above 0, and its limit is finite and not negative" {
  expect_refusal(:circular(each(0.0, -0.0), 1.0), :zero_period(1))
  expect_refusal(:circular(-360.0, 1.0), :negative(1))
  expect_refusal(:circular(0.0, -1.0), :negative(1))
  bad = each(F64.nan(), F64.infinity(), -F64.infinity())
  expect_refusal(:circular(bad, 1.0), :not_finite(1))
  expect_refusal(:circular(360.0, bad), :not_finite(1))
}
