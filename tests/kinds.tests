// Examples of each kind of tolerance. Entries are numbered from 0, oldest first.

import tolerantmap { EntryId, Kind, Outcome, Placement, ToleranceError, TolerantMap }
import ./helpers { map_of }

// Inserts a key of one component, and returns its entry and how it got there.
fn put(edit map: TolerantMap<Int>, key: F64) -> (Int, Outcome) {
  placement = map.insert([key], 0)
  (Int(placement.entry), placement.outcome)
}

test "a relative allowance is a fraction of the smaller value" {
  var map = map_of(:relative(fraction: 0.01, floor: 0.0))
  expect put(edit map, 100.0) == (0, :created)
  expect put(edit map, 101.0) == (0, :joined)
  expect put(edit map, 99.0) == (1, :created)
  expect put(edit map, 1_000_000.0) == (2, :created)
  expect put(edit map, 1_009_000.0) == (2, :joined)
}

test "a relative allowance has a floor, and decides the shares" {
  var map = map_of(:relative(fraction: 0.25, floor: 0.5))
  expect put(edit map, 0.0) == (0, :created)
  expect put(edit map, -0.5) == (0, :joined)
  expect put(edit map, 0.75) == (1, :created)
  expect put(edit map, 8.0) == (2, :created)
  expect put(edit map, 12.0) == (3, :created)
  expect put(edit map, 10.0) == (3, :ambiguous([3, 2]))
}

test "a floor of 0 lets only zero match zero" {
  var map = map_of(:relative(fraction: 1.0, floor: 0.0))
  expect put(edit map, 0.0) == (0, :created)
  expect put(edit map, -0.0) == (0, :joined)
  expect put(edit map, 5e-324) == (1, :created)
  expect put(edit map, -5e-324) == (2, :created)
}

test "circular numbers meet across the place where the circle closes, and are kept as given" {
  var map = map_of(:circular(period: 360.0, limit: 2.0))
  expect put(edit map, 359.0) == (0, :created)
  for key in [1.0, -1.0, 721.0] { expect put(edit map, key) == (0, :joined) }
  expect put(edit map, 1.5) == (1, :created)
  expect put(edit map, 0.25) == (0, :ambiguous([0, 1]))
  expect map.entry(0)?.representative == [359.0]
  expect map.readings_of(0).map(reading => reading.key[0]) == [359.0, 1.0, -1.0, 721.0, 0.25]

  expect put(edit map, 180.0) == (2, :created)
  for key in [-180.0, 178.0, -178.0] { expect put(edit map, key) == (2, :joined) }
  expect put(edit map, 177.5) == (3, :created)
}

test "a circular limit may be half the period" {
  var map = TolerantMap<Int>.new_with_kinds([:plain(1.0), :circular(360.0, 180.0)])
  expect map.insert([0.0, 0.0], 0).outcome == :created
  expect map.insert([0.0, 180.0], 0).outcome == :joined
}

test "a decimal gap that's missed on a circle is met with a little room, or in whole units" {
  var map = map_of(:circular(period: 360.0, limit: 0.1))
  expect put(edit map, 0.0) == (0, :created)
  expect put(edit map, 359.9) == (1, :created)

  map = map_of(:circular(period: 360.0, limit: 0.1001))
  expect put(edit map, 0.0) == (0, :created)
  expect put(edit map, 359.9) == (0, :joined)

  map = map_of(:circular(period: 3600.0, limit: 1.0))
  expect put(edit map, 0.0) == (0, :created)
  expect put(edit map, 3599.0) == (0, :joined)
}

test "stepped numbers are compared by their counts" {
  var map = map_of(:stepped(step: 0.1, steps: 1))
  expect put(edit map, 1.0) == (0, :created)
  expect put(edit map, 1.1) == (0, :joined)
  expect put(edit map, 1.14) == (0, :joined)
  expect put(edit map, 1.16) == (1, :created)
  expect map.entry(1)?.representative == [1.16]
  expect map.readings_of(0).map(reading => reading.key[0]) == [1.0, 1.1, 1.14]

  map = map_of(:stepped(step: 0.1, steps: 2))
  expect put(edit map, 0.1) == (0, :created)
  expect put(edit map, 0.5) == (1, :created)
  expect put(edit map, 0.3) == (0, :ambiguous([0, 1]))
}

test "half a step is counted away from zero" {
  var map = map_of(:stepped(step: 0.5, steps: 0))
  expect put(edit map, 0.25) == (0, :created)
  expect put(edit map, 0.5) == (0, :joined)
  expect put(edit map, 0.0) == (1, :created)
  expect put(edit map, -0.25) == (2, :created)
  expect put(edit map, F64(0.25).nextafter(0.0)) == (1, :joined)
}

test "neighboring tenths always meet, though a decimal halfway between may round either way" {
  for n in -1000..1000 {
    var map = map_of(:stepped(step: 0.1, steps: 1))
    _ = put(edit map, F64(n) / 10.0)
    expect map.find([F64(n + 1) / 10.0]) == EntryId(0) and map.find([F64(n + 2) / 10.0]) is none
  }

  var map = map_of(:stepped(step: 0.1, steps: 0))
  for key in [0.1, 0.2, 0.3] { _ = put(edit map, key) }
  expect map.find([0.15]) == EntryId(0) and map.find([0.25]) == EntryId(2)
}

test "shares are compared whatever their kinds" {
  var map = TolerantMap<Int>.new_with_kinds([
    :relative(fraction: 0.25, floor: 0.0),
    :circular(period: 24.0, limit: 2.0),
    :stepped(step: 0.1, steps: 2),
  ])

  expect map.insert([12.0, 23.0, 0.4], 0).outcome == :created
  expect map.insert([8.0, 0.0, 0.5], 1).outcome == :created
  expect map.eligible([10.0, 1.0, 0.4]) == [1, 0]
}

test "a count above 2^50 is refused, and uses up no id" {
  var map = map_of(:stepped(step: 1.0, steps: 1))
  expect put(edit map, 1_125_899_906_842_624.0) == (0, :created)
  expect put(edit map, -1_125_899_906_842_624.0) == (1, :created)
  key = each(1_125_899_906_842_625.0, -1_125_899_906_842_625.0)
  expect map.insert([key], 0) fails :count_too_large(0)
  expect map.find([key]) fails :count_too_large(0)
  expect map.eligible([key]) fails :count_too_large(0)
  expect map.insert([0.0], 0).reading == 2
}

test "hundredths that are too large to be counted reliably are refused" {
  var map = map_of(:stepped(step: 0.01, steps: 0))
  refused = each(
    40_000_000_000_000.02,
    40_000_000_000_000.03,
    11_258_999_068_426.25,
    -11_258_999_068_426.25,
  )

  expect map.insert([refused], 0) fails :count_too_large(0)
  expect map.find([refused]) fails :count_too_large(0)
  expect map.insert([11_258_999_068_426.23], 0)
    == Placement { reading: 0, entry: 0, outcome: :created }
  expect put(edit map, 11_258_999_068_426.24) == (1, :created)
  expect put(edit map, -11_258_999_068_426.24) == (2, :created)
}

test "timestamps in microseconds fit a plain component, and can't be regrouped as stepped" {
  var map = map_of(:plain(1.0))
  expect put(edit map, 5.0) == (0, :created)
  expect put(edit map, 1_799_000_000_000_000.0) == (1, :created)
  expect put(edit map, 1_799_000_000_000_001.0) == (1, :joined)
  expect put(edit map, 1_799_000_000_000_002.0) == (2, :created)
  before = copy map
  expect map.regroup_with_kinds([:stepped(1.0, 1)]) fails :count_too_large(1, 0)
  expect map == before
}

test "a count is checked after a key's size and finiteness, and the first is named" {
  map = TolerantMap<Int>.new_with_kinds([:circular(1.0, 0.0), :stepped(1e-9, 1), :stepped(1.0, 1)])
  expect map.find([0.0, 1e300]) fails :wrong_size(_)
  expect map.find([0.0, 1e300, F64.nan()]) fails :not_finite(2)
  expect map.find([1e300, 1e300, 1e300]) fails :count_too_large(1)
  expect map.find([1e300, 0.0, 1e300]) fails :count_too_large(2)
}

test "regrouping may change a kind, unless that would refuse a reading" {
  var map = map_of(:plain(1.0))
  for at, key in [359.5, 0.25, 1e300] { expect put(edit map, key) == (at, :created) }
  before = copy map
  expect map.regroup_with_kinds([:stepped(0.1, 1)]) fails :count_too_large(2, 0)
  expect map == before

  _ = map.withdraw(2)
  expect map.regroup_with_kinds([:circular(360.0, 1.0)]) == [
    Placement { reading: 0, entry: 3, outcome: :created },
    Placement { reading: 1, entry: 3, outcome: :joined },
  ]
  expect map.entry(3)?.representative == [359.5]
  expect map.regroup_with_kinds(map.tolerance()).map(placement => placement.entry) == [4, 4]
}

test "a refused regrouping names the oldest reading that's still there" {
  var map = TolerantMap<Int>.new([1e301, 1e301])
  for key in [[1e300, 0.0], [0.0, 0.0], [0.0, 1e300], [1e300, 1e300]] { _ = map.insert(key, 0) }
  stepped = List.filled(2, Kind.stepped(1.0, 1))
  expect map.regroup_with_kinds(stepped[..1]) fails :wrong_size(_)
  expect map.regroup_with_kinds(stepped) fails :count_too_large(0, 0)
  _ = map.withdraw(0)
  expect map.regroup_with_kinds(stepped) fails :count_too_large(2, 1)
  _ = map.withdraw(2)
  expect map.regroup_with_kinds(stepped) fails :count_too_large(3, 0)

  // The representative is still [1e300, 0], but its reading has gone.
  _ = map.withdraw(3)
  expect map.regroup_with_kinds(stepped).size == 1
}

test "a list of numbers means all plain" {
  var map = TolerantMap<Int>.new([0.5, 2.0])
  expect map.tolerance() == [:plain(0.5), :plain(2.0)]
  expect map == TolerantMap<Int>.new_with_kinds([:plain(0.5), :plain(2.0)])

  _ = map.regroup_with_kinds([:relative(0.5, 1.0), :plain(2.0)])
  expect map.tolerance() == [:relative(0.5, 1.0), :plain(2.0)]
  _ = map.regroup([1.0, 0.0])
  expect map.tolerance() == [:plain(1.0), :plain(0.0)]
}

fn refusal(call: fn() fails ToleranceError) -> ToleranceError? {
  call() catch e { return e }
  none
}

// Expects a second component to be refused, in a new map and in a regrouping, before a bad third.
fn expect_refusal(kind: Kind, error: ToleranceError) {
  kinds: List<Kind> = [:plain(1.0), kind, :plain(F64.nan())]
  expect refusal(() => _ = TolerantMap<Int>.new_with_kinds(kinds)) == error

  var map = TolerantMap<Int>.new([1.0, 1.0, 1.0])
  _ = map.insert([1.0, 2.0, 3.0], 0)
  before = copy map
  expect refusal(() => _ = map.regroup_with_kinds(kinds)) == error
  expect map == before
}

test "a fraction is from 0 to 1, and a floor is finite and not negative" {
  expect_refusal(:relative(1.5, 0.0), :fraction_above_one(1))
  expect_refusal(:relative(0.5, -1.0), :negative(1))
  expect_refusal(:relative(-0.5, 1.0), :negative(1))
  expect_refusal(:relative(1.5, -1.0), :negative(1))
  bad = each(F64.nan(), F64.infinity(), -F64.infinity())
  expect_refusal(:relative(bad, 0.0), :not_finite(1))
  expect_refusal(:relative(-0.5, bad), :not_finite(1))
}

test "a period is above 0, and its limit is finite and not negative" {
  expect_refusal(:circular(each(0.0, -0.0), 1.0), :zero_period(1))
  expect_refusal(:circular(-360.0, 1.0), :negative(1))
  expect_refusal(:circular(0.0, -1.0), :negative(1))
  bad = each(F64.nan(), F64.infinity(), -F64.infinity())
  expect_refusal(:circular(bad, 1.0), :not_finite(1))
  expect_refusal(:circular(360.0, bad), :not_finite(1))
}

test "a step is above 0, and the number of steps isn't negative" {
  expect_refusal(:stepped(each(0.0, -0.0), 1), :zero_step(1))
  expect_refusal(:stepped(-0.1, 1), :negative(1))
  expect_refusal(:stepped(0.1, each(-1, Int.min_value())), :negative(1))
  expect_refusal(:stepped(each(F64.nan(), F64.infinity()), 1), :not_finite(1))
}
