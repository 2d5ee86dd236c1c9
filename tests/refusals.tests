// Keys and tolerances that are refused. What only a move or a regrouping refuses is tested with it.

import tolerantmap { Kind, Placement, Sizes, ToleranceError, TolerantMap }
import ./helpers { map_of, put }

test "a bad key is refused, and changes nothing" {
  var map = map_of(:plain(1.0), [0.0])
  bad = each(F64.nan(), F64.infinity(), -F64.infinity())
  expect map.insert([bad], 1) fails :not_finite(0)
  expect map.find([bad]) fails :not_finite(0)
  expect map.insert([0.0, 0.0], 1) fails :wrong_size(Sizes { expected: 1, found: 2 })
  expect map.eligible([]) fails :wrong_size(Sizes { expected: 1, found: 0 })
  expect map == map_of(:plain(1.0), [0.0])
}

test "a count above 2^50 is refused, and uses up no id" {
  var map = map_of(:stepped(step: 1.0, steps: 1))
  expect put(edit map, 1_125_899_906_842_624.0) == (0, :created)
  expect put(edit map, -1_125_899_906_842_624.0) == (1, :created)
  key = each(1_125_899_906_842_625.0, -1_125_899_906_842_625.0)
  expect map.insert([key], 0) fails :count_too_large(0)
  expect map.find([key]) fails :count_too_large(0)
  expect map.eligible([key]) fails :count_too_large(0)
  expect map.insert([0.0], 0).reading == 2
}

test "hundredths that are too large to be counted reliably are refused" {
  var map = map_of(:stepped(step: 0.01, steps: 0))
  refused = each(
    40_000_000_000_000.02,
    40_000_000_000_000.03,
    11_258_999_068_426.25,
    -11_258_999_068_426.25,
  )

  expect map.insert([refused], 0) fails :count_too_large(0)
  expect map.find([refused]) fails :count_too_large(0)
  expect map.insert([11_258_999_068_426.23], 0)
    == Placement { reading: 0, entry: 0, outcome: :created }
  expect put(edit map, 11_258_999_068_426.24) == (1, :created)
  expect put(edit map, -11_258_999_068_426.24) == (2, :created)
}

test "a count is checked after a key's size and finiteness, and the first is named" {
  map = TolerantMap<Int>.new_with_kinds([:circular(1.0, 0.0), :stepped(1e-9, 1), :stepped(1.0, 1)])
  expect map.find([0.0, 1e300]) fails :wrong_size(_)
  expect map.find([0.0, 1e300, F64.nan()]) fails :not_finite(2)
  expect map.find([1e300, 1e300, 1e300]) fails :count_too_large(1)
  expect map.find([1e300, 0.0, 1e300]) fails :count_too_large(2)
}

test "a bad tolerance is refused, and changes nothing" {
  expect TolerantMap<Int>.new([-1.0]) fails :negative(0)
  var map = map_of(:plain(1.0), [0.0, 0.5])
  expect map.regroup([F64.nan()]) fails :not_finite(0)
  expect map.regroup([1.0, 1.0]) fails :wrong_size(Sizes { expected: 1, found: 2 })
  expect map == map_of(:plain(1.0), [0.0, 0.5])
}

fn refusal(call: fn() fails ToleranceError) -> ToleranceError? {
  call() catch e { return e }
  none
}

// Expects a second component to be refused, in a new map and in a regrouping, before a bad third.
fn expect_refusal(kind: Kind, error: ToleranceError) {
  kinds: List<Kind> = [:plain(1.0), kind, :plain(F64.nan())]
  expect refusal(() => _ = TolerantMap<Int>.new_with_kinds(kinds)) == error

  var map = TolerantMap<Int>.new([1.0, 1.0, 1.0])
  _ = map.insert([1.0, 2.0, 3.0], 0)
  before = copy map
  expect refusal(() => _ = map.regroup_with_kinds(kinds)) == error
  expect map == before
}

test "a fraction is from 0 to 1, and a floor is finite and not negative" {
  expect_refusal(:relative(1.5, 0.0), :fraction_above_one(1))
  expect_refusal(:relative(0.5, -1.0), :negative(1))
  expect_refusal(:relative(-0.5, 1.0), :negative(1))
  expect_refusal(:relative(1.5, -1.0), :negative(1))
  bad = each(F64.nan(), F64.infinity(), -F64.infinity())
  expect_refusal(:relative(bad, 0.0), :not_finite(1))
  expect_refusal(:relative(-0.5, bad), :not_finite(1))
}

test "a period is above 0, and its limit is finite and not negative" {
  expect_refusal(:circular(each(0.0, -0.0), 1.0), :zero_period(1))
  expect_refusal(:circular(-360.0, 1.0), :negative(1))
  expect_refusal(:circular(0.0, -1.0), :negative(1))
  bad = each(F64.nan(), F64.infinity(), -F64.infinity())
  expect_refusal(:circular(bad, 1.0), :not_finite(1))
  expect_refusal(:circular(360.0, bad), :not_finite(1))
}

test "a step is above 0, and the number of steps isn't negative" {
  expect_refusal(:stepped(each(0.0, -0.0), 1), :zero_step(1))
  expect_refusal(:stepped(-0.1, 1), :negative(1))
  expect_refusal(:stepped(0.1, each(-1, Int.min_value())), :negative(1))
  expect_refusal(:stepped(each(F64.nan(), F64.infinity()), 1), :not_finite(1))
}
