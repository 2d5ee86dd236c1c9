// Which of several eligible representatives is the nearest.

import random
import tolerantmap { EntryId, Kind, Placement, TolerantMap }
import ./helpers { Limit, draw_keys, draw_kinds, fill, map_of, map_with_entries }

test "a reading joins the nearest of several, and they're all reported" {
  var map = map_of(:plain(1.0), [0.0, 1.5])
  placement = map.insert([1.0], 2)
  expect placement.entry == 1 and placement.outcome == :ambiguous([1, 0])
}

test "equal distances go to the older representative, on whichever side it lies" {
  side = each(-1.0, 1.0)
  var map = map_of(:plain(1.0), [side, -side])
  placement = map.insert([0.0], 2)
  expect placement.entry == 0 and placement.outcome == :ambiguous([0, 1])
}

test "withdrawing doesn't change which representative is the older" {
  var map = map_of(:plain(1.0), [9.0, 1.0, -1.0])
  _ = map.withdraw(0)
  expect map.entry_ids() == [1, 2] and map.find([0.0]) == EntryId(1)
}

test "a reading stays in its entry when a nearer representative appears" {
  map = map_of(:plain(1.0), [0.0, 1.0, 1.25])
  expect map.reading(1)?.entry == EntryId(0) and map.find([1.0]) == EntryId(1)
}

test "gaps are weighed by each component's tolerance" {
  var map = TolerantMap<Int>.new([1.0, 100.0])
  by_length = map.insert([-0.75, 0.0], 0)
  by_share = map.insert([0.5, 50.0], 1)
  expect map.eligible([0.0, 0.0]) == [by_share.entry, by_length.entry]
}

test "where the largest shares tie, the second largest decide" {
  var map = map_with_entries([2.0, 2.0], [[0.0, 0.0], [4.0, 2.0]])
  expect map.find([2.0, 2.0]) == EntryId(1)
  expect map.insert([2.0, 2.0], 2)
    == Placement { reading: 2, entry: 1, outcome: :ambiguous([1, 0]) }

  map = map_with_entries([1.0, 1.0], [[0.9, 0.9], [0.9, -0.2]])
  expect map.insert([0.0, 0.0], 2)
    == Placement { reading: 2, entry: 1, outcome: :ambiguous([1, 0]) }
}

test "equal shares go to the older representative, whichever components they came from" {
  keys: List<List<F64>> = [[2.0, 10.0], [-1.0, -20.0]]
  var map = map_with_entries([2.0, 20.0], if each(false, true) { keys.reversed() } else { keys })
  expect map.insert([0.0, 0.0], 2)
    == Placement { reading: 2, entry: 0, outcome: :ambiguous([0, 1]) }
}

test "the last share can decide" {
  map = map_with_entries([4.0, 4.0, 4.0], [[4.0, 2.0, 1.0], [0.0, -4.0, 2.0]])
  expect map.find([0.0, 0.0, 0.0]) == EntryId(1)
}

test "the first difference decides, and not the sum of the shares" {
  by_second = map_with_entries([10.0, 10.0, 10.0], [[10.0, 7.0, 0.0], [-10.0, 6.0, 6.0]])
  expect by_second.find([0.0, 0.0, 0.0]) == EntryId(1)

  by_largest = map_with_entries([10.0, 10.0], [[9.0, 0.0], [-8.0, 8.0]])
  expect by_largest.find([0.0, 0.0]) == EntryId(1)
}

test "every eligible entry is ranked by its shares, even where a tolerance is 0" {
  map = map_with_entries(
    [2.0, 2.0, 0.0],
    [[2.0, 2.0, 5.0], [-2.0, 1.0, 5.0], [0.0, -2.0, 5.0], [0.0, 0.0, 6.0]],
  )

  expect map.eligible([0.0, 0.0, 5.0]) == [2, 1, 0]
}

test "shares are compared whatever their kinds" {
  var map = TolerantMap<Int>.new_with_kinds([
    :relative(fraction: 0.25, floor: 0.0),
    :circular(period: 24.0, limit: 2.0),
    :stepped(step: 0.1, steps: 2),
  ])

  expect map.insert([12.0, 23.0, 0.4], 0).outcome == :created
  expect map.insert([8.0, 0.0, 0.5], 1).outcome == :created
  expect map.eligible([10.0, 1.0, 0.4]) == [1, 0]
}

test "a component that rules nothing out still counts toward nearest" {
  var map = TolerantMap<Int>.new_with_kinds([:plain(1.0), :circular(period: 360.0, limit: 720.0)])
  for key in [[0.0, 0.0], [2.0, 170.0]] { _ = map.insert(key, 0) }
  expect map.insert([1.0, 160.0], 0)
    == Placement { reading: 2, entry: 1, outcome: :ambiguous([1, 0]) }
}

// The rest check the rules on drawn maps, without the model's way of comparing distances.

// The representatives that are eligible for a key, nearest first.
fn ranking(map: TolerantMap<Int>, key: [F64]) -> List<List<F64>> {
  map.eligible(key).filter_map(id => map.entry(id)?.representative)
}

fn shares(tolerance: [Kind], a: [F64], b: [F64]) -> List<F64> {
  List.filled_by(a.size, axis => share(tolerance[axis], a[axis], b[axis]))
}

fn share(kind: Kind, x: F64, y: F64) -> F64 {
  apart = (x - y).abs()
  (gap, allowance) = match kind {
    :plain(limit) => (apart, limit)
    :relative(fraction, floor) => (apart, max(fraction * min(x, y), floor))
    :circular(period, limit) => (min(apart % period, period - apart % period), limit)
    :stepped(step, steps) => (((x / step).round() - (y / step).round()).abs(), F64(steps))
  }

  if gap == 0.0 { 0.0 } else { gap / allowance }
}

test "a reading never passes over a representative that's as near everywhere and nearer somewhere" (
  limits: [Limit; 3],
  seed: Int,
) {
  var rng = random.new(seed)
  tolerance = draw_kinds(limits, each(false, true), edit rng)
  var map = TolerantMap<Int>.new_with_kinds(tolerance)
  for key in draw_keys(limits.size, edit rng) {
    others = ranking(map, key)
    entry = map.entry(map.insert(key, 0).entry) else panic("a reading's entry is missing")
    joined = shares(tolerance, key, entry.representative)
    for other in others.map(other => shares(tolerance, key, other)) {
      expect other == joined or any axis, x in other { x > joined[axis] }
    }
  }
}

test "reversing the ages only reorders representatives that have the same shares" (
  limits: [Limit; 3],
  seed: Int,
) {
  var rng = random.new(seed)
  tolerance = draw_kinds(limits, each(false, true), edit rng)
  keys = draw_keys(limits.size, edit rng)
  (map, _) = fill(tolerance, keys)
  representatives = map.entry_ids().filter_map(id => map.entry(id)?.representative)
  (reversed, _) = fill(tolerance, representatives.reversed())
  for key in keys {
    expect ranking(map, key).map(other => shares(tolerance, key, other).sorted())
      == ranking(reversed, key).map(other => shares(tolerance, key, other).sorted())
  }
}

test "the order of the components changes no grouping and no ranking" (
  limits: [Limit; 4],
  seed: Int,
) {
  var rng = random.new(seed), order: List<Int> = [0, 1, 2, 3]
  rng.shuffle(edit order)
  tolerance = draw_kinds(limits, each(false, true), edit rng)
  keys = draw_keys(limits.size, edit rng)
  moved_keys = keys.map(key => order.map(axis => key[axis]))
  var (map, placements) = fill(tolerance, keys)
  var (moved, moved_placements) = fill(order.map(axis => tolerance[axis]), moved_keys)
  expect placements == moved_placements
  expect keys.map(key => map.eligible(key)) == moved_keys.map(key => moved.eligible(key))

  wider = limits.map(limit => F64(limit) + 1.0)
  expect map.regroup(wider) == moved.regroup(order.map(axis => wider[axis]))
  other = draw_kinds(limits, true, edit rng)
  expect map.regroup_with_kinds(other) == moved.regroup_with_kinds(order.map(axis => other[axis]))
}

// Returns another number that's whole periods away, or that has the same count.
fn disguise(kind: Kind, x: F64, edit rng: random.Rng) -> F64 {
  match kind {
    :plain(_) | :relative(..) => x
    :circular(period, _) => x + period * F64((rng.below(9) - 4) << rng.below(40))
    :stepped(step, _) => ((x / step).round() + rng.float() * 0.98 - 0.49) * step
  }
}

test "numbers that are whole periods apart, or have the same count, are grouped and ranked alike" (
  limits: [Limit; 3],
  seed: Int,
) {
  var rng = random.new(seed)
  tolerance = draw_kinds(limits, true, edit rng)
  keys = draw_keys(limits.size, edit rng)
  disguised = keys.map(key => {
    List.filled_by(key.size, axis => disguise(tolerance[axis], key[axis], edit rng))
  })

  var (map, placements) = fill(tolerance, keys)
  var (other, other_placements) = fill(tolerance, disguised)
  expect placements == other_placements
  expect keys.map(key => other.eligible(key)) == disguised.map(key => map.eligible(key))
  expect map.regroup_with_kinds(tolerance) == other.regroup_with_kinds(tolerance)
}
