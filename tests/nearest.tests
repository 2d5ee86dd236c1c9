// Checks the rules about nearest on the map alone, without the model's way of comparing distances.
// Keys are small whole numbers, so that shares often tie.

import random
import tolerantmap { Kind, Placement, TolerantMap }

type Limit = Int where 0 <= it <= 4

// The kinds are all plain, unless they're mixed.
fn draw_kinds(limits: [Limit], is_mixed: Bool, edit rng: random.Rng) -> List<Kind> {
  limits.map(limit => match if is_mixed { rng.below(4) } else { 0 } {
    0 => Kind.plain(F64(limit))
    1 => Kind.relative(F64(limit) / 4.0, F64(rng.below(2)))
    2 => Kind.circular(F64(5 + rng.below(4)), F64(limit))
    else => Kind.stepped(F64(1 + rng.below(4)) / 2.0, limit)
  })
}

fn draw_keys(components: Size, edit rng: random.Rng) -> List<List<F64>> {
  List.filled_by(60, _ => List.filled_by(components, _ => F64(rng.below(7))))
}

fn fill(tolerance: [Kind], keys: [List<F64>]) -> (TolerantMap<Int>, List<Placement>) {
  var map = TolerantMap<Int>.new_with_kinds(tolerance)
  placements = keys.map(key => map.insert(key, 0))
  (map, placements)
}

// The representatives that are eligible for a key, nearest first.
fn ranking(map: TolerantMap<Int>, key: [F64]) -> List<List<F64>> {
  map.eligible(key).filter_map(id => map.entry(id)?.representative)
}

fn shares(tolerance: [Kind], a: [F64], b: [F64]) -> List<F64> {
  List.filled_by(a.size, axis => share(tolerance[axis], a[axis], b[axis]))
}

fn share(kind: Kind, x: F64, y: F64) -> F64 {
  apart = (x - y).abs()
  (gap, allowance) = match kind {
    :plain(limit) => (apart, limit)
    :relative(fraction, floor) => (apart, max(fraction * min(x, y), floor))
    :circular(period, limit) => (min(apart % period, period - apart % period), limit)
    :stepped(step, steps) => (((x / step).round() - (y / step).round()).abs(), F64(steps))
  }

  if gap == 0.0 { 0.0 } else { gap / allowance }
}

test "a component that rules nothing out still counts toward nearest" {
  var map = TolerantMap<Int>.new_with_kinds([:plain(1.0), :circular(period: 360.0, limit: 720.0)])
  for key in [[0.0, 0.0], [2.0, 170.0]] { _ = map.insert(key, 0) }
  expect map.insert([1.0, 160.0], 0)
    == Placement { reading: 2, entry: 1, outcome: :ambiguous([1, 0]) }
}

test "a reading never passes over a representative that's as near everywhere and nearer somewhere" (
  limits: [Limit; 3],
  seed: Int,
) {
  var rng = random.new(seed)
  tolerance = draw_kinds(limits, each(false, true), edit rng)
  var map = TolerantMap<Int>.new_with_kinds(tolerance)
  for key in draw_keys(limits.size, edit rng) {
    others = ranking(map, key)
    entry = map.entry(map.insert(key, 0).entry) else panic("a reading's entry is missing")
    joined = shares(tolerance, key, entry.representative)
    for other in others.map(other => shares(tolerance, key, other)) {
      expect other == joined or any axis, x in other { x > joined[axis] }
    }
  }
}

test "a regrouping's answers are what lookups give right after it" (
  before: [Limit; 3],
  after: [Limit; 3],
  seed: Int,
) {
  var rng = random.new(seed)
  is_mixed = each(false, true)
  var (map, _) = fill(draw_kinds(before, is_mixed, edit rng), draw_keys(before.size, edit rng))
  for id in map.reading_ids() {
    if rng.below(4) == 0 { _ = map.withdraw(id) }
  }

  placements = map.regroup_with_kinds(draw_kinds(after, is_mixed, edit rng))
  expect placements.map(placement => placement.reading) == map.reading_ids()
  for placement in placements {
    reading = map.reading(placement.reading) else panic("a placed reading is missing")
    expect reading.entry == placement.entry and map.find(reading.key) == reading.entry
    eligible = map.eligible(reading.key)
    if eligible.size > 1 {
      expect placement.outcome == :ambiguous(eligible)
    } else {
      expect placement.outcome is :created | :joined
    }
  }
}

test "reversing the ages only reorders representatives that have the same shares" (
  limits: [Limit; 3],
  seed: Int,
) {
  var rng = random.new(seed)
  tolerance = draw_kinds(limits, each(false, true), edit rng)
  keys = draw_keys(limits.size, edit rng)
  (map, _) = fill(tolerance, keys)
  representatives = map.entry_ids().filter_map(id => map.entry(id)?.representative)
  (reversed, _) = fill(tolerance, representatives.reversed())
  for key in keys {
    expect ranking(map, key).map(other => shares(tolerance, key, other).sorted())
      == ranking(reversed, key).map(other => shares(tolerance, key, other).sorted())
  }
}

test "the order of the components changes no grouping and no ranking" (
  limits: [Limit; 4],
  seed: Int,
) {
  var rng = random.new(seed), order: List<Int> = [0, 1, 2, 3]
  rng.shuffle(edit order)
  tolerance = draw_kinds(limits, each(false, true), edit rng)
  keys = draw_keys(limits.size, edit rng)
  moved_keys = keys.map(key => order.map(axis => key[axis]))
  var (map, placements) = fill(tolerance, keys)
  var (moved, moved_placements) = fill(order.map(axis => tolerance[axis]), moved_keys)
  expect placements == moved_placements
  expect keys.map(key => map.eligible(key)) == moved_keys.map(key => moved.eligible(key))

  wider = limits.map(limit => F64(limit) + 1.0)
  expect map.regroup(wider) == moved.regroup(order.map(axis => wider[axis]))
  other = draw_kinds(limits, true, edit rng)
  expect map.regroup_with_kinds(other) == moved.regroup_with_kinds(order.map(axis => other[axis]))
}

// Returns another number that's whole periods away, or that has the same count.
fn disguise(kind: Kind, x: F64, edit rng: random.Rng) -> F64 {
  match kind {
    :plain(_) | :relative(..) => x
    :circular(period, _) => x + period * F64((rng.below(9) - 4) << rng.below(40))
    :stepped(step, _) => ((x / step).round() + rng.float() * 0.98 - 0.49) * step
  }
}

test "numbers that are whole periods apart, or have the same count, are grouped and ranked alike" (
  limits: [Limit; 3],
  seed: Int,
) {
  var rng = random.new(seed)
  tolerance = draw_kinds(limits, true, edit rng)
  keys = draw_keys(limits.size, edit rng)
  disguised = keys.map(key => {
    List.filled_by(key.size, axis => disguise(tolerance[axis], key[axis], edit rng))
  })

  var (map, placements) = fill(tolerance, keys)
  var (other, other_placements) = fill(tolerance, disguised)
  expect placements == other_placements
  expect keys.map(key => other.eligible(key)) == disguised.map(key => map.eligible(key))
  expect map.regroup_with_kinds(tolerance) == other.regroup_with_kinds(tolerance)
}
