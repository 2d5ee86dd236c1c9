// Checks the rules about nearest on the map alone, without the model's way of comparing distances.
// Keys are small whole numbers, so that shares often tie.

import random
import tolerantmap { Placement, TolerantMap }

type Limit = Int where 0 <= it <= 4

fn draw_keys(components: Size, edit rng: random.Rng) -> List<List<F64>> {
  List.filled_by(60, _ => List.filled_by(components, _ => F64(rng.below(7))))
}

fn fill(tolerance: [F64], keys: [List<F64>]) -> (TolerantMap<Int>, List<Placement>) {
  var map = TolerantMap<Int>.new(tolerance)
  placements = keys.map(key => map.insert(key, 0))
  (map, placements)
}

// The representatives that are eligible for a key, nearest first.
fn ranking(map: TolerantMap<Int>, key: [F64]) -> List<List<F64>> {
  map.eligible(key).filter_map(id => map.entry(id)?.representative)
}

fn shares(tolerance: [F64], a: [F64], b: [F64]) -> List<F64> {
  List.filled_by(a.size, axis => {
    if a[axis] == b[axis] { 0.0 } else { (a[axis] - b[axis]).abs() / tolerance[axis] }
  })
}

test "a reading never passes over a representative that's as near everywhere and nearer somewhere" (
  limits: [Limit; 3],
  seed: Int,
) {
  tolerance = limits.map(limit => F64(limit))
  var rng = random.new(seed), map = TolerantMap<Int>.new(tolerance)
  for key in draw_keys(limits.size, edit rng) {
    others = ranking(map, key)
    entry = map.entry(map.insert(key, 0).entry) else panic("a reading's entry is missing")
    joined = shares(tolerance, key, entry.representative)
    for other in others.map(other => shares(tolerance, key, other)) {
      expect other == joined or any axis, share in other { share > joined[axis] }
    }
  }
}

test "reversing the ages only reorders representatives that have the same shares" (
  limits: [Limit; 3],
  seed: Int,
) {
  tolerance = limits.map(limit => F64(limit))
  var rng = random.new(seed)
  keys = draw_keys(limits.size, edit rng)
  (map, _) = fill(tolerance, keys)
  representatives = map.entry_ids().filter_map(id => map.entry(id)?.representative)
  (reversed, _) = fill(tolerance, representatives.reversed())
  for key in keys {
    expect ranking(map, key).map(other => shares(tolerance, key, other).sorted())
      == ranking(reversed, key).map(other => shares(tolerance, key, other).sorted())
  }
}

test "the order of the components changes no grouping and no ranking" (
  limits: [Limit; 4],
  seed: Int,
) {
  var rng = random.new(seed), order: List<Int> = [0, 1, 2, 3]
  rng.shuffle(edit order)
  tolerance = limits.map(limit => F64(limit))
  keys = draw_keys(limits.size, edit rng)
  moved_keys = keys.map(key => order.map(axis => key[axis]))
  var (map, placements) = fill(tolerance, keys)
  var (moved, moved_placements) = fill(order.map(axis => tolerance[axis]), moved_keys)
  expect placements == moved_placements
  expect keys.map(key => map.eligible(key)) == moved_keys.map(key => moved.eligible(key))

  wider = tolerance.map(limit => limit + 1.0)
  expect map.regroup(wider) == moved.regroup(order.map(axis => wider[axis]))
}
