// What the tests of several subjects share.

import random
import tolerantmap { Kind, Outcome, Placement, TolerantMap }

// Makes a map of one component, whose readings' values are 0, 1, 2 and so on.
pub fn map_of(kind: Kind, keys: [F64] = []) -> TolerantMap<Int> {
  var map = TolerantMap<Int>.new_with_kinds([kind])
  for at, key in keys { _ = map.insert([key], at) }
  map
}

// Makes a plain map in which each key begins an entry, so the entries are numbered as the keys are.
pub fn map_with_entries(limits: [F64], keys: [List<F64>]) -> TolerantMap<Int> {
  var map = TolerantMap<Int>.new(limits)
  for at, key in keys { expect map.insert(key, at).outcome == :created }
  map
}

pub fn representatives<V: Owned>(map: TolerantMap<V>) -> List<List<F64>> {
  map.entry_ids().filter_map(id => map.entry(id)?.representative)
}

// Inserts a key of one component, and returns its entry and how it got there.
pub fn put(edit map: TolerantMap<Int>, key: F64) -> (Int, Outcome) {
  placement = map.insert([key], 0)
  (Int(placement.entry), placement.outcome)
}

// Drawn limits and keys are small whole numbers, so that shares often tie.
pub type Limit = Int where 0 <= it <= 4

// The kinds are all plain, unless they're mixed.
pub fn draw_kinds(limits: [Limit], is_mixed: Bool, edit rng: random.Rng) -> List<Kind> {
  limits.map(limit => match if is_mixed { rng.below(4) } else { 0 } {
    0 => Kind.plain(F64(limit))
    1 => Kind.relative(F64(limit) / 4.0, F64(rng.below(2)))
    2 => Kind.circular(F64(5 + rng.below(4)), F64(limit))
    else => Kind.stepped(F64(1 + rng.below(4)) / 2.0, limit)
  })
}

pub fn draw_keys(components: Size, edit rng: random.Rng) -> List<List<F64>> {
  List.filled_by(60, _ => List.filled_by(components, _ => F64(rng.below(7))))
}

pub fn fill(tolerance: [Kind], keys: [List<F64>]) -> (TolerantMap<Int>, List<Placement>) {
  var map = TolerantMap<Int>.new_with_kinds(tolerance)
  placements = keys.map(key => map.insert(key, 0))
  (map, placements)
}
