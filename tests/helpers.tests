// The maps that the tests of several subjects start from.

import tolerantmap { Kind, TolerantMap }

// Makes a map of one component, whose readings' values are 0, 1, 2 and so on.
pub fn map_of(kind: Kind, keys: [F64] = []) -> TolerantMap<Int> {
  var map = TolerantMap<Int>.new_with_kinds([kind])
  for at, key in keys { _ = map.insert([key], at) }
  map
}

// Makes a plain map in which each key begins an entry, so the entries are numbered as the keys are.
pub fn map_with_entries(limits: [F64], keys: [List<F64>]) -> TolerantMap<Int> {
  var map = TolerantMap<Int>.new(limits)
  for at, key in keys { expect map.insert(key, at).outcome == :created }
  map
}

pub fn representatives<V: Owned>(map: TolerantMap<V>) -> List<List<F64>> {
  map.entry_ids().filter_map(id => map.entry(id)?.representative)
}
