// Examples of regrouping, where a reading may join an entry that a later reading began.

import tolerantmap { EntryId, Outcome, Placement, TolerantMap }
import ./helpers { map_of }

// Returns each placement's reading, entry and outcome.
fn rows(placements: [Placement]) -> List<(Int, Int, Outcome)> {
  placements.map(placement => (Int(placement.reading), Int(placement.entry), placement.outcome))
}

test "regrouping gives a reading to a nearer representative that came later, and reports both" {
  var map = map_of(:plain(2.0), [0.0])
  expect map.insert([1.9], 1) == Placement { reading: 1, entry: 0, outcome: :joined }
  _ = map.insert([2.1], 2)
  expect map.reading(1)?.entry == EntryId(0)

  expect rows(map.regroup([2.0]))
    == [(0, 2, :created), (1, 3, :ambiguous([3, 2])), (2, 3, :created)]
  expect map.entry(3)?.representative == [2.1] and map.entry(3)?.readings() == [1, 2]
}

test "a later reading's representative outlives it, until the next regrouping" {
  var map = map_of(:plain(2.0), [0.0, 1.9, 2.1])
  _ = map.regroup([2.0])
  _ = map.withdraw(2)
  expect map.entry(3)?.representative == [2.1] and map.entry(3)?.readings() == [1]
  expect rows(map.regroup([2.0])) == [(0, 4, :created), (1, 4, :joined)]
}

test "a later representative that's equally near is reported, and the older one wins" {
  var map = map_of(:plain(1.0), [0.0, 1.0, 2.0, 3.0, 4.0])
  expect rows(map.regroup([1.0])) == [
    (0, 3, :created),
    (1, 3, :ambiguous([3, 4])),
    (2, 4, :created),
    (3, 4, :ambiguous([4, 5])),
    (4, 5, :created),
  ]
  expect rows(map.regroup([1.0])) == [
    (0, 6, :created),
    (1, 6, :ambiguous([6, 7])),
    (2, 7, :created),
    (3, 7, :ambiguous([7, 8])),
    (4, 8, :created),
  ]
}

test "earlier and later representatives are ranked together, and the reading can still be moved" {
  var map = TolerantMap<Int>.new([2.0, 2.0])
  for key in [[0.0, 0.0], [3.0, 0.0]] { _ = map.insert(key, 0) }
  expect map.insert([1.5, 1.5], 0)
    == Placement { reading: 2, entry: 0, outcome: :ambiguous([0, 1]) }
  _ = map.insert([1.5, 2.5], 0)

  expect rows(map.regroup([2.0, 2.0]))
    == [(0, 3, :created), (1, 4, :created), (2, 5, :ambiguous([5, 3, 4])), (3, 5, :created)]
  expect map.move(2, 3) == 5
}

test "a later representative may be nearer round a circle, and the reading keeps its key" {
  var map = map_of(:plain(0.0), [358.0, 719.75, 0.5])
  expect rows(map.regroup_with_kinds([:circular(period: 360.0, limit: 2.0)]))
    == [(0, 3, :created), (1, 4, :ambiguous([4, 3])), (2, 4, :created)]
  expect map.reading(1)?.key == [719.75]
}

test "regrouping an emptied map changes its tolerance, and its ids carry on" {
  var map = map_of(:plain(1.0), [0.0, 5.0])
  for id in map.reading_ids() { _ = map.withdraw(id) }
  expect map.regroup([2.0]) == []
  expect map.insert([0.0], 2) == Placement { reading: 2, entry: 2, outcome: :created }
  expect map.insert([2.0], 3) == Placement { reading: 3, entry: 2, outcome: :joined }
}

test "a refused regrouping keeps a move, and uses up no id" {
  var map = map_of(:plain(2.0), [0.0, 3.0, 1.0])
  _ = map.move(2, 1)
  expect map.regroup_with_kinds([:stepped(step: 1e-300, steps: 0)]) fails :count_too_large(1, 0)
  expect map.entry(1)?.readings() == [1, 2]
  expect map.insert([10.0], 3) == Placement { reading: 3, entry: 2, outcome: :created }
}

test "regrouping forgets a representative that only a moved reading kept" {
  var map = map_of(:plain(2.0), [0.0, 3.0, 1.0])
  _ = map.move(2, 1)
  _ = map.withdraw(1)
  expect map.entry(1)?.representative == [3.0] and map.entry(1)?.readings() == [2]
  expect map.insert([4.5], 3) == Placement { reading: 3, entry: 1, outcome: :joined }
  expect rows(map.regroup([2.0])) == [(0, 2, :created), (2, 2, :joined), (3, 3, :created)]
}

test "a later representative may be nearer by having a larger relative allowance" {
  var map = map_of(:plain(0.0), [8.0, 10.0, 12.0])
  expect rows(map.regroup_with_kinds([:relative(fraction: 0.25, floor: 0.0)]))
    == [(0, 3, :created), (1, 4, :ambiguous([4, 3])), (2, 4, :created)]
}
