// Regrouping, where a reading may join an entry that a later reading began.

import random
import tolerantmap { EntryId, Kind, Outcome, Placement, Reading, Sizes, TolerantMap }
import ./helpers {
  Limit, draw_keys, draw_kinds, fill, map_of, map_with_entries, put, representatives,
}

// Returns each placement's reading, entry and outcome.
fn rows(placements: [Placement]) -> List<(Int, Int, Outcome)> {
  placements.map(placement => (Int(placement.reading), Int(placement.entry), placement.outcome))
}

test "regrouping merges and splits entries, and keeps the readings" {
  var map = map_of(:plain(0.25), [0.0, 2.0, 1.0])
  expect map.regroup([1.0]) == [
    Placement { reading: 0, entry: 3, outcome: :created },
    Placement { reading: 1, entry: 4, outcome: :created },
    Placement { reading: 2, entry: 3, outcome: :ambiguous([3, 4]) },
  ]
  expect map.tolerance() == [:plain(1.0)] and representatives(map) == [[0.0], [2.0]]
  expect map.reading(2) == Reading { key: [1.0], value: 2, entry: 3 }
  expect map.entry(0) is none

  _ = map.regroup([0.0])
  expect representatives(map) == [[0.0], [2.0], [1.0]]
}

test "regrouping takes the remaining readings oldest first, and forgets withdrawn ones" {
  var map = map_of(:plain(1.0), [0.0, 0.5, 0.75, 1.0])
  _ = map.withdraw(0)
  expect map.regroup([1.0]).map(placement => placement.reading) == [1, 2, 3]
  expect representatives(map) == [[0.5]]
}

test "regrouping goes by every share too" {
  var map = map_with_entries([0.0, 0.0], [[0.0, 0.0], [4.0, 2.0], [2.0, 2.0]])
  expect map.regroup([2.0, 2.0]) == [
    Placement { reading: 0, entry: 3, outcome: :created },
    Placement { reading: 1, entry: 4, outcome: :created },
    Placement { reading: 2, entry: 4, outcome: :ambiguous([4, 3]) },
  ]
}

test "regrouping gives a reading to a nearer representative that came later, and reports both" {
  var map = map_of(:plain(2.0), [0.0])
  expect map.insert([1.9], 1) == Placement { reading: 1, entry: 0, outcome: :joined }
  _ = map.insert([2.1], 2)
  expect map.reading(1)?.entry == EntryId(0)

  expect rows(map.regroup([2.0]))
    == [(0, 2, :created), (1, 3, :ambiguous([3, 2])), (2, 3, :created)]
  expect map.entry(3)?.representative == [2.1] and map.entry(3)?.readings() == [1, 2]
}

test "a later reading's representative outlives it, until the next regrouping" {
  var map = map_of(:plain(2.0), [0.0, 1.9, 2.1])
  _ = map.regroup([2.0])
  _ = map.withdraw(2)
  expect map.entry(3)?.representative == [2.1] and map.entry(3)?.readings() == [1]
  expect rows(map.regroup([2.0])) == [(0, 4, :created), (1, 4, :joined)]
}

test "a later representative that's equally near is reported, and the older one wins" {
  var map = map_of(:plain(1.0), [0.0, 1.0, 2.0, 3.0, 4.0])
  expect rows(map.regroup([1.0])) == [
    (0, 3, :created),
    (1, 3, :ambiguous([3, 4])),
    (2, 4, :created),
    (3, 4, :ambiguous([4, 5])),
    (4, 5, :created),
  ]
  expect rows(map.regroup([1.0])) == [
    (0, 6, :created),
    (1, 6, :ambiguous([6, 7])),
    (2, 7, :created),
    (3, 7, :ambiguous([7, 8])),
    (4, 8, :created),
  ]
}

test "earlier and later representatives are ranked together, and the reading can still be moved" {
  var map = TolerantMap<Int>.new([2.0, 2.0])
  for key in [[0.0, 0.0], [3.0, 0.0]] { _ = map.insert(key, 0) }
  expect map.insert([1.5, 1.5], 0)
    == Placement { reading: 2, entry: 0, outcome: :ambiguous([0, 1]) }
  _ = map.insert([1.5, 2.5], 0)

  expect rows(map.regroup([2.0, 2.0]))
    == [(0, 3, :created), (1, 4, :created), (2, 5, :ambiguous([5, 3, 4])), (3, 5, :created)]
  expect map.move(2, 3) == 5
}

test "a later representative may be nearer round a circle, and the reading keeps its key" {
  var map = map_of(:plain(0.0), [358.0, 719.75, 0.5])
  expect rows(map.regroup_with_kinds([:circular(period: 360.0, limit: 2.0)]))
    == [(0, 3, :created), (1, 4, :ambiguous([4, 3])), (2, 4, :created)]
  expect map.reading(1)?.key == [719.75]
}

test "regrouping an emptied map changes its tolerance, and its ids carry on" {
  var map = map_of(:plain(1.0), [0.0, 5.0])
  for id in map.reading_ids() { _ = map.withdraw(id) }
  expect map.regroup([2.0]) == []
  expect map.insert([0.0], 2) == Placement { reading: 2, entry: 2, outcome: :created }
  expect map.insert([2.0], 3) == Placement { reading: 3, entry: 2, outcome: :joined }
}

test "regrouping forgets a representative that only a moved reading kept" {
  var map = map_of(:plain(2.0), [0.0, 3.0, 1.0])
  _ = map.move(2, 1)
  _ = map.withdraw(1)
  expect map.entry(1)?.representative == [3.0] and map.entry(1)?.readings() == [2]
  expect map.insert([4.5], 3) == Placement { reading: 3, entry: 1, outcome: :joined }
  expect rows(map.regroup([2.0])) == [(0, 2, :created), (2, 2, :joined), (3, 3, :created)]
}

test "a later representative may be nearer by having a larger relative allowance" {
  var map = map_of(:plain(0.0), [8.0, 10.0, 12.0])
  expect rows(map.regroup_with_kinds([:relative(fraction: 0.25, floor: 0.0)]))
    == [(0, 3, :created), (1, 4, :ambiguous([4, 3])), (2, 4, :created)]
}

test "an empty map can't change its number of components" {
  var map = map_of(:plain(1.0))
  expect map.regroup([1.0, 1.0]) fails :wrong_size(Sizes { expected: 1, found: 2 })
  expect map.regroup([]) fails :empty
  expect map.regroup([2.0]) == [] and map.tolerance() == [:plain(2.0)]
}

test "regrouping may change a kind, unless that would refuse a reading" {
  var map = map_of(:plain(1.0))
  for at, key in [359.5, 0.25, 1e300] { expect put(edit map, key) == (at, :created) }
  before = copy map
  expect map.regroup_with_kinds([:stepped(0.1, 1)]) fails :count_too_large(2, 0)
  expect map == before

  _ = map.withdraw(2)
  expect map.regroup_with_kinds([:circular(360.0, 1.0)]) == [
    Placement { reading: 0, entry: 3, outcome: :created },
    Placement { reading: 1, entry: 3, outcome: :joined },
  ]
  expect map.entry(3)?.representative == [359.5]
  expect map.regroup_with_kinds(map.tolerance()).map(placement => placement.entry) == [4, 4]
}

test "a refused regrouping names the oldest reading that's still there" {
  var map = TolerantMap<Int>.new([1e301, 1e301])
  for key in [[1e300, 0.0], [0.0, 0.0], [0.0, 1e300], [1e300, 1e300]] { _ = map.insert(key, 0) }
  stepped = List.filled(2, Kind.stepped(1.0, 1))
  expect map.regroup_with_kinds(stepped[..1]) fails :wrong_size(_)
  expect map.regroup_with_kinds(stepped) fails :count_too_large(0, 0)
  _ = map.withdraw(0)
  expect map.regroup_with_kinds(stepped) fails :count_too_large(2, 1)
  _ = map.withdraw(2)
  expect map.regroup_with_kinds(stepped) fails :count_too_large(3, 0)

  // The representative is still [1e300, 0], but its reading has gone.
  _ = map.withdraw(3)
  expect map.regroup_with_kinds(stepped).size == 1
}

test "a refused regrouping keeps a move, and uses up no id" {
  var map = map_of(:plain(2.0), [0.0, 3.0, 1.0])
  _ = map.move(2, 1)
  expect map.regroup_with_kinds([:stepped(step: 1e-300, steps: 0)]) fails :count_too_large(1, 0)
  expect map.entry(1)?.readings() == [1, 2]
  expect map.insert([10.0], 3) == Placement { reading: 3, entry: 2, outcome: :created }
}

test "a regrouping's answers are what lookups give right after it" (
  before: [Limit; 3],
  after: [Limit; 3],
  seed: Int,
) {
  var rng = random.new(seed)
  is_mixed = each(false, true)
  var (map, _) = fill(draw_kinds(before, is_mixed, edit rng), draw_keys(before.size, edit rng))
  for id in map.reading_ids() {
    if rng.below(4) == 0 { _ = map.withdraw(id) }
  }

  placements = map.regroup_with_kinds(draw_kinds(after, is_mixed, edit rng))
  expect placements.map(placement => placement.reading) == map.reading_ids()
  for placement in placements {
    reading = map.reading(placement.reading) else panic("a placed reading is missing")
    expect reading.entry == placement.entry and map.find(reading.key) == reading.entry
    eligible = map.eligible(reading.key)
    if eligible.size > 1 {
      expect placement.outcome == :ambiguous(eligible)
    } else {
      expect placement.outcome is :created | :joined
    }
  }
}
