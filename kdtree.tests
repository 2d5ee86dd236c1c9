// Most of these tests use keys that are their own positions, as plain ones are.

import random
import ./kinds { Kind }
import ./tolerance { plain }

fn tree_of(positions: [List<F64>], tolerance: Tolerance) -> Tree {
  var tree = Tree.new()
  for id, position in positions { tree.add(Point { id: EntryId(id), position }, tolerance) }
  tree
}

fn Tree.ids_near(self, position: [F64], tolerance: Tolerance) -> List<EntryId> {
  var found = List<EntryId>()
  @search(position, tolerance, edit found)
  found.sorted()
}

fn Tree.depth(self) -> Int {
  if self is :branch(branch) { 1 + max(branch.low.depth(), branch.high.depth()) } else { 0 }
}

// Counts the leaves that a search looks in.
fn Tree.leaves_near(self, position: [F64], tolerance: Tolerance) -> Int {
  :branch(Branch { cut, spans, low, high, .. }) = self else return 1
  (x, kind) = (position[cut.axis], tolerance.kinds[cut.axis])
  in_low = if kind.is_far(x, spans.low) { 0 } else { low.leaves_near(position, tolerance) }
  in_high = if kind.is_far(x, spans.high) { 0 } else { high.leaves_near(position, tolerance) }
  in_low + in_high
}

test "a search finds what a scan does, as points come and go" {
  scale = each(5e-324, 0.1, 8e306)
  tolerance = plain([3.0 * scale, each(0.0, 1.0, 20.0) * scale])
  var rng = random.new(1), tree = Tree.new(), kept = List<Point>()
  for id in 0..800 {
    position = List.filled_by(2, _ => F64(rng.below(41) - 20) * scale)
    scanned = kept
      .filter(point => tolerance.covers_positions(position, point.position))
      .map(point => point.id)
    expect tree.ids_near(position, tolerance) == scanned

    tree.add(Point { id: EntryId(id), position }, tolerance)
    kept.push(Point { id: EntryId(id), position })
    if rng.below(3) == 0 {
      gone = kept.remove(rng.below(kept.size))
      tree.remove(gone.id, gone.position, tolerance)
    }
  }

  expect tree.depth() > 4
  for point in kept { tree.remove(point.id, point.position, tolerance) }
  expect tree == :leaf([])
}

test "a search finds what a scan does, whatever the kinds" {
  scale = each(5e-324, 0.1, 4e306)
  kinds: List<Kind> = [
    :relative(0.25, 2.0 * scale),
    :relative(1.0, 0.0),
    :circular(41.0 * scale, 3.0 * scale),
    :circular(40.0 * scale, 19.0 * scale),
    :stepped(2.0 * scale, 1),
  ]

  tolerance = Tolerance.new([kinds[each(0..5)], kinds[each(0..5)]])
  var rng = random.new(5), tree = Tree.new(), kept = List<Point>()
  for id in 0..400 {
    position = tolerance.position(List.filled_by(2, _ => F64(rng.below(81) - 40) * scale))
    scanned = kept
      .filter(point => tolerance.covers_positions(position, point.position))
      .map(point => point.id)
    expect tree.ids_near(position, tolerance) == scanned

    tree.add(Point { id: EntryId(id), position }, tolerance)
    kept.push(Point { id: EntryId(id), position })
  }

  expect tree.depth() > 3
}

test "keys that arrive in order make a shallow tree" {
  step = each(1.0, -1.0)
  tree = tree_of(List.filled_by(4096, i => [step * F64(i)]), plain([0.5]))
  expect tree.depth() <= 18
}

test "a key that's beyond every point looks in no leaf" {
  tolerance = plain([0.5])
  tree = tree_of(List.filled_by(100, i => [F64(i)]), tolerance)
  expect tree.leaves_near([each(-0.75, 99.75)], tolerance) == 0
}

test "neighboring floats can be told apart" {
  tolerance = plain([0.0])
  start = each(0.0, 1.0, 1.7e308).bits()
  keys: List<List<F64>> = List.filled_by(100, i => [F64.from_bits(start + u64(i))])
  tree = tree_of(keys, tolerance)
  expect tree.depth() >= 3
  for id, key in keys { expect tree.ids_near(key, tolerance) == [EntryId(id)] }
}

test "noise and outliers don't make a search go both ways" {
  // The first component is flat but for a rare -9999, and the others are the bits of a counter.
  var rng = random.new(2)
  keys = List.filled_by(1024, i => List.filled_by(11, axis => {
    level = if axis > 0 { (i >> (axis - 1)) & 1 } else if i % 50 == 0 { -9999 } else { 0 }
    F64(level) + rng.float() * 1e-9
  }))

  tolerance = plain(List.filled(11, 1e-6))
  tree = tree_of(keys, tolerance)
  expect keys.all(key => tree.leaves_near(key, tolerance) == 1)
}

test "a last digit that flickers doesn't make a search look everywhere" {
  // Each key has a peak in one of 16 channels, and the others read 0 or 1.
  var rng = random.new(3)
  keys = List.filled_by(1024, i => List.filled_by(16, axis => {
    F64(if axis == i % 16 { 10 * (i + 1) } else { rng.below(2) })
  }))

  tolerance = plain(List.filled(16, 1.0))
  tree = tree_of(keys, tolerance)
  expect keys.map(key => tree.leaves_near(key, tolerance)).max() == 1
}

test "a tolerance of half a step doesn't make a search look everywhere" {
  keys = List.filled_by(1024, i => List.filled_by(10, axis => F64((i >> axis) & 1)))
  tolerance = plain(List.filled(10, 0.5))
  tree = tree_of(keys, tolerance)
  expect keys.map(key => tree.leaves_near(key, tolerance)).max() == 1
}

test "keys that crowd the place where a circle closes don't make a search look everywhere" {
  // The last component tells the keys apart, and the others flicker between the circle's two ends.
  var rng = random.new(4)
  keys = List.filled_by(1024, i => List.filled_by(9, axis => {
    if axis == 8 { F64(i) / 4.0 - 128.0 } else { [-180.0, 179.95][rng.below(2)] }
  }))

  tolerance = Tolerance.new(List.filled(9, Kind.circular(360.0, 0.1)))
  tree = tree_of(keys, tolerance)
  expect keys.map(key => tree.leaves_near(key, tolerance)).max() == 1
}

test "a search from the place where a circle closes looks only at its two ends" {
  tolerance = Tolerance.new([:circular(1024.0, 1.5)])
  tree = tree_of(List.filled_by(1024, i => [F64(i - 512)]), tolerance)
  expect tree.ids_near([-512.0], tolerance) == [0, 1, 1023]
  expect tree.leaves_near([-512.0], tolerance) == 2
}

type Components = Int where 1 <= it <= 32
type Percent = Int where 0 <= it <= 100

// Each component of a key is on one of some levels, plus noise that stays within a tolerance
// of 100.
data Instrument {
  components: Components,
  levels: Int where 2 <= it <= 1000,
  // Whether all but two components of each key are on the lowest level.
  is_sparse: Bool,
  noise: Percent,
  // Whether the noise is all or nothing, as a last digit's is.
  flickers: Bool,
  // How much more than the tolerance lies between one level's noise and the next level.
  margin: Int where 1 <= it <= 300,
}

fn Instrument.key(self, edit rng: random.Rng) -> List<F64> {
  active = [rng.below(@components), rng.below(@components)]
  List.filled_by(@components, axis => {
    level = if @is_sparse and not active.has(axis) { 0 } else { rng.below(@levels) }
    noise = if @flickers { rng.below(2) * @noise } else { rng.below(@noise + 1) }
    F64(level * (@noise + 100 + @margin) + noise)
  })
}

test "where groups of keys lie apart, a search looks in about one leaf" (
  instrument: Instrument,
  seed: Int,
) {
  tolerance = plain(List.filled(instrument.components, 100.0))
  var rng = random.new(seed), tree = Tree.new()
  keys = List.filled_by(600, _ => instrument.key(edit rng))
  for id, key in keys {
    if tree.ids_near(key, tolerance).is_empty() {
      tree.add(Point { id: EntryId(id), position: key }, tolerance)
    }
  }

  // A cut is chosen from a sample, so it may now and then fall within a level's noise.
  expect keys.sum(key => tree.leaves_near(key, tolerance)) <= keys.size * 3 / 2
}

test "a tree that has run out of levels still finds each point, and can lose them all" {
  // Each key stands out in a different component, so a cut can only split off one of them.
  levels: Levels = each(0, 1, 5)
  tolerance = plain(List.filled(60, 0.25))
  keys = List.filled_by(60, i => List.filled_by(60, axis => if axis == i { 1.0 } else { 0.0 }))
  var tree = Tree.new()
  for id, key in keys {
    tree.add(Point { id: EntryId(id), position: key }, tolerance, levels)
  }

  expect tree.depth() == levels
  for id, key in keys {
    expect tree.ids_near(key, tolerance) == [EntryId(id)]
    tree.remove(EntryId(id), key, tolerance, levels)
    expect tree.ids_near(key, tolerance) == [] and tree.depth() <= levels
  }

  expect tree == :leaf([])
}

test "no keys make a tree deeper than its limit" {
  set_time_limit(120s)
  size = max_height + 2 * leaf_capacity
  tolerance = plain(List.filled(size, 0.25))
  keys = List.filled_by(size, i => List.filled_by(size, axis => if axis == i { 1.0 } else { 0.0 }))
  points = List.filled_by(size, id => Point { id: EntryId(id), position: keys[id] })
  tree = build(points, tolerance, max_height)
  expect tree.depth() == max_height
  for id, key in keys { expect tree.ids_near(key, tolerance) == [EntryId(id)] }
}
