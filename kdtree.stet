// A k-d tree that finds the points within tolerance of a key, without looking at them all.
//
// A grid of cells would have to probe 2^n of them for a key with n components, and would need cell
// numbers for floats of every size. A tree only has to compare and subtract.
//
// It only sees a key's position, as `Tolerance.position` gives it.

// This also proves that each recursion fits on the stack.
must not panic

import ./ids { EntryId }
import ./kinds { Span }
import ./tolerance { Tolerance, are_all_close }

// These two only affect speed.
const leaf_capacity = 24
const sample_size = 24

// A cut divides an evenly spaced sample, so a tree's height is usually about the logarithm of its
// size. But keys that each stand out in a different component add a level each, and a few thousand
// levels overflow Wasm's stack. So a leaf at this depth takes any number of points, which makes a
// search slower and doesn't change what it finds.
pub const max_height = 1024

// How many levels of branches a subtree has room for.
type Levels = Int where 0 <= it <= max_height

pub data Point { id: EntryId, position: List<F64> }

pub type Tree = leaf(List<Point>) | branch(Branch)

// A branch is rebuilt once it has had about as many edits as it was built with points. That keeps
// the tree shallow even if keys arrive in order, and frees what removals have emptied.
//
// The count is rounded down to a power of two, and checked on the way down. So a chain of lopsided
// branches falls due together and is rebuilt once, and not once for each of them.
pub type Branch { cut: Cut, spans: Spans, low: Tree, high: Tree, edits_left: Int }

// Divides positions by one component.
type Cut { axis: Size, at: F64 }

fn Cut.is_low(self, position: [F64]) -> Bool {
  proved require @axis < position.size

  position[@axis] < @at
}

// How far the points on each side of a cut extend, in the cut's component. Removals don't shrink
// these, until the branch is rebuilt.
//
// A search measures from these, since a position may be within tolerance of a cut and yet be far
// from every point beyond it, as 0 and 1 are when the tolerance is 0.5.
type Spans { low: Span = Span {}, high: Span = Span {} }

// Makes room for a new point, on its side of the cut.
fn Spans.widen(edit self, cut: Cut, position: [F64]) {
  proved require cut.axis < position.size

  claim @hold(cut, position)
  claim every other: List<F64> {
    if (old self).hold(cut, other) { @hold(cut, other) }
  }

  edit side = if cut.is_low(position) { @low } else { @high }
  side.widen(position[cut.axis])
}

pub fn Tree.new() -> Tree {
  claim result.is_ordered() and result.points().is_empty() and result.height() == 0
  claim every size: Size { result.has_components(size) }

  :leaf([])
}

// Adds to `found` the id of each point that's within tolerance of a position.
pub fn Tree.search(
  self,
  position: [F64],
  tolerance: Tolerance,
  edit found: List<EntryId>,
  levels: Levels = max_height,
) {
  proved require @is_ordered() and @height() <= levels
  proved require @has_components(tolerance.kinds.size) and position.size == tolerance.kinds.size
  decreases levels

  claim found
    == old found
      + @points()
        .filter(point => are_all_close(tolerance.kinds, position, point.position))
        .map(point => point.id)

  match self {
    :leaf(points) => for point in points {
      if tolerance.covers_positions(position, point.position) { found.push(point.id) }
    }
    :branch(Branch { cut, spans, low, high, .. }) => {
      (x, kind) = (position[cut.axis], tolerance.kinds[cut.axis])
      (is_low_far, is_high_far) = (kind.is_far(x, spans.low), kind.is_far(x, spans.high))

      // Each side's points lie in its span.
      prove every point in low.points() {
        cut.has_below(point.position) and spans.hold(cut, point.position)
      }

      prove every point in high.points() {
        not cut.has_below(point.position) and spans.hold(cut, point.position)
      }

      // Rounding never reverses an order, so the points in a far span are far too.
      prove if is_low_far {
        every point in low.points() { not are_all_close(tolerance.kinds, position, point.position) }
      }

      prove if is_high_far {
        every point in high.points() {
          not are_all_close(tolerance.kinds, position, point.position)
        }
      }

      if not is_low_far { low.search(position, tolerance, edit found, levels - 1) }
      if not is_high_far { high.search(position, tolerance, edit found, levels - 1) }
    }
  }
}

// Adds a point. The tolerance only guides where any new cuts go.
pub fn Tree.add(edit self, take point: Point, tolerance: Tolerance, levels: Levels = max_height) {
  proved require @is_ordered() and @height() <= levels
  proved require @has_components(tolerance.kinds.size)
    and point.position.size == tolerance.kinds.size
  decreases levels

  claim @is_ordered() and @height() <= levels and @has_components(tolerance.kinds.size)
  claim every other: Point {
    @points().count_of(other)
      == (old self).points().count_of(other) + Int(identical(other, old point))
  }

  if edit self is :branch(branch) and branch.edits_left > 1 {
    branch.edits_left -= 1
    branch.spans.widen(branch.cut, point.position)
    if branch.cut.is_low(point.position) {
      branch.low.add(point, tolerance, levels - 1)
    } else {
      branch.high.add(point, tolerance, levels - 1)
    }
  } else {
    var points = replace(edit self, Tree.new()).into_points(levels)
    points.push(point)
    self = build(points, tolerance, levels)
  }
}

// Removes the point that was added with this id and position.
pub fn Tree.remove(
  edit self,
  id: EntryId,
  position: [F64],
  tolerance: Tolerance,
  levels: Levels = max_height,
) {
  proved require @is_ordered() and @height() <= levels
  proved require @has_components(tolerance.kinds.size) and position.size == tolerance.kinds.size
  decreases levels

  claim @is_ordered() and @height() <= levels and @has_components(tolerance.kinds.size)
  claim every other: Point {
    if other.id != id {
      @points().count_of(other) == (old self).points().count_of(other)
    } else if identical(other.position, position) {
      @points().count_of(other) == 0
    } else {
      @points().count_of(other) <= (old self).points().count_of(other)
    }
  }

  if edit self is :branch(branch) and branch.edits_left > 1 {
    branch.edits_left -= 1
    if branch.cut.is_low(position) {
      branch.low.remove(id, position, tolerance, levels - 1)
    } else {
      branch.high.remove(id, position, tolerance, levels - 1)
    }
  } else {
    var points = replace(edit self, Tree.new()).into_points(levels)
    points.retain(point => point.id != id)
    self = build(points, tolerance, levels)
  }
}

fn Tree.into_points(take self, levels: Levels) -> List<Point> {
  proved require @height() <= levels
  decreases levels

  claim identical(result, (old self).points())

  match take self {
    :leaf(points) => points
    :branch(Branch { low, high, .. }) => low.into_points(levels - 1) + high.into_points(levels - 1)
  }
}

fn build(take points: List<Point>, tolerance: Tolerance, levels: Levels) -> Tree {
  proved require every point in points { point.position.size == tolerance.kinds.size }
  decreases levels

  claim terminates
  claim result.is_ordered() and result.height() <= levels
  claim result.has_components(tolerance.kinds.size)
  claim every point: Point {
    result.points().count_of(point) == (old points).count_of(point)
  }

  size = points.size
  if size <= leaf_capacity or levels == 0 { return :leaf(points) }
  cut = choose_cut(points, tolerance) else return :leaf(points)
  (low, high, spans) = cut.split(points)

  // The low half comes from these points, so its positions have the right size.
  prove every point in low { (old points).count_of(point) > 0 }

  // So does the high half.
  prove every point in high { (old points).count_of(point) > 0 }

  :branch(Branch {
    cut,
    spans,
    low: build(low, tolerance, levels - 1),
    high: build(high, tolerance, levels - 1),
    edits_left: 1 << (size.bit_width() - 1),
  })
}

// Returns the points that are below the cut, the rest, and the spans of both.
fn Cut.split(self, take points: List<Point>) -> (List<Point>, List<Point>, Spans) {
  proved require every point in points { @axis < point.position.size }

  claim every point: Point {
    if @has_below(point.position) {
      result.0.count_of(point) == (old points).count_of(point) and result.1.count_of(point) == 0
    } else {
      result.1.count_of(point) == (old points).count_of(point) and result.0.count_of(point) == 0
    }
  }

  claim every point: Point {
    (old points).count_of(point) == 0 or result.2.hold(self, point.position)
  }

  var low = List<Point>(), high = List<Point>(), spans = Spans {}
  for at, point in take points {
    // The prover can find this by itself, but only after a long search.
    invariant every other: Point {
      if @has_below(other.position) {
        low.count_of(other) == (old points)[..at].count_of(other) and high.count_of(other) == 0
      } else {
        high.count_of(other) == (old points)[..at].count_of(other) and low.count_of(other) == 0
      }
    }

    spans.widen(self, point.position)
    if @is_low(point.position) { low.push(point) } else { high.push(point) }
  }

  (low, high, spans)
}

// Picks a cut that has points on both sides, or returns none if a sample of them are all equal.
//
// The best cut is the one that would let searches for the sampled positions skip the most points.
// The plain median would often fall among values that differ only by noise, and skip none.
fn choose_cut(points: [Point], tolerance: Tolerance) -> Cut? {
  proved require every point in points { point.position.size == tolerance.kinds.size }

  claim if result is some(cut) { cut.axis < tolerance.kinds.size and cut.divides(points) }

  var best: Cut? = none, best_score = -1
  for axis, kind in tolerance.kinds {
    var values = sample(points, axis)
    values.sort()

    (least, most) = (values.first() else continue, values.last() else continue)

    // The values outside this range reach the other end of a circle, wherever it's cut.
    start = values.find_where(x => not kind.meets_round(most - x)) else values.size
    end = (values.find_last_where(x => not kind.meets_round(x - least)) else -1) + 1

    // The values in this range would search both sides of a cut. It only moves up, as the cut does.
    var near_start = start, near_end = 0
    for i in 1..values.size {
      (below, above) = (values[i - 1], values[i])
      if not (below < above) { continue }

      (low, high) = (Span { least, most: below }, Span { least: above, most })
      while near_start < i and kind.is_far(values[near_start], high) { near_start += 1 }
      while near_end < end and not kind.is_far(values[near_end], low) { near_end += 1 }
      score = (near_start - start) * (values.size - i) + (end - near_end) * i
      if score > best_score {
        (best, best_score) = (Cut { axis, at: between(below, above) }, score)
      }
    }
  }

  best
}

// Returns one component of some evenly spaced points.
fn sample(points: [Point], axis: Size) -> List<F64> {
  proved require every point in points { axis < point.position.size }

  claim result.size <= sample_size
  claim every x in result {
    any point in points {
      axis < point.position.size and identical(point.position[axis], x)
    }
  }

  count = min(points.size, sample_size)
  var values = List<F64>()
  for i in 0..count { values.push(points[i * points.size / count].position[axis]) }
  values
}

// Returns a number that's greater than `below` and at most `above`, and halfway if there's room.
fn between(below: F64, above: F64) -> F64 {
  claim if below < above { below < result <= above }

  middle = below / 2.0 + above / 2.0
  if below < middle <= above { middle } else { above }
}

pub spec fn Tree.points(self) -> [Point] {
  match self {
    :leaf(points) => points
    :branch(branch) => branch.low.points() + branch.high.points()
  }
}

// Whether every position has this many components, and every cut is across one of them.
pub spec fn Tree.has_components(self, size: Int) -> Bool {
  claim if result {
    every point in @points() { point.position.size == size }
  }

  match self {
    :leaf(points) => every point in points { point.position.size == size }
    :branch(Branch { cut, low, high, .. }) => {
      cut.axis < size and low.has_components(size) and high.has_components(size)
    }
  }
}

// The most branches that lie above any leaf.
pub spec fn Tree.height(self) -> Int {
  claim result >= 0

  if self is :branch(branch) { 1 + max(branch.low.height(), branch.high.height()) } else { 0 }
}

// Whether every point is on the right side of each cut above it, and within that side's span.
pub spec fn Tree.is_ordered(self) -> Bool {
  :branch(Branch { cut, spans, low, high, .. }) = self else return true
  low.is_ordered() and high.is_ordered() and every point: Point {
    is_held = spans.hold(cut, point.position)
    (low.points().count_of(point) == 0 or (is_held and cut.has_below(point.position)))
      and (high.points().count_of(point) == 0 or (is_held and not cut.has_below(point.position)))
  }
}

spec fn Cut.has_below(self, position: [F64]) -> Bool {
  @axis < position.size and position[@axis] < @at
}

spec fn Spans.hold(self, cut: Cut, position: [F64]) -> Bool {
  cut.axis < position.size
    and if cut.has_below(position) {
      @low.holds(position[cut.axis])
    } else {
      @high.holds(position[cut.axis])
    }
}

spec fn Cut.divides(self, points: [Point]) -> Bool {
  (any point in points { @has_below(point.position) })
    and any point in points { not @has_below(point.position) }
}
