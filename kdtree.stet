// A k-d tree that finds the points within tolerance of a key, without looking at them all.
//
// A grid of cells would have to probe 2^n of them for a key with n components, and would need cell
// numbers for floats of every size. A tree only has to compare and subtract.

import ./grouping { EntryId }
import ./tolerance { Tolerance }

// These two only affect speed.
const leaf_capacity = 24
const sample_size = 24

pub data Point { id: EntryId, key: List<F64> }

pub type Tree = leaf(List<Point>) | branch(Branch)

// A branch is rebuilt once it has had as many edits as it was built with points. That keeps the
// tree shallow even if keys arrive in order, and frees what removals have emptied.
pub type Branch { cut: Cut, low: Tree, high: Tree, edits_left: Int }

// Divides keys by one component.
type Cut { axis: Size, at: F64 }

fn Cut.is_low(self, key: [F64]) -> Bool { key[@axis] < @at }

pub fn Tree.new() -> Tree { :leaf([]) }

// Adds to `found` the id of each point that's within tolerance of a key.
pub fn Tree.search(self, key: [F64], tolerance: Tolerance, edit found: List<EntryId>) {
  match self {
    :leaf(points) => for point in points {
      if tolerance.covers(key, point.key) { found.push(point.id) }
    }
    :branch(Branch { cut, low, high, .. }) => {
      // These subtract just as `covers` does. Comparing the cut with `x + limit` would round
      // another way, and could miss a point.
      (x, limit) = (key[cut.axis], tolerance.limits[cut.axis])
      if x - cut.at <= limit { low.search(key, tolerance, edit found) }
      if cut.at - x <= limit { high.search(key, tolerance, edit found) }
    }
  }
}

pub fn Tree.add(edit self, take point: Point, tolerance: Tolerance) {
  match edit self {
    :leaf(points) => points.push(point)
    :branch(branch) => {
      branch.edits_left -= 1
      if branch.cut.is_low(point.key) {
        branch.low.add(point, tolerance)
      } else {
        branch.high.add(point, tolerance)
      }
    }
  }

  @rebuild_if_due(tolerance)
}

// Removes the point that was added with this id and key.
pub fn Tree.remove(edit self, id: EntryId, key: [F64], tolerance: Tolerance) {
  match edit self {
    :leaf(points) => points.retain(point => point.id != id)
    :branch(branch) => {
      branch.edits_left -= 1
      if branch.cut.is_low(key) {
        branch.low.remove(id, key, tolerance)
      } else {
        branch.high.remove(id, key, tolerance)
      }
    }
  }

  @rebuild_if_due(tolerance)
}

fn Tree.rebuild_if_due(edit self, tolerance: Tolerance) {
  is_due = match self {
    :leaf(points) => points.size > leaf_capacity
    :branch(branch) => branch.edits_left <= 0
  }

  if not is_due { return }
  var points = List<Point>()
  dismantle(replace(edit self, Tree.new()), edit points)
  self = build(points, tolerance)
}

fn dismantle(take tree: Tree, edit into: List<Point>) {
  match take tree {
    :leaf(points) => into.append(points)
    :branch(Branch { low, high, .. }) => {
      dismantle(low, edit into)
      dismantle(high, edit into)
    }
  }
}

fn build(take points: List<Point>, tolerance: Tolerance) -> Tree {
  size = points.size
  if size <= leaf_capacity { return :leaf(points) }
  cut = choose_cut(points, tolerance) else return :leaf(points)
  var low = List<Point>(), high = List<Point>()
  for point in take points {
    if cut.is_low(point.key) { low.push(point) } else { high.push(point) }
  }

  :branch(Branch {
    cut,
    low: build(low, tolerance),
    high: build(high, tolerance),
    edits_left: size,
  })
}

// Picks a cut that has points on both sides, or returns none if a sample of them are all equal.
//
// A good cut is near the middle, and lies in a gap that's wide for its tolerance, so that few
// searches go both ways. The plain median would often fall among values that differ only by noise.
fn choose_cut(points: [Point], tolerance: Tolerance) -> Cut? {
  count = min(points.size, sample_size)
  var best: Cut? = none, best_score = -1.0, values = List<F64>()
  for axis, limit in tolerance.limits {
    values.clear()
    for i in 0..count { values.push(points[i * points.size / count].key[axis]) }
    values.sort()
    for i in 1..count {
      (below, above) = (values[i - 1], values[i])
      if below == above { continue }

      // A gap of twice the limit is as good as any, and every gap is that wide if the limit is 0.
      width = if above - below >= 2.0 * limit { 2.0 } else { (above - below) / limit }
      score = width * F64(min(i, count - i))
      if score > best_score {
        (best, best_score) = (Cut { axis, at: between(below, above) }, score)
      }
    }
  }

  best
}

// Returns a number that's greater than `below` and at most `above`, and halfway if there's room.
fn between(below: F64, above: F64) -> F64 {
  middle = below / 2.0 + above / 2.0
  if below < middle <= above { middle } else { above }
}
