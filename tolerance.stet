// Says which keys are acceptable, which of them count as close, and how far apart two of them are.

part proofs/tolerance

// Why a key was refused. Components are counted from 0.
pub type KeyError = wrong_size(Sizes) | not_finite(Int)

// Why a tolerance was refused. It has the wrong size if it doesn't fit the keys of an existing map.
pub type ToleranceError = empty | not_finite(Int) | negative(Int) | wrong_size(Sizes)

pub data Sizes { expected: Int, found: Int }

Sizes is Shown {
  fn text(self) -> Text { "{@found.with_noun("component")}, not {@expected}" }
}

KeyError is Shown {
  fn text(self) -> Text {
    match self {
      :wrong_size(sizes) => "the key has {sizes}"
      :not_finite(axis) => "component {axis} of the key isn't finite"
    }
  }
}

ToleranceError is Shown {
  fn text(self) -> Text {
    match self {
      :empty => "the tolerance has no components"
      :not_finite(axis) => "component {axis} of the tolerance isn't finite"
      :negative(axis) => "component {axis} of the tolerance is negative"
      :wrong_size(sizes) => "the tolerance has {sizes}"
    }
  }
}

// The largest gap that's allowed in each component of a key.
pub type Tolerance { pub readonly limits: List<F64> }
  claim is_tolerance(@limits)

pub fn Tolerance.new(limits: [F64]) -> Tolerance fails ToleranceError {
  claim succeeds == is_tolerance(limits)
  claim if succeeds { identical(result.limits, limits) }

  if limits.is_empty() { fail :empty }
  for axis, limit in limits {
    if not limit.is_finite() { fail :not_finite(axis) }
    if limit < 0.0 { fail :negative(axis) }
  }

  Tolerance { limits }
}

pub fn Tolerance.check_key(self, key: [F64]) fails KeyError {
  claim succeeds == is_key(@limits, key)

  if key.size != @limits.size {
    fail :wrong_size(Sizes { expected: @limits.size, found: key.size })
  }

  if key.find_where(x => not x.is_finite()) is some(axis) { fail :not_finite(axis) }
}

// Whether two keys lie within tolerance of each other.
pub fn Tolerance.covers(self, a: [F64], b: [F64]) -> Bool {
  require a.size == @limits.size, b.size == @limits.size

  claim result == is_within(@limits, a, b)

  for axis, limit in @limits {
    if not (a[axis] - b[axis] <= limit and b[axis] - a[axis] <= limit) { return false }
  }

  true
}

// Returns the share of its limit that each component's gap takes up, largest first. Of two such
// lists, the lesser is the nearer. Shares have no unit, so meters can be weighed against degrees.
pub fn Tolerance.distance(self, a: [F64], b: [F64]) -> List<F64> {
  require a.size == @limits.size, b.size == @limits.size

  claim if is_within(@limits, a, b) {
    is_permutation(result, shares_of(@limits, a, b)) and is_largest_first(result)
  }

  var shares = List.filled_by(@limits.size, axis => share(a[axis], b[axis], @limits[axis]))

  // No share is a NaN, so they can be sorted.
  prove if is_within(@limits, a, b) {
    every x in shares { x >= 0.0 }
  }

  shares.sort_with((x, y) => x > y)
  prove if is_within(@limits, a, b) {
    every x in shares { x >= 0.0 }
  }

  shares
}

// Returns the first share of a distance, without the cost of sorting them.
pub fn Tolerance.largest_share(self, a: [F64], b: [F64]) -> F64 {
  require a.size == @limits.size, b.size == @limits.size

  claim if is_within(@limits, a, b) { is_largest_of(result, shares_of(@limits, a, b)) }

  var largest = 0.0
  for axis, limit in @limits {
    invariant if is_within(@limits, a, b) {
      every i in 0..axis { shares_of(@limits, a, b)[i] <= largest }
    }

    invariant if is_within(@limits, a, b) {
      (axis == 0 and largest == 0.0) or any i in 0..axis { shares_of(@limits, a, b)[i] == largest }
    }

    largest = max(largest, share(a[axis], b[axis], limit))
  }

  largest
}

// Keys that lie within tolerance are equal wherever the limit is 0.
fn share(x: F64, y: F64, limit: F64) -> F64 {
  if limit == 0.0 { 0.0 } else { (x - y).abs() / limit }
}

// The package's claims are written in terms of these definitions.

pub spec fn is_tolerance(limits: [F64]) -> Bool {
  limits.size > 0 and every limit in limits { limit.is_finite() and limit >= 0.0 }
}

pub spec fn is_key(limits: [F64], key: [F64]) -> Bool {
  key.size == limits.size and every x in key { x.is_finite() }
}

pub spec fn is_within(limits: [F64], a: [F64], b: [F64]) -> Bool {
  a.size == limits.size
    and b.size == limits.size
    and every axis, limit in limits { a[axis] - b[axis] <= limit and b[axis] - a[axis] <= limit }
}

// Each component's gap divided by its limit, or 0 where the limit is 0.
pub spec fn shares_of(limits: [F64], a: [F64], b: [F64]) -> [F64] {
  require a.size == limits.size, b.size == limits.size

  claim result.size == limits.size
  claim if is_tolerance(limits) and is_within(limits, a, b) {
    every x in result { x >= 0.0 }
  }

  range_list(0, limits.size).map(axis => {
    if limits[axis] == 0.0 { 0.0 } else { (a[axis] - b[axis]).abs() / limits[axis] }
  })
}

pub spec fn is_largest_first(shares: [F64]) -> Bool {
  every j in 0..shares.size {
    every i in 0..=j { shares[i] >= shares[j] }
  }
}

pub spec fn is_largest_of(largest: F64, shares: [F64]) -> Bool {
  (every x in shares { x <= largest }) and any x in shares { x == largest }
}

// Whether some shares are as small as others in every component, and smaller in one.
pub spec fn are_smaller(xs: [F64], ys: [F64]) -> Bool {
  xs.size == ys.size
    and (every axis in 0..xs.size { xs[axis] <= ys[axis] })
    and any axis in 0..xs.size { xs[axis] < ys[axis] }
}

// A representative that's as near in every component, and nearer in one, is the nearer.
pub proof fn every_component_counts(tolerance: Tolerance, key: [F64], a: [F64], b: [F64]) {
  spec limits = tolerance.limits

  require is_within(limits, key, a), is_within(limits, key, b)

  claim if are_smaller(shares_of(limits, key, a), shares_of(limits, key, b)) {
    tolerance.distance(key, a) < tolerance.distance(key, b)
  } by {
    smaller_shares_sort_first(
      shares_of(limits, key, a),
      shares_of(limits, key, b),
      tolerance.distance(key, a),
      tolerance.distance(key, b),
    )
  }
}

// Listing the components in another order changes neither what's within tolerance nor how far.
pub proof fn component_order_is_ignored(
  tolerance: Tolerance,
  reordered: Tolerance,
  a: [F64],
  b: [F64],
  order: [Int],
) {
  spec limits = tolerance.limits

  require a.size == limits.size, b.size == limits.size
  require is_permutation(order, range_list(0, limits.size))
  require identical(reordered.limits, in_order(limits, order))

  claim is_within(reordered.limits, in_order(a, order), in_order(b, order))
    == is_within(limits, a, b)
  claim if is_within(limits, a, b) {
    reordered.distance(in_order(a, order), in_order(b, order)) == tolerance.distance(a, b)
  } by {
    spec shares = shares_of(limits, a, b)
    spec moved = shares_of(reordered.limits, in_order(a, order), in_order(b, order))
    prove is_within(reordered.limits, in_order(a, order), in_order(b, order))
    prove identical(moved, in_order(shares, order))
    reordering_keeps_items(shares, order)
    same_shares_sort_alike(
      moved,
      shares,
      reordered.distance(in_order(a, order), in_order(b, order)),
      tolerance.distance(a, b),
    )
  }
}

// Every axis of a permutation is in range, so the default is never used.
spec fn in_order(xs: [F64], order: [Int]) -> [F64] { order.map(axis => xs.get(axis) else 0.0) }
