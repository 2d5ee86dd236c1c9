// Says which keys are acceptable, which of them count as close, and how far apart two of them are.
//
// A `key` is a list of numbers as it was given, and its `position` has the position of each of
// them, as kinds.stet defines it. Keys are what the map keeps, and positions what its tree does.

part shortcut, proofs/tolerance

import ./ids { ReadingId }
import ./kinds {
  Kind, are_close, close_to_itself, difference, is_countable, is_kind, is_setting, portion,
  position_of, same_at_equal_positions, same_both_ways, share_of,
}

// Why a key was refused. Components are counted from 0.
pub type KeyError = wrong_size(Sizes) | not_finite(Int) | count_too_large(Int)

// Why a tolerance was refused. It has the wrong size if it doesn't fit the keys of an existing map.
pub type ToleranceError =
  | empty
  | not_finite(Int)
  | negative(Int)
  | fraction_above_one(Int)
  | zero_period(Int)
  | zero_step(Int)
  | wrong_size(Sizes)
  // This is the oldest of the map's readings that has a count above 2^50 under the new tolerance.
  | count_too_large(reading: ReadingId, component: Int)

pub data Sizes { expected: Int, found: Int }

Sizes is Shown {
  fn text(self) -> Text { "{@found.with_noun("component")}, not {@expected}" }
}

KeyError is Shown {
  fn text(self) -> Text {
    match self {
      :wrong_size(sizes) => "the key has {sizes}"
      :not_finite(axis) => "component {axis} of the key isn't finite"
      :count_too_large(axis) => "component {axis} of the key is more than 2^50 steps from 0"
    }
  }
}

ToleranceError is Shown {
  fn text(self) -> Text {
    match self {
      :empty => "the tolerance has no components"
      :not_finite(axis) => "component {axis} of the tolerance isn't finite"
      :negative(axis) => "component {axis} of the tolerance is negative"
      :fraction_above_one(axis) => "component {axis} of the tolerance has a fraction above 1"
      :zero_period(axis) => "component {axis} of the tolerance has a period of 0"
      :zero_step(axis) => "component {axis} of the tolerance has a step of 0"
      :wrong_size(sizes) => "the tolerance has {sizes}"
      :count_too_large(reading, axis) => {
        "component {axis} of reading {reading} would be more than 2^50 steps from 0"
      }
    }
  }
}

// The kind of each component of a key.
pub type Tolerance {
  pub readonly kinds: List<Kind>,
  // This is only for speed, and shortcut.stet explains it.
  limits: List<F64>?,
}
  claim is_tolerance(@kinds)
  claim if @limits is some(limits) { are_plain(@kinds, limits) }

pub fn Tolerance.new(kinds: [Kind]) -> Tolerance fails ToleranceError {
  claim succeeds == is_tolerance(kinds)
  claim if succeeds { identical(result.kinds, kinds) }

  if kinds.is_empty() { fail :empty }
  for axis, kind in kinds { check_kind(kind, axis) }
  Tolerance { kinds, limits: plain_limits(kinds) }
}

fn check_kind(kind: Kind, axis: Int) fails ToleranceError {
  claim succeeds == is_kind(kind)

  match kind {
    :plain(limit) => check_settings([limit], axis)
    :relative(fraction, floor) => {
      check_settings([fraction, floor], axis)
      if fraction > 1.0 { fail :fraction_above_one(axis) }
    }
    :circular(period, limit) => {
      check_settings([period, limit], axis)
      if period == 0.0 { fail :zero_period(axis) }
    }
    :stepped(step, steps) => {
      check_settings([step, F64(steps)], axis)
      if step == 0.0 { fail :zero_step(axis) }
    }
  }
}

fn check_settings(settings: [F64], axis: Int) fails ToleranceError {
  claim succeeds == every x in settings { is_setting(x) }

  if settings.any(x => not x.is_finite()) { fail :not_finite(axis) }
  if settings.any(x => x < 0.0) { fail :negative(axis) }
}

pub fn Tolerance.check_key(self, key: [F64]) fails KeyError {
  claim succeeds == is_key(@kinds, key)

  if key.size != @kinds.size {
    fail :wrong_size(Sizes { expected: @kinds.size, found: key.size })
  }

  if key.find_where(x => not x.is_finite()) is some(axis) { fail :not_finite(axis) }
  if @find_uncountable(key) is some(axis) { fail :count_too_large(axis) }
}

// Returns where each of a key's components lies on its kind's scale.
pub fn Tolerance.position(self, key: [F64]) -> List<F64> {
  require key.size == @kinds.size

  claim identical(result, positions_of(@kinds, key))

  List.filled_by(key.size, axis => @kinds[axis].position(key[axis]))
}

// Whether two keys lie within tolerance of each other.
pub fn Tolerance.covers_keys(self, key: [F64], other_key: [F64]) -> Bool {
  proved require is_key(@kinds, key) and is_key(@kinds, other_key)

  claim result == is_within(@kinds, key, other_key)

  @covers_positions(@position(key), @position(other_key))
}

// Returns the share of its allowance that each component's gap takes up, largest first. Of two such
// lists, the lesser is the nearer. Shares have no unit, so meters can be weighed against degrees.
pub fn Tolerance.distance(self, key: [F64], other_key: [F64]) -> List<F64> {
  require key.size == @kinds.size, other_key.size == @kinds.size

  claim if is_within(@kinds, key, other_key) {
    is_permutation(result, shares_of(@kinds, key, other_key)) and is_largest_first(result)
  }

  var shares = List.filled_by(@kinds.size, axis => @share(axis, key[axis], other_key[axis]))
  prove identical(shares, shares_of(@kinds, key, other_key))

  // No share is a NaN, so they can be sorted.
  prove if is_within(@kinds, key, other_key) {
    every x in shares { x >= 0.0 }
  }

  shares.sort_with((x, y) => x > y)
  shares
}

// Returns the first share of a distance, without the cost of sorting them.
pub fn Tolerance.largest_share(self, key: [F64], other_key: [F64]) -> F64 {
  require key.size == @kinds.size, other_key.size == @kinds.size

  claim if is_within(@kinds, key, other_key) {
    is_largest_of(result, shares_of(@kinds, key, other_key))
  }

  var largest = 0.0
  for axis in 0..@kinds.size {
    invariant if is_within(@kinds, key, other_key) {
      every i in 0..axis { shares_of(@kinds, key, other_key)[i] <= largest }
    }

    invariant if is_within(@kinds, key, other_key) {
      (axis == 0 and largest == 0.0)
        or any i in 0..axis { shares_of(@kinds, key, other_key)[i] == largest }
    }

    largest = max(largest, @share(axis, key[axis], other_key[axis]))
  }

  largest
}

// The package's claims are written in terms of these definitions.

pub spec fn is_tolerance(kinds: [Kind]) -> Bool {
  kinds.size > 0 and every kind in kinds { is_kind(kind) }
}

pub spec fn are_plain(kinds: [Kind], limits: [F64]) -> Bool {
  kinds.size == limits.size
    and every axis, limit in limits { identical(kinds[axis], Kind.plain(limit)) }
}

pub spec fn is_key(kinds: [Kind], key: [F64]) -> Bool {
  key.size == kinds.size
    and (every x in key { x.is_finite() })
    and every axis, kind in kinds { is_countable(kind, key[axis]) }
}

pub spec fn is_first_uncountable(kinds: [Kind], key: [F64], axis: Int) -> Bool {
  key.size == kinds.size
    and 0 <= axis < kinds.size
    and not is_countable(kinds[axis], key[axis])
    and every earlier in 0..axis { is_countable(kinds[earlier], key[earlier]) }
}

pub spec fn positions_of(kinds: [Kind], key: [F64]) -> [F64] {
  require key.size == kinds.size

  claim result.size == kinds.size

  range_list(0, kinds.size).map(axis => position_of(kinds[axis], key[axis]))
}

pub spec fn is_within(kinds: [Kind], key: [F64], other_key: [F64]) -> Bool {
  opaque

  claim if result { key.size == kinds.size and other_key.size == kinds.size }

  is_key(kinds, key)
    and is_key(kinds, other_key)
    and are_all_close(kinds, positions_of(kinds, key), positions_of(kinds, other_key))
}

// The same, for two keys' positions.
pub spec fn are_all_close(kinds: [Kind], position: [F64], other_position: [F64]) -> Bool {
  position.size == kinds.size
    and other_position.size == kinds.size
    and every axis, kind in kinds { are_close(kind, position[axis], other_position[axis]) }
}

// Each component's gap divided by its allowance, or 0 where the allowance is 0.
pub spec fn shares_of(kinds: [Kind], key: [F64], other_key: [F64]) -> [F64] {
  require key.size == kinds.size, other_key.size == kinds.size

  claim result.size == kinds.size
  claim if is_tolerance(kinds) and is_within(kinds, key, other_key) {
    every x in result { x >= 0.0 }
  }

  range_list(0, kinds.size).map(axis => share_of(kinds[axis], key[axis], other_key[axis]))
}

pub spec fn is_largest_first(shares: [F64]) -> Bool {
  every j in 0..shares.size {
    every i in 0..=j { shares[i] >= shares[j] }
  }
}

pub spec fn is_largest_of(largest: F64, shares: [F64]) -> Bool {
  (every x in shares { x <= largest }) and any x in shares { x == largest }
}

// Whether some shares are as small as others in every component, and smaller in one.
pub spec fn are_smaller(xs: [F64], ys: [F64]) -> Bool {
  xs.size == ys.size
    and (every axis in 0..xs.size { xs[axis] <= ys[axis] })
    and any axis in 0..xs.size { xs[axis] < ys[axis] }
}

// A representative that's as near in every component, and nearer in one, is the nearer.
pub proof fn every_component_counts(tolerance: Tolerance, key: [F64], a: [F64], b: [F64]) {
  spec kinds = tolerance.kinds

  require is_within(kinds, key, a), is_within(kinds, key, b)

  claim if are_smaller(shares_of(kinds, key, a), shares_of(kinds, key, b)) {
    tolerance.distance(key, a) < tolerance.distance(key, b)
  } by {
    smaller_shares_sort_first(
      shares_of(kinds, key, a),
      shares_of(kinds, key, b),
      tolerance.distance(key, a),
      tolerance.distance(key, b),
    )
  }
}

// Whether two keys are within tolerance, and their shares, don't depend on which is the
// representative.
pub proof fn swapping_keys_changes_nothing(kinds: [Kind], a: [F64], b: [F64]) {
  require is_tolerance(kinds)

  claim is_within(kinds, a, b) == is_within(kinds, b, a)
  claim if is_within(kinds, a, b) { identical(shares_of(kinds, a, b), shares_of(kinds, b, a)) }

  if is_key(kinds, a) and is_key(kinds, b) {
    prove every axis, kind in kinds {
      (x, y) = (position_of(kind, a[axis]), position_of(kind, b[axis]))
      are_close(kind, x, y) == are_close(kind, y, x)
        and if are_close(kind, x, y) {
          identical(share_of(kind, a[axis], b[axis]), share_of(kind, b[axis], a[axis]))
        }
    } by {
      same_both_ways(kind, a[axis], b[axis])
    }
  }
}

// Keys whose numbers have the same counts, or are moved to the same places on their circles, are
// within tolerance of the same keys, by the same shares.
pub proof fn only_positions_count(kinds: [Kind], a: [F64], b: [F64], other: [F64]) {
  require is_tolerance(kinds), is_key(kinds, a), is_key(kinds, b), is_key(kinds, other)
  require every axis, kind in kinds { position_of(kind, a[axis]) == position_of(kind, b[axis]) }

  claim is_within(kinds, a, other) == is_within(kinds, b, other)
  claim if is_within(kinds, a, other) {
    identical(shares_of(kinds, a, other), shares_of(kinds, b, other))
  }

  prove every axis, kind in kinds {
    (x, y, z) =
      (position_of(kind, a[axis]), position_of(kind, b[axis]), position_of(kind, other[axis]))
    are_close(kind, x, z) == are_close(kind, y, z)
      and if are_close(kind, x, z) {
        identical(share_of(kind, a[axis], other[axis]), share_of(kind, b[axis], other[axis]))
      }
  } by {
    same_at_equal_positions(kind, a[axis], b[axis], other[axis])
  }
}

// Listing the components in another order changes neither what's within tolerance nor how far.
pub proof fn component_order_is_ignored(
  tolerance: Tolerance,
  reordered: Tolerance,
  a: [F64],
  b: [F64],
  order: [Int],
) {
  spec kinds = tolerance.kinds

  require a.size == kinds.size, b.size == kinds.size
  require is_permutation(order, range_list(0, kinds.size))
  require identical(reordered.kinds, kinds_in_order(kinds, order))

  claim is_within(reordered.kinds, in_order(a, order), in_order(b, order)) == is_within(kinds, a, b)
  claim if is_within(kinds, a, b) {
    reordered.distance(in_order(a, order), in_order(b, order)) == tolerance.distance(a, b)
  } by {
    spec shares = shares_of(kinds, a, b)
    spec moved = shares_of(reordered.kinds, in_order(a, order), in_order(b, order))
    prove is_within(reordered.kinds, in_order(a, order), in_order(b, order))
    prove identical(moved, in_order(shares, order))
    reordering_keeps_items(shares, order)
    same_shares_sort_alike(
      moved,
      shares,
      reordered.distance(in_order(a, order), in_order(b, order)),
      tolerance.distance(a, b),
    )
  }
}

// Every axis of a permutation is in range, so these two never use their defaults.
spec fn in_order(xs: [F64], order: [Int]) -> [F64] { order.map(axis => xs.get(axis) else 0.0) }

spec fn kinds_in_order(kinds: [Kind], order: [Int]) -> [Kind] {
  order.map(axis => kinds.get(axis) else Kind.plain(0.0))
}
