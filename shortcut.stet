// The methods of Tolerance that take a shortcut when every component is plain, as most are.
//
// Such a tolerance keeps its limits a second time, as a bare list of floats. A loop over those
// doesn't have to ask each component for its kind. Nor does a key need any work first, since it has
// no counts to check and is its own position. Without all this, plain lookups take up to about two
// and a half times as long.
//
// No other file asks whether a tolerance is plain. The shortcut changes no answer, since each
// method's claims are in terms of the kinds alone.

part of tolerance

// Returns the limits, if every component is plain.
fn plain_limits(kinds: [Kind]) -> List<F64>? {
  claim if result is some(limits) { are_plain(kinds, limits) }

  var limits = List<F64>()
  for kind in kinds {
    :plain(limit) = kind else return none
    limits.push(limit)
  }

  limits
}

// Returns a key's first component whose count is too large.
pub fn Tolerance.find_uncountable(self, key: [F64]) -> Int? {
  proved require key.size == @kinds.size

  claim (result is none) == every axis, kind in @kinds { is_countable(kind, key[axis]) }
  claim if result is some(axis) { is_first_uncountable(@kinds, key, axis) }

  if @limits is not none { return none }
  for axis, kind in @kinds {
    if not kind.can_count(key[axis]) { return axis }
  }

  none
}

// Returns a key's position, or none if the key itself will do. That saves a lookup a copy.
pub inline fn Tolerance.position_if_needed(self, key: [F64]) -> List<F64>? {
  proved require key.size == @kinds.size

  claim identical(result else key, positions_of(@kinds, key))

  if @limits is not none { none } else { @position(key) }
}

// Whether the keys at two positions lie within tolerance of each other.
pub fn Tolerance.covers_positions(self, position: [F64], other_position: [F64]) -> Bool {
  require position.size == @kinds.size, other_position.size == @kinds.size

  claim result == are_all_close(@kinds, position, other_position)

  if @limits is some(limits) {
    every axis, limit in limits { plain_covers(limit, position[axis], other_position[axis]) }
  } else {
    every axis, kind in @kinds { kind.covers_positions(position[axis], other_position[axis]) }
  }
}

// Returns the share of its allowance that the gap takes up, in one component of two keys.
inline fn Tolerance.share(self, axis: Size, number: F64, other_number: F64) -> F64 {
  proved require axis < @kinds.size

  claim identical(result, share_of(@kinds[axis], number, other_number))

  if @limits is some(limits) {
    plain_share(limits[axis], number, other_number)
  } else {
    @kinds[axis].share(number, other_number)
  }
}

// These two are `Kind.covers_positions` and `Kind.share` for a plain component.
fn plain_covers(limit: F64, x: F64, y: F64) -> Bool {
  claim result == are_close(:plain(limit), x, y)

  x - y <= limit and y - x <= limit
}

fn plain_share(limit: F64, number: F64, other_number: F64) -> F64 {
  claim identical(result, share_of(:plain(limit), number, other_number))

  portion(difference(number, other_number), limit)
}
