// The lemmas about distances.

part of tolerance

pub proof fn within_itself(kinds: [Kind], key: [F64]) {
  require is_tolerance(kinds), is_key(kinds, key)

  claim is_within(kinds, key, key)

  prove every axis, kind in kinds {
    are_close(kind, position_of(kind, key[axis]), position_of(kind, key[axis]))
  } by {
    close_to_itself(kind, position_of(kind, key[axis]))
  }
}

pub proof fn largest_share_decides(tolerance: Tolerance, key: [F64], a: [F64], b: [F64]) {
  require is_within(tolerance.kinds, key, a), is_within(tolerance.kinds, key, b)

  claim if tolerance.largest_share(key, a) < tolerance.largest_share(key, b) {
    tolerance.distance(key, a) < tolerance.distance(key, b)
  }

  // The largest share is the first of its distance.
  prove tolerance.largest_share(key, a) == tolerance.distance(key, a)[0]

  // So is the other's, and the first difference decides.
  prove tolerance.largest_share(key, b) == tolerance.distance(key, b)[0]
}

// Shares that are no larger in any component, and smaller in one, are less once both are sorted.
proof fn smaller_shares_sort_first(xs: [F64], ys: [F64], sorted_xs: [F64], sorted_ys: [F64]) {
  require are_smaller(xs, ys)
  require is_permutation(sorted_xs, xs), is_largest_first(sorted_xs)
  require is_permutation(sorted_ys, ys), is_largest_first(sorted_ys)

  claim sorted_xs < sorted_ys

  prove sorted_xs.size == xs.size and sorted_ys.size == ys.size
  prove every floor: F64 {
    count_from(sorted_xs, floor) == count_from(xs, floor)
      and count_from(sorted_ys, floor) == count_from(ys, floor)
  }

  prove every i in 0..xs.size { sorted_xs[i] <= sorted_ys[i] } by {
    // More than i of the xs reach this share, so more than i of the ys do.
    counts_compare(xs, ys, sorted_xs[i])
    count_passes(sorted_xs, sorted_xs[i], i)
    count_passes(sorted_ys, sorted_xs[i], i)
  }

  prove every axis in 0..xs.size {
    if xs[axis] < ys[axis] {
      any i in 0..xs.size { sorted_xs[i] < sorted_ys[i] }
    }
  } by {
    // Fewer xs than ys reach this share, so the lists differ just past the xs that do.
    counts_compare(xs, ys, ys[axis])
    count_passes(sorted_xs, ys[axis], count_from(xs, ys[axis]))
    count_passes(sorted_ys, ys[axis], count_from(xs, ys[axis]))
  }
}

// How many shares reach a floor. Sorting doesn't change that.
spec fn count_from(shares: [F64], floor: F64) -> Int { shares.count(x => x >= floor) }

proof fn counts_compare(xs: [F64], ys: [F64], floor: F64) {
  require xs.size == ys.size, every i in 0..xs.size { xs[i] <= ys[i] }

  claim count_from(xs, floor) <= count_from(ys, floor)
  claim if any i in 0..xs.size { xs[i] < floor <= ys[i] } {
    count_from(xs, floor) < count_from(ys, floor)
  }
}

// In a sorted list, the shares that reach a floor come first.
proof fn count_passes(shares: [F64], floor: F64, at: Int) {
  require is_largest_first(shares), 0 <= at < shares.size

  claim (shares[at] >= floor) == (count_from(shares, floor) > at)
}

proof fn reordering_keeps_items(xs: [F64], order: [Int]) {
  require is_permutation(order, range_list(0, xs.size))

  claim is_permutation(in_order(xs, order), xs)
}

proof fn same_shares_sort_alike(xs: [F64], ys: [F64], sorted_xs: [F64], sorted_ys: [F64]) {
  require is_permutation(xs, ys)
  require is_permutation(sorted_xs, xs), is_largest_first(sorted_xs)
  require is_permutation(sorted_ys, ys), is_largest_first(sorted_ys)

  claim sorted_xs == sorted_ys

  prove every floor: F64 { count_from(sorted_xs, floor) == count_from(sorted_ys, floor) }
  prove every i in 0..xs.size { sorted_xs[i] == sorted_ys[i] } by {
    // Each list's share here is reached by more than i of the other's, so neither is larger.
    count_passes(sorted_xs, sorted_xs[i], i)
    count_passes(sorted_ys, sorted_xs[i], i)
    count_passes(sorted_xs, sorted_ys[i], i)
    count_passes(sorted_ys, sorted_ys[i], i)
  }
}
