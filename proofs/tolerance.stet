// The lemmas about distances.

part of tolerance

pub proof fn largest_share_decides(tolerance: Tolerance, key: [F64], a: [F64], b: [F64]) {
  require is_within(tolerance.limits, key, a), is_within(tolerance.limits, key, b)

  claim if tolerance.largest_share(key, a) < tolerance.largest_share(key, b) {
    tolerance.distance(key, a) < tolerance.distance(key, b)
  }

  prove tolerance.largest_share(key, a) == tolerance.distance(key, a)[0]
  prove tolerance.largest_share(key, b) == tolerance.distance(key, b)[0]
}
