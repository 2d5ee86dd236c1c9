// The lemmas about one component.

part of kinds

pub proof fn close_to_itself(kind: Kind, position: F64) {
  require is_kind(kind), position.is_finite()

  claim are_close(kind, position, position)
}

pub proof fn same_both_ways(kind: Kind, a: F64, b: F64) {
  spec x = position_of(kind, a)
  spec y = position_of(kind, b)

  require is_kind(kind), is_component(kind, a), is_component(kind, b)

  claim are_close(kind, x, y) == are_close(kind, y, x)
  claim if are_close(kind, x, y) { identical(share_of(kind, a, b), share_of(kind, b, a)) }
}

pub proof fn same_at_equal_positions(kind: Kind, a: F64, b: F64, other: F64) {
  spec x = position_of(kind, a)
  spec y = position_of(kind, b)
  spec z = position_of(kind, other)

  require is_kind(kind), is_component(kind, a), is_component(kind, b), is_component(kind, other)
  require x == y

  claim are_close(kind, x, z) == are_close(kind, y, z)
  claim if are_close(kind, x, z) {
    identical(share_of(kind, a, other), share_of(kind, b, other))
  }
}
