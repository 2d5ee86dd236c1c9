import random

// Every positive, finite float is as likely as any other.
fn draw_float(edit rng: random.Rng) -> F64 {
  F64.from_bits(u64(1 + rng.below(Int(F64.max_value().bits()))))
}

test "long division gives what % does, for floats of every size" {
  edges = [5e-324, 1.5e-323, F64.smallest_normal(), 0.1, 1.0, 360.0, 1e300, F64.max_value()]
  for x in edges {
    for period in edges { expect remainder(x, period) == x % period }
  }

  var rng = random.new(1)
  for _ in 0..20_000 {
    (x, period) = (draw_float(edit rng), draw_float(edit rng))
    expect remainder(x, period) == x % period

    // These are at a multiple of the period, or just beside one.
    near = (period * F64(rng.below(1000))).nextafter([0.0, period, F64.max_value()][rng.below(3)])
    if near.is_finite() { expect remainder(near, period) == near % period }
  }
}

// Whole numbers of a power of two are exact, so Ints can say what's right.
test "a number is moved to be at least minus half the period, and less than half of it" {
  unit = each(5e-324, 0.25, F64(1.0).ldexp(1019))
  for period in 1..32 {
    for x in -31..32 {
      rest = x.floor_mod(period)
      expected = if 2 * rest < period { rest } else { rest - period }
      expect wrap(F64(x) * unit, F64(period) * unit) == F64(expected) * unit
    }
  }
}

test "a number that's already in range isn't moved, however small it is" {
  x = each(-180.0, -0.1, -1e-300, -5e-324, 1e-300, 179.99999999999997)
  expect wrap(x, 360.0) == x
}
