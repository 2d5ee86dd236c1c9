import random
import ./kinds { Kind, all_plain }

pub fn plain(limits: [F64]) -> Tolerance { Tolerance.new(all_plain(limits)) }

test "a tolerance needs components that are finite and not negative" {
  expect plain([]) fails :empty
  expect plain([1.0, each(F64.nan(), F64.infinity(), -F64.infinity())]) fails :not_finite(1)
  expect plain([-5e-324, 1.0]) fails :negative(0)
  expect plain([0.0, -0.0, F64.max_value()]).kinds.size == 3
}

test "a key needs one finite number for each component" {
  tolerance = plain([1.0, 1.0])
  tolerance.check_key([F64.max_value(), -5e-324])
  expect tolerance.check_key([1.0]) fails :wrong_size(Sizes { expected: 2, found: 1 })
  expect tolerance.check_key([1.0, 2.0, 3.0]) fails :wrong_size(Sizes { expected: 2, found: 3 })
  bad = each(F64.nan(), F64.infinity(), -F64.infinity())
  expect tolerance.check_key([0.0, bad]) fails :not_finite(1)
}

test "a refusal says what's wrong" {
  expect "{KeyError.wrong_size(Sizes { expected: 2, found: 1 })}"
    == "the key has 1 component, not 2"
  expect "{KeyError.not_finite(1)}" == "component 1 of the key isn't finite"
  expect "{ToleranceError.negative(0)}" == "component 0 of the tolerance is negative"
  expect "{ToleranceError.not_finite(2)}" == "component 2 of the tolerance isn't finite"
  expect "{ToleranceError.fraction_above_one(1)}"
    == "component 1 of the tolerance has a fraction above 1"
  expect "{ToleranceError.zero_period(1)}" == "component 1 of the tolerance has a period of 0"
  expect "{ToleranceError.zero_step(1)}" == "component 1 of the tolerance has a step of 0"
  expect "{KeyError.count_too_large(1)}" == "component 1 of the key is more than 2^50 steps from 0"
  expect "{ToleranceError.count_too_large(reading: 2, component: 0)}"
    == "component 0 of reading 2 would be more than 2^50 steps from 0"
  expect "{ToleranceError.empty}" == "the tolerance has no components"
  expect "{ToleranceError.wrong_size(Sizes { expected: 1, found: 2 })}"
    == "the tolerance has 2 components, not 1"
}

test "each component has its own limit, and a gap may equal it" {
  tolerance = plain([0.5, 10.0])
  expect tolerance.covers_positions([0.0, 0.0], [0.5, -10.0])
  expect not tolerance.covers_positions([0.0, 0.0], [F64(0.5).nextafter(1.0), 0.0])
  expect not tolerance.covers_positions([0.0, 0.0], [0.0, -10.5])
}

test "a limit of 0 asks for equal numbers" {
  tolerance = plain([0.0, 2.0])
  expect tolerance.covers_positions([0.0, 1.0], [-0.0, 2.0])
  expect not tolerance.covers_positions([0.0, 1.0], [5e-324, 1.0])
  expect tolerance.distance([0.0, 1.0], [-0.0, 2.0]) == [0.5, 0.0]
}

test "a gap that's too large for a float is outside any tolerance" {
  huge = F64.max_value()
  expect not plain([huge]).covers_positions([huge], [-huge])
}

test "within tolerance means what is_near does" (a: F64, b: F64, limit: F64) {
  if not limit.is_finite() { return }
  expect plain([limit.abs()]).covers_positions([a], [b]) == a.is_near(b, limit.abs())
}

test "a distance is each gap's share of its limit, largest first" {
  tolerance = plain([1.0, 100.0])
  expect tolerance.distance([0.0, 0.0], [0.5, 25.0]) == [0.5, 0.25]
  expect tolerance.distance([0.0, 0.0], [0.5, -75.0]) == [0.75, 0.5]
  expect tolerance.distance([3.0, 4.0], [3.0, 4.0]) == [0.0, 0.0]
  expect tolerance.largest_share([0.0, 0.0], [0.5, -75.0]) == 0.75
}

test "within tolerance, and the shares, don't depend on which key is the representative" (
  kind: Kind,
  a: F64,
  b: F64,
) {
  tolerance = Tolerance.new([kind]) catch _ { return }
  for key in [a, b] {
    tolerance.check_key([key]) catch _ { return }
  }

  (x, y) = (tolerance.position([a]), tolerance.position([b]))
  expect tolerance.covers_positions(x, y) == tolerance.covers_positions(y, x)
  if tolerance.covers_positions(x, y) {
    expect tolerance.distance([a], [b]) == tolerance.distance([b], [a])
    expect 0.0 <= tolerance.largest_share([a], [b]) <= 1.0
  }
}

// Returns the float that a user gets by writing this decimal.
fn decimal(digits: i128, exponent: Int) -> F64 {
  "{digits}e{exponent}".to_float() else panic("a decimal is a float")
}

// The decimals are worked out in whole numbers, so the right count doesn't come from any float.
test "a decimal that's a whole number of steps is counted as that number, or refused" {
  var rng = random.new(1)
  for bits in 0..=60 {
    for _ in 0..2000 {
      // The step has up to 18 digits, and is at least 1e-300.
      digits = i128(1 + rng.below(10.pow(1 + rng.below(18))))
      exponent = rng.below(570) - 300
      tolerance = Tolerance.new([:stepped(decimal(digits, exponent), 0)])

      // Half of the counts are beside a power of two, where the floats' spacing changes.
      size = if rng.below(2) == 0 { rng.below(1 << bits) } else { (1 << bits) + rng.below(5) - 2 }
      count = size * [1, -1][rng.below(2)]
      key = [decimal(digits * i128(count), exponent)]
      tolerance.check_key(key) catch _ {
        expect count.abs() > 1 << 50
        continue
      }

      expect tolerance.position(key)[0].to_int() == count
    }
  }
}
