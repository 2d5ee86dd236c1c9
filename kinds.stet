// The kinds of tolerance that a component can have, and how each compares two numbers.
//
// A `number` is one component of a key, as it was given. Its `position` is where it lies on its
// kind's scale, such as its count of steps. Gaps, allowances and spans are about positions, and
// their formulas call those x and y.

part proofs/kinds

// Each kind gives two numbers a gap and an allowance. They're within tolerance if the gap is at
// most the allowance.
pub type Kind =
  // The gap is the difference, and the allowance is the limit.
  | plain(limit: F64)
  // The allowance is a fraction of the smaller absolute value, or the floor if that's larger.
  | relative(fraction: F64, floor: F64)
  // The gap is the shorter way round a circle, and the allowance is the limit.
  | circular(period: F64, limit: F64)
  // The gap is the difference between the counts, and the allowance is `steps`. A number's count is
  // the nearest whole number of steps, with halves away from zero.
  | stepped(step: F64, steps: Int)

// This is 2^50. A decimal, its step and their quotient each round by at most one part in 2^53, so a
// count of this size is off by about 3/8 at most, and still rounds to the right whole number.
const max_count = 1_125_899_906_842_624.0

internal fn all_plain(limits: [F64]) -> List<Kind> { limits.map(limit => Kind.plain(limit)) }

// Returns where a number lies on its kind's scale.
internal fn Kind.position(self, number: F64) -> F64 {
  claim identical(result, position_of(self, number))

  match self {
    :plain(_) | :relative(..) => number
    :circular(period, _) => wrap(number, period)
    :stepped(step, _) => (number / step).round()
  }
}

internal fn Kind.can_count(self, number: F64) -> Bool {
  claim result == is_countable(self, number)

  self is not :stepped(..) or @position(number).abs() <= max_count
}

// Moves a number by whole periods, to be at least minus half the period and less than half of it.
// Nothing here rounds, though halving the period could.
fn wrap(number: F64, period: F64) -> F64 {
  claim if number.is_finite() and period.is_finite() and period > 0.0 { result.is_finite() }

  rest = remainder(number.abs(), period)
  if number < 0.0 {
    if 2.0 * rest > period { period - rest } else { -rest }
  } else {
    if 2.0 * rest >= period { rest - period } else { rest }
  }
}

// Returns `x % period`, by long division. The prover knows nothing about `%` of floats, not even
// that it's finite, and so couldn't show that a key is within tolerance of itself.
fn remainder(x: F64, period: F64) -> F64 {
  claim if x.is_finite() and x >= 0.0 and period > 0.0 { 0.0 <= result <= x }

  if x < period { return x }
  doublings = x.frexp().1 - period.frexp().1
  var rest = x, multiple = period.ldexp(doublings)
  for _ in 0..=doublings {
    invariant if x.is_finite() and x >= 0.0 and period > 0.0 { 0.0 <= rest <= x }

    // The rest is less than twice the multiple, so their difference is exact.
    if period <= multiple <= rest { rest -= multiple }
    multiple /= 2.0
  }

  rest
}

internal fn Kind.covers_positions(self, position: F64, other_position: F64) -> Bool {
  claim result == are_close(self, position, other_position)

  @gap(position, other_position) <= @allowance(position, other_position)
}

// Returns the share of their allowance that two numbers' gap takes up.
internal fn Kind.share(self, number: F64, other_number: F64) -> F64 {
  claim identical(result, share_of(self, number, other_number))

  (x, y) = (@position(number), @position(other_number))
  portion(@gap(x, y), @allowance(x, y))
}

internal fn portion(gap: F64, allowance: F64) -> F64 {
  if allowance == 0.0 { 0.0 } else { gap / allowance }
}

// This is `(x - y).abs()`, in a form that the prover can see is the same both ways round.
internal fn difference(x: F64, y: F64) -> F64 {
  (if x > y { x - y } else { y - x }).abs()
}

fn Kind.gap(self, x: F64, y: F64) -> F64 {
  // The period is never less than this, but the prover can't see that without the `abs` below.
  direct = difference(x, y)
  if self is :circular(period, _) { min(direct, (period - direct).abs()) } else { direct }
}

fn Kind.allowance(self, x: F64, y: F64) -> F64 {
  match self {
    :plain(limit) | :circular(_, limit) => limit
    :relative(fraction, floor) => max(fraction * min(x.abs(), y.abs()), floor)
    :stepped(_, steps) => F64(steps)
  }
}

// Returns true only if nothing in a span is within tolerance of a position. It weighs the least gap
// that the span could give against the greatest allowance.
internal inline fn Kind.is_far(self, position: F64, span: Span) -> Bool {
  claim if result and is_kind(self) {
    every other: F64 { not (span.holds(other) and are_close(self, position, other)) }
  }

  match self {
    :plain(limit) => span.is_beyond(position, limit)
    :relative(..) => {
      span.is_beyond(position, @allowance(position, max(span.least.abs(), span.most.abs())))
    }
    :stepped(_, steps) => span.is_beyond(position, F64(steps))
    :circular(_, limit) => {
      span.is_beyond(position, limit)
        and not @meets_round(max(position - span.least, span.most - position))
    }
  }
}

// Whether positions this far apart are within tolerance across the place where a circle closes.
internal fn Kind.meets_round(self, difference: F64) -> Bool {
  self is :circular(period, limit) and not (period - difference > limit)
}

// The least and the most of some positions. It starts out empty.
pub data Span { least: F64 = F64.infinity(), most: F64 = -F64.infinity() }

pub fn Span.widen(edit self, x: F64) {
  if x < @least { @least = x }
  if x > @most { @most = x }
}

// This subtracts just as `gap` does. Comparing an end with `x + limit` would round another way, and
// could miss a point.
fn Span.is_beyond(self, x: F64, limit: F64) -> Bool { x - @most > limit or @least - x > limit }

// The package's claims are written in terms of these definitions.

pub spec fn Span.holds(self, x: F64) -> Bool { not (x < @least or x > @most) }

pub spec fn is_setting(x: F64) -> Bool { x.is_finite() and x >= 0.0 }

pub spec fn is_kind(kind: Kind) -> Bool {
  opaque

  match kind {
    :plain(limit) => is_setting(limit)
    :relative(fraction, floor) => is_setting(fraction) and fraction <= 1.0 and is_setting(floor)
    :circular(period, limit) => is_setting(period) and period > 0.0 and is_setting(limit)
    :stepped(step, steps) => is_setting(step) and step > 0.0 and steps >= 0
  }
}

// Only a stepped component refuses a finite number.
pub spec fn is_countable(kind: Kind, number: F64) -> Bool {
  if kind is :stepped(step, _) { (number / step).round().abs() <= 1_125_899_906_842_624.0 }
}

// Whether a key may have this number in a component of this kind.
spec fn is_component(kind: Kind, number: F64) -> Bool {
  number.is_finite() and is_countable(kind, number)
}

pub spec fn position_of(kind: Kind, number: F64) -> F64 {
  opaque

  claim if is_kind(kind) and is_component(kind, number) { result.is_finite() }
  claim if kind is :plain(_) { identical(result, number) }

  match kind {
    :plain(_) | :relative(..) => number
    :circular(period, _) => wrap(number, period)
    :stepped(step, _) => (number / step).round()
  }
}

spec fn gap_of(kind: Kind, x: F64, y: F64) -> F64 {
  direct = (if x > y { x - y } else { y - x }).abs()
  if kind is :circular(period, _) { min(direct, (period - direct).abs()) } else { direct }
}

spec fn allowance_of(kind: Kind, x: F64, y: F64) -> F64 {
  match kind {
    :plain(limit) | :circular(_, limit) => limit
    :relative(fraction, floor) => max(fraction * min(x.abs(), y.abs()), floor)
    :stepped(_, steps) => F64(steps)
  }
}

pub spec fn are_close(kind: Kind, position: F64, other_position: F64) -> Bool {
  opaque

  gap_of(kind, position, other_position) <= allowance_of(kind, position, other_position)
}

// Two numbers' gap divided by their allowance, or 0 where the allowance is 0.
pub spec fn share_of(kind: Kind, number: F64, other_number: F64) -> F64 {
  opaque

  claim if is_kind(kind)
      and is_component(kind, number)
      and is_component(kind, other_number)
      and are_close(kind, position_of(kind, number), position_of(kind, other_number)) {
    result >= 0.0
  }

  (x, y) = (position_of(kind, number), position_of(kind, other_number))
  if allowance_of(kind, x, y) == 0.0 { 0.0 } else { gap_of(kind, x, y) / allowance_of(kind, x, y) }
}
