// Compares the numbers in one component of a key.

// The least and the most of some numbers. It starts out empty.
pub data Span { least: F64 = F64.infinity(), most: F64 = -F64.infinity() }

pub fn Span.widen(edit self, x: F64) {
  if x < @least { @least = x }
  if x > @most { @most = x }
}

// This subtracts just as `covers` does. Comparing an end with `x + limit` would round another way,
// and could miss a point.
pub fn Span.is_beyond(self, x: F64, limit: F64) -> Bool { x - @most > limit or @least - x > limit }

pub spec fn Span.holds(self, x: F64) -> Bool { not (x < @least or x > @most) }
