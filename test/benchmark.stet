// Times each operation on up to a million readings, in several shapes of data, and checks the
// counts.

import random
import tolerantmap { TolerantMap }
import ./timing { lifetime_heading, time_lifetime }

table Shape | readings: Size | components: Size | tolerance: F64 | entries: Size {
  // Every reading is the same, but for noise.
  constant  | 1_000_000      | 1                | 1e-6           | 1
  // Each reading is a step above the last, so a chain runs through them all.
  ramp      | 1_000_000      | 1                | 1.5            | 500_000
  // The vertices of a mesh, each of which is read eight times.
  mesh      | 1_000_000      | 3                | 1e-6           | 125_000
  // No two readings are close.
  scattered | 1_000_000      | 3                | 1e-9           | 1_000_000
  // Many components, each of which is 0 or 1.
  switches  | 1_000_000      | 16               | 1e-6           | 65_536
  // The same, with a tolerance of half a step.
  halves    | 100_000        | 16               | 0.5            | 65_536
  // Each reading has a peak in one channel, and the others flicker by nearly the tolerance.
  flicker   | 50_000         | 16               | 1.1            | 50_000
  // After the first two, each reading lies between them, and its largest shares differ.
  between   | 100_000        | 16               | 4.0            | 2
  // The same, but exactly midway in the component that has the largest share.
  midway    | 100_000        | 16               | 4.0            | 2
  // Each reading stands out in a different component, so no cut can divide them evenly.
  peaks     | 1_000          | 1_000            | 1e-6           | 1_000
}

fn key_for(shape: Shape, n: Int, edit rng: random.Rng) -> List<F64> {
  List.filled_by(shape.components, axis => {
    level = match shape {
      :constant => 20.0
      :ramp => F64(n)
      :mesh => F64(n / 50.pow(axis) % 50)
      :scattered => rng.float()
      :switches | :halves => F64((n >> axis) & 1)
      :flicker => F64(if axis == n % 16 { 10 * (n + 1) } else { rng.below(2) })
      :between | :midway if axis > 0 => F64(rng.below(3))
      :between | :midway if n < 2 => F64(6 * n)
      :between => 2.5
      :midway => 3.0
      :peaks => if axis == n { 1.0 } else { 0.0 }
    }

    // Noise would break the ties.
    if shape is :midway { level } else { level + rng.float() * 1e-9 }
  })
}

fn main() {
  Console.print(lifetime_heading)
  for shape in Shape.all {
    var rng = random.new(1)
    keys = List.filled_by(shape.readings, n => key_for(shape, n, edit rng))
    map = TolerantMap<Int>.new(List.filled(shape.components, shape.tolerance))
    time_lifetime(shape.name, map, keys, shape.entries)
  }
}
