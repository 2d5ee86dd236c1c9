// Times a million readings of each kind of tolerance, in the shapes that are hardest to search, and
// checks the counts.

import random
import tolerantmap { Kind, TolerantMap }
import ./timing { lifetime_heading, time_lifetime }

const readings = 1_000_000

table Shape | entries: Size {
  // Values over twenty powers of ten, each of which is read four times.
  decades   | 250_000
  // Three components over twenty powers of ten, of either sign, with the largest fraction.
  doubling  | 64_000
  // Angles within a millionth of a degree of where the circle closes, on both sides of it.
  seam      | 250_000
  // Eight angles that flicker across that place, and a plain component that tells the keys apart.
  flicker   | 100_000
  // Whole degrees, over twenty powers of ten.
  turns     | 360
  // Every tenth in order, so a chain runs through them all.
  tenths    | 500_000
}

fn tolerance_for(shape: Shape) -> List<Kind> {
  match shape {
    :decades => [:relative(1e-6, 0.0)]
    :doubling => List.filled(3, Kind.relative(1.0, 0.0))
    :seam => [:circular(360.0, 1e-12)]
    :flicker => List.filled(8, Kind.circular(360.0, 0.1)) + [Kind.plain(0.5)]
    :turns => [:circular(360.0, 0.5)]
    :tenths => [:stepped(0.1, 1)]
  }
}

fn key_for(shape: Shape, n: Int, edit rng: random.Rng) -> List<F64> {
  // This visits each entry in turn, but in no simple order.
  level = n * 7919 % shape.entries
  match shape {
    :decades => [F64(10.0).pow(F64(level) * 8e-5) * (1.0 + rng.float() * 1e-7)]
    :doubling => List.filled_by(3, axis => {
      digit = level / 40.pow(axis) % 40
      F64(10.0).powi(digit / 2) * (1.0 + rng.float() / 2.0) * [1.0, -1.0][digit % 2]
    })
    :seam => [180.0 + F64(level - 125_000) * 8e-12 - 360.0 * F64(rng.below(2))]
    :flicker => List.filled_by(8, _ => 179.96 + rng.float() * 0.08) + [F64(level)]
    :turns => [F64(10.0).pow(rng.float() * 20.0).round()]
    :tenths => [F64(n) / 10.0]
  }
}

fn main() {
  Console.print(lifetime_heading)
  for shape in Shape.all {
    var rng = random.new(1)
    keys = List.filled_by(readings, n => key_for(shape, n, edit rng))
    map = TolerantMap<Int>.new_with_kinds(tolerance_for(shape))
    time_lifetime(shape.name, map, keys, shape.entries)
  }
}
