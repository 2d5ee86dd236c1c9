// A program that uses the package. It sorts GPS fixes into the places where they were taken.

import tolerantmap { Placement, TolerantMap }

data Fix { time: Str, east: F64, north: F64 }

// Positions are in meters.
const fixes = [
  Fix { time: "08:00", east: 100.0, north: 50.0 },
  Fix { time: "08:05", east: 104.0, north: 51.0 },
  Fix { time: "08:10", east: 108.0, north: 49.5 },
  Fix { time: "08:15", east: 104.5, north: 50.0 },
  Fix { time: "08:20", east: F64.nan(), north: 50.0 },
  Fix { time: "09:00", east: 300.0, north: 75.0 },
]

fn describe(placement: Placement) -> Text {
  match placement.outcome {
    :created => "begins place {placement.entry}"
    :joined => "joins place {placement.entry}"
    :ambiguous(eligible) => "joins place {placement.entry}, the nearest of {eligible}"
  }
}

fn print_places(places: TolerantMap<Text>) {
  Console.print("Within {places.tolerance()}:")
  for id in places.entry_ids() {
    entry = places.entry(id) else panic("a listed entry is in the map")
    times = places.readings_of(id).map(reading => reading.value)
    Console.print("  place {id} at {entry.representative}: {times.join(", ")}")
  }
}

fn main() {
  var places = TolerantMap<Text>.new([5.0, 5.0])
  for fix in fixes {
    placement = places.insert([fix.east, fix.north], fix.time) catch e {
      Console.print("{fix.time} is refused: {e}")
      continue
    }

    Console.print("{fix.time} {describe(placement)}")
  }

  print_places(places)

  oldest = places.reading_ids()[0]
  if places.withdraw(oldest) is some(reading) { Console.print("{reading.value} is withdrawn") }
  print_places(places)

  _ = places.regroup([10.0, 10.0])
  print_places(places)
}
