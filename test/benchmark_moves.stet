// Times moving many readings, beside withdrawing the same ones, and checks the counts.

import tolerantmap { EntryId, Kind, ReadingId, TolerantMap }
import ./timing { check_count, timed }

// Each shape has pairs of entries, and readings that lie between the two of a pair. Those join the
// second, and are moved to the first. The second's own reading is withdrawn, so it then goes.
table Shape | pairs: Size | between: Size | components: Size | kind: Kind {
  // A million readings pass from one entry to another.
  crowded   | 1           | 1_000_000     | 1                | :plain(2.0)
  wide      | 1           | 1_000_000     | 16               | :plain(2.0)
  circular  | 1           | 1_000_000     | 1                | :circular(360.0, 2.0)
  // Every move takes an entry's last reading.
  lonely    | 250_000     | 1             | 1                | :plain(2.0)
}

// Returns the map, and the readings to move, each with the entry that it's to go to.
fn fill(shape: Shape) -> (TolerantMap<Int>, List<(ReadingId, EntryId)>) {
  var map = TolerantMap<Int>.new_with_kinds(List.filled(shape.components, shape.kind))
  var moves = List<(ReadingId, EntryId)>()
  for pair in 0..shape.pairs {
    first = map.insert(List.filled(shape.components, F64(10 * pair)), 0)
    second = map.insert(List.filled(shape.components, F64(10 * pair + 3)), 0)
    key = List.filled(shape.components, F64(10 * pair + 2))
    for _ in 0..shape.between { moves.push((map.insert(key, 0).reading, first.entry)) }
    _ = map.withdraw(second.reading)
  }

  check_count(map.entry_count(), 2 * shape.pairs)
  (map, moves)
}

fn run(shape: Shape) {
  (map, moves) = fill(shape)
  var moved = copy map, withdrawn = copy map

  move = timed(() => for (id, entry) in moves { _ = moved.move(id, entry) })
  check_count(moved.entry_count(), shape.pairs)
  check_count(moved.readings_of(0).size, shape.between + 1)
  check_count(moved.regroup_with_kinds(moved.tolerance()).size, shape.pairs + moves.size)

  withdraw = timed(() => for (id, _) in moves { _ = withdrawn.withdraw(id) })
  check_count(withdrawn.entry_count(), shape.pairs)

  Console.print("{shape.name.pad_end(10)}{move}{withdraw}")
}

fn main() {
  Console.print("                move  withdraw")
  for shape in Shape.all { run(shape) }
}
