// What the benchmarks share. It has no main, so it isn't run as a script.

import tolerantmap { ReadingId, TolerantMap }

pub data WrongCount { found: Int, expected: Int }

pub fn check_count(found: Int, expected: Int) {
  if found != expected { fail WrongCount { found, expected } }
}

pub fn timed<E>(work: fn() fails E) -> Text fails E {
  start = Clock.monotonic()
  work()
  "{(Clock.monotonic() - start).ms()} ms".pad_start(10)
}

pub const lifetime_heading = "              insert      find   regroup  withdraw"

// Inserts some keys in an empty map, finds them, regroups them and withdraws them. It prints how
// long each of those took, and checks that the keys make this many entries.
pub fn time_lifetime(name: Str, take map: TolerantMap<Int>, keys: [List<F64>], entries: Size) {
  insert = timed(() => for n, key in keys { _ = map.insert(key, n) })
  check_count(map.entry_count(), entries)
  find = timed(() => check_count(keys.count(key => map.find(key) is not none), keys.size))
  regroup = timed(() => check_count(map.regroup_with_kinds(map.tolerance()).size, keys.size))
  check_count(map.entry_count(), entries)
  withdraw = timed(() => for n in 0..keys.size { _ = map.withdraw(ReadingId(n)) })
  check_count(map.entry_count() + map.reading_count(), 0)

  Console.print("{name.pad_end(10)}{insert}{find}{regroup}{withdraw}")
}
