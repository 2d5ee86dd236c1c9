// Compares the map with a slow model that's written from the spec, and calls none of its code.

import random
import tolerantmap {
  EntryId, Kind, MoveError, Outcome, Placement, ReadingId, ToleranceError, TolerantMap,
}

data Anchor { id: EntryId, key: List<F64> }
data Row { id: ReadingId, key: List<F64>, value: Value, entry: EntryId }

// Has a plain part, and parts that own memory.
data Value { number: Int, label: Text, notes: List<Text> }

fn value_for(n: Int) -> Value {
  Value { number: 7 * n, label: "reading {n} ".repeat(n % 5), notes: List.filled(n % 3, "{n}") }
}

// Both lists are oldest first.
type Model {
  tolerance: List<Kind>,
  anchors: List<Anchor> = [],
  rows: List<Row> = [],
  anchors_made: Int = 0,
  rows_made: Int = 0,
}

fn moved(x: F64, period: F64) -> F64 {
  rest = x % period
  if rest >= period - rest { return rest - period }
  if -rest > period + rest { rest + period } else { rest }
}

fn gap_and_allowance(kind: Kind, x: F64, y: F64) -> (F64, F64) {
  match kind {
    :plain(limit) => ((x - y).abs(), limit)
    :relative(fraction, floor) => {
      smaller = if x.abs() < y.abs() { x.abs() } else { y.abs() }
      ((x - y).abs(), if floor > fraction * smaller { floor } else { fraction * smaller })
    }
    :circular(period, limit) => {
      direct = (moved(x, period) - moved(y, period)).abs()
      (min(direct, period - direct), limit)
    }
    :stepped(step, steps) => (((x / step).round() - (y / step).round()).abs(), F64(steps))
  }
}

fn find_uncountable(tolerance: [Kind], key: [F64]) -> Int? {
  for axis, kind in tolerance {
    if kind is :stepped(step, _) and (key[axis] / step).round().abs() > F64(1 << 50) { return axis }
  }

  none
}

fn is_within(tolerance: [Kind], a: [F64], b: [F64]) -> Bool {
  every axis, kind in tolerance {
    gap_and_allowance(kind, a[axis], b[axis]) is (gap, allowance) and gap <= allowance
  }
}

// Lists are compared by their first difference.
fn Model.distance(self, a: [F64], b: [F64]) -> List<F64> {
  shares = List.filled_by(a.size, axis => {
    (gap, allowance) = gap_and_allowance(@tolerance[axis], a[axis], b[axis])
    if gap == 0.0 { 0.0 } else { gap / allowance }
  })

  shares.sorted().reversed()
}

fn Model.eligible(self, key: [F64]) -> List<EntryId> {
  @anchors
    .filter(anchor => is_within(@tolerance, anchor.key, key))
    .sorted_by(anchor => @distance(anchor.key, key))
    .map(anchor => anchor.id)
}

// Begins an entry if none is eligible for a key.
fn Model.begin_if_apart(edit self, key: [F64]) -> EntryId? {
  if not @eligible(key).is_empty() { return none }
  id = EntryId(@anchors_made)
  @anchors.push(Anchor { id, key })
  @anchors_made += 1
  id
}

// Puts a reading in the entry that it began, or else in the nearest.
fn Model.place(edit self, id: ReadingId, key: [F64], value: Value, begun: EntryId?) -> Placement {
  (entry, outcome): (EntryId, Outcome) = if begun is some(entry_begun) {
    (entry_begun, :created)
  } else {
    eligible = @eligible(key)
    nearest = eligible.first() else panic("a key that began no entry has one to join")
    (nearest, if eligible.size == 1 { :joined } else { :ambiguous(eligible) })
  }

  @rows.push(Row { id, key, value, entry })
  Placement { reading: id, entry, outcome }
}

fn Model.insert(edit self, key: [F64], value: Value) -> Placement {
  id = ReadingId(@rows_made)
  @rows_made += 1
  begun = @begin_if_apart(key)
  @place(id, key, value, begun)
}

fn Model.move(edit self, id: ReadingId, to_entry: EntryId) -> EntryId fails MoveError {
  edit row = @rows.first_where(other => other.id == id) else fail :no_such_reading(id)
  anchor = @anchors.first_where(other => other.id == to_entry) else fail :no_such_entry(to_entry)
  if not is_within(@tolerance, anchor.key, row.key) { fail :out_of_tolerance(id, to_entry) }

  from_entry = replace(edit row.entry, to_entry)
  @remove_if_empty(from_entry)
  from_entry
}

fn Model.remove_if_empty(edit self, entry: EntryId) {
  if not @rows.any(row => row.entry == entry) { @anchors.retain(anchor => anchor.id != entry) }
}

fn Model.regroup(edit self, tolerance: [Kind]) -> List<Placement> {
  rows = replace(edit @rows, [])
  @anchors.clear()
  @tolerance = tolerance

  // All of the entries are begun before any reading joins one.
  begun = rows.map(row => @begin_if_apart(row.key))
  List.filled_by(rows.size, at => @place(rows[at].id, rows[at].key, rows[at].value, begun[at]))
}

// The map and the model, which take each step together.
type Pair { map: TolerantMap<Value>, model: Model }

fn Pair.new(tolerance: [F64]) -> Pair {
  Pair {
    map: TolerantMap<Value>.new(tolerance),
    model: Model { tolerance: plain_kinds(tolerance) },
  }
}

fn Pair.new_with_kinds(tolerance: [Kind]) -> Pair {
  Pair { map: TolerantMap<Value>.new_with_kinds(tolerance), model: Model { tolerance } }
}

fn plain_kinds(limits: [F64]) -> List<Kind> { limits.map(limit => Kind.plain(limit)) }

fn Pair.insert(edit self, key: [F64]) {
  if key.any(x => x.is_nan() or x.abs() == F64.infinity()) {
    expect @map.insert(key, value_for(1)) fails :not_finite(_)
    return
  }

  if find_uncountable(@model.tolerance, key) is some(axis) {
    _ = @map.insert(key, value_for(1)) catch e {
      expect e == :count_too_large(axis)
      return
    }

    panic("a key with too large a count was accepted")
  }

  expect @map.eligible(key) == @model.eligible(key)
  expect @map.find(key) == @model.eligible(key).first()
  value = value_for(@model.rows_made)
  expect @map.insert(key, value) == @model.insert(key, value)
}

fn Pair.withdraw(edit self, id: ReadingId) {
  withdrawn = @map.withdraw(id)
  row = @model.rows.first_where(row => row.id == id)
  expect withdrawn.map(r => Row { id, key: r.key, value: r.value, entry: r.entry }) == row
  entry = row?.entry else return
  @model.rows.retain(other => other.id != id)
  @model.remove_if_empty(entry)
}

fn Pair.move(edit self, id: ReadingId, to_entry: EntryId) {
  from_entry = @model.move(id, to_entry) catch expected {
    _ = @map.move(id, to_entry) catch e {
      expect e == expected
      return
    }

    panic("a move was accepted, and not refused because {expected}")
  }

  expect @map.move(id, to_entry) == from_entry
}

// Tries to move a reading to any entry, which is mostly refused, and then to an eligible one.
fn Pair.move_at_random(edit self, edit rng: random.Rng) {
  id = ReadingId(rng.below(@model.rows_made + 1))
  @move(id, EntryId(rng.below(@model.anchors_made + 1)))
  row = @model.rows.first_where(other => other.id == id) else return
  @move(id, rng.choice(@model.eligible(row.key)) else panic("a reading's own entry is eligible"))
}

fn Pair.regroup(edit self, tolerance: [F64]) {
  expect @map.regroup(tolerance) == @model.regroup(plain_kinds(tolerance))
}

fn Pair.regroup_with_kinds(edit self, tolerance: [Kind]) {
  refused = @model.rows.filter_map(row => {
    find_uncountable(tolerance, row.key).map(axis => ToleranceError.count_too_large(row.id, axis))
  })

  placements = @map.regroup_with_kinds(tolerance) catch e {
    expect refused.first() == e
    return
  }

  expect refused.is_empty() and placements == @model.regroup(tolerance)
}

fn Pair.expect_same_contents(self) {
  expect @map.tolerance() == @model.tolerance
  expect @map.entry_count() == @model.anchors.size and @map.reading_count() == @model.rows.size
  expect @map.entry_ids() == @model.anchors.map(anchor => anchor.id)
  expect @map.reading_ids() == @model.rows.map(row => row.id)
  for anchor in @model.anchors {
    rows = @model.rows.filter(row => row.entry == anchor.id)
    entry = @map.entry(anchor.id) else panic("a listed entry is missing")
    expect entry.representative == anchor.key and entry.readings() == rows.map(row => row.id)
    expect @map.readings_of(anchor.id).map(r => (copy r.key, copy r.value, r.entry))
      == rows.map(row => (copy row.key, copy row.value, row.entry))
  }
}

// Checks the spec's rules on the map alone, in case the model shares a mistake with it.
fn expect_rules(map: TolerantMap<Value>) {
  var listed = List<ReadingId>(), earlier = List<List<F64>>()
  for id in map.entry_ids() {
    entry = map.entry(id) else panic("a listed entry is missing")
    expect entry.size() > 0
    expect map.readings_of(id).all(r => is_within(map.tolerance(), r.key, entry.representative))
    expect not earlier.any(other => is_within(map.tolerance(), other, entry.representative))
    earlier.push(entry.representative)
    listed.append(entry.readings())
  }

  expect listed.sorted() == map.reading_ids()
}

fn Pair.check(self) {
  @expect_same_contents()
  expect_rules(@map)
}

// Quarters are exact and few, so gaps often tie, or equal the tolerance.
type Quarters = Int where -6 <= it <= 6

type Step =
  | insert(Quarters, Quarters)
  | withdraw(Quarters)
  | move(Quarters, Quarters)
  | regroup(Quarters, Quarters)

test "it agrees with the model on a small lattice" (steps: List<Step>) {
  var pair = Pair.new([0.5, 1.0])
  for step in steps {
    match step {
      :insert(x, y) => pair.insert([F64(x) / 4.0, F64(y) / 4.0])
      :withdraw(age) => pair.withdraw(ReadingId(pair.model.rows_made - age.abs()))
      :move(age, entry_age) => pair.move(
        ReadingId(pair.model.rows_made - age.abs()),
        EntryId(pair.model.anchors_made - entry_age.abs()),
      )
      :regroup(x, y) => pair.regroup([F64(x.abs()) / 4.0, F64(y.abs()) / 4.0])
    }

    pair.check()
  }
}

// std sorts a list of more than 20 items in another way.
test "it agrees with the model when dozens of entries are eligible, and most of them tie" {
  var pair = Pair.new(List.filled(6, 3.0))
  for corner in 0..64 {
    pair.insert(List.filled_by(6, axis => F64(4 * ((corner >> axis) & 1))))
  }

  expect pair.map.eligible(List.filled(6, 2.0)).size == 64

  var rng = random.new(6)
  for _ in 0..40 { pair.insert(List.filled_by(6, _ => F64(1 + rng.below(3)))) }
  pair.regroup([3.0, 2.0, 3.0, 3.5, 3.0, 2.0])
  pair.expect_same_contents()
}

// Generated lists are short, so the long runs are the ones with many entries. Tenths aren't exact,
// so rounding decides the gaps that are near the tolerance.
fn Pair.take_random_steps(
  edit self,
  count: Size,
  scale: F64,
  edit rng: random.Rng,
  edit mover: random.Rng,
) {
  components = @model.tolerance.size
  reach = [170, 20, 5][components / 2]
  for _ in 0..count {
    tenths = List.filled_by(components, _ => rng.below(2 * reach + 1) - reach)
    @insert(tenths.map(n => F64(n) * 0.1 * scale))
    if rng.below(2) == 0 { @withdraw(ReadingId(rng.below(@model.rows_made))) }
    @move_at_random(edit mover)
  }

  @check()
}

test "it agrees with the model over a long run" {
  components = each(1, 2, 5)
  scale = each(5e-323, 1.0, 1e307)
  var rng = random.new(components), mover = random.new(0)
  var pair = Pair.new(List.filled(components, 0.3 * scale))
  for round in 0..4 {
    pair.take_random_steps(250, scale, edit rng, edit mover)
    pair.regroup(List.filled_by(components, axis => F64((round + axis) % 4) * 0.1 * scale))
  }

  for id in pair.map.reading_ids() { pair.withdraw(id) }
  pair.expect_same_contents()
}

fn draw_kind(scale: F64, edit rng: random.Rng) -> Kind {
  limit = F64(rng.below(4)) * 0.1 * scale
  match rng.below(4) {
    0 => :plain(limit)
    1 => :circular([0.5, 1.3, 3.6, 17.0][rng.below(4)] * scale, limit)
    2 => :stepped([0.1, 0.2, 0.25][rng.below(3)] * scale, rng.below(3))
    else => :relative([0.0, 0.01, 0.1, 0.25, 1.0][rng.below(5)], limit)
  }
}

test "it agrees with the model over a long run, in any mix of kinds" {
  components = each(1, 2, 5)
  scale = each(5e-323, 1.0, 1e307)
  var rng = random.new(each(0..4) + 10 * components), mover = random.new(0)
  var pair = Pair.new_with_kinds(List.filled_by(components, _ => draw_kind(scale, edit rng)))
  for _ in 0..4 {
    pair.take_random_steps(150, scale, edit rng, edit mover)
    pair.regroup_with_kinds(List.filled_by(components, _ => draw_kind(scale, edit rng)))
  }
}

// Inserts some keys, withdraws the first, and tries to move every reading to every entry.
fn Pair.insert_and_move(edit self, keys: [[F64; 2]]) {
  for key in keys { @insert(key) }
  @check()

  @withdraw(0)
  for id in @map.reading_ids() {
    for entry in @map.entry_ids() { @move(id, entry) }
  }

  @check()
}

test "it agrees with the model on any floats" (limits: [F64; 2], keys: List<[F64; 2]>) {
  if limits.any(limit => not limit.is_finite()) {
    expect TolerantMap<Value>.new(limits.map(limit => limit.abs())) fails :not_finite(_)
    return
  }

  var pair = Pair.new(limits.map(limit => limit.abs()))
  pair.insert_and_move(keys)
  pair.regroup(limits.reversed().map(limit => limit.abs()))
  pair.check()
}

// Turns any kind into one that's accepted, and leaves those alone.
fn acceptable(kind: Kind) -> Kind {
  match kind {
    :plain(limit) => :plain(setting(limit))
    :relative(fraction, floor) => {
      :relative(min(setting(fraction), 1.0 / setting(fraction)), setting(floor))
    }
    :circular(period, limit) => :circular(max(setting(period), 5e-324), setting(limit))
    :stepped(step, steps) => :stepped(max(setting(step), 5e-324), max(steps, ~steps))
  }
}

fn setting(x: F64) -> F64 {
  if x.is_finite() { x.abs() } else { F64.max_value() }
}

test "it agrees with the model on any kinds and any floats" (
  first: [Kind; 2],
  second: [Kind; 2],
  keys: List<[F64; 2]>,
) {
  var pair = Pair.new_with_kinds(first.map(acceptable))
  pair.insert_and_move(keys)
  pair.regroup_with_kinds(second.map(acceptable))
  pair.check()
}
