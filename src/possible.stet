// Works out whether any value could pass some tests, so that a schema that asks for the impossible
// can be refused. Where that's too hard to tell, the answer is yes, so a sound schema never is.

import decimal { Unbounded }
import ./bounds { Bound, BoundKind }
import ./conditions { Test }
import ./model { Kind, Value }
import ./numbers { from_parts, is_whole, parts_of }

// Whether some value of this kind passes all the tests. Having no value doesn't count.
pub fn can_pass(kind: Kind, tests: [Test]) -> Bool {
  limits = tests.filter_map(test => if test is :within(bound) { some(bound) } else { none })
  if tests.has(:present(false)) { return false }

  // A choice may be a number or a text, so only trying each one tells whether a bound admits it.
  if kind is not :choice(_) and not limits.all(bound => bound.can_measure(kind)) { return false }

  if candidates(kind, tests, limits) is some(values) {
    return values.any(value => tests.all(test => test.passes(value)))
  }

  has_room(limits)
}

// Returns a few values of the kind, of which one passes the tests if any value does. Returns none
// if only a size could be in the way.
fn candidates(kind: Kind, tests: [Test], limits: [Bound]) -> List<Value>? {
  if kind is :boolean { return [:bool(false), :bool(true)] }
  if kind is :choice(choices) { return choices.keys() }
  for test in tests {
    if test is :one_of(values) {
      return values.keys().filter(value => is_scalar_of(kind, value))
    }
  }

  if kind is :text and min(most(limits, :max_chars), most(limits, :max_bytes)) == 0 {
    return [:text("")]
  }

  if kind is not :integer | :number { return none }
  places = if kind is :integer { 0 } else { most(limits, :max_places) }
  excluded = tests.sum(test => if test is :none_of(values) { values.size } else { 0 })
  lowest = try lowest_numbers(limits, places, excluded + 2)
  lowest.map(number => Value.number(number)).filter(value => is_scalar_of(kind, value))
}

fn is_scalar_of(kind: Kind, value: Value) -> Bool {
  match (kind, value) {
    (:integer, :number(number)) => is_whole(number)
    (:number, :number(_)) | (:text, :text(_)) => true
    else => false
  }
}

// Returns `count` numbers in a row with this many decimal places, from the lower edge or from the
// one just below it. If the edges meet or cross, it returns only the lower edge.
fn lowest_numbers(limits: [Bound], places: Int, count: Int) -> List<Unbounded>? {
  low = try edges(limits, [:min, :above]).last()
  high = try edges(limits, [:max, :below]).first()
  if low.compare(high) >= 0 { return [low] }

  first = try scaled(low, places)
  List.filled_by(count, at => from_parts("{first + at}", -places))
}

// Returns the numbers in the bounds of these kinds, lowest first.
fn edges(limits: [Bound], kinds: [BoundKind]) -> List<Unbounded> {
  var found = List<Unbounded>()
  for bound in limits {
    if kinds.has(bound.kind) and bound.amount is :number(edge) { found.push(edge) }
  }

  found.sort_with((a, b) => a.compare(b) < 0)
  found
}

// The most digits that always fit in an Int.
const max_digits = 18

// Moves the point this many places to the right, and drops what's still after it.
fn scaled(number: Unbounded, places: Int) -> Int? {
  (signed, exponent) = parts_of(number)
  digits = signed.trim_prefix("-")
  point = digits.cut('.').0.size + exponent
  if places > max_digits - point { return none }

  size = point + places
  if size <= 0 { return 0 }
  magnitude =
    digits.replace(".", "").first_bytes(size).pad_end(size, '0').to_int() else panic("it's short")
  if number.is_negative { -magnitude } else { magnitude }
}

// Whether some text or collection has a size that's within the bounds.
fn has_room(limits: [Bound]) -> Bool {
  // A character takes one to four bytes.
  fewest_chars = max(least(limits, :min_chars), least(limits, :min_bytes).ceil_div(4))
  fewest_chars <= most(limits, :max_chars)
    and max(fewest_chars, least(limits, :min_bytes)) <= most(limits, :max_bytes)
    and least(limits, :min_items) <= most(limits, :max_items)
}

fn least(limits: [Bound], kind: BoundKind) -> Int { counts(limits, kind).max() else 0 }

fn most(limits: [Bound], kind: BoundKind) -> Int { counts(limits, kind).min() else Int.max_value() }

fn counts(limits: [Bound], kind: BoundKind) -> List<Int> {
  limits.filter_map(bound => {
    if bound.kind == kind and bound.amount is :count(count) { some(count) } else { none }
  })
}
