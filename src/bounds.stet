// Bounds on a number, or on the size of a value.

import decimal { Unbounded }
import json { Node }
import ./load_scalars { read_number }
import ./meaning { is_within }
import ./model { Kind, Value }
import ./numbers

pub type Measure = number | places | chars | bytes | items

// A case's name is its key in a schema.
pub table BoundKind | measure: Measure | words: Str  | unit: Str {
  min               | :number          | "at least"  | ""
  max               | :number          | "at most"   | ""
  above             | :number          | "more than" | ""
  below             | :number          | "less than" | ""
  max_places        | :places          | "at most"   | "decimal place"
  min_chars         | :chars           | "at least"  | "character"
  max_chars         | :chars           | "at most"   | "character"
  min_bytes         | :bytes           | "at least"  | "byte"
  max_bytes         | :bytes           | "at most"   | "byte"
  min_items         | :items           | "at least"  | "item"
  max_items         | :items           | "at most"   | "item"
}

pub data Bound { kind: BoundKind, amount: Amount }

// A bound on a number is a number, and any other is a count.
pub type Amount = number(Unbounded) | count(Int)

pub Amount is Shown {
  fn text(self) -> Text {
    match self {
      :number(number) => "{number}"
      :count(count) => "{count}"
    }
  }
}

// Whether the value is within the bound. One that the bound can't measure isn't.
internal fn Bound.admits(self, value: Value) -> Bool {
  claim result == is_within(value, self)
  claim never panics
  claim terminates

  order = match (@kind.measure, value, @amount) {
    (:number, :number(number), :number(edge)) => number.compare(edge)
    (:places, :number(number), :count(edge)) => compare(numbers.decimal_places(number), edge)
    (:chars, :text(text), :count(edge)) => compare(text.char_count(), edge)
    (:bytes, :text(text), :count(edge)) => compare(text.size, edge)
    (:items, :list(items) | :map(_, items), :count(edge)) => compare(items.size, edge)
    else => return false
  }

  match @kind {
    :min | :min_chars | :min_bytes | :min_items => order >= 0
    :max | :max_places | :max_chars | :max_bytes | :max_items => order <= 0
    :above => order > 0
    :below => order < 0
  }
}

fn compare(a: Int, b: Int) -> Int {
  if a < b { -1 } else if a > b { 1 } else { 0 }
}

// Returns words that can follow "must", such as "have at most 8 bytes".
internal fn Bound.demand(self) -> Text {
  if @kind.measure == :number { return "be {@kind.words} {@amount}" }
  "have {@kind.words} {@amount} {@kind.unit}{if @amount == :count(1) { "" } else { "s" }}"
}

// Returns the name of the bound's feature on the type with this label, if the schema gives none.
internal fn Bound.feature_at(self, label: Str) -> Text {
  "{label} {@kind.name} {@amount}".trim_start()
}

internal fn Bound.can_measure(self, kind: Kind) -> Bool {
  match @kind.measure {
    :number | :places => kind is :integer | :number
    :chars | :bytes => kind is :text
    :items => kind is :list(_) | :map(_)
  }
}

// Reads the bounds among an object's members. Any other member has to be one of `other_keys`.
pub fn read_bounds(node: Node, other_keys: [Str]) -> List<Bound> {
  node.deny_unknown_names(other_keys + BoundKind.all.map(kind => kind.name))
  var bounds = List<Bound>()
  for member in node.entries() {
    kind = BoundKind.from_name(member.name) else continue
    bounds.push(Bound { kind, amount: read_amount(member.value, kind.measure) })
  }

  bounds
}

fn read_amount(node: Node, measure: Measure) -> Amount {
  if measure == :number { :number(read_number(node)) } else { :count(node.int(min: 0)) }
}
