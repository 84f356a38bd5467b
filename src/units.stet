// The smaller units in which a version's files may keep a number.

import decimal { Unbounded }
import ./bounds { Bound }
import ./numbers { from_parts, max_exponent, parts_of }

// The factor is a 1 with this many zeros, and a file has the document's number times that. The
// feature is what's in the way if the product isn't whole.
pub data Units { zeros: Int, feature: Text }

pub fn Units.new(zeros: Int, label: Str) -> Units {
  Units { zeros, feature: bound_of(zeros).feature_at(label) }
}

// A number is whole in these units exactly if it's within this bound.
pub fn Units.bound(self) -> Bound { bound_of(@zeros) }

fn bound_of(zeros: Int) -> Bound { Bound { kind: :max_places, amount: :count(zeros) } }

// Returns the number times the factor, as a file spells it. A factor only changes the exponent, so
// no digit is lost. Zeros take the place of any part of it that would be too long to read back.
pub fn Units.to_file(self, number: Unbounded) -> Text {
  (digits, exponent) = parts_of(number)
  if exponent + @zeros <= max_exponent { return from_parts(digits, exponent + @zeros).text() }
  "{from_parts(digits, exponent + @zeros - max_exponent)}e{max_exponent}"
}

pub fn Units.from_file(self, number: Unbounded) -> Unbounded {
  (digits, exponent) = parts_of(number)
  from_parts(digits, exponent - @zeros)
}
