// The smaller units in which a version's files may keep a number.

import decimal { Unbounded }
import ./numbers { from_parts, max_exponent, parts_of }

// The factor is a 1 with this many zeros, and a file has the document's number times that. The
// feature is what's in the way if the product isn't whole.
pub data Units { zeros: Int, feature: Text }

// Returns the number of zeros in a factor, or none if `saved_times` can't have it.
pub fn zeros_in(factor: Unbounded) -> Int? {
  zeros = factor.size().0 - 1
  if 1 <= zeros <= 9 and factor.int() == some(10.pow(zeros)) { zeros } else { none }
}

// Returns the number times the factor, as a file spells it. A factor only changes the exponent, so
// no digit is lost. Zeros take the place of any part of it that would be too long to read back.
pub fn Units.to_file(self, number: Unbounded) -> Text {
  (digits, exponent) = parts_of(number)
  if exponent + @zeros <= max_exponent { return from_parts(digits, exponent + @zeros).text() }
  "{from_parts(digits, exponent + @zeros - max_exponent)}e{max_exponent}"
}

pub fn Units.from_file(self, number: Unbounded) -> Unbounded {
  (digits, exponent) = parts_of(number)
  from_parts(digits, exponent - @zeros)
}
