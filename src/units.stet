// The smaller units in which a version's files may keep a number.

import decimal { Unbounded }

// The factor is a 1 with this many zeros, and a file has the document's number times that. The
// feature is what's in the way if the product isn't whole.
pub data Units { zeros: Int, feature: Text }

// Returns the number of zeros in a factor, or none if `saved_times` can't have it.
pub fn zeros_in(factor: Unbounded) -> Int? {
  zeros = factor.size().0 - 1
  if 1 <= zeros <= 9 and factor.int() == some(10.pow(zeros)) { zeros } else { none }
}

// The most that an exponent of 15 digits can be.
const max_exponent = 999_999_999_999_999

// Returns the number times the factor, as a file spells it. Zeros take the place of any part of the
// exponent that would make it too long to read back.
pub fn Units.to_file(self, number: Unbounded) -> Text {
  (digits, exponent) = parts_of(number)
  if exponent + @zeros <= max_exponent { return joined(digits, exponent + @zeros).text() }
  "{joined(digits, exponent + @zeros - max_exponent)}e{max_exponent}"
}

pub fn Units.from_file(self, number: Unbounded) -> Unbounded {
  (digits, exponent) = parts_of(number)
  joined(digits, exponent - @zeros)
}

// Returns what comes before the "e", and the exponent. A factor only changes the exponent, so no
// digit is lost.
fn parts_of(number: Unbounded) -> (Text, Int) {
  text = number.text()
  (digits, exponent) = text.cut('e')
  (digits, (exponent else "0").to_int() else panic("a long exponent has been refused"))
}

fn joined(digits: Str, exponent: Int) -> Unbounded {
  Unbounded.read("{digits}e{exponent}") else panic("it's a decimal")
}
