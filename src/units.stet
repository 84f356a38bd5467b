// The smaller units in which a version's files may keep a number.

import decimal { Unbounded }

// The factor is a 1 with this many zeros, and a file has the document's number times that. The
// feature is what's in the way if the product isn't whole.
pub data Units { zeros: Int, feature: Text }

// Returns the number of zeros in a factor, or none if `saved_times` can't have it.
pub fn zeros_in(factor: Unbounded) -> Int? {
  zeros = factor.size().0 - 1
  if 1 <= zeros <= 9 and factor.int() == some(10.pow(zeros)) { zeros } else { none }
}

pub fn Units.to_file(self, number: Unbounded) -> Unbounded { moved(number, @zeros) }

pub fn Units.from_file(self, number: Unbounded) -> Unbounded { moved(number, -@zeros) }

// Moves the point this many places to the right. Only the exponent changes, so no digit is lost.
fn moved(number: Unbounded, places: Int) -> Unbounded {
  text = number.text()
  (digits, given) = text.cut('e')
  exponent = (given else "0").to_int() else panic("a long exponent has been refused")
  Unbounded.read("{digits}e{exponent + places}") else panic("it's a decimal")
}
