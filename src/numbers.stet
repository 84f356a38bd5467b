// Exact numbers: reading and writing them, taking them apart, and the limit on their exponents.

import decimal { Unbounded }
import json
import ./problems { refusal }

// The most that an exponent of 15 digits can be. `json.Number` can't compare a number past that.
pub const max_exponent = 999_999_999_999_999

// Returns a document's number. It's refused unless it could be written and read again.
pub fn from_json(number: json.Number) -> Unbounded {
  exact = as_given(number)
  ensure_writable(exact)
  exact
}

// Returns the number without asking whether it could be written.
pub fn as_given(number: json.Number) -> Unbounded {
  // Unbounded caps an enormous exponent, which would make different numbers equal. It only does so
  // well past `max_exponent`.
  ensure_short_exponent(number)
  Unbounded.read(number.source) else panic("every JSON number is a decimal")
}

// Writing a number can move its point, and what's written has to be readable too. Only a number
// near the limit is worth spelling out to see.
pub fn ensure_writable(number: Unbounded) {
  (before, after) = number.size()
  if max(before, after) > max_exponent / 10 { ensure_short_exponent(to_json(number.text())) }
}

fn ensure_short_exponent(number: json.Number) {
  if number.compare(number) is none { fail refusal("has an exponent of over 15 digits") }
}

pub fn to_json(text: Str) -> json.Number { json.Number.of(text) else panic("a decimal is JSON") }

// Zeros at the end don't count, so 1.50 has one place.
pub fn decimal_places(number: Unbounded) -> Int { number.size().1 }

pub fn is_whole(number: Unbounded) -> Bool { decimal_places(number) == 0 }

// Returns what's written before the "e", and the exponent.
pub fn parts_of(number: Unbounded) -> (Text, Int) {
  text = number.text()
  (digits, exponent) = text.cut('e')
  (digits, (exponent else "0").to_int() else panic("a long exponent has been refused"))
}

pub fn from_parts(digits: Str, exponent: Int) -> Unbounded {
  Unbounded.read("{digits}e{exponent}") else panic("it's a decimal")
}
