// Numbers are kept exactly, however they're spelled and however large they are.

import json
import oldestfit { InvalidDocument, Schema }
import ./helpers { examine, read_as, schema_of, write }

test "a 64-bit integer is written in full, with no point or exponent" {
  (given, written) = each(
    ("18446744073709551615", "18446744073709551615"),
    ("1e19", "10000000000000000000"),
    ("-9.0e18", "-9000000000000000000"),
  )

  expect write(schema_of(`"n": {"type": "integer"}`), `{"n": ` + given + "}", "1")
    == `{"n":` + written + "}"
}

test "a whole number is written with an exponent only if it ends in a long run of zeros" {
  (given, written) = each(
    ("1e20", "100000000000000000000"),
    ("12e20", "1200000000000000000000"),
    ("1000000000000000000000", "1e21"),
    ("1234567890123456789012345", "1234567890123456789012345"),
  )

  schema = Schema.parse(`{"versions": ["1", "2"], "root": {"type": "integer"}}`)
  expect write(schema, given, each("1", "2")) == written
}

test "a number is refused if the file that it's written in couldn't be read" {
  schema = schema_of(`"n": {"type": "number"}`)
  for number in ["100e999999999999999", "0.001e-999999999999999"] {
    expect examine(schema, `{"n": ` + number + "}") fails InvalidDocument {
      place: "/n",
      reason: "has an exponent of over 15 digits",
    }
  }

  for number in ["1e999999999999999", "-1e-999999999999999"] {
    file = `{"n":` + number + "}"
    expect write(schema, file, "1") == file and read_as(schema, file, "1") == file
  }
}

test "any number is read back as it was given" (digits: Int, fraction: u16, exponent: i32) {
  schema = schema_of(`"n": {"type": "number"}`)
  number = json.Number.of("{digits}.{fraction}e{exponent}") else panic("it's a JSON number")
  report = schema.examine(json.from_members([("n", :number(number))]))
  expect schema.read(report.write("1"), "1").get("n") is some(:number(read_back))
    and read_back.compare(number) == 0
}
