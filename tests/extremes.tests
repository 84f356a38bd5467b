import json
import oldestfit { InvalidDocument, InvalidSchema, Schema }
import ./helpers { examine, fits, read_as, schema_of, schema_with, write }

test "a format may have any number of versions" {
  names = List.filled_by(300, at => "\"{at}\"").join(",")
  schema = Schema.parse(
    `{"versions": [`
      + names
      + `], "root": {"type": "choice", "choices": [{"value": 1, "in": "63..65, 299"}]}}`
  )
  expect fits(schema, "1") == "63 64 65 299"
}

test "one item at the end of a long list decides" {
  schema = schema_of(
    `"xs": {"type": "list", "items": {"type": "integer", "limits": [{"in": "..3", "max": 9}]}}`
  )
  report = examine(schema, `{"xs": [` + "9,".repeat(100_000) + "10]}")
  expect report.suitable == ["4"]
  expect report.obstacles("1").flat_map(obstacle => obstacle.places()) == ["/xs/100000"]
}

test "a 64-bit integer is written in full, with no point or exponent" {
  (given, written) = each(
    ("18446744073709551615", "18446744073709551615"),
    ("1e19", "10000000000000000000"),
    ("-9.0e18", "-9000000000000000000"),
  )

  expect write(schema_of(`"n": {"type": "integer"}`), `{"n": ` + given + "}", "1")
    == `{"n":` + written + "}"
}

test "a number is refused if the file that it's written in couldn't be read" {
  schema = schema_of(`"n": {"type": "number"}`)
  for number in ["100e999999999999999", "0.001e-999999999999999"] {
    expect examine(schema, `{"n": ` + number + "}") fails InvalidDocument {
      place: "/n",
      reason: "has an exponent of over 15 digits",
    }
  }

  for number in ["1e999999999999999", "-1e-999999999999999"] {
    file = `{"n":` + number + "}"
    expect write(schema, file, "1") == file and read_as(schema, file, "1") == file
  }
}

test "any number is read back as it was given" (digits: Int, fraction: u16, exponent: i32) {
  schema = schema_of(`"n": {"type": "number"}`)
  number = json.Number.of("{digits}.{fraction}e{exponent}") else panic("it's a JSON number")
  report = schema.examine(json.from_members([("n", :number(number))]))
  expect schema.read(report.write("1"), "1").get("n") is some(:number(read_back))
    and read_back.compare(number) == 0
}

const drawing_schema: [u8] = embed "../demo/drawing.schema.json"

// Replaces the value that's `skip` values into the tree.
fn replace_value(edit tree: json.Tree, edit skip: Int, value: json.Tree) {
  skip -= 1
  if skip == -1 {
    tree = value
    return
  }

  match edit tree {
    :list(items) => for edit item in items { replace_value(edit item, edit skip, value) }
    :object(members) =>
      members.edit_each((_, edit item) => replace_value(edit item, edit skip, value))
    else => {}
  }
}

test "a damaged schema is refused, or else saves what it reports as fitting" (
  at: u8,
  value: json.Sample,
) {
  var source = json.parse(drawing_schema).tree(), skip = Int(at) % 100
  replace_value(edit source, edit skip, value.tree())
  schema = Schema.parse(source.json()) catch InvalidSchema(_) { return }
  document = json.parse(
    `{"width":9,"gamma":2.2,"compression":"lzw","shapes":[{"kind":"box","opacity":0.5}]}`
  ).tree()
  report = schema.examine(document) catch InvalidDocument(_) { return }
  for version in schema.versions() {
    expect report.obstacles(version).is_empty() == report.suitable.has(version)
  }

  for version in report.suitable {
    expect schema.read(report.write(version), version) == document
  }
}

// Returns the JSON of `count` things, without the brackets around them.
fn listed(count: Size, thing: fn(Int) -> Text) -> Text {
  List.filled_by(count, at => thing(at)).join(",")
}

test "a long list of codes is examined in time, with as many choices as there are languages" {
  choices = listed(8_000, at => `{"value": "c` + "{at}" + `", "in": "4"}`)
  schema =
    schema_of(`"xs": {"type": "list", "items": {"type": "choice", "choices": [` + choices + "]}}")
  expect fits(schema, `{"xs": [` + listed(100_000, at => "\"c{at % 8_000}\"") + "]}") == "4"
}

// A search of any of these lists for each item would run out of steps.
test "nor does any other list of values in a schema slow each item down" {
  list = "[" + listed(20_000, at => "{at}") + "]"
  (items, tests, suitable) = each(
    (`"choice", "choices": LIST`, `"is": 0`, "4"),
    (`"integer"`, `"is": LIST`, "4"),
    (`"integer"`, `"is_not": LIST`, "1 2 3 4"),
  )

  schema = schema_with(
    `
      "fields": {"xs": {"type": "list", "items": {"type": ITEMS}}},
      "combinations": [{"feature": "f", "in": "4", "when": {"xs/*": {TESTS}}}]
      `
      .replace("ITEMS", items)
      .replace("TESTS", tests)
      .replace("LIST", list)
  )

  expect fits(schema, `{"xs": [` + "19999,".repeat(100_000) + "0]}") == suitable
}

test "nor does a long list of respelled choices, in either direction" {
  choices = listed(20_000, at => "\{\"value\": {at}, \"saved_as\": \{\"..2\": {at + 1}}}")
  schema =
    schema_of(`"xs": {"type": "list", "items": {"type": "choice", "choices": [` + choices + "]}}")
  document = `{"xs":[` + "19999,".repeat(50_000) + "0]}"
  file = `{"xs":[` + "20000,".repeat(50_000) + "1]}"
  expect examine(schema, document).write("1").json() == file
  expect read_as(schema, file, "1") == document
}

test "a factor never gives a file an exponent that's too long to read" {
  schema = schema_of(`"n": {"type": "number", "saved_times": {"1": 1000}}`)
  (number, saved) = each(
    ("1e999999999999996", "1e999999999999999"),
    ("1e999999999999997", "10e999999999999999"),
    ("1e999999999999999", "1000e999999999999999"),
    ("-1234e999999999999999", "-1234000e999999999999999"),
  )

  (document, file) = ("\{\"n\":{number}}", "\{\"n\":{saved}}")
  expect write(schema, document, "1") == file and read_as(schema, file, "1") == document
}

test "nor does it give a document one" {
  schema = schema_of(`"n": {"type": "number", "saved_times": {"1": 1000}}`)
  file =
    each(`{"n":10000e999999999999999}`, `{"n":1e1000000000000000}`, `{"n":1e99999999999999999999}`)
  expect read_as(schema, file, "1") fails InvalidDocument {
    place: "/n",
    reason: "has an exponent of over 15 digits",
  }
}
