// Formats and documents with very many parts.

import oldestfit { Schema }
import ./helpers { examine, fits, read_as, schema_of, schema_with }

test "a format may have any number of versions" {
  names = List.filled_by(300, at => "\"{at}\"").join(",")
  schema = Schema.parse(
    `{"versions": [`
      + names
      + `], "root": {"type": "choice", "choices": [{"value": 1, "in": "63..65, 299"}]}}`
  )
  expect fits(schema, "1") == "63 64 65 299"
}

test "one item at the end of a long list decides" {
  schema = schema_of(
    `"xs": {"type": "list", "items": {"type": "integer", "limits": [{"in": "..3", "max": 9}]}}`
  )
  report = examine(schema, `{"xs": [` + "9,".repeat(100_000) + "10]}")
  expect report.suitable == ["4"]
  expect report.obstacles("1").flat_map(obstacle => obstacle.places()) == ["/xs/100000"]
}

// Returns the JSON of `count` things, without the brackets around them.
fn listed(count: Size, thing: fn(Int) -> Text) -> Text {
  List.filled_by(count, at => thing(at)).join(",")
}

test "a long list of codes is examined in time, with as many choices as there are languages" {
  choices = listed(8_000, at => `{"value": "c` + "{at}" + `", "in": "4"}`)
  schema =
    schema_of(`"xs": {"type": "list", "items": {"type": "choice", "choices": [` + choices + "]}}")
  expect fits(schema, `{"xs": [` + listed(100_000, at => "\"c{at % 8_000}\"") + "]}") == "4"
}

// A search of any of these lists for each item would run out of steps.
test "a long list of choices, or of values in a condition, doesn't slow each item down" {
  list = "[" + listed(20_000, at => "{at}") + "]"
  (items, tests, suitable) = each(
    (`"choice", "choices": LIST`, `"is": 0`, "4"),
    (`"integer"`, `"is": LIST`, "4"),
    (`"integer"`, `"is_not": LIST`, "1 2 3 4"),
  )

  schema = schema_with(
    `
      "fields": {"xs": {"type": "list", "items": {"type": ITEMS}}},
      "combinations": [{"feature": "f", "in": "4", "when": {"xs/*": {TESTS}}}]
      `
      .replace("ITEMS", items)
      .replace("TESTS", tests)
      .replace("LIST", list)
  )

  expect fits(schema, `{"xs": [` + "19999,".repeat(100_000) + "0]}") == suitable
}

test "a long list of respelled choices doesn't slow down writing or reading each item" {
  choices = listed(20_000, at => "\{\"value\": {at}, \"saved_as\": \{\"..2\": {at + 1}}}")
  schema =
    schema_of(`"xs": {"type": "list", "items": {"type": "choice", "choices": [` + choices + "]}}")
  document = `{"xs":[` + "19999,".repeat(50_000) + "0]}"
  file = `{"xs":[` + "20000,".repeat(50_000) + "1]}"
  expect examine(schema, document).write("1").json() == file
  expect read_as(schema, file, "1") == document
}
