import oldestfit { InvalidDocument, Schema, UnknownVersion }
import ./helpers { examine, fits, obstacles, schema_of, write }

test "a field fits the versions that had it, even with a gap" {
  schema = schema_of(`"note": {"type": "text", "in": "2, 4", "optional": true}`)
  expect schema.versions() == ["1", "2", "3", "4"]
  expect fits(schema, "\{}") == "1 2 3 4"

  report = examine(schema, `{"note": "hi"}`)
  expect report.suitable == ["2", "4"] and report.oldest() == "2"
  expect report.obstacles("2").is_empty()
  expect obstacles(schema, `{"note": "hi"}`, "3") == ["/note can't be stored (note)"]
}

test "a field that became required rules out later versions" {
  schema = schema_of(`"id": {"type": "integer", "optional": "..2", "feature": "ids"}`)
  expect fits(schema, "\{}") == "1 2"
  expect fits(schema, `{"id": 7}`) == "1 2 3 4"
  expect obstacles(schema, "\{}", "3") == ["/id needs a value (ids)"]
}

test "every place is listed, and there may be no version that fits" {
  schema = schema_of(`
    "old": {"type": "boolean", "in": "..2"},
    "a/b": {"type": "object", "fields": {
      "x": {"type": "number", "in": "3.."},
      "y": {"type": "number", "in": "4"}
    }}
    `)

  report = examine(schema, `{"old": true, "a/b": {"y": 2, "x": 1}}`)
  expect report.oldest() is none
  expect report.obstacles("1").flat_map(each => each.places()) == ["/a~1b/x", "/a~1b/y"]
  expect report.obstacles("3").map(each => each.feature) == ["old", "a/b.y"]
}

test "an unknown field or version is refused" {
  schema = schema_of("")
  expect examine(schema, `{"x": 1}`) fails InvalidDocument { place: "/x", .. }
  expect examine(schema, "\{}").obstacles("5") fails UnknownVersion { name: "5" }
}

test "a field that isn't optional is required, and null can be a default" {
  schema = schema_of(`
    "id": {"type": "integer", "optional": false},
    "ink": {"type": "choice", "choices": [null, 1], "default": null}
    `)

  expect obstacles(schema, `{"ink": null}`, "1") == ["/id needs a value (id)"]
  expect write(schema, `{"id": 1, "ink": null}`, "1") == `{"id":1}`
}

// Returns the schema of a list of objects with the integers p0 to p399.
fn wide_list(required: Int? = none) -> Schema {
  fields = List.filled_by(400, at => {
    "\"p{at}\": \{\"type\": \"integer\", \"optional\": {required != at}}"
  })

  items = `{"type": "object", "fields": {` + fields.join(",") + "}}"
  Schema.parse(`{"versions": ["1"], "root": {"type": "list", "items": ` + items + "}}")
}

test "a few of many fields are written in the schema's order, and a required one is missed" {
  expect write(wide_list(), `[{"p399":2,"p0":1},{}]`, "1") == `[{"p0":1,"p399":2},{}]`
  expect fits(wide_list(required: 200), `[{"p0":1}]`) == ""
  expect obstacles(wide_list(required: 200), `[{"p0":1}]`, "1")
    == ["/0/p200 needs a value ([].p200)"]
}
