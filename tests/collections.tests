import oldestfit { InvalidDocument }
import ./helpers { examine, fits, obstacles, schema_of, schema_with }

test "a list is limited as a whole, and each item has its own place" {
  schema = schema_of(`
    "sizes": {
      "type": "list",
      "limits": [{"in": "1", "max_items": 2}, {"in": "4", "min_items": 1}],
      "items": {"type": "integer", "limits": [{"in": "..2", "max": 255}]}
    }
    `)

  expect fits(schema, `{"sizes": []}`) == "1 2 3"
  expect fits(schema, `{"sizes": [1]}`) == "1 2 3 4"
  expect fits(schema, `{"sizes": [1, 2]}`) == "1 2 3 4"
  expect obstacles(schema, `{"sizes": [256, 1, 300]}`, "1") == [
    "/sizes must have at most 2 items (sizes max_items 2)",
    "/sizes/0 must be at most 255 (sizes[] max 255)",
    "/sizes/2 must be at most 255 (sizes[] max 255)",
  ]

  expect examine(schema, `{"sizes": [1, "2"]}`) fails InvalidDocument { place: "/sizes/1", .. }
  expect examine(schema, `{"sizes": {}}`) fails InvalidDocument { place: "/sizes", .. }
}

test "a map's entries are found by key" {
  schema = schema_of(`
    "tags": {
      "type": "map",
      "limits": [{"in": "1", "max_items": 1}],
      "items": {"type": "text", "limits": [{"in": "2", "max_bytes": 1}]}
    }
    `)

  document = `{"tags": {"z": "a", "a/b": "long"}}`
  expect fits(schema, document) == "3 4"
  expect examine(schema, document).obstacles("2")[0].places() == ["/tags/a~1b"]
  expect examine(schema, `{"tags": {"~": 1}}`) fails InvalidDocument { place: "/tags/~0", .. }
}

test "a list and a map are each measured by their number of items" {
  (type, values) = each(
    ("list", ["[]", "[7]", "[7, 7]", "[7, 7, 7]"]),
    ("map", ["\{}", `{"a": 7}`, `{"a": 7, "b": 7}`, `{"a": 7, "b": 7, "c": 7}`]),
  )

  schema = schema_with(
    `
      "fields": {"x": {
        "type": "TYPE",
        "items": {"type": "integer"},
        "limits": [{"in": "1", "min_items": 1}, {"in": "2", "max_items": 2}]
      }},
      "combinations": [{"feature": "f", "in": "..3", "when": {"x": {"min_items": 1, "max_items": 1}}}]
      `.replace("TYPE", type)
  )

  expect values.map(value => fits(schema, `{"x": ` + value + "}"))
    == ["2 3 4", "1 2 3", "1 2 3 4", "1 3 4"]
}

test "order is part of a list's meaning, but not of a map's" {
  schema = schema_of(`
    "list": {"type": "list", "items": {"type": "integer"}, "in": "2..", "fixed": [1, 2]},
    "map": {"type": "map", "items": {"type": "integer"}, "in": "3..", "fixed": {"b": 2, "a": 1}}
    `)

  expect fits(schema, `{"list": [1, 2], "map": {"a": 1, "b": 2}}`) == "1 2 3 4"
  expect fits(schema, `{"list": [2, 1], "map": {"b": 2, "a": 1}}`) == "2 3 4"
  expect obstacles(schema, `{"list": [1, 2], "map": {"a": 1, "c": 2}}`, "2")
    == [`/map must be {"a":1,"b":2} (map)`]
}

test "the objects in a fixed list take each version's defaults" {
  schema = schema_of(`
    "layers": {"type": "list", "in": "4", "fixed": [{}], "items": {"type": "object", "fields": {
      "visible": {"type": "boolean", "default_by_version": {"1, 3": true, "2": false}}
    }}}
    `)

  expect fits(schema, `{"layers": [{"visible": true}]}`) == "1 3 4"
}
