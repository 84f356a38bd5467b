import ./helpers { examine, fits, obstacles, schema_with }

test "features that are each allowed may not be allowed together" {
  schema = schema_with(`
    "fields": {
      "codec": {"type": "choice", "choices": ["raw", "zip", "lzw"], "default": "zip"},
      "key": {"type": "text", "optional": true}
    },
    "combinations": [
      {"feature": "packed secrets", "in": "1, 4", "when": {"codec": {"is": ["zip", "lzw"]}, "key": {"present": true}}}
    ]
    `)

  expect fits(schema, `{"codec": "zip"}`) == "1 2 3 4"
  expect fits(schema, `{"codec": "raw", "key": "k"}`) == "1 2 3 4"

  // It makes no difference that a file could leave "zip" out.
  expect fits(schema, each(`{"codec": "zip", "key": "k"}`, `{"codec": "lzw", "key": "k"}`)) == "1 4"
  expect obstacles(schema, `{"codec": "zip", "key": "k"}`, "2")
    == ["/codec or /key must change (packed secrets)"]
}

test "a condition names just the items that meet it" {
  schema = schema_with(`
    "fields": {"page": {"type": "object",
      "fields": {
        "alphas": {"type": "list", "items": {"type": "number"}},
        "inks": {"type": "map", "items": {"type": "text"}}
      },
      "combinations": [{"feature": "f", "in": "4", "when": {
        "alphas/*": {"above": 0, "below": 1},
        "inks/*": {"is_not": "black"}
      }}]
    }}
    `)

  expect fits(schema, `{"page": {"alphas": [0, 1], "inks": {"a": "red"}}}`) == "1 2 3 4"
  expect fits(schema, `{"page": {"alphas": [0.5], "inks": {}}}`) == "1 2 3 4"

  report =
    examine(schema, `{"page": {"alphas": [0.5, 1, 0.1], "inks": {"a": "black", "b/c": "red"}}}`)
  expect report.suitable == ["4"]
  [obstacle] = report.obstacles("1") else panic("one combination is one obstacle")
  expect obstacle.reason
    == :combination([["/page/alphas/0", "/page/alphas/2"], ["/page/inks/b~1c"]])
  expect obstacle.places() == ["/page/alphas/0", "/page/alphas/2", "/page/inks/b~1c"]
}

// Two paths can only meet where one case has a map, and another has an object of the same name.
test "a place that meets two conditions is in both groups, and is listed once" {
  schema = schema_with(`
    "fields": {"pen": {"type": "variant", "tag": "kind", "cases": {
      "any": {"fields": {"inks": {"type": "map", "items": {"type": "integer"}}}},
      "rgb": {"fields": {"inks": {"type": "object", "fields": {"red": {"type": "integer"}}}}}
    }}},
    "combinations": [{"feature": "f", "in": "4", "when": {
      "pen/inks/*": {"min": 1},
      "pen/inks/red": {"present": false}
    }}]
    `)

  report = examine(schema, `{"pen": {"kind": "any", "inks": {"red": 1, "tan": 1}}}`)
  [obstacle] = report.obstacles("1") else panic("one combination is one obstacle")
  expect obstacle.reason == :combination([["/pen/inks/red", "/pen/inks/tan"], ["/pen/inks/red"]])
  expect obstacle.places() == ["/pen/inks/red", "/pen/inks/tan"]
}

test "a field has no value if its object has none, and then passes no other test" {
  schema = schema_with(`
    "fields": {"lock": {"type": "object", "optional": true, "fields": {
      "hint": {"type": "text", "optional": true},
      "keys": {"type": "list", "optional": true, "items": {"type": "object", "fields": {
        "id": {"type": "text", "optional": true}
      }}}
    }}},
    "combinations": [
      {"feature": "no hint", "in": "2..", "when": {"lock/hint": {"present": false}}},
      {"feature": "a hint", "in": "1, 3..", "when": {"lock/hint": {"is_not": ""}}},
      {"feature": "no id", "in": "..2, 4", "when": {"lock/keys/*/id": {"present": false}}}
    ]
    `)

  expect fits(schema, each("\{}", `{"lock": {}}`)) == "2 3 4"
  expect obstacles(schema, "\{}", "1") == ["/lock/hint must change (no hint)"]
  expect fits(schema, `{"lock": {"hint": "h", "keys": [{}]}}`) == "1 4"
}

test "a combination can be on a case, on a variant or above it" {
  schema = schema_with(`
    "fields": {"shapes": {"type": "list", "items": {
      "type": "variant",
      "tag": "kind",
      "fields": {"filled": {"type": "boolean"}},
      "cases": {
        "box": {},
        "star": {
          "fields": {"points": {"type": "integer"}},
          "combinations": [{"feature": "case", "in": "2..", "when": {"points": {"min": 9}, "filled": {"is": true}}}]
        }
      },
      "combinations": [{"feature": "variant", "in": "3..", "when": {"kind": {"is": "box"}, "filled": {"is": true}}}]
    }}},
    "combinations": [
      {"feature": "above", "in": "4", "when": {"shapes": {"min_items": 2}, "shapes/*/points": {"is": 3}}}
    ]
    `)

  expect fits(schema, `{"shapes": [{"kind": "star", "filled": true, "points": 9}]}`) == "2 3 4"
  expect fits(schema, `{"shapes": [{"kind": "box", "filled": true}]}`) == "3 4"

  document =
    `{"shapes": [{"kind": "box", "filled": false}, {"kind": "star", "filled": true, "points": 3}]}`
  expect obstacles(schema, document, "1") == ["/shapes or /shapes/1/points must change (above)"]
}

// Returns which of 1 to 5 meet a condition with these tests, and then "-" if having no value does.
fn meeting(tests: Str) -> Text {
  schema = schema_with(
    `
      "fields": {"n": {"type": "integer", "optional": true}},
      "combinations": [{"feature": "f", "in": "", "when": {"n": {TESTS}}}]
      `.replace("TESTS", tests)
  )

  numbers = ["1", "2", "3", "4", "5"].filter(n => fits(schema, `{"n": ` + n + "}") == "")
  numbers.join("") + if fits(schema, "\{}") == "" { "-" } else { "" }
}

test "every value in a condition's list counts" {
  expect meeting(`"is": [4, 1, 2.0]`) == "124"
  expect meeting(`"is_not": [4, 1, 2.0]`) == "35"
  expect meeting(`"present": true`) == "12345" and meeting(`"present": false`) == "-"
}

test "a place has to pass all of a condition's tests" {
  expect meeting(`"is_not": 3, "min": 2`) == "245"
  expect meeting(`"is_not": 3, "present": true`) == "1245"
  expect meeting(`"is_not": 3, "is": [2, 3]`) == "2"
  expect meeting(`"is": [1, 2, 4], "above": 1`) == "24"
  expect meeting(`"is": 2, "present": true`) == "2"
  expect meeting(`"present": true, "min": 2, "below": 5`) == "234"
}
