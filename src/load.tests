fn complaint(schema: Str) -> Text {
  _ = load(schema) catch e { return "{e.place}: {e.reason}" }
  "accepted"
}

// Returns what's wrong with a schema of three versions whose one field, x, is `field`.
fn field_complaint(field: Str) -> Text {
  root = `{"type": "object", "fields": {"x": ` + field + "}}"
  complaint(`{"versions": ["1", "2", "3"], "root": ` + root + "}").trim_prefix("root.fields.x")
}

test "a schema has to be JSON, with versions and a root" {
  expect load(
    each("", "[]", `{"versions": ["1"]}`, `{"root": {"type": "text"}}`)
  ) fails InvalidSchema { .. }
  expect complaint(`{"versions": ["1"], "root": {"type": "text"}}`) == "accepted"
}

test "a mistyped annotation is refused, and not ignored" {
  expect field_complaint(`{"type": "text", "in": "2.."}`) == "accepted"
  expect field_complaint(`{"type": "text", "in": "4.."}`) == `.in: "4" isn't one of the versions`
  expect field_complaint(`{"type": "text", "in": null}`).starts_with(".in:")
  expect field_complaint(`{"type": "text", "since": "2"}`).starts_with(".since:")
  expect field_complaint(`{"type": "text", "fields": {}}`).starts_with(".fields:")
  expect field_complaint(`{"type": "string"}`) == ".type: isn't a type"
}
