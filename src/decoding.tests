import ./load { load }

const schema = `
  {"versions": ["1"], "root": {"type": "object", "fields": {
    "on": {"type": "boolean"},
    "count": {"type": "integer"},
    "a/b": {"type": "object", "fields": {"scale": {"type": "number"}, "name": {"type": "text"}}}
  }}}
  `

fn decoded(text: Str) -> Value {
  model = load(schema)
  decode(model, model.root, json.parse(text).tree())
}

fn document_refusal(text: Str) -> Text {
  _ = decoded(text) catch e { return "{e}" }
  "accepted"
}

test "a meaning has one value, however it's spelled" {
  expect decoded(`{"count": 100, "on": true}`) == decoded(`{"on": true, "count": 1.0e2}`)
  expect decoded(`{"count": 0}`) == decoded(`{"count": -0.0}`)
}

test "numbers aren't rounded" {
  expect decoded(`{"count": 9007199254740993}`) != decoded(`{"count": 9007199254740992}`)
  expect document_refusal(`{"count": 1e99999999999999999999}`)
    == "/count has an exponent of over 15 digits"
}

test "a document of another shape is refused, with the place" {
  expect document_refusal("[]") == "the document must be an object"
  expect document_refusal(`{"on": null}`) == "/on must be true or false"
  expect document_refusal(`{"count": 1.5}`) == "/count must be a whole number"
  expect document_refusal(`{"count": "1"}`) == "/count must be a whole number"
  expect document_refusal(`{"a/b": {"scale": "1"}}`) == "/a~1b/scale must be a number"
  expect document_refusal(`{"a/b": {"name": 1}}`) == "/a~1b/name must be text"
  expect document_refusal(`{"a/b": {"nmae": ""}}`) == "/a~1b/nmae isn't a field of the schema"
}
