// Nothing in a schema or a document is guessed at or dropped. These tests try a mistake in every
// place where it could be made.

import json { Tree }
import oldestfit { InvalidDocument, InvalidSchema, Schema }
import ./helpers { examine, read_as, schema_of }
import ./plain { parts_of, with_parts }

// This has every part of the notation.
const whole_schema = `
  {
    "versions": ["1", "2"],
    "types": {"pen": {
      "type": "variant",
      "tag": "kind",
      "fields": {"ink": {"type": "choice", "choices": ["a", {"value": "b", "in": "2", "feature": "f"}]}},
      "cases": {"dot": {
        "in": "2",
        "feature": "f",
        "fields": {"on": {"type": "boolean", "in": "2", "fixed": true, "default": false}},
        "combinations": [{"feature": "f", "in": "2", "when": {"on": {"is": true, "present": true}}}]
      }},
      "combinations": [{"feature": "f", "in": "2", "when": {"ink": {"is_not": ["a"]}}}]
    }},
    "root": {
      "type": "object",
      "fields": {
        "pen": {"type": "pen", "feature": "f", "optional": "1"},
        "n": {"type": "number", "in": "2", "fixed_by_version": {"1": 1}, "default_by_version": {"2": 2}},
        "all": {"type": "list", "optional": true, "items": {"type": "map", "items": {
          "type": "text",
          "limits": [{"in": "1", "feature": "f", "max_bytes": 3}]
        }}}
      },
      "combinations": [{"feature": "f", "in": "2", "when": {"n": {"min": 1}}}]
    }
  }
  `

type Mistake = unknown_key | wrong_type

// Returns a copy of the tree for each place where the mistake can be made.
fn with_mistake(tree: Tree, mistake: Mistake) -> List<Tree> {
  parts = parts_of(tree)
  var copies: List<Tree> = match mistake {
    :unknown_key => if tree is :object(_) {
      [with_parts(tree, parts + [("zz", :null)])]
    } else {
      []
    }
    :wrong_type => [:list([:list([])])]
  }

  for at, part in parts {
    for damaged in with_mistake(part.1, mistake) {
      var changed = copy parts
      changed[at].1 = damaged
      copies.push(with_parts(tree, changed))
    }
  }

  copies
}

test "an unknown key or a value of the wrong type is refused, wherever it is in a schema" {
  expect Schema.parse(whole_schema) succeeds
  for damaged in with_mistake(json.parse(whole_schema).tree(), each(Mistake.all)) {
    expect Schema.parse(damaged.json()) fails InvalidSchema { .. }
  }
}

// Each built-in type, with the keys that it needs and the JSON among `samples` that it takes.
const types: List<(Str, Str, Str)> = [
  ("boolean", "", "true"),
  ("integer", "", "1"),
  ("number", "", "1 1.5"),
  ("text", "", `"1"`),
  ("choice", `, "choices": [1, "1", null]`, `null 1 "1"`),
  ("list", `, "items": {"type": "integer"}`, "[]"),
  ("map", `, "items": {"type": "integer"}`, `{} {"t":1}`),
  ("object", `, "fields": {}`, "\{}"),
  ("variant", `, "tag": "t", "cases": {"a": {}}`, `{"t":"a"}`),
]

const samples = `null true 1 1.5 "1" [] [null] {} {"t":1} {"t":"a"}`

fn field_of(type: Str, keys: Str) -> Text { `"x": {"type": "` + type + `"` + keys + "}" }

test "each type takes only its own kind of JSON" {
  for (type, keys, taken) in types {
    schema = schema_of(field_of(type, keys))
    for sample in samples.words() {
      document = `{"x": ` + sample + "}"
      if taken.words().has(sample) {
        expect examine(schema, document) succeeds
      } else {
        expect examine(schema, document) fails InvalidDocument { .. }
      }
    }
  }
}

fn is_accepted(field: Str) -> Bool {
  _ = schema_of(field) catch _ { return false }
  true
}

test "a key or a bound is refused on each type that would ignore it" {
  (extra, takers) = each(
    (`"choices": [1]`, ""),
    (`"items": {"type": "text"}`, ""),
    (`"tag": "t"`, ""),
    (`"cases": {"a": {}}`, ""),
    (`"fields": {}`, "variant"),
    (`"combinations": []`, "object variant"),
    (`"limits": [{"max": 1}]`, "integer number"),
    (`"limits": [{"max_places": 1}]`, "integer number"),
    (`"limits": [{"max_chars": 1}]`, "text"),
    (`"limits": [{"max_bytes": 1}]`, "text"),
    (`"limits": [{"max_items": 1}]`, "list map"),
  )

  // A type that needs the key has it already, and JSON can't repeat a name.
  accepted = types.filter(((type, keys, _)) => is_accepted(field_of(type, "{keys}, {extra}")))
  expect accepted.map(type => type.0).join(" ") == takers
}

const drawing_schema: [u8] = embed "../demo/drawing.schema.json"

// Replaces the value that's `skip` values into the tree.
fn replace_value(edit tree: Tree, edit skip: Int, value: Tree) {
  skip -= 1
  if skip == -1 {
    tree = value
    return
  }

  match edit tree {
    :list(items) => for edit item in items { replace_value(edit item, edit skip, value) }
    :object(members) =>
      members.edit_each((_, edit item) => replace_value(edit item, edit skip, value))
    else => {}
  }
}

test "a damaged schema is refused, or else saves what it reports as fitting" (
  at: u8,
  value: json.Sample,
) {
  var source = json.parse(drawing_schema).tree(), skip = Int(at) % 100
  replace_value(edit source, edit skip, value.tree())
  schema = Schema.parse(source.json()) catch InvalidSchema(_) { return }
  document = json.parse(
    `{"width":9,"gamma":2.2,"compression":"lzw","shapes":[{"kind":"box","opacity":0.5}]}`
  ).tree()
  report = schema.examine(document) catch InvalidDocument(_) { return }
  for version in schema.versions() {
    expect report.obstacles(version).is_empty() == report.suitable.has(version)
  }

  for version in report.suitable {
    expect schema.read(report.write(version), version) == document
  }
}

test "of two mistakes, the first in the JSON is named, but a map goes by its sorted keys" {
  schema = Schema.parse(`
    {"versions": ["1", "2"], "root": {"type": "object", "fields": {
      "a": {"type": "integer", "optional": true},
      "b": {"type": "integer", "optional": true, "saved_as": {"1": ["g", "b"]}},
      "m": {"type": "map", "items": {"type": "integer"}, "optional": true}
    }}}
    `)

  expect examine(schema, `{"b":"x","a":"x"}`) fails InvalidDocument { place: "/b", .. }
  expect read_as(schema, `{"g":{"b":"x"},"a":"x"}`, "1") fails InvalidDocument { place: "/g/b", .. }
  expect read_as(schema, `{"z":1,"a":"x"}`, each("1", "2")) fails InvalidDocument {
    place: "/z",
    ..,
  }

  expect examine(schema, `{"m":{"z":"x","k":"x"}}`) fails InvalidDocument { place: "/m/k", .. }
}
