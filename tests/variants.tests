import oldestfit { InvalidDocument, Schema }
import ./helpers { examine, fits, obstacles, schema_of }

fn shapes() -> Schema {
  schema_of(`
    "shape": {
      "type": "variant",
      "tag": "kind",
      "in": "2..",
      "fixed": {"kind": "box"},
      "fields": {"alpha": {"type": "number", "in": "3..", "fixed": 1}},
      "cases": {
        "box": {"fields": {"round": {"type": "boolean", "in": "4", "fixed": false}}},
        "star": {"in": "3", "fields": {"points": {"type": "integer"}}},
        "dot": {"in": "4", "feature": "dots"}
      }
    }
    `)
}

test "a case fits the versions that had it and its fields" {
  expect fits(shapes(), `{"shape": {"kind": "box", "alpha": 1, "round": false}}`) == "1 2 3 4"
  expect fits(shapes(), `{"shape": {"kind": "box", "alpha": 1, "round": true}}`) == "4"
  expect fits(shapes(), `{"shape": {"kind": "star", "alpha": 1, "points": 5}}`) == "3"
}

test "a missing case is reported at its tag, along with its shared fields' obstacles" {
  document = `{"shape": {"kind": "dot", "alpha": 0.5}}`
  expect obstacles(shapes(), document, "2")
    == [`/shape/kind can't be "dot" (dots)`, "/shape/alpha must be 1 (shape.alpha)"]
  expect obstacles(shapes(), document, "1")
    == [`/shape must be {"kind":"box","alpha":1,"round":false} (shape)`]
}

test "an unknown case, or a field of another case, is refused" {
  expect examine(
    shapes(),
    each(`{"shape": {"kind": "egg"}}`, `{"shape": {}}`),
  ) fails InvalidDocument { place: "/shape/kind", reason: `must be one of "box", "star", "dot"` }
  expect examine(shapes(), `{"shape": {"kind": "box", "points": 5}}`) fails InvalidDocument {
    place: "/shape/points",
    ..,
  }
}

test "a version that lacks a case doesn't ask for a value in one of the case's own fields" {
  schema = schema_of(`
    "pen": {"type": "variant", "tag": "t", "cases": {
      "dot": {},
      "glow": {"in": "3..", "feature": "glow", "fields": {"halo": {"type": "integer", "optional": "3.."}}}
    }}
    `)

  document = `{"pen": {"t": "glow"}}`
  expect obstacles(schema, document, "1") == [`/pen/t can't be "glow" (glow)`]
  expect examine(schema, document).forcing_newer == ["glow"]
}
