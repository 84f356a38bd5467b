import ./helpers { fits, obstacles, schema_of, write }

test "a version that lacks a field fits only if it always behaved that way" {
  schema = schema_of(`"dpi": {"type": "number", "in": "3..", "fixed": 72, "default": 96}`)
  expect fits(schema, `{"dpi": 72.0}`) == "1 2 3 4"
  expect fits(schema, `{"dpi": 96}`) == "3 4"
  expect obstacles(schema, `{"dpi": 96}`, "1") == ["/dpi must be 72 (dpi)"]
}

test "a default says nothing about the versions before the field" {
  schema = schema_of(`"dpi": {"type": "number", "in": "3..", "default": 96}`)
  expect fits(schema, `{"dpi": 96}`) == "3 4"
}

test "fixed behavior that changed leaves gaps" {
  schema = schema_of(`
    "wrap": {"type": "boolean", "in": "3", "fixed_by_version": {"1, 4": true, "2": false}}
    `)

  expect fits(schema, `{"wrap": true}`) == "1 3 4"
  expect fits(schema, `{"wrap": false}`) == "2 3"
}

test "a field with no value doesn't fit a version that would give it one" {
  schema = schema_of(`
    "font": {"type": "text", "in": "2..", "fixed": "mono", "optional": "4", "default_by_version": {"3": "sans"}}
    `)

  expect fits(schema, "\{}") == "4"
  expect obstacles(schema, "\{}", "1") == [`/font must be "mono" (font)`]
  expect obstacles(schema, "\{}", each("2", "3")) == ["/font needs a value (font)"]
}

test "what a fixed object leaves out is filled in for each version" {
  schema = schema_of(`
    "page": {"type": "object", "in": "4", "fixed": {"width": 210}, "fields": {
      "width": {"type": "integer"},
      "margin": {"type": "object", "default": {}, "fields": {
        "top": {"type": "integer", "default_by_version": {"1, 3": 10, "2, 4": 20}}
      }}
    }}
    `)

  document = `{"page": {"margin": {"top": 10}, "width": 210}}`
  expect fits(schema, document) == "1 3 4"
  expect obstacles(schema, document, "2")
    == [`/page must be {"width":210,"margin":{"top":20}} (page)`]
}

test "a default needn't suit a version that lacks the case or the field around it" {
  schema = schema_of(`
    "pen": {"type": "variant", "tag": "t", "cases": {"dot": {}, "glow": {"in": "3..", "fields": {
      "halo": {"type": "object", "default": {}, "fields": {
        "ink": {"type": "choice", "choices": ["red", {"value": "neon", "in": "3.."}], "default": "neon"}
      }}
    }}}},
    "grid": {"type": "object", "in": "2..", "optional": true, "fields": {
      "step": {"type": "integer", "default": 9, "limits": [{"in": "1", "max": 1}]}
    }}
    `)

  document = `{"pen": {"t": "glow", "halo": {"ink": "neon"}}, "grid": {"step": 9}}`
  expect fits(schema, document) == "3 4"
  expect write(schema, document, "3") == `{"pen":{"t":"glow"},"grid":{}}`
  expect obstacles(schema, document, "2") == [`/pen/t can't be "glow" (pen.t "glow")`]
}

test "an object's default needn't be complete in a version that lacks the field around it" {
  schema = schema_of(`
    "glow": {"type": "object", "in": "3..", "optional": true, "fields": {
      "halo": {"type": "object", "default": {}, "fields": {
        "size": {"type": "integer", "default_by_version": {"3": 1, "4": 2}}
      }}
    }}
    `)

  document = `{"glow": {"halo": {"size": 1}}}`
  expect fits(schema, document) == "3 4"
  expect write(schema, document, "3") == `{"glow":{}}`
  expect write(schema, document, "4") == `{"glow":{"halo":{"size":1}}}`
}

test "a default needn't suit a version whose fixed value doesn't take it" {
  fixed = each("[]", `[{"ink":"red"}]`)
  schema = schema_of(
    `
      "pens": {"type": "list", "in": "3..", "fixed": FIXED, "items": {"type": "object", "fields": {
        "ink": {"type": "choice", "choices": ["red", {"value": "neon", "in": "3.."}], "default": "neon"}
      }}}
      `.replace("FIXED", fixed)
  )

  expect fits(schema, `{"pens": ` + fixed + "}") == "1 2 3 4"
  expect fits(schema, `{"pens": [{"ink": "neon"}]}`) == "3 4"
}
