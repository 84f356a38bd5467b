import oldestfit { DoesNotFit, InvalidDocument, InvalidSchema, Schema }
import ./helpers { fields_refusal, examine, fits, obstacles, outcome, read_as, schema_of, write }

fn notes() -> Schema {
  Schema.parse(`
    {"versions": ["1", "2", "3"], "root": {"type": "object", "fields": {
      "source": {"type": "text", "saved_as": {"1": "input"}},
      "font_size": {"type": "integer", "default": 12, "saved_as": {"3": ["font", "size"]},
        "limits": [{"in": "3", "max": 72, "feature": "huge type"}]},
      "wrap": {"type": "choice", "default": "none", "choices": [
        {"value": "word", "saved_as": {"1": true}},
        {"value": "none", "saved_as": {"1": false}},
        {"value": "char", "in": "2..", "feature": "wrapping anywhere"}]},
      "font_name": {"type": "text", "default": "serif", "saved_as": {"3": ["font", "name"]}}
    }}}
    `)
}

test "one document fits versions that rename or move its fields, and reads back from each" {
  document = `{"source":"hi","font_size":14,"wrap":"word","font_name":"mono"}`
  (version, file) = each(
    ("1", `{"input":"hi","font_size":14,"wrap":true,"font_name":"mono"}`),
    ("2", document),
    ("3", `{"source":"hi","font":{"size":14,"name":"mono"},"wrap":"word"}`),
  )

  expect fits(notes(), document) == "1 2 3"
  expect write(notes(), document, version) == file and read_as(notes(), file, version) == document
}

test "a group is only written around a field, and stands where the first one would" {
  document = `{"source":"hi","font_size":12,"wrap":"none","font_name":"serif"}`
  expect write(notes(), document, "3") == `{"source":"hi"}`
  expect read_as(notes(), each(`{"source":"hi"}`, `{"source":"hi","font":{}}`), "3") == document
  expect read_as(notes(), `{"input":"hi","wrap":false}`, "1") == document
  expect write(notes(), `{"source":"hi","font_size":12,"wrap":"word","font_name":"mono"}`, "3")
    == `{"source":"hi","wrap":"word","font":{"name":"mono"}}`
}

test "obstacles have the schema's names, even those of a file" {
  document = `{"source":"hi","font_size":100,"wrap":"char","font_name":"serif"}`
  report = examine(notes(), document)
  expect report.suitable == ["2"]
  expect report.forcing_newer == ["wrapping anywhere"] and report.ruling_out_later == ["huge type"]

  (version, file, obstacle) = each(
    ("1", `{"input":"hi","wrap":"char"}`, `/wrap can't be "char" (wrapping anywhere)`),
    ("3", `{"source":"hi","font":{"size":100}}`, "/font_size must be at most 72 (huge type)"),
  )

  expect obstacles(notes(), document, version) == [obstacle]
  expect read_as(notes(), file, version) fails DoesNotFit { .. }
  expect outcome(notes(), file, version) == "in version {version}, {obstacle}"
}

test "a file of the wrong shape is refused at the place that it spells" {
  (version, file, problem) = each(
    ("1", `{"source":"hi"}`, "/source is spelled differently in this version"),
    ("1", `{"input":5}`, "/input must be text"),
    ("1", `{"input":"hi","wrap":"word"}`, `/wrap must be one of true, false, "char"`),
    ("1", `{"input":"hi","font":{}}`, "/font isn't a field of the schema"),
    ("3", `{"source":"hi","font_size":14}`, "/font_size is spelled differently in this version"),
    ("3", `{"source":"hi","font":7}`, "/font must be an object"),
    ("3", `{"source":"hi","font":null}`, "/font must be an object"),
    ("3", `{"source":"hi","font":{"size":"big"}}`, "/font/size must be a whole number"),
    ("3", `{"font":{"source":"hi"}}`, "/font/source isn't a field of the schema"),
    ("3", `{"source":"hi","size":14}`, "/size isn't a field of the schema"),
  )

  expect read_as(notes(), file, version) fails InvalidDocument { .. }
  expect outcome(notes(), file, version) == problem
}

test "a document has no version's spellings, and nor has a default" {
  expect examine(notes(), `{"input":"hi"}`) fails InvalidDocument { place: "/input", .. }
  expect examine(notes(), `{"font":{}}`) fails InvalidDocument { place: "/font", .. }

  field = `"x": {"type": "object", "fields": {"a": {"type": "text", "saved_as": {"1..": "b"}}}, `
  expect read_as(schema_of(field + `"default": {"a": ""}}`), "\{}", "1") == `{"x":{"a":""}}`
  expect fields_refusal(field + `"default": {"b": ""}}`)
    == "x.default: /b isn't a field of the schema"
}

test "groups nest, and their names may be anything" {
  schema = schema_of(`
    "a": {"type": "integer", "optional": true, "saved_as": {"1": ["0", "~/", "", "a"]}},
    "b": {"type": "object", "fields": {}, "saved_as": {"1": ["0", "b"], "2": ["c"]}},
    "c": {"type": "integer", "saved_as": {"1": ["0", "~/", "0"], "2": "b"}}
    `)

  (version, document, file) = each(
    ("1", `{"a":1,"b":{},"c":3}`, `{"0":{"~/":{"":{"a":1},"0":3},"b":{}}}`),
    ("1", `{"b":{},"c":3}`, `{"0":{"b":{},"~/":{"0":3}}}`),
    ("2", `{"b":{},"c":3}`, `{"c":{},"b":3}`),
  )

  expect write(schema, document, version) == file and read_as(schema, file, version) == document
  expect outcome(schema, `{"0":{"~/":{"":[]}}}`, "1") == "/0/~0~1/ must be an object"
  expect outcome(schema, `{"0":{"b":{}}}`, "1") == "in version 1, /c needs a value (c)"
}

test "a spelling may pass from one field to another" {
  source = `
    {"versions": ["1", "2"], "root": {"type": "object", "fields": {
      "size": {"type": "text", "default": "A4", "in": "2", "fixed": "A4"},
      "zoom": {"type": "integer", "saved_as": {"1": "size"}}
    }}}
    `

  schema = Schema.parse(source)
  expect read_as(schema, `{"size":3}`, "1") == `{"size":"A4","zoom":3}`
  expect write(schema, `{"size":"A4","zoom":3}`, "2") == `{"zoom":3}`
  expect read_as(schema, `{"size":"A4"}`, "1") fails InvalidDocument { place: "/size", .. }
  expect Schema.parse(source.replace(`, "in": "2", "fixed": "A4"`, "")) fails InvalidSchema {
    place: "root.fields.zoom.saved_as",
    reason: `clashes with the spelling of "size" in version 1`,
  }
}

test "a field that a version lacks is read by its name, unless a group has taken that" {
  schema = schema_of(`
    "font": {"type": "text", "in": "4", "fixed": "serif"},
    "size": {"type": "integer", "saved_as": {"1": ["font", "size"], "2": "points"}}
    `)

  expect outcome(schema, `{"font":"serif","points":9}`, "2") == `{"font":"serif","size":9}`
  expect outcome(schema, `{"font":"mono","points":9}`, "2")
    == `in version 2, /font must be "serif" (font)`
  expect outcome(schema, `{"font":{"size":9}}`, "1") == `{"font":"serif","size":9}`
  expect outcome(schema, `{"font":"serif"}`, "1") == "/font must be an object"
}

test "a version can't spell two of its fields alike, or a field and a group" {
  (a, b, problem) = each(
    ("\{}", `{"2": "a"}`, `b.saved_as: clashes with the spelling of "a" in version 2`),
    ("\{}", `{"2": ["a", "size"]}`, `b.saved_as: clashes with the spelling of "a" in version 2`),
    (`{"3": ["b", "size"]}`, "\{}", `a.saved_as: clashes with the spelling of "b" in version 3`),
    (
      `{"..2": ["g", "x"]}`,
      `{"2..": ["g", "x"]}`,
      `b.saved_as: clashes with the spelling of "a" in version 2`,
    ),
    (
      `{"4": ["g", "x", "y"]}`,
      `{"4": ["g", "x"]}`,
      `b.saved_as: clashes with the spelling of "a" in version 4`,
    ),
    (`{"1": "x", "2": "a"}`, `{"1": ["g", "x"], "2": "x"}`, "accepted"),
  )

  fields = `"a": {"type": "text", "saved_as": A}, "b": {"type": "text", "saved_as": B}`
  expect fields_refusal(fields.replace("A", a).replace("B", b)) == problem
}

test "a field has one spelling in a version that has it, of one to four texts" {
  (annotations, problem) = each(
    (`"saved_as": {"..2": "a", "2..": "b"}`, "2..: is a second spelling for version 2"),
    (`"in": "2..", "saved_as": {"1": "a"}`, `1: is for version 1, which "in" leaves out`),
    (`"saved_as": {"1": []}`, "1: must be text, or a list of 1 to 4 texts"),
    (`"saved_as": {"1": ["a", "b", "c", "d", "e"]}`, "1: must be text, or a list of 1 to 4 texts"),
    (`"saved_as": {"1": 7}`, "1: must be text, or a list of 1 to 4 texts"),
    (`"saved_as": {"1": ["a", 7]}`, "1[1]: must be a string"),
  )

  expect fields_refusal(`"x": {"type": "text", ` + annotations + "}") == "x.saved_as.{problem}"
}

test "an item has no name to respell" {
  expect fields_refusal(`"x": {"type": "list", "items": {"type": "text", "saved_as": {"1": "a"}}}`)
    .starts_with("x.items.saved_as:")
}
