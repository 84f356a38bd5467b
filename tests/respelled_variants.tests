import oldestfit { Schema }
import ./helpers { fields_refusal, obstacles, outcome, read_as, schema_of, write }

fn outputs() -> Schema {
  Schema.parse(`
    {"versions": ["1", "2"], "root": {"type": "list", "items": {
      "type": "variant", "tag": "kind", "tag_saved_as": {"1": "type"}, "cases": {
        "result": {"saved_as": {"1": "pyout"}, "fields": {
          "x": {"type": "integer", "saved_as": {"1": "y"}},
          "y": {"type": "integer", "saved_as": {"1": "x"}},
          "data": {"type": "map", "items": {"type": "text"}}
        }}
      }
    }}}
    `)
}

test "a tag, a case and its fields are respelled, but a map's keys and its texts aren't" {
  document = `[{"kind":"result","x":1,"y":2,"data":{"x":"result"}}]`
  (version, file) =
    each(("1", `[{"type":"pyout","y":1,"x":2,"data":{"x":"result"}}]`), ("2", document))

  expect write(outputs(), document, version) == file
  expect read_as(outputs(), file, version) == document
}

test "any other spelling of a tag or a case is refused, with the version's own" {
  expect outcome(outputs(), each(`[{"type": "result"}]`, `[{"kind": "pyout"}]`), "1")
    == `/0/type must be one of "pyout"`
  expect outcome(outputs(), `[{"type": "pyout", "kind": "pyout"}]`, "1")
    == "/0/kind is spelled differently in this version"
  expect outcome(outputs(), `[{"kind": "pyout"}]`, "2") == `/0/kind must be one of "result"`
}

fn variant_of(rest: Str) -> Text { `"v": {"type": "variant", "tag": "t", ` + rest + "}" }

test "cases may trade names, and so may a tag and a field" {
  schema = schema_of(variant_of(`
    "tag_saved_as": {"1": "s"},
    "fields": {"s": {"type": "text", "saved_as": {"1": "t", "2": ["g", "s"]}}},
    "cases": {
      "a": {"saved_as": {"..2": "b"}, "fields": {"n": {"type": "integer", "saved_as": {"2": ["g", "n"]}}}},
      "b": {"saved_as": {"..2": "a"}}
    }
    `))

  (version, document, file) = each(
    ("1", `{"v":{"t":"a","s":"a","n":1}}`, `{"v":{"s":"b","t":"a","n":1}}`),
    ("2", `{"v":{"t":"a","s":"a","n":1}}`, `{"v":{"t":"b","g":{"s":"a","n":1}}}`),
    ("2", `{"v":{"t":"b","s":"a"}}`, `{"v":{"t":"a","g":{"s":"a"}}}`),
  )

  expect write(schema, document, version) == file and read_as(schema, file, version) == document
  expect outcome(schema, `{"v":{"t":"a","g":{"n":1}}}`, "2") == "/v/g/n isn't a field of the schema"
}

test "a case that a version lacks is read by the schema's names, unless they're taken" {
  schema = schema_of(variant_of(`
    "tag_saved_as": {"..2": "type"},
    "cases": {
      "dot": {"saved_as": {"1": "glow"}},
      "glow": {"in": "3..", "feature": "glow", "fields": {
        "type": {"type": "integer", "optional": true},
        "halo": {"type": "integer", "saved_as": {"..3": "ring"}}
      }}
    }
    `))

  lacked = `/v/t can't be "glow" (glow)`
  expect obstacles(schema, `{"v": {"t": "glow", "halo": 1}}`, "1") == [lacked]
  expect outcome(schema, `{"v": {"type": "glow", "halo": 1}}`, "2") == "in version 2, {lacked}"
  expect outcome(schema, `{"v": {"type": "glow"}}`, "1") == `{"v":{"t":"dot"}}`
  expect outcome(schema, `{"v": {}}`, "1") == `/v/type must be one of "glow"`
  expect outcome(schema, `{"v": {}}`, "2") == `/v/type must be one of "dot", "glow"`
}

test "a version can't spell two of its cases alike" {
  cases = `"cases": {"a": {"saved_as": {"2": "b"}}, "b": {"in": "SET"}}`
  expect fields_refusal(variant_of(cases.replace("SET", "2..")))
    == `v.cases.a.saved_as: clashes with the spelling of "b" in version 2`
  expect fields_refusal(variant_of(cases.replace("SET", "3.."))) == "accepted"
}

test "the tag and the shared fields count with a case's own, in the versions that have the case" {
  (tag, shared, own, place, other) = each(
    ("\{}", "\{}", `{"2": "t"}`, "cases.a.fields.o.saved_as", "t"),
    ("\{}", "\{}", `{"2": ["s", "o"]}`, "cases.a.fields.o.saved_as", "s"),
    ("\{}", `{"2": "o"}`, "\{}", "fields.s.saved_as", "o"),
    ("\{}", `{"2": ["t", "s"]}`, "\{}", "fields.s.saved_as", "t"),
    (`{"2": "o"}`, "\{}", "\{}", "tag_saved_as", "o"),
  )

  variant = variant_of(`
    "tag_saved_as": TAG, "fields": {"s": {"type": "text", "saved_as": SHARED}},
    "cases": {"a": {"in": "SET", "fields": {"o": {"type": "text", "saved_as": OWN}}}}
    `)
    .replace("TAG", tag)
    .replace("SHARED", shared)
    .replace("OWN", own)

  expect fields_refusal(variant.replace("SET", "2.."))
    == "v.{place}: clashes with the spelling of \"{other}\" in version 2"

  file = if tag == "\{}" { `{"v": {"t": "a"}}` } else { `{"v": {"o": "a"}}` }
  expect outcome(schema_of(variant.replace("SET", "3..")), file, "2")
    .starts_with(`in version 2, /v/t can't be "a"`)
}

test "a tag or a case has one spelling in a version that has it, which is a text" {
  (saved_as, problem) = each(
    (`{"2": ["a"]}`, "2: must be text"),
    (`{"2": 7}`, "2: must be text"),
    (`{"2..3": "a", "3": "a"}`, "3: is a second spelling for version 3"),
    (`{"": "a"}`, ": applies to no version"),
    (`{"1": "a"}`, `1: is for version 1, which "in" leaves out`),
  )

  expect fields_refusal(variant_of(`"in": "2..", "cases": {"a": {}}, "tag_saved_as": ` + saved_as))
    == "v.tag_saved_as.{problem}"
  expect fields_refusal(variant_of(`"cases": {"a": {"in": "2..", "saved_as": ` + saved_as + "}}"))
    == "v.cases.a.saved_as.{problem}"
}
