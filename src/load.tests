import /tests/formats { Maker }
import /tests/helpers { fields_refusal, schema_refusal }
import /tests/plain { parts_of }

// Returns what's wrong with a schema of three versions whose one field, x, is `field`.
fn one_field_refusal(field: Str) -> Text {
  root = `{"type": "object", "fields": {"x": ` + field + "}}"
  schema_refusal(`{"versions": ["1", "2", "3"], "root": ` + root + "}").trim_prefix("root.fields.x")
}

test "a schema has to be JSON, with versions and a root" {
  expect load(
    each("", "[]", `{"versions": ["1"]}`, `{"root": {"type": "text"}}`)
  ) fails InvalidSchema { .. }
  expect schema_refusal(`{"versions": ["1"], "root": {"type": "text"}}`) == "accepted"
}

test "a refusal's message says where the mistake is" {
  expect "{mistake_at(json.parse("\{}").root().at("root"), "is needed")}"
    == "the schema's root: is needed"
  expect "{mistake_at(json.parse("1").root(), "is wrong")}" == "the schema: is wrong"
}

test "a repeated key is named, with the place of its object" {
  expect schema_refusal(
    `{"versions":["1"],"root":{"type":"object","fields":{"width":{"type":"text"},"width":{"type":"number"}}}}`
  ) == `root.fields: repeats the key "width"`
  expect one_field_refusal(
    `{"type": "map", "items": {"type": "integer"}, "default": {"a":1,"a":2}}`
  ) == `.default: repeats the key "a"`
  expect one_field_refusal(`{"type": "text", "in": "1", "\u0069n": "1"}`)
    == `: repeats the key "in"`
}

test "of two repeated keys, the one that's repeated first in the text is named" {
  expect schema_refusal(`{"versions":["1"],"root":{"type":"text","type":"text"},"versions":["1"]}`)
    == `root: repeats the key "type"`
  expect schema_refusal(`{"versions":["1"],"versions":["1"],"root":{"type":"text","type":"text"}}`)
    == `: repeats the key "versions"`
}

test "a mistyped annotation is refused, and not ignored" {
  expect one_field_refusal(`{"type": "text", "in": "2.."}`) == "accepted"
  expect one_field_refusal(`{"type": "text", "in": "4.."}`) == `.in: "4" isn't one of the versions`
  expect one_field_refusal(`{"type": "text", "in": null}`).starts_with(".in:")
  expect one_field_refusal(`{"type": "text", "since": "2"}`).starts_with(".since:")
  expect one_field_refusal(`{"type": "text", "fields": {}}`).starts_with(".fields:")
  expect one_field_refusal(`{"type": "string"}`) == ".type: isn't a type"
}

test "of two mistakes in an annotation's sets of versions, the one that's checked first is named" {
  (annotations, refusal) = each(
    (`"saved_as": {"": "a", "9": "b"}`, ".saved_as.: applies to no version"),
    (`"saved_as": {"1": 0, "..2": "b"}`, ".saved_as...2: is a second spelling for version 1"),
    (
      `"in": "2..", "saved_times": {"2": 10, "..2": 10}`,
      `.saved_times...2: is for version 1, which "in" leaves out`,
    ),
    (
      `"default_by_version": {"": 1, "9": 2}`,
      `.default_by_version.9: "9" isn't one of the versions`,
    ),
    (`"default_by_version": {"1": 1, "..2": 2}, "fixed": 1`, ".fixed: applies to no version"),
  )

  expect one_field_refusal(`{"type": "number", ` + annotations + "}") == refusal
}

test "of a mistake in units and one in a spelling, the earlier type's is named" {
  units = `"n": {"type": "number", "saved_times": {"1": 2}}`
  spelling = `"c": {"type": "choice", "choices": [{"value": 1, "saved_as": {"1": []}}]}`
  expect fields_refusal("{units}, {spelling}").starts_with("n.saved_times.1:")
  expect fields_refusal("{spelling}, {units}").starts_with("c.choices[0].saved_as.1:")
}

test "a version can't have two meanings for a field that's left out" {
  expect one_field_refusal(`{"type": "integer", "default_by_version": {"..2": 1, "2..": 2}}`)
    == ".default_by_version.2..: is a second value for one of its versions"
  expect one_field_refusal(`{"type": "integer", "default": 1, "default_by_version": {"3": 2}}`)
    == ".default_by_version.3: is a second value for one of its versions"
  expect one_field_refusal(`{"type": "integer", "default_by_version": {"1": 1, "2": 2, "1, 3": 3}}`)
    == ".default_by_version.1, 3: is a second value for one of its versions"
  expect one_field_refusal(`{"type": "integer", "default": 1, "optional": "2"}`)
    == ".default: is for a version in which leaving the field out means no value"
}

test "a default is for versions that have the field, and a fixed value is for the rest" {
  expect one_field_refusal(`{"type": "integer", "in": "2..", "default_by_version": {"..2": 1}}`)
    .ends_with(`lacks the field, which takes "fixed"`)
  expect one_field_refusal(`{"type": "integer", "in": "2..", "fixed_by_version": {"..2": 1}}`)
    .ends_with(`has the field, which takes "default"`)
  expect one_field_refusal(`{"type": "integer", "fixed": 1}`) == ".fixed: applies to no version"
}

test "a default has to be a whole value of the field's type" {
  expect one_field_refusal(`{"type": "integer", "default": "1"}`)
    == ".default: must be a whole number"
  expect one_field_refusal(
    `{"type": "object", "default": {}, "fields": {"y": {"type": "text", "optional": "1"}}}`
  ) == `.default: leaves out "y", which version 2 requires`
}

test "a default or a fixed value has to be a choice of each version that implies it" {
  codec = `{"type": "choice", "choices": ["gzip", {"value": "zstd", "in": "3"}], `
  expect one_field_refusal(codec + `"default": "zstd"}`)
    == `.default: isn't allowed in version 1, where it can't be "zstd" (x "zstd")`
  expect one_field_refusal(codec + `"default_by_version": {"1": "gzip", "2..": "zstd"}}`)
    .starts_with(".default_by_version.2..: isn't allowed in version 2,")
  expect one_field_refusal(codec + `"in": "3", "fixed": "zstd"}`)
    .starts_with(".fixed: isn't allowed in version 1,")
  expect one_field_refusal(codec + `"default_by_version": {"..2": "gzip", "3": "zstd"}}`)
    == "accepted"
}

test "a default can't disagree with its version about a field inside it" {
  object = `{"type": "object", "default": {"y": 5}, "fields": {"y": {"type": "integer", "in": "2.."`
  expect one_field_refusal(object + `, "fixed": 1}}}`)
    == ".default: isn't allowed in version 1, where /y must be 1 (x.y)"
  expect one_field_refusal(object + "}}}")
    == ".default: isn't allowed in version 1, where /y can't be stored (x.y)"
  expect one_field_refusal(object + `, "fixed": 5}}}`) == "accepted"
}

test "a default inside a list has to suit a version that keeps the list empty" {
  expect schema_refusal(`
    {"versions": ["1", "2"], "root": {"type": "object", "fields": {"l": {
      "type": "list", "limits": [{"in": "1", "max_items": 0}], "items": {"type": "object", "fields": {
        "c": {"type": "choice", "choices": ["a", {"value": "b", "in": "2"}], "default": "b"}
      }}
    }}}}
    `)
    == `root.fields.l.items.fields.c.default: isn't allowed in version 1, where it can't be "b" (l[].c "b")`
}

test "a default counts inside a list or a map" {
  type = each("list", "map")
  expect one_field_refusal(
    `
      {"type": "TYPE", "items": {"type": "object", "fields": {
        "y": {"type": "integer", "default": 9, "limits": [{"in": "2", "max": 1}]}
      }}}
      `.replace("TYPE", type)
  ).starts_with(".items.fields.y.default: isn't allowed in version 2,")
}

test "an unused default may contain another, whichever is declared first" {
  expect schema_refusal(`
    {"versions": ["1", "2"],
    "root": {"type": "object", "fields": {"a": {"type": "outer", "in": "2"}}},
    "types": {
      "outer": {"type": "object", "fields": {"b": {"type": "inner", "default": {}}}},
      "inner": {"type": "object", "fields": {
        "c": {"type": "integer", "default": 9, "limits": [{"in": "1", "max": 1}]}
      }}
    }}
    `)
    == "accepted"
}

test "a default counts in a version that only has it inside a fixed value" {
  expect one_field_refusal(`
    {"type": "object", "in": "3", "fixed": {}, "fields": {
      "y": {"type": "integer", "default": 9, "limits": [{"in": "2", "max": 1}]}
    }}
    `)
    == ".fixed: isn't allowed in version 2, where /y must be at most 1 (x.y max 1)"
}

test "a fixed value can't take a default that its version can't complete" {
  expect one_field_refusal(`
    {"type": "object", "in": "3", "fixed": {}, "fields": {
      "y": {"type": "object", "default": {}, "fields": {"z": {"type": "text", "optional": "1, 3"}}}
    }}
    `)
    == `.fixed: leaves out "z", which version 2 requires`
}

test "the default that's at fault is the one that's named" {
  expect one_field_refusal(`
    {"type": "object", "fields": {
      "a": {"type": "integer", "default": 1},
      "b": {"type": "integer", "default": 1, "limits": [{"max": 0}]}
    }}
    `)
    .starts_with(".fields.b.default:")
}

test "a default has to keep its version's limits, cases and combinations" {
  expect one_field_refusal(`{"type": "integer", "limits": [{"min": 1}], "default": 0}`)
    == ".default: isn't allowed in version 1, where it must be at least 1 (x min 1)"
  expect one_field_refusal(
    `{"type": "list", "default": [1, 9], "items": {"type": "integer", "limits": [{"in": "3", "max": 5}]}}`
  ) == ".default: isn't allowed in version 3, where /1 must be at most 5 (x[] max 5)"
  expect one_field_refusal(
    `{"type": "variant", "tag": "t", "cases": {"a": {"in": "1, 3"}}, "default": {"t": "a"}}`
  ) == `.default: isn't allowed in version 2, where /t can't be "a" (x.t "a")`
  expect one_field_refusal(`
    {"type": "object", "default": {}, "fields": {"y": {"type": "boolean", "default": true}},
    "combinations": [{"feature": "f", "in": "..2", "when": {"y": {"is": true}}}]}
    `)
    == ".default: isn't allowed in version 3, where /y must change (f)"
}

test "choices are distinct single values" {
  expect one_field_refusal(`{"type": "choice", "choices": []}`)
    == ".choices: needs at least one choice"
  expect one_field_refusal(`{"type": "choice", "choices": [1, {"value": 1.0}]}`)
    == ".choices[1]: repeats a choice"
  expect one_field_refusal(`{"type": "choice", "choices": [{"in": "1"}]}`)
    == ".choices[0].value: is needed"
  expect one_field_refusal(`{"type": "choice", "choices": [[1]]}`)
    .starts_with(".choices[0]: must be text")
  expect one_field_refusal(`{"type": "choice", "choices": ["a"], "default": "b"}`)
    == `.default: must be one of "a"`
}

test "a limit has a bound that suits its type" {
  expect one_field_refusal(`{"type": "text", "limits": [{"max": 3}]}`)
    == ".limits[0].max: doesn't apply to this type"
  expect one_field_refusal(`{"type": "text", "limits": [{"in": "1"}]}`)
    == `.limits[0]: needs a bound, such as "max"`
  expect one_field_refusal(`{"type": "text", "limits": [{"max_bytes": -1}]}`)
    .starts_with(".limits[0].max_bytes:")
  expect one_field_refusal(`{"type": "number", "limits": [{"max": "3"}]}`)
    == ".limits[0].max: must be a number"
  expect one_field_refusal(`{"type": "number", "limits": [{"maximum": 3}]}`)
    .starts_with(".limits[0].maximum:")
}

test "a count has no point and no exponent" {
  schema = `{"versions": ["1", "2"], "root": {"type": "text", "limits": [{"max_bytes": COUNT}]}}`
  refusal = "root.limits[0].max_bytes: must be a whole number, 0 or more, without"
  expect schema_refusal(schema.replace("COUNT", "8")) == "accepted"
  expect schema_refusal(schema.replace("COUNT", "8.0")) == "{refusal} a point"
  expect schema_refusal(schema.replace("COUNT", "1e3")) == "{refusal} an exponent"
}

test "a version's limits have to allow some value" {
  expect one_field_refusal(`{"type": "number", "limits": [{"min": 3}, {"in": "2..", "max": 1}]}`)
    == ".limits: allow no value in version 2"
  expect one_field_refusal(`{"type": "integer", "limits": [{"in": "3", "above": 1, "below": 2}]}`)
    == ".limits: allow no value in version 3"
  expect one_field_refusal(
    `{"type": "number", "limits": [{"in": "1", "min": 3}, {"in": "2..", "max": 1}]}`
  ) == "accepted"
}

fn types_refusal(types: Str) -> Text {
  schema_refusal(`{"versions": ["1"], "root": {"type": "a"}, "types": {` + types + "}}")
}

test "a named type is defined once, by a built-in type" {
  expect types_refusal(`"a": {"type": "a"}`) == "types.a.type: must be a built-in type here"
  expect types_refusal(`"text": {"type": "number"}`) == "types.text: is the name of a built-in type"
  expect types_refusal(`"a": {"type": "list", "items": {"type": "a", "limits": []}}`)
    .starts_with("types.a.items.limits:")
}

test "a default can't contain itself" {
  expect types_refusal(`
    "a": {"type": "object", "fields": {
      "left": {"type": "a", "default": {}},
      "right": {"type": "a", "default": {}}
    }}
    `)
    .starts_with("types.a.fields.left.default: contains itself in version 1")
}

test "a variant has cases, whose fields have distinct names" {
  expect one_field_refusal(`{"type": "variant", "tag": "t", "cases": {}}`)
    == ".cases: needs at least one case"
  expect one_field_refusal(
    `{"type": "variant", "tag": "t", "cases": {"a": {"fields": {"t": {"type": "text"}}}}}`
  ) == ".cases.a.fields.t: is already the variant's tag or one of its shared fields"
  expect one_field_refusal(`
    {"type": "variant", "tag": "t", "fields": {"s": {"type": "text"}},
    "cases": {"a": {"fields": {"s": {"type": "text"}}}}}
    `)
    == ".cases.a.fields.s: is already the variant's tag or one of its shared fields"
}

test "a feature's name can't be empty, and a combination has to give its versions" {
  expect one_field_refusal(`{"type": "text", "feature": ""}`).starts_with(".feature:")

  object = `{"type": "object", "fields": {"a": {"type": "text"}}, "combinations": [{"when": {"a": {"present": true}}, `
  expect one_field_refusal(object + `"feature": "f", "in": "1"}]}`) == "accepted"
  expect one_field_refusal(object + `"feature": "f"}]}`).starts_with(".combinations[0].in:")
  expect one_field_refusal(object + `"feature": "", "in": "1"}]}`)
    .starts_with(".combinations[0].feature:")
}

test "a combination has to name its feature" {
  expect schema_refusal(`
    {"versions": ["1", "2"], "root": {"type": "object",
      "fields": {"gap": {"type": "integer", "default": 0}},
      "combinations": [{"in": "", "when": {"gap": {"below": 10, "is_not": 0}}}]}}
    `)
    == "root.combinations[0].feature: is needed"
}

fn condition_refusal(when: Str) -> Text {
  one_field_refusal(
    `
      {"type": "object", "fields": {"a": {"type": "list", "items": {"type": "choice", "choices": ["on"]}}},
      "combinations": [{"feature": "f", "in": "3", "when":
      `
      + when
      + "}]}"
  ).trim_prefix(".combinations[0].when")
}

test "a condition that's mistyped is refused, since it would never be met" {
  expect condition_refusal(`{"a/*": {"is": "on"}}`) == "accepted"
  expect condition_refusal(`{"b": {"present": true}}`) == ".b: isn't a path to a field or an item"
  expect condition_refusal(`{"a/0": {"is": "on"}}`) == ".a/0: isn't a path to a field or an item"
  expect condition_refusal(`{"a/*": {"is": ["on", "no"]}}`)
    == ".a/*.is[1]: isn't a value of the type at that path"
  expect condition_refusal(`{"a/*": {"is_not": []}}`) == ".a/*.is_not: needs at least one value"
  expect condition_refusal(`{"a": {"min": 1}}`) == ".a.min: doesn't apply to this type"
  expect condition_refusal(`{"a": {}}`) == `.a: needs a test, such as "is"`
  expect condition_refusal("\{}") == ": needs at least one condition"
}

// Returns what's wrong with a condition that has these tests, on a field of this type.
fn tests_refusal(type: Str, tests: Str) -> Text {
  one_field_refusal(
    `
      {"type": "object", "fields": {"a": {"type": TYPE}},
      "combinations": [{"feature": "f", "in": "3", "when": {"a": {TESTS}}}]}
      `
      .replace("TYPE", type)
      .replace("TESTS", tests)
  ).trim_prefix(".combinations[0].when")
}

test "a condition that nothing can meet is refused, and one that's just in reach isn't" {
  (type, impossible, possible) = each(
    (`"integer"`, `"present": false, "is": 1`, `"present": true, "is": 1`),
    (`"integer"`, `"present": false, "is_not": 1`, `"present": false`),
    (`"integer"`, `"min": 3, "max": 1`, `"min": 3, "max": 3`),
    (`"integer"`, `"above": -2, "below": -1`, `"above": -2, "max": -1`),
    (`"integer"`, `"min": 1.5, "max": 1.5`, `"min": 1.5, "max": 1e999999999`),
    (
      `"integer"`,
      `"above": 0, "max": 2, "is_not": [1, 2]`,
      `"above": 0, "max": 3, "is_not": [1, 2]`,
    ),
    (`"integer"`, `"above": 1e17, "below": 100000000000000001`, `"above": 9.3e18, "below": 9.4e18`),
    (`"integer"`, `"is": [1, 2], "is_not": 2, "min": 2`, `"is": [1, 2], "is_not": 1, "min": 2`),
    (`"number"`, `"min": 1e99, "below": 1e99`, `"above": 1e-99, "below": 2e-99`),
    (
      `"number"`,
      `"min": 0.001, "max": 0.009, "max_places": 2`,
      `"min": 0.001, "max": 0.01, "max_places": 2`,
    ),
    (`"boolean"`, `"is_not": [true, false]`, `"is_not": true`),
    (`"choice", "choices": [1, null]`, `"is_not": [1, null]`, `"is_not": 1`),
    (`"text"`, `"is": "é", "max_bytes": 1`, `"is": "é", "max_chars": 1`),
    (`"text"`, `"min_bytes": 5, "max_chars": 1`, `"min_bytes": 4, "max_chars": 1`),
    (
      `"map", "items": {"type": "text"}`,
      `"min_items": 2, "max_items": 1`,
      `"min_items": 1, "max_items": 1`,
    ),
  )

  expect tests_refusal(type, impossible) == ".a: can never be met"
  expect tests_refusal(type, possible) == "accepted"
}

test "variants in each other's shared fields don't multiply the types" {
  variant = `{"type": "variant", "tag": "t", "cases": {"a": {}, "b": {}}, "fields": {"x": `
  root = variant.repeat(10) + `{"type": "text"}` + "}}".repeat(10)
  expect load(`{"versions": ["1"], "root": ` + root + "}").types.size <= 100
}

test "each type in a schema is loaded once, whatever it's inside" (seed: u64) {
  var maker = Maker(seed)
  source = maker.format().json()
  model = load(source) catch InvalidSchema(_) { return }

  // A generated variant has two cases, and each is an object and a tag.
  defined = BuiltIn.all.sum(type => source.count("\"type\":\"{type.name}\""))
  expect model.types.size == defined + 4 * source.count(`"cases":`)
}

// A tree's JSON with one key repeated, and the refusal that it should get.
data Repeat { source: Text, refusal: Text }

// Returns one for each member of each object in the tree, which is at `place`.
fn repeats_in(tree: json.Tree, place: Str) -> List<Repeat> {
  is_list = tree is :list(_)
  parts = parts_of(tree)
  keys = parts.map(part => if is_list { "" } else { "{json.quote(part.0)}:" })
  written = List.filled_by(parts.size, at => keys[at] + parts[at].1.json())
  var repeats = List<Repeat>()
  for at, part in parts {
    if not is_list {
      repeats.push(Repeat {
        source: "\{{written.join(",")},{written[at]}}",
        refusal: "{place}: repeats the key {json.quote(part.0)}",
      })
    }

    inner = if is_list { "{place}[{at}]" } else { "{place}.{part.0}".trim_prefix(".") }
    for repeat in repeats_in(part.1, inner) {
      inside = (written[..at] + [keys[at] + repeat.source] + written[at + 1..]).join(",")
      repeats.push(Repeat { ..repeat, source: if is_list { "[{inside}]" } else { "\{{inside}}" } })
    }
  }

  repeats
}

test "any key of any object in a schema is named if it's repeated, with its place" (seed: u64) {
  var maker = Maker(seed)
  for repeat in repeats_in(json.parse(maker.format().json()).tree(), "") {
    expect schema_refusal(repeat.source) == repeat.refusal
  }
}
