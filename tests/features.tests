import ./helpers { examine, schema_of }

// Returns the suitable versions, the features that force a newer one and those that rule out a
// later one, for a document that sets these fields.
fn summary(names: [Str]) -> Text {
  schema = schema_of(`
    "since_2": {"type": "boolean", "optional": true, "in": "2.."},
    "since_3": {"type": "boolean", "optional": true, "in": "3..", "feature": "new"},
    "also_3": {"type": "boolean", "optional": true, "in": "3..", "feature": "new"},
    "until_2": {"type": "boolean", "optional": true, "in": "..2"},
    "not_2": {"type": "boolean", "optional": true, "in": "1, 3.."},
    "only_2": {"type": "boolean", "optional": true, "in": "2"},
    "never": {"type": "boolean", "optional": true, "in": ""}
    `)

  report = examine(schema, "\{{names.map(name => "\"{name}\": true").join(", ")}}")
  [report.suitable, report.forcing_newer, report.ruling_out_later]
    .map(list => list.join(" "))
    .join("|")
}

test "a feature is named once, on each side of the oldest version where it blocks one" {
  expect summary([]) == "1 2 3 4||"
  expect summary(["since_2", "since_3", "also_3"]) == "3 4|since_2 new|"
  expect summary(["since_2", "until_2"]) == "2|since_2|until_2"
  expect summary(["only_2"]) == "2|only_2|only_2"
}

test "a gap rules out a later version, or forces a newer one if the oldest is past it" {
  expect summary(["not_2"]) == "1 3 4||not_2"
  expect summary(["not_2", "since_2"]) == "3 4|since_2 not_2|"
}

test "if nothing fits, the features that pull each way are still named" {
  expect summary(["since_3", "until_2"]) == "|new|until_2"
  expect summary(["never"]) == "|never|"
}

test "if nothing fits, a feature with a gap counts from the first version that it doesn't block" {
  expect summary(["not_2", "only_2"]) == "|only_2|only_2 not_2"
}

test "a feature with no name is named by its map and its case" {
  schema = schema_of(`
    "pens": {"type": "map", "items": {"type": "variant", "tag": "t", "cases": {
      "star": {"fields": {"points": {"type": "integer", "in": "2.."}}}
    }}}
    `)

  expect examine(schema, `{"pens": {"a": {"t": "star", "points": 5}}}`).forcing_newer
    == ["pens[].star.points"]
}

test "if nothing fits, a newer feature inside a newer field or case still forces a newer version" {
  inner = each(
    `"n": {"type": "integer", "in": "3..", "feature": "inner"}`,
    `"n": {"type": "integer", "limits": [{"in": "2", "max": 1, "feature": "inner"}]}`,
  )
  (outer, value) = each(
    (`"type": "object", "in": "2..", "feature": "outer", "fields": {INNER}`, `{"n": 5}`),
    (
      `"type": "variant", "tag": "t", "cases": {"a": {"in": "2..", "feature": "outer", "fields": {INNER}}}`,
      `{"t": "a", "n": 5}`,
    ),
  )

  schema = schema_of(
    `"old": {"type": "boolean", "in": "1"}, "new": {` + outer.replace("INNER", inner) + "}"
  )
  report = examine(schema, `{"old": true, "new": ` + value + "}")
  expect report.forcing_newer == ["outer", "inner"] and report.ruling_out_later == ["old"]
}

test "a feature that was gone before the field around it came still rules out later versions" {
  schema = schema_of(`
    "ink": {"type": "choice", "in": "3..", "choices": [{"value": "red", "in": "..2", "feature": "red"}]}
    `)

  report = examine(schema, `{"ink": "red"}`)
  expect report.forcing_newer == ["ink"] and report.ruling_out_later == ["red"]
}

// One part of a format, which came in the version that's given. Each is inside the one before.
type Since = Int where 1 <= it <= 4
type Layer = field(Since) | case(Since) | list
type Layers = List<Layer> where it.size <= 4

// What's innermost, and has been allowed since some version.
type Core = choice | limit | optional | combination

// Returns a type that no version ever took anything from, and a value that uses all of it. `start`
// is the first version that has the place where it is.
fn growing(layers: [Layer], core: Core, since: Since, start: Since) -> (Text, Text) {
  layer = layers.first() else {
    before = if start < since { "{start}..{since - 1}" } else { "" }
    (type, value) = match core {
      :choice => (`"type": "choice", "choices": [{"value": 5, "in": "SINCE"}]`, "5")
      :limit => (`"type": "integer", "limits": [{"in": "BEFORE", "max": 1}]`, "5")
      :optional =>
        (`"type": "object", "fields": {"n": {"type": "text", "optional": "SINCE"}}`, "\{}")
      :combination => (
        `
          "type": "object", "fields": {"n": {"type": "integer"}},
          "combinations": [{"feature": "f", "in": "SINCE", "when": {"n": {"is": 5}}}]
          `,
        `{"n": 5}`,
      )
    }

    return (type.replace("SINCE", "{since}..").replace("BEFORE", before), value)
  }

  came = if layer is :field(version) | :case(version) { version } else { start }
  (inner_type, inner_value) = growing(layers[1..], core, since, max(start, came))
  (type, value) = match layer {
    :field(_) => (`"type": "object", "fields": {"x": {"in": "CAME", INNER}}`, `{"x": INNER}`)
    :case(_) => (
      `"type": "variant", "tag": "t", "cases": {"a": {"in": "CAME", "fields": {"x": {INNER}}}}`,
      `{"t": "a", "x": INNER}`,
    )
    :list => (`"type": "list", "items": {INNER}`, "[INNER]")
  }

  (
    type.replace("CAME", "{came}..").replace("INNER", inner_type),
    value.replace("INNER", inner_value),
  )
}

test "what was only ever added never rules out a later version, even if nothing fits" (
  layers: Layers,
  core: Core,
  since: Since,
) {
  (type, value) = growing(layers, core, since, 1)
  schema =
    schema_of(`"never": {"type": "boolean", "optional": true, "in": ""}, "x": {` + type + "}")
  alone = examine(schema, `{"x": ` + value + "}")
  blocked = examine(schema, `{"never": true, "x": ` + value + "}")
  expect alone.ruling_out_later == [] and blocked.ruling_out_later == []
  expect blocked.forcing_newer == ["never"] + alone.forcing_newer
}
