// A combination that no document uses would never block a version, so its schema is refused.

import json
import oldestfit { InvalidSchema, Schema }
import ./helpers { braces, examine, fits, schema_with }
import ./plain { members, passes }

const fields = `
  "fields": {
    "pen": {"type": "variant", "tag": "kind", "cases": {
      "dot": {"fields": {"size": {"type": "text"}}},
      "star": {"fields": {"size": {"type": "integer"}, "points": {"type": "integer"}}}
    }},
    "marks": {"type": "list", "items": {"type": "object", "fields": {"on": {"type": "boolean"}}}}
  }
  `

fn banning(chosen: [Str]) -> Schema {
  when = braces(chosen)
  schema_with(fields + `, "combinations": [{"feature": "f", "in": "", "when": ` + when + "}]")
}

const conditions: List<Str> = [
  `"pen": {"present": false}`,
  `"pen": {"present": true}`,
  `"pen/kind": {"present": false}`,
  `"pen/kind": {"is": "dot"}`,
  `"pen/kind": {"is_not": "dot"}`,
  `"pen/size": {"min": 1}`,
  `"pen/size": {"min_chars": 1}`,
  `"pen/size": {"present": false}`,
  `"pen/points": {"is": 1}`,
  `"pen/points": {"present": false}`,
  `"marks": {"max_items": 0}`,
  `"marks": {"present": false}`,
  `"marks/*": {"present": true}`,
  `"marks/*/on": {"is": true}`,
  `"marks/*/on": {"present": false}`,
]

// If any document meets some of those conditions together, one of these does.
fn documents() -> List<Text> {
  pens = [
    "",
    `"pen": {"kind": "dot"}`,
    `"pen": {"kind": "dot", "size": "a"}`,
    `"pen": {"kind": "star"}`,
    `"pen": {"kind": "star", "size": 1}`,
    `"pen": {"kind": "star", "points": 1}`,
    `"pen": {"kind": "star", "size": 1, "points": 1}`,
  ]

  marks = ["", `"marks": []`, `"marks": [{}, {"on": true}]`]
  pens.flat_map(pen => marks.map(mark => braces([pen, mark])))
}

// Returns the documents that meet a condition.
fn meeting(condition: Str) -> Set<Text> {
  schema = banning([condition])
  Set.of(documents().filter(document => {
    examine(schema, document).obstacles("1").any(obstacle => obstacle.feature == "f")
  }))
}

test "conditions are refused exactly if no document meets them all" {
  met = conditions.map(condition => meeting(condition))
  for a in 0..conditions.size {
    for b in 0..a {
      for c in 0..=b {
        var chosen = [a, b, c].map(at => conditions[at])
        chosen.dedup()
        paths = Set.of(chosen.map(condition => condition.cut(':').0))
        if paths.size < chosen.size { continue }  // JSON can't repeat a name.

        if met[a].intersection(met[b]).intersection(met[c]).is_empty() {
          expect banning(chosen) fails InvalidSchema { reason: "can never all be met at once", .. }
        } else {
          expect banning(chosen) succeeds
        }
      }
    }
  }
}

test "a condition that no one type at its path can meet is refused" {
  condition = each(
    `"pen/size": {"min": 1, "min_chars": 1}`,
    `"pen/size": {"is": "a", "max": 1}`,
    `"marks/*": {"present": false}`,
  )

  expect banning([condition]) fails InvalidSchema { reason: "can never be met", .. }
}

test "a condition that a variant lacks its own tag is refused" {
  expect schema_with(`
    "fields": {"pen": {"type": "variant", "tag": "kind", "cases": {"dot": {}}, "combinations": [
      {"feature": "f", "in": "", "when": {"kind": {"present": false}}}
    ]}}
    `) fails InvalidSchema { reason: "can never be met", .. }
}

test "two items may be of different cases, and a field that's named like a tag may be left out" {
  expect schema_with(`
    "fields": {"kind": {"type": "text"}, "pens": {"type": "list", "items": {
      "type": "variant", "tag": "kind", "cases": {"dot": {}, "star": {"fields": {"points": {"type": "integer"}}}}
    }}},
    "combinations": [{"feature": "f", "in": "", "when": {
      "kind": {"present": false}, "pens/*/kind": {"is": "dot"}, "pens/*/points": {"min": 1}
    }}]
    `) succeeds
}

// Returns a schema in which `size` has this type in one case, and is a choice in the other.
fn sizes(type: Str, choices: Str, tests: Str) -> Schema {
  Schema.parse(
    `
      {"versions": ["1", "2"], "root": {"type": "variant", "tag": "kind",
        "cases": {
          "free": {"fields": {"size": {"type": TYPE}}},
          "preset": {"fields": {"size": {"type": "choice", "choices": CHOICES}}}},
        "combinations": [{"feature": "big", "in": "2",
          "when": {"kind": {"is": "preset"}, "size": {TESTS}}}]}}
      `
      .replace("TYPE", type)
      .replace("CHOICES", choices)
      .replace("TESTS", tests)
  )
}

test "a bound that's accepted tests a choice's number" {
  schema = sizes(`"number"`, "[8, 12]", `"above": 10`)
  report = examine(schema, `{"kind":"preset","size":12}`)
  expect report.suitable == ["2"]
  expect report.obstacles("1").map(each => "{each.feature} {each.places()}")
    == [`big ["/kind", "/size"]`]
  expect fits(schema, each(`{"kind":"preset","size":8}`, `{"kind":"free","size":12}`)) == "1 2"
  expect sizes(`"number"`, "[8, 12]", `"above": 12`) fails InvalidSchema {
    reason: "can never all be met at once",
    ..,
  }
}

test "a bound that's accepted tests a choice's text" {
  schema = sizes(`"text"`, `["auto", "large"]`, `"max_bytes": 4`)
  expect fits(schema, `{"kind":"preset","size":"auto"}`) == "2"
  expect fits(schema, `{"kind":"preset","size":"large"}`) == "1 2"
  expect sizes(`"text"`, `["auto", "large"]`, `"max_bytes": 3`) fails InvalidSchema {
    reason: "can never all be met at once",
    ..,
  }
}

test "a bound whose path leads only to choices is refused" {
  expect sizes(`"choice", "choices": [20]`, "[8, 12]", `"above": 10`) fails InvalidSchema {
    place: "root.combinations[0].when.size.above",
    reason: "doesn't apply to this type",
  }
}

// Each type has enough values that if any value passes some of `drawn_tests`, one of these does.
const drawn_types: List<(Str, Str)> = [
  (`"boolean"`, "true false"),
  (`"integer"`, "-1 0 1 2 3"),
  (`"number"`, "-1 0 0.5 1 1.25 1.5 2 3"),
  (`"text"`, `"" "a" "b" "é" "ab" "éé"`),
  (`"choice", "choices": [1, 1.5]`, "1 1.5"),
  (`"choice", "choices": ["a", "éé"]`, `"a" "éé"`),
  (`"choice", "choices": [2, "é", true, null]`, `2 "é" true null`),
  (`"list", "items": {"type": "integer"}`, "[] [1] [1,1]"),
  (`"map", "items": {"type": "integer"}`, `{} {"a":1} {"a":1,"b":1}`),
  (`"object", "fields": {}`, "\{}"),
]

const drawn_tests: List<Str> = [
  `"present": true`,
  `"present": false`,
  `"is": 1`,
  `"is": "a"`,
  `"is_not": 1`,
  `"is_not": "a"`,
  `"is_not": true`,
  `"min": 2`,
  `"max": 1`,
  `"above": 1`,
  `"below": 2`,
  `"max_places": 0`,
  `"min_chars": 2`,
  `"max_chars": 1`,
  `"min_bytes": 2`,
  `"max_bytes": 1`,
  `"min_items": 2`,
  `"max_items": 1`,
]

// The other cases give the path every type, so that each test applies to something there.
test "tests on a field of any type are refused exactly if none of its values passes them" {
  at = each(0..drawn_types.size)
  cases = List.filled_by(drawn_types.size, case => {
    `"CASE": {"fields": {"x": {"type": TYPE}}}`
      .replace("CASE", "{case}")
      .replace("TYPE", drawn_types[case].0)
  })

  schema = `
    {"versions": ["1"], "root": {"type": "variant", "tag": "t", "cases": {CASES},
      "combinations": [{"feature": "f", "in": "", "when": {"t": {"is": "CASE"}, "x": TESTS}}]}}
    `
    .replace("CASES", cases.join(","))
    .replace("CASE", "{at}")

  var values: List<json.Tree?> = [none]
  for value in drawn_types[at].1.words() { values.push(json.parse(value).tree()) }
  for a, first in drawn_tests {
    for second in drawn_tests[..a] + [""] {
      if first.cut(':').0 == second.cut(':').0 { continue }  // JSON can't repeat a name.

      tests = braces([first, second])
      parts = members(json.parse(tests).tree())

      // The plain reading sees only JSON, so it would count an object's fields as a map's items.
      applies = not (drawn_types[at].0.starts_with(`"object"`) and tests.contains("_items"))
      if applies
          and values.any(value => parts.all(((key, operand)) => passes(value, key, operand))) {
        expect Schema.parse(schema.replace("TESTS", tests)) succeeds
      } else {
        expect Schema.parse(schema.replace("TESTS", tests)) fails InvalidSchema {
          reason: "can never be met" | "can never all be met at once",
          ..,
        }
      }
    }
  }
}
