import oldestfit { DoesNotFit, InvalidDocument, InvalidSchema, Schema }
import ./helpers { fields_refusal, examine, fits, obstacles, outcome, read_as, schema_of, write }

fn mixer() -> Schema {
  Schema.parse(`
    {"versions": ["1", "2", "3"], "root": {"type": "object", "fields": {
      "delay": {"type": "number", "default": 0.5,
        "saved_as": {"1": "delay_ms"}, "saved_times": {"1": 1000},
        "limits": [{"in": "1", "max": 60, "feature": "long delays"}]},
      "levels": {"type": "list", "default": [],
        "items": {"type": "number", "saved_times": {"1": 100, "3": 1000}}}
    }}}
    `)
}

fn number_with(saved_times: Str) -> Text {
  `"n": {"type": "number", "saved_times": ` + saved_times + "}"
}

test "each version writes a number in its own units, and reads it back" {
  document = `{"delay":1.5,"levels":[0.07,1,-0.25,0]}`
  (version, file) = each(
    ("1", `{"delay_ms":1500,"levels":[7,100,-25,0]}`),
    ("2", document),
    ("3", `{"delay":1.5,"levels":[70,1000,-250,0]}`),
  )

  expect fits(mixer(), document) == "1 2 3"
  expect write(mixer(), document, version) == file and read_as(mixer(), file, version) == document
}

test "a default is in the document's units, and is left out" {
  document = `{"delay":0.5,"levels":[]}`
  expect write(mixer(), document, each("1", "2", "3")) == `{}`
  expect read_as(mixer(), each(`{}`, `{"delay_ms":500}`), "1") == document
}

test "limits and obstacles are in the document's units" {
  expect write(mixer(), `{"delay":60,"levels":[]}`, "1") == `{"delay_ms":60000}`

  report = examine(mixer(), `{"delay":60.001,"levels":[]}`)
  expect report.suitable == ["2", "3"] and report.forcing_newer == ["long delays"]
  expect report.obstacles("1").flat_map(obstacle => obstacle.places()) == ["/delay"]
  expect read_as(mixer(), `{"delay_ms":60001}`, "1") fails DoesNotFit { .. }
  expect outcome(mixer(), `{"delay_ms":60001}`, "1")
    == "in version 1, /delay must be at most 60 (long delays)"
}

test "fixed values and conditions are in the document's units" {
  schema = Schema.parse(`
    {"versions": ["1", "2", "3"],
      "types": {"seconds": {"type": "number", "saved_times": {"..2": 1000}}},
      "root": {"type": "object",
        "fields": {"fade": {"type": "seconds", "in": "2..", "fixed": 0.25}},
        "combinations": [{"feature": "slow fades", "in": "3", "when": {"fade": {"above": 2}}}]}}
    `)

  expect write(schema, `{"fade":0.25}`, "1") == `{}`
  expect read_as(schema, each(`{}`, `{"fade":250}`), "1") == `{"fade":0.25}`
  expect obstacles(schema, `{"fade":2}`, "1") == ["/fade must be 0.25 (fade)"]
  expect read_as(schema, `{"fade":2000}`, "2") == `{"fade":2}`
  expect outcome(schema, `{"fade":2001}`, "2") == "in version 2, /fade must change (slow fades)"
}

test "a file's number has to be whole, by value, and is refused where the version has it" {
  expect read_as(mixer(), each(`{"delay_ms":1.5e3}`, `{"delay_ms":1500.00}`), "1")
    == `{"delay":1.5,"levels":[]}`
  expect read_as(mixer(), `{"delay_ms":1500.5}`, "1") fails InvalidDocument {
    place: "/delay_ms",
    reason: "must be a whole number",
  }

  expect outcome(mixer(), `{"levels":[1,1e-1]}`, "3") == "/levels/1 must be a whole number"
}

test "no digit is lost in multiplying or dividing by a factor" {
  (level, saved) = each(
    ("9007199254740993.01", "900719925474099301"),
    ("-" + "7".repeat(50_000) + ".01", "-" + "7".repeat(50_000) + "01"),
    ("123e40", "123e42"),
  )

  (document, file) = ("\{\"delay\":0.5,\"levels\":[{level}]}", "\{\"levels\":[{saved}]}")
  expect write(mixer(), document, "1") == file and read_as(mixer(), file, "1") == document
}

test "each of the nine factors moves the point by its number of zeros" (saved: Int) {
  zeros = each(1..=9)
  schema = schema_of(number_with("\{\"1\": 1{"0".repeat(zeros)}}"))
  file = "\{\"n\":{saved}}"
  expect write(schema, "\{\"n\":{saved}e-{zeros}}", "1") == file
  expect read_as(schema, file, "1") == write(schema, "\{\"n\":{saved}e-{zeros}}", "2")
}

test "a factor is a power of ten from 10 to 1000000000, by value" {
  for factor in "1 60 0.1 10000000000 0 -10 11 1e99999999999999999999 \"1000\" true [10]".words() {
    expect fields_refusal(number_with("\{\"1\": {factor}}"))
      == "n.saved_times.1: must be 10, 100, and so on up to 1000000000"
  }

  for factor in "1e3 1000.0 10000e-1".words() {
    expect write(schema_of(number_with("\{\"1\": {factor}}")), `{"n":1.5}`, "1") == `{"n":1500}`
  }
}

test "a number has one factor in a version, and only in those that have it" {
  (saved_times, problem) = each(
    (`{"1": 10, "..2": 100}`, "...2: is a second factor for version 1"),
    (`{"": 10}`, ".: applies to no version"),
    (`{"5": 10}`, `.5: "5" isn't one of the versions`),
    (`{"1": 10}, "in": "2.."`, `.1: is for version 1, which "in" leaves out`),
    (`{"1": null}`, ".1: must be 10, 100, and so on up to 1000000000"),
    ("10", ": must be an object"),
    ("null", ": is needed"),
  )

  expect fields_refusal(number_with(saved_times)) == "n.saved_times{problem}"
}

test "an empty saved_times changes nothing" {
  expect write(schema_of(number_with(`{}`)), `{"n":1.5}`, "1") == `{"n":1.5}`
}

test "only a number has units, and only where it could have limits" {
  type = each(
    `"integer"`,
    `"text"`,
    `"choice", "choices": [1]`,
    `"list", "items": {"type": "number"}`,
    `"seconds"`,
  )
  expect Schema.parse(
    `{"versions": ["1"], "types": {"seconds": {"type": "number"}}, "root": {"type": `
      + type
      + `, "saved_times": {"1": 10}}}`
  ) fails InvalidSchema { place: "root.saved_times", .. }
}

test "a version doesn't suit if its units would round a number" {
  document = `{"delay":0.0005,"levels":[1,0.125]}`
  report = examine(mixer(), document)
  expect report.suitable == ["2", "3"]
  expect report.forcing_newer == ["delay max_places 3", "levels[] max_places 2"]
  expect obstacles(mixer(), document, "1") == [
    "/delay must have at most 3 decimal places (delay max_places 3)",
    "/levels/1 must have at most 2 decimal places (levels[] max_places 2)",
  ]

  expect report.write("1") fails DoesNotFit { .. }
  expect write(mixer(), document, "3") == `{"delay":0.0005,"levels":[1000,125]}`
}

test "a number that's finer than a later version's units rules it out, however small the remainder" {
  level = each("0.0001", "-1e-999999999999999", "1." + "0".repeat(50_000) + "1")
  report = examine(mixer(), "\{\"delay\":1,\"levels\":[{level}]}")
  expect report.suitable == ["2"] and report.ruling_out_later == ["levels[] max_places 3"]
}

test "a number has to keep a version's limits as well as fit its units" {
  expect obstacles(mixer(), `{"delay":60.0001,"levels":[]}`, "1") == [
    "/delay must be at most 60 (long delays)",
    "/delay must have at most 3 decimal places (delay max_places 3)",
  ]
}

test "the root may have units" {
  schema = Schema.parse(`{"versions": ["1"], "root": {"type": "number", "saved_times": {"1": 10}}}`)
  expect write(schema, "0.50", "1") == "5"
  expect obstacles(schema, "0.55", "1")
    == ["the document must have at most 1 decimal place (max_places 1)"]
}

test "a default that's finer than the units is still left out" {
  schema = schema_of(`"n": {"type": "number", "default": 0.125, "saved_times": {"1": 10}}`)
  expect fits(schema, `{"n":0.125}`) == "1 2 3 4" and fits(schema, `{"n":0.25}`) == "2 3 4"
  expect write(schema, `{"n":0.125}`, "1") == `{}` and read_as(schema, `{}`, "1") == `{"n":0.125}`
  expect outcome(schema, `{"n":1.25}`, "1") == "/n must be a whole number"
}

test "a number inside a default or a fixed value may be finer than the units, while all of it is left out" {
  schema = Schema.parse(`
    {"versions": ["1", "2", "3"],
      "types": {"tenths": {"type": "number", "saved_times": {"..2": 10}}},
      "root": {"type": "object", "fields": {
        "xs": {"type": "list", "items": {"type": "tenths"}, "in": "2..", "fixed": [0.25], "default": [0.25]}
      }}}
    `)

  version = each("1", "2")
  expect write(schema, `{"xs":[0.25]}`, version) == `{}`
  expect read_as(schema, `{}`, version) == `{"xs":[0.25]}`
  expect obstacles(schema, `{"xs":[0.25,1]}`, "2")
    == ["/xs/0 must have at most 1 decimal place (tenths max_places 1)"]
}

test "a default that's finer than the units still has to keep its version's limits" {
  expect fields_refusal(
    `"n": {"type": "number", "default": 0.25, "saved_times": {"1": 10}, "limits": [{"in": "1", "max_places": 1}]}`
  )
    == "n.default: isn't allowed in version 1, where it must have at most 1 decimal place (n max_places 1)"
}

test "limits and units together may leave a version only its default" {
  schema = schema_of(
    `"n": {"type": "number", "default": 0.05, "saved_times": {"1": 10}, "limits": [{"above": 0, "below": 0.1}]}`
  )
  expect fits(schema, `{"n":0.05}`) == "1 2 3 4" and fits(schema, `{"n":0.06}`) == "2 3 4"
}

test "a factor never gives a file an exponent that's too long to read" {
  schema = schema_of(`"n": {"type": "number", "saved_times": {"1": 1000}}`)
  (number, saved) = each(
    ("1e999999999999996", "1e999999999999999"),
    ("1e999999999999997", "10e999999999999999"),
    ("1e999999999999999", "1000e999999999999999"),
    ("-1234e999999999999999", "-1234000e999999999999999"),
  )

  (document, file) = ("\{\"n\":{number}}", "\{\"n\":{saved}}")
  expect write(schema, document, "1") == file and read_as(schema, file, "1") == document
}

test "a file's number in units is refused if it or its document's has too long an exponent" {
  schema = schema_of(`"n": {"type": "number", "saved_times": {"1": 1000}}`)
  file =
    each(`{"n":10000e999999999999999}`, `{"n":1e1000000000000000}`, `{"n":1e99999999999999999999}`)
  expect read_as(schema, file, "1") fails InvalidDocument {
    place: "/n",
    reason: "has an exponent of over 15 digits",
  }
}
