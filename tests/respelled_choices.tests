import oldestfit { InvalidDocument, Schema }
import ./helpers { fields_refusal, examine, fits, obstacles, outcome, read_as, schema_of, write }

fn choice_of(choices: Str) -> Text { `"x": {"type": "choice", "choices": [` + choices + "]}" }

fn wrapping() -> Schema {
  schema_of(choice_of(`
    {"value": "word", "saved_as": {"1": true, "3..": 1.0}},
    {"value": "none", "saved_as": {"1": false, "4": null}},
    {"value": "char", "in": "2.."}
    `))
}

test "a choice is written and read as its version spells it" {
  (choice, version, saved) = each(
    (`"word"`, "1", "true"),
    (`"word"`, "2", `"word"`),
    (`"word"`, "3", "1"),
    (`"none"`, "1", "false"),
    (`"none"`, "4", "null"),
    (`"char"`, "4", `"char"`),
  )

  (document, file) = ("\{\"x\":{choice}}", "\{\"x\":{saved}}")
  expect write(wrapping(), document, version) == file
  expect read_as(wrapping(), file, version) == document
}

test "a number is a spelling by its value" {
  expect read_as(wrapping(), `{"x": 10e-1}`, "3") == `{"x":"word"}`
}

test "any other spelling of a choice is refused, with the version's own" {
  expect outcome(wrapping(), each(`{"x": "word"}`, `{"x": 1}`), "1")
    == `/x must be one of true, false, "char"`
  expect outcome(wrapping(), `{"x": true}`, "2") == `/x must be one of "word", "none", "char"`
  expect examine(wrapping(), `{"x": true}`) fails InvalidDocument {
    place: "/x",
    reason: `must be one of "word", "none", "char"`,
  }
}

test "choices may trade spellings" {
  schema =
    schema_of(choice_of(`{"value": 0, "saved_as": {"1": 1}}, {"value": 1, "saved_as": {"1": 0}}`))

  expect write(schema, `{"x": 0}`, "1") == `{"x":1}`
  expect read_as(schema, `{"x": 1}`, "1") == `{"x":0}`
}

test "a choice that a version lacks is read by its name, unless another has taken that" {
  schema =
    schema_of(choice_of(`{"value": "a", "in": "3.."}, {"value": "b", "saved_as": {"1": "a"}}`))
  expect outcome(schema, `{"x": "a"}`, "2") == `in version 2, /x can't be "a" (x "a")`
  expect outcome(schema, `{"x": "a"}`, "1") == `{"x":"b"}`
  expect outcome(schema, `{"x": "b"}`, "1") == `/x must be one of "a"`
  expect fits(schema, `{"x": "a"}`) == "3 4"
}

test "a fixed value and its obstacle have the schema's name, though a file has the version's" {
  schema = schema_of(`
    "x": {"type": "choice", "in": "2..", "fixed": "on", "choices": ["off", {"value": "on", "saved_as": {"1": 1}}]}
    `)

  expect obstacles(schema, `{"x": "off"}`, "1") == [`/x must be "on" (x)`]
  expect read_as(schema, each("\{}", `{"x": 1}`), "1") == `{"x":"on"}`
}

test "a version can't spell two of its choices alike" {
  expect fields_refusal(choice_of(`{"value": "a", "saved_as": {"2": 1.0}}, 1`))
    == "x.choices[0].saved_as: clashes with the spelling of 1 in version 2"
  expect fields_refusal(
    choice_of(
      `{"value": "a", "saved_as": {"..3": null}}, {"value": "b", "saved_as": {"3..": null}}`
    )
  ) == `x.choices[1].saved_as: clashes with the spelling of "a" in version 3`
  expect fields_refusal(choice_of(`{"value": "a", "saved_as": {"2": "1", "3": "a"}}, 1`))
    == "accepted"
}

test "a choice has one spelling in a version, and only in those that have it" {
  (saved_as, problem) = each(
    (`{"2..3": "a", "3..": "b"}`, ".3..: is a second spelling for version 3"),
    (`{"..2": "a"}`, `...2: is for version 1, which "in" leaves out`),
    (`{"": "a"}`, ".: applies to no version"),
    (`{"5": "a"}`, `.5: "5" isn't one of the versions`),
    (`{"2": ["a"]}`, ".2: must be text, a number, true, false or null"),
    (`"a"`, ": must be an object"),
    ("null", ": is needed"),  // The JSON library words it so for any key.
  )

  expect fields_refusal(choice_of(`{"value": "c", "in": "2..", "saved_as": ` + saved_as + "}"))
    == "x.choices[0].saved_as{problem}"
}
