import oldestfit { InvalidDocument }
import ./helpers { examine, fits, obstacles, schema_of, schema_with, write }

test "a choice fits the versions that had it" {
  schema = schema_of(`
    "codec": {"type": "choice", "choices": [
      null,
      {"value": "lzw", "in": "1, 3"},
      {"value": 16, "in": "4", "feature": "deep color"}
    ]}
    `)

  expect fits(schema, `{"codec": null}`) == "1 2 3 4"
  expect fits(schema, `{"codec": "lzw"}`) == "1 3"
  expect obstacles(schema, `{"codec": "lzw"}`, "2") == [`/codec can't be "lzw" (codec "lzw")`]
  expect obstacles(schema, `{"codec": 16.0}`, "3") == ["/codec can't be 16 (deep color)"]
  expect examine(schema, `{"codec": "16"}`) fails InvalidDocument {
    place: "/codec",
    reason: `must be one of null, "lzw", 16`,
  }
}

test "a special default is allowed like any other value, and is never written" {
  schema = schema_with(`
    "fields": {
      "mode": {"type": "choice", "choices": ["new", {"value": "old", "in": "2, 4"}], "default_by_version": {"2": "old"}},
      "gap": {"type": "integer", "default": 0}
    },
    "combinations": [{"feature": "small gaps", "in": "", "when": {"gap": {"below": 10, "is_not": 0}}}]
    `)

  expect fits(schema, `{"mode": "old", "gap": 0}`) == "2 4"
  expect write(schema, `{"mode": "old", "gap": 0}`, "2") == "\{}"
  expect fits(schema, `{"mode": "new", "gap": 10}`) == "1 2 3 4"
  expect fits(schema, each(`{"mode": "new", "gap": -1}`, `{"mode": "new", "gap": 9}`)) == ""
}

test "each bound is exact at its edge" {
  (type, bound, inside, outside, demand) = each(
    ("number", `"min": -1.5`, "-1.50", "-1.5000000000000000001", "be at least -1.5"),
    (
      "integer",
      `"max": 9007199254740992`,
      "9007199254740992",
      "9007199254740993",
      "be at most 9007199254740992",
    ),
    ("number", `"above": 0`, "1e-400", "-0", "be more than 0"),
    ("number", `"below": 1`, "0.99999999999999999999", "1.0", "be less than 1"),
    ("number", `"max_places": 1`, "2.50", "25e-2", "have at most 1 decimal place"),
    ("text", `"min_chars": 2`, `"ab"`, `"é"`, "have at least 2 characters"),
    ("text", `"max_chars": 2`, `"éé"`, `"abc"`, "have at most 2 characters"),
    ("text", `"min_bytes": 2`, `"é"`, `"a"`, "have at least 2 bytes"),
    ("text", `"max_bytes": 2`, `"ab"`, `"aé"`, "have at most 2 bytes"),
  )

  schema = schema_of(
    `"x": {"type": "` + type + `", "limits": [{"in": "2..3", "feature": "f", ` + bound + "}]}"
  )
  expect fits(schema, `{"x": ` + inside + "}") == "1 2 3 4"
  expect fits(schema, `{"x": ` + outside + "}") == "1 4"
  expect obstacles(schema, `{"x": ` + outside + "}", "2") == ["/x must {demand} (f)"]
}

test "all of a version's limits apply" {
  schema = schema_of(`
    "x": {"type": "number", "limits": [{"in": "..2", "max": 9, "max_places": 0}, {"in": "2, 4", "max": 5}]}
    `)

  expect fits(schema, `{"x": 7}`) == "1 3"
  expect examine(schema, `{"x": 9.5}`).obstacles("2").map(each => each.feature)
    == ["x max 9", "x max_places 0", "x max 5"]
}
