import json { Tree }
import oldestfit { Report, Schema }

pub fn parsed(text: Str) -> Tree {
  json.parse(text).tree() catch e { panic("{e}") }
}

// Returns the JSON of an object that has these members. An empty text stands for no member.
pub fn braces<T: Shown>(members: [T]) -> Text {
  "\{{members.map(each => "{each}").filter(each => each != "").join(",")}}"
}

// Returns a schema of versions 1 to 4, whose root is an object. `root` has the rest of its members.
pub fn schema_with(root: Str) -> Schema { Schema.parse(source_with(root)) }

fn source_with(root: Str) -> Text {
  `{"versions": ["1", "2", "3", "4"], "root": {"type": "object", ` + root + "}}"
}

pub fn schema_of(fields: Str) -> Schema { schema_with(`"fields": {` + fields + "}") }

pub fn examine(schema: Schema, document: Str) -> Report { schema.examine(parsed(document)) }

// Returns the suitable versions, as in "1 2 4".
pub fn fits(schema: Schema, document: Str) -> Text { examine(schema, document).suitable.join(" ") }

pub fn obstacles(schema: Schema, document: Str, version: Str) -> List<Text> {
  examine(schema, document).obstacles(version).map(obstacle => "{obstacle}")
}

pub fn write(schema: Schema, document: Str, version: Str) -> Text {
  examine(schema, document).write(version).json()
}

pub fn read_as(schema: Schema, file: Str, version: Str) -> Text {
  schema.read(parsed(file), version).json()
}

// Returns the document that a file means, or else why it's the wrong shape or doesn't fit.
pub fn outcome(schema: Schema, file: Str, version: Str) -> Text {
  read_as(schema, file, version) catch e { "{e}" }
}

// Returns where and why the schema is refused, or "accepted".
pub fn schema_refusal(source: Str) -> Text {
  _ = Schema.parse(source) catch e { return "{e.place}: {e.reason}" }
  "accepted"
}

// Returns the same for `schema_of(fields)`, from the field's name on.
pub fn fields_refusal(fields: Str) -> Text {
  schema_refusal(source_with(`"fields": {` + fields + "}")).trim_prefix("root.fields.")
}
