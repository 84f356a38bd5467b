import json
import oldestfit { Report, Schema }

// Returns a schema of versions 1 to 4, whose root is an object. `root` has the rest of its members.
pub fn schema_with(root: Str) -> Schema {
  Schema.parse(`{"versions": ["1", "2", "3", "4"], "root": {"type": "object", ` + root + "}}")
}

pub fn schema_of(fields: Str) -> Schema { schema_with(`"fields": {` + fields + "}") }

pub fn examine(schema: Schema, document: Str) -> Report {
  schema.examine(json.parse(document).tree())
}

// Returns the suitable versions, as in "1 2 4".
pub fn fits(schema: Schema, document: Str) -> Text { examine(schema, document).suitable.join(" ") }

pub fn obstacles(schema: Schema, document: Str, version: Str) -> List<Text> {
  examine(schema, document).obstacles(version).map(obstacle => "{obstacle}")
}

pub fn write(schema: Schema, document: Str, version: Str) -> Text {
  examine(schema, document).write(version).json()
}

pub fn read_as(schema: Schema, file: Str, version: Str) -> Text {
  schema.read(json.parse(file).tree(), version).json()
}

// Returns the document that a file means, or else why it's the wrong shape or doesn't fit.
pub fn outcome(schema: Schema, file: Str, version: Str) -> Text {
  read_as(schema, file, version) catch e { "{e}" }
}

// Returns what's wrong with the schema that has these fields, from the field's name on.
pub fn complaint(fields: Str) -> Text {
  _ = schema_of(fields) catch e { return "{e.place.trim_prefix("root.fields.")}: {e.reason}" }
  "accepted"
}
