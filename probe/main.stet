// Makes the package's calls on a schema and a JSON file, for the scripts in test/, which check what
// only a built program shows. It prints one line, with the answer or the refusal.

import io
import json
import oldestfit { Schema }

// Reading and writing are in the schema's first version.
fn answer(call: Str, source: [u8], given: json.Tree) -> Text {
  schema = Schema.parse(source)
  version = schema.versions()[0]
  match call {
    "examine" => "suits {schema.examine(given).suitable.join(" ")}"
    "write" => schema.examine(given).write(version).json()
    "read" => schema.read(given, version).json()
    else => panic("the calls are examine, write and read")
  }
}

fn main() {
  [call, schema_path, given_path] = Env.args() else panic("usage: probe CALL SCHEMA JSON")
  source = io.read("{schema_path}")
  given = json.parse_with(io.read("{given_path}"), json.Options { max_depth: 10_000 }).tree()
  Console.print(answer(call, source, given) catch e { "{e}" })
}
