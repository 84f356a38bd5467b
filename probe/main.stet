// Makes one of the package's calls for the scripts in test/, which check what only a built program
// shows. Its input is a schema on one line, and then a document or a file. It prints the answer or
// the refusal.

import io
import json
import oldestfit { Schema }

// Reading and writing are in the schema's first version.
fn answer(call: Str, source: [u8], given: json.Tree) -> Text {
  schema = Schema.parse(source)
  version = schema.versions()[0]
  match call {
    "examine" => "suits {schema.examine(given).suitable.join(" ")}"
    "write" => schema.examine(given).write(version).json()
    "read" => schema.read(given, version).json()
    else => panic("the calls are examine, write and read")
  }
}

fn main() {
  [call] = Env.args() else panic("usage: probe CALL")
  input = io.read_stdin()
  (source, rest) = input.cut('\n')
  text = rest else panic("the input has two lines")
  given = json.parse_with(text, json.Options { max_depth: 10_000 }).tree()
  Console.print(answer(call, source, given) catch e { "{e}" })
}
