// A field that a document doesn't have costs no memory, in any call and in a format of any shape.

import json { Tree }
import oldestfit { DoesNotFit, InvalidSchema, Schema }
import sim
import ./formats { Format, Maker }
import ./plain { Reader, members, object_of, versions }

// Gives each object and case this many more fields before its own, and as many after. Version 1
// keeps them in a group, and version 4 lacks them. `path` keeps a case's names from the variant's.
fn widened(tree: Tree, count: Size, path: Str = "") -> Tree {
  if tree is not :object(_) { return tree }

  var parts = members(tree).map(((key, part)) => (key, widened(part, count, "{path}.{key}")))
  if path.ends_with(".fields") {
    for name in List.filled_by(2 * count, at => "{["!", "~"][at % 2]}{path}{at.zero_pad(3)}") {
      field = `{"type": "text", "in": "..3", "optional": true, "saved_as": {"1": ["g", NAME]}}`
      parts.push((name, json.parse(field.replace("NAME", json.quote(name))).tree()))
    }
  }

  object_of(parts)
}

fn schema_for(format: Format, count: Size) -> Schema {
  Schema.parse(widened(json.parse(format.json()).tree(), count).json())
}

// Returns what each call gave, and how many bytes it allocated.
fn costs(schema: Schema, document: Tree) -> List<(Text, Int)> {
  var found = List<(Text, Int)>()
  report = schema.examine(document)
  found.push(("{report.suitable}", sim.bytes_allocated(() => { _ = schema.examine(document) })))
  for version in versions {
    obstacles = report.obstacles(version)
    found.push(("{obstacles}", sim.bytes_allocated(() => { _ = report.obstacles(version) })))

    file = report.write(version) catch DoesNotFit(_) { continue }
    found.push((file.json(), sim.bytes_allocated(() => { _ = report.write(version) })))

    read_back = schema.read(file, version)
    found.push((read_back.json(), sim.bytes_allocated(() => { _ = schema.read(file, version) })))
  }

  found
}

test "more unused fields change no answer, and no call's memory" (seed: u64) {
  var maker = Maker(seed)
  format = maker.format()
  narrow = schema_for(format, 1) catch InvalidSchema(_) { return }
  wide = schema_for(format, 10)
  for version in versions {
    value = maker.value(format.root)
    document = Reader { types: format.types, version }.filled(format.root, value) else value
    expect costs(wide, document) == costs(narrow, document)
  }
}
