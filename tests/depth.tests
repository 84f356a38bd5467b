// A file's document can be deeper than the file, by the defaults and fixed values that it takes.

import json { Tree }
import oldestfit { DoesNotFit, InvalidDocument, InvalidSchema, Schema }
import ./formats { Format, Maker }
import ./plain { Reader, object_of, parts_of, versions }

const limit = 250
const too_deep = "is nested more than 250 levels deep"

// Returns the tree inside this many objects, each of which is `k` in the one around it.
fn buried(count: Int, take bottom: Tree) -> Tree {
  var tree = take bottom
  for _ in 0..count { tree = json.from_members([("k", take tree)]) }
  tree
}

test "a file is refused if a default or a fixed value would be too deep" {
  schema = Schema.parse(
    `
      {"versions": ["1"], "root": {"type": "n"}, "types": {"n": {"type": "object", "fields": {
        "k": {"type": "n", "optional": true}, "w": {"type": "integer", IMPLIED}
      }}}}
      `.replace("IMPLIED", each(`"default": 1`, `"in": "", "fixed": 1`))
  )

  empty = json.from_members([])
  expect schema.examine(schema.read(buried(limit - 2, empty), "1")).suitable == ["1"]
  expect schema.read(buried(limit - 1, empty), "1") fails InvalidDocument {
    place: "",
    reason: too_deep,
  }
}

fn levels_in(tree: Tree) -> Int {
  1 + (parts_of(tree).map(part => levels_in(part.1)).max() else 0)
}

// Returns the format with its root as `it`, at the end of a chain of any length.
fn at_any_depth(take format: Format) -> Format {
  var it = take format.root, types = take format.types
  _ = it.put("optional", :bool(true))
  fields = object_of([("it", it), ("k", json.parse(`{"type": "chain", "optional": true}`).tree())])
  _ = types.put("chain", object_of([("type", :text("object")), ("fields", fields)]))
  Format { types, root: object_of([("type", :text("chain"))]) }
}

// Returns how many of the files were within the limit, though their documents weren't.
fn read_near_the_limit(seed: u64) -> Int {
  var maker = Maker(seed), deepened = 0
  format = maker.format()
  schema = Schema.parse(at_any_depth(format).json()) catch InvalidSchema(_) { return 0 }
  for version in versions {
    value = maker.value(format.root)
    meant = Reader { types: format.types, version }.filled(format.root, value) else continue
    bottom = object_of([("it", value)])
    _ = schema.read(bottom, version) catch DoesNotFit(_) { continue }

    room = limit - 1 - levels_in(meant)
    document = schema.read(buried(room, bottom), version)
    expect levels_in(document) == limit
    report = schema.examine(document)
    expect report.suitable.has(version)
    expect schema.read(report.write(version), version) == document

    expect schema.read(buried(room + 1, bottom), version) fails InvalidDocument {
      place: "",
      reason: too_deep,
    }

    if levels_in(meant) > levels_in(value) { deepened += 1 }
  }

  deepened
}

test "in any format, a file is read just if its document can be examined and saved" (seed: u64) {
  _ = read_near_the_limit(seed)
}

test "so it is in 100 fixed ones, where a document is often deeper than its file" {
  set_time_limit(120s)
  expect List.filled_by(100, seed => read_near_the_limit(u64(seed))).sum() >= 10
}

test "a tree of any depth is refused" {
  type = each(
    `{"type": "map", "items": {"type": "n"}}`,
    `{"type": "object", "fields": {"k": {"type": "n", "saved_as": {"1": ["k", "k"]}}}}`,
    `{"type": "variant", "tag": "k", "cases": {"a": {}}}`,
    `{"type": "choice", "choices": [1]}`,
  )

  schema = Schema.parse(`{"versions": ["1"], "root": {"type": "n"}, "types": {"n": ` + type + "}}")
  tree = buried(100_000, :null)
  expect schema.examine(tree) fails InvalidDocument { .. }
  expect schema.read(tree, "1") fails InvalidDocument { .. }
}
