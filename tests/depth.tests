// The limits on depth, of a document and of a schema. test/depth.py tries the first in each build.

import json { Tree }
import oldestfit { DoesNotFit, InvalidDocument, InvalidSchema, Schema }
import ./formats { Format, Maker }
import ./helpers { fits, parsed }
import ./plain { Reader, object_of, parts_of, versions }

const limit = 250
const too_deep = "is nested more than {limit} levels deep"

// Returns `bottom` inside this many objects. Each is a copy of `around`, with the next at `path`.
fn buried(count: Int, take bottom: Tree, path: [Str] = ["k"], around: Str = `{}`) -> Tree {
  var tree = take bottom
  empty = parsed(around)
  for _ in 0..count {
    var outer = copy empty
    _ = outer.put_at(path, take tree)
    tree = outer
  }

  tree
}

// Returns a schema of one version, whose root has this type. The type's name is n.
fn recursive(type: Str) -> Schema {
  Schema.parse(`{"versions": ["1"], "root": {"type": "n"}, "types": {"n": ` + type + "}}")
}

test "a document is examined down to the limit, and a deeper one is refused" {
  schema = Schema.parse(`
    {"versions": ["1", "2", "3"], "root": {"type": "topic"}, "types": {
      "topic": {"type": "object", "fields": {
        "color": {"type": "color", "default": "black"},
        "below": {"type": "list", "items": {"type": "topic"}, "default": []},
        "k": {"type": "topic", "optional": true}
      }},
      "color": {"type": "choice", "choices": ["black", {"value": "red", "in": "2"}]}
    }}
    `)

  // The last topic has two levels, since its values are below it.
  topic = `{"color": "red", "below": []}`
  deepest = buried(limit - 2, parsed(topic), around: topic)
  report = schema.examine(deepest)
  expect report.suitable == ["2"] and report.obstacles("1").size == limit - 1
  expect schema.read(report.write("2"), "2").json() == deepest.json()
  expect schema.examine(buried(1, deepest, around: topic)) fails InvalidDocument {
    place: "",
    reason: too_deep,
  }
}

test "groups don't count toward the limit on depth" {
  schema = recursive(`
    {"type": "object", "fields": {
      "k": {"type": "n", "optional": true, "saved_as": {"1": ["a", "b", "c", "d"]}}
    }}
    `)

  groups: List<Str> = ["a", "b", "c", "d"]
  (document, file) = (buried(limit - 1, parsed(`{}`)), buried(limit - 1, parsed(`{}`), groups))
  expect schema.examine(document).write("1").json() == file.json()
  expect schema.read(file, "1").json() == document.json()
  expect schema.read(buried(1, file, groups), "1") fails InvalidDocument {
    place: "",
    reason: too_deep,
  }
}

test "a file is refused if a default or a fixed value would be too deep" {
  schema = recursive(
    `
      {"type": "object", "fields": {
        "k": {"type": "n", "optional": true}, "w": {"type": "integer", IMPLIED}
      }}
      `.replace("IMPLIED", each(`"default": 1`, `"in": "", "fixed": 1`))
  )

  empty = parsed(`{}`)
  expect schema.examine(schema.read(buried(limit - 2, empty), "1")).suitable == ["1"]
  expect schema.read(buried(limit - 1, empty), "1") fails InvalidDocument {
    place: "",
    reason: too_deep,
  }
}

test "a file whose document is too deep and doesn't fit is refused as too deep" {
  schema = recursive(`
    {"type": "object", "fields": {
      "k": {"type": "n", "optional": true}, "w": {"type": "integer", "default": 1, "limits": [{"max": 5}]}
    }}
    `)

  deepest = buried(1, buried(limit - 3, parsed(`{}`)), around: `{"w":9}`)
  expect (schema.read(deepest, "1").json() catch DoesNotFit(e) { "{e}" })
    == "in version 1, /w must be at most 5 (n.w max 5)"

  deeper = buried(1, buried(limit - 2, parsed(`{}`)), around: `{"w":9}`)
  expect (schema.read(deeper, "1").json() catch InvalidDocument(e) { "{e}" })
    == "the document {too_deep}"
}

fn levels_in(tree: Tree) -> Int {
  1 + (parts_of(tree).map(part => levels_in(part.1)).max() else 0)
}

// Returns the format with its root as `it`, at the end of a chain of any length.
fn at_any_depth(take format: Format) -> Format {
  var it = take format.root, types = take format.types
  _ = it.put("optional", :bool(true))
  fields = object_of([("it", it), ("k", parsed(`{"type": "chain", "optional": true}`))])
  _ = types.put("chain", object_of([("type", :text("object")), ("fields", fields)]))
  Format { types, root: object_of([("type", :text("chain"))]) }
}

// Returns how many of the files were within the limit, though their documents weren't.
fn read_near_the_limit(seed: u64) -> Int {
  var maker = Maker(seed), deepened = 0
  format = maker.format()
  schema = Schema.parse(at_any_depth(format).json()) catch InvalidSchema(_) { return 0 }
  for version in versions {
    value = maker.value(format.root)
    meant = Reader { types: format.types, version }.filled(format.root, value) else continue
    bottom = object_of([("it", value)])
    _ = schema.read(bottom, version) catch DoesNotFit(_) { continue }

    room = limit - 1 - levels_in(meant)
    document = schema.read(buried(room, bottom), version)
    expect levels_in(document) == limit
    report = schema.examine(document)
    expect report.suitable.has(version)
    expect schema.read(report.write(version), version) == document

    expect schema.read(buried(room + 1, bottom), version) fails InvalidDocument {
      place: "",
      reason: too_deep,
    }

    if levels_in(meant) > levels_in(value) { deepened += 1 }
  }

  deepened
}

test "in any format, a file is read just if its document can be examined and saved" (seed: u64) {
  _ = read_near_the_limit(seed)
}

test "in 100 fixed formats, a file is read just if its document, which is often deeper, can be saved" {
  set_time_limit(120s)
  expect List.filled_by(100, seed => read_near_the_limit(u64(seed))).sum() >= 10
}

test "a tree of any depth is refused" {
  type = each(
    `{"type": "map", "items": {"type": "n"}}`,
    `{"type": "object", "fields": {"k": {"type": "n", "saved_as": {"1": ["k", "k"]}}}}`,
    `{"type": "variant", "tag": "k", "cases": {"a": {}}}`,
    `{"type": "choice", "choices": [1]}`,
  )

  schema = recursive(type)
  tree = buried(100_000, :null)
  expect schema.examine(tree) fails InvalidDocument { .. }
  expect schema.read(tree, "1") fails InvalidDocument { .. }
}

test "a condition's path may be as deep as a document, with a choice of cases at each step" {
  schema = `
    {"versions": ["1"], "root": {"type": "link"}, "types": {"link": {
      "type": "variant", "tag": "t", "fields": {"next": {"type": "link"}}, "cases": {"a": {}, "b": {}},
      "combinations": [{"feature": "f", "in": "", "when": {"PATH/t": {"is_not": VALUES}}}]
    }}}
    `

  deepest = schema.replace("PATH/", "next/".repeat(limit - 2))
  expect Schema.parse(deepest.replace("VALUES", `"a"`)) succeeds
  expect Schema.parse(deepest.replace("VALUES", `["a", "b"]`)) fails InvalidSchema {
    reason: "can never be met",
    ..,
  }

  too_long = "leads more than {limit} levels deep"
  expect Schema.parse(
    schema.replace("PATH/", "next/".repeat(limit - 1)).replace("VALUES", `"a"`)
  ) fails InvalidSchema { reason: too_long, .. }
}

// Returns a schema whose root is this many lists around a text.
fn lists(count: Int) -> Text {
  root = `{"type":"list","items":`.repeat(count) + `{"type":"text"}` + "}".repeat(count)
  `{"versions": ["1", "2"], "root": ` + root + "}"
}

test "a schema may be nested 100 levels deep, and a deeper one is refused" {
  expect fits(Schema.parse(lists(98)), "[]") == "1 2"
  expect Schema.parse(lists(each(99, 5_000))) fails InvalidSchema {
    reason: "is nested too deeply: the limit is 100 levels",
    ..,
  }
}
