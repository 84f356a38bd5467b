// A file's document can be deeper than the file, by the defaults and fixed values that it takes.

import json { Tree }
import oldestfit { InvalidDocument, Schema }

const limit = 250
const too_deep = "is nested more than 250 levels deep"

// Returns the tree inside this many objects, each of which is `k` in the one around it.
fn buried(count: Int, take bottom: Tree) -> Tree {
  var tree = take bottom
  for _ in 0..count { tree = json.from_members([("k", take tree)]) }
  tree
}

test "a file is refused if a default or a fixed value would be too deep" {
  schema = Schema.parse(
    `
      {"versions": ["1"], "root": {"type": "n"}, "types": {"n": {"type": "object", "fields": {
        "k": {"type": "n", "optional": true}, "w": {"type": "integer", IMPLIED}
      }}}}
      `.replace("IMPLIED", each(`"default": 1`, `"in": "", "fixed": 1`))
  )

  empty = json.from_members([])
  expect schema.examine(schema.read(buried(limit - 2, empty), "1")).suitable == ["1"]
  expect schema.read(buried(limit - 1, empty), "1") fails InvalidDocument {
    place: "",
    reason: too_deep,
  }
}
