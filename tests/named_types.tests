import json { Tree }
import oldestfit { InvalidDocument, Schema }
import ./helpers { fits, obstacles }

const outline = `
  {
    "versions": ["1", "2", "3"],
    "root": {"type": "topic"},
    "types": {
      "topic": {"type": "object", "fields": {
        "color": {"type": "color", "default": "black"},
        "below": {"type": "list", "items": {"type": "topic"}, "default": []},
        "next": {"type": "topic", "optional": true}
      }},
      "color": {"type": "choice", "choices": ["black", {"value": "red", "in": "2"}]}
    }
  }
  `

test "a type can contain itself" {
  schema = Schema.parse(outline)
  document =
    `{"color": "black", "below": [{"color": "black", "below": [{"color": "red", "below": []}]}]}`
  expect fits(schema, document) == "2"
  expect obstacles(schema, document, "3") == [`/below/0/below/0/color can't be "red" (color "red")`]
}

// Returns a document with this many levels, counting the values in its last topic.
fn chain(levels: Int) -> Tree {
  topic = json.parse(`{"color": "red", "below": []}`).tree()
  var tree = copy topic
  for _ in 2..levels {
    var outer = copy topic
    _ = outer.put("next", tree)
    tree = outer
  }

  tree
}

test "a document is examined to 250 levels, and a deeper one is refused" {
  schema = Schema.parse(outline)
  report = schema.examine(chain(250))
  expect report.suitable == ["2"] and report.obstacles("1").size == 249
  expect schema.read(report.write("2"), "2").json() == chain(250).json()
  expect schema.examine(chain(251)) fails InvalidDocument {
    place: "",
    reason: "is nested more than 250 levels deep",
  }
}
