import oldestfit { Schema }
import ./helpers { fits, obstacles }

const outline = `
  {
    "versions": ["1", "2", "3"],
    "root": {"type": "topic"},
    "types": {
      "topic": {"type": "object", "fields": {
        "color": {"type": "color", "default": "black"},
        "below": {"type": "list", "items": {"type": "topic"}, "default": []},
        "next": {"type": "topic", "optional": true}
      }},
      "color": {"type": "choice", "choices": ["black", {"value": "red", "in": "2"}]}
    }
  }
  `

test "a type can contain itself" {
  schema = Schema.parse(outline)
  document =
    `{"color": "black", "below": [{"color": "black", "below": [{"color": "red", "below": []}]}]}`
  expect fits(schema, document) == "2"
  expect obstacles(schema, document, "3") == [`/below/0/below/0/color can't be "red" (color "red")`]
}
