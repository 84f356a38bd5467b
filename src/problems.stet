// The ways in which the package refuses what it's given.

import json

// A mistake in a schema. The place is a path in its JSON, such as `root.fields.width.in`.
pub data InvalidSchema { place: Text, reason: Text }

pub InvalidSchema is Shown {
  fn text(self) -> Text {
    if @place.is_empty() { "the schema: {@reason}" } else { "the schema's {@place}: {@reason}" }
  }
}

pub fn mistake_at(node: json.Node, reason: Str) -> InvalidSchema {
  InvalidSchema { place: node.error("is wrong").path, reason }
}
