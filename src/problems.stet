// The ways in which the package refuses what it's given.

import json
import ./obstacle { Obstacle }
import ./places

// A mistake in a schema. The place is a path in its JSON, such as `root.fields.width.in`.
pub data InvalidSchema { place: Text, reason: Text }

pub InvalidSchema is Shown {
  fn text(self) -> Text {
    if @place.is_empty() { "the schema: {@reason}" } else { "the schema's {@place}: {@reason}" }
  }
}

pub fn mistake_at(node: json.Node, reason: Str) -> InvalidSchema {
  InvalidSchema { place: path_of(node), reason }
}

// A Node only tells its path through an error.
pub fn path_of(node: json.Node) -> Text { node.error("is wrong").path }

// A document that doesn't have its schema's shape, whatever the version. The place is a JSON
// Pointer, such as `/layers/0/name`.
pub data InvalidDocument { place: Text, reason: Text }

pub InvalidDocument is Shown {
  fn text(self) -> Text { "{places.shown(@place)} {@reason}" }
}

// A refusal starts with an empty place, and gains a step at each level that it passes up through.
pub fn refusal(reason: Str) -> InvalidDocument { InvalidDocument { place: "", reason } }

// A name that isn't in the schema's list of versions.
pub data UnknownVersion { name: Text }

pub UnknownVersion is Shown {
  fn text(self) -> Text { "the schema has no version {json.quote(@name)}" }
}

// A version was asked to read or write a document that it can't hold.
pub data DoesNotFit { version: Text, obstacles: List<Obstacle> }

pub DoesNotFit is Shown {
  fn text(self) -> Text {
    first = @obstacles.first() else return "version {@version} can't hold the document"
    others = if @obstacles.size > 1 { ", and {@obstacles.size - 1} more" } else { "" }
    "in version {@version}, {first}{others}"
  }
}
