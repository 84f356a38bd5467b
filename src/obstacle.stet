// What keeps a version from holding a document.

import json { Tree }
import ./bounds { Bound }
import ./versions { VersionSet }

pub type Obstacle {
  pub readonly feature: Text,
  pub readonly reason: Reason,
  place: Text,
  // The versions that lack a field or a case around the place, so wouldn't report it.
  internal hidden_in: VersionSet = VersionSet.empty(),
}

pub type Reason =
  | unknown_field  // The version has no such field, so the value would be lost.
  | fixed(Tree)  // The version has no such field, and always behaves as if it had this value.
  | missing_value  // The field has no value, and the version has no way to say so.
  | unknown_choice(Tree)  // The version doesn't have this choice.
  | limit(Bound)  // The value is outside this bound of the version's, or finer than its units.
  // The version doesn't allow these together. There's a group of places for each of the
  // combination's conditions, and it's enough to change all the places in any one group.
  | combination(List<List<Text>>)

pub fn obstacle_at(place: Str, feature: Str, take reason: Reason) -> Obstacle {
  Obstacle { feature, reason, place }
}

// Returns the places that are at fault, as JSON Pointers into the document.
pub fn Obstacle.places(self) -> List<Text> {
  claim result.all_distinct(place => place)
  claim if @reason is :combination(groups) {
    every place: Text {
      result.has(place) == any group in groups { group.has(place) }
    }
  } else {
    result == [@place]
  }

  :combination(groups) = @reason else return [@place]
  Set.of(groups.flat_map(group => group)).keys()
}

pub Obstacle is Shown {
  fn text(self) -> Text { @words("the document") }
}

// Describes the obstacle. `whole` is what to call the value that its places start from.
internal fn Obstacle.words(self, whole: Str) -> Text {
  place = if @place.is_empty() { whole } else { @place[..] }
  problem = match @reason {
    :unknown_field => "{place} can't be stored"
    :fixed(value) => "{place} must be {value.json()}"
    :missing_value => "{place} needs a value"
    :unknown_choice(value) => "{place} can't be {value.json()}"
    :limit(bound) => "{place} must {bound.demand()}"
    :combination(groups) => "{groups.map(group => group.join(" and ")).join(" or ")} must change"
  }

  "{problem} ({@feature})"
}
