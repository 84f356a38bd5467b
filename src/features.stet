// Sums up a document's obstacles by the features that they belong to.

import ./obstacle { Obstacle }
import ./versions { Version }

// For each feature, the versions that it blocks, oldest first.
pub data Blockers { blocked: Map<Text, List<Version>> = Map() }

// Versions have to be recorded oldest first.
pub fn Blockers.record(edit self, version: Version, obstacles: [Obstacle]) {
  for obstacle in obstacles {
    edit versions = @blocked.get_or_insert(obstacle.feature, [])
    if versions.last() != version { versions.push(version) }
  }
}

// Returns the features that block a version before the oldest suitable one, and those that block a
// version after it. If none is suitable, each feature counts from the first that it doesn't block.
pub fn Blockers.split(self, oldest: Version?) -> (List<Text>, List<Text>) {
  var before = List<Text>(), after = List<Text>()
  for feature, versions in @blocked {
    pivot = oldest else first_not_in(versions)
    if versions.any(version => version < pivot) { before.push(feature) }
    if versions.any(version => version > pivot) { after.push(feature) }
  }

  (before, after)
}

fn first_not_in(ascending: [Version]) -> Version {
  for position, version in ascending {
    if version != position { return position }
  }

  ascending.size
}
