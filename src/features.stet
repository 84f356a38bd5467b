// Sums up a document's obstacles by the features that they belong to.

import ./obstacle { Obstacle }
import ./versions { Version }

// For each feature, the versions that it blocks, oldest first. `count` versions have been recorded.
pub type Blockers { blocked: Map<Text, List<Version>> = Map(), pub readonly count: Size = 0 }
  claim every _, versions in @blocked { is_ascending(versions) and versions.all(v => v < @count) }

pub spec fn Blockers.blocks(self, feature: Text, version: Version) -> Bool {
  @blocked.get(feature) is some(versions) and versions.has(version)
}

pub fn Blockers.new() -> Blockers { Blockers {} }

// Records the next version's obstacles.
pub fn Blockers.record(edit self, obstacles: [Obstacle]) {
  claim @count == old @count + 1
  claim every feature: Text, version: Version {
    @blocks(feature, version)
      == if version == old @count {
        any obstacle in obstacles { obstacle.feature == feature }
      } else {
        (old self).blocks(feature, version)
      }
  }

  version = @count
  @count += 1
  for obstacle in obstacles {
    edit versions = @blocked.get_or_insert(obstacle.feature, [])
    if versions.last() != version { versions.push(version) }
  }
}

// Returns the features that block a version before the oldest suitable one, and those that block a
// version after it. If none is suitable, each feature counts from the first that it doesn't block.
pub fn Blockers.split(self, oldest: Version?) -> (List<Text>, List<Text>) {
  claim every feature: Text { result.0.has(feature) == @forces_newer(feature, oldest) }
  claim every feature: Text { result.1.has(feature) == @rules_out_later(feature, oldest) }
  claim result.0.all_distinct(feature => feature) and result.1.all_distinct(feature => feature)

  var before = List<Text>(), after = List<Text>()
  for feature, versions in @blocked {
    pivot = oldest else first_not_in(versions)
    if versions.any(version => version < pivot) { before.push(feature) }
    if versions.any(version => version > pivot) { after.push(feature) }
  }

  (before, after)
}

pub spec fn Blockers.forces_newer(self, feature: Text, oldest: Version?) -> Bool {
  pivot = oldest else return @blocks(feature, 0)
  any version in 0..pivot { @blocks(feature, version) }
}

pub spec fn Blockers.rules_out_later(self, feature: Text, oldest: Version?) -> Bool {
  any version in 0..@count {
    @blocks(feature, version)
      and if oldest is some(pivot) {
        version > pivot
      } else {
        any older in 0..version { not @blocks(feature, older) }
      }
  }
}

spec fn is_ascending(versions: [Version]) -> Bool {
  every later in 0..versions.size {
    every earlier in 0..later { versions[earlier] < versions[later] }
  }
}

fn first_not_in(ascending: [Version]) -> Version {
  proved require is_ascending(ascending)
  claim not ascending.has(result) and every older in 0..result { ascending.has(older) }

  for position, version in ascending {
    if version != position { return position }
  }

  ascending.size
}
