// Sums up a document's obstacles by the features that they belong to.

import ./obstacle { Obstacle }
import ./versions { Version, VersionSet }

// For each feature, the versions that it blocks, and those that lack a field or a case around it.
// `count` versions have been recorded.
pub type Blockers { features: Map<Text, Standing> = Map(), pub readonly count: Size = 0 }

data Standing { blocked: VersionSet = VersionSet.empty(), hidden: VersionSet = VersionSet.empty() }

pub spec fn Blockers.blocks(self, feature: Text, version: Version) -> Bool {
  @features.get(feature) is some(standing) and standing.blocked.has(version)
}

pub spec fn Blockers.hides(self, feature: Text, version: Version) -> Bool {
  @features.get(feature) is some(standing) and standing.hidden.has(version)
}

pub fn Blockers.new() -> Blockers { Blockers {} }

// Records the next version's obstacles.
pub fn Blockers.record(edit self, obstacles: [Obstacle]) {
  claim @count == old @count + 1
  claim every feature: Text, version: Version {
    @blocks(feature, version)
      == ((old self).blocks(feature, version)
        or (version == old @count and any obstacle in obstacles { obstacle.feature == feature }))
  }

  claim every feature: Text, version: Version {
    @hides(feature, version)
      == ((old self).hides(feature, version) or any obstacle in obstacles {
        obstacle.feature == feature and obstacle.hidden_in.has(version)
      })
  }

  for obstacle in obstacles {
    edit standing = @features.get_or_insert(obstacle.feature, Standing {})
    standing.blocked.add(@count)
    standing.hidden.add_all(obstacle.hidden_in)
  }

  @count += 1
}

// Returns the features that block a version before the oldest suitable one, and those that block a
// version after it. If none is suitable, each feature counts from the first that allows it.
pub fn Blockers.split(self, oldest: Version?) -> (List<Text>, List<Text>) {
  proved require if oldest is some(version) { version < @count }
  claim every feature: Text { result.0.has(feature) == @forces_newer(feature, oldest) }
  claim every feature: Text { result.1.has(feature) == @rules_out_later(feature, oldest) }
  claim result.0.all_distinct(feature => feature) and result.1.all_distinct(feature => feature)

  var before = List<Text>(), after = List<Text>()
  for feature, _ in @features {
    (is_before, is_after) = @sides(feature, oldest)
    if is_before { before.push(feature) }
    if is_after { after.push(feature) }
  }

  (before, after)
}

fn Blockers.sides(self, feature: Text, oldest: Version?) -> (Bool, Bool) {
  proved require @features.has(feature), if oldest is some(version) { version < @count }
  claim result.0 == @forces_newer(feature, oldest)
  claim result.1 == @rules_out_later(feature, oldest)

  standing = @features[feature]
  pivot = oldest else standing.first_allowing(@count)
  (standing.blocked.has_any_in(0, pivot), standing.blocked.has_any_in(pivot + 1, @count))
}

pub spec fn Blockers.forces_newer(self, feature: Text, oldest: Version?) -> Bool {
  any version in 0..@count {
    @blocks(feature, version)
      and every older in 0..=version { not @counts_from(feature, oldest, older) }
  }
}

pub spec fn Blockers.rules_out_later(self, feature: Text, oldest: Version?) -> Bool {
  any version in 0..@count {
    @blocks(feature, version) and any older in 0..version { @counts_from(feature, oldest, older) }
  }
}

pub spec fn Blockers.counts_from(self, feature: Text, oldest: Version?, version: Version) -> Bool {
  if oldest is some(pivot) { return version == pivot }
  not @blocks(feature, version)
    and (not @hides(feature, version)
      or every other in 0..@count { @blocks(feature, other) or @hides(feature, other) })
}

// Returns `count` if the feature blocks every version. A version in which it's hidden may not allow
// it at all, so that one only counts if no other does.
fn Standing.first_allowing(self, count: Size) -> Version {
  claim result <= count
  claim if any version in 0..count { not @blocked.has(version) and not @hidden.has(version) } {
    not @blocked.has(result)
      and not @hidden.has(result)
      and result < count
      and every older in 0..result { @blocked.has(older) or @hidden.has(older) }
  } else {
    (result == count or not @blocked.has(result))
      and every older in 0..result { @blocked.has(older) }
  }

  for version in 0..count {
    if not @blocked.has(version) and not @hidden.has(version) { return version }
  }

  for version in 0..count {
    if not @blocked.has(version) { return version }
  }

  count
}
