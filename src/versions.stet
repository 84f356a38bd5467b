// A format's versions, and the sets of them that a schema's annotations name.

import json
import ./problems { mistake_at }

// A position in the schema's list of versions, where the oldest is 0.
pub type Version = Size

// The list ends at the newest member, so each set has just one form.
pub type VersionSet { members: List<Bool> } where members.last() != some(false)

fn VersionSet.of(take members: List<Bool>) -> VersionSet {
  members.truncate(members.find_last_where(is_member => is_member).map(last => last + 1) else 0)
  VersionSet { members }
}

pub fn VersionSet.all(names: [Text]) -> VersionSet {
  VersionSet { members: List.filled(names.size, true) }
}

pub fn VersionSet.empty() -> VersionSet { VersionSet { members: [] } }

pub fn VersionSet.is_empty(self) -> Bool { @members.is_empty() }

pub fn VersionSet.has(self, version: Version) -> Bool {
  version < @members.size and @members[version]
}

// Whether it has a version from `start` up to `end`, which isn't included.
pub fn VersionSet.has_any_in(self, start: Int, end: Int) -> Bool {
  claim result == any version: Version { start <= version < end and @has(version) }

  for version, is_member in @members {
    if is_member and start <= version < end { return true }
  }

  false
}

pub fn VersionSet.add(edit self, version: Version) {
  claim every other: Version { @has(other) == (other == version or (old self).has(other)) }

  @members.grow_to(version + 1, false)
  @members[version] = true
}

pub fn VersionSet.add_all(edit self, other: VersionSet) {
  claim every version: Version {
    @has(version) == (other.has(version) or (old self).has(version))
  }

  @members.grow_to(other.members.size, false)
  for version, is_member in other.members {
    if is_member { @members[version] = true }
  }
}

pub fn VersionSet.list(self) -> List<Version> {
  var list = List<Version>()
  for version, is_member in @members {
    if is_member { list.push(version) }
  }

  list
}

// Returns the rest of the versions that have these names.
pub fn VersionSet.opposite(self, names: [Text]) -> VersionSet {
  VersionSet.of(List.filled_by(names.size, version => not @has(version)))
}

pub fn VersionSet.overlaps(self, other: VersionSet) -> Bool {
  @list().any(version => other.has(version))
}

// Reads the list of a format's versions. Their order is the list's, and not their spelling's.
pub fn read_names(node: json.Node) -> List<Text> {
  var names = List<Text>()
  for item in node.items() {
    name = item.text()
    if not is_unambiguous(name) {
      fail mistake_at(item, `can't be blank, have "," or "..", or begin or end with "." or a space`)
    }

    if names.has(name) { fail mistake_at(item, "repeats version {name}") }
    names.push(name)
  }

  if names.is_empty() { fail mistake_at(node, "needs at least one version") }
  names
}

// Whether a set that has this name in it can be read in only one way.
fn is_unambiguous(name: Str) -> Bool {
  not name.is_blank()
    and name == name.trim()
    and not name.has(',')
    and not name.contains("..")
    and not name.starts_with(".")
    and not name.ends_with(".")
}

// Returns the versions that have the thing at `node`, which are all of them unless it says.
pub fn read_in(names: [Text], node: json.Node) -> VersionSet {
  set = node.get("in") else return VersionSet.all(names)
  parse_set(names, set.text(), set)
}

// Reads a set such as "..1.1, 2.0, 3.0..". A range includes both its ends, and a blank text is the
// empty set. A mistake is reported at `node`.
pub fn parse_set(names: [Text], text: Str, node: json.Node) -> VersionSet {
  if text.is_blank() { return VersionSet.empty() }

  var members = List.filled(names.size, false)
  for part in text.split(',') {
    (first, last) = parse_range(names, part.trim(), node)
    if first > last {
      fail mistake_at(node, "the range {part.trim()} runs from newer to older")
    }

    for version in first..=last { members[version] = true }
  }

  VersionSet.of(members)
}

fn parse_range(names: [Text], text: Str, node: json.Node) -> (Int, Int) {
  (start, rest) = text.cut_text("..")
  end = rest else {
    only = position_of(names, text, node)
    return (only, only)
  }

  first = if start.is_blank() { 0 } else { position_of(names, start.trim(), node) }
  last = if end.is_blank() { names.size - 1 } else { position_of(names, end.trim(), node) }
  (first, last)
}

fn position_of(names: [Text], name: Str, node: json.Node) -> Version {
  names.find_where(each => each == name)
    else fail mistake_at(node, "{json.quote(name)} isn't one of the versions")
}
