// Reads what a schema gives for just some of its versions, as in `{"..1.1": 72, "2.0..": 96}`.
// Defaults, fixed values, spellings and factors are all written that way.

import json { Node }
import ./problems { mistake_at }
import ./versions { VersionSet }

// A value in the schema, and the versions that it's for.
pub data Given { value: Node, versions: VersionSet }

pub fn Given.read(names: [Text], member: json.Member) -> Given {
  from member

  Given { value: member.value, versions: versions.parse_set(names, member.name, member.value) }
}

pub fn Given.ensure_applies(self) {
  if @versions.is_empty() { fail mistake_at(@value, "applies to no version") }
}

// What each version has at most one of. A `value` is a default or a fixed value.
pub type Subject = value | spelling | factor

// The versions that have been given their one `subject`. Only those in `present_in` may have one.
pub type Taken { subject: Subject, names: [Text], present_in: VersionSet, versions: VersionSet }

pub fn Taken.new(subject: Subject, names: [Text], take present_in: VersionSet) -> Taken {
  Taken { subject, names, present_in, versions: VersionSet.empty() }
}

pub fn Taken.add(edit self, given: Given) {
  for version in given.versions.list() {
    name = @names[version]
    if @versions.has(version) {
      which = if @subject == :value { "one of its versions" } else { "version {name}" }
      fail mistake_at(given.value, "is a second {@subject.name} for {which}")
    }

    if not @present_in.has(version) {
      fail mistake_at(given.value, "is for version {name}, which \"in\" leaves out")
    }
  }

  @versions.add_all(given.versions)
}

// Returns each spelling or factor in an annotation. `present_in` is the thing's own `in`.
pub fn read_all(
  subject: Subject,
  names: [Text],
  annotation: Node,
  present_in: VersionSet,
) -> List<Given> {
  from annotation

  var found = List<Given>(), taken = Taken(subject, names, present_in)
  for member in annotation.entries() {
    given = Given.read(names, member)
    given.ensure_applies()
    taken.add(given)
    found.push(given)
  }

  found
}
