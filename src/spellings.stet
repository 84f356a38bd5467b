// How one version's files spell what a document calls by the schema's names.

import ./model { Choice, TypeId, Value }
import ./versions { Version }

// Only the types that the version spells differently are listed, so `Spellings {}` is a document's.
// A variant is listed under `choices`, with its cases' names as texts.
pub data Spellings { choices: Map<TypeId, Renames> = Map(), fields: Map<TypeId, Layout> = Map() }

pub fn Spellings.spelling_of(self, id: TypeId, choice: Value) -> read Value {
  if @choices.get(id) is some(renames) { renames.spelling_of(choice) } else { choice }
}

pub fn Spellings.meaning_of(self, id: TypeId, take spelling: Value) -> Value? {
  if @choices.get(id) is some(renames) { renames.meaning_of(spelling) } else { spelling }
}

// Returns the spellings of those of these choices that a file can name.
pub fn Spellings.spell_all(self, id: TypeId, choices: [Value]) -> List<Value> {
  choices
    .filter(choice => @meaning_of(id, @spelling_of(id, choice)) == choice)
    .map(choice => @spelling_of(id, choice))
}

// The choices of one type that a version respells, in both directions.
pub type Renames { spellings: Map<Value, Value>, meanings: Map<Value, Value> }

// A choice that's respelled, and another of the version's that has the same spelling.
pub data SameSpelling { choice: Value, other: Value }

pub fn Renames.new(
  choices: Map<Value, Choice>,
  version: Version,
  take spellings: Map<Value, Value>,
) -> Renames fails SameSpelling {
  spec given = old spellings

  // Each of the version's choices is read back as itself, however the spellings were traded.
  claim if succeeds {
    every choice, details in choices {
      if details.allowed_in.has(version) {
        result.meaning_of(result.spelling_of(choice)) == some(choice)
      }
    }
  }

  // A choice is written as it was declared, and no other spelling is read as that choice.
  claim if succeeds {
    every choice: Value {
      result.spelling_of(choice) == (given.get(choice) else choice)
    }
  }

  claim if succeeds {
    every spelling: Value {
      if result.meaning_of(spelling) is some(choice) { result.spelling_of(choice) == spelling }
    }
  }

  // It only refuses two choices that are spelled alike.
  claim if fails SameSpelling(e) {
    e.choice != e.other
      and given.get(e.choice) == some(given.get(e.other) else e.other)
      and (given.has(e.other)
        or choices.get(e.other) is some(other) and other.allowed_in.has(version))
  }

  var meanings = Map<Value, Value>()
  for choice, spelling in spellings {
    invariant every saved, done in meanings {
      spellings.get(done) == some(saved) and not _rest.has(done)
    }

    invariant every done, saved in spellings {
      if not _rest.has(done) {
        meanings.get(saved) == some(done)
          and (spellings.has(saved)
            or not (choices.get(saved) is some(other) and other.allowed_in.has(version)))
      }
    }

    if meanings.get(spelling) is some(other) { fail SameSpelling { choice, other } }
    if choices.get(spelling) is some(other)
        and other.allowed_in.has(version)
        and not spellings.has(spelling) {
      fail SameSpelling { choice, other: spelling }
    }

    meanings[spelling] = choice
  }

  Renames { spellings, meanings }
}

fn Renames.spelling_of(self, choice: Value) -> read Value { @spellings.get(choice) else choice }

// Returns none for the schema's name of a choice that's respelled, unless another has taken it.
fn Renames.meaning_of(self, take spelling: Value) -> Value? {
  if @meanings.get(spelling) is some(choice) { return choice }
  if @spellings.has(spelling) { none } else { spelling }
}

// Where a version's files keep the fields of one object. A path is the names of any groups,
// outermost first, and then the name of a member.
pub type Layout { pub readonly paths: List<List<Text>>, members: Map<List<Text>, Member> }

// Each has a field's position. A group has that of the first field inside it.
pub type Member = field(Size) | group(Size)

// Two of a version's fields, of which one has the path of the other or of a group around it.
pub data SamePath { earlier: Size, later: Size }

// Takes each field's path, and whether the version has that field.
pub fn Layout.new(take paths: List<List<Text>>, is_present: [Bool]) -> Layout fails SamePath {
  require paths.size == is_present.size
  spec given = old paths

  // The path of each of the version's fields leads through groups, and back to that field.
  claim if succeeds { result.paths == given }
  claim if succeeds {
    every at, path in given {
      if is_present[at] { leads_to(result.members, path, at) }
    }
  }

  // No other path is read as a field, or as a group.
  claim if succeeds { has_only(result.members, given, is_present, given.size) }

  // It only refuses two of the version's fields, of which one's path begins with the other's.
  claim if fails SamePath(e) {
    e.earlier < e.later < given.size
      and is_present[e.earlier]
      and is_present[e.later]
      and (begins(given[e.earlier], given[e.later]) or begins(given[e.later], given[e.earlier]))
  }

  var members = Map<List<Text>, Member>()
  for at, path in paths {
    invariant every done in 0..at {
      if is_present[done] { leads_to(members, paths[done], done) }
    }

    invariant has_only(members, paths, is_present, at)
    invariant every _, member in members {
      if member is :field(done) { is_present[done] }
    }

    if not is_present[at] { continue }
    for size in 1..path.size {
      invariant every done in 0..at {
        if is_present[done] { leads_to(members, paths[done], done) }
      }

      invariant every shorter in 1..size { members.get(path[..shorter]) is some(:group(_)) }
      invariant has_only(members, paths, is_present, at + 1)
      invariant every key, member in members {
        match member {
          :field(done) => done < at and is_present[done]
          :group(done) => done < at or key.size < path.size
        }
      }

      if members.get_or_insert(path[..size], :group(at)) is :field(earlier) {
        fail SamePath { earlier, later: at }
      }
    }

    if members.get(path) is some(:field(earlier) | :group(earlier)) {
      fail SamePath { earlier, later: at }
    }

    members[path] = :field(at)
  }

  // A field that the version lacks only keeps its name if nothing else has taken it.
  for at, path in paths {
    invariant every done, other in paths {
      if is_present[done] { leads_to(members, other, done) }
    }

    invariant has_only(members, paths, is_present, paths.size)

    if not is_present[at] and not members.has(path) { members[path] = :field(at) }
  }

  Layout { paths, members }
}

pub fn Layout.member_at(self, path: [Text]) -> Member? { @members.get(path) }

spec fn begins(path: [Text], start: [Text]) -> Bool {
  start.size <= path.size and path[..start.size] == start
}

spec fn leads_to(members: Map<List<Text>, Member>, path: [Text], at: Size) -> Bool {
  members.get(path) is some(:field(found))
    and found == at
    and every size in 1..path.size { members.get(path[..size]) is some(:group(_)) }
}

// Whether each member is one of the first `count` fields, or a group around one that's present.
spec fn has_only(
  members: Map<List<Text>, Member>,
  paths: [List<Text>],
  is_present: [Bool],
  count: Int,
) -> Bool {
  count <= paths.size and paths.size == is_present.size and every path, member in members {
    match member {
      :field(at) => at < count and paths[at] == path
      :group(at) =>
        at < count and is_present[at] and path.size < paths[at].size and begins(paths[at], path)
    }
  }
}
