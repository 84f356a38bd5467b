// How one version's files spell what a document calls by the schema's names.

import ./model { Choice, TypeId, Value }
import ./versions { Version }

// Only the types that the version spells differently are listed, so `Spellings {}` is a document's.
// A variant is listed under `choices`, with its cases' names as texts.
pub data Spellings { choices: Map<TypeId, Renames> = Map(), fields: Map<TypeId, Layout> = Map() }

pub fn Spellings.spelling_of(self, id: TypeId, choice: Value) -> read Value {
  if @choices.get(id) is some(renames) { renames.spelling_of(choice) } else { choice }
}

pub fn Spellings.meaning_of(self, id: TypeId, take spelling: Value) -> Value? {
  if @choices.get(id) is some(renames) { renames.meaning_of(spelling) } else { spelling }
}

// Returns the spellings of those of these choices that a file can name.
pub fn Spellings.spell_all(self, id: TypeId, choices: [Value]) -> List<Value> {
  choices
    .filter(choice => @meaning_of(id, @spelling_of(id, choice)) == choice)
    .map(choice => @spelling_of(id, choice))
}

// The choices of one type that a version respells, in both directions.
pub type Renames { spellings: Map<Value, Value>, meanings: Map<Value, Value> }

// A choice that's respelled, and another of the version's that has the same spelling.
pub data SameSpelling { choice: Value, other: Value }

pub fn Renames.new(
  choices: Map<Value, Choice>,
  version: Version,
  take spellings: Map<Value, Value>,
) -> Renames fails SameSpelling {
  var meanings = Map<Value, Value>()
  for choice, spelling in spellings {
    if meanings.get(spelling) is some(other) { fail SameSpelling { choice, other } }
    if choices.get(spelling) is some(other)
        and other.allowed_in.has(version)
        and not spellings.has(spelling) {
      fail SameSpelling { choice, other: spelling }
    }

    meanings[spelling] = choice
  }

  Renames { spellings, meanings }
}

fn Renames.spelling_of(self, choice: Value) -> read Value { @spellings.get(choice) else choice }

// Returns none for the schema's name of a choice that's respelled, unless another has taken it.
fn Renames.meaning_of(self, take spelling: Value) -> Value? {
  if @meanings.get(spelling) is some(choice) { return choice }
  if @spellings.has(spelling) { none } else { spelling }
}

// Where a version's files keep the fields of one object. A path is the names of any groups,
// outermost first, and then the name of a member.
pub type Layout { pub readonly paths: List<List<Text>>, members: Map<List<Text>, Member> }

// Each has a field's position. A group has that of the first field inside it.
pub type Member = field(Size) | group(Size)

// Two of a version's fields, of which one has the path of the other or of a group around it.
pub data SamePath { earlier: Size, later: Size }

// Takes each field's path, and whether the version has that field.
pub fn Layout.new(take paths: List<List<Text>>, is_present: [Bool]) -> Layout fails SamePath {
  require paths.size == is_present.size

  var members = Map<List<Text>, Member>()
  for at, path in paths {
    if not is_present[at] { continue }
    for size in 1..path.size {
      if members.get_or_insert(path[..size], :group(at)) is :field(earlier) {
        fail SamePath { earlier, later: at }
      }
    }

    if members.get(path) is some(:field(earlier) | :group(earlier)) {
      fail SamePath { earlier, later: at }
    }

    members[path] = :field(at)
  }

  // A field that the version lacks only keeps its name if nothing else has taken it.
  for at, path in paths {
    if not is_present[at] and not members.has(path) { members[path] = :field(at) }
  }

  Layout { paths, members }
}

pub fn Layout.member_at(self, path: [Text]) -> Member? { @members.get(path) }
