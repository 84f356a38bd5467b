// A schema and a document, in the form that the rest of the package works on.

import decimal { Unbounded }
import ./bounds { Bound }
import ./conditions { Condition }
import ./field_values { FieldValues }
import ./spellings { Spellings }
import ./units { Units }
import ./versions { Version, VersionSet }

// A document, or a part of one. Each meaning has just one Value, so `==` ignores how numbers were
// spelled and the order that members came in. A field that has no value has no entry in its object,
// and is `none` wherever it's looked up.
pub type Value =
  | null
  | bool(Bool)
  | number(Unbounded)
  | text(Text)
  | list(List<Value>)
  | map(keys: List<Text>, items: List<Value>)  // Sorted by key.
  | object(FieldValues)
  | case(Size, Value)  // Which of a variant's cases it is, and that case's object.

// A position in a Model's types.
pub type TypeId = Size

pub data Model {
  versions: List<Text>,
  types: List<Type>,
  root: TypeId,
  // One for each version. They only matter where a file is converted to or from JSON.
  spellings: List<Spellings> = [],
}

pub fn Model.fields_of(self, id: TypeId) -> [Field] {
  :object(fields) = @types[id].kind else panic("only an object has fields")
  fields
}

const no_spellings = Spellings {}

// Returns the spellings of this version's files. A document has no version, and no spellings.
pub fn Model.spellings_in(self, version: Version?) -> read Spellings {
  if version is some(at) { @spellings[at] } else { no_spellings }
}

// Returns the units that this version's files keep a number in, unless they're the document's.
pub fn Model.units_in(self, version: Version?, id: TypeId) -> read Units? {
  @types[id].units.get(try version)
}

pub data Type {
  kind: Kind,
  limits: List<Limit> = [],
  combinations: List<Combination> = [],
  units: Map<Version, Units> = Map(),  // Only a number has any.
  is_case: Bool = false,               // Whether it's the object of one of a variant's cases.
}

pub type Kind =
  | boolean
  | integer
  | number
  | text
  | choice(Map<Value, Choice>)  // Each value is null, a Bool, a number or a text.
  | list(TypeId)
  | map(TypeId)
  | object(List<Field>)
  | variant(List<Case>)

// A case's type is an object. It has the tag, which is a choice of just the case's name, then the
// fields that all the variant's cases share, and then its own.
pub data Case {
  name: Text,
  choice: Choice,
  type_id: TypeId,
  own_start: Size,  // Where its own fields start.
}

const tag_position = 0

// Returns the tag among the fields of a case's object.
pub fn Model.tag_of(self, case_id: TypeId) -> read Field { @fields_of(case_id)[tag_position] }

// Returns the tag's name in this version's files. It's the same in every case, and has no group.
pub fn Model.tag_name_in(self, version: Version?, cases: [Case]) -> Str {
  id = cases[0].type_id
  layout = @spellings_in(version).fields.get(id) else return @tag_of(id).name
  layout.paths[tag_position][0]
}

pub data Limit { bound: Bound, feature: Text, applies_in: VersionSet }

// A value uses the combination if it meets all the conditions.
pub data Combination { conditions: List<Condition>, feature: Text, allowed_in: VersionSet }

pub data Choice { feature: Text, allowed_in: VersionSet }

pub data Field {
  name: Text,
  step: Text,  // The name as a step of a JSON Pointer.
  feature: Text,
  type_id: TypeId,
  stored_in: VersionSet,
  implied: List<Implied>,  // One for each version.
}

// What a file means by leaving a field out. It mustn't leave out one that's `required`.
pub type Implied = required | no_value | value(Value)

// Returns the value that a file of this version gives the field by leaving it out, if it gives one.
pub fn Field.implied_value(self, version: Version) -> read Value? {
  if @implied[version] is :value(value) { value } else { none }
}

// Whether a file of this version may leave the field out, and so gives it exactly this value.
pub fn Field.implies(self, version: Version, value: Value) -> Bool {
  version < @implied.size and @implied[version] is :value(meant) and meant == value
}

// Whether a file of this version may leave the field out, and so gives it no value.
pub fn Field.implies_no_value(self, version: Version) -> Bool {
  version < @implied.size and @implied[version] is :no_value
}
