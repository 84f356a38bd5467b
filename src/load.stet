// Reads a schema from its JSON. README.md describes the notation.

import json { Node }
import ./bounds
import ./by_version { Given, Taken }
import ./conditions { Test }
import ./defaults { Declared }
import ./encoding { encode_scalar }
import ./load_conditions { read_conditions }
import ./load_scalars { read_scalar }
import ./load_spellings { add_spellings }
import ./load_units { read_units }
import ./meaning { allows_what_it_implies }
import ./model {
  Case, Choice, Combination, Field, Implied, Kind, Limit, Model, Type, TypeId, Value,
}
import ./places
import ./possible { can_pass }
import ./problems { InvalidSchema, mistake_at, path_of }
import ./spellings { Spellings }
import ./versions { VersionSet }

pub fn load(source: [u8]) -> Model {
  claim if succeeds { allows_what_it_implies(result) }

  read_model(parse(source).root()) catch json.Error(e) {
    fail InvalidSchema { place: e.path, reason: "{e.reason}" }
  }
}

// `json.parse` refuses a repeated key too, but doesn't say which or where.
fn parse(source: [u8]) -> json.Doc {
  doc = json.parse_with(source, json.Options { allow_duplicates: true, keep_deeper_raw: true })
  deny_repeated_keys(doc.root())
  doc
}

fn deny_repeated_keys(node: Node) {
  // allow(may-not-terminate): each call goes deeper into the JSON, which is read to 100 levels.
  match node.value() {
    :list(items) => for item in items { deny_repeated_keys(item) }
    :object(members) => {
      var seen = Set<Str>()
      for member in members {
        if not seen.add(member.name) {
          fail mistake_at(node, "repeats the key {json.quote(member.name)}")
        }

        deny_repeated_keys(member.value)
      }
    }
    else => {}
  }
}

// The built-in types, by their names in a schema.
type BuiltIn = boolean | integer | number | text | choice | list | map | object | variant

type Loader {
  versions: List<Text>,
  named: Map<Text, TypeId> = Map(),
  types: List<Type> = [],
  declared: List<Declared> = [],
  // The JSON of each type's combinations, which can't be read until every type is known.
  combinations: List<(TypeId, Node)> = [],
  // Each type's JSON and label, for its units and its spellings.
  definitions: List<(TypeId, Node, Text)> = [],
}

fn read_model(schema: Node) -> Model {
  schema.deny_unknown_names(["versions", "types", "root"])
  var loader = Loader { versions: versions.read_names(schema.at("versions")) }
  if schema.get("types") is some(types) { loader.add_named_types(types) }
  root = loader.add_type(schema.at("root"), "", [])
  var model = Model { versions: loader.versions, types: loader.types, root }

  // Units and spellings share a pass, so that a mistake in the earlier type is the one that's
  // named.
  var spellings = List.filled(model.versions.size, Spellings {})
  for (id, node, label) in loader.definitions {
    if model.types[id].kind is :number {
      model.types[id].units = read_units(model.versions, node, label)
    }

    add_spellings(edit spellings, model, id, node)
  }

  model.spellings = spellings
  defaults.apply(edit model, loader.declared)
  for (id, node) in loader.combinations {
    combinations = loader.read_combinations(model, id, node)
    model.types[id].combinations = combinations
  }

  defaults.drop_unusable(edit model, loader.declared)
  defaults.ensure_allowed(model, loader.declared)
  model
}

const field_keys: List<Str> = [
  "in", "feature", "optional", "default", "default_by_version", "fixed", "fixed_by_version",
  "saved_as",
]

// Every name gets its id first, so that types can refer to each other and to themselves.
fn Loader.add_named_types(edit self, types: Node) {
  from types

  for member in types.entries() {
    if BuiltIn.from_name(member.name) is not none {
      fail mistake_at(member.value, "is the name of a built-in type")
    }

    id = @reserve_type()
    @named[member.name] = id
  }

  for member in types.entries() {
    id = @named.get(member.name) else panic("every name has an id")
    @define_type(id, member.value, member.name, [])
  }
}

// The label names the type's features where the schema doesn't. A field and its type share one JSON
// object, so `other_keys` has the keys that the caller reads.
fn Loader.add_type(edit self, node: Node, label: Str, other_keys: [Str]) -> TypeId {
  from node

  if @named.get(node.at("type").text()) is some(id) {
    node.deny_unknown_names(other_keys + ["type"])
    return id
  }

  id = @reserve_type()

  // allow(may-not-terminate): each call goes deeper into the JSON, which is read to 100 levels.
  @define_type(id, node, label, other_keys)
  id
}

fn Loader.define_type(edit self, id: TypeId, node: Node, label: Str, other_keys: [Str]) {
  from node

  name = node.at("type").text()
  built_in = BuiltIn.from_name(name) else {
    reason = if @named.has(name) { "must be a built-in type here" } else { "isn't a type" }
    fail mistake_at(node.at("type"), reason)
  }

  node.deny_unknown_names(other_keys + ["type", "limits"] + built_in.keys())
  kind: Kind = match built_in {
    :boolean => :boolean
    :integer => :integer
    :number => :number
    :text => :text
    :choice => :choice(@read_choices(node.at("choices"), label))
    :list => :list(@add_type(node.at("items"), "{label}[]", []))
    :map => :map(@add_type(node.at("items"), "{label}[]", []))
    :object => {
      var fields = List<Field>()
      type_ids = @add_field_types(node.at("fields"), label)
      @add_fields(edit fields, id, node.at("fields"), type_ids, label)
      :object(fields)
    }
    :variant => :variant(@read_cases(node, label))
  }

  @types[id] = Type { limits: @read_limits(node, kind, label), kind }
  @definitions.push((id, node, label))
  if node.get("combinations") is some(list) { @combinations.push((id, list)) }
}

fn BuiltIn.keys(self) -> List<Str> {
  match self {
    :boolean | :integer | :text => []
    :number => ["saved_times"]
    :choice => ["choices"]
    :list | :map => ["items"]
    :object => ["fields", "combinations"]
    :variant => ["tag", "tag_saved_as", "fields", "cases", "combinations"]
  }
}

// A type needs its id before its parts are read, so it starts as a placeholder.
fn Loader.reserve_type(edit self) -> TypeId {
  @types.push(Type { kind: :boolean })
  @types.size - 1
}

fn Loader.read_limits(self, owner: Node, kind: Kind, label: Str) -> List<Limit> {
  var limits = List<Limit>()
  entries = owner.get("limits") else return limits
  for node in entries.items() {
    found = bounds.read_bounds(node, ["in", "feature"])
    if found.is_empty() { fail mistake_at(node, `needs a bound, such as "max"`) }

    for bound in found {
      if not bound.can_measure(kind) {
        fail mistake_at(node.at(bound.kind.name), "doesn't apply to this type")
      }

      feature = read_feature(node, bound.feature_at(label))
      limits.push(Limit { bound, feature, applies_in: versions.read_in(@versions, node) })
    }
  }

  for version, name in @versions {
    kept = limits.filter(limit => limit.applies_in.has(version))
    if not can_pass(kind, kept.map(limit => Test.within(limit.bound))) {
      fail mistake_at(entries, "allow no value in version {name}")
    }
  }

  limits
}

fn Loader.read_combinations(self, model: Model, owner: TypeId, entries: Node) -> List<Combination> {
  var found = List<Combination>()
  for node in entries.items() {
    node.deny_unknown_names(["feature", "in", "when"])
    found.push(Combination {
      feature: node.at("feature").text(1),
      allowed_in: versions.parse_set(@versions, node.at("in").text(), node.at("in")),
      conditions: read_conditions(model, owner, node.at("when")),
    })
  }

  found
}

// A choice that every version has can be written as just its value.
fn Loader.read_choices(self, entries: Node, label: Str) -> Map<Value, Choice> {
  var choices = Map<Value, Choice>()
  for node in entries.items() {
    is_annotated = node.value() is :object(_)
    if is_annotated {
      node.deny_unknown_names(["value", "in", "feature", "saved_as"])
    }

    value = read_scalar(if is_annotated { node.at("value") } else { node })
    if choices.has(value) { fail mistake_at(node, "repeats a choice") }
    choices[value] = @annotate_choice(value, node, label)
  }

  if choices.is_empty() { fail mistake_at(entries, "needs at least one choice") }
  choices
}

fn Loader.annotate_choice(self, value: Value, node: Node, label: Str) -> Choice {
  feature = read_feature(node, "{label} {encode_scalar(value).json()}".trim_start())
  Choice { feature, allowed_in: versions.read_in(@versions, node) }
}

fn Loader.read_cases(edit self, variant: Node, label: Str) -> List<Case> {
  from variant

  tag = variant.at("tag").text()

  // The cases share these types. With a copy for each, variants inside them would multiply.
  shared_ids = if variant.get("fields") is some(shared) {
    @add_field_types(shared, label)
  } else {
    []
  }

  var cases = List<Case>()
  for member in variant.at("cases").entries() {
    cases.push(@read_case(variant, tag, member, shared_ids, label))
  }

  if cases.is_empty() {
    fail mistake_at(variant.at("cases"), "needs at least one case")
  }

  cases
}

fn Loader.read_case(
  edit self,
  variant: Node,
  tag: Str,
  case: json.Member,
  shared_ids: [TypeId],
  label: Str,
) -> Case {
  from case, variant

  case.value.deny_unknown_names(["in", "feature", "saved_as", "fields", "combinations"])
  id = @reserve_type()
  choice = @annotate_choice(:text(case.name), case.value, qualified(label, tag))
  var fields: List<Field> = [@tag_field(tag, case.name, choice.feature)]
  if variant.get("fields") is some(shared) {
    @add_fields(edit fields, id, shared, shared_ids, label)
  }

  own_start = fields.size
  if case.value.get("fields") is some(own) {
    own_label = qualified(label, case.name)
    own_ids = @add_field_types(own, own_label)
    @add_fields(edit fields, id, own, own_ids, own_label)
  }

  @types[id] = Type { kind: :object(fields), is_case: true }
  if case.value.get("combinations") is some(list) { @combinations.push((id, list)) }
  Case { name: case.name, choice, type_id: id, own_start }
}

// It's the case that a version may lack, so the tag is never in the way itself.
fn Loader.tag_field(edit self, tag: Str, case_name: Str, feature: Str) -> Field {
  choice = Choice { feature, allowed_in: VersionSet.all(@versions) }
  @types.push(Type { kind: :choice(Map.of_pairs([(Value.text(case_name), choice)])) })
  Field {
    name: tag,
    step: places.step_to(tag),
    feature,
    type_id: @types.size - 1,
    stored_in: VersionSet.all(@versions),
    implied: List.filled(@versions.size, Implied.required),
  }
}

// Returns the type of each field.
fn Loader.add_field_types(edit self, node: Node, label: Str) -> List<TypeId> {
  from node

  var ids = List<TypeId>()
  for member in node.entries() {
    ids.push(@add_type(member.value, qualified(label, member.name), field_keys))
  }

  ids
}

fn Loader.add_fields(
  edit self,
  edit fields: List<Field>,
  owner: TypeId,
  node: Node,
  type_ids: [TypeId],
  label: Str,
) {
  from node

  for at, member in node.entries().list() {
    if fields.any(field => field.name == member.name) {
      fail mistake_at(member.value, "is already the variant's tag or one of its shared fields")
    }

    fields.push(
      @read_field(owner, fields.size, member, type_ids[at], qualified(label, member.name))
    )
  }
}

fn qualified(label: Str, name: Str) -> Text {
  if label.is_empty() { name } else { "{label}.{name}" }
}

fn Loader.read_field(
  edit self,
  owner: TypeId,
  position: Size,
  member: json.Member,
  type_id: TypeId,
  label: Str,
) -> Field {
  node = member.value
  stored_in = versions.read_in(@versions, node)
  optional_in = @read_optional(node.at("optional"))

  var taken = Taken(:value, @versions, VersionSet.all(@versions))
  for given in @read_defaults(node, stored_in, optional_in) + @read_fixed(node, stored_in) {
    taken.add(given)
    @declared.push(Declared {
      owner,
      field: position,
      versions: given.versions,
      tree: given.value.tree(),
      place: path_of(given.value),
    })
  }

  // `defaults.apply` adds the declared values to these.
  implied = List.filled_by(@versions.size, version => {
    is_required = stored_in.has(version) and not optional_in.has(version)
    if is_required { Implied.required } else { :no_value }
  })

  name = member.name
  Field {
    name,
    step: places.step_to(name),
    feature: read_feature(node, label),
    type_id,
    stored_in,
    implied,
  }
}

fn Loader.read_defaults(
  self,
  field: Node,
  stored_in: VersionSet,
  optional_in: VersionSet,
) -> List<Given> {
  from field

  values = @read_implied(field, "default", stored_in)
  for given in values {
    if given.versions.overlaps(stored_in.opposite(@versions)) {
      fail mistake_at(given.value, `is for a version that lacks the field, which takes "fixed"`)
    }

    if given.versions.overlaps(optional_in) {
      fail mistake_at(given.value, "is for a version in which leaving the field out means no value")
    }
  }

  values
}

fn Loader.read_fixed(self, field: Node, stored_in: VersionSet) -> List<Given> {
  from field

  values = @read_implied(field, "fixed", stored_in.opposite(@versions))
  for given in values {
    if given.versions.overlaps(stored_in) {
      fail mistake_at(given.value, `is for a version that has the field, which takes "default"`)
    }
  }

  values
}

// Returns the field's values under `key`, which is for the versions in `usual`, and under
// `key`_by_version, which names its own.
fn Loader.read_implied(self, field: Node, key: Str, usual: VersionSet) -> List<Given> {
  from field

  var values = List<Given>()
  if field.get(key) is some(value) { values.push(Given { value, versions: usual }) }
  if field.get("{key}_by_version") is some(annotation) {
    for member in annotation.entries() { values.push(Given.read(@versions, member)) }
  }

  for given in values { given.ensure_applies() }
  values
}

fn Loader.read_optional(self, node: Node) -> VersionSet {
  match node.value() {
    :missing | :bool(false) => VersionSet.empty()
    :bool(true) => VersionSet.all(@versions)
    :text(set) => versions.parse_set(@versions, set, node)
    else => fail mistake_at(node, "must be true, false or a set of versions")
  }
}

fn read_feature(node: Node, label: Str) -> Text {
  if node.get("feature") is some(name) { name.text(1) } else { label }
}
