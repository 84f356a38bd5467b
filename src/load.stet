// Reads a schema from its JSON. README.md describes the notation.

import json { Node }
import ./model { Field, Kind, Model, Type, TypeId, Value }
import ./places
import ./problems { InvalidSchema, mistake_at }
import ./versions { VersionSet }

pub fn load(source: [u8]) -> Model {
  read_model(json.parse(source).root()) catch json.Error(e) {
    fail InvalidSchema { place: e.path, reason: "{e.reason}" }
  }
}

type Loader { versions: List<Text>, types: List<Type> = [] }

fn read_model(schema: Node) -> Model {
  schema.deny_unknown_names(["versions", "root"])
  var loader = Loader { versions: versions.read_names(schema.at("versions")) }
  root = loader.add_type(schema.at("root"), "", [])
  Model { versions: loader.versions, types: loader.types, root }
}

const field_keys: List<Str> = ["in", "feature", "optional"]

// The label names the type's features where the schema doesn't. A field and its type share one JSON
// object, so `other_keys` has the keys that the caller reads.
fn Loader.add_type(edit self, node: Node, label: Str, other_keys: [Str]) -> TypeId {
  var keys = other_keys + ["type"]
  kind: Kind = match node.at("type").text() {
    "boolean" => :boolean
    "integer" => :integer
    "number" => :number
    "text" => :text
    "object" => {
      keys.push("fields")
      :object(@read_fields(node.at("fields"), label))
    }
    else => fail mistake_at(node.at("type"), "isn't a type")
  }

  node.deny_unknown_names(keys)
  @types.push(Type { kind })
  @types.size - 1
}

fn Loader.read_fields(edit self, node: Node, owner: Str) -> List<Field> {
  var fields = List<Field>()
  for member in node.entries() { fields.push(@read_field(member.name, member.value, owner)) }
  fields
}

fn Loader.read_field(edit self, name: Str, node: Node, owner: Str) -> Field {
  label = if owner.is_empty() { "{name}" } else { "{owner}.{name}" }
  stored_in = @read_in(node)
  optional_in = @read_optional(node.at("optional"))
  Field {
    name,
    step: places.step_to(name),
    feature: read_feature(node, label),
    type_id: @add_type(node, label, field_keys),
    implied: List.filled_by(@versions.size, version => {
      if stored_in.has(version) and not optional_in.has(version) {
        none
      } else {
        some(Value.absent)
      }
    }),
    stored_in,
  }
}

fn Loader.read_optional(self, node: Node) -> VersionSet {
  match node.value() {
    :missing | :bool(false) => VersionSet.empty()
    :bool(true) => VersionSet.all(@versions)
    :text(set) => versions.parse_set(@versions, set, node)
    else => fail mistake_at(node, "must be true, false or a set of versions")
  }
}

// Returns the versions that have the thing at `node`, which are all of them unless it says.
fn Loader.read_in(self, node: Node) -> VersionSet {
  set = node.get("in") else return VersionSet.all(@versions)
  versions.parse_set(@versions, set.text(), set)
}

fn read_feature(node: Node, label: Str) -> Text { node.at("feature").opt_text(1) else label }
