// Reads a schema's `saved_as` annotations, and refuses those that would make a file ambiguous.

import json { Node }
import ./by_version
import ./encoding { encode_scalar }
import ./load_scalars { read_scalar }
import ./model { Case, Choice, Model, TypeId, Value }
import ./problems { InvalidSchema, mistake_at }
import ./spellings { Layout, Renames, SamePath, SameSpelling, Spellings }
import ./versions { Version }

// Adds one type's spellings to those of each version, given the JSON that defines the type.
pub fn add_spellings(edit all: List<Spellings>, model: Model, id: TypeId, node: Node) {
  match model.types[id].kind {
    :choice(choices) =>
      respell_choices(edit all, model, id, choices, node.at("choices").items().list(), read_scalar)
    :object(_) => respell_fields(edit all, model, id, saved_as_in(node), none)
    :variant(cases) => respell_variant(edit all, model, id, cases, node)
    :boolean | :integer | :number | :text | :list(_) | :map(_) => {}
  }
}

// A variant's cases are respelled as choices are, and its tag as the first field of each case.
fn respell_variant(
  edit all: List<Spellings>,
  model: Model,
  id: TypeId,
  cases: [Case],
  variant: Node,
) {
  tag_saved_as = variant.get("tag_saved_as")
  if tag_saved_as is some(saved_as) {
    // Unlike another field, the tag can't be in a group, and its `in` is the variant's.
    present_in = versions.read_in(model.versions, variant)
    for given in by_version.read_all(:spelling, model.versions, saved_as, present_in) {
      _ = read_name(given.value)
    }
  }

  nodes = variant.at("cases").entries().map(member => member.value)
  names = Map.of(cases, case => (Value.text(case.name), case.choice))
  respell_choices(edit all, model, id, names, nodes, read_name)

  shared = [tag_saved_as] + saved_as_in(variant)
  for at, case in cases {
    tag_id = model.tag_of(case.type_id).type_id
    :choice(only_name) = model.types[tag_id].kind else panic("a tag is a choice")
    respell_choices(edit all, model, tag_id, only_name, [nodes[at]], read_name)
    respell_fields(edit all, model, case.type_id, (copy shared) + saved_as_in(nodes[at]), case)
  }
}

fn read_name(node: Node) -> Value {
  :text(node.as_text() else fail mistake_at(node, "must be text"))
}

// Takes the JSON of each of the choices.
fn respell_choices(
  edit all: List<Spellings>,
  model: Model,
  id: TypeId,
  choices: Map<Value, Choice>,
  nodes: [Node],
  read_spelling: fn(Node) -> Value fails InvalidSchema | json.Error,
) {
  var respelled_in = Map<Version, Map<Value, Value>>()
  for at, node in nodes {
    saved_as = node.get("saved_as") else continue
    for given in by_version.read_all(
      :spelling,
      model.versions,
      saved_as,
      choices.value_at(at).allowed_in,
    ) {
      spelling = read_spelling(given.value)
      for version in given.versions.list() {
        respelled_in.get_or_insert(version, Map())[choices.key_at(at)] = spelling
      }
    }
  }

  for version, respelled in respelled_in {
    all[version].choices[id] = Renames(choices, version, respelled) catch SameSpelling(e) {
      at = choices.position(e.choice) else panic("only a choice is respelled")
      fail clash(model, version, nodes[at].at("saved_as"), encode_scalar(e.other).json())
    }
  }
}

// Takes the `saved_as` of each of the object's fields, and the case that it belongs to, if any.
fn respell_fields(
  edit all: List<Spellings>,
  model: Model,
  id: TypeId,
  annotations: [Node?],
  case: read Case?,
) {
  fields = model.fields_of(id)
  var respelled_in = Map<Version, Map<Size, List<Text>>>()
  for at, annotation in annotations {
    saved_as = annotation else continue
    for given in by_version.read_all(:spelling, model.versions, saved_as, fields[at].stored_in) {
      path = read_path(given.value)
      for version in given.versions.list() { respelled_in.get_or_insert(version, Map())[at] = path }
    }
  }

  for version, respelled in respelled_in {
    // A version that lacks a case lacks the case's own fields too.
    end = if case is some(it) and not it.choice.allowed_in.has(version) {
      it.own_start
    } else {
      fields.size
    }

    is_present = List.filled_by(fields.size, at => at < end and fields[at].stored_in.has(version))
    var paths: List<List<Text>> = fields.map(field => [field.name])
    for at, path in respelled {
      if is_present[at] { paths[at] = path }
    }

    all[version].fields[id] = Layout(paths, is_present) catch SamePath(e) {
      // The tag and the shared fields only count in the cases that the version has.
      if case is some(it) and not it.choice.allowed_in.has(version) { continue }
      (at, other) = if respelled.has(e.later) { (e.later, e.earlier) } else { (e.earlier, e.later) }
      saved_as = annotations[at] else panic("the schema's own names never clash")
      fail clash(model, version, saved_as, json.quote(fields[other].name))
    }
  }
}

// Returns the `saved_as` of each field that's listed in this JSON.
fn saved_as_in(owner: Node) -> List<Node?> {
  from owner

  fields = owner.get("fields") else return []
  fields.entries().map(member => member.value.get("saved_as"))
}

const max_path_size = 4

fn read_path(node: Node) -> List<Text> {
  if node.as_text() is some(name) { return [name] }
  names = if node.as_list() is some(items) { items.map(item => item.text()) } else { [] }
  if not 1 <= names.size <= max_path_size {
    fail mistake_at(node, "must be text, or a list of 1 to {max_path_size} texts")
  }

  names
}

fn clash(model: Model, version: Version, saved_as: Node, other: Str) -> InvalidSchema {
  mistake_at(saved_as, "clashes with the spelling of {other} in version {model.versions[version]}")
}
