// Converts between JSON and Values. Only the shape is checked here, and not whether a version fits.
// The JSON is a document's, unless it comes with the spellings of some version's files.

import decimal { Unbounded }
import json { Tree }
import ./field_values { Entry, FieldValues }
import ./model { Case, Choice, Field, Model, TypeId, Value }
import ./numbers
import ./places
import ./problems { InvalidDocument, mistake_at, refusal }
import ./spellings { Layout, Spellings }

// Every walk over a Value recurses, so this keeps them all within the stack. JavaScript has the
// least, and Node 22 runs out at about 430 levels of variants in groups. test/depth.py tries it.
pub const max_levels = 250

const not_a_field = "isn't a field of the schema"

pub fn decode(model: Model, id: TypeId, tree: Tree, spellings: Spellings = Spellings {}) -> Value
    fails InvalidDocument {
  decode_part(model, id, tree, spellings) catch TooDeep(_) { fail too_deep() }
}

pub fn too_deep() -> InvalidDocument { refusal("is nested more than {max_levels} levels deep") }

fn decode_part(model: Model, id: TypeId, tree: Tree, spellings: Spellings) -> Value {
  max_depth max_levels

  match (model.types[id].kind, tree) {
    (:boolean, :bool(flag)) => :bool(flag)
    (:boolean, _) => fail refusal("must be true or false")
    (:integer, :number(number)) => :number(whole(numbers.from_json(number)))
    (:integer, _) => fail refusal("must be a whole number")
    (:number, :number(number)) => :number(decode_number(id, number, spellings))
    (:number, _) => fail refusal("must be a number")
    (:text, :text(text)) => :text(text)
    (:text, _) => fail refusal("must be text")
    (:choice(choices), _) => decode_choice(id, choices, tree, spellings)
    (:list(item_id), :list(trees)) => decode_list(model, item_id, trees, spellings)
    (:list(_), _) => fail refusal("must be a list")
    (:map(item_id), :object(members)) => decode_map(model, item_id, members, spellings)
    (:object(_), :object(members)) => decode_object(model, id, members, spellings)
    (:variant(tag, cases), :object(members)) =>
      decode_case(model, id, tag, cases, tree, members, spellings)
    (:map(_) | :object(_) | :variant(_, _), _) => fail refusal("must be an object")
  }
}

fn decode_number(id: TypeId, number: json.Number, spellings: Spellings) -> Unbounded {
  units = spellings.units.get(id) else return numbers.from_json(number)
  meant = units.from_file(whole(numbers.as_given(number)))
  numbers.ensure_writable(meant)
  meant
}

fn decode_choice(
  id: TypeId,
  choices: Map<Value, Choice>,
  tree: Tree,
  spellings: Spellings,
) -> Value {
  if decode_scalar(tree) is some(spelling)
      and spellings.meaning_of(id, spelling) is some(value)
      and choices.has(value) {
    return value
  }

  fail not_among(spellings.spell_all(id, choices.keys()))
}

// Reads a choice, or a value to compare with, from a schema.
pub fn read_scalar(node: json.Node) -> Value {
  if node.value() is :missing { fail mistake_at(node, "is needed") }
  value = decode_scalar(node.tree()) catch InvalidDocument(e) { fail mistake_at(node, e.reason) }

  value else fail mistake_at(node, "must be text, a number, true, false or null")
}

// Returns none for a list or an object.
fn decode_scalar(tree: Tree) -> Value? {
  match tree {
    :null => Value.null
    :bool(flag) => Value.bool(flag)
    :number(number) => Value.number(numbers.from_json(number))
    :text(text) => Value.text(text)
    :list(_) | :object(_) => none
  }
}

fn decode_list(model: Model, item_id: TypeId, trees: [Tree], spellings: Spellings) -> Value {
  var items = List<Value>()
  for at, tree in trees {
    items.push(decode_part(model, item_id, tree, spellings) catch InvalidDocument(e) {
      fail inside("/{at}", e)
    })
  }

  :list(items)
}

fn decode_map(model: Model, item_id: TypeId, members: json.Fields, spellings: Spellings) -> Value {
  var keys = List<Text>(), items = List<Value>()
  for at in List.filled_by(members.names.size, at => at).sorted_by(at => members.names[at][..]) {
    key = members.names[at]
    keys.push(key)
    items.push(decode_part(model, item_id, members.values[at], spellings) catch InvalidDocument(e) {
      fail inside(places.step_to(key), e)
    })
  }

  :map(keys, items)
}

fn decode_case(
  model: Model,
  id: TypeId,
  tag: Str,
  cases: [Case],
  tree: Tree,
  members: json.Fields,
  spellings: Spellings,
) -> Value {
  // The tag is the first field of every case, and is never in a group.
  saved_tag: Str = if spellings.fields.get(cases[0].type_id) is some(layout) {
    layout.paths[0][0]
  } else {
    tag
  }

  name = if tree.at(saved_tag).as_text() is some(given) {
    spellings.meaning_of(id, :text(given))
  } else {
    none
  }

  at = cases.find_where(case => name is some(:text(meant)) and case.name == meant) else {
    names = spellings.spell_all(id, cases.map(case => Value.text(case.name)))
    fail inside(places.step_to(saved_tag), not_among(names))
  }

  :case(at, decode_object(model, cases[at].type_id, members, spellings))
}

fn decode_object(model: Model, id: TypeId, members: json.Fields, spellings: Spellings) -> Value {
  fields = model.fields_of(id)
  var entries = List<Entry>()
  entries.reserve(members.names.size)
  if spellings.fields.get(id) is some(layout) {
    var path = List<Text>()
    decode_group(model, fields, layout, members, spellings, edit path, edit entries)
  } else {
    decode_fields(model, fields, members, spellings, edit entries)
  }

  entries.sort_by(entry => entry.at)
  :object(FieldValues(entries))
}

// Adds the values of the fields in a respelled object, or in the group at `path` inside it. A group
// is read without a call of `decode_part`, so it doesn't count as a level.
fn decode_group(
  model: Model,
  fields: [Field],
  layout: Layout,
  members: json.Fields,
  spellings: Spellings,
  edit path: List<Text>,
  edit entries: List<Entry>,
) {
  for position, name in members.names {
    path.push(name)
    {
      match (layout.member_at(path), members.values[position]) {
        (some(:field(at)), tree) =>
          entries.push(Entry { at, value: decode_part(model, fields[at].type_id, tree, spellings) })
        (some(:group(_)), :object(inner)) =>
          decode_group(model, fields, layout, inner, spellings, edit path, edit entries)
        (some(:group(_)), _) => fail refusal("must be an object")
        (none, _) => fail not_a_member(fields, path)
      }
    } catch InvalidDocument(e) {
      fail inside(places.step_to(name), e)
    }

    _ = path.pop()
  }
}

fn not_a_member(fields: [Field], path: [Text]) -> InvalidDocument {
  is_respelled = path is [name] and fields.any(field => field.name == name)
  refusal(if is_respelled { "is spelled differently in this version" } else { not_a_field })
}

fn decode_fields(
  model: Model,
  fields: [Field],
  members: json.Fields,
  spellings: Spellings,
  edit entries: List<Entry>,
) {
  for position, name in members.names {
    at = fields.find_where(field => field.name == name)
      else fail inside(places.step_to(name), refusal(not_a_field))
    tree = members.values[position]
    value = decode_part(model, fields[at].type_id, tree, spellings) catch InvalidDocument(e) {
      fail inside(fields[at].step, e)
    }

    entries.push(Entry { at, value })
  }
}

pub fn encode(model: Model, id: TypeId, value: Value, spellings: Spellings = Spellings {}) -> Tree {
  match (model.types[id].kind, value) {
    (:number, :number(number)) if spellings.units.get(id) is some(units) =>
      :number(numbers.to_json(units.to_file(number)))
    (:choice(_), _) => encode_scalar(spellings.spelling_of(id, value))
    (:list(item_id), :list(items)) =>
      :list(items.map(item => encode(model, item_id, item, spellings)))
    (:map(item_id), :map(keys, items)) => {
      json.from_members(
        List.filled_by(
          keys.size,
          at => (keys[at][..], encode(model, item_id, items[at], spellings)),
        )
      )
    }
    (:object(fields), :object(values)) => if spellings.fields.get(id) is some(layout) {
      encode_respelled(model, fields, layout, values, spellings)
    } else {
      encode_fields(model, fields, values, spellings)
    }
    (:variant(_, cases), :case(at, object)) => encode(model, cases[at].type_id, object, spellings)
    else => encode_scalar(value)
  }
}

pub fn encode_scalar(value: Value) -> Tree {
  match value {
    :null => :null
    :bool(flag) => :bool(flag)
    :number(number) => :number(numbers.to_json(number.text()))
    :text(text) => :text(text)
    else => panic("a value has the shape of the type that decoded it")
  }
}

// This and `encode_respelled` use `get`, since a plain index makes `stet prove` give up on `write`.
fn encode_fields(model: Model, fields: [Field], values: FieldValues, spellings: Spellings) -> Tree {
  var members = List<(Str, Tree)>()
  for entry in values.entries {
    field = fields.get(entry.at) else panic("an object only has its type's fields")
    members.push((field.name, encode(model, field.type_id, entry.value, spellings)))
  }

  json.from_members(members)
}

fn encode_respelled(
  model: Model,
  fields: [Field],
  layout: Layout,
  values: FieldValues,
  spellings: Spellings,
) -> Tree {
  var entries = List<([Text], Tree)>()
  for entry in values.entries {
    field = fields.get(entry.at) else panic("an object only has its type's fields")
    entries.push((layout.paths[entry.at], encode(model, field.type_id, entry.value, spellings)))
  }

  grouped(entries)
}

// Returns an object with each value at its path. A group stands where its first value would.
fn grouped(take entries: List<([Text], Tree)>) -> Tree {
  var by_name = Map<Str, List<([Text], Tree)>>()
  for (path, value) in take entries { by_name.get_or_insert(path[0], []).push((path[1..], value)) }

  var members = List<(Str, Tree)>()
  for (name, inside) in take by_name.into_list() {
    var rest = take inside

    // allow(may-not-terminate): each call takes a name off every path.
    member = if rest[0].0.is_empty() { rest.remove(0).1 } else { grouped(rest) }
    members.push((name, member))
  }

  json.from_members(members)
}

fn whole(take number: Unbounded) -> Unbounded {
  if not numbers.is_whole(number) { fail refusal("must be a whole number") }
  number
}

fn not_among(choices: [Value]) -> InvalidDocument {
  refusal("must be one of {choices.map(choice => encode_scalar(choice).json()).join(", ")}")
}

fn inside(step: Str, problem: InvalidDocument) -> InvalidDocument {
  InvalidDocument { place: "{step}{problem.place}", reason: problem.reason }
}
