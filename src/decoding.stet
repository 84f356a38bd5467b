// Turns JSON into a Value. Only the shape is checked here, and not whether a version fits.
// The JSON is a document's, unless it comes with a version. Then it's a file, in that version's
// spellings and units.

import decimal { Unbounded }
import json { Tree }
import ./depth { max_levels, too_deep }
import ./encoding { encode_scalar }
import ./field_values { Entry, FieldValues }
import ./model { Case, Choice, Field, Model, TypeId, Value }
import ./numbers
import ./places
import ./problems { InvalidDocument, refusal }
import ./spellings { Layout, Member, Spellings }
import ./versions { Version }

pub fn decode(model: Model, id: TypeId, tree: Tree, version: Version? = none) -> Value
    fails InvalidDocument {
  decode_part(model, id, tree, version) catch TooDeep(_) { fail too_deep() }
}

fn decode_part(model: Model, id: TypeId, tree: Tree, version: Version?) -> Value {
  max_depth max_levels

  match (model.types[id].kind, tree) {
    (:boolean, :bool(flag)) => :bool(flag)
    (:boolean, _) => fail refusal("must be true or false")
    (:integer, :number(number)) => :number(whole(numbers.from_json(number)))
    (:integer, _) => fail refusal("must be a whole number")
    (:number, :number(number)) => :number(decode_number(model, id, number, version))
    (:number, _) => fail refusal("must be a number")
    (:text, :text(text)) => :text(text)
    (:text, _) => fail refusal("must be text")
    (:choice(choices), _) => decode_choice(id, choices, tree, model.spellings_in(version))
    (:list(item_id), :list(trees)) => decode_list(model, item_id, trees, version)
    (:list(_), _) => fail refusal("must be a list")
    (:map(item_id), :object(members)) => decode_map(model, item_id, members, version)
    (:object(_), :object(members)) => decode_object(model, id, members, version)
    (:variant(cases), :object(members)) => decode_case(model, id, cases, tree, members, version)
    (:map(_) | :object(_) | :variant(_), _) => fail refusal("must be an object")
  }
}

fn decode_number(model: Model, id: TypeId, number: json.Number, version: Version?) -> Unbounded {
  units = model.units_in(version, id) else return numbers.from_json(number)
  meant = units.from_file(whole(numbers.as_given(number)))
  numbers.ensure_writable(meant)
  meant
}

fn decode_choice(
  id: TypeId,
  choices: Map<Value, Choice>,
  tree: Tree,
  spellings: Spellings,
) -> Value {
  if decode_scalar(tree) is some(spelling)
      and spellings.meaning_of(id, spelling) is some(value)
      and choices.has(value) {
    return value
  }

  fail not_among(spellings.spell_all(id, choices.keys()))
}

// Returns none for a list or an object.
pub fn decode_scalar(tree: Tree) -> Value? {
  match tree {
    :null => Value.null
    :bool(flag) => Value.bool(flag)
    :number(number) => Value.number(numbers.from_json(number))
    :text(text) => Value.text(text)
    :list(_) | :object(_) => none
  }
}

fn decode_list(model: Model, item_id: TypeId, trees: [Tree], version: Version?) -> Value {
  var items = List<Value>()
  for at, tree in trees {
    items.push(decode_part(model, item_id, tree, version) catch InvalidDocument(e) {
      fail inside("/{at}", e)
    })
  }

  :list(items)
}

fn decode_map(model: Model, item_id: TypeId, members: json.Fields, version: Version?) -> Value {
  var keys = List<Text>(), items = List<Value>()
  for at in List.filled_by(members.names.size, at => at).sorted_by(at => members.names[at][..]) {
    key = members.names[at]
    keys.push(key)
    items.push(decode_part(model, item_id, members.values[at], version) catch InvalidDocument(e) {
      fail inside(places.step_to(key), e)
    })
  }

  :map(keys, items)
}

fn decode_case(
  model: Model,
  id: TypeId,
  cases: [Case],
  tree: Tree,
  members: json.Fields,
  version: Version?,
) -> Value {
  spellings = model.spellings_in(version)
  tag = model.tag_name_in(version, cases)
  name = if tree.at(tag).as_text() is some(given) {
    spellings.meaning_of(id, :text(given))
  } else {
    none
  }

  at = cases.find_where(case => name is some(:text(meant)) and case.name == meant) else {
    names = spellings.spell_all(id, cases.map(case => Value.text(case.name)))
    fail inside(places.step_to(tag), not_among(names))
  }

  :case(at, decode_object(model, cases[at].type_id, members, version))
}

fn decode_object(model: Model, id: TypeId, members: json.Fields, version: Version?) -> Value {
  var path = List<Text>(), entries = List<Entry>()
  entries.reserve(members.names.size)

  // Without `read`, this would be a copy.
  layout: read Layout? = model.spellings_in(version).fields.get(id)
  decode_members(model, model.fields_of(id), layout, members, version, edit path, edit entries)
  entries.sort_by(entry => entry.at)
  :object(FieldValues(entries))
}

// Adds the values of an object's fields, or of those in the group at `path` inside it. A group is
// read without a call of `decode_part`, so it doesn't count as a level. Only an object with a
// layout has groups, so for speed `path` stays empty in any other.
fn decode_members(
  model: Model,
  fields: [Field],
  layout: read Layout?,
  members: json.Fields,
  version: Version?,
  edit path: List<Text>,
  edit entries: List<Entry>,
) {
  for position, name in members.names {
    member = if layout is some(respelled) {
      path.push(name)
      respelled.member_at(path)
    } else {
      fields.find_where(field => field.name == name).map(at => Member.field(at))
    }

    {
      match (member, members.values[position]) {
        (some(:field(at)), tree) =>
          entries.push(Entry { at, value: decode_part(model, fields[at].type_id, tree, version) })
        (some(:group(_)), :object(inner)) =>
          decode_members(model, fields, layout, inner, version, edit path, edit entries)
        (some(:group(_)), _) => fail refusal("must be an object")
        (none, _) => fail not_a_member(fields, path)
      }
    } catch InvalidDocument(e) {
      fail inside(places.step_to(name), e)
    }

    _ = path.pop()
  }
}

fn not_a_member(fields: [Field], path: [Text]) -> InvalidDocument {
  if path is [name] and fields.any(field => field.name == name) {
    refusal("is spelled differently in this version")
  } else {
    refusal("isn't a field of the schema")
  }
}

fn whole(take number: Unbounded) -> Unbounded {
  if not numbers.is_whole(number) { fail refusal("must be a whole number") }
  number
}

fn not_among(choices: [Value]) -> InvalidDocument {
  refusal("must be one of {choices.map(choice => encode_scalar(choice).json()).join(", ")}")
}

fn inside(step: Str, problem: InvalidDocument) -> InvalidDocument {
  InvalidDocument { place: "{step}{problem.place}", reason: problem.reason }
}
