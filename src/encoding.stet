// Turns a Value into JSON. That's a document, unless a version is given. Then it's a file, in that
// version's spellings and units.

import json { Tree }
import ./field_values { Entry, FieldValues }
import ./model { Field, Model, TypeId, Value }
import ./numbers
import ./versions { Version }

pub fn encode(model: Model, id: TypeId, value: Value, version: Version? = none) -> Tree {
  match (model.types[id].kind, value) {
    (:number, :number(number)) if model.units_in(version, id) is some(units) =>
      :number(numbers.to_json(units.to_file(number)))
    (:choice(_), _) => encode_scalar(model.spellings_in(version).spelling_of(id, value))
    (:list(item_id), :list(items)) =>
      :list(items.map(item => encode(model, item_id, item, version)))
    (:map(item_id), :map(keys, items)) => {
      json.from_members(
        List.filled_by(keys.size, at => (keys[at][..], encode(model, item_id, items[at], version)))
      )
    }
    (:object(fields), :object(values)) => encode_object(model, id, fields, values, version)
    (:variant(cases), :case(at, object)) => encode(model, cases[at].type_id, object, version)
    else => encode_scalar(value)
  }
}

pub fn encode_scalar(value: Value) -> Tree {
  match value {
    :null => :null
    :bool(flag) => :bool(flag)
    :number(number) => :number(numbers.to_json(number.text()))
    :text(text) => :text(text)
    else => panic("a value has the shape of the type that decoded it")
  }
}

fn encode_object(
  model: Model,
  id: TypeId,
  fields: [Field],
  values: FieldValues,
  version: Version?,
) -> Tree {
  layout = model.spellings_in(version).fields.get(id) else return json.from_members(
    values.entries.map(entry => encode_field(model, fields, entry, version))
  )

  grouped(
    values.entries.map(
      entry => (layout.paths[entry.at][..], encode_field(model, fields, entry, version).1)
    )
  )
}

fn encode_field(model: Model, fields: [Field], entry: Entry, version: Version?) -> (Str, Tree) {
  from fields

  // A plain index here makes `stet prove` give up on `write`.
  field = fields.get(entry.at) else panic("an object only has its type's fields")
  (field.name, encode(model, field.type_id, entry.value, version))
}

// Returns an object with each value at its path. A group stands where its first value would.
fn grouped(take entries: List<([Text], Tree)>) -> Tree {
  var by_name = Map<Str, List<([Text], Tree)>>()
  for (path, value) in take entries { by_name.get_or_insert(path[0], []).push((path[1..], value)) }

  var members = List<(Str, Tree)>()
  for (name, inside) in take by_name.into_list() {
    var rest = take inside

    // allow(may-not-terminate): each call takes a name off every path.
    member = if rest[0].0.is_empty() { rest.remove(0).1 } else { grouped(rest) }
    members.push((name, member))
  }

  json.from_members(members)
}
