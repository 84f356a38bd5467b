// Converts between a document and one version's file, which leaves out what that version implies.

import ./model { Field, Model, TypeId, Value }
import ./versions { Version }

pub type Direction = to_file | from_file

// Returns the value with each implied field left out, or with each one filled in.
pub fn translate(
  model: Model,
  id: TypeId,
  value: Value,
  version: Version,
  way: Direction,
) -> Value {
  match (model.types[id].kind, value) {
    (:list(item_id), :list(items)) => :list(translate_items(model, item_id, items, version, way))
    (:map(item_id), :map(keys, items)) =>
      :map(keys, translate_items(model, item_id, items, version, way))
    (:object(fields), :object(values)) =>
      :object(translate_fields(model, fields, values, version, way))
    (:variant(_, cases), :case(at, object)) =>
      :case(at, translate(model, cases[at].type_id, object, version, way))
    else => value
  }
}

fn translate_items(
  model: Model,
  id: TypeId,
  items: [Value],
  version: Version,
  way: Direction,
) -> List<Value> {
  var translated = List<Value>()
  for item in items { translated.push(translate(model, id, item, version, way)) }
  translated
}

fn translate_fields(
  model: Model,
  fields: [Field],
  values: [Value],
  version: Version,
  way: Direction,
) -> List<Value> {
  var translated = List<Value>()
  for at, field in fields {
    translated.push(translate_field(model, field, values[at], version, way))
  }

  translated
}

fn translate_field(
  model: Model,
  field: Field,
  value: Value,
  version: Version,
  way: Direction,
) -> Value {
  match way {
    :to_file => if field.implies(version, value) { return :absent }
    :from_file => if value is :absent and field.implied[version] is some(meant) { return meant }
  }

  translate(model, field.type_id, value, version, way)
}
