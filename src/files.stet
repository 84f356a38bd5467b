// Converts between a document and one version's file, which leaves out what that version implies.

import ./meaning { can_hold, is_implied, stands_for }
import ./model { Field, Model, TypeId, Value }
import ./versions { Version }

pub type Direction = to_file | from_file

// Returns the value with each implied field left out, or with each one filled in.
pub fn translate(
  model: Model,
  id: TypeId,
  value: Value,
  version: Version,
  way: Direction,
) -> Value {
  claim is_translation(model, id, value, result, version, way)
  claim (result is :absent) == (value is :absent)

  match (model.types[id].kind, value) {
    (:list(item_id), :list(items)) => :list(translate_items(model, item_id, items, version, way))
    (:map(item_id), :map(keys, items)) =>
      :map(keys, translate_items(model, item_id, items, version, way))
    (:object(fields), :object(values)) =>
      :object(translate_fields(model, fields, values, version, way))
    (:variant(_, cases), :case(at, object)) =>
      :case(at, translate(model, cases[at].type_id, object, version, way))
    else => value
  }
}

fn translate_items(
  model: Model,
  id: TypeId,
  items: [Value],
  version: Version,
  way: Direction,
) -> List<Value> {
  claim result.size == items.size
  claim every at, item in items { is_translation(model, id, item, result[at], version, way) }

  var translated = List<Value>()
  for item in items { translated.push(translate(model, id, item, version, way)) }
  translated
}

fn translate_fields(
  model: Model,
  fields: [Field],
  values: [Value],
  version: Version,
  way: Direction,
) -> List<Value> {
  require values.size == fields.size
  claim result.size == values.size
  claim every at, value in values {
    is_field_translation(model, fields[at], value, result[at], version, way)
  }

  var translated = List<Value>()
  for at, field in fields {
    translated.push(translate_field(model, field, values[at], version, way))
  }

  translated
}

fn translate_field(
  model: Model,
  field: Field,
  value: Value,
  version: Version,
  way: Direction,
) -> Value {
  claim is_field_translation(model, field, value, result, version, way)

  match way {
    :to_file => if field.implies(version, value) { return :absent }
    :from_file => if value is :absent and field.implied[version] is some(meant) { return meant }
  }

  translate(model, field.type_id, value, version, way)
}

// A document that fits becomes a file that stands for it, and a file becomes the document that it
// stands for.
spec fn is_translation(
  model: Model,
  id: TypeId,
  given: Value,
  made: Value,
  version: Version,
  way: Direction,
) -> Bool {
  match way {
    :to_file => if can_hold(model, id, given, version) {
      stands_for(model, id, made, given, version)
    }
    :from_file => every document: Value {
      if stands_for(model, id, given, document, version) { made == document }
    }
  }
}

spec fn is_field_translation(
  model: Model,
  field: Field,
  given: Value,
  made: Value,
  version: Version,
  way: Direction,
) -> Bool {
  if way == :to_file and is_implied(field, given, version) { return made is :absent }
  if way == :from_file and given is :absent {
    return every meant: Value {
      if is_implied(field, meant, version) { made == meant }
    }
  }

  is_translation(model, field.type_id, given, made, version, way)
    and (made is :absent) == (given is :absent)
}
