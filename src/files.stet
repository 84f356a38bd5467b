// Converts between a document and one version's file, which leaves out what that version implies.

import ./field_values { Entry, FieldValues }
import ./meaning { can_hold, is_implied, stands_for }
import ./model { Field, Model, TypeId, Value }
import ./versions { Version }

pub type Direction = to_file | from_file

// Returns the value with each implied field left out, or with each one filled in.
pub fn translate(
  model: Model,
  id: TypeId,
  value: Value,
  version: Version,
  way: Direction,
) -> Value {
  claim is_translation(model, id, value, result, version, way)

  match (model.types[id].kind, value) {
    (:list(item_id), :list(items)) => :list(translate_items(model, item_id, items, version, way))
    (:map(item_id), :map(keys, items)) =>
      :map(keys, translate_items(model, item_id, items, version, way))
    (:object(fields), :object(values)) => {
      translated = translate_fields(model, fields, values, version, way)
      prove every meant: FieldValues {
        if way == :from_file and stands_for(model, id, value, :object(meant), version) {
          translated == meant
        }
      } by {
        if way == :from_file and stands_for(model, id, value, :object(meant), version) {
          field_values.equal_if_alike(translated, meant, fields.size)
        }
      }

      :object(translated)
    }
    (:variant(cases), :case(at, object)) =>
      :case(at, translate(model, cases[at].type_id, object, version, way))
    else => value
  }
}

fn translate_items(
  model: Model,
  id: TypeId,
  items: [Value],
  version: Version,
  way: Direction,
) -> List<Value> {
  claim result.size == items.size
  claim every at, item in items { is_translation(model, id, item, result[at], version, way) }

  var translated = List<Value>()
  for item in items { translated.push(translate(model, id, item, version, way)) }
  translated
}

fn translate_fields(
  model: Model,
  fields: [Field],
  values: FieldValues,
  version: Version,
  way: Direction,
) -> FieldValues {
  claim result.ends_by(fields.size)
  claim every at, field in fields {
    is_field_translation(model, field, values.get(at), result.get(at), version, way)
  }

  var translated = List<Entry>()
  for at, field in fields {
    invariant every entry in translated {
      entry.at < at
        and is_field_translation(
          model,
          fields[entry.at],
          values.get(entry.at),
          entry.value,
          version,
          way,
        )
    }

    invariant every done in 0..at {
      (any entry in translated { entry.at == done })
        or is_field_translation(model, fields[done], values.get(done), none, version, way)
    }

    if values.find(at) is some(found) {
      value = values.entries[found].value
      if way == :to_file and field.implies(version, value) { continue }
      translated.push(Entry { at, value: translate(model, field.type_id, value, version, way) })
    } else if way == :from_file and field.implied_value(version) is some(meant) {
      translated.push(Entry { at, value: meant })
    }
  }

  FieldValues(translated)
}

// A document that fits becomes a file that stands for it, and a file becomes the document that it
// stands for.
spec fn is_translation(
  model: Model,
  id: TypeId,
  given: Value,
  made: Value,
  version: Version,
  way: Direction,
) -> Bool {
  match way {
    :to_file => if can_hold(model, id, given, version) {
      stands_for(model, id, made, given, version)
    }
    :from_file => every document: Value {
      if stands_for(model, id, given, document, version) { made == document }
    }
  }
}

spec fn is_field_translation(
  model: Model,
  field: Field,
  given: Value?,
  made: Value?,
  version: Version,
  way: Direction,
) -> Bool {
  if way == :to_file and is_implied(field, given, version) { return made is none }
  if given is some(value) {
    made is some(translated)
      and is_translation(model, field.type_id, value, translated, version, way)
  } else if way == :from_file {
    every meant: Value? {
      if is_implied(field, meant, version) { made == meant }
    }
  } else {
    made is none
  }
}
