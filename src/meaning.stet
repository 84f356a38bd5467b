// What a schema says, in the terms that the claims use. None of this is compiled.

import decimal { Unbounded }
import ./bounds { Bound }
import ./conditions { Step, Test }
import ./fit { Form }
import ./model { Combination, Field, Kind, Model, TypeId, Value }
import ./versions { Version }

// Whether a version can hold a value: the value keeps that version's rules, and each of its fields
// is either implied or can be written.
pub spec fn can_hold(model: Model, id: TypeId, value: Value, version: Version) -> Bool {
  can_hold_as(model, id, value, version, :written)
}

// The same for a value that a file writes, or for one that it leaves out, where units don't matter.
pub spec fn can_hold_as(
  model: Model,
  id: TypeId,
  value: Value,
  version: Version,
  form: Form,
) -> Bool {
  if id >= model.types.size or not keeps_rules(model, id, value, version) { return false }
  match (model.types[id].kind, value) {
    (:list(item_id), :list(items)) => every item in items {
      can_hold_as(model, item_id, item, version, form)
    }
    (:map(item_id), :map(_, items)) => every item in items {
      can_hold_as(model, item_id, item, version, form)
    }
    (:object(fields), :object(values)) => values.ends_by(fields.size)
      and every at, field in fields {
        if values.get(at) is some(inner) {
          is_implied(field, inner, version)
            or (field.stored_in.has(version)
              and can_hold_as(model, field.type_id, inner, version, form))
        } else {
          is_implied(field, none, version)
        }
      }
    (:variant(cases), :case(at, object)) =>
      at < cases.size and can_hold_as(model, cases[at].type_id, object, version, form)
    (:number, :number(number)) => form == :left_out or is_whole_in_units(model, id, number, version)
    else => true
  }
}

// Whether `file` is a legal file of this version, and the version reads it as `document`. Each
// field that's left out has the version's default or fixed value, and each that's written is one
// that the version stores. Here a file still has the schema's names and the document's units.
pub spec fn stands_for(
  model: Model,
  id: TypeId,
  file: Value,
  document: Value,
  version: Version,
) -> Bool {
  if id >= model.types.size or not keeps_rules(model, id, document, version) { return false }
  match (model.types[id].kind, file) {
    (:list(item_id), :list(written)) => document is :list(items)
      and items.size == written.size
      and every at, item in written { stands_for(model, item_id, item, items[at], version) }
    (:map(item_id), :map(written_keys, written)) => document is :map(keys, items)
      and keys == written_keys
      and items.size == written.size
      and every at, item in written { stands_for(model, item_id, item, items[at], version) }
    (:object(fields), :object(written)) => document is :object(values)
      and values.ends_by(fields.size)
      and written.ends_by(fields.size)
      and every at, field in fields {
        if written.get(at) is some(inner) {
          field.stored_in.has(version)
            and values.get(at) is some(meant)
            and stands_for(model, field.type_id, inner, meant, version)
        } else {
          is_implied(field, values.get(at), version)
        }
      }
    (:variant(cases), :case(written_at, written)) => document is :case(at, object)
      and at == written_at
      and at < cases.size
      and stands_for(model, cases[at].type_id, written, object, version)
    (:number, :number(number)) => file == document and is_whole_in_units(model, id, number, version)
    else => file == document
  }
}

// Whether a document's number is whole once it's multiplied by the version's factor, if it has one.
pub spec fn is_whole_in_units(
  model: Model,
  id: TypeId,
  number: Unbounded,
  version: Version,
) -> Bool {
  if id < model.types.size and model.types[id].units.get(version) is some(units) {
    number.size().1 <= units.zeros
  }
}

// Whether leaving the field out means this in the version. That's its default or its fixed
// behavior, or none for no value.
pub spec fn is_implied(field: Field, meant: Value?, version: Version) -> Bool {
  version < field.implied.size and match field.implied[version] {
    :required => false
    :no_value => meant is none
    :value(value) => meant == some(value)
  }
}

// Whether each version can hold every default and fixed value that it has, by leaving it out.
pub spec fn allows_what_it_implies(model: Model) -> Bool {
  every type in model.types {
    if type.kind is :object(fields) {
      every field in fields {
        every version, implied in field.implied {
          if implied is :value(value) {
            can_hold_as(model, field.type_id, value, version, :left_out)
          }
        }
      }
    }
  }
}

// Whether no part of a value is foreign to the version. Unlike `can_hold`, this doesn't stop at a
// field that a file could leave out.
pub spec fn is_allowed_throughout(
  model: Model,
  id: TypeId,
  value: Value,
  version: Version,
) -> Bool {
  if id >= model.types.size or not keeps_rules(model, id, value, version) { return false }
  match (model.types[id].kind, value) {
    (:list(item_id), :list(items)) | (:map(item_id), :map(_, items)) => every item in items {
      is_allowed_throughout(model, item_id, item, version)
    }
    (:object(fields), :object(values)) => values.ends_by(fields.size)
      and every at, field in fields {
        (field.stored_in.has(version) or is_implied(field, values.get(at), version))
          and if values.get(at) is some(inner) {
            is_allowed_throughout(model, field.type_id, inner, version)
          }
      }
    (:variant(cases), :case(at, object)) =>
      at < cases.size and is_allowed_throughout(model, cases[at].type_id, object, version)
    else => true
  }
}

// Whether the value itself, apart from its parts, is allowed in the version.
pub spec fn keeps_rules(model: Model, id: TypeId, value: Value, version: Version) -> Bool {
  if id >= model.types.size { return false }
  type = model.types[id]
  (every limit in type.limits {
    if limit.applies_in.has(version) { is_within(value, limit.bound) }
  })
    and (if type.kind is :choice(choices) and choices.get(value) is some(choice) {
      choice.allowed_in.has(version)
    })
    and (if type.kind is :variant(cases) and value is :case(at, _) {
      at < cases.size and cases[at].choice.allowed_in.has(version)
    })
    and every combination in type.combinations {
      if is_used(model, id, combination, value) { combination.allowed_in.has(version) }
    }
}

// What each bound means, as README.md has it. This doesn't use BoundKind's columns, so that a slip
// in those is caught too.
pub spec fn is_within(value: Value, bound: Bound) -> Bool {
  match (bound.kind, bound.amount, value) {
    (:min, :number(edge), :number(number)) => number.compare(edge) >= 0
    (:max, :number(edge), :number(number)) => number.compare(edge) <= 0
    (:above, :number(edge), :number(number)) => number.compare(edge) > 0
    (:below, :number(edge), :number(number)) => number.compare(edge) < 0
    (:max_places, :count(edge), :number(number)) => number.size().1 <= edge
    (:min_chars, :count(edge), :text(text)) => text.char_count() >= edge
    (:max_chars, :count(edge), :text(text)) => text.char_count() <= edge
    (:min_bytes, :count(edge), :text(text)) => text.size >= edge
    (:max_bytes, :count(edge), :text(text)) => text.size <= edge
    (:min_items, :count(edge), :list(items) | :map(_, items)) => items.size >= edge
    (:max_items, :count(edge), :list(items) | :map(_, items)) => items.size <= edge
    else => false
  }
}

pub spec fn satisfies(found: Value?, test: Test) -> Bool {
  match test {
    :present(true) => found is not none
    :present(false) => found is none
    :one_of(values) => found is some(value) and values.has(value)
    :none_of(values) => found is some(value) and not values.has(value)
    :within(bound) => found is some(value) and is_within(value, bound)
  }
}

pub spec fn is_used(model: Model, id: TypeId, combination: Combination, value: Value) -> Bool {
  every condition in combination.conditions {
    meets(model, id, value, condition.path, condition.tests)
  }
}

// Whether the path leads from the value to some place that passes all the tests.
pub spec fn meets(model: Model, id: TypeId, value: Value, path: [Step], tests: [Test]) -> Bool {
  if path.size == 0 {
    return every test in tests { satisfies(value, test) }
  }

  if id >= model.types.size { return false }
  match (path[0], model.types[id].kind, value) {
    (_, :variant(cases), :case(at, object)) =>
      at < cases.size and meets(model, cases[at].type_id, object, path, tests)
    (:field(name), :object(fields), :object(values)) => {
      at = fields.find_where(field => field.step == name) else return absence_meets(path, tests)
      inner = values.get(at) else return absence_meets(path, tests)
      meets(model, fields[at].type_id, inner, path[1..], tests)
    }
    (:each_item, :list(item_id), :list(items)) => any item in items {
      meets(model, item_id, item, path[1..], tests)
    }
    (:each_item, :map(item_id), :map(_, items)) => any item in items {
      meets(model, item_id, item, path[1..], tests)
    }
    else => absence_meets(path, tests)
  }
}

pub spec fn absence_meets(path: [Step], tests: [Test]) -> Bool {
  (every step in path { step is :field(_) }) and every test in tests { satisfies(none, test) }
}

// Of the first `count` versions, the names of those that can hold the document.
pub spec fn names_that_hold(model: Model, document: Value, count: Int) -> [Text] {
  if not 0 < count <= model.versions.size { return [] }
  earlier = names_that_hold(model, document, count - 1)
  if can_hold(model, model.root, document, count - 1) {
    earlier + [model.versions[count - 1]]
  } else {
    earlier
  }
}

// Whether this names the oldest of the first `count` versions that can hold the document, or is
// none because none of them can.
pub spec fn is_oldest(found: Text?, model: Model, document: Value, count: Size) -> Bool {
  name = found
    else return every version in 0..count { not can_hold(model, model.root, document, version) }
  count <= model.versions.size and any version in 0..count {
    model.versions[version] == name and is_first_fit(model, document, version)
  }
}

pub spec fn is_first_fit(model: Model, document: Value, version: Version) -> Bool {
  can_hold(model, model.root, document, version)
    and every older in 0..version { not can_hold(model, model.root, document, older) }
}

// Whether one of the version's obstacles belongs to the feature.
pub spec fn is_in_the_way(model: Model, document: Value, feature: Text, version: Version) -> Bool {
  any obstacle in fit.find_obstacles(model, model.root, document, version) {
    obstacle.feature == feature
  }
}

// Whether the version lacks a field or a case around an obstacle of the feature, from one of the
// first `count` versions.
pub spec fn is_hidden(
  model: Model,
  document: Value,
  feature: Text,
  version: Version,
  count: Size,
) -> Bool {
  any other in 0..count {
    any obstacle in fit.find_obstacles(model, model.root, document, other) {
      obstacle.feature == feature and obstacle.hidden_in.has(version)
    }
  }
}

// Whether a version is one that the feature's two sides can be counted from. That's one that fits,
// or if none does, one that the feature doesn't block. One in which it's hidden is a last resort.
pub spec fn counts_from(model: Model, document: Value, feature: Text, version: Version) -> Bool {
  count = model.versions.size
  if any other in 0..count { can_hold(model, model.root, document, other) } {
    return can_hold(model, model.root, document, version)
  }

  not is_in_the_way(model, document, feature, version)
    and (not is_hidden(model, document, feature, version, count) or every other in 0..count {
      is_in_the_way(model, document, feature, other)
        or is_hidden(model, document, feature, other, count)
    })
}

// Whether the feature blocks a version before the first that it counts from.
pub spec fn forces_newer(model: Model, document: Value, feature: Text) -> Bool {
  any version in 0..model.versions.size {
    is_in_the_way(model, document, feature, version)
      and every older in 0..=version { not counts_from(model, document, feature, older) }
  }
}

// Whether the feature blocks a version after one that it counts from.
pub spec fn rules_out_later(model: Model, document: Value, feature: Text) -> Bool {
  any version in 0..model.versions.size {
    is_in_the_way(model, document, feature, version)
      and any older in 0..version { counts_from(model, document, feature, older) }
  }
}

pub proof fn first_is_oldest(model: Model, document: Value, count: Size) {
  require count <= model.versions.size
  claim is_oldest(names_that_hold(model, document, count).first(), model, document, count)

  if count > 0 { first_is_oldest(model, document, count - 1) }
}

// Whatever a legal file means, its version can hold.
pub proof fn holds_what_it_reads(
  model: Model,
  id: TypeId,
  file: Value,
  document: Value,
  version: Version,
) {
  require stands_for(model, id, file, document, version)
  claim can_hold(model, id, document, version)

  match (model.types[id].kind, file, document) {
    (:list(item_id), :list(written), :list(items))
        | (:map(item_id), :map(_, written), :map(_, items)) => {
      prove every at, item in written { can_hold(model, item_id, items[at], version) } by {
        holds_what_it_reads(model, item_id, item, items[at], version)
      }
    }
    (:object(fields), :object(written), :object(values)) => {
      prove every at, field in fields {
        if written.get(at) is not none and values.get(at) is some(meant) {
          can_hold(model, field.type_id, meant, version)
        }
      } by {
        if written.get(at) is some(inner) and values.get(at) is some(meant) {
          holds_what_it_reads(model, field.type_id, inner, meant, version)
        }
      }
    }
    (:variant(cases), :case(at, written), :case(_, object)) => {
      holds_what_it_reads(model, cases[at].type_id, written, object, version)
    }
    else => {}
  }
}

// Leaving a field out never gets a value past its version's rules.
pub proof fn nothing_escapes(model: Model, id: TypeId, value: Value, version: Version, form: Form) {
  require allows_what_it_implies(model), can_hold_as(model, id, value, version, form)
  claim is_allowed_throughout(model, id, value, version)

  match (model.types[id].kind, value) {
    (:list(item_id), :list(items)) | (:map(item_id), :map(_, items)) => {
      prove every item in items { is_allowed_throughout(model, item_id, item, version) } by {
        nothing_escapes(model, item_id, item, version, form)
      }
    }
    (:object(fields), :object(values)) => {
      prove every at, field in fields {
        if values.get(at) is some(inner) {
          is_allowed_throughout(model, field.type_id, inner, version)
        }
      } by {
        if values.get(at) is some(inner) {
          inner_form = if is_implied(field, inner, version) { Form.left_out } else { form }
          nothing_escapes(model, field.type_id, inner, version, inner_form)
        }
      }
    }
    (:variant(cases), :case(at, object)) => {
      nothing_escapes(model, cases[at].type_id, object, version, form)
    }
    else => {}
  }
}
