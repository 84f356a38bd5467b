// Works out what each version means by a field that's left out.
//
// A default or a fixed value may be an object that leaves out fields of its own. Those take that
// version's defaults, so one declaration can have a different meaning in each version.
//
// A default is for all versions unless it says otherwise, even inside a case or a field that some
// of them lack. If such a version can't complete the value or doesn't allow it, it just has no
// default.

import json { Tree }
import ./decoding { decode }
import ./depth { max_levels }
import ./field_values { Entry, FieldValues }
import ./fit
import ./meaning { allows_what_it_implies }
import ./model { Field, Implied, Model, TypeId, Value }
import ./problems { InvalidDocument, InvalidSchema }
import ./versions { Version, VersionSet }

// A default or a fixed value as the schema gives it. It can't be read until every type is known.
pub data Declared { owner: TypeId, field: Size, versions: VersionSet, tree: Tree, place: Text }

// Fills in each field's `implied` from its declarations.
pub fn apply(edit model: Model, declarations: [Declared]) {
  for declared in declarations {
    value = decode(model, field_of(model, declared).type_id, declared.tree) catch e {
      fail InvalidSchema { place: declared.place, reason: "{e.place} {e.reason}".trim_start() }
    }

    for version in declared.versions.list() { imply(edit model, declared, version, :value(value)) }
  }

  usable = List.filled_by(model.versions.size, version => types_in_use(model, version))
  var incomplete = List<(Size, Version)>()
  for at, declared in declarations {
    for version in declared.versions.list() {
      value = completed(model, declared, version) catch e {
        if usable[version].has(declared.owner) { fail e }
        incomplete.push((at, version))
        continue
      }

      imply(edit model, declared, version, :value(value))
    }
  }

  // These are dropped last, so that a value that takes one is refused for the same reason.
  for (at, version) in incomplete { imply(edit model, declarations[at], version, :required) }
}

// Drops each value that its version doesn't allow, and that none of its files can leave out.
pub fn drop_unusable(edit model: Model, declarations: [Declared]) {
  usable = List.filled_by(model.versions.size, version => types_in_use(model, version))

  // Dropping one value can disallow another that contains it. Each pass but the last drops one.
  for _ in 0..=declarations.size {
    var has_dropped = false
    for declared in declarations {
      for version in declared.versions.list() {
        if usable[version].has(declared.owner) { continue }
        field = field_of(model, declared)
        value = field.implied_value(version) else continue
        if fit.find_obstacles(model, field.type_id, value, version, :left_out).is_empty() {
          continue
        }

        imply(edit model, declared, version, :required)
        has_dropped = true
      }
    }

    if not has_dropped { return }
  }
}

// Returns the types that a file of this version can have a value of. A type that's only inside a
// fixed value isn't one. If that value takes a faulty default, it's the fixed value that's refused.
fn types_in_use(model: Model, version: Version) -> Set<TypeId> {
  var reached = Set.of([model.root]), waiting: List<TypeId> = [model.root]

  // allow(may-not-terminate): each type waits only once.
  while waiting.pop() is some(id) {
    for inner in inner_types(model, id, version) {
      if reached.add(inner) { waiting.push(inner) }
    }
  }

  reached
}

fn inner_types(model: Model, id: TypeId, version: Version) -> List<TypeId> {
  match model.types[id].kind {
    :boolean | :integer | :number | :text | :choice(_) => []
    :list(item_id) | :map(item_id) => [item_id]
    :object(fields) =>
      fields.filter(field => field.stored_in.has(version)).map(field => field.type_id)
    :variant(cases) =>
      cases.filter(case => case.choice.allowed_in.has(version)).map(case => case.type_id)
  }
}

// Fails if a version implies a value that it can't hold. Leaving the field out would then give that
// version a choice that it lacks, say, or a second meaning for a fixed field inside the value. This
// comes last, since the value has to keep its type's combinations too.
pub fn ensure_allowed(model: Model, declarations: [Declared]) {
  claim succeeds == allows_what_it_implies(model)

  for owner, type in model.types {
    :object(fields) = type.kind else continue
    for at, field in fields {
      for version in 0..field.implied.size {
        value = field.implied_value(version) else continue
        obstacle =
          fit.find_obstacles(model, field.type_id, value, version, :left_out).first() else continue
        declared = declarations.first_where(each => {
          each.owner == owner and each.field == at and each.versions.has(version)
        }) else panic("every implied value was declared")

        reason = "isn't allowed in version {model.versions[version]}, where {obstacle.words("it")}"
        fail InvalidSchema { place: declared.place, reason }
      }
    }
  }
}

fn field_of(model: Model, declared: Declared) -> read Field {
  model.fields_of(declared.owner)[declared.field]
}

fn imply(edit model: Model, declared: Declared, version: Version, take implied: Implied) {
  :object(fields) = edit model.types[declared.owner].kind else panic("only an object has fields")
  fields[declared.field].implied[version] = implied
}

data LeftOut { name: Text }

fn completed(model: Model, declared: Declared, version: Version) -> Value {
  field = field_of(model, declared)
  var value = copy field.implied_value(version) else panic("every declared value has been read")
  complete(model, field.type_id, edit value, version) catch e {
    name = model.versions[version]
    reason = match e {
      LeftOut(inner) => "leaves out {json.quote(inner.name)}, which version {name} requires"
      TooDeep(_) => "contains itself in version {name}, or is over {max_levels} levels deep"
    }

    fail InvalidSchema { place: declared.place, reason }
  }

  value
}

fn complete(model: Model, id: TypeId, edit value: Value, version: Version) {
  max_depth max_levels

  match model.types[id].kind {
    :boolean | :integer | :number | :text | :choice(_) => {}
    :list(item_id) | :map(item_id) => if edit value is :list(items) | :map(_, items) {
      for edit item in items { complete(model, item_id, edit item, version) }
    }
    :object(fields) => if edit value is :object(values) {
      complete_fields(model, fields, edit values, version)
    }
    // A case's object is at the same level as its variant.
    :variant(cases) => if edit value is :case(at, :object(values)) {
      complete_fields(model, model.fields_of(cases[at].type_id), edit values, version)
    }
  }
}

fn complete_fields(model: Model, fields: [Field], edit values: FieldValues, version: Version) {
  var entries = replace(edit values, FieldValues([])).entries, next = 0
  for at, field in fields {
    if entries.get(next)?.at != at {
      match field.implied[version] {
        :required => fail LeftOut { name: field.name }
        :no_value => continue
        :value(value) => entries.insert(next, Entry { at, value })
      }
    }

    complete(model, field.type_id, edit entries[next].value, version)
    next += 1
  }

  values = FieldValues(entries)
}
