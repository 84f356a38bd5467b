// Decides whether one version can hold a document, by looking for everything that's in the way.

import ./conditions
import ./encoding { encode, encode_scalar }
import ./field_values { FieldValues }
import ./meaning { can_hold_as, is_implied, is_used, is_whole_in_units, is_within }
import ./model { Case, Choice, Combination, Field, Limit, Model, TypeId, Value }
import ./numbers
import ./obstacle { Obstacle, Reason, obstacle_at }
import ./places
import ./versions { Version, VersionSet }

// Whether a file has to write a value. One that's left out, such as a default, keeps all the same
// rules, but its numbers may be finer than the version's units.
pub type Form = written | left_out

// The obstacles' places start from the value.
pub fn find_obstacles(
  model: Model,
  id: TypeId,
  value: Value,
  version: Version,
  form: Form = :written,
) -> List<Obstacle> {
  claim result.is_empty() == can_hold_as(model, id, value, version, form)

  var search = Search { form }
  search.visit(model, id, value, version)
  search.found
}

// The place is that of the value that's being visited.
type Search { form: Form, place: Text = "", found: List<Obstacle> = [] }

// Whether the search has found something new exactly if all isn't well.
spec fn Search.reported_unless(self, before: Search, is_well: Bool) -> Bool {
  if is_well { @found.size == before.found.size } else { @found.size > before.found.size }
}

fn Search.report(edit self, feature: Str, take reason: Reason) {
  @found.push(obstacle_at(@place, feature, reason))
}

// Marks the obstacles from `start` on as being inside something that these versions lack.
fn Search.hide(edit self, start: Size, lacking: VersionSet) {
  claim @found.size == (old @found).size

  for edit obstacle in @found[start..] { obstacle.hidden_in.add_all(lacking) }
}

fn Search.visit(edit self, model: Model, id: TypeId, value: Value, version: Version) {
  claim @reported_unless(old self, can_hold_as(model, id, value, version, @form))

  type = model.types[id]
  @check_limits(type.limits, value, version)
  match (type.kind, value) {
    (:number, _) if @form == :written => @check_units(model, id, value, version)
    (:choice(choices), _) => @check_choice(choices, value, version)
    (:list(item_id), :list(items)) => @visit_list(model, item_id, items, version)
    (:map(item_id), :map(keys, items)) => @visit_map(model, item_id, keys, items, version)
    (:object(fields), :object(values)) => {
      values.ensure_ends_by(fields.size)
      @visit_fields(model, fields, values, version)
    }
    (:variant(cases), :case(at, object)) => @visit_case(model, cases[at], object, version)
    else => {}
  }

  spec before = self
  for at, combination in type.combinations {
    invariant @reported_unless(before, every earlier in type.combinations[..at] {
      if is_used(model, id, earlier, value) { earlier.allowed_in.has(version) }
    })

    if not combination.allowed_in.has(version) { @check_unused(model, id, combination, value) }
  }
}

fn Search.check_limits(edit self, limits: [Limit], value: Value, version: Version) {
  claim @reported_unless(old self, every limit in limits {
    if limit.applies_in.has(version) { is_within(value, limit.bound) }
  })

  for limit in limits {
    if limit.applies_in.has(version) and not limit.bound.admits(value) {
      @report(limit.feature, :limit(limit.bound))
    }
  }
}

// A number that's finer than the version's units would have to be rounded.
fn Search.check_units(edit self, model: Model, id: TypeId, value: Value, version: Version) {
  claim @reported_unless(
    old self,
    if value is :number(number) { is_whole_in_units(model, id, number, version) },
  )

  units = model.units_in(version, id) else return
  if value is :number(number) and numbers.decimal_places(number) > units.zeros {
    @report(units.feature, :limit(units.bound()))
  }
}

fn Search.check_choice(edit self, choices: Map<Value, Choice>, value: Value, version: Version) {
  claim @reported_unless(
    old self,
    if choices.get(value) is some(choice) { choice.allowed_in.has(version) },
  )

  if choices.get(value) is some(choice) and not choice.allowed_in.has(version) {
    @report(choice.feature, :unknown_choice(encode_scalar(value)))
  }
}

fn Search.check_unused(
  edit self,
  model: Model,
  id: TypeId,
  combination: Combination,
  value: Value,
) {
  claim @reported_unless(old self, not is_used(model, id, combination, value))

  var groups = List<List<Text>>()
  for condition in combination.conditions {
    group = conditions.find_places(model, id, value, condition.path, condition.tests)
    if group.is_empty() { return }
    groups.push(group)
  }

  in_full = groups.map(group => group.map(place => "{@place}{place}"))
  @report(combination.feature, :combination(in_full))
}

fn Search.visit_list(edit self, model: Model, id: TypeId, items: [Value], version: Version) {
  claim @reported_unless(old self, every item in items {
    can_hold_as(model, id, item, version, @form)
  })

  start = @place.size
  for at, item in items {
    @place.add("/{at}")
    @visit(model, id, item, version)
    @place.truncate(start)
  }
}

fn Search.visit_map(
  edit self,
  model: Model,
  id: TypeId,
  keys: [Text],
  items: [Value],
  version: Version,
) {
  claim @reported_unless(old self, every item in items {
    can_hold_as(model, id, item, version, @form)
  })

  start = @place.size
  for at, item in items {
    @place.add(places.step_to(keys[at]))
    @visit(model, id, item, version)
    @place.truncate(start)
  }
}

fn Search.visit_case(edit self, model: Model, case: Case, object: Value, version: Version) {
  claim @reported_unless(
    old self,
    case.choice.allowed_in.has(version)
      and can_hold_as(model, case.type_id, object, version, @form),
  )

  if not case.choice.allowed_in.has(version) {
    tag = model.tag_of(case.type_id)
    @found.push(
      obstacle_at("{@place}{tag.step}", case.choice.feature, :unknown_choice(:text(case.name)))
    )
  }

  start = @found.size
  if case.choice.allowed_in.has(version) {
    @visit(model, case.type_id, object, version)
  } else {
    // A version has no rules for a case that it lacks, except in the fields that all cases share.
    :object(values) = object else panic("a case's value is an object")
    shared = model.fields_of(case.type_id)[..case.own_start]
    @visit_fields(model, shared, values, version)
  }

  if @found.size > start {
    @hide(start, case.choice.allowed_in.opposite(model.versions))
  }
}

fn Search.visit_fields(
  edit self,
  model: Model,
  fields: [Field],
  values: FieldValues,
  version: Version,
) {
  claim @reported_unless(old self, every at, field in fields {
    can_hold_field(model, field, values.get(at), version, @form)
  })

  start = @place.size
  for at, field in fields {
    @place.add(field.step)
    if values.find(at) is some(found) {
      @visit_field(model, field, values.entries[found].value, version)
    } else {
      @check_left_out(model, field, version)
    }

    @place.truncate(start)
  }
}

fn Search.check_left_out(edit self, model: Model, field: Field, version: Version) {
  if field.implies_no_value(version) { return }
  is_stored = field.stored_in.has(version)
  @report(
    field.feature,
    if is_stored { :missing_value } else { why_not_stored(model, field, version) },
  )
}

fn Search.visit_field(edit self, model: Model, field: Field, value: Value, version: Version) {
  claim @reported_unless(old self, can_hold_field(model, field, value, version, @form))

  // The field can be left out, so it doesn't matter whether the version could spell its value.
  if field.implies(version, value) { return }

  if not field.stored_in.has(version) {
    @report(field.feature, why_not_stored(model, field, version))
  } else {
    start = @found.size
    @visit(model, field.type_id, value, version)
    if @found.size > start { @hide(start, versions_without(model, field, value)) }
  }
}

// Returns the versions that neither store the field nor fix it at this value.
fn versions_without(model: Model, field: Field, value: Value) -> VersionSet {
  var lacking = VersionSet.empty()
  for version in 0..model.versions.size {
    if not field.stored_in.has(version) and not field.implies(version, value) {
      lacking.add(version)
    }
  }

  lacking
}

fn why_not_stored(model: Model, field: Field, version: Version) -> Reason {
  fixed = field.implied_value(version) else return :unknown_field
  :fixed(encode(model, field.type_id, fixed))
}

spec fn can_hold_field(
  model: Model,
  field: Field,
  found: Value?,
  version: Version,
  form: Form,
) -> Bool {
  is_implied(field, found, version)
    or (field.stored_in.has(version)
      and found is some(value)
      and can_hold_as(model, field.type_id, value, version, form))
}
