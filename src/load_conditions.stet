// Reads a combination's conditions. This comes after every type is known, so that a condition that
// could never be met, such as one with a misspelled path or choice, can be refused.

import json { Node }
import ./bounds { Bound }
import ./conditions { Condition, Step, Test, find_absent }
import ./decoding { decode }
import ./depth { max_levels }
import ./load_scalars { read_scalar }
import ./model { Model, TypeId, Value }
import ./possible { can_pass }
import ./problems { InvalidDocument, mistake_at }

pub fn read_conditions(model: Model, owner: TypeId, when: Node) -> List<Condition> {
  var found = List<Condition>()
  for member in when.entries() {
    path = member.name.split('/')
      .map(part => if part == "*" { Step.each_item } else { :field("/{part}") })
    if path.size >= max_levels {
      fail mistake_at(member.value, "leads more than {max_levels} levels deep")
    }

    targets = types_at(model, owner, path)
    if targets.is_empty() {
      fail mistake_at(member.value, "isn't a path to a field or an item")
    }

    condition = Condition { path, tests: read_tests(model, targets, member.value) }
    if not can_be_met(model, owner, [condition]) {
      fail mistake_at(member.value, "can never be met")
    }

    found.push(condition)
  }

  if found.is_empty() { fail mistake_at(when, "needs at least one condition") }
  if not can_be_met(model, owner, found) { fail mistake_at(when, "can never all be met at once") }
  found
}

// A path can lead to several types, since it goes through each of a variant's cases.
fn types_at(model: Model, owner: TypeId, path: [Step]) -> List<TypeId> {
  var reached: List<TypeId> = [owner]
  for step in path { reached = next_types(model, reached, step) }
  reached
}

fn next_types(model: Model, ids: [TypeId], step: Step) -> List<TypeId> {
  var next = ids
    .flat_map(id => alternatives(model, id))
    .flat_map(id => types_after(model, id, step))
    .sorted()
  next.dedup()
  next
}

fn alternatives(model: Model, id: TypeId) -> List<TypeId> {
  if model.types[id].kind is :variant(cases) { cases.map(case => case.type_id) } else { [id] }
}

fn types_after(model: Model, id: TypeId, step: Step) -> List<TypeId> {
  match (step, model.types[id].kind) {
    (:each_item, :list(item_id) | :map(item_id)) => [item_id]
    (:field(name), :object(fields)) =>
      fields.filter(field => field.step == name).map(field => field.type_id)
    else => []
  }
}

// Whether one value of the type could meet all these conditions, in any version or none.
fn can_be_met(model: Model, owner: TypeId, all: [Condition]) -> Bool {
  whole = all.map(each => Remainder { path: each.path, tests: each.tests })
  not types_that_meet(model, [owner], whole).is_empty()
}

// What's left of a condition after some steps of its path.
data Remainder { path: [Step], tests: [Test] }

// Returns those of the types that have such a value. They're taken together, since trying each of a
// variant's cases in turn would multiply the work at each step of a path.
fn types_that_meet(model: Model, ids: [TypeId], all: [Remainder]) -> List<TypeId> {
  var tests = all.filter(each => each.path.is_empty()).flat_map(each => copy each.tests)
  groups = group_by_step(all)
  if groups.any(((step, _)) => step is :each_item) {
    tests.push(:within(Bound { kind: :min_items, amount: :count(1) }))
  }

  var able =
    ids.flat_map(id => alternatives(model, id)).filter(id => can_pass(model.types[id].kind, tests))
  for (step, group) in groups {
    // allow(may-not-terminate): each call takes a step off every path.
    inside = types_that_meet(model, next_types(model, able, step), group)
    absence_will_do =
      step is :field(_) and group.all(each => not find_absent(each.path, each.tests).is_empty())
    able.retain(id => {
      types_after(model, id, step).any(next => inside.has(next))
        or (absence_will_do and not is_tag(model, id, step))
    })
  }

  ids.filter(id => alternatives(model, id).any(each => able.has(each)))
}

// Returns each first step, with the rest of the conditions that one value there has to meet. Those
// that start with `*` are kept apart, since each may be met by a different item.
fn group_by_step(all: [Remainder]) -> List<(Step, List<Remainder>)> {
  var groups = List<(Step, List<Remainder>)>()
  for condition in all {
    step = condition.path.first() else continue
    rest = Remainder { ..condition, path: condition.path[1..] }
    if step is :field(_) and groups.find_where(group => group.0 == step) is some(at) {
      groups[at].1.push(rest)
    } else {
      groups.push((step, [rest]))
    }
  }

  groups
}

// A case's tag is the one field that a document can't leave out.
fn is_tag(model: Model, owner: TypeId, step: Step) -> Bool {
  model.types[owner].is_case and step is :field(name) and name == model.tag_of(owner).step
}

fn read_tests(model: Model, targets: [TypeId], node: Node) -> List<Test> {
  var tests = List<Test>()
  for bound in bounds.read_bounds(node, ["present", "is", "is_not"]) {
    if not targets.any(id => bound.can_measure(model.types[id].kind)) {
      fail mistake_at(node.at(bound.kind.name), "doesn't apply to this type")
    }

    tests.push(:within(bound))
  }

  if node.get("present") is some(flag) { tests.push(:present(flag.bool())) }
  if node.get("is") is some(values) { tests.push(:one_of(read_values(model, targets, values))) }
  if node.get("is_not") is some(values) {
    tests.push(:none_of(read_values(model, targets, values)))
  }

  if tests.is_empty() { fail mistake_at(node, `needs a test, such as "is"`) }
  tests
}

// Reads one value, or a list of them.
fn read_values(model: Model, targets: [TypeId], node: Node) -> Set<Value> {
  entries = if node.value() is :list(_) { node.items().list() } else { [node] }
  if entries.is_empty() { fail mistake_at(node, "needs at least one value") }

  var values = Set<Value>()
  for entry in entries {
    values.add(read_scalar(entry))
    tree = entry.tree()
    if not targets.any(id => is_of_type(model, id, tree)) {
      fail mistake_at(entry, "isn't a value of the type at that path")
    }
  }

  values
}

fn is_of_type(model: Model, id: TypeId, tree: json.Tree) -> Bool {
  _ = decode(model, id, tree) catch InvalidDocument(_) { return false }
  true
}
