// Reads a combination's conditions. This comes after every type is known, so that a condition that
// could never be met, such as one with a misspelled path or choice, can be refused.

import json { Node }
import ./bounds
import ./conditions { Condition, Step, Test }
import ./convert
import ./model { Model, TypeId, Value }
import ./possible { can_pass }
import ./problems { InvalidDocument, mistake_at }

pub fn read_conditions(model: Model, owner: TypeId, when: Node) -> List<Condition> {
  var found = List<Condition>()
  for member in when.entries() {
    path = member.name.split('/')
      .map(part => if part == "*" { Step.each_item } else { :field("/{part}") })
    targets = types_at(model, owner, path)
    if targets.is_empty() {
      fail mistake_at(member.value, "isn't a path to a field or an item")
    }

    tests = read_tests(model, targets, member.value)
    if not tests.all(test => test.passes(:absent))
        and not targets.any(id => can_pass(model.types[id].kind, tests)) {
      fail mistake_at(member.value, "can never be met")
    }

    found.push(Condition { path, tests })
  }

  if found.is_empty() { fail mistake_at(when, "needs at least one condition") }
  found
}

// A path can lead to several types, since it goes through each of a variant's cases.
fn types_at(model: Model, owner: TypeId, path: [Step]) -> List<TypeId> {
  var reached: List<TypeId> = [owner]
  for step in path {
    reached = reached
      .flat_map(id => alternatives(model, id))
      .flat_map(id => types_after(model, id, step))
      .sorted()
    reached.dedup()
  }

  reached
}

fn alternatives(model: Model, id: TypeId) -> List<TypeId> {
  if model.types[id].kind is :variant(_, cases) { cases.map(case => case.type_id) } else { [id] }
}

fn types_after(model: Model, id: TypeId, step: Step) -> List<TypeId> {
  match (step, model.types[id].kind) {
    (:each_item, :list(item_id) | :map(item_id)) => [item_id]
    (:field(name), :object(fields)) =>
      fields.filter(field => field.step == name).map(field => field.type_id)
    else => []
  }
}

fn read_tests(model: Model, targets: [TypeId], node: Node) -> List<Test> {
  var tests = List<Test>()
  for bound in bounds.read_bounds(node, ["present", "is", "is_not"]) {
    if not targets.any(id => bound.can_measure(model.types[id].kind)) {
      fail mistake_at(node.at(bound.kind.name), "doesn't apply to this type")
    }

    tests.push(:within(bound))
  }

  if node.get("present") is some(flag) { tests.push(:present(flag.bool())) }
  if node.get("is") is some(values) { tests.push(:one_of(read_values(model, targets, values))) }
  if node.get("is_not") is some(values) {
    tests.push(:none_of(read_values(model, targets, values)))
  }

  if tests.is_empty() { fail mistake_at(node, `needs a test, such as "is"`) }
  tests
}

// Reads one value, or a list of them.
fn read_values(model: Model, targets: [TypeId], node: Node) -> List<Value> {
  entries = if node.value() is :list(_) { node.items().list() } else { [node] }
  if entries.is_empty() { fail mistake_at(node, "needs at least one value") }

  var values = List<Value>()
  for entry in entries {
    values.push(convert.read_scalar(entry))
    tree = entry.tree()
    if not targets.any(id => is_of_type(model, id, tree)) {
      fail mistake_at(entry, "isn't a value of the type at that path")
    }
  }

  values
}

fn is_of_type(model: Model, id: TypeId, tree: json.Tree) -> Bool {
  _ = convert.decode(model, id, tree) catch InvalidDocument(_) { return false }
  true
}
