// The conditions that make up a combination, and the places in a value that meet them.

import ./bounds { Bound }
import ./meaning { absence_meets, meets, satisfies }
import ./model { Model, TypeId, Value }
import ./places

// Is met by each place that the path leads to and that passes all the tests.
pub data Condition { path: List<Step>, tests: List<Test> }

// A field is named by its step in a JSON Pointer, such as "/width".
pub type Step = field(Text) | each_item

pub type Test = present(Bool) | one_of(Set<Value>) | none_of(Set<Value>) | within(Bound)

// Only `present` can pass where there's no value.
pub fn Test.passes(self, found: read Value?) -> Bool {
  claim result == satisfies(found, self)

  value = found else return self is :present(false)
  match self {
    :present(is_wanted) => is_wanted
    :one_of(values) => values.has(value)
    :none_of(values) => not values.has(value)
    :within(bound) => bound.admits(value)
  }
}

// Returns the places at the end of the path that pass the tests, relative to the value. A field has
// no value if its object has none, or if it belongs to another of a variant's cases.
pub fn find_places(
  model: Model,
  id: TypeId,
  value: Value,
  path: [Step],
  tests: [Test],
) -> List<Text> {
  claim (result.size > 0) == meets(model, id, value, path, tests)

  step = path.first() else return if tests.all(test => test.passes(value)) { [""] } else { [] }
  rest = path[1..]
  match (step, model.types[id].kind, value) {
    (_, :variant(cases), :case(at, object)) =>
      find_places(model, cases[at].type_id, object, path, tests)
    (:field(name), :object(fields), :object(values)) => {
      at = fields.find_where(field => field.step == name) else return find_absent(path, tests)
      inner = values.entries[values.find(at) else return find_absent(path, tests)].value
      find_places(model, fields[at].type_id, inner, rest, tests).map(place => "{name}{place}")
    }
    (:each_item, :list(item_id), :list(items)) | (:each_item, :map(item_id), :map(_, items)) => {
      var found = List<Text>()
      for at, item in items {
        invariant (found.size > 0)
          == any earlier in items[..at] { meets(model, item_id, earlier, rest, tests) }

        inside = find_places(model, item_id, item, rest, tests)
        found.append(inside.map(place => "{step_to_item(value, at)}{place}"))
      }

      found
    }
    else => find_absent(path, tests)
  }
}

fn step_to_item(collection: Value, at: Size) -> Text {
  if collection is :map(keys, _) { places.step_to(keys[at]) } else { "/{at}" }
}

// Follows a path through values that aren't there. A list that isn't there has no items.
pub fn find_absent(path: [Step], tests: [Test]) -> List<Text> {
  claim (result.size > 0) == absence_meets(path, tests)

  if path.has(:each_item) or not tests.all(test => test.passes(none)) { return [] }
  [path.filter_map(step => if step is :field(name) { some(name) } else { none }).join("")]
}
