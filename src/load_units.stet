// Reads a number's `saved_times`.

import json { Node }
import ./by_version
import ./numbers
import ./problems { InvalidDocument, mistake_at }
import ./units { Units }
import ./versions { Version }

// Returns the units of each version that has its own, given the JSON and the label of a type.
pub fn read_units(names: [Text], type: Node, label: Str) -> Map<Version, Units> {
  var found = Map<Version, Units>()
  saved_times = type.get("saved_times") else return found
  for given in by_version.read_all(:factor, names, saved_times, versions.read_in(names, type)) {
    zeros = read_zeros(given.value)
      else fail mistake_at(given.value, "must be 10, 100, and so on up to 1000000000")
    kept_in = Units(zeros, label)
    for version in given.versions.list() { found[version] = kept_in }
  }

  found
}

// Returns the number of zeros in a factor, or none if `saved_times` can't have it.
fn read_zeros(node: Node) -> Int? {
  :number(number) = node.tree() else return none
  factor = numbers.from_json(number) catch InvalidDocument(_) { return none }
  zeros = factor.size().0 - 1
  if 1 <= zeros <= 9 and factor.int() == some(10.pow(zeros)) { zeros } else { none }
}
