// A slow, plain reading of README.md, which works on a schema's JSON and shares no code with the
// package. It only knows the notation that formats.tests writes, where a version is one digit.

import json { Tree }

pub const versions: List<Text> = ["1", "2", "3", "4"]

// How one version reads a schema. `types` has the named types. Units don't matter in a value that's
// left out.
pub data Reader { types: Tree, version: Text, is_left_out: Bool = false }

// An obstacle's feature, its sorted places, and the versions that lack a field or a case around it.
pub data Fault { feature: Text, places: List<Text>, hidden_in: List<Text> = [] }

pub fn members(tree: Tree?) -> List<(Text, Tree)> {
  var found = List<(Text, Tree)>()
  if tree is some(:object(object)) {
    for at, name in object.names { found.push((name, object.values[at])) }
  }

  found
}

// Returns an object with its members sorted, so that `==` ignores their order.
pub fn object_of(parts: [(Text, Tree)]) -> Tree {
  var tree = json.from_members(parts.map(part => (part.0[..], part.1)))
  tree.sort()
  tree
}

pub fn member(tree: Tree, name: Str) -> Tree? { copy tree.get(name) }

pub fn text_at(tree: Tree, name: Str) -> Text { tree.at(name).as_text() else "" }

fn list_at(tree: Tree, name: Str) -> [Tree] { tree.list_at(name) else [] }

// Returns a list's or an object's parts, each with its index or its name.
pub fn parts_of(value: Tree) -> List<(Text, Tree)> {
  :list(items) = value else return members(value)
  List.filled_by(items.size, at => ("{at}", items[at]))
}

pub fn with_parts(value: Tree, parts: [(Text, Tree)]) -> Tree {
  if value is :list(_) { return :list(parts.map(part => part.1)) }
  if value is :object(_) { object_of(parts) } else { value }
}

pub fn step(name: Str) -> Text { "/" + name.replace("~", "~0").replace("/", "~1") }

pub fn Reader.resolved(self, type: Tree) -> Tree { member(@types, text_at(type, "type")) else type }

fn case_of(type: Tree, value: Tree) -> Tree? {
  member(try member(type, "cases"), text_at(value, text_at(type, "tag")))
}

// A variant's fields depend on the value's case. The tag isn't among them.
pub fn fields_of(type: Tree, value: Tree) -> List<(Text, Tree)> {
  own = if case_of(type, value) is some(case) { members(member(case, "fields")) } else { [] }
  members(member(type, "fields")) + own
}

// Returns the value's case, if the version has it. A version has no rules for any other.
fn Reader.known_case(self, type: Tree, value: Tree) -> Tree {
  if case_of(type, value) is some(case) and @has(case) { case } else { :null }
}

// Returns the type of an item or a field. A tag has none.
pub fn type_of_part(type: Tree, value: Tree, name: Str) -> Tree? {
  member(type, "items") else fields_of(type, value).first_where(field => field.0 == name)?.1
}

pub fn Reader.has(self, annotated: Tree) -> Bool { text_at(annotated, "in").contains(@version) }

fn Reader.declared(self, field: Tree) -> Tree? {
  values = try member(field, if @has(field) { "default_by_version" } else { "fixed_by_version" })
  member(values, @version)
}

// Whether the version can hold each default and fixed value that it could come to use.
pub fn Reader.is_sound(self, named: Tree) -> Bool {
  type = @resolved(named)
  if member(type, "items") is some(item_type) { return @is_sound(item_type) }

  holders = if type.get("cases") is none {
    [type]
  } else {
    members(member(type, "cases"))
      .map(case => case.1)
      .filter(case => @has(case))
      .flat_map(case => [type, case])
  }

  holders.flat_map(holder => members(member(holder, "fields"))).all(((name, field)) => {
    if @declared(field) is not none and @omitted(field) is none { return false }

    // No file goes inside a field that its version lacks, and "next" leads back to its own type.
    name == "next" or not @has(field) or @is_sound(field)
  })
}

// Returns what leaving the field out means, which may be no value, or none if it can't be left out.
fn Reader.omitted(self, field: Tree) -> Tree?? {
  if @declared(field) is some(declared) {
    value = try @filled(field, declared)
    return if @can_imply(field, value) { some(some(value)) } else { none }
  }

  if @has(field) and not text_at(field, "optional").contains(@version) { none } else { some(none) }
}

pub fn Reader.can_imply(self, field: Tree, value: Tree) -> Bool {
  Reader { ..self, is_left_out: true }.faults(field, value).is_empty()
}

pub fn Reader.factor(self, type: Tree) -> Tree? {
  member(try member(type, "saved_times"), @version)
}

// Multiplies a file's numbers by the version's factors. Returns none if a product isn't whole. The
// generated numbers are eighths, which floats hold exactly.
pub fn Reader.in_units(self, named: Tree, file: Tree) -> Tree? {
  type = @resolved(named)
  if @factor(type) is some(factor) {
    product = (try file.as_float()) * (try factor.as_float())
    if product != product.floor() { return none }
    return Tree.number(json.Number.from_int(try product.to_int()))
  }

  var parts = parts_of(file)
  for edit part in parts {
    if type_of_part(type, file, part.0) is some(inner) { part.1 = try @in_units(inner, part.1) }
  }

  with_parts(file, parts)
}

// Fills in what a file leaves out. Returns none if some of that is required.
pub fn Reader.filled(self, named: Tree, file: Tree) -> Tree? {
  type = @resolved(named)
  var parts = parts_of(file)
  for edit part in parts {
    if type_of_part(type, file, part.0) is some(inner) { part.1 = try @filled(inner, part.1) }
  }

  for (name, field) in fields_of(type, file) {
    if file.get(name) is none and (try @omitted(field)) is some(value) { parts.push((name, value)) }
  }

  with_parts(file, parts)
}

// Whether the version could have written all that's in a file. The document is the file filled in.
pub fn Reader.is_legal(self, named: Tree, file: Tree, document: Tree) -> Bool {
  type = @resolved(named)
  meant = Map.of_pairs(parts_of(document))
  @broken_rules(type, document, "").is_empty()
    and @in_units(type, file) is not none
    and fields_of(type, file).all(((name, field)) => file.get(name) is none or @has(field))
    and parts_of(file).all(((name, part)) => {
      inner = type_of_part(type, file, name) else return true
      @is_legal(inner, part, meant[name])
    })
}

// Returns all that keeps the version from holding a value. `at` is where its type is in the schema.
pub fn Reader.faults(self, named: Tree, value: Tree, place: Str = "", at: Str = "") -> List<Fault> {
  type = @resolved(named)
  label = if type == named { Text(at) } else { text_at(named, "type") }
  var faults = @broken_rules(type, value, place)
  if not @is_left_out and @factor(type) is some(factor) and @in_units(type, value) is none {
    feature = "{label} max_places {factor.json().count("0")}".trim_start()
    faults.push(Fault { feature, places: [place] })
  }

  if member(type, "items") is some(item_type) {
    for (name, item) in parts_of(value) {
      faults.append(@faults(item_type, item, "{place}{step(name)}", "{label}[]"))
    }
  }

  case = @known_case(type, value)
  for (name, field) in members(member(type, "fields")) + members(member(case, "fields")) {
    owner = if case.at("fields").get(name) is none {
      ""
    } else {
      text_at(value, text_at(type, "tag"))
    }

    field_at = [label, owner, name].filter(part => part != "").join(".")
    found = @field_faults(field, member(value, name), "{place}{step(name)}", field_at)
    faults.append(inside_case(found, case_of(type, value)))
  }

  faults
}

fn Reader.field_faults(self, field: Tree, value: Tree?, place: Str, at: Str) -> List<Fault> {
  if @omitted(field) == some(value) { return [] }
  if not @has(field) { return [fault(field, [place])] }
  faults = @faults(field, value else return [fault(field, [place])], place, at)
  if faults.is_empty() { return [] }
  hidden(faults, versions.filter(version => {
    other = Reader { ..self, version }
    not other.has(field) and other.omitted(field) != some(value)
  }))
}

fn inside_case(faults: [Fault], case: Tree?) -> List<Fault> {
  hidden(
    faults,
    versions.filter(version => case is some(it) and not text_at(it, "in").contains(version)),
  )
}

fn hidden(faults: [Fault], lacking: [Text]) -> List<Fault> {
  faults.map(fault => Fault { ..fault, hidden_in: fault.hidden_in + lacking })
}

fn fault(annotated: Tree, places: [Text]) -> Fault {
  Fault { feature: text_at(annotated, "feature"), places: Set.of(places).keys().sorted() }
}

// Returns the faults of the value itself, apart from those of its parts.
fn Reader.broken_rules(self, type: Tree, value: Tree, place: Str) -> List<Fault> {
  var faults = List<Fault>()
  for limit in list_at(type, "limits") {
    for (key, amount) in members(limit) {
      if @has(limit) and key is not "in" | "feature" and not passes(value, key, amount) {
        faults.push(fault(limit, [place]))
      }
    }
  }

  for choice in list_at(type, "choices") {
    if member(choice, "value") == value and not @has(choice) { faults.push(fault(choice, [place])) }
  }

  if case_of(type, value) is some(case) and not @has(case) {
    faults.push(fault(case, ["{place}{step(text_at(type, "tag"))}"]))
  }

  case = @known_case(type, value)
  faults
    + @banned(type, value, list_at(type, "combinations"), place)
    + inside_case(@banned(type, value, list_at(case, "combinations"), place), case)
}

// Returns a fault for each of the combinations that the value uses and the version doesn't allow.
fn Reader.banned(self, type: Tree, value: Tree, combinations: [Tree], place: Str) -> List<Fault> {
  var faults = List<Fault>()
  for combination in combinations {
    groups = members(member(combination, "when"))
      .map(((path, tests)) => { @meeting(type, value, path.split('/').list(), tests, place) })

    if not @has(combination) and groups.all(group => not group.is_empty()) {
      faults.push(fault(combination, groups.flat_map(group => group)))
    }
  }

  faults
}

// Returns the places at the end of a path that pass all the tests.
fn Reader.meeting(
  self,
  named: Tree,
  found: Tree?,
  path: [Str],
  tests: Tree,
  place: Str,
) -> List<Text> {
  next = path.first() else {
    is_met = members(tests).all(((key, operand)) => passes(found, key, operand))
    return if is_met { [place] } else { [] }
  }

  type = @resolved(named)
  value = found else Tree.null
  var places = List<Text>(), is_there = false
  for (name, part) in parts_of(value) {
    is_item = type.get("items") is not none
    if next == if is_item { "*" } else { step(name)[1..] } {
      inner = type_of_part(type, value, name) else Tree.null
      places.append(@meeting(inner, part, path[1..], tests, "{place}{step(name)}"))
      is_there = true
    }
  }

  if is_there or next == "*" { return places }
  @meeting(:null, none, path[1..], tests, "{place}/{next}")
}

// Whether a value, or the lack of one, passes a bound or another of a condition's tests.
pub fn passes(found: Tree?, key: Str, operand: Tree) -> Bool {
  if key == "present" { return operand == :bool(found is not none) }
  value = found else return false
  if key is "is" | "is_not" {
    is_listed = if operand is :list(values) { values.has(value) } else { operand == value }
    return is_listed == (key == "is")
  }

  (size, edge) = (size_of(value, key) else return false, operand.as_float() else panic("a number"))
  if key == "above" { return size > edge }
  if key == "below" { return size < edge }
  if key.starts_with("min") { size >= edge } else { size <= edge }
}

fn size_of(value: Tree, bound: Str) -> F64? {
  match (bound.cut('_').1 else "", value) {
    ("", _) => value.as_float()
    ("places", :number(number)) => F64((number.source.cut('.').1 else "").size)
    ("chars", :text(text)) => F64(text.char_list().size)
    ("bytes", :text(text)) => F64(text.size)
    ("items", :list(_) | :object(_)) => F64(parts_of(value).size)
    else => none
  }
}
