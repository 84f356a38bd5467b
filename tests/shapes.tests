// Compares the package with plain.tests, and with a search of every file that could mean a
// document, on generated formats of every shape.

import json { Tree }
import oldestfit { DoesNotFit, InvalidSchema, Report, Schema }
import ./formats { Format, Maker }
import ./plain { Fault, Reader, fields_of, object_of, parts_of, type_of_part, versions, with_parts }

fn Format.reader(self, version: Str) -> Reader { Reader { types: @types, version } }

fn sorted(take tree: Tree) -> Tree {
  tree.sort()
  tree
}

// Reading only adds fields, so any file that means the value is one of these.
fn all_files(reader: Reader, named: Tree, value: Tree) -> List<Tree> {
  type = reader.resolved(named)
  var files: List<List<(Text, Tree)>> = [[]]
  for (name, part) in parts_of(value) {
    ways = if type_of_part(type, value, name) is some(inner) {
      all_files(reader, inner, part)
    } else {
      [part]
    }

    var longer = files.flat_map(file => ways.map(way => file + [(name, way)]))
    if fields_of(type, value).any(field => field.0 == name) { longer.append(files) }
    files = longer
  }

  files.map(parts => with_parts(value, parts))
}

// A document with more members than this has too many files to search.
const most_members = 7

fn compare_files(format: Format, schema: Schema, report: Report, document: Tree) {
  candidates = all_files(format.reader("1"), format.root, document)
  for version in versions {
    reader = format.reader(version)
    files = candidates
      .filter(file => {
        reader.filled(format.root, file) == document
          and reader.is_legal(format.root, file, document)
      })
      .map(file => reader.in_units(format.root, file) else panic("it's legal"))

    expect report.suitable.has(version) == not files.is_empty()
    if files.min_by(file => file.json().size) is some(shortest) {
      expect sorted(report.write(version)) == shortest
    }

    for file in files { expect sorted(schema.read(file, version)) == document }
  }
}

fn compare_features(report: Report, faults: [List<Fault>]) {
  var before = List<Text>(), after = List<Text>()
  for feature in Set.of(faults.flat_map(list => list.map(fault => fault.feature))) {
    blocks = faults.map(list => list.any(fault => fault.feature == feature))
    hidden_in = faults
      .flat_map(list => list.filter(fault => fault.feature == feature))
      .flat_map(fault => fault.hidden_in)
    allows = List.filled_by(versions.size, at => not blocks[at] and not hidden_in.has(versions[at]))
    pivot = faults.find_where(list => list.is_empty())
      else allows.find(true)
      else blocks.find(false)
      else blocks.size
    if blocks[..pivot].has(true) { before.push(feature) }
    if blocks[pivot..].has(true) { after.push(feature) }
  }

  expect report.forcing_newer.sorted() == before.sorted()
  expect report.ruling_out_later.sorted() == after.sorted()
}

fn shown(faults: [Fault]) -> List<Text> {
  faults.map(fault => "{fault.feature} {fault.places}").sorted()
}

// Returns the suitable versions.
fn compare_document(format: Format, schema: Schema, document: Tree) -> List<Text> {
  report = schema.examine(document)
  faults = versions.map(version => format.reader(version).faults(format.root, document))
  for at, version in versions {
    found = report.obstacles(version).map(obstacle => {
      Fault { feature: obstacle.feature, places: obstacle.places().sorted() }
    })

    expect shown(found) == shown(faults[at])
    expect report.suitable.has(version) == faults[at].is_empty()
    if faults[at].is_empty() {
      expect sorted(schema.read(report.write(version), version)) == document
    } else {
      expect report.write(version) fails DoesNotFit { .. }
    }
  }

  compare_features(report, faults)
  if document.json().count(":") <= most_members { compare_files(format, schema, report, document) }
  report.suitable
}

// Returns how each of the format's documents came out, or that it was refused.
fn compare_format(seed: u64, has_units: Bool = false) -> List<Text> {
  var maker = Maker(seed, has_units)
  format = maker.format()
  if not versions.all(version => format.reader(version).is_sound(format.root)) {
    expect Schema.parse(format.json()) fails InvalidSchema { .. }
    return ["refused"]
  }

  schema = Schema.parse(format.json())
  var outcomes = List<Text>()
  for version in versions + versions {
    file = maker.value(format.root)
    meant = format.reader(version).filled(format.root, file)
    suitable = compare_document(format, schema, meant else file)
    outcomes.push(suitable.join(""))

    // respelled_shapes.tests reads files whose numbers aren't whole.
    saved = format.reader(version).in_units(format.root, file) else continue
    if meant is some(document) and suitable.has(version) {
      expect sorted(schema.read(saved, version)) == document
    } else {
      expect schema.read(saved, version) fails DoesNotFit { .. }
    }
  }

  outcomes
}

test "a format of any shape gives a plain reading's answers" (seed: u64) {
  _ = compare_format(seed)
}

test "300 fixed formats give a plain reading's answers, and between them fit every set of versions" {
  set_time_limit(120s)
  var outcomes = Set<Text>()
  for seed in 0..300 { outcomes.extend(compare_format(u64(seed))) }
  expect outcomes.has("refused") and outcomes.size == 1 + 16
}

test "a format with units gives a plain reading's answers" (seed: u64) {
  _ = compare_format(seed, has_units: true)
}

test "300 fixed formats with units give a plain reading's answers, and fit every set of versions" {
  set_time_limit(120s)
  var outcomes = Set<Text>()
  for seed in 0..300 { outcomes.extend(compare_format(u64(seed), has_units: true)) }
  expect outcomes.has("refused") and outcomes.size == 1 + 16
}

test "a format's mistakes don't count in the versions that lack the field around it" {
  set_time_limit(120s)
  is_fixed = each(false, true)
  for seed in 0..300 {
    var maker = Maker(u64(seed))
    format = maker.format()
    sound = versions.filter(version => format.reader(version).is_sound(format.root))
    if sound == versions { continue }

    var field =
      object_of([("type", :text("list")), ("items", format.root), ("in", :text(sound.join(",")))])

    if is_fixed { _ = field.put("fixed", :list([])) }
    root = object_of([("type", :text("object")), ("fields", object_of([("all", field)]))])
    expect Schema.parse(Format { ..format, root }.json()) succeeds
  }
}
