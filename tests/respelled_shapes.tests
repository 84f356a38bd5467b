// Gives generated formats spellings, and compares the package's answers with plain_spellings.tests
// and with its own answers for the same format without them.

import json { Tree }
import oldestfit { DoesNotFit, InvalidDocument, InvalidSchema, Report, Schema }
import random { Rng }
import ./formats { Format, Maker }
import ./helpers { parsed }
import ./plain { Reader, member, members, object_of, text_at, versions }
import ./plain_spellings { WrongShape, has_clash, spelled, unspelled }

// Most of these are the names that formats.tests gives to other things.
const field_names = `"a" "b" "c~/" "k/" "shared" "x" "g" ["b"] ["g","a"] ["g","b"] ["a","g"] ["g","a","x"] ["g","x","g","x"]`
const tag_names = `"a" "shared" "x" "g" "k/"`
const case_names = `"x" "y" "z"`
const choice_names = `"a" "1" 1 2 null true`

// `clashes` has the versions in which it has left two things spelled alike.
type Respeller { rng: Rng, clashes: Set<Text> = Set() }

fn Respeller.annotate(edit self, edit thing: Tree, key: Str, names: Str) {
  var sets = Map<Text, List<Text>>()
  for version in versions {
    is_had = thing.get("in") is none or text_at(thing, "in").contains(version)
    if is_had and @rng.chance(0.4) {
      name = @rng.choice(names.words().list()) else panic("there's a word")
      sets.get_or_insert(name, []).push(version)
    }
  }

  _ = thing.put(key, object_of(sets.map((name, set) => (set.join(","), parsed(name)))))
}

// Calls `change` on each item or member of the list or the object that's under `key`.
fn edit_parts(edit owner: Tree, key: Str, change: fn(edit Tree)) {
  _ = owner.edit_at([key], (edit parts) => match edit parts {
    :list(items) => for edit item in items { change(edit item) }
    :object(named) => named.edit_each((_, edit part) => change(edit part))
    else => {}
  })
}

fn Respeller.annotate_parts(edit self, edit type: Tree) {
  if type.get("tag") is not none { @annotate(edit type, "tag_saved_as", tag_names) }
  edit_parts(
    edit type,
    "choices",
    (edit choice) => @annotate(edit choice, "saved_as", choice_names),
  )
  edit_parts(edit type, "fields", (edit field) => @annotate(edit field, "saved_as", field_names))
  edit_parts(edit type, "cases", (edit case) => {
    @annotate(edit case, "saved_as", case_names)
    edit_parts(edit case, "fields", (edit field) => @annotate(edit field, "saved_as", field_names))
  })
}

// Respells a type and all that's inside it. Now and then, it leaves a clash.
fn Respeller.respell(edit self, edit type: Tree) {
  _ = type.edit_at(["items"], (edit item) => @respell(edit item))
  edit_parts(edit type, "fields", (edit field) => @respell(edit field))
  edit_parts(edit type, "cases", (edit case) => {
    edit_parts(edit case, "fields", (edit field) => @respell(edit field))
  })

  may_clash = @rng.chance(0.06)
  for _ in 0..50 {
    var attempt = copy type
    @annotate_parts(edit attempt)
    clashes = versions.filter(version => has_clash(Reader { types: :null, version }, attempt))
    if may_clash or clashes.is_empty() {
      @clashes.extend(clashes)
      type = attempt
      return
    }
  }
}

// One format, with its spellings and without.
data Pair { format: Format, respelled: Schema, bare: Schema }

fn Pair.reader(self, version: Str) -> Reader { Reader { types: @format.types, version } }

fn findings(report: Report) -> Text {
  obstacles = versions.map(version => report.obstacles(version).map(obstacle => "{obstacle}"))
  "{report.suitable} {report.forcing_newer} {report.ruling_out_later} {obstacles}"
}

fn Pair.compare_document(self, document: Tree) {
  (report, bare_report) = (@respelled.examine(document), @bare.examine(document))
  expect findings(report) == findings(bare_report)
  for version in report.suitable {
    (file, bare_file) = (report.write(version), bare_report.write(version))
    expect file.json() == spelled(@reader(version), @format.root, bare_file).json()

    var read_back = @respelled.read(file, version)
    read_back.sort()
    expect read_back == document
  }
}

// Returns how reading the file came out.
fn Pair.compare_file(self, file: Tree, version: Str) -> Text {
  bare_file = unspelled(@reader(version), @format.root, file) catch WrongShape(wrong) {
    _ = @respelled.read(file, version) catch InvalidDocument(e) {
      expect e.place == wrong.place
      return "wrong shape"
    }

    panic("{file.json()} was read, though it's wrong at {wrong.place}")
  }

  document = @bare.read(bare_file, version) catch DoesNotFit(expected) {
    expect (@respelled.read(file, version).json() catch DoesNotFit(e) { "{e.obstacles}" })
      == "{expected.obstacles}"
    return "doesn't fit"
  }

  expect @respelled.read(file, version) == document
  "read"
}

// Returns how each of the format's files came out, or that it was refused.
fn compare_format(seed: u64, has_units: Bool = false) -> List<Text> {
  var maker = Maker(seed, has_units), respeller = Respeller { rng: random.new(seed) }
  bare_format = maker.format()
  bare = Schema.parse(bare_format.json()) catch InvalidSchema(_) { return [] }

  var format = copy bare_format
  respeller.respell(edit format.root)
  for (name, _) in members(bare_format.types) {
    _ = format.types.edit_at([name], (edit type) => respeller.respell(edit type))
  }

  respelled = Schema.parse(format.json()) catch InvalidSchema(e) {
    expect respeller.clashes.any(version => e.reason.ends_with(" in version {version}"))
    return ["refused"]
  }

  expect respeller.clashes.is_empty()
  pair = Pair { format, respelled, bare }
  var outcomes = List<Text>()
  for version in versions {
    value = maker.value(bare_format.root)
    pair.compare_document(pair.reader(version).filled(format.root, value) else value)

    // The file is read as its own version, and as each of the others.
    file = spelled(pair.reader(version), format.root, value)
    for other in versions { outcomes.push(pair.compare_file(file, other)) }
  }

  outcomes
}

test "spellings change only a format's files, and as a plain reading says" (seed: u64) {
  _ = compare_format(seed)
}

test "spellings change only the files of a format with units, and as a plain reading says" (
  seed: u64,
) {
  _ = compare_format(seed, has_units: true)
}

test "spellings change only the files of 300 fixed formats, which often have each outcome" {
  set_time_limit(120s)
  var counts = Map<Text, Int>()
  for seed in 0..300 {
    for outcome in compare_format(u64(seed)) { counts.increment(outcome) }
  }

  expect counts.size == 4 and counts.all((_, count) => count >= 10)
}
