// Compares the package with a plain reading of the spec: a version is suitable if some legal file
// of that version means the document. The formats are generated, and are small enough to try every
// file and every document.

import oldestfit { DoesNotFit, InvalidSchema, Schema }
import ./helpers { braces, examine, read_as }

type Digit = Int where 0 <= it <= 2

// How one version treats one field.
type Era = lacking | fixed(Digit) | required | optional | default(Digit)

// A file or a document is {"a": 0, "b": 0, "c": {"x": 0}}, and anything may be left out.
data Sheet { a: Int?, b: Int?, c: Inner? }
data Inner { x: Int? }

data Rules {
  a: Era,
  b: Era,
  c: Era,
  x: Era,
  max_a: Digit,
  min_x: Digit,
  banned_b: Digit?,
  allows_pair: Bool,
}

// The combination is `a` and `x` having these values.
data Format { versions: [Rules; 3], pair: (Digit, Digit) }

fn all_sheets() -> List<Sheet> {
  digits: List<Int?> = [none, 0, 1, 2]
  var inners = digits.map(x => some(Inner { x }))
  inners.push(none)
  digits.flat_map(a => digits.flat_map(b => inners.map(c => Sheet { a, b, c })))
}

// Returns what a field means, or none if the file is illegal.
fn read_field(era: Era, written: Int?, is_spellable: Bool) -> Int?? {
  match (era, written) {
    (:lacking | :optional, none) => some(none)
    (:fixed(digit) | :default(digit), none) => some(some(digit))
    (:required, none) | (:lacking | :fixed(_), some(_)) => none
    (:required | :optional | :default(_), some(_)) => if is_spellable {
      some(written)
    } else {
      none
    }
  }
}

fn read_a(rules: Rules, a: Int?) -> Int?? {
  read_field(rules.a, a, a is some(n) and n <= rules.max_a)
}

fn read_b(rules: Rules, b: Int?) -> Int?? {
  read_field(rules.b, b, b is some(n) and rules.banned_b != Digit(n))
}

fn read_c(rules: Rules, c: Inner?) -> Inner?? {
  inner = c else return some((try read_field(rules.c, none, true)).map(x => Inner { x }))
  if rules.c is :lacking | :fixed(_) { return none }
  some(some(Inner { x: try read_field(rules.x, inner.x, inner.x is some(n) and n >= rules.min_x) }))
}

fn Format.bans_pair(self, version: Int, sheet: Sheet) -> Bool {
  not @versions[version].allows_pair
    and sheet.a == Int(@pair.0)
    and sheet.c is some(inner)
    and inner.x == Int(@pair.1)
}

fn Format.meaning(self, version: Int, file: Sheet) -> Sheet? {
  rules = @versions[version]
  sheet = Sheet {
    a: try read_a(rules, file.a),
    b: try read_b(rules, file.b),
    c: try read_c(rules, file.c),
  }

  if @bans_pair(version, sheet) { none } else { sheet }
}

// A field has to change if no way of writing it gives its value, or it's part of a banned pair.
fn Format.places_to_change(self, version: Int, sheet: Sheet, files: [Sheet]) -> Set<Text> {
  rules = @versions[version]
  var places = Set<Text>()
  if not files.any(file => read_a(rules, file.a) == some(sheet.a)) { places.add("/a") }
  if not files.any(file => read_b(rules, file.b) == some(sheet.b)) { places.add("/b") }
  if not files.any(file => read_c(rules, file.c) == some(sheet.c)) {
    places.add(if sheet.c is none or rules.c is :lacking | :fixed(_) { "/c" } else { "/c/x" })
  }

  if @bans_pair(version, sheet) { places.extend(["/a", "/c/x"]) }
  places
}

fn Era.implied(self) -> Digit? {
  if self is :fixed(digit) | :default(digit) { digit } else { none }
}

// Returns the nearest rules that allow every value that they imply. Only a file that can
// have `c` can leave out `x`.
fn Rules.mended(self) -> Rules {
  var rules = copy self
  if @a.implied() is some(a) and a > @max_a { rules.max_a = a }
  if @b.implied() == @banned_b { rules.banned_b = none }
  if @c is not :lacking | :fixed(_) and @x.implied() is some(x) and x < @min_x { rules.min_x = x }
  if @c.implied() is some(x) {
    if x < rules.min_x { rules.min_x = x }
    if @x is :lacking | :fixed(_) { rules.x = :fixed(x) }
  }

  rules
}

fn member(name: Str, value: Int?) -> List<Text> {
  if value is some(n) { ["\"{name}\":{n}"] } else { [] }
}

fn Sheet.json(self) -> Text {
  var members = member("a", @a) + member("b", @b)
  if @c is some(inner) { members.push(`"c":` + braces(member("x", inner.x))) }
  braces(members)
}

fn Format.set_where(self, is_member: fn(Rules) -> Bool) -> Text {
  "\"{[0, 1, 2].filter(at => is_member(@versions[at])).map(at => "v{at}").join(",")}\""
}

// Returns a field's JSON, given the members that describe its type.
fn Format.field(self, type: Str, era_of: fn(Rules) -> Era, spell: fn(Digit) -> Text) -> Text {
  var defaults = List<Text>(), fixed = List<Text>()
  for at, rules in @versions {
    if era_of(rules) is :default(digit) { defaults.push("\"v{at}\":{spell(digit)}") }
    if era_of(rules) is :fixed(digit) { fixed.push("\"v{at}\":{spell(digit)}") }
  }

  braces([
    type,
    `"in":` + @set_where(rules => era_of(rules) is not :lacking | :fixed(_)),
    `"optional":` + @set_where(rules => era_of(rules) is :optional),
    `"default_by_version":` + braces(defaults),
    `"fixed_by_version":` + braces(fixed),
  ])
}

fn Format.integer(self, bound: Str, amount_of: fn(Rules) -> Digit) -> Text {
  limits =
    [0, 1, 2].map(at => braces(["\"in\":\"v{at}\"", "\"{bound}\":{amount_of(@versions[at])}"]))
  `"type":"integer","limits":` + "[{limits.join(",")}]"
}

fn Format.schema(self) -> Schema {
  choices = [0, 1, 2].map(n => {
    braces(["\"value\":{n}", `"in":` + @set_where(rules => rules.banned_b != Digit(n))])
  })

  a = @field(@integer("max", rules => rules.max_a), rules => rules.a, n => "{n}")
  b = @field(`"type":"choice","choices":` + "[{choices.join(",")}]", rules => rules.b, n => "{n}")
  x = @field(@integer("min", rules => rules.min_x), rules => rules.x, n => "{n}")
  c = @field(
    `"type":"object","fields":{"x":` + x + "}",
    rules => rules.c,
    n => braces(member("x", n)),
  )
  pair = braces([
    `"feature":"pair","in":` + @set_where(rules => rules.allows_pair),
    `"when":`
      + braces([`"a":` + braces(member("is", @pair.0)), `"c/x":` + braces(member("is", @pair.1))]),
  ])

  fields = braces([`"a":` + a, `"b":` + b, `"c":` + c])
  root = braces([`"type":"object"`, `"fields":` + fields, `"combinations":` + "[{pair}]"])
  Schema.parse(braces([`"versions":["v0","v1","v2"]`, `"root":` + root]))
}

test "a version is suitable exactly if one of its files means the document" (drawn: Format) {
  var format = copy drawn
  for edit rules in format.versions { rules = rules.mended() }
  if format != drawn { expect drawn.schema() fails InvalidSchema { .. } }

  schema = format.schema()
  sheets = all_sheets()
  for document in sheets {
    report = examine(schema, document.json())
    var suitable = List<Text>()
    for at, name in schema.versions() {
      places = Set.of(report.obstacles(name).flat_map(obstacle => obstacle.places()))
      expect places == format.places_to_change(at, document, sheets)

      files = sheets.filter(file => format.meaning(at, file) == document).map(file => file.json())
      if files.is_empty() {
        expect report.write(name) fails DoesNotFit { .. }
        continue
      }

      suitable.push(name)
      expect report.write(name).json() == files.min_by(file => file.size)
      for file in files { expect read_as(schema, file, name) == document.json() }
    }

    expect report.suitable == suitable and report.oldest() == suitable.first()
  }
}
