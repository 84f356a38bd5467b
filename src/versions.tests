import ./problems { InvalidSchema }

const known: List<Text> = ["0.9", "1.0", "1.10", "1.2", "2 beta"]

fn set_of(text: Str) -> VersionSet { parse_set(known, text, json.from_text(text).root()) }

fn members(text: Str) -> Text {
  set = set_of(text)
  var found = List<Text>()
  for version, name in known {
    if set.has(version) { found.push(name) }
  }

  found.join("|")
}

fn names_in(text: Str) -> List<Text> { read_names(json.parse(text).root()) }

test "a range has both its ends, and follows the schema's order" {
  expect members("1.0..1.2") == "1.0|1.10|1.2"
  expect members("..1.0") == "0.9|1.0"
  expect members("1.2 ..") == "1.2|2 beta"
  expect members("..") == "0.9|1.0|1.10|1.2|2 beta"
}

test "a set may have gaps, or be empty" {
  expect members("2 beta, ..0.9 , 1.10") == "0.9|1.10|2 beta"
  expect members("") == ""
}

test "a set of versions has one form, however it was made" {
  expect set_of("") == VersionSet.empty() and set_of("..").opposite(known) == VersionSet.empty()
  expect VersionSet.empty().opposite(known) == VersionSet.all(known)

  var added = VersionSet.empty()
  added.add(1)
  expect added == set_of("1.0") and added == set_of("0.9, 1.10..").opposite(known)
}

test "a mistyped set is refused" {
  expect members("1.1") fails InvalidSchema { reason: `"1.1" isn't one of the versions`, .. }
  expect members(each("1.2..1.10", "1.0,", "0.9..1.0..1.2", "1.0...1.2")) fails InvalidSchema { .. }
}

test "versions have distinct names that a set can spell" {
  expect names_in(`["1.0", "2 beta"]`) == ["1.0", "2 beta"]
  expect names_in(`["1", "1"]`) fails InvalidSchema { place: "[1]", reason: "repeats version 1" }
  expect names_in("[]") fails InvalidSchema { .. }

  name = each("", "1,2", "1..2", "1.", ".1", " 1")
  expect names_in("[{json.quote(name)}]") fails InvalidSchema { place: "[0]", .. }
}

test "a name that's only an invisible space is refused, since a set would read it as no name" {
  name = each("\u{a0}", "\u{3000}", "\u{200b}")
  expect names_in("[{json.quote(name)}]") fails InvalidSchema { place: "[0]", .. }
}
