# oldestfit
This package finds which versions of a file format can hold a document. A program can then save in the
oldest of them, so that more readers can open the file.

You describe your format in one JSON schema, which says which versions had each field, choice, limit
and combination of features. For any document, the package tells you which versions suit it, which
features block the others, and which places would have to change. It also gives you the file to save
in a version that suits, and reads such a file back.

## Saving in the oldest version
Add the package to your project with `stet add PATH/TO/THIS/FOLDER formats/oldestfit`. Then parse your
schema, examine a document, and write it in the oldest version that suits.

In this format, version 1 limits a note to 8 bytes. Only version 4 stores `wrap`, since versions 1 and 2
always wrap and version 3 never does. Save the program as src/main.stet, and run it with `stet run`. The
comments show what it prints.

```stet
import json
import formats/oldestfit { Schema }

const notes_format = `
  {
    "versions": ["1", "2", "3", "4"],
    "root": {"type": "object", "fields": {
      "text": {"type": "text", "limits": [{"in": "1", "max_bytes": 8, "feature": "long notes"}]},
      "wrap": {"type": "boolean", "in": "4", "default": false, "fixed_by_version": {"..2": true, "3": false}}
    }}
  }
  `

fn main() {
  schema = Schema.parse(notes_format)
  report = schema.examine(json.parse(`{"text": "Buy more bolts", "wrap": true}`).tree())

  Console.print("{report.suitable}")  // ["2", "4"]
  Console.print("{report.forcing_newer}")  // ["long notes"]
  Console.print("{report.ruling_out_later}")  // ["wrap"]
  for obstacle in report.obstacles("3") { Console.print("{obstacle}") }  // /wrap must be false (wrap)

  oldest = report.oldest() else return Console.print("No version can hold it.")
  file = report.write(oldest)
  Console.print(file.json())  // {"text":"Buy more bolts"}
  Console.print(schema.read(file, oldest).json())  // {"text":"Buy more bolts","wrap":true}
}
```

demo/ has a larger example. Build it with `stet build demo/main.stet -o tmp/demo`.

## Documents and files
A **document** states all that it means. A field that it leaves out has no value, and doesn't take a
default. A **file** is what one version saves, and may lean on that version's defaults and use its
spellings and units. So pass a saved file through `read` before you examine it. Both are a `json.Tree`.
Recording which version a file is in is left to you.

| Call | What it gives |
|-|-|
| `Schema.parse(text)` | The schema. It fails with `InvalidSchema`, which says where and why. |
| `schema.versions()` | The names of all the versions. |
| `schema.read(file, version)` | The document that a file means. |
| `schema.examine(document)` | A report. |
| `report.suitable`, `report.oldest()` | The versions that fit, oldest first, and the first of them. |
| `report.forcing_newer` | The features that block a version before the oldest that fits. |
| `report.ruling_out_later` | The features that block a version after it. |
| `report.obstacles(version)` | What's in the way. Each has a `feature`, a `reason` to match on, and `places()`, which are JSON Pointers. |
| `report.write(version)` | The file to save, in that version's spellings and units, and without the fields that it implies. |

An unknown field or choice, or a value of the wrong type, fails with `InvalidDocument`. A version that
isn't in the schema fails with `UnknownVersion`. `read` and `write` fail with `DoesNotFit` if the
version can't hold the document.

Even a whole number may be written with an exponent, if it ends in a long run of zeros. 1e20 is written
as `100000000000000000000`, but 1000000000000000000000 is written as `1e21`.

## The schema
A schema has `versions`, which are names, oldest first, and the `root` type of a document. It may
also have `types`, an object of named types, which can refer to each other and to themselves.

A **set of versions** is a text such as `"2.0"`, `"1.1..2.0"`, `"..1.1, 3.0.."`, or `""` for none. A
range includes both its ends. `in` gives the versions that have something, and is all of them if it's
left out. `feature` gives it a name for reports, and several things may share one.

| `type` | Its other keys |
|-|-|
| `boolean`, `integer`, `text` | |
| `number` | Perhaps `saved_times`. See "Changes of units". |
| `choice` | `choices`, a list. Each is a text, a number, true, false or null, or is `{"value": …, "in": …, "feature": …, "saved_as": …}`. |
| `list`, `map` | `items`, a type. A map is an object with any keys. |
| `object` | `fields`, by name, and perhaps `combinations`. |
| `variant` | `tag`, the field that names the case, and `cases`, by name. It may have `tag_saved_as`, and `fields` and `combinations` that all its cases share. A case may have `in`, `feature`, `saved_as`, `fields` and `combinations`. |
| The name of one of `types` | |

A named type has to be defined by a built-in type, so a schema is refused if one is only another's name.
It's also refused if a field of a named type has `limits` or `saved_times`. Put those in the named
type's own definition.

A **field** is a type with any of these keys added:

| Key | Meaning |
|-|-|
| `in`, `feature` | The versions that can store the field, and its name in reports. |
| `default` | What those versions mean if a file leaves it out. |
| `optional` | True, or a set of versions. There, leaving it out means no value. With neither this nor a default, it's required. |
| `fixed` | How the versions without the field always behave. If that isn't given, they only hold a document in which it has no value. |
| `default_by_version`, `fixed_by_version` | The same where they changed, as in `{"..1.1": 72, "2.0..": 96}`. |
| `saved_as` | How some versions' files spell it. See "Renames and moves". |

A default or a fixed value has to be one that its version allows, by its type's choices, cases, limits
and combinations, and by the fields inside it. So a choice's `in` includes the versions that only
imply it. A version that could never use the value, since it lacks the case or the field around it,
doesn't count, unless a fixed value of that version takes it.

**Limits** go on a type, as in `"limits": [{"in": "..1.1", "max": 4096, "feature": "large canvases"}]`.
A value has to keep all the limits of a version. These are the bounds:

| For | Bounds |
|-|-|
| A number | `min` and `max`, which include the edge, `above` and `below`, which don't, and `max_places` |
| A text | `min_chars`, `max_chars` (code points), `min_bytes`, `max_bytes` (UTF-8) |
| A list or a map | `min_items`, `max_items` |

`max_places` and the bounds on a text, a list or a map are counts. A schema is refused if a count has a
point or an exponent, so write `8` and `1000`, and not `8.0` or `1e3`.

A **combination** needs `feature`, `in` and `when`. It's allowed only `in` those versions, and a document
uses it if all the conditions in `when` are met:

```json
{
  "feature": "compressed transparency",
  "in": "2.1..",
  "when": {"compression": {"is_not": "none"}, "shapes/*/opacity": {"below": 1}}
}
```

A path starts at the object that has the combination, and `*` stands for any item of a list or a map.
In a field's name, write `~` as `~0` and `/` as `~1`. A path can't name a field that's called `*`.
The tests are `is` and `is_not`, which take a value or a list of them, `present`, which takes true or
false, and the bounds. Each condition may be met by a different item, so to test two fields of the
same item, put the combination on the item's type.

A default has to keep its limits, so for a number that's 0 by default and otherwise at least 10, use a
combination that no version allows:

```json
{"versions": ["1", "2"], "root": {"type": "object",
  "fields": {"gap": {"type": "integer", "default": 0}},
  "combinations": [{"feature": "small gaps", "in": "", "when": {"gap": {"below": 10, "is_not": 0}}}]
}}
```

A bound has to apply to one of the types that its path leads to, so it's refused if those are all
choices. If the field is a choice in only some of a variant's cases, the bound tests that choice's
number or text too.

A schema is refused if no document could use one of its combinations, or if a version's limits on a
type allow no value. That check misses these cases:
- The bounds only leave no room because the number has to be whole or has `max_places`, and the lower
  edge has over 18 digits when it's written to that many places.
- `is_not` lists every text of an allowed size, other than size 0.
- Conditions need more different items than a `max_items` among them allows.
- The combination's type is a named one that nothing uses, or lies too deep for its path.

## Renames and moves
A field, a case, or a choice in its long form may have `saved_as`, which gives its spelling in some
versions' files. A variant may have `tag_saved_as`, for its tag. Other versions use the schema's name.
Here, version 1 called `source` "input" and wrote "word" as true, and version 3 moved `font_size`:

```json
{"versions": ["1", "2", "3"], "root": {"type": "object", "fields": {
  "source": {"type": "text", "saved_as": {"1": "input"}},
  "font_size": {"type": "integer", "default": 12, "saved_as": {"3..": ["font", "size"]}},
  "wrap": {"type": "choice", "choices": [{"value": "word", "saved_as": {"1": true}}, "none"]}
}}}
```

One document then suits all three, and each of these files reads back as it:

| Version | File |
|-|-|
| 1 | `{"input":"hi","font_size":14,"wrap":true}` |
| 2 | `{"source":"hi","font_size":14,"wrap":"word"}`, which is the document itself |
| 3 | `{"source":"hi","font":{"size":14},"wrap":"word"}` |

A tag's or a case's spelling is a text. A choice's is a text, a number, true, false or null. A field's
is a text, or a list of one to four texts. The last is its name, and the others are **groups** around
it, outermost first. A group is an object that's only in the file, and means nothing. Fields of one
object may share it. It's only written if a field inside it is, and a missing or empty one leaves out
all its fields. Groups don't count toward the limit on depth.

Only files have spellings. Documents, defaults, fixed values, conditions, features and obstacles use
the schema's names, and have no groups. A map's keys are never respelled.

`read` takes only its version's spellings. Any other, even the schema's name, fails with
`InvalidDocument`, as does a group that isn't an object or has an unknown member. That refusal gives
the place, and any list of choices or cases, as the version spells them.

Things may trade spellings, and a spelling may pass from one thing to another. What a version lacks is
read by the schema's name, unless the version uses that for something that it has, or for a group.

A schema is refused if:
- A version would spell alike two of its cases in one variant, two of its choices in one type (numbers
  by value), two of its fields in one object, or a field and a group. In each case that the version
  has, the tag and the shared fields count with the case's own.
- The sets of one `saved_as` or `tag_saved_as` overlap, one is empty, or one has a version that the
  `in` beside it leaves out.
- A spelling has the wrong form.

## Changes of units
A `number` type may have `saved_times`, wherever it may have limits. Each key is a set of versions, and
each value is a factor: 10, 100, and so on up to 1000000000. Those versions' files keep a whole number,
which is the document's value times the factor. Here, version 1 kept whole milliseconds, and version 2
keeps seconds:

```json
{"versions": ["1", "2"], "root": {"type": "object", "fields": {
  "delay": {"type": "number", "default": 0.5, "saved_as": {"1": "delay_ms"}, "saved_times": {"1": 1000}}
}}}
```

| Document | Version 1's file | Version 2's file |
|-|-|-|
| `{"delay":1.5}` | `{"delay_ms":1500}` | `{"delay":1.5}` |
| `{"delay":0.5}` | `{}` | `{}` |
| `{"delay":0.0005}` | It doesn't suit. | `{"delay":0.0005}` |

Only files have these units. Documents, defaults, fixed values, limits, conditions and obstacles are in
the document's. `read` divides by the factor, and fails with `InvalidDocument` if the file's number
isn't whole. Multiplying and dividing are exact, however many digits a number has.

Nothing is rounded, so a version doesn't suit if it would have to write a number that's finer than its
units. The obstacle is the one that a `max_places` limit gives, and in the example its feature is
`delay max_places 3`. A default or a fixed value may be finer, since a file leaves it out.

A schema is refused if `saved_times` is on any other type or has any other factor. So it is if its sets
overlap, one is empty, or one has a version that the `in` beside it leaves out.

## What can't be described
Spellings and units can't describe these, so give each form a field of its own, with its own `in`, and
convert between them yourself:
- Any other conversion of a value, such as inches that became millimeters, seconds that became minutes,
  Celsius that became Kelvin, or a number that became a text. Only a choice's values can be respelled.
- A file in larger units than the document's, or one whose multiplied numbers needn't be whole.
- A field that was split in two, or two that were merged.
- A field that moved into or out of a list, a map, or an object that the document itself has.
- A tag inside a group, or a change in a map's keys.
- Two spellings of one thing in the same version.

## The limit on depth
A document may be nested **250 levels** deep, in every build, and a deeper one fails with
`InvalidDocument`. The root is at level 1, and each item, field or tag is one level below what holds
it. A file's groups don't count, but the defaults and fixed values that it takes do, so `read` refuses a
file whose document would be too deep. A schema is refused if a default or a fixed value has over 250
levels of its own, or if a condition's path leads past level 250.

test/depth.py tries each kind of nesting, at the limit and past it, in these builds:
- `stet build --js`, run by Node 22.
- `stet build` and `stet build --dev`, each with a stack of 1 MiB, on x86-64 Linux.

Parsing the JSON is left to you. `json.parse` reads only 100 levels, so give `json.parse_with` a
`max_depth` of 1,000, which is room for any file with its groups. With a much higher one, `tree()` can
itself run out of stack in JavaScript, before this package sees the document.

## Memory and time
Memory follows what a document holds and the obstacles in its way. An optional field costs nothing in
the objects that don't have it. These can cost more than you'd expect:
- A field that a version needs a value for is an obstacle in each object that lacks it.
- Each obstacle holds its whole place, and a map's keys may be of any length. Ordinary keys cost little,
  but a 125 KB document with a 50 KB key can take 1.2 GB to examine. If documents come from strangers,
  limit the length of their keys first.
- A fixed value is copied into each of its obstacles. With a fixed list of 256 numbers, 100,000 items
  that differ from it and nine versions that fix it, examining took 8 s and 1.2 GB.
- Nested defaults are expanded when a schema is parsed. A chain of 22 types, each with two of the next
  by default, took about 800 MB.

## What's proved
The proofs cover the steps between reading JSON and writing it. **Turning JSON into a schema, a
document or a file, and back, is only tested.** That includes spellings, groups, and multiplying and
dividing by a factor. So it's only tested that the JSON that you save reads back as your document.

Between those two ends, these hold for every schema and document, in each call that returns:
- `examine` reports on every document of the right shape. The suitable versions are exactly those that
  can hold it, and `oldest` is the first.
- No version is turned down if any legal file of it means the document.
- A version has obstacles, and `write` refuses it, exactly if it can't hold the document.
- `write` makes a legal file that means the same document. It leaves a field out only if that version's
  default or fixed behavior is its value.
- `read` accepts every legal file whose document is within the limit on depth, and gives that document.
  Whatever it gives keeps all the version's rules. Its depth is checked on every call, and counting the
  levels is only tested.
- No number that's written is finer than its version's units, so none needs rounding.
- No part of a document breaks a suitable version's choices, limits, combinations or fixed behavior,
  even where the file leaves it out. This rests on a check of the defaults and fixed values that
  `Schema.parse` makes on every call.
- `forcing_newer` has exactly the features of the obstacles before the oldest suitable version, and
  `ruling_out_later` those after it, once each. If nothing fits, they follow the rule in NOTES.md.
- An obstacle's `places()` lists the places that the obstacle holds, once each.
- Looking up a spelling finds the right choice, case or field among those that the version has, even
  if names were traded. No other spelling finds it, and a clash is only reported where there is one.
  That's proved for one type's table of spellings. Filling and using the tables are only tested.

src/meaning.stet defines these terms, including what each bound and each test means. The proofs take
the standard library's word for how two numbers compare, and for a number's decimal places and a text's
characters.

## What's only tested
Besides turning JSON into a schema, a document or a file and back, these are only tested:
- That an obstacle has the right places, reason and feature.
- That a schema is understood as you wrote it. That includes its sets of versions, factors and
  conditions, filling in its defaults, and finding which of them a version could use.
- That a mistaken schema, or a document or a file of the wrong shape, is refused, and a sound one isn't.
- That adding spellings to a schema changes no report.
- That `write` leaves out every field that it could.
- That the document that `read` gives, as JSON, can be examined and written again.
- How much memory and stack a call takes.
- Finding which versions lack the field or the case around an obstacle. If nothing fits, that can decide
  which of the two lists a feature is in.

Two tests compare the package with a search of every file, on generated formats. tests/model.tests
tries every document of one small shape. tests/shapes.tests tries a few documents each of formats of
any shape, searches the files of the smaller ones, and checks every obstacle's places and feature and
the two lists of features against a plain reading of this page. tests/respelled_shapes.tests gives
those formats spellings, and compares their files and refusals with a plain reading, and their reports
with those of the same formats without spellings. The last two also run on formats with units.

`stet test --scripts` also runs test/depth.py and test/memory.py, which need Python and Node. They build
probe/main.stet, a small command that makes the package's calls.
